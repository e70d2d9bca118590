// The decoder that replaces the one in C. legacy/voucher.h describes the format.

part check_digits

import ./vouchers { Plastic, Voucher, Weight }

pub const code_size = 9

// The characters of a code, which may be damaged. All spellings of a code give the same Code.
pub type Code = [u8; code_size]

pub type Place = Int where 0 <= it < code_size

pub const places: [Place; code_size] = [0, 1, 2, 3, 4, 5, 6, 7, 8]

type Digit = Int where 0 <= it < 32

const alphabet = "0123456789ABCDEFGHJKMNPQRSTVWXYZ"

// Returns none unless there are nine characters, apart from hyphens and spaces.
pub fn read(text: Str) -> Code? {
  claim if result is some(code) {
    code[..] == spelled(text.char_list())
  } else {
    spelled(text.char_list()).size != code_size
  }

  var code: Code = ['?'; code_size], count = 0
  for character in text.chars {
    invariant 0 <= count <= code_size
    invariant code[..count] + spelled(_rest.char_list()) == spelled(text.char_list())

    if character is '-' | ' ' { continue }
    if count == code_size { return none }
    code[count] = standard_form(character)
    count += 1
  }

  if count == code_size { code } else { none }
}

spec fn spelled(characters: [Char]) -> [u8] {
  characters
    .filter(character => character != '-' and character != ' ')
    .map(character => read_as(Int(character)))
}

// The rule in legacy/voucher.h: case is ignored, O is 0, and I and L are 1.
spec fn read_as(point: Int) -> u8 {
  capital = if Int('a') <= point <= Int('z') { point - 32 } else { point }
  if capital == Int('O') { return '0' }
  if capital == Int('I') or capital == Int('L') { return '1' }
  if Int('0') <= capital <= Int('9') or Int('A') <= capital <= Int('Z') { u8(capital) } else { '?' }
}

// Anything but a letter or a digit becomes '?', so that it keeps its place and is safe to print.
fn standard_form(character: Char) -> u8 {
  claim result == read_as(Int(character))

  match character {
    'O' | 'o' => '0'
    'I' | 'i' | 'L' | 'l' => '1'
    '0'..='9' | 'A'..='Z' | 'a'..='z' => u8(Int(character)).upper_ascii()
    else => '?'
  }
}

pub fn show(code: Code) -> Text {
  concat([code[..3], "-", code[3..4], "-", code[4..7], "-", code[7..]]).utf8_lossy()
}

pub fn encode(voucher: Voucher) -> Code {
  check = check_number(voucher)
  [
    symbol(voucher.day / 1024),
    symbol(voucher.day / 32 % 32),
    symbol(voucher.day % 32),
    symbol(voucher.plastic.resin),
    symbol(voucher.weight / 1024),
    symbol(voucher.weight / 32 % 32),
    symbol(voucher.weight % 32),
    symbol(check / 10),
    symbol(check % 10),
  ]
}

pub fn decode(code: Code) -> Voucher? {
  // Only a voucher's own code decodes as that voucher.
  claim if result is some(voucher) { encode(voucher) == code }

  voucher = Voucher {
    day: try number(code[0], code[1], code[2]),
    plastic: try Plastic.of_resin(try digit(code[3])),
    weight: try Weight.of(try number(code[4], code[5], code[6])),
  }

  check = check_number(voucher)
  if digit(code[7]) == check / 10 and digit(code[8]) == check % 10 { voucher } else { none }
}

pub proof fn every_code_decodes(voucher: Voucher) { claim decode(encode(voucher)) == voucher }

// Any one wrong character, or any two neighbors that were swapped, make a code invalid.
pub proof fn one_mistake_is_caught(written: Code, voucher: Voucher) {
  require has_one_mistake(written, encode(voucher))
  claim decode(written) is none

  if decode(written) is some(other) { valid_codes_are_apart(other, voucher) }
}

pub spec fn has_one_mistake(written: Code, code: Code) -> Bool {
  written != code and any at in 0..code_size {
    is_wrong_at(written, code, at) or is_swapped_at(written, code, at)
  }
}

pub spec fn is_wrong_at(written: Code, code: Code, at: Int) -> Bool {
  every other in 0..code_size { other == at or written[other] == code[other] }
}

pub spec fn is_swapped_at(written: Code, code: Code, at: Int) -> Bool {
  0 <= at < code_size - 1
    and written[at] == code[at + 1]
    and written[at + 1] == code[at]
    and every other in 0..code_size {
      other == at or other == at + 1 or written[other] == code[other]
    }
}

// Whether a valid code may have this character in this place.
pub fn can_appear(character: u8, place: Place) -> Bool {
  claim every voucher: Voucher {
    if encode(voucher)[place] == character { result }
  }

  value = digit(character) else return false
  match place {
    3 => Plastic.of_resin(value) is not none
    7 | 8 => value < 10
    else => true
  }
}

fn check_number(voucher: Voucher) -> Int {
  packed = (voucher.day * 32 + voucher.plastic.resin) * 32768 + voucher.weight
  98 - packed * 100 % 97
}

fn number(high: u8, middle: u8, low: u8) -> Int? {
  (try digit(high)) * 1024 + (try digit(middle)) * 32 + (try digit(low))
}

fn symbol(value: Digit) -> u8 {
  claim digit(result) == value

  alphabet[value]
}

fn digit(character: u8) -> Digit? { Digit.of(try alphabet.find(character)) }
