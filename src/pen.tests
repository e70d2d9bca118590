// A model of a careless pen. It makes each slip, where slips.stet recognizes them, and it has its
// own table of lookalikes so that a mistake in either one shows.
import ./codes { Code, size_of }
import ./vouchers { Label, Serial, Voucher }

table mistaken_for(character: u8) -> Str {
  '0'  => "6CDQ"
  '1'  => "7JT"
  '2'  => "7Z"
  '3'  => "8"
  '4'  => "9A"
  '5'  => "6S"
  '6'  => "05BG"
  '7'  => "12T"
  '8'  => "3B"
  '9'  => "4GQ"
  'A'  => "4"
  'B'  => "68"
  'C'  => "0G"
  'D'  => "0"
  'E'  => "F"
  'F'  => "E"
  'G'  => "69C"
  'H'  => "N"
  'J'  => "1"
  'K'  => "X"
  'M'  => "N"
  'N'  => "HM"
  'P'  => "R"
  'Q'  => "09"
  'R'  => "P"
  'S'  => "5"
  'T'  => "17"
  'U'  => "V"
  'V'  => "UY"
  'X'  => "K"
  'Y'  => "V"
  'Z'  => "2"
  else => ""
}

// Every copy of `code` that has at most this many slips, from the place `start` on.
pub fn likely_copies(code: Code, slips: Int = 2, start: Int = 0) -> List<Code> {
  var copies: List<Code> = [code]
  if slips == 0 { return copies }
  for at in start..size_of(code) {
    for character in mistaken_for(code[at]).bytes {
      copies += likely_copies(with_character(code, at, character), slips - 1, at + 1)
    }

    if at + 1 < size_of(code) {
      var swapped = code
      swapped.swap(at, at + 1)
      copies += likely_copies(swapped, slips - 1, at + 2)
    }
  }

  copies
}

// Every copy of `code` that has exactly one wrong character.
pub fn blotted_copies(code: Code) -> List<Code> {
  var copies = List<Code>()
  for at in 0..size_of(code) {
    for character in "0123456789ABCDEFGHJKMNPQRSTUVWXYZ?".bytes {
      if character != code[at] { copies.push(with_character(code, at, character)) }
    }
  }

  copies
}

// Every copy of `code` that lacks one or more leading zeros of its weight, serial and check digits.
pub fn copies_without_zeros(code: Code) -> List<Code> {
  var starts: List<Text> = [""]
  for at, field in codes.show(code).split('-').list() {
    var forms: List<Text> = [field], rest = field
    while at >= 2 and rest.strip_prefix("0") is some(shorter) {
      forms.push(shorter)
      rest = shorter
    }

    starts = starts.flat_map(start => forms.map(form => "{start}{form}"))
  }

  starts.map(text => code_of(text)).filter(written => written != code)
}

// Every copy of `code` that has exactly one character left out.
pub fn clipped_copies(code: Code) -> List<Code> {
  text = code.utf8_lossy()
  List.filled_by(size_of(code), at => code_of("{text[..at]}{text[at + 1..]}"))
}

// The copy of a long code that has its serial left out. A short code has none.
pub fn copy_without_serial(code: Code) -> Code? {
  text = codes.show(code)
  [day, plastic, weight, _, check] = text.split('-').list() else return none
  code_of("{day}{plastic}{weight}{check}")
}

// Drawn numbers are mostly large, so this shortens the weight and the serial by some characters.
pub fn with_zeros(label: Label, pick: u8) -> Label {
  (weight_shift, serial_shift) = (5 * (Int(pick) % 3), 5 * (Int(pick) % 4))
  Label {
    voucher: Voucher { ..label.voucher, weight: max(label.voucher.weight >> weight_shift, 1) },
    serial: label.serial.map(serial => Serial(max(serial >> serial_shift, 1))),
  }
}

pub fn code_of(text: Str) -> Code { codes.read(text) else panic("it's too long for a code") }

fn with_character(code: Code, at: Int, character: u8) -> Code {
  var changed = code
  changed[at] = character
  changed
}
