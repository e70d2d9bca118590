import ./legacy { Fields, Legacy }

fn expect_same_as_old_decoder(text: Str) {
  label = if read(text) is some(code) { decode(code) } else { none }
  expect Fields.of_short(label) == Legacy.decode(text)
}

fn shown(text: Str) -> Text? { read(text).map(code => show(code)) }

expect shown(" 2g4 l--i7O u1") == "2G4-1-170-U1"
expect shown("2G4-1-1₦2-\x1b1") == "2G4-1-1?2-?1"
expect read("2G4-1-172-1") is some(code) and code == "2G411721     ".bytes
expect read("2G4-1-172-110") is some(code) and code == "2G41172110   ".bytes
expect shown(" 2g4 l--i72 ooz9 65") == "2G4-1-172-00Z9-65"

test "a code has 9 or 13 characters" {
  size = each(0..20)
  written = read("1-".repeat(size))
  expect written.map(code => size_of(code)) == if size <= 13 { some(size) } else { none }
  expect (written is some(code) and has_right_size(code)) == (size == 9 or size == 13)
}

test "a long code decodes to what it was made from, and the old decoder refuses it" (
  voucher: Voucher,
  serial: Serial,
) {
  label = Label { voucher, serial }
  text = show(encode(label))
  expect read(text) is some(code) and decode(code) == label
  expect Legacy.decode(text) is none
}

test "no code has the serial 0000" {
  expect read("2G4-5-0FM-0000-{check_digits_for("2G450FM0000")}") is some(code)
    and decode(code) is none
}

test "it makes the same codes as the old module" (voucher: Voucher) {
  expect Legacy.make(Fields.of(voucher)) == show(encode(Label { voucher }))
}

// Long division, a character at a time.
fn check_digits_for(characters: Str) -> Text {
  var left = 0
  for character in characters.bytes { left = (left * 32 + value_in_base_32(character)) % 97 }
  (98 - left * 100 % 97).zero_pad(2)
}

fn value_in_base_32(character: u8) -> Int {
  "0123456789ABCDEFGHJKMNPQRSTVWXYZ".find(character) else panic("that's not a digit")
}

test "a long code is the old module's fields, the serial and a check of them all" (
  voucher: Voucher,
  serial: Serial,
) {
  short = Legacy.make(Fields.of(voucher)) else panic("the fields are in range")
  long = show(encode(Label { voucher, serial }))
  expect long == "{short[..9]}-{long[10..14]}-{check_digits_for(long[..14].replace("-", ""))}"

  var number = 0
  for character in long[10..14].bytes { number = number * 32 + value_in_base_32(character) }
  expect number == serial
}

test "it agrees with the old decoder on every day and every weight" {
  for day in 0..=32767 {
    fields = Fields { day, resin: day % 7 + 1, weight: day * 5 % 32767 + 1 }
    expect_same_as_old_decoder(Legacy.make(fields) else panic("the fields are in range"))
  }
}

test "it agrees with the old decoder on any character in any place" {
  code = each("2G4-1-172-11", "000-1-001-52", "ZZZ-7-ZZZ-02")
  for at in 0..code.size {
    for byte in 0..=255 {
      expect_same_as_old_decoder("{code[..at]}{Char(u8(byte))}{code[at + 1..]}")
      expect_same_as_old_decoder("{code[..at]}{Char(u8(byte))}{code[at..]}")
    }
  }
}

test "it agrees with the old decoder on every check, for good fields and bad" {
  fields = each("2G4-1-172", "2g4 l oIz", "2G4-0-172", "2G4-8-172", "2G4-1-000", "2U4-1-172")
  for tens in alphabet.chars {
    for units in alphabet.chars { expect_same_as_old_decoder("{fields}{tens}{units}") }
  }
}

type Respelling = lower_case | as_letter(Bool) | space_before | hyphen_before

test "it agrees with the old decoder on respelled codes" (
  voucher: Voucher,
  changes: List<(u8, Respelling)>,
) {
  var text = show(encode(Label { voucher })).into_bytes()
  for (place, change) in changes {
    at = Int(place) % text.size
    match change {
      :lower_case => text[at] = text[at].lower_ascii()
      :as_letter(_) if text[at] == '0' => text[at] = 'O'
      :as_letter(is_i) if text[at] == '1' => text[at] = if is_i { 'I' } else { 'L' }
      :as_letter(_) => {}
      :space_before => text.insert(at, ' ')
      :hyphen_before => text.insert(at, '-')
    }
  }

  expect Legacy.decode(text) == Fields.of(voucher)
  expect_same_as_old_decoder(text.utf8_lossy())
}

test "it agrees with the old decoder on any text" (text: Text) { expect_same_as_old_decoder(text) }
