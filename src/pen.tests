// A model of a careless pen. It makes each slip, where slips.stet recognizes them, and it has its
// own table of lookalikes so that a mistake in either one shows.
import ./codes { Code, size_of }

table mistaken_for(character: u8) -> Str {
  '0'  => "6CDQ"
  '1'  => "7JT"
  '2'  => "7Z"
  '3'  => "8"
  '4'  => "9A"
  '5'  => "6S"
  '6'  => "05BG"
  '7'  => "12T"
  '8'  => "3B"
  '9'  => "4GQ"
  'A'  => "4"
  'B'  => "68"
  'C'  => "0G"
  'D'  => "0"
  'E'  => "F"
  'F'  => "E"
  'G'  => "69C"
  'H'  => "N"
  'J'  => "1"
  'K'  => "X"
  'M'  => "N"
  'N'  => "HM"
  'P'  => "R"
  'Q'  => "09"
  'R'  => "P"
  'S'  => "5"
  'T'  => "17"
  'U'  => "V"
  'V'  => "UY"
  'X'  => "K"
  'Y'  => "V"
  'Z'  => "2"
  else => ""
}

// Every copy of `code` that has at most this many slips, from the place `start` on.
pub fn likely_copies(code: Code, slips: Int = 2, start: Int = 0) -> List<Code> {
  var copies: List<Code> = [code]
  if slips == 0 { return copies }
  for at in start..size_of(code) {
    for character in mistaken_for(code[at]).bytes {
      copies += likely_copies(with_character(code, at, character), slips - 1, at + 1)
    }

    if at + 1 < size_of(code) {
      var swapped = code
      swapped.swap(at, at + 1)
      copies += likely_copies(swapped, slips - 1, at + 2)
    }
  }

  copies
}

// Every copy of `code` that has exactly one wrong character.
pub fn blotted_copies(code: Code) -> List<Code> {
  var copies = List<Code>()
  for at in 0..size_of(code) {
    for character in "0123456789ABCDEFGHJKMNPQRSTUVWXYZ?".bytes {
      if character != code[at] { copies.push(with_character(code, at, character)) }
    }
  }

  copies
}

pub fn code_of(text: Str) -> Code { codes.read(text) else panic("it's too long for a code") }

fn with_character(code: Code, at: Int, character: u8) -> Code {
  var changed = code
  changed[at] = character
  changed
}
