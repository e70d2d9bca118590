// Why the check digits catch one mistake. A valid code, read as a number, leaves 1 when it's
// divided by 97, and no single mistake changes that number by a multiple of 97.
part of codes

type Digits = [Digit; code_size]

spec fn digits_of(voucher: Voucher) -> Digits {
  check = check_number(voucher)
  [
    voucher.day / 1024,
    voucher.day / 32 % 32,
    voucher.day % 32,
    voucher.plastic.resin,
    voucher.weight / 1024,
    voucher.weight / 32 % 32,
    voucher.weight % 32,
    check / 10,
    check % 10,
  ]
}

// This is 100 N + CC, in the words of legacy/voucher.h.
spec fn as_number(digits: Digits) -> Int {
  day = digits[0] * 1024 + digits[1] * 32 + digits[2]
  weight = digits[4] * 1024 + digits[5] * 32 + digits[6]
  ((day * 32 + digits[3]) * 32768 + weight) * 100 + digits[7] * 10 + digits[8]
}

proof fn valid_codes_leave_one(voucher: Voucher) { claim as_number(digits_of(voucher)) % 97 == 1 }

proof fn codes_spell_digits(voucher: Voucher) {
  claim every at in 0..code_size { digit(encode(voucher)[at]) == digits_of(voucher)[at] }
  claim every at in 0..code_size { encode(voucher)[at] == symbol(digits_of(voucher)[at]) }
}

spec fn place_value(at: Int) -> Int {
  match at {
    8 => 1
    7 => 10
    6 => 100
    5 => 100 << 5
    4 => 100 << 10
    3 => 100 << 15
    2 => 100 << 20
    1 => 100 << 25
    else => 100 << 30
  }
}

proof fn no_change_is_a_multiple(change: Int, at: Int) {
  require -32 < change < 32, change != 0, 0 <= at < code_size
  claim (change * place_value(at)) % 97 != 0
  claim if at < 8 { (change * (place_value(at) - place_value(at + 1))) % 97 != 0 }
}

proof fn wrong_digit_shows(a: Digits, b: Digits, at: Int) {
  require 0 <= at < code_size, as_number(a) % 97 == 1, as_number(b) % 97 == 1
  require every other in 0..code_size { other == at or a[other] == b[other] }
  claim a[at] == b[at]

  prove as_number(a) - as_number(b) == (a[at] - b[at]) * place_value(at)

  if a[at] != b[at] { no_change_is_a_multiple(a[at] - b[at], at) }
}

proof fn swap_shows(a: Digits, b: Digits, at: Int) {
  require 0 <= at < code_size - 1, as_number(a) % 97 == 1, as_number(b) % 97 == 1
  require a[at] == b[at + 1], a[at + 1] == b[at]
  require every other in 0..code_size { other == at or other == at + 1 or a[other] == b[other] }
  claim a[at] == b[at]

  prove as_number(a) - as_number(b) == (a[at] - b[at]) * (place_value(at) - place_value(at + 1))

  if a[at] != b[at] { no_change_is_a_multiple(a[at] - b[at], at) }
}

proof fn no_mistake_at(a: Voucher, b: Voucher, at: Int) {
  require 0 <= at < code_size
  require is_wrong_at(encode(a), encode(b), at) or is_swapped_at(encode(a), encode(b), at)
  claim encode(a) == encode(b)

  valid_codes_leave_one(a)
  valid_codes_leave_one(b)
  codes_spell_digits(a)
  codes_spell_digits(b)
  if is_wrong_at(encode(a), encode(b), at) {
    wrong_digit_shows(digits_of(a), digits_of(b), at)
  } else {
    swap_shows(digits_of(a), digits_of(b), at)
  }
}

proof fn valid_codes_are_apart(a: Voucher, b: Voucher) {
  claim not has_one_mistake(encode(a), encode(b))

  prove every at in 0..code_size {
    if is_wrong_at(encode(a), encode(b), at) or is_swapped_at(encode(a), encode(b), at) {
      encode(a) == encode(b)
    }
  } by {
    no_mistake_at(a, b, at)
  }
}
