// Why the check digits catch one mistake. A valid code, read as a number, leaves 1 when it's
// divided by 97, and no single mistake changes that number by a multiple of 97.
part of codes

// The last four are zeros for a short code.
type Digits = [Digit; long_size]

spec fn digits_of(label: Label) -> Digits {
  (voucher, check) = (label.voucher, check_number(label))
  rest: [Digit; 6] = if label.serial is some(serial) {
    [serial / 32768, serial / 1024 % 32, serial / 32 % 32, serial % 32, check / 10, check % 10]
  } else {
    [check / 10, check % 10, 0, 0, 0, 0]
  }

  [
    voucher.day / 1024,
    voucher.day / 32 % 32,
    voucher.day % 32,
    voucher.plastic.resin,
    voucher.weight / 1024,
    voucher.weight / 32 % 32,
    voucher.weight % 32,
    rest[0],
    rest[1],
    rest[2],
    rest[3],
    rest[4],
    rest[5],
  ]
}

// This is 100 N + CC, in the words of legacy/voucher.h.
spec fn as_number(digits: Digits, size: Int) -> Int {
  day = digits[0] * 1024 + digits[1] * 32 + digits[2]
  weight = digits[4] * 1024 + digits[5] * 32 + digits[6]
  fields = (day * 32 + digits[3]) * 32768 + weight
  if size == short_size { return fields * 100 + digits[7] * 10 + digits[8] }

  serial = digits[7] * 32768 + digits[8] * 1024 + digits[9] * 32 + digits[10]
  (fields * 1048576 + serial) * 100 + digits[11] * 10 + digits[12]
}

proof fn valid_codes_leave_one(label: Label) {
  claim as_number(digits_of(label), size_of(encode(label))) % 97 == 1

  if label.serial is none {
    prove as_number(digits_of(label), short_size) % 97 == 1
  } else {
    prove as_number(digits_of(label), long_size) % 97 == 1
  }
}

proof fn codes_spell_digits(label: Label) {
  spec code = encode(label)
  claim every at in 0..size_of(code) { digit(code[at]) == digits_of(label)[at] }
  claim every at in 0..size_of(code) { code[at] == symbol(digits_of(label)[at]) }
  claim every at in size_of(code)..long_size { code[at] == ' ' and digits_of(label)[at] == 0 }
}

spec fn place_value(at: Int, size: Int) -> Int {
  match size - at {
    1 => 1
    2 => 10
    3 => 100
    4 => 100 << 5
    5 => 100 << 10
    6 => 100 << 15
    7 => 100 << 20
    8 => 100 << 25
    9 => 100 << 30
    10 => 100 << 35
    11 => 100 << 40
    12 => 100 << 45
    else => 100 << 50
  }
}

proof fn no_change_is_a_multiple(change: Int, at: Int, size: Int) {
  require -32 < change < 32, change != 0, 0 <= at < size <= long_size
  claim (change * place_value(at, size)) % 97 != 0
  claim if at < size - 1 {
    (change * (place_value(at, size) - place_value(at + 1, size))) % 97 != 0
  }
}

proof fn wrong_digit_shows(a: Digits, b: Digits, at: Int, size: Int) {
  require size == short_size or size == long_size, 0 <= at < size
  require as_number(a, size) % 97 == 1, as_number(b, size) % 97 == 1
  require every other in 0..long_size { other == at or a[other] == b[other] }
  claim a[at] == b[at]

  prove as_number(a, size) - as_number(b, size) == (a[at] - b[at]) * place_value(at, size)

  if a[at] != b[at] { no_change_is_a_multiple(a[at] - b[at], at, size) }
}

proof fn swap_shows(a: Digits, b: Digits, at: Int, size: Int) {
  require size == short_size or size == long_size, 0 <= at < size - 1
  require as_number(a, size) % 97 == 1, as_number(b, size) % 97 == 1
  require a[at] == b[at + 1], a[at + 1] == b[at]
  require every other in 0..long_size { other == at or other == at + 1 or a[other] == b[other] }
  claim a[at] == b[at]

  prove as_number(a, size) - as_number(b, size)
    == (a[at] - b[at]) * (place_value(at, size) - place_value(at + 1, size))

  if a[at] != b[at] { no_change_is_a_multiple(a[at] - b[at], at, size) }
}

proof fn no_mistake_at(a: Label, b: Label, at: Int) {
  require 0 <= at < long_size, exceeds_short_size(encode(a)) == exceeds_short_size(encode(b))
  require is_wrong_at(encode(a), encode(b), at) or is_swapped_at(encode(a), encode(b), at)
  claim encode(a) == encode(b)

  valid_codes_leave_one(a)
  valid_codes_leave_one(b)
  codes_spell_digits(a)
  codes_spell_digits(b)
  spec size = size_of(encode(a))
  if at >= size { return }
  if is_wrong_at(encode(a), encode(b), at) {
    wrong_digit_shows(digits_of(a), digits_of(b), at, size)
  } else {
    swap_shows(digits_of(a), digits_of(b), at, size)
  }
}

proof fn valid_codes_are_apart(a: Label, b: Label) {
  claim not has_one_mistake(encode(a), encode(b))

  if exceeds_short_size(encode(a)) != exceeds_short_size(encode(b)) { return }
  prove every at in 0..long_size {
    if is_wrong_at(encode(a), encode(b), at) or is_swapped_at(encode(a), encode(b), at) {
      encode(a) == encode(b)
    }
  } by {
    no_mistake_at(a, b, at)
  }
}
