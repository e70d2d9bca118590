// What it means to have lost leading zeros, and why has_lost_zeros finds just those copies.
part of slips

// Of the copies that have the wrong length, just those that have lost leading zeros are likely.
pub proof fn only_zeros_are_put_back(written: Code, label: Label) {
  spec code = encode(label)
  claim if lacks_leading_zeros(written, code) { is_likely_copy(written, code) }
  claim if is_likely_copy(written, code)
      and is_padded(written)
      and size_of(written) != size_of(code) {
    lacks_leading_zeros(written, code)
  }

  codes_are_well_formed(label)
}

pub spec fn lacks_leading_zeros(written: Code, code: Code) -> Bool {
  any lost: Lost { lost.total() > 0 and lacks(written, code, lost, long_size) }
}

// How many zeros are gone from the front of each number.
data Lost { weight: Count, serial: Count, check: Count }

type Count = Int where 0 <= it <= 3

spec fn Lost.total(self) -> Int { @weight + @serial + @check }

// The code has those zeros, and without them it has the first `size` characters of `written`.
spec fn lacks(written: Code, code: Code, lost: Lost, size: Int) -> Bool {
  lost.weight <= zeros_at(code, 4)
    and lost.serial <= (if exceeds_short_size(code) { zeros_at(code, 7) } else { 0 })
    and lost.check <= zeros_at(code, check_start(code))
    and every at in 0..long_size {
      at >= size or written[at] == padded(code, place_in(code, lost, at))
    }
}

// Where in the whole code a written character came from.
spec fn place_in(code: Code, lost: Lost, at: Int) -> Int {
  if at < 4 { return at }
  if at + lost.weight < 7 { return at + lost.weight }
  if at + lost.weight + lost.serial < check_start(code) { return at + lost.weight + lost.serial }
  at + lost.total()
}

spec fn check_start(code: Code) -> Int {
  if exceeds_short_size(code) { 11 } else { 7 }
}

spec fn zeros_at(code: Code, start: Int) -> Int {
  if padded(code, start) != '0' { return 0 }
  if padded(code, start + 1) != '0' { return 1 }
  if padded(code, start + 2) != '0' { 2 } else { 3 }
}

spec fn is_padded(code: Code) -> Bool {
  every at in 1..long_size { code[at - 1] != ' ' or code[at] == ' ' }
}

// It has 9 or 13 characters, and none of its numbers is 0.
spec fn is_well_formed(code: Code) -> Bool {
  (every at in 0..long_size { (code[at] == ' ') == (at >= check_start(code) + 2) })
    and zeros_at(code, 4) < 3
    and zeros_at(code, check_start(code)) < 2
    and not (exceeds_short_size(code) and zeros_at(code, 7) == 3 and code[10] == '0')
}

proof fn codes_are_well_formed(label: Label) { claim is_well_formed(encode(label)) }

// How many zeros the search has skipped before `at`. It matches all that it can, so those are the
// last of each run.
spec fn skipped(code: Code, lost: Lost, at: Int) -> Int {
  skipped_in(code, 4, lost.weight, at)
    + skipped_in(code, 7, lost.serial, at)
    + skipped_in(code, check_start(code), lost.check, at)
}

spec fn skipped_in(code: Code, start: Int, count: Int, at: Int) -> Int {
  min(max(at - (start + zeros_at(code, start) - count), 0), count)
}

spec fn is_leading_zero_at(code: Code, at: Int) -> Bool {
  4 <= at < 4 + zeros_at(code, 4)
    or 7 <= at < 7 + zeros_at(code, 7)
    or 11 <= at < 11 + zeros_at(code, 11)
}

// Counts the zero at this place as lost.
spec fn Lost.and_at(self, code: Code, at: Int) -> Lost {
  if at < 7 { return Lost { ..self, weight: min(@weight + 1, 3) } }
  if at < check_start(code) { return Lost { ..self, serial: min(@serial + 1, 3) } }
  Lost { ..self, check: min(@check + 1, 3) }
}
