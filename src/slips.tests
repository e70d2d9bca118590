import ./pen { blotted_copies, clipped_copies, code_of, copies_without_zeros, likely_copies }

const sample = code_of("2G4-1-172-11")

test "one or two lookalikes or swaps are likely" {
  text = each("264-1-172-11", "2G4-1-127-11", "2G1-4-172-11", "ZG4-1-17Z-11", "G24-1-172-17")
  expect is_likely_copy(code_of(text), sample)
}

test "any other wrong character is only possible" {
  written = code_of(each("2G4-1-1X2-11", "2G4-1-172-1?"))
  expect is_possible_copy(written, sample) and not is_likely_copy(written, sample)
}

test "worse damage is neither" {
  text = each("Z64-1-17Z-11", "4G2-1-172-11", "ZG4-1-1X2-11", "2G4-1-172-??")
  expect not is_possible_copy(code_of(text), sample)
}

test "it recognizes exactly the copies that the pen makes" (label: Label, pick: u16) {
  code = codes.encode(label)
  made = likely_copies(code)
  expect made.all(written => is_likely_copy(written, code))

  // Damaging a copy again gives cases on both sides of the line.
  (likely, blotted) = (Set.of(made), Set.of(blotted_copies(code)))
  start = made[Int(pick) % made.size]
  for written in likely_copies(start) + blotted_copies(start) {
    expect is_likely_copy(written, code) == likely.has(written)
    expect is_possible_copy(written, code) == (likely.has(written) or blotted.has(written))
  }
}

test "the check digits catch any one wrong character or swap" (label: Label) {
  code = codes.encode(label)
  for written in likely_copies(code, slips: 1) + blotted_copies(code) {
    expect written == code or codes.decode(written) is none
  }
}

test "zeros are lost only from the front of the weight, the serial and the check digits" {
  code = code_of("0G4-5-0F0-00Z0-08")
  lost = each("0G4-5-F0-00Z0-08", "0G4-5-0F0-0Z0-08", "0G4-5-0F0-00Z0-8", "0G4-5-F0-Z0-8")
  other = each("0G4-5-0F0-00Z0-08", "G4-5-0F0-00Z0-08", "0G4-5-F-Z-8", "0G4-5-F0-Z0-80")
  expect has_lost_zeros(code_of(lost), code) and not has_lost_zeros(code_of(other), code)
}

test "it recognizes exactly what the pen leaves out" (label: Label, zeros: u8) {
  code = codes.encode(pen.with_zeros(label, zeros))
  (without_zeros, clipped) = (copies_without_zeros(code), clipped_copies(code))

  // Damaging a copy again gives cases on both sides of the line.
  for start in without_zeros + clipped + [code] {
    var nearby = likely_copies(start, slips: 1) + clipped_copies(start)
    if codes.read("{codes.show(start)}0") is some(longer) { nearby.push(longer) }
    for written in nearby {
      expect has_lost_zeros(written, code) == without_zeros.has(written)
      expect has_lost_a_character(written, code) == clipped.has(written)
    }
  }
}
