// A long code that's copied without its serial, and why that's noticed but never repaired.
part of slips

fn has_lost_serial(written: Code, code: Code) -> Bool {
  claim result == codes.lacks_serial(written, code)

  exceeds_short_size(code)
    and written[short_size..] == "    ".bytes
    and written[..weight_end] == code[..weight_end]
    and written[short_check_start..short_size] == code[long_check_start..]
}

// A serial has a character that isn't 0, so losing it is never the same as losing zeros.
pub proof fn lost_serial_is_only_possible(written: Code, label: Label) {
  require codes.lacks_serial(written, encode(label))
  claim is_possible_copy(written, encode(label)) and not is_likely_copy(written, encode(label))
  claim size_of(written) == short_size and not exceeds_short_size(written)

  codes_are_well_formed(label)
}
