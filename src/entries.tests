import ./legacy { Legacy }

expect Entry.parse("\t2G4-1-172-11 # 7 ") == Entry { spelling: "2G4-1-172-11", ticket: 7 }
expect Entry.parse("2G4-1-17#-11") == Entry { spelling: "2G4-1-17#-11", ticket: none }

test "a typed ticket is a decimal number" (ticket: Ticket) {
  digits = "{each("", "0")}{ticket}"
  expect Entry.parse("2G4-1-172-11#{digits}") == Entry { spelling: "2G4-1-172-11", ticket }
  expect Entry.parse("2G4-1-172-11#{digits}A").ticket is none
}

test "a # that's taken for a character leaves a code that neither decoder accepts" (label: Label) {
  row = Weighing {
    ticket: 1,
    collector: "",
    voucher: label.voucher,
    value: 1,
    serial: label.serial,
  }

  code = codes.show(encode(label))
  for at in 0..code.size {
    line = "{code[..at]}#{code[at + 1..]}"
    entry = read_entry(line, [row], [])
    if entry != Entry.parse(line) {
      expect entry.exact_label() is none and Legacy.decode(entry.spelling) is none
    }
  }
}
