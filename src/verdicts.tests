import ./desk { hand_in, heavier, lighter, long_code, numbered, paid, row, sack }

test "weighings that have the same code are paid by ticket, once each" {
  (first, second) = (row(1, sack), row(2, sack))
  lines = ["", "#3", "#2", "", "#2", "#1", ""].map(ticket => "2G4-1-172-11{ticket}")
  expect hand_in(lines, [first, second, row(3, heavier)]) == [
    :ask_whose([first, second]),
    :ask_whose([first, second]),
    :pay(second),
    :ask_whose([first]),
    :already_paid(paid(2, sack)),
    :pay(first),
    :already_paid(paid(1, sack)),
  ]
}

test "a row whose serial has been paid isn't offered among equal weighings" {
  list = [numbered(1, "Amina", 1001), numbered(2, "Musa", 1002)]
  earlier = Payment { ..Payment.of(list[0]), voucher: Voucher { ..sack, day: 9 } }
  expect hand_in(["2G4-1-172-11", "2G4-1-172-11#2", "2G4-1-172-11"], list, [earlier])
    == [:ask_whose([list[1]]), :pay(list[1]), :already_paid(earlier)]
}

test "a paid serial is refused before anything else is looked at" {
  own = numbered(1, "Amina", 1001)
  (earlier, code) = (Payment.of(own), long_code(Weighing { ..own, voucher: each(sack, lighter) }))
  moved = Weighing { ..own, ticket: 7, voucher: heavier }
  expect hand_in([code], [], [earlier]) == [:already_paid(earlier)]
  expect hand_in([code], [moved], [earlier]) == [:already_paid(earlier)]
  expect hand_in([code], [Weighing { ..moved, collector: each("Musa", "") }], [earlier])
    == [:may_be_paid(earlier)]

  nameless = Payment { ..earlier, collector: "" }
  expect hand_in([code], [moved], [nameless]) == [:already_paid(nameless)]
}

test "a long code isn't paid from an equal row that has another serial or none" {
  own = numbered(1, "Amina", 1001)
  expect hand_in(["{long_code(own)}#1"], [numbered(1, "Amina", each(none, some(1002)))])
    == [:not_listed(own.label())]
}

test "a long code isn't paid if its row has another day, plastic or weight" {
  own = numbered(1, "Amina", 1001)
  voucher = each(Voucher { ..sack, day: 2565 }, Voucher { ..sack, plastic: :pp }, heavier)
  corrected = Weighing { ..own, voucher }
  expect hand_in([long_code(own)], [corrected], [paid(1, voucher)]) == [:changed(corrected)]
}

test "a payment with another serial doesn't hold up a long code, even with its name and ticket" {
  own = numbered(1, each("Amina", ""), 1002)
  earlier = Payment { ..Payment.of(own), serial: 1001, voucher: each(sack, heavier) }
  expect hand_in([long_code(own)], [own], [earlier]) == [:pay(own)]
}

// The owner has decided this. See NOTES.md.
test "payments with no serial hold up a long code once they've used up its short one" {
  list = [row(1, sack), numbered(2, "Bisi", 1002)]
  expect hand_in([long_code(list[1])], list, [paid(1, sack), paid(2, sack)])
    == [:may_be_paid(paid(2, sack))]
}
