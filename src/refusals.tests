import ./desk { hand_in, heavier, lighter, numbered, paid, row, sack, short_code }
import ./verdicts { Verdict }

test "renumbering or correcting a paid row doesn't get it paid again" {
  refused: List<Verdict> = [:already_paid(paid(1, sack))]
  expect hand_in([each("2G4-1-172-11", "2G4-1-172-11#9")], [row(9, sack)], [paid(1, sack)])
    == refused
  expect hand_in(["2G4-1-17Z-21"], [row(1, heavier)], [paid(1, sack)]) == refused
}

test "a weighing that can't be told from a paid one is left for the owner to check" {
  (tunde, unnamed) =
    (Weighing { ..row(1, heavier), collector: "Tunde" }, Weighing { ..row(1, sack), collector: "" })
  held: List<Verdict> = [:may_be_paid(paid(1, sack))]

  // Her row was removed and its ticket reused, or else its name and weight were both corrected.
  expect hand_in(["2G4-1-17Z-21"], [tunde], [paid(1, sack)]) == held

  // Her tickets were swapped, or else the paid one's weight was corrected.
  expect hand_in(["2G4-1-17Z-21"], [row(1, heavier), row(2, sack)], [paid(1, sack)]) == held

  // She has two equal weighings, and both were renumbered.
  expect hand_in(["2G4-1-172-11#3"], [row(2, sack), row(3, sack)], [paid(1, sack)]) == held

  // The paid row had no name, and was renumbered.
  renumbered = [Weighing { ..unnamed, ticket: 3 }, row(2, sack)]
  expect hand_in(["2G4-1-172-11#2"], renumbered, [Payment.of(unnamed)])
    == [:may_be_paid(Payment.of(unnamed))]
}

test "a payment with no name belongs to the row that's just like it" {
  unnamed = Weighing { ..row(1, sack), collector: "" }
  expect hand_in(["2G4-1-172-11#1", "2G4-1-172-11#2"], [unnamed, row(2, sack)])
    == [:pay(unnamed), :pay(row(2, sack))]
}

// The owner has decided this. See NOTES.md.
test "a paid row that takes a nameless payment's ticket is shown whichever came first" {
  (nameless, own) = (Payment { ..paid(1, heavier), collector: "" }, paid(2, sack))
  expect hand_in(["2G4-1-172-11"], [row(1, sack)], [nameless, own]) == [:may_be_paid(nameless)]
  expect hand_in(["2G4-1-172-11"], [row(1, sack)], [own, nameless]) == [:already_paid(own)]
}

test "a paid row that's gone holds up only its own collector's weighings of that day" {
  (own, tunde, tomorrow) = (
    row(2, heavier),
    Weighing { ..row(3, lighter), collector: "Tunde" },
    row(1, Voucher { ..sack, day: 2565 }),
  )
  list = [own, tunde, tomorrow]
  lines = list.map(weighing => short_code(weighing.voucher))
  expect hand_in(lines, list, [paid(1, sack)])
    == [:may_be_paid(paid(1, sack)), :pay(tunde), :pay(tomorrow)]

  // Putting the row back, or correcting the payment, settles it.
  expect hand_in(["2G4-1-17Z-21"], [row(1, sack), own], [paid(1, sack)]) == [:pay(own)]
  expect hand_in(["2G4-1-17Z-21"], [own], [paid(2, heavier)]) == [:already_paid(paid(2, heavier))]
}

test "a code's weighings are held once it's been paid as often as it's listed" {
  (tunde, ngozi) = (
    Weighing { ..row(3, sack), collector: "Tunde" },
    Weighing { ..row(4, sack), collector: "Ngozi" },
  )
  lines: List<Text> = ["2G4-1-172-11#3", "2G4-1-172-11#4"]

  // One of Amina's two paid rows is gone.
  expect hand_in(lines, [row(1, sack), tunde, ngozi], [paid(1, sack), paid(2, sack)])
    == [:pay(tunde), :may_be_paid(paid(2, sack))]

  // Her one payment has been written in the file twice.
  expect hand_in(lines, [row(1, sack), tunde, ngozi], [paid(1, sack), paid(1, sack)])
    == [:pay(tunde), :may_be_paid(paid(1, sack))]
}

test "a code isn't called paid while one of its weighings is in doubt" {
  list = [row(1, sack), row(2, sack), row(3, heavier)]
  expect hand_in(["2G4-1-172-11"], list, [paid(1, sack), paid(2, heavier)])
    == [:may_be_paid(paid(2, heavier))]
}

test "a reused ticket is shown only if none of the equal weighings is in other doubt" {
  list = [row(1, sack), row(2, sack)]
  (nameless, other) = (
    Payment { ..paid(1, heavier), collector: "" },
    Payment { ..paid(2, lighter), collector: "Tunde" },
  )
  expect hand_in(["2G4-1-172-11"], list, [nameless, other]) == [:may_be_paid(other)]
  expect hand_in(["2G4-1-172-11"], list, [nameless, paid(2, sack)]) == [:may_be_paid(nameless)]
}

test "a reused ticket counts as any other doubt if its payment has another serial" {
  list = [numbered(1, "Amina", 1001), row(2, sack)]
  (nameless, other) = (
    Payment { ..paid(1, heavier), collector: "", serial: 1002 },
    Payment { ..paid(2, lighter), collector: "Tunde" },
  )
  expect hand_in(["2G4-1-172-11"], list, [nameless, other]) == [:may_be_paid(nameless)]
}

test "a paid row that gains or loses a serial still holds up no other weighing" {
  (then, now) = each((none, some(1001)), (some(1001), none))
  earlier = Payment.of(numbered(1, each("Amina", ""), then))
  list = [numbered(1, earlier.collector, now), numbered(2, earlier.collector, none)]
  expect hand_in(["2G4-1-172-11#1", "2G4-1-172-11#2"], list, [earlier])
    == [:already_paid(earlier), :pay(list[1])]
}

test "a short code doesn't pay a serial again, whatever else on its row has changed" {
  earlier = Payment.of(numbered(1, each("Amina", ""), 1001))
  moved = Weighing {
    ..numbered(7, earlier.collector, 1001),
    voucher: Voucher { ..heavier, day: 9 },
  }

  expect hand_in([short_code(moved.voucher)], [moved], [earlier]) == [:already_paid(earlier)]
}

test "a paid serial gets CHECK if its row has lost the payment's name" {
  (named, nameless) = (Payment.of(numbered(1, "Amina", 1001)), Payment.of(numbered(1, "", 1001)))
  expect hand_in(["2G4-1-172-11"], [numbered(1, each("Musa", ""), 1001)], [named])
    == [:may_be_paid(named)]
  expect hand_in(["2G4-1-172-11"], [numbered(1, "Musa", 1001)], [nameless])
    == [:already_paid(nameless)]
}

test "a row isn't told ALREADY PAID for a payment with another serial" {
  name = each("Amina", "")
  earlier = Payment.of(numbered(1, name, 1001))
  expect hand_in([each("2G4-1-172-11", "2G4-1-172-11#1")], [numbered(1, name, 1002)], [earlier])
    == [:may_be_paid(earlier)]
}
