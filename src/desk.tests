import ./pen { blotted_copies, clipped_copies, copies_without_zeros, likely_copies }
import ./slips
import ./vouchers { Serial, Voucher }
import ./weighings { Naira, Ticket }

const sack = Voucher { day: 2564, plastic: :pet, weight: 1250 }  // 2G4-1-172-11
const heavier = Voucher { ..sack, weight: 1279 }                 // 2G4-1-17Z-21
const lighter = Voucher { ..sack, weight: 1056 }                 // 2G4-1-110-11

fn row(ticket: Ticket, voucher: Voucher) -> Weighing {
  Weighing { ticket, collector: "Amina", voucher, value: Naira.units(voucher.weight) }
}

fn paid(ticket: Ticket, voucher: Voucher) -> Payment {
  Payment { ticket, collector: "Amina", voucher, value: Naira.units(voucher.weight) }
}

fn outcomes(lines: [Text], list: [Weighing], take payments: List<Payment> = []) -> List<Outcome> {
  settle(lines, list, edit payments).map(answer => answer.outcome)
}

// For lines that each have a single reading.
fn hand_in(lines: [Text], list: [Weighing], payments: [Payment] = []) -> List<Verdict> {
  outcomes(lines, list, payments).map(outcome => outcome.verdict() else panic("it wasn't read"))
}

test "two spellings of a voucher make one payment, in either order" {
  spellings: List<Text> = ["2G4-1-172-11", "2g4 l i72 11", "ZG4-1-127-11", "2G4-1-172-11#1"]
  expect hand_in([each(spellings), each(spellings)], [row(1, sack)])
    == [:pay(row(1, sack)), :already_paid(paid(1, sack))]
}

test "a damaged copy of a paid voucher doesn't claim another weighing that it fits" {
  question = readings.Question {
    places: [6],
    choices: [Label { voucher: heavier }, Label { voucher: sack }],
    is_long: false,
  }

  var list: List<Weighing> = [row(2, heavier)]
  if each(true, false) { list.push(row(1, sack)) }
  expect outcomes(["2G4-1-17Z-71"], list, [paid(1, sack)]) == [:unclear(:ask_character(question))]
}

// The owner has decided this. See NOTES.md.
test "a valid code is paid as written, even if two slips could have made it from a paid one" {
  (first, second) = (
    Voucher { day: 2564, plastic: :hdpe, weight: 1360 },
    Voucher { day: 2564, plastic: :hdpe, weight: 1168 },
  )
  expect slips.is_likely_copy(encode(Label { voucher: second }), encode(Label { voucher: first }))
  expect hand_in(["2G4-2-1AG-26", "2G4-2-14G-20"], [row(1, first), row(2, second)])
    == [:pay(row(1, first)), :pay(row(2, second))]
}

test "a voucher that's not on the list isn't paid" {
  label = Label { voucher: sack }
  expect outcomes(["2G4-1-172-11", "2G4-1-555-11", "2G4-1"], [row(1, heavier)])
    == [:exact(label, :not_listed(label)), :unclear(:no_fit), :unclear(:wrong_length)]
  expect hand_in(["2G4-1-172-11"], [], [paid(1, sack)]) == [:already_paid(paid(1, sack))]
}

test "weighings that have the same code are paid by ticket, once each" {
  (first, second) = (row(1, sack), row(2, sack))
  lines = ["", "#3", "#2", "", "#2", "#1", ""].map(ticket => "2G4-1-172-11{ticket}")
  expect hand_in(lines, [first, second, row(3, heavier)]) == [
    :ask_whose([first, second]),
    :ask_whose([first, second]),
    :pay(second),
    :ask_whose([first]),
    :already_paid(paid(2, sack)),
    :pay(first),
    :already_paid(paid(1, sack)),
  ]
}

test "renumbering or correcting a paid row doesn't get it paid again" {
  refused: List<Verdict> = [:already_paid(paid(1, sack))]
  expect hand_in([each("2G4-1-172-11", "2G4-1-172-11#9")], [row(9, sack)], [paid(1, sack)])
    == refused
  expect hand_in(["2G4-1-17Z-21"], [row(1, heavier)], [paid(1, sack)]) == refused
}

test "a weighing that can't be told from a paid one is left for the owner to check" {
  (tunde, unnamed) =
    (Weighing { ..row(1, heavier), collector: "Tunde" }, Weighing { ..row(1, sack), collector: "" })
  held: List<Verdict> = [:may_be_paid(paid(1, sack))]

  // Her row was removed and its ticket reused, or else its name and weight were both corrected.
  expect hand_in(["2G4-1-17Z-21"], [tunde], [paid(1, sack)]) == held

  // Her tickets were swapped, or else the paid one's weight was corrected.
  expect hand_in(["2G4-1-17Z-21"], [row(1, heavier), row(2, sack)], [paid(1, sack)]) == held

  // She has two equal weighings, and both were renumbered.
  expect hand_in(["2G4-1-172-11#3"], [row(2, sack), row(3, sack)], [paid(1, sack)]) == held

  // The paid row had no name, and was renumbered.
  renumbered = [Weighing { ..unnamed, ticket: 3 }, row(2, sack)]
  expect hand_in(["2G4-1-172-11#2"], renumbered, [Payment.of(unnamed)])
    == [:may_be_paid(Payment.of(unnamed))]
}

test "a payment with no name belongs to the row that's just like it" {
  unnamed = Weighing { ..row(1, sack), collector: "" }
  expect hand_in(["2G4-1-172-11#1", "2G4-1-172-11#2"], [unnamed, row(2, sack)])
    == [:pay(unnamed), :pay(row(2, sack))]
}

// The owner has decided this. See NOTES.md.
test "a paid row that takes a nameless payment's ticket is shown whichever came first" {
  (nameless, own) = (Payment { ..paid(1, heavier), collector: "" }, paid(2, sack))
  expect hand_in(["2G4-1-172-11"], [row(1, sack)], [nameless, own]) == [:may_be_paid(nameless)]
  expect hand_in(["2G4-1-172-11"], [row(1, sack)], [own, nameless]) == [:already_paid(own)]
}

test "a paid row that's gone holds up only its own collector's weighings of that day" {
  (own, tunde, tomorrow) = (
    row(2, heavier),
    Weighing { ..row(3, lighter), collector: "Tunde" },
    row(1, Voucher { ..sack, day: 2565 }),
  )
  list = [own, tunde, tomorrow]
  lines = list.map(weighing => short_code(weighing.voucher))
  expect hand_in(lines, list, [paid(1, sack)])
    == [:may_be_paid(paid(1, sack)), :pay(tunde), :pay(tomorrow)]

  // Putting the row back, or correcting the payment, settles it.
  expect hand_in(["2G4-1-17Z-21"], [row(1, sack), own], [paid(1, sack)]) == [:pay(own)]
  expect hand_in(["2G4-1-17Z-21"], [own], [paid(2, heavier)]) == [:already_paid(paid(2, heavier))]
}

test "a code's weighings are held once it's been paid as often as it's listed" {
  (tunde, ngozi) = (
    Weighing { ..row(3, sack), collector: "Tunde" },
    Weighing { ..row(4, sack), collector: "Ngozi" },
  )
  lines: List<Text> = ["2G4-1-172-11#3", "2G4-1-172-11#4"]

  // One of Amina's two paid rows is gone.
  expect hand_in(lines, [row(1, sack), tunde, ngozi], [paid(1, sack), paid(2, sack)])
    == [:pay(tunde), :may_be_paid(paid(2, sack))]

  // Her one payment has been written in the file twice.
  expect hand_in(lines, [row(1, sack), tunde, ngozi], [paid(1, sack), paid(1, sack)])
    == [:pay(tunde), :may_be_paid(paid(1, sack))]
}

test "a code isn't called paid while one of its weighings is in doubt" {
  list = [row(1, sack), row(2, sack), row(3, heavier)]
  expect hand_in(["2G4-1-172-11"], list, [paid(1, sack), paid(2, heavier)])
    == [:may_be_paid(paid(2, heavier))]
}

test "a reused ticket is shown only if none of the equal weighings is in other doubt" {
  list = [row(1, sack), row(2, sack)]
  (nameless, other) = (
    Payment { ..paid(1, heavier), collector: "" },
    Payment { ..paid(2, lighter), collector: "Tunde" },
  )
  expect hand_in(["2G4-1-172-11"], list, [nameless, other]) == [:may_be_paid(other)]
  expect hand_in(["2G4-1-172-11"], list, [nameless, paid(2, sack)]) == [:may_be_paid(nameless)]
}

fn numbered(ticket: Ticket, collector: Str, serial: Int?) -> Weighing {
  Weighing { ..row(ticket, sack), collector, serial: serial.map(number => vouchers.Serial(number)) }
}

test "a reused ticket counts as any other doubt if its payment has another serial" {
  list = [numbered(1, "Amina", 1001), row(2, sack)]
  (nameless, other) = (
    Payment { ..paid(1, heavier), collector: "", serial: 1002 },
    Payment { ..paid(2, lighter), collector: "Tunde" },
  )
  expect hand_in(["2G4-1-172-11"], list, [nameless, other]) == [:may_be_paid(nameless)]
}

test "a paid row that gains or loses a serial still holds up no other weighing" {
  (then, now) = each((none, some(1001)), (some(1001), none))
  earlier = Payment.of(numbered(1, each("Amina", ""), then))
  list = [numbered(1, earlier.collector, now), numbered(2, earlier.collector, none)]
  expect hand_in(["2G4-1-172-11#1", "2G4-1-172-11#2"], list, [earlier])
    == [:already_paid(earlier), :pay(list[1])]
}

test "a short code doesn't pay a serial again, whatever else on its row has changed" {
  earlier = Payment.of(numbered(1, each("Amina", ""), 1001))
  moved = Weighing {
    ..numbered(7, earlier.collector, 1001),
    voucher: Voucher { ..heavier, day: 9 },
  }

  expect hand_in([short_code(moved.voucher)], [moved], [earlier]) == [:already_paid(earlier)]
}

fn short_code(voucher: Voucher) -> Text { codes.show(encode(Label { voucher })) }

test "a paid serial gets CHECK if its row has lost the payment's name" {
  (named, nameless) = (Payment.of(numbered(1, "Amina", 1001)), Payment.of(numbered(1, "", 1001)))
  expect hand_in(["2G4-1-172-11"], [numbered(1, each("Musa", ""), 1001)], [named])
    == [:may_be_paid(named)]
  expect hand_in(["2G4-1-172-11"], [numbered(1, "Musa", 1001)], [nameless])
    == [:already_paid(nameless)]
}

test "a row isn't told ALREADY PAID for a payment with another serial" {
  name = each("Amina", "")
  earlier = Payment.of(numbered(1, name, 1001))
  expect hand_in([each("2G4-1-172-11", "2G4-1-172-11#1")], [numbered(1, name, 1002)], [earlier])
    == [:may_be_paid(earlier)]
}

test "a row whose serial has been paid isn't offered among equal weighings" {
  list = [numbered(1, "Amina", 1001), numbered(2, "Musa", 1002)]
  earlier = Payment { ..Payment.of(list[0]), voucher: Voucher { ..sack, day: 9 } }
  expect hand_in(["2G4-1-172-11", "2G4-1-172-11#2", "2G4-1-172-11"], list, [earlier])
    == [:ask_whose([list[1]]), :pay(list[1]), :already_paid(earlier)]
}

fn long_code(weighing: Weighing) -> Text { codes.show(encode(weighing.label())) }

test "a paid serial is refused before anything else is looked at" {
  own = numbered(1, "Amina", 1001)
  (earlier, code) = (Payment.of(own), long_code(Weighing { ..own, voucher: each(sack, lighter) }))
  moved = Weighing { ..own, ticket: 7, voucher: heavier }
  expect hand_in([code], [], [earlier]) == [:already_paid(earlier)]
  expect hand_in([code], [moved], [earlier]) == [:already_paid(earlier)]
  expect hand_in([code], [Weighing { ..moved, collector: each("Musa", "") }], [earlier])
    == [:may_be_paid(earlier)]

  nameless = Payment { ..earlier, collector: "" }
  expect hand_in([code], [moved], [nameless]) == [:already_paid(nameless)]
}

test "a long code isn't paid from an equal row that has another serial or none" {
  own = numbered(1, "Amina", 1001)
  expect hand_in(["{long_code(own)}#1"], [numbered(1, "Amina", each(none, some(1002)))])
    == [:not_listed(own.label())]
}

test "a long code isn't paid if its row has another day, plastic or weight" {
  own = numbered(1, "Amina", 1001)
  voucher = each(Voucher { ..sack, day: 2565 }, Voucher { ..sack, plastic: :pp }, heavier)
  corrected = Weighing { ..own, voucher }
  expect hand_in([long_code(own)], [corrected], [paid(1, voucher)]) == [:changed(corrected)]
}

test "a payment with another serial doesn't hold up a long code, even with its name and ticket" {
  own = numbered(1, each("Amina", ""), 1002)
  earlier = Payment { ..Payment.of(own), serial: 1001, voucher: each(sack, heavier) }
  expect hand_in([long_code(own)], [own], [earlier]) == [:pay(own)]
}

// The owner has decided this. See NOTES.md.
test "payments with no serial hold up a long code once they've used up its short one" {
  list = [row(1, sack), numbered(2, "Bisi", 1002)]
  expect hand_in([long_code(list[1])], list, [paid(1, sack), paid(2, sack)])
    == [:may_be_paid(paid(2, sack))]
}

// These three codes are close enough to be mistaken for each other.
test "a copy with one mistake never takes another's money, and everyone is paid once in the end" (
  visits: List<(u8, Bool, u16)>,
) {
  list = [row(1, sack), row(2, heavier), row(3, lighter)]
  var payments = List<Payment>()
  for (who, is_blotted, pick) in visits {
    own = list[Int(who) % 3]
    code = encode(own.label())
    copies = if is_blotted { blotted_copies(code) } else { likely_copies(code, slips: 1) }
    line = codes.show(copies[Int(pick) % copies.size])
    if settle([line], list, edit payments)[0].outcome.verdict() is some(:pay(weighing)) {
      expect weighing == own
    }
  }

  _ = settle(list.map(own => short_code(own.voucher)), list, edit payments)
  expect payments.sorted_by(payment => payment.ticket)
    == [paid(1, sack), paid(2, heavier), paid(3, lighter)]
}

test "a damaged long code is compared with paid serials too, and with no short code" {
  (own, gone) = (numbered(1, "Amina", 1004), numbered(2, "Musa", 1005))
  plain = Weighing { ..row(3, heavier), collector: "Tunde" }
  damaged = long_code(gone).replace("2G4", "ZG4")
  expect hand_in([damaged], [own, plain], [Payment.of(gone)]) == [:already_paid(Payment.of(gone))]
  expect outcomes([damaged], [own, plain]) == [:unclear(:no_fit)]
  expect outcomes(["2G4-1-17Z-0000-21"], [own, plain]) == [:unclear(:no_fit)]
}

// A book's serials are so close that one slip often turns one into another.
test "one mistake in a long code never takes another's money" (first: u16, pick: u8) {
  list = List.filled_by(100, at => numbered(Ticket(at), "", 1 + Int(first) + at))
  own = list[Int(pick) % list.size]
  code = encode(own.label())
  (rows, earlier): (List<Weighing>, List<Payment>) =
    each((list, []), (list, [Payment.of(own)]), (list.filter(row => row != own), [Payment.of(own)]))
  for written in likely_copies(code, slips: 1) + blotted_copies(code) {
    if outcomes([codes.show(written)], rows, earlier)[0].verdict() is some(:pay(weighing)) {
      expect weighing == own and earlier.is_empty()
    }
  }
}

// The valid codes that `written` may have come from, and some that it only comes near to. Random
// vouchers would hardly ever be rivals.
fn rivals_of(written: codes.Code) -> List<Label> {
  text = written.utf8_lossy().trim()
  var texts = List<Text>()
  for at in 0..=text.size {
    for added in "0123456789ABCDEFGHJKMNPQRSTVWXYZ".chars {
      texts.push("{text[..at]}{added}{text[at..]}")
    }
  }

  for at in 4..text.size {
    (start, middle, last) = (text[..4], text[4..at], text[at..text.size - 1])
    for zeros in 0..24 {
      texts.push(
        "{start}{"0".repeat(zeros % 3)}{middle}{"0".repeat(zeros / 3 % 4)}{last}"
          + "{"0".repeat(zeros / 12)}{text[text.size - 1..]}"
      )
    }
  }

  nearby = texts.filter_map(longer => codes.read(longer))
    + likely_copies(written)
    + blotted_copies(written)
  Set.of(nearby.filter_map(decode)).keys()
}

test "a code with characters left out is answered as the pen's model says" (
  label: Label,
  zeros: u8,
  pick: u8,
  rival_picks: [u8?; 2],
  is_listed: [Bool; 3],
  is_paid: [Bool; 3],
) {
  own = pen.with_zeros(label, zeros)
  for written in copies_without_zeros(encode(own)) + clipped_copies(encode(own)) {
    nearby = rivals_of(written)
    labels = [own] + rival_picks.filter_map(rival => nearby[Int(try rival) % nearby.size])
    var list = List<Weighing>(), payments = List<Payment>(), known = Set<Label>()
    for at, other in labels {
      weighing = Weighing { ..row(Ticket(at), other.voucher), serial: other.serial }
      if is_listed[at] { list.push(weighing) }
      if is_paid[at] { payments.push(Payment.of(weighing)) }
      if is_listed[at] or is_paid[at] { known.extend([other, Label { voucher: other.voucher }]) }
    }

    ticket = ["", "#0", "#1"][Int(pick) % 3]
    answer = outcomes(["{codes.show(written)}{ticket}"], list, payments)
    restored = known.filter(other => copies_without_zeros(encode(other)).has(written))
    fits = known.filter(other => {
      code = encode(other)
      restored.has(other)
        or (clipped_copies(code) + blotted_copies(code) + likely_copies(code)).has(written)
    })

    // Nine characters that are valid, or that no known code comes down to, have tests of their own.
    if codes.has_right_size(written) and (decode(written) is not none or restored.is_empty()) {
      continue
    }

    if restored.keys() is [whole] and fits.size == 1 {
      verdict = hand_in(["{codes.show(encode(whole))}{ticket}"], list, payments)[0]
      expect answer == [:repaired(whole, verdict)]
    } else {
      expect answer
        == [:unclear(if codes.size_of(written) == 9 { :may_be_long } else { :wrong_length })]
    }
  }
}

test "a long code without its serial is asked for again, whatever else it looks like" (
  voucher: Voucher,
  serial: Serial,
  zeros: u8,
  is_paid: Bool,
) {
  label = pen.with_zeros(Label { voucher, serial }, zeros)
  own = Weighing { ..row(0, label.voucher), serial: label.serial }
  written = pen.copy_without_serial(encode(label)) else panic("it's a long code")
  lines = ["", "#0", "#1"].map(ticket => "{codes.show(written)}{ticket}")
  for other in rivals_of(written).filter(other => other != label) {
    rival = Weighing { ..row(1, other.voucher), collector: "Tunde", serial: other.serial }
    answers = if is_paid {
      outcomes(lines, [rival], [Payment.of(own)])
    } else {
      outcomes(lines, [own, rival])
    }

    expect answers.all(answer => (answer is :unclear(:may_be_long)) == (decode(written) is none))
  }
}
