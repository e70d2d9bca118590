// The tests of damaged codes, and the helpers that verdicts.tests and refusals.tests share.
import ./pen { blotted_copies, clipped_copies, copies_without_zeros, likely_copies }
import ./slips
import ./vouchers { Serial, Voucher }
import ./weighings { Naira, Ticket }

pub const sack = Voucher { day: 2564, plastic: :pet, weight: 1250 }  // 2G4-1-172-11
pub const heavier = Voucher { ..sack, weight: 1279 }                 // 2G4-1-17Z-21
pub const lighter = Voucher { ..sack, weight: 1056 }                 // 2G4-1-110-11

pub fn row(ticket: Ticket, voucher: Voucher) -> Weighing {
  Weighing { ticket, collector: "Amina", voucher, value: Naira.units(voucher.weight) }
}

pub fn paid(ticket: Ticket, voucher: Voucher) -> Payment {
  Payment { ticket, collector: "Amina", voucher, value: Naira.units(voucher.weight) }
}

pub fn numbered(ticket: Ticket, collector: Str, serial: Int?) -> Weighing {
  Weighing { ..row(ticket, sack), collector, serial: serial.map(number => vouchers.Serial(number)) }
}

pub fn short_code(voucher: Voucher) -> Text { codes.show(encode(Label { voucher })) }

pub fn long_code(weighing: Weighing) -> Text { codes.show(encode(weighing.label())) }

fn outcomes(lines: [Text], list: [Weighing], take payments: List<Payment> = []) -> List<Outcome> {
  settle(lines, list, edit payments).map(answer => answer.outcome)
}

// For lines that each have a single reading.
pub fn hand_in(lines: [Text], list: [Weighing], payments: [Payment] = []) -> List<Verdict> {
  outcomes(lines, list, payments).map(outcome => outcome.verdict() else panic("it wasn't read"))
}

test "two spellings of a voucher make one payment, in either order" {
  spellings: List<Text> = ["2G4-1-172-11", "2g4 l i72 11", "ZG4-1-127-11", "2G4-1-172-11#1"]
  expect hand_in([each(spellings), each(spellings)], [row(1, sack)])
    == [:pay(row(1, sack)), :already_paid(paid(1, sack))]
}

test "a damaged copy of a paid voucher doesn't claim another weighing that it fits" {
  question = readings.Question {
    places: [6],
    choices: [Label { voucher: heavier }, Label { voucher: sack }],
    is_long: false,
  }

  var list: List<Weighing> = [row(2, heavier)]
  if each(true, false) { list.push(row(1, sack)) }
  expect outcomes(["2G4-1-17Z-71"], list, [paid(1, sack)]) == [:unclear(:ask_character(question))]
}

// The owner has accepted this. See the limits in README.md.
test "a valid code is paid as written, even if two slips could have made it from a paid one" {
  (first, second) = (
    Voucher { day: 2564, plastic: :hdpe, weight: 1360 },
    Voucher { day: 2564, plastic: :hdpe, weight: 1168 },
  )
  expect slips.is_likely_copy(encode(Label { voucher: second }), encode(Label { voucher: first }))
  expect hand_in(["2G4-2-1AG-26", "2G4-2-14G-20"], [row(1, first), row(2, second)])
    == [:pay(row(1, first)), :pay(row(2, second))]
}

test "a voucher that's not on the list isn't paid" {
  label = Label { voucher: sack }
  expect outcomes(["2G4-1-172-11", "2G4-1-555-11", "2G4-1"], [row(1, heavier)])
    == [:exact(label, :not_listed(label)), :unclear(:no_fit), :unclear(:wrong_length)]
  expect hand_in(["2G4-1-172-11"], [], [paid(1, sack)]) == [:already_paid(paid(1, sack))]
}

// These three codes are close enough to be mistaken for each other.
test "a copy with one mistake never takes another's money, and everyone is paid once in the end" (
  visits: List<(u8, Bool, u16)>,
) {
  list = [row(1, sack), row(2, heavier), row(3, lighter)]
  var payments = List<Payment>()
  for (who, is_blotted, pick) in visits {
    own = list[Int(who) % 3]
    code = encode(own.label())
    copies = if is_blotted { blotted_copies(code) } else { likely_copies(code, slips: 1) }
    line = codes.show(copies[Int(pick) % copies.size])
    if settle([line], list, edit payments)[0].outcome.verdict() is some(:pay(weighing)) {
      expect weighing == own
    }
  }

  _ = settle(list.map(own => short_code(own.voucher)), list, edit payments)
  expect payments.sorted_by(payment => payment.ticket)
    == [paid(1, sack), paid(2, heavier), paid(3, lighter)]
}

test "a damaged long code is compared with paid serials too, and with no short code" {
  (own, gone) = (numbered(1, "Amina", 1004), numbered(2, "Musa", 1005))
  plain = Weighing { ..row(3, heavier), collector: "Tunde" }
  damaged = long_code(gone).replace("2G4", "ZG4")
  expect hand_in([damaged], [own, plain], [Payment.of(gone)]) == [:already_paid(Payment.of(gone))]
  expect outcomes([damaged], [own, plain]) == [:unclear(:no_fit)]
  expect outcomes(["2G4-1-17Z-0000-21"], [own, plain]) == [:unclear(:no_fit)]
}

// A book's serials are so close that one slip often turns one into another.
test "one mistake in a long code never takes another's money" (first: u16, pick: u8) {
  list = List.filled_by(100, at => numbered(Ticket(at), "", 1 + Int(first) + at))
  own = list[Int(pick) % list.size]
  code = encode(own.label())
  (rows, earlier): (List<Weighing>, List<Payment>) =
    each((list, []), (list, [Payment.of(own)]), (list.filter(row => row != own), [Payment.of(own)]))
  for written in likely_copies(code, slips: 1) + blotted_copies(code) {
    if outcomes([codes.show(written)], rows, earlier)[0].verdict() is some(:pay(weighing)) {
      expect weighing == own and earlier.is_empty()
    }
  }
}

// The valid codes that `written` may have come from, and some that it only comes near to. Random
// vouchers would hardly ever be rivals.
fn rivals_of(written: codes.Code) -> List<Label> {
  text = written.utf8_lossy().trim()
  var texts = List<Text>()
  for at in 0..=text.size {
    for added in "0123456789ABCDEFGHJKMNPQRSTVWXYZ".chars {
      texts.push("{text[..at]}{added}{text[at..]}")
    }
  }

  for at in 4..text.size {
    (start, middle, last) = (text[..4], text[4..at], text[at..text.size - 1])
    for zeros in 0..24 {
      texts.push(
        "{start}{"0".repeat(zeros % 3)}{middle}{"0".repeat(zeros / 3 % 4)}{last}"
          + "{"0".repeat(zeros / 12)}{text[text.size - 1..]}"
      )
    }
  }

  nearby = texts.filter_map(longer => codes.read(longer))
    + likely_copies(written)
    + blotted_copies(written)
  Set.of(nearby.filter_map(decode)).keys()
}

test "a code with characters left out is answered as the pen's model says" (
  label: Label,
  zeros: u8,
  pick: u8,
  rival_picks: [u8?; 2],
  is_listed: [Bool; 3],
  is_paid: [Bool; 3],
) {
  own = pen.with_zeros(label, zeros)
  for written in copies_without_zeros(encode(own)) + clipped_copies(encode(own)) {
    nearby = rivals_of(written)
    labels = [own] + rival_picks.filter_map(rival => nearby[Int(try rival) % nearby.size])
    var list = List<Weighing>(), payments = List<Payment>(), known = Set<Label>()
    for at, other in labels {
      weighing = Weighing { ..row(Ticket(at), other.voucher), serial: other.serial }
      if is_listed[at] { list.push(weighing) }
      if is_paid[at] { payments.push(Payment.of(weighing)) }
      if is_listed[at] or is_paid[at] { known.extend([other, Label { voucher: other.voucher }]) }
    }

    ticket = ["", "#0", "#1"][Int(pick) % 3]
    answer = outcomes(["{codes.show(written)}{ticket}"], list, payments)
    restored = known.filter(other => copies_without_zeros(encode(other)).has(written))
    fits = known.filter(other => {
      code = encode(other)
      restored.has(other)
        or (clipped_copies(code) + blotted_copies(code) + likely_copies(code)).has(written)
    })

    // Nine characters that are valid, or that no known code comes down to, have tests of their own.
    if codes.has_right_size(written) and (decode(written) is not none or restored.is_empty()) {
      continue
    }

    if restored.keys() is [whole] and fits.size == 1 {
      verdict = hand_in(["{codes.show(encode(whole))}{ticket}"], list, payments)[0]
      expect answer == [:repaired(whole, verdict)]
    } else {
      expect answer
        == [:unclear(if codes.size_of(written) == 9 { :may_be_long } else { :wrong_length })]
    }
  }
}

test "a long code without its serial is asked for again, whatever else it looks like" (
  voucher: Voucher,
  serial: Serial,
  zeros: u8,
  is_paid: Bool,
) {
  label = pen.with_zeros(Label { voucher, serial }, zeros)
  own = Weighing { ..row(0, label.voucher), serial: label.serial }
  written = pen.copy_without_serial(encode(label)) else panic("it's a long code")
  lines = ["", "#0", "#1"].map(ticket => "{codes.show(written)}{ticket}")
  for other in rivals_of(written).filter(other => other != label) {
    rival = Weighing { ..row(1, other.voucher), collector: "Tunde", serial: other.serial }
    answers = if is_paid {
      outcomes(lines, [rival], [Payment.of(own)])
    } else {
      outcomes(lines, [own, rival])
    }

    expect answers.all(answer => (answer is :unclear(:may_be_long)) == (decode(written) is none))
  }
}
