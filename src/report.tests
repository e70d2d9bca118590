import ./pen { likely_copies }

type History = unpaid | paid | unlisted_and_paid | paid_to_another_name | shared_code

test "an answer about a weighing always shows whether the code was damaged" (
  label: Label,
  pick: u16,
  history: History,
) {
  own = Weighing {
    ticket: 1,
    collector: "Amina",
    voucher: label.voucher,
    value: 600,
    serial: label.serial,
  }

  other = Weighing { ..own, ticket: 2, collector: "Musa", serial: none }
  (list, payments): (List<Weighing>, List<Payment>) = match history {
    :unpaid => ([own], [])
    :paid => ([own], [Payment.of(own)])
    :unlisted_and_paid => ([], [Payment.of(own)])
    :paid_to_another_name => ([own], [Payment.of(other)])
    :shared_code => ([own, other], [])
  }

  copies = likely_copies(encode(own.label())).filter(written => codes.decode(written) is none)
  clean = advice_for(encode(own.label()), list, payments)
  damaged = advice_for(copies[Int(pick) % copies.size], list, payments)
  expect damaged.starts_with(clean) and damaged != clean
}

fn advice_for(code: Code, list: [Weighing], take payments: List<Payment>) -> Text {
  entry = Entry.parse(show(code))
  advice(entry, desk.settle([entry], list, edit payments)[0])
}
