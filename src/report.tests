import ./pen { copies_without_zeros, likely_copies }
import ./slips

type History = unpaid | paid | unlisted_and_paid | paid_to_another_name | shared_code

test "an answer about a weighing always shows whether the code was damaged" (
  label: Label,
  pick: u16,
  history: History,
) {
  (list, payments) = files_for(label, history)
  copies = likely_copies(encode(label)).filter(written => codes.decode(written) is none)
  clean = advice_for(encode(label), list, payments)
  damaged = advice_for(copies[Int(pick) % copies.size], list, payments)
  expect damaged.starts_with(clean) and damaged != clean
}

test "a code that has lost zeros gets its whole code's line, and a warning" (
  drawn: Label,
  zeros: u8,
  history: History,
) {
  label = pen.with_zeros(drawn, zeros)
  (list, payments) = files_for(label, history)
  (code, short) = (encode(label), encode(Label { voucher: label.voucher }))
  clean = advice_for(code, list, payments)
  warning = if clean.starts_with("PAY ") {
    "repaired to {show(code)}"
  } else {
    "the code is damaged, so this is only its likely reading"
  }

  for written in copies_without_zeros(code).filter(written => codes.decode(written) is none) {
    expected = if code == short or not slips.is_possible_copy(written, short) {
      "{clean} ({warning})"
    } else if codes.size_of(written) == 9 {
      "ASK for the whole code again: it may be a long code with characters missing"
    } else {
      "ASK for the whole code again: it should have 9 or 13 characters"
    }

    expect advice_for(written, list, payments) == expected
  }
}

fn files_for(label: Label, history: History) -> (List<Weighing>, List<Payment>) {
  own = Weighing {
    ticket: 1,
    collector: "Amina",
    voucher: label.voucher,
    value: 600,
    serial: label.serial,
  }

  other = Weighing { ..own, ticket: 2, collector: "Musa", serial: none }
  match history {
    :unpaid => ([own], [])
    :paid => ([own], [Payment.of(own)])
    :unlisted_and_paid => ([], [Payment.of(own)])
    :paid_to_another_name => ([own], [Payment.of(other)])
    :shared_code => ([own, other], [])
  }
}

fn advice_for(code: Code, list: [Weighing], take payments: List<Payment>) -> Text {
  answers = desk.settle([show(code)], list, edit payments)
  advice(answers[0].outcome)
}

test "a # in any place of a listed or paid code gets the line that a ? does" (
  drawn: Label,
  zeros: u8,
  history: History,
  has_hyphens: Bool,
) {
  label = pen.with_zeros(drawn, zeros)
  (list, payments) = files_for(label, history)
  for own in [label, Label { voucher: label.voucher }] {
    code = show(encode(own)).replace("-", if has_hyphens { "-" } else { "" })
    for at in 0..code.size {
      if code[at] == '-' { continue }
      (before, after) = (code[..at], code[at + 1..])
      expected = if codes.decode(pen.code_of(before)) is not none and after.to_u64() is not none {
        // A valid code and a ticket. With this zero, they're too long to be anything else.
        line_for("{before}#0{after}", list, payments)
      } else {
        "{before}#{line_for("{before}?{after}", list, payments)[at + 1..]}"
      }

      expect line_for("{before}#{after}", list, payments) == expected
    }
  }
}

fn line_for(typed: Str, list: [Weighing], take payments: List<Payment>) -> Text {
  line(desk.settle([typed], list, edit payments)[0])
}
