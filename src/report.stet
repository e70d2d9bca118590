// Words each outcome for the clerk.

import printf
import ./codes { Code, encode, show }
import ./desk { Answer, Entry, Outcome }
import ./layout { Place, field_at, long_size, short_size }
import ./payments { Payment }
import ./readings { Question }
import ./vouchers { Label }
import ./weighings { Naira, Weighing }

const damage_note = " (the code is damaged, so this is only its likely reading)"

pub fn line(answer: Answer) -> Text {
  printf.replace_control_chars("{answer.entry.spelling}: {advice(answer.entry, answer.outcome)}")
}

pub fn code_line(code: Str, weighing: Weighing) -> Text {
  printf.replace_control_chars("{code}: {holder(weighing)}, {weighing.voucher}")
}

fn advice(entry: Entry, outcome: Outcome) -> Text {
  // An answer about a weighing says so if the code was damaged.
  claim if entry.exact_label() is none {
    match outcome {
      :pay(weighing) => result.ends_with(repair_note(entry.label_for(weighing)))
      :already_paid(_) | :may_be_paid(_) | :ask_whose(_) => result.ends_with(damage_note)
      else => true
    }
  }

  is_long = entry.has_long_code()
  if entry.exact_label() is not none { return verdict(outcome, is_long) }

  verdict(outcome, is_long) + match outcome {
    :pay(weighing) => repair_note(entry.label_for(weighing))
    :already_paid(_) | :may_be_paid(_) | :ask_whose(_) => damage_note
    :not_listed(_) | :changed(_) | :ask_character(_) | :no_fit | :wrong_length | :may_be_long => ""
  }
}

fn repair_note(label: Label) -> Text { " (repaired to {show(encode(label))})" }

fn verdict(outcome: Outcome, is_long: Bool) -> Text {
  match outcome {
    :pay(weighing) => "PAY {naira(weighing.value)} to {holder(weighing)} for {weighing.voucher}"
    :already_paid(paid) => "ALREADY PAID {naira(paid.value)} to {payee(paid)} for {paid.voucher}"
    :may_be_paid(paid) =>
      "CHECK the list: this may be the {naira(paid.value)} paid to {payee(paid)} for {paid.voucher}"
    :not_listed(label) => "NOT LISTED: there's no weighing of {label.voucher}{with_serial(label)}"
    :changed(row) => "CHANGED on the list to {code_line(show(encode(row.label())), row)}"
    :ask_whose(unclaimed) =>
      "ASK whose it is, and add the ticket to the code: {unclaimed.map(holder).join(" or ")}"
    :ask_character(question) => ask(question, is_long)
    :no_fit => "ASK for the whole code again: no weighing fits it"
    :wrong_length =>
      "ASK for the whole code again: it should have {short_size} or {long_size} characters"
    :may_be_long => "ASK for the whole code again: it may be a long code with characters missing"
  }
}

fn with_serial(label: Label) -> Text {
  if label.serial is some(serial) { " with serial {serial}" } else { "" }
}

// Each answer comes with its whole code, since the clerk can't confirm a character by typing the
// same damaged code again.
fn ask(question: Question, is_long: Bool) -> Text {
  places = question.places
  characters = places.map(place => "character {place + 1}, in the {field_at(place, is_long).title}")
  opening = "ASK about {characters.join(", and ")}"
  if question.choices.is_empty() { return "{opening}: no code has that there" }

  answers = question.choices.map(choice => answer(encode(choice), places))
  "{opening}: {if places.size == 1 { "is it" } else { "are they" }} {answers.join(" or ")}?"
}

fn answer(code: Code, places: [Place]) -> Text {
  characters = places.map(place => "{Char(code[place])}")
  "{characters.join(" and ")} ({show(code)})"
}

fn holder(weighing: Weighing) -> Text { payee(Payment.of(weighing)) }

fn payee(paid: Payment) -> Text {
  if paid.collector.is_empty() { "#{paid.ticket}" } else { "#{paid.ticket} {paid.collector}" }
}

fn naira(amount: Naira) -> Text { "₦{amount.text().with_commas()}" }
