// Words each outcome for the clerk.

import printf
import ./codes { Code, encode, show }
import ./desk { Answer, Outcome }
import ./layout { Place, field_at, long_size, short_size }
import ./payments { Payment }
import ./readings { Doubt, Question }
import ./verdicts { Verdict }
import ./vouchers { Label }
import ./weighings { Naira, Weighing }

const damage_note = " (the code is damaged, so this is only its likely reading)"

pub fn line(answer: Answer) -> Text {
  printf.replace_control_chars("{answer.entry.spelling}: {advice(answer.outcome)}")
}

pub fn code_line(code: Str, weighing: Weighing) -> Text {
  printf.replace_control_chars("{code}: {holder(weighing)}, {weighing.voucher}")
}

fn advice(outcome: Outcome) -> Text {
  // An answer about a weighing says so if the code was damaged.
  claim if outcome is :repaired(label, verdict) {
    result.ends_with(if verdict is :pay(_) { repair_note(label) } else { damage_note })
  }

  match outcome {
    :exact(_, verdict) => describe(verdict)
    :repaired(label, verdict) => describe(verdict)
      + if verdict is :pay(_) { repair_note(label) } else { damage_note }
    :unclear(doubt) => ask(doubt)
  }
}

fn repair_note(label: Label) -> Text { " (repaired to {show(encode(label))})" }

fn describe(verdict: Verdict) -> Text {
  match verdict {
    :pay(weighing) => "PAY {naira(weighing.value)} to {holder(weighing)} for {weighing.voucher}"
    :already_paid(paid) => "ALREADY PAID {naira(paid.value)} to {payee(paid)} for {paid.voucher}"
    :may_be_paid(paid) =>
      "CHECK the list: this may be the {naira(paid.value)} paid to {payee(paid)} for {paid.voucher}"
    :not_listed(label) => "NOT LISTED: there's no weighing of {label.voucher}{with_serial(label)}"
    :changed(row) => "CHANGED on the list to {code_line(show(encode(row.label())), row)}"
    :ask_whose(unclaimed) =>
      "ASK whose it is, and add the ticket to the code: {unclaimed.map(holder).join(" or ")}"
  }
}

fn ask(doubt: Doubt) -> Text {
  match doubt {
    :ask_character(question) => ask_about_characters(question)
    :no_fit => "ASK for the whole code again: no weighing fits it"
    :wrong_length =>
      "ASK for the whole code again: it should have {short_size} or {long_size} characters"
    :may_be_long => "ASK for the whole code again: it may be a long code with characters missing"
  }
}

fn with_serial(label: Label) -> Text {
  if label.serial is some(serial) { " with serial {serial}" } else { "" }
}

// Each answer comes with its whole code, since the clerk can't confirm a character by typing the
// same damaged code again.
fn ask_about_characters(question: Question) -> Text {
  places = question.places
  characters =
    places.map(place => "character {place + 1}, in the {field_at(place, question.is_long).title}")
  opening = "ASK about {characters.join(", and ")}"
  if question.choices.is_empty() { return "{opening}: no code has that there" }

  answers = question.choices.map(choice => answer(encode(choice), places))
  "{opening}: {if places.size == 1 { "is it" } else { "are they" }} {answers.join(" or ")}?"
}

fn answer(code: Code, places: [Place]) -> Text {
  characters = places.map(place => "{Char(code[place])}")
  "{characters.join(" and ")} ({show(code)})"
}

fn holder(weighing: Weighing) -> Text { payee(Payment.of(weighing)) }

fn payee(paid: Payment) -> Text {
  if paid.collector.is_empty() { "#{paid.ticket}" } else { "#{paid.ticket} {paid.collector}" }
}

fn naira(amount: Naira) -> Text { "₦{amount.text().with_commas()}" }
