// The file of payments. It records each voucher's fields, and never its spelling.

import csv
import time
import ./desk { Payment }
import ./sheets
import ./vouchers { Kg, Voucher }
import ./weighings { Naira, Ticket }

data Row { date: time.Date, ticket: Ticket, plastic: Text, kg: Kg, naira: Naira }

Row is csv.Csv { is_saved = true }

pub fn parse(text: Str) -> List<Payment> {
  var payments = List<Payment>()
  if text.is_blank() { return payments }
  sheets.each_row<Row>(text, (row, _line) => {
    voucher = Voucher.of(row.date, row.plastic, row.kg)
    payments.push(Payment { ticket: row.ticket, voucher, value: row.naira })
  })

  payments
}

// Adds rows to a text that `parse` has accepted. The old rows are kept byte for byte, along with
// any columns that the owner has added.
pub fn append(text: Str, payments: [Payment]) -> Text {
  if payments.is_empty() { return text }

  line_ending: csv.LineEnding = if text.contains("\r\n") { :crlf } else { :lf }
  var writer = csv.Writer.for_programs(',', line_ending), kept = ""
  if text.is_blank() {
    writer.write_header<Row>()
  } else {
    reader = csv.named_reader(text, ',') catch _ { panic("parse has read this header") }
    writer.use_header(reader.names)
    kept = if text.ends_with("\n") { text } else { text + line_ending.text() }
  }

  for payment in payments {
    writer.write_record(Row.of(payment)) catch _ { panic("parse has found every column") }
  }

  kept + writer.take_text()
}

fn Row.of(payment: Payment) -> Row {
  voucher = payment.voucher
  Row {
    date: voucher.date(),
    ticket: payment.ticket,
    plastic: voucher.plastic.label(),
    kg: voucher.kg(),
    naira: payment.value,
  }
}
