// The file of payments. It records each voucher's fields, and never its spelling.

import csv
import time
import ./payments { Payment }
import ./sheets
import ./vouchers { Kg, Voucher, read_serial }
import ./weighings { Naira, Ticket }

data Row {
  date: time.Date,
  ticket: Ticket,
  plastic: Text,
  kg: Kg,
  naira: Naira,
  collector: Text = "",
  serial: Text? = none,
}

// Older files don't have this column.
const collector_column = "collector"

// A file doesn't have this one until a serial is recorded.
const serial_column = "serial"

Row is csv.Csv { is_saved = true }

pub fn parse(text: Str) -> List<Payment> {
  var payments = List<Payment>()
  if text.is_blank() { return payments }
  sheets.each_row<Row>(text, may_lack: [collector_column, serial_column], (row, _line) => {
    voucher = Voucher.of(row.date, row.plastic, row.kg)
    payments.push(Payment {
      ticket: row.ticket,
      collector: row.collector,
      voucher,
      value: row.naira,
      serial: read_serial(row.serial else ""),
    })
  })

  payments
}

// Adds rows to a text that `parse` has accepted. The old cells are kept byte for byte, along with
// any columns that the owner has added.
pub fn append(text: Str, payments: [Payment]) -> Text {
  if payments.is_empty() { return text }

  line_ending: csv.LineEnding = if text.contains("\r\n") { :crlf } else { :lf }
  has_serial = payments.any(payment => payment.serial is not none)
  columns = csv.column_names<Row>().filter(name => has_serial or name != serial_column)
  var writer = csv.Writer.for_programs(',', line_ending), kept = ""
  if text.is_blank() {
    writer.write_row(columns)
    writer.use_header(columns)
  } else {
    kept = with_columns(text, columns) catch _ { panic("parse has read these rows") }
    reader = sheets.reader_for<Row>(kept) catch _ { panic("parse has read this header") }
    writer.use_header(reader.names)
    if not kept.ends_with("\n") { kept.add(line_ending.text()) }
  }

  for payment in payments {
    writer.write_record(Row.of(payment)) catch _ { panic("parse has found every column") }
  }

  kept + writer.take_text()
}

// Adds each of these columns that the text lacks, after its last.
fn with_columns(text: Str, columns: [Text]) -> Text {
  var reader = sheets.reader_for<Row>(text)
  missing = columns.filter(name => not reader.names.has(name))
  if missing.is_empty() { return text }

  first = reader.names.size
  var changes = List<csv.Change>()
  for at, name in missing { changes.push(:set(reader.row_number, first + at, name)) }

  // with_changes won't lengthen a row for an empty cell, and a space is read as one.
  last = first + missing.size - 1
  while reader.next() { changes.push(:set(reader.row_number, last, " ")) }
  csv.with_changes(text, csv.Writer.for_programs(','), changes)
}

fn Row.of(payment: Payment) -> Row {
  voucher = payment.voucher
  Row {
    date: voucher.date(),
    ticket: payment.ticket,
    plastic: voucher.plastic.label(),
    kg: voucher.kg(),
    naira: payment.value,
    collector: payment.collector,
    serial: payment.serial.map(serial => "{serial}"),
  }
}
