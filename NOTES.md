# Notes

## Rules that must always hold
The limits in README.md are the accepted exceptions.

1. A code that the old decoder accepts gives exactly the same day, plastic and weight, and is never
   repaired into another voucher.
2. A damaged code is paid only when it has a single reading, and that weighing is unclaimed. Any
   answer that rests on such a reading says so.
3. One wrong character in a listed or paid code, even a `#`, never gets another weighing paid,
   unless it leaves a valid code and a ticket. Nor does one swap of neighbors in a long code. One
   lost character never gets a different code paid.
4. A code whose zeros are put back gets its whole code's answer. A listed or paid long code without
   its serial is never repaired.
5. When the clerk is told to ask about a character, that character really is in doubt, and no answer
   stands for two codes.
6. Only a weighing on the list is paid, and for its own value.
7. No voucher is paid twice, however it's spelled, in one run or in several, even if the list is
   renumbered between them. No serial is paid twice, by either code, whatever else on its row is
   edited.
8. However the list is edited, no code is paid more often than the list has it. A long code counts
   as a code of its own.
9. On a list that's only ever added to, every weighing can be paid exactly once, in any order, with
   or without names.
10. If every payment has a serial, a listed row's long code is paid the first time, whatever has
    happened to other rows.
11. ALREADY PAID is never said of a listed weighing because of a payment to somebody else, or
    because of a ticket alone.
12. The clerk is never told to pay until the payment has been recorded.

## Other rules
The owner chose those that are marked as decided, and the rest are the program's own.

### Reading a code
- A code is a likely copy if it has at most two slips, in different places. A slip is a lookalike
  from the table in src/slips.stet, or a swap of neighbors, even across a hyphen. Any other single
  wrong character makes only a possible copy, which is asked about and prevents a repair to a
  different voucher.
- **Decided:** A damaged code is compared with paid codes as well as listed ones. One that fits only
  a paid weighing gets ALREADY PAID, and one that fits an unclaimed one too gets a question.
  Thirteen characters are compared with long codes, and nine with short codes and with long ones
  that may have lost zeros or their serial.
- **Decided:** Zeros that are lost from the front of the weight, the serial or the check digits are
  put back if there's no other slip. But if the code could also be a different listed or paid one,
  with its leading zeros or any one character left out, it's asked for again, as is anything else
  of the wrong length.
- **Decided:** Nine characters that may be a listed or paid long code with zeros or its serial
  missing, and are neither valid nor repaired, get "it may be a long code with characters missing",
  with or without a ticket.
- Hyphens don't say where zeros were lost. A row's short and long codes count as different readings.
- **Decided:** If a whole entry is a listed or paid code with `#` in place of one character, it's
  answered as it would be with `?` there, unless it's also a valid code and a ticket.
- If such an entry could also be a long code without its serial, and then a ticket, it still gets
  the question about that character.
- A ticket only chooses among weighings that have the code, and works in the same way after a
  repair. It never settles a repair.

### Long codes
- **Decided:** A long code gets the first of these answers that applies, and a ticket after it is
  ignored.
  1. If its serial has been paid, ALREADY PAID with that payment. But it's CHECK if the payment has
     a name, and the serial's row has another name or none.
  2. If its serial isn't listed, NOT LISTED.
  3. If the serial's row has another day, plastic or weight, CHANGED.
  4. If payments with no serial hold that row up, or have used up its short code, ALREADY PAID or
     CHECK, as for a short code.
  5. PAY. Payments with other serials never hold it up, even with its name and ticket.

### Short codes
- **Decided:** A short code counts every row and payment, with or without serials. But a row whose
  serial has been paid is refused as its long code is, and a row with a serial gets CHECK in place
  of ALREADY PAID for a payment with another serial. This comes before the rules below.
- A payment follows its collector's name and its code when the list is renumbered. Whoever else gets
  its ticket, or has the same code, is still paid. Names have to match exactly.
- One name is never paid twice on a day's ticket, even if its row is corrected. If a payment has a
  name, and no row has that name and its code, then no weighing of that day with its name, code or
  ticket is paid.
- If a collector has two weighings with one code, the second is paid only while the list has a row
  with the first payment's ticket, name, code and value.
- **Decided:** A payment with no name belongs to a row that has no name either, and has its date,
  ticket, plastic, weight and value. That row gets ALREADY PAID, and no other is held up. If there's
  no such row, no weighing with its code or ticket is paid, and one that has just its ticket gets
  CHECK with that payment.
- Otherwise, the first payment that fits a weighing alone decides. It's ALREADY PAID if that has the
  weighing's code and names nobody else, or has its ticket and its name. Any other weighing that a
  payment may have been for gets CHECK.
- **Decided:** So where a paid row takes the ticket of a nameless payment for another code,
  whichever payment is first in the file decides. That's CHECK if it's the nameless one, and ALREADY
  PAID if it's the row's own.
- **Decided:** Once a code has been paid as often as the list has it, any of its weighings that
  would otherwise be paid gets CHECK.
- That CHECK shows the code's first payment whose row has changed, or else its first. Where none of
  several equal weighings can be paid, CHECK comes before ALREADY PAID, and any other doubt is shown
  before a nameless payment that has just a ticket.
- A paid code that isn't on the list gets ALREADY PAID. If a ticket is named, it's that ticket's
  payment that's shown, and if there's none the answer is CHECK.

### Files and input
- A list may cover several days, and a voucher doesn't expire.
- Half a kobo is rounded in the collector's favor.
- A bad row in either file stops the run before anything is paid. Other columns are ignored and
  kept, and spaces around a cell or a heading are ignored.
- **Decided:** A serial may have leading zeros. One that's out of range or not a whole number is a
  bad row, and so is one that the list has twice, even on different days.
- A serial that the payments have twice isn't a bad row. Its first payment is the one that counts.
- An older file of payments gains the `collector` column at its next payment, and its old rows have
  no names. Any file gains the `serial` column, last, with the first serial that's paid.
- `pay` reads all of its input before it answers, and skips blank lines.
