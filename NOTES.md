# Notes

## Rules that must always hold
The owner's decisions on two slips, on serial numbers and on missing names, below, give the accepted
exceptions to 3 and 7. The limits in README.md give those for damaged files and other edits.

1. A code that the old decoder accepts gives exactly the same day, plastic and weight, and is never
   repaired into another voucher.
2. A damaged code is paid only when it has a single reading, and that weighing is unclaimed. Any
   answer that rests on such a reading says so.
3. No voucher is paid twice, however it's spelled, in one run or in several, even if the list is
   renumbered between them.
4. Only a weighing on the list is paid, and for its own value.
5. When the clerk is told to ask about a character, that character really is in doubt, and no answer
   stands for two codes.
6. The clerk is never told to pay until the payment has been recorded.
7. ALREADY PAID is never said of a listed weighing because of a payment to somebody else, or because
   of a ticket alone.
8. On a list that's only ever added to, every weighing can be paid exactly once, in any order, with
   or without names.
9. However the list is edited, no code is paid more often than the list has it. A long code counts
   as a code of its own.
10. No serial is paid twice, by its long code or its short one, however they're spelled and whatever
    else on its row is edited.
11. If every payment has a serial, a listed row's long code is paid the first time, whatever has
    happened to other rows.
12. One wrong character in a listed or paid code, even a `#`, never gets another weighing paid,
    unless it leaves a valid code and a ticket. Nor does one swap of neighbors in a long code.
13. A code whose zeros are put back gets the answer that its whole code would get, and the line says
    that it was damaged or repaired.
14. A listed or paid code that has lost any one character never gets a different code paid.
15. A listed or paid long code without its serial is never repaired.

## Other rules
The owner has decided these:
- A valid code is taken as written, even if two slips could have made it from another listed code.
  So 2G4-2-1AG-26, copied as 2G4-2-14G-20, pays the weighing that has the second code.
- A damaged code that fits only a paid weighing gets ALREADY PAID, with a warning that it's only the
  likely reading. One that fits both a paid and an unclaimed weighing gets a question.
- Equal weighings, which have the same day, plastic and weight, share a short code. They're told
  apart by their long codes, or by the ticket that the clerk names.
- CHECK is right for a code that's been paid as often as it's listed. It's right too where payments
  with no serial have used up a long code's row.
- The price per kilogram stays on each row of the list.
- A name isn't required. A payment with no name belongs to a row that has no name either, and has
  its date, ticket, plastic, weight and value. That row gets ALREADY PAID with that payment, which
  holds up no other weighing. If there's no such row, no weighing with its code or ticket is paid.
  If equal weighings are renumbered so that another nameless one takes the paid ticket, nothing in
  the files can show it.
- A payment with no name gives ALREADY PAID only to a weighing with its serial, or its day, plastic
  and weight. One that has just its ticket gets CHECK, showing that payment, by either code.
- Where a paid row takes the ticket of a nameless payment for another code, whichever payment is
  first in the file decides. That's CHECK if it's the nameless one, and ALREADY PAID if it's the
  row's own.
- Without a serial, a paid weighing is recognized by its collector's name with its code or ticket,
  and a doubtful weighing isn't paid. That can't follow a paid row whose date changes, or whose
  name, code and ticket all do, which is paid as a new weighing. Nor can it tell apart two rows that
  have the same name and code, once they're renumbered or one is renamed. The paid one may then be
  paid in place of the other, or be paid again if its weight was corrected too.
- A serial is blank, or a whole number from 1 to 1048575, perhaps with leading zeros. Anything else
  is a bad row in either file, and so is a serial that the list has twice, even on different days.
- Either file is refused if any cell holds a line break, even a heading. The error gives the line
  where that row starts.
- A payment records its row's serial. The payments gain that column, last, with the first serial.
- A valid long code gets the first of these answers that applies, and a ticket after it is ignored.
  1. If its serial has been paid, ALREADY PAID with that payment. But it's CHECK if the payment has
     a name, and the serial's row has another name or none.
  2. If its serial isn't listed, NOT LISTED.
  3. If the serial's row has another day, plastic or weight, CHANGED, and nothing is paid.
  4. If a payment with no serial holds that row up, ALREADY PAID or CHECK, as for a short code.
  5. PAY. Payments with other serials never hold it up, even with its name and ticket.
- If a whole entry is a listed or paid code with `#` in place of one character, it's answered as it
  would be with `?` there. But a valid code followed by a ticket is taken as written.
- A damaged code of 13 characters is compared with the long codes of the rows and payments that have
  serials. One of 9 is compared with the short codes of them all, and with long codes that may have
  lost zeros or their serial.
- A listed or paid long code with just its serial left out gets "it may be a long code with
  characters missing", with or without a ticket, unless what's left is a valid code.
- A listed or paid code that has lost one or more of the zeros at the front of its weight, serial or
  check digits, and has no other slip, is a likely copy of the whole code. A ticket after it works
  as it would after the whole code.
- Nothing else of the wrong length is repaired, and the clerk asks for the whole code again. That
  includes a code that could also be a different listed or paid one, with either its leading zeros
  or any one character left out. If it has nine characters, the clerk is told that it may be a long
  code with characters missing, and never that it should have 9 or 13.
- Four lost zeros that leave a valid short code are taken as written. That gets NOT LISTED, or if
  the short code is listed or paid, its answer, which may be PAY for another weighing.
- A short code counts every row and payment, with or without serials. But a row whose serial has
  been paid is refused as its long code is, and a row with a serial gets CHECK in place of ALREADY
  PAID for a payment with another serial.
- A paid row that's given a different serial looks like a new weighing to its new long code, and a
  paid serial that's used again is never paid.

And these are the program's own. Where they speak of paying a code, they mean a short one, and the
owner's rules on serials come first.
- A likely copy that has lost no zeros has at most two slips, in different places. A slip is a
  lookalike character, from the table in src/slips.stet, or two neighbors that were swapped, even
  across a hyphen.
- A code with any other single wrong character is only a possible copy. It's asked about and never
  repaired, and it prevents a repair to a different voucher.
- An entry that could be a code with a `#` for one character, or else a long code without its serial
  and then a ticket, gets the question about that character.
- Hyphens don't say where zeros were lost. A row's short and long codes count as different readings.
- A ticket after a code only chooses among weighings that have that code. It never settles a repair.
- A list may cover several days, and a voucher doesn't expire. Each ticket appears once a day.
- A bad row in either file stops the run before anything is paid. Other columns are ignored and kept.
- A serial that the payments have twice isn't a bad row. Its first payment is the one that counts.
- Spaces around a cell or a heading are ignored.
- A value is rounded to the nearest kobo, and half a kobo goes to the collector.
- A payment follows its collector's name and its code when the list is renumbered. Whoever else gets
  its ticket, or has the same code, is still paid. Names have to match exactly.
- Once a code has been paid as often as the list has it, any of its weighings that would otherwise
  be paid gets CHECK. That shows the code's first payment whose row has changed, or else its first.
- One name is never paid twice on a day's ticket, even if its row is corrected. If a payment has a
  name, and no row has that name and its code, then no weighing with its code or its ticket is paid,
  and nor is any that has its name on that day.
- If a collector has two weighings with one code, the second is paid only while the list has a row
  with the first payment's ticket, name, code and value.
- The answer is ALREADY PAID if the first payment that fits that weighing alone has its code and
  doesn't name somebody else, or has its ticket and its name. Any other weighing that a payment may
  have been for gets CHECK.
- A paid code that isn't on the list gets ALREADY PAID. If a ticket is named, it's that ticket's
  payment that's shown, and if there's none the answer is CHECK.
- `pay` reads all of its input before it answers, and skips blank lines.
