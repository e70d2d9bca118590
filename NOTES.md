# Notes

## Open questions
- **Is CHECK right for a code that's been paid as often as it's listed?** Say that Musa is paid for
  two equal weighings, and then one of the rows names Bisi. The name may have been corrected, or
  Bisi's may be a new weighing that replaced it. Rule 9 forbids a third payment, so for now she gets
  CHECK until the payment is corrected or Musa's row is put back.

## Rules that must always hold
The owner's decisions on two slips, on serial numbers and on missing names, below, give the accepted
exceptions to 3 and 7.

1. A code that the old decoder accepts gives exactly the same day, plastic and weight, and is never
   repaired into another voucher.
2. A damaged code is paid only when it has a single reading, and that weighing is unclaimed. Any
   answer that rests on such a reading says so.
3. No voucher is paid twice, however it's spelled, in one run or in several, even if the list is
   renumbered between them.
4. Only a weighing on the list is paid, and for its own value.
5. When the clerk is told to ask about a character, that character really is in doubt, and no answer
   stands for two codes.
6. The clerk is never told to pay until the payment has been recorded.
7. ALREADY PAID is never said of a listed weighing because of a payment to somebody else.
8. On a list that's only ever added to, every weighing can be paid exactly once, in any order, with
   or without names.
9. However the list is edited, no code is paid more often than the list has it.

## Other rules
The owner has decided these:
- A valid code is taken as written, even if two slips could have made it from another listed code.
  So 2G4-2-1AG-26, copied as 2G4-2-14G-20, pays the weighing that has the second code.
- A damaged code that fits only a paid weighing gets ALREADY PAID, with a warning that it's only the
  likely reading. One that fits both a paid and an unclaimed weighing gets a question.
- Equal weighings, which have the same day, plastic and weight, are told apart by the ticket that
  the clerk names.
- The price per kilogram stays on each row of the list.
- A name isn't required. A payment with no name belongs to a row that has no name either, and has
  its date, ticket, plastic, weight and value. That row gets ALREADY PAID with that payment, which
  holds up no other weighing. If there's no such row, no weighing with its code or ticket is paid.
  If equal weighings are renumbered so that another nameless one takes the paid ticket, nothing in
  the files can show it.
- Until there's a serial number, a paid weighing is recognized by its collector's name with its code
  or ticket, and a doubtful weighing isn't paid. That can't follow a paid row whose date changes, or
  whose name, code and ticket all do, which is paid as a new weighing. Nor can it tell apart two
  rows that have the same name and code, once they're renumbered or one is renamed. The paid one may
  then be paid in place of the other, or be paid again if its weight was corrected too.

And these are the program's own:
- A likely copy has at most two slips, in different places. A slip is a lookalike character, from the
  table in src/slips.stet, or two neighbors that were swapped, even across a hyphen.
- A code with any other single wrong character is only a possible copy. It's asked about and never
  repaired, and it prevents a repair to a different voucher.
- A missing or extra character is never repaired. The clerk asks for the whole code again.
- A ticket after a code only chooses among weighings that have that code. It never settles a repair.
- A list may cover several days, and a voucher doesn't expire. Each ticket appears once a day.
- A bad row in either file stops the run before anything is paid. Other columns are ignored and kept.
- Spaces around a cell or a heading are ignored.
- A value is rounded to the nearest kobo, and half a kobo goes to the collector.
- A payment follows its collector's name and its code when the list is renumbered. Whoever else gets
  its ticket, or has the same code, is still paid. Names have to match exactly.
- Once a code has been paid as often as the list has it, any of its weighings that would otherwise
  be paid gets CHECK. That shows the code's first payment whose row has changed, or else its first.
- One name is never paid twice on a day's ticket, even if its row is corrected. If a payment has a
  name, and no row has that name and its code, then no weighing with its code or its ticket is paid,
  and nor is any that has its name on that day.
- If a collector has two weighings with one code, the second is paid only while the list has a row
  with the first payment's ticket, name, code and value.
- The answer is ALREADY PAID if a payment fits that weighing alone, has its code or ticket, and
  doesn't name somebody else. Any other weighing that a payment may have been for gets CHECK.
- A paid code that isn't on the list gets ALREADY PAID. If a ticket is named, it's that ticket's
  payment that's shown, and if there's none the answer is CHECK.
- `pay` reads all of its input before it answers, and skips blank lines.
