# Notes

## Open questions
- **What if two slips turn one listed code into another?** 2G4-2-1AG-26 can be copied as
  2G4-2-14G-20, which is valid too. The spec says that a valid code keeps its fields, and also that
  two spellings never make two payments. For now it's taken as written, so the other weighing is
  paid. The other way is to ask whose it is whenever a code has such a twin, even if it's clean.
- **What if two weighings have the same day, plastic and weight?** A code holds nothing else, so
  their vouchers are identical, and paying each on sight would let one be paid twice. For now the
  command asks whose voucher it is, and pays only the ticket that the clerk then names.
- **What if a damaged code fits one unclaimed weighing, and also one that's paid?** The spec's rule
  on repairs would allow it, but it may be a second spelling of the paid voucher. For now it asks.
- **What if a damaged code fits only a paid weighing?** The spec repairs only to an unclaimed one.
  For now the answer is ALREADY PAID, with a warning that it's only the likely reading. The other
  way is to ask about a character first.
- **How is a paid weighing recognized after the list is edited?** Nothing in a row is permanent. For
  now it's by the collector's name with the code or the ticket, and a doubtful weighing isn't paid.
  That can't follow a paid row whose date changes, or whose name, code and ticket all do, which is
  paid as a new weighing. Nor can it tell apart two rows that have the same name and code, once
  they're renumbered or one is renamed. The paid one may then be paid in place of the other, or be
  paid again if its weight was corrected too. A serial number in the code and the list would settle
  all of these.
- **Where does a voucher's value come from?** The spec gives no prices. For now each row of the
  weighing list has the price per kilogram that was agreed at the scale.

## Rules that must always hold
The open questions on two slips and on an edited list give the known exceptions to 3 and 7. The
owner accepts one more: equal weighings that are renumbered so that another nameless one takes the
paid ticket.

1. A code that the old decoder accepts gives exactly the same day, plastic and weight, and is never
   repaired into another voucher.
2. A damaged code is paid only when it has a single reading, and that weighing is unclaimed. Any
   answer that rests on such a reading says so.
3. No voucher is paid twice, however it's spelled, in one run or in several, even if the list is
   renumbered between them.
4. Only a weighing on the list is paid, and for its own value.
5. When the clerk is told to ask about a character, that character really is in doubt, and no answer
   stands for two codes.
6. The clerk is never told to pay until the payment has been recorded.
7. ALREADY PAID is never said of a listed weighing because of a payment to somebody else.
8. On a list that's only ever added to, every weighing can be paid exactly once, in any order, with
   or without names.
9. However the list is edited, no code is paid more often than the list has it.

## Other rules
- A likely copy has at most two slips, in different places. A slip is a lookalike character, from the
  table in src/slips.stet, or two neighbors that were swapped, even across a hyphen.
- A code with any other single wrong character is only a possible copy. It's asked about and never
  repaired, and it prevents a repair to a different voucher.
- A missing or extra character is never repaired. The clerk asks for the whole code again.
- A ticket after a code only chooses among weighings that have that code. It never settles a repair.
- A list may cover several days, and a voucher doesn't expire. Each ticket appears once a day.
- A bad row in either file stops the run before anything is paid. Other columns are ignored and kept.
- Spaces around a cell or a heading are ignored.
- A value is rounded to the nearest kobo, and half a kobo goes to the collector.
- A payment follows its collector's name and its code when the list is renumbered. Whoever else gets
  its ticket, or has the same code, is still paid. Names have to match exactly.
- Once a code has been paid as often as the list has it, any of its weighings that would otherwise
  be paid gets CHECK. That shows the code's first payment whose row has changed, or else its first.
- A name isn't required. A payment with no name belongs to a row that has no name either, and has
  its date, ticket, plastic, weight and value. That row gets ALREADY PAID with that payment, which
  holds up no other weighing. If there's no such row, no weighing with its code or ticket is paid.
- One name is never paid twice on a day's ticket, even if its row is corrected. If a payment has a
  name, and no row has that name and its code, then no weighing with its code or its ticket is paid,
  and nor is any that has its name on that day.
- If a collector has two weighings with one code, the second is paid only while the list has a row
  with the first payment's ticket, name, code and value.
- The answer is ALREADY PAID if a payment fits that weighing alone, has its code or ticket, and
  doesn't name somebody else. Any other weighing that a payment may have been for gets CHECK.
- A paid code that isn't on the list gets ALREADY PAID. If a ticket is named, it's that ticket's
  payment that's shown, and if there's none the answer is CHECK.
- `pay` reads all of its input before it answers, and skips blank lines.
