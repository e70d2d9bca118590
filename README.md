# voucher

Decodes the handwritten vouchers of a plastic buyback kiosk. It repairs likely slips of the pen when
a single reading remains, and prints each voucher's value, or the character to ask the collector
about. The old C module still makes the short codes, and legacy/voucher.h describes them.

## Running it
Build it with `stet build -o tmp/voucher`, which needs a C compiler. Keep the folder voucher.foreign
beside the program.

`codes` prints the code to write for each row of the day's weighing list, a CSV file.

    $ tmp/voucher codes example/weighings.csv
    2G4-1-172-11: #1 Amina, 12.50 kg PET on 2027-01-08
    2G4-2-09H-87: #2 Tunde, 3.05 kg HDPE on 2027-01-08
    2G4-1-110-11: #3 Ngozi, 10.56 kg PET on 2027-01-08
    2G4-5-0FM-52: #4 Bisi, 5.00 kg PP on 2027-01-08
    2G4-5-0FM-52: #5 Musa, 5.00 kg PP on 2027-01-08

`pay` takes codes as arguments, or else one from each line of input, and adds what it pays to a file
of payments. Make that file once, and keep using it, since a copy or a hard link won't get later
payments. Type `?` for a character that you can't read. A `#` in place of one character of a listed
or paid code is answered in the same way. `--dry-run` records nothing.

    $ touch tmp/paid.csv
    $ tmp/voucher pay example/weighings.csv tmp/paid.csv 2G4-2-90H-B7 2g42o9h87 2G4-1-112-11 2G4-5-0FM-52
    2G4-2-90H-B7: PAY ₦610.00 to #2 Tunde for 3.05 kg HDPE on 2027-01-08 (repaired to 2G4-2-09H-87)
    2g42o9h87: ALREADY PAID ₦610.00 to #2 Tunde for 3.05 kg HDPE on 2027-01-08
    2G4-1-112-11: ASK about character 6, in the weight: is it 7 (2G4-1-172-11) or 1 (2G4-1-110-11)?
    2G4-5-0FM-52: ASK whose it is, and add the ticket to the code: #4 Bisi or #5 Musa

Characters are counted without the hyphens. If one can't tell all the choices apart, the question
names more. When the collector has answered, enter the code that's shown beside their answer.

    $ tmp/voucher pay example/weighings.csv tmp/paid.csv 2G4-1-172-11 '2G4-5-0FM-52#5'
    2G4-1-172-11: PAY ₦1,875.00 to #1 Amina for 12.50 kg PET on 2027-01-08
    2G4-5-0FM-52: PAY ₦600.00 to #5 Musa for 5.00 kg PP on 2027-01-08

It exits with 0 if every code is to be paid, 1 if some aren't, 2 for a bad command or file, and 3 if
it couldn't save or print. After a 3, or a run that was cut off, check the last rows of the payments:
they may be on record although you weren't told to pay them.

## Serials
The list may have a `serial` column, for the number that's printed in the voucher book. A cell is
blank, or a number from 1 to 1048575 that no other row has. A row with a serial gets a long code,
DDD-P-WWW-SSSS-CC, where SSSS is the serial in base 32, and CC checks all that's before it.

    $ tmp/voucher codes example/serials.csv
    2G5-1-172-00Z9-54: #1 Amina, 12.50 kg PET on 2027-01-09
    2G5-2-09H-69: #2 Tunde, 3.05 kg HDPE on 2027-01-09
    2G5-5-0FM-00ZC-97: #3 Bisi, 5.00 kg PP on 2027-01-09
    2G5-5-0FM-00ZD-94: #4 Musa, 5.00 kg PP on 2027-01-09

A long code needs no ticket, and is repaired as a short one is. If its row's day, plastic or weight
is corrected before it's paid, it gets CHANGED with the new code, and nothing is paid.

    $ tmp/voucher pay example/serials.csv tmp/paid.csv 2G5-5-0FM-0Z0D-94 2G5-5-0FM-00ZD-94 2G4-1-172-00Z9-65
    2G5-5-0FM-0Z0D-94: PAY ₦600.00 to #4 Musa for 5.00 kg PP on 2027-01-09 (repaired to 2G5-5-0FM-00ZD-94)
    2G5-5-0FM-00ZD-94: ALREADY PAID ₦600.00 to #4 Musa for 5.00 kg PP on 2027-01-09
    2G4-1-172-00Z9-65: CHANGED on the list to 2G5-1-172-00Z9-54: #1 Amina, 12.50 kg PET on 2027-01-09

A row's short code stays good too. Either code records the serial, and the file of payments gains a
`serial` column with the first. That serial isn't paid again, whatever else on its row is edited.
There are two limits:
- A paid row that's given a different serial looks like a new weighing to its new long code, and
  would be paid again. So correct the payment's serial whenever you correct its row's.
- A paid serial that's used again is never paid, even years later. Don't use a book whose numbers
  repeat an earlier one's.

## Lost zeros
People leave the zeros off the front of the weight, the serial and the check digits. They're put
back if the whole code is listed or paid, and there's no other slip. The answer is the whole code's,
and says that it was repaired or damaged. A ticket after it works as usual.

    $ touch tmp/new.csv
    $ tmp/voucher pay example/serials.csv tmp/new.csv 2G5-2-9H-69 2G5-1-172-Z9-54 2g529h69 2G5-2-9N-69
    2G5-2-9H-69: PAY ₦610.00 to #2 Tunde for 3.05 kg HDPE on 2027-01-09 (repaired to 2G5-2-09H-69)
    2G5-1-172-Z9-54: PAY ₦1,875.00 to #1 Amina for 12.50 kg PET on 2027-01-09 (repaired to 2G5-1-172-00Z9-54)
    2g529h69: ALREADY PAID ₦610.00 to #2 Tunde for 3.05 kg HDPE on 2027-01-09 (the code is damaged, so this is only its likely reading)
    2G5-2-9N-69: ASK for the whole code again: it should have 9 or 13 characters

Nothing else of the wrong length is repaired. Nor is a code that could also be a different listed or
paid one, with its leading zeros or any one character left out.

A long code that loses four zeros has nine characters, like a short one. It's repaired too, unless
it could also be a damaged copy of another code, or happens to be a valid short code. A valid one is
taken as written, so it gets NOT LISTED, or the answer for whoever has that short code. If the paper
has five groups, type the zeros yourself: the weight has three characters, the serial four and the
check two.

A listed or paid long code that's copied without its serial has nine characters too, and is never
repaired. Unless they're a valid code, they get this answer, as do four lost zeros in doubt:

    2G5-1-172-54: ASK for the whole code again: it may be a long code with characters missing

## Editing the list
Each payment records its collector, so the list can be renumbered between runs. If an edit leaves it
unclear which weighing a payment was for, none that it could have been is paid, and the answer is:

    2G4-5-0FM-52: CHECK the list: this may be the ₦600.00 paid to #5 Musa for 5.00 kg PP on 2027-01-08

Find the weighing that was really paid. Put its row back if it was removed, or else make the
payment's row agree with it, and enter the code again. Until then, that collector's other weighings
of the day may get CHECK too. It's safest to correct a payment whenever you correct its row, because
a row that was paid without a serial and gets a new date looks like a new weighing, and would be
paid. NOTES.md lists the other edits that can't be followed.

A voucher from an earlier day is paid from that day's list. On another list it gets NOT LISTED, or
if its code has been paid, ALREADY PAID. If a short code shows another collector, add the ticket.

A weighing needn't have a name. Its payment belongs to the row that has no name and the same date,
ticket, plastic, weight and value, and holds up no other weighing. So don't renumber equal weighings
that have no names once one is paid. If another takes the paid ticket, nothing in the files can show
it: that one gets ALREADY PAID, and the one that was paid can be paid again.

An older file of payments gains a `collector` column at its next payment. Its old rows have no
names, so where two weighings that have names share a paid code, both get CHECK until you fill in
who was paid. The same goes for any payment with no name whose row has changed. A weighing that has
only such a payment's ticket gets CHECK too.

## Limits
The owner has accepted these, as well as the ones above. Several can get somebody else's weighing
paid, so check the name on each PAY line.

Codes:
- A valid code followed by a ticket is taken as written. So a `#` for a long code's tenth character
  can pay another weighing, as when 2G4-5-0FM-5231-59 is entered as `2G4-5-0FM-52#159`.
- Two mistakes, four lost zeros or a lost serial can leave another valid code, which is taken as
  written. If it's a long one with another row's serial, CHANGED shows that row's code, which pays.
- Two mistakes, or lost zeros and one more, can make a likely copy of another code, and be repaired
  to it. So can just one, in a voucher that's neither listed nor paid, such as another day's.
- Four lost zeros can be refused as too like the row's own short code. That short code, with the one
  wrong digit, is then asked for again in place of a question about the digit.
- An unlisted long code that has lost four zeros is asked about as if it were a short one.

Files:
- Either file is refused if any cell holds a line break, even a note that's meant to have one. Two
  ditto marks (`"`) typed in a text editor make such a cell. The error gives the row's first line.
- A paid row with no name or serial is paid again if its weight is corrected and it's renumbered.
- A heading of `Serial`, with a capital, is ignored. In the list, long codes then get NOT LISTED. In
  the payments, a serial can be paid again once its row is edited.
- A file that's cut inside its last number is accepted. A cut price pays too little, and a payment
  whose serial is cut can be made again.

## What's proved
These proofs start from the rows and the entries as they were read, and end at which answer is
chosen and which payments are added. They know a collector only by name.

Codes, short and long:
- Case, hyphens and spaces make no difference to a code. O is read as 0, and I and L as 1.
- Every code decodes to the day, plastic, weight and serial that it was made from, and no other
  characters do. A valid code is never repaired into another.
- The check digits catch any one wrong character, and any two swapped neighbors. One such mistake in
  the code of a listed or paid voucher never gets a different code paid. So in a long code, it never
  gets another weighing paid.
- That holds for an entry whose one wrong character is a `#` too, unless it's read as a valid code
  and a ticket.
- A listed or paid long code without its serial is never repaired. Unless it's a valid code, it's
  told that it may be a long one.
- No code of 9 or 13 characters, apart from its ticket, is told that it should have 9 or 13.
- A damaged code is paid only if it's a likely copy of that weighing's code, and couldn't be a copy
  of any other that's listed or paid.
- One swap always makes a likely copy, and one wrong or missing character always makes a possible
  one. A copy of another length is likely just when it has lost leading zeros and nothing else.
  Which other copies are likely or possible is only tested.
- A listed or paid code that has lost any one character never gets a different code paid.
- A listed or paid code that has lost leading zeros gets its whole code's answer, unless it has
  become a valid code, or could be a copy of another that's listed or paid. Its own row's short
  code counts as another.
- A character is asked about only if no code has it in that place, or a voucher that the code may be
  has another there. The choices are just the listed or paid vouchers that it may be, and no two of
  them have the same characters in the places that are asked about.

Payments, for any list, and so however it's been edited:
- Only a weighing on the list is paid, and its payment has its ticket, name, code, value and serial.
- No serial is paid twice, by either code.
- If every payment has a serial, a listed row's long code is paid unless its own serial has been.
- A listed long code, or a short one with its ticket, gets PAY the first time, and ALREADY PAID with
  its own payment after that, in any order and with or without names. This needs every paid row to
  be on the list unchanged, with just one payment, as it is if the list is only added to.
- A value is the weight times the price, to the nearest kobo. A list has each day's ticket once, and
  each serial once.

Payments of a short code, counting every payment. The first four hold for a long code too, counting
just the payments that have no serial, and with its serial in place of a named ticket:
- No code is paid more often than the list has it at the time.
- No name is paid for a code more often than the list has that name with that code. This needs the
  payments not to have one name twice on a day's ticket, which paying a short code never causes.
- A paid code is paid again only if the clerk names a ticket, and the list still has another
  weighing with the paid name and code. If the payment has no name, its row has to be unchanged. A
  paid ticket is paid again only to another name, and only if the list still has the paid name and
  code.
- A name isn't paid while it has a payment for that day whose name and code are no longer listed.
- A weighing is paid if the code has that one reading, no payment has its serial or may have been
  for it (by the rules in NOTES.md), the code has been paid less often than it's listed, and either
  its ticket is named, or none is and it's the only one with that code.

Answers:
- A long code whose serial has been paid is shown a payment with that serial. It's CHECK just when
  that has a name, and the serial's row has another or none. If the serial is listed and unpaid, the
  answer is CHANGED just when its row has another day, plastic or weight. Otherwise it's PAY, unless
  payments with no serial hold the row up.
- A short code gets ALREADY PAID only if each listed weighing that it could mean has a payment which
  names nobody else. That has the weighing's serial, or if either has none, its code or else both
  its ticket and its name. The payment that's shown is on record. If the code isn't listed, it's a
  payment for that code, and for the ticket if one is named.
- ALREADY PAID is never said because of a ticket alone, by either code. The payment that's shown has
  the code's day, plastic and weight, or its serial, or the serial or name of a row with that code.
- CHECK is said only of a payment whose row is no longer as it was paid. If the file has some name's
  ticket twice on one day, it may also be said of a code that's been paid as often as it's listed.
- NOT LISTED is said just when a code is valid, and neither file has that short code, or that long
  code's serial.
- "ASK whose it is" is said only if the entry doesn't single out one weighing. It offers just the
  unclaimed weighings with that code, and there's at least one.
- After a repair, PAY ends with the repaired code, and any other answer ends with the warning that
  the code is damaged.
- Apart from a dry run, no answer is printed until the file of payments has been updated.

## What's tested, or checked as it runs
- That the new decoder accepts the same short codes as the C one, with the same fields, is tested.
  It's also checked on every code that's entered, and a difference stops the run before anything is
  paid.
- The short codes that `codes` prints come from the C module. That they're the same as the ones in
  the proofs is tested.
- That a long code is laid out as described above is tested against a model.
- Repairs are tested against a model that tries every slip, on the C decoder if the code is short.
  So are codes with zeros or another character left out, among rivals that they could also be.
- That a `#` gets the answer for a `?` is tested in every place of drawn codes.
- That no quote can hide a row is tested on drawn files.
- That a day of equal weighings is answered in seconds on a year's files is tested by test/equal.sh.
- Random edits to the list between runs are tested against a model that knows which weighing each
  row really is.
- That a dry run gives the answers of a real one is tested on drawn entries.
- Also only tested: splitting what was typed into codes and tickets, reading the cells of both
  files, writing the payments, the rest of the answers' wording, runs at the same time, and crashes,
  power cuts and a full disk.
