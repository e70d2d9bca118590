# voucher

At a plastic buyback kiosk, each collector's load is weighed, and they're given a voucher with a
handwritten code. This command prints the codes to write, and tells the clerk what to pay when a
voucher is handed in. It repairs a slip of the pen when only one reading remains, and otherwise says
what to ask the collector. It records each payment, so that a voucher isn't paid twice.

## Running it
Build it with `stet build -o tmp/voucher`, which needs a C compiler. Keep the folder voucher.foreign
beside the program.

`codes` prints the code to write for each row of the weighing list.

    $ cat example/weighings.csv
    date,ticket,collector,plastic,kg,naira_per_kg
    2027-01-08,1,Amina,PET,12.50,150
    2027-01-08,2,Tunde,HDPE,3.05,200
    2027-01-08,3,Ngozi,PET,10.56,150
    2027-01-08,4,Bisi,PP,5.00,120
    2027-01-08,5,Musa,PP,5.00,120
    $ tmp/voucher codes example/weighings.csv
    2G4-1-172-11: #1 Amina, 12.50 kg PET on 2027-01-08
    2G4-2-09H-87: #2 Tunde, 3.05 kg HDPE on 2027-01-08
    2G4-1-110-11: #3 Ngozi, 10.56 kg PET on 2027-01-08
    2G4-5-0FM-52: #4 Bisi, 5.00 kg PP on 2027-01-08
    2G4-5-0FM-52: #5 Musa, 5.00 kg PP on 2027-01-08

`pay` answers the codes that are handed in, and adds what it pays to the file of payments. Make that
file once, empty, and keep using it.

    $ touch tmp/paid.csv
    $ tmp/voucher pay example/weighings.csv tmp/paid.csv 2G4-2-90H-B7 2g42o9h87 2G4-1-112-11 2G4-5-0FM-52
    2G4-2-90H-B7: PAY ₦610.00 to #2 Tunde for 3.05 kg HDPE on 2027-01-08 (repaired to 2G4-2-09H-87)
    2g42o9h87: ALREADY PAID ₦610.00 to #2 Tunde for 3.05 kg HDPE on 2027-01-08
    2G4-1-112-11: ASK about character 6, in the weight: is it 7 (2G4-1-172-11) or 1 (2G4-1-110-11)?
    2G4-5-0FM-52: ASK whose it is, and add the ticket to the code: #4 Bisi or #5 Musa
    $ tmp/voucher pay example/weighings.csv tmp/paid.csv 2G4-1-172-11 '2G4-5-0FM-52#5'
    2G4-1-172-11: PAY ₦1,875.00 to #1 Amina for 12.50 kg PET on 2027-01-08
    2G4-5-0FM-52: PAY ₦600.00 to #5 Musa for 5.00 kg PP on 2027-01-08
    $ cat tmp/paid.csv
    date,ticket,plastic,kg,naira,collector
    2027-01-08,2,HDPE,3.05,610.00,Tunde
    2027-01-08,1,PET,12.50,1875.00,Amina
    2027-01-08,5,PP,5.00,600.00,Musa

Type `?` for a character that you can't read. If you give no codes, `pay` reads one from each line
of input. With `--dry-run`, it gives the same answers and records nothing. It exits with 0 if every
code is to be paid, 1 if some aren't, 2 for a bad command or file, and 3 if it couldn't save or
print.

### The two files
Both are CSV files, and their columns may be in any order.

| Column | File | What it holds |
|-|-|-|
| `date` | both | The day of the weighing, as in 2027-01-08. |
| `ticket` | both | The weighing's number. The list has each ticket once a day. |
| `collector` | both | The collector's name, which may be blank. |
| `plastic` | both | PET, HDPE, PVC, LDPE, PP, PS or OTHER. |
| `kg` | both | The weight, from 0.01 to 327.67. |
| `naira_per_kg` | list | The price. |
| `naira` | payments | The amount that was paid. |
| `serial` | both, if wanted | Blank, or the number printed in the voucher book, from 1 to 1048575. The list has each serial once. |

### Short and long codes
A short code, DDD-P-WWW-CC, holds the day, the plastic, the weight and two check digits, as
legacy/voucher.h describes. Equal weighings share one, so the clerk may have to add the ticket.

A row with a serial gets a long code, DDD-P-WWW-SSSS-CC, where SSSS is the serial in base 32, and CC
checks all that's before it. A long code needs no ticket, and the row's short code stays good too.

    $ tmp/voucher codes example/serials.csv
    2G5-1-172-00Z9-54: #1 Amina, 12.50 kg PET on 2027-01-09
    2G5-2-09H-69: #2 Tunde, 3.05 kg HDPE on 2027-01-09
    2G5-5-0FM-00ZC-97: #3 Bisi, 5.00 kg PP on 2027-01-09
    2G5-5-0FM-00ZD-94: #4 Musa, 5.00 kg PP on 2027-01-09

## What to do for each answer
Hand over money only for PAY. A code can be repaired if it has one or two lookalike characters or
swaps of neighbors, or else has lost leading zeros. PAY then ends with the repaired code, and any
other answer warns that it's only the likely reading.

- **PAY.** Check the name, and pay the amount. The payment is already on record.
- **ALREADY PAID.** Don't pay. The line shows who was paid. If that's another collector and the code
  is short, enter it again with the ticket.
- **CHECK the list.** The files don't settle whether the payment that's shown was for this weighing,
  usually because the list was edited. Find the weighing that was really paid. Put its row back if
  it was removed, or else make the payment agree with its row, filling in any missing name. Then
  enter the code again. Until then, that collector's other weighings of the day may get CHECK too.
- **NOT LISTED.** The code is valid, but neither file has it. If it's from another day, use that
  day's list.
- **CHANGED on the list.** The row with this serial now has another day, plastic or weight. If it's
  this collector's row and the change is right, enter the new code that's shown.
- **ASK whose it is.** Ask which of the weighings is theirs, and enter the code again with that
  ticket, as in `2G4-5-0FM-52#5`.
- **ASK about character N.** Count the characters without the hyphens, ask the collector, and enter
  the code that's shown beside their answer. If it says that no code has that character there,
  correct it and enter the code again.
- **ASK for the whole code again.** No weighing fits the code, or it has the wrong length, or it may
  be a long code with characters missing. Have it read out again. If the paper has five groups, type
  any missing zeros: the weight has three characters, the serial four and the check two.

## Limits
The owner has accepted these. Several can get somebody else's weighing paid, which is why the clerk
checks the name on each PAY line.

### Damaged codes
- Two mistakes, four lost zeros or a lost serial can leave another valid code, which is taken as
  written. So 2G4-2-1AG-26, copied as 2G4-2-14G-20, pays a weighing that has the second code. If
  it's a long code with another row's serial, CHANGED shows that row's code, which pays.
- A valid code followed by a ticket is taken as written. So a `#` for a long code's tenth character
  can pay another weighing, as when 2G4-5-0FM-5231-59 is entered as `2G4-5-0FM-52#159`.
- Two mistakes, or lost zeros and one more, can get a code repaired to somebody else's. So can just
  one, in a voucher that's neither listed nor paid, such as another day's.
- A long code that has lost four zeros can be refused as too like its row's short code. That short
  code, with the one wrong digit, is then asked for again in place of a question about the digit.
- An unlisted long code that has lost four zeros is asked about as if it were a short one.

### Editing the list
Rows with names can be renumbered between runs, but some edits can't be followed. So correct a
payment whenever you correct its row.
- A paid row that's given a different serial can be paid again by its new long code.
- A paid serial is never paid again, even years later. Don't use a book whose numbers repeat an
  earlier one's.
- A paid row with no serial is paid again if its date changes, or if its name, code and ticket all
  do. If it has no name, a new code and ticket are enough.
- Without serials, two rows that have the same name and code can't be told apart once they're
  renumbered or one is renamed. The paid one may be paid in place of the other, or be paid again if
  its weight was corrected too.
- Don't renumber equal weighings that have no names once one is paid. The one that takes the paid
  ticket gets ALREADY PAID, and the one that was paid can be paid again.

### The files
- After exit code 3, or a run that was cut off, check the last rows of the payments. They may be on
  record although you weren't told to pay them.
- A copy of the file of payments, or a hard link to it, doesn't get later payments.
- Either file is refused if any cell holds a line break, even a heading or a note. Two ditto marks
  (`"`) typed in a text editor make such a cell. The error gives the row's first line.
- A heading of `Serial`, with a capital, is ignored. In the list, long codes then get NOT LISTED. In
  the payments, a serial can be paid again once its row is edited.
- A file that's cut inside its last number is accepted. A cut price pays too little, and a payment
  whose serial is cut can be made again.

## What's proved
The compiler proves these for every input. The proofs start once the files have been read and each
line has been split, and end at the choice of an answer and a payment. They know a collector only by
name. A "known" code is one that's listed or paid.

### Reading a code
- Every code decodes to what it was made from, and no other characters do. Case, hyphens and spaces
  make no difference, O is read as 0, and I and L as 1. A valid code is never repaired.
- One wrong character, one lost character or one swap of neighbors in a known code never gets a
  different code paid. The exception is a `#` that leaves a valid code and a ticket.
- A code is repaired only if it looks like one known code and couldn't be a copy of another. Which
  lookalikes and pairs of slips count toward that is only tested.
- A known code that has lost leading zeros gets its whole code's answer, unless it has become a
  valid code, or could be a copy of another known one, such as its own row's short code. Nothing
  else of the wrong length is repaired, and nor is a known long code without its serial.
- A character is asked about only if it's impossible there, or the code may be a known one that has
  another. The choices are just the known codes that it may be, and each answer leaves one.
- A code that has 9 or 13 characters is never told that it should have 9 or 13.

### Paying
- Only a listed weighing is paid, and its payment has its ticket, name, code, value and serial. The
  value is the weight times the price, to the nearest kobo.
- No serial is paid twice, by either code. If every payment has a serial, a listed long code is paid
  the first time.
- On a list that's only added to, a long code, or a short one with its ticket, gets PAY the first
  time, and ALREADY PAID with its own payment after that.
- Apart from a dry run, no answer is printed until the file of payments has been updated.

These hold however the list is edited. For a long code, they count only payments with no serial.
- No code is paid more often than the list has it. Nor is a collector paid for a code more often
  than they're listed with it, so long as the payments don't have one name twice on a day's ticket.
- A paid code is paid again only if a ticket or a serial was entered, and the list still has the
  paid name and code, or for a payment with no name, its unchanged row. A paid ticket is paid again
  only to another name, and only while the list still has the paid name and code.
- A collector isn't paid while they have a payment that day whose name and code are no longer
  listed.
- A weighing that the entry singles out is paid if its serial is unpaid, no payment may have been
  for it by the rules in NOTES.md, and its code has been paid less often than it's listed.

### The other answers
- ALREADY PAID shows a payment that's on record, and never rests on a ticket alone. A short code
  gets it only if each listed weighing that it could mean has a payment that names nobody else.
- CHECK is said only of a payment whose row is no longer listed as it was paid, unless the payments
  have one name twice on a day's ticket.
- A valid code gets NOT LISTED just when neither file has that short code, or that serial. An unpaid
  serial gets CHANGED just when its row has another day, plastic or weight.
- "ASK whose it is" is said only if the entry doesn't single out one weighing, and it offers just
  those with that code that can still be paid.
- An answer that rests on a repair ends by saying so.

## What's only tested
- The new decoder accepts the same short codes as the old one in C, with the same fields. That's
  also checked on each entry, and a difference stops the run before anything is paid.
- The C module, which still makes the short codes, makes the same ones as the proofs speak of. Long
  codes are compared with a model of their layout.
- Repairs are compared with a model that makes every slip, and random edits to the list with one
  that knows which weighing each row really is.
- Splitting a line at `#`, reading and writing the files, the rest of the answers' wording, and that
  a dry run gives a real run's answers are tested on examples and on generated input.
- Runs at the same time, crashes, power cuts and a full disk are simulated.
- The scripts in test/ check that a day's codes are answered in seconds on a year's files.

## Changing it
NOTES.md has the rules in detail. A change has to pass `stet prove --thorough` and
`stet test --thorough --scripts`. The tests of whole runs are in src/scenes. src/desk.stet takes
each typed line through these modules, which have their claims beside their code:

| Job | Modules in src |
|-|-|
| Split the line into a code and a ticket | entries |
| Work out which code was meant | known_codes, readings, slips, codes, layout |
| Decide whether to pay it | verdicts |
| Find the payment that holds a weighing up | refusals, payments |

src/main.stet reads and saves the files, and src/report.stet words the answers.
