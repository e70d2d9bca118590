# voucher

Decodes the handwritten vouchers of a plastic buyback kiosk. It repairs likely slips of the pen when
a single reading remains, and prints each voucher's value, or the character to ask the collector
about. The old C module still makes the codes, and legacy/voucher.h describes them.

## Running it
Build it with `stet build -o tmp/voucher`, which needs a C compiler. Keep the folder voucher.foreign
beside the program.

`codes` prints the code to write for each row of the day's weighing list, a CSV file.

    $ tmp/voucher codes example/weighings.csv
    2G4-1-172-11: #1 Amina, 12.50 kg PET on 2027-01-08
    2G4-2-09H-87: #2 Tunde, 3.05 kg HDPE on 2027-01-08
    2G4-1-110-11: #3 Ngozi, 10.56 kg PET on 2027-01-08
    2G4-5-0FM-52: #4 Bisi, 5.00 kg PP on 2027-01-08
    2G4-5-0FM-52: #5 Musa, 5.00 kg PP on 2027-01-08

`pay` takes codes as arguments, or else one from each line of input, and adds what it pays to a file
of payments. Make that file once, and keep using it. Type `?` for a character that you can't read.
`--dry-run` records nothing.

    $ touch tmp/paid.csv
    $ tmp/voucher pay example/weighings.csv tmp/paid.csv 2G4-2-90H-B7 2g42o9h87 2G4-1-112-11 2G4-5-0FM-52
    2G4-2-90H-B7: PAY ₦610.00 to #2 Tunde for 3.05 kg HDPE on 2027-01-08 (repaired to 2G4-2-09H-87)
    2g42o9h87: ALREADY PAID ₦610.00 to #2 Tunde for 3.05 kg HDPE on 2027-01-08
    2G4-1-112-11: ASK about character 6, in the weight: is it 7 (2G4-1-172-11) or 1 (2G4-1-110-11)?
    2G4-5-0FM-52: ASK whose it is, and add the ticket to the code: #4 Bisi or #5 Musa

Characters are counted without the hyphens. When the collector has answered, enter the code again.

    $ tmp/voucher pay example/weighings.csv tmp/paid.csv 2G4-1-172-11 '2G4-5-0FM-52#5'
    2G4-1-172-11: PAY ₦1,875.00 to #1 Amina for 12.50 kg PET on 2027-01-08
    2G4-5-0FM-52: PAY ₦600.00 to #5 Musa for 5.00 kg PP on 2027-01-08

It exits with 0 if every code is to be paid, 1 if some aren't, 2 for a bad command or file, and 3 if
it couldn't save or print. After a 3, check the last rows of the payments: they may be on record
although you weren't told to pay them.

## What's proved
- Every voucher's code decodes to that voucher, and no other nine characters do, once case, O, I
  and L have been put in standard form. A valid code is never repaired into another.
- A damaged code is paid only if it's a likely copy of that weighing's code, and couldn't be a copy
  of any other that's listed or paid. Which copies count as likely or possible is only tested.
- Only a weighing on the list is paid, and no day's ticket is paid twice. A code is paid a second
  time only for a second weighing on the list, whose ticket the clerk has named. This is about the
  payments as they were read: reading and writing their file is only tested.
- A code that's valid or has just one such reading is paid, with no ticket named, if just one
  weighing has it, and neither it nor that weighing's ticket has been paid.
- A character is asked about only if no code has it in that place, or a voucher that the code may be
  has another there.
- Apart from a dry run, no answer is printed until the file of payments has been updated.

## What's tested, or checked as it runs
- That the new decoder accepts the same codes as the C one, with the same fields, is tested. It's
  also checked on every code that's entered, and a difference stops the run before anything is paid.
- Repairs are tested against a model that tries every slip on the C decoder.
- Also only tested: that the check digits catch any one wrong character or swap, that a question
  tells its choices apart, reading what was typed, reading the list and working out its values, the
  printed answers, runs at the same time, and crashes, power cuts and a full disk.

Two mistakes can happen to make another valid code, which is then taken as written, as the old
decoder would take it. So a PAY line names the collector.
