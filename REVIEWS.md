# Reviews

## 2027-01-08, of b0c7fff
Two bugs were found. The lists below have the heading
`date,ticket,collector,plastic,kg,naira_per_kg,serial`, and the payments start empty.

### What was tried
- About 150,000 codes with zeros or one character left out, with and without tickets, on crowded
  lists, against a separate model. They agreed, apart from the nine-character cases below.
- 34 forms of the payments file (byte order marks, line endings, old, extra and repeated columns,
  quotes, ragged rows), 21 odd names and 15 odd numbers. Each was refused, or paid just once.
- 20 runs at once, half of them through a link; `codes` piped into `pay`; one file given as both;
  a file cut short; a full output device; and the edits to the list that NOTES.md names.
- A year's files of 110,000 rows. With many names, 330 codes take 1 to 2 s, and 330 repairs about
  4 s, whether of lost zeros or of a lookalike.

### Bugs
**1. One wrong character, a `#` for a 3, gets another collector's weighing paid.**

    2027-01-08,1,Amina,PET,14.72,150.00,34
    2027-01-08,2,Tunde,PET,0.46,150.00,1

Amina's code is 2G4-1-1E0-0012-37. Enter `2G4-1-1E0-0012-#7`, as when Shift is held for the 3.
- Right: nothing is paid to Tunde, by rule 12 in NOTES.md. The ticket also says that nothing else of
  the wrong length is repaired. With `?` in that place, it asks whether character 12 is 3.
- It recorded a payment, and printed `2G4-1-1E0-0012-: PAY ₦69.00 to #2 Tunde for 0.46 kg PET on
  2027-01-08 (repaired to 2G4-1-01E-0001-02)`. Tunde's own voucher then got ALREADY PAID.

It's rare, since the two rows have to happen to fit. Another pair is 0.50 kg PET with the serials
291 and 9, entered as `2G4-1-01J-0093-#0`.

**2. A day's short codes take minutes on a year's list, if many rows have one name.**

The list has 334 days of 330 rows with no serials, all named `Walk-in`. Ticket t, from 0 to 329, is
PP weighing t % 33 + 1 kg. That's the list of test/year.sh without its serials. Pay the last day's
codes with their tickets, and then enter that day's 33 different codes without tickets.
- Right: 33 lines of ALREADY PAID in a second or two, as for 330 codes on a list with many names.
- It gave those answers after 147 s. One code alone took 4.5 s.

With no two codes alike, paying the last day's 330 took 22 s, and entering them again 84 s. With the
names left blank, the same runs took 0.5 s and 0.3 s. With half the rows named `Walk-in`, random
weights and a year's payments, they took 7 s and 22 s.

### For the owner to decide
Each of these was seen, and follows the rules as they're written, but could hurt somebody.

1. **One slip in an unpaid voucher from another day can get today's collector paid.** With
   `2027-01-10,1,Tunde,PET,10.00,150.00,` listed, the day before's 2G5-1-0Z8-64, with its 5 read as
   a 6, gets PAY to Tunde, repaired to 2G6-1-0Z8-46. That slip did it for 2 of 39 round weights that
   both days had. README.md spoke only of two mistakes doing this.
2. **Four lost zeros can leave a valid short code** (the open question in NOTES.md). With
   `2027-01-08,1,Amina,PET,0.90,150.00,577` listed, her `2G4-1-2T-J1-4` gets NOT LISTED for 28.98 kg.
   Add `2027-01-08,2,Tunde,PET,28.98,150.00,578`, and it gets PAY ₦4,347.00 to Tunde with no
   warning, where she's owed ₦135.00. His own voucher then gets ALREADY PAID.
3. **Four lost zeros can be refused on a list of one row,** as too like that row's own short code.
   With `2027-01-08,1,Amina,PET,18.50,150.00,8`, her `2G4-1-1ST-8-4` is told that it should have 9 or
   13 characters, although it has 9. The short code with one wrong digit, `2G4-1-1ST-84`, gets the
   same answer in place of a question.
4. **An unlisted long code that has lost four zeros is asked about as a short one.** `2G4-5-FM-ZD-8`
   gets "ASK about character 8, in the check digits", though that D is right, and is in the serial.
5. **A file of payments that's cut inside its last serial is accepted.** With `…,Amina,1001` cut to
   `…,Amina,100`, as by a broken copy, her long code is paid again with no warning.
6. **The limits that the owner has already accepted are still there.** A paid row is paid again if
   it's given another serial, or has none and is given another date, or has no name and swaps
   tickets with an equal row. A serial that's used again is never paid. Two slips that make another
   listed code pay that one.
