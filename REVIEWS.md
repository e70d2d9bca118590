# Reviews

## 2027-01-08, of b0c7fff
Two bugs were found. The lists below have the heading
`date,ticket,collector,plastic,kg,naira_per_kg,serial`, and the payments start empty.

### What was tried
- About 150,000 codes with zeros or one character left out, with and without tickets, on crowded
  lists, against a separate model. They agreed, apart from the nine-character cases below.
- 34 forms of the payments file (byte order marks, line endings, old, extra and repeated columns,
  quotes, ragged rows), 21 odd names and 15 odd numbers. Each was refused, or paid just once.
- 20 runs at once, half of them through a link; `codes` piped into `pay`; one file given as both;
  a file cut short; a full output device; and the edits to the list that NOTES.md names.
- A year's files of 110,000 rows. With many names, 330 codes take 1 to 2 s, and 330 repairs about
  4 s, whether of lost zeros or of a lookalike.

### Bugs
**1. One wrong character, a `#` for a 3, gets another collector's weighing paid.**

    2027-01-08,1,Amina,PET,14.72,150.00,34
    2027-01-08,2,Tunde,PET,0.46,150.00,1

Amina's code is 2G4-1-1E0-0012-37. Enter `2G4-1-1E0-0012-#7`, as when Shift is held for the 3.
- Right: nothing is paid to Tunde, by rule 12 in NOTES.md. The ticket also says that nothing else of
  the wrong length is repaired. With `?` in that place, it asks whether character 12 is 3.
- It recorded a payment, and printed `2G4-1-1E0-0012-: PAY ₦69.00 to #2 Tunde for 0.46 kg PET on
  2027-01-08 (repaired to 2G4-1-01E-0001-02)`. Tunde's own voucher then got ALREADY PAID.

It's rare, since the two rows have to happen to fit. Another pair is 0.50 kg PET with the serials
291 and 9, entered as `2G4-1-01J-0093-#0`.

**2. A day's short codes take minutes on a year's list, if many rows have one name.**

The list has 334 days of 330 rows with no serials, all named `Walk-in`. Ticket t, from 0 to 329, is
PP weighing t % 33 + 1 kg. That's the list of test/year.sh without its serials. Pay the last day's
codes with their tickets, and then enter that day's 33 different codes without tickets.
- Right: 33 lines of ALREADY PAID in a second or two, as for 330 codes on a list with many names.
- It gave those answers after 147 s. One code alone took 4.5 s.

With no two codes alike, paying the last day's 330 took 22 s, and entering them again 84 s. With the
names left blank, the same runs took 0.5 s and 0.3 s. With half the rows named `Walk-in`, random
weights and a year's payments, they took 7 s and 22 s.

### For the owner to decide
Each of these was seen, and follows the rules as they're written, but could hurt somebody.

1. **One slip in an unpaid voucher from another day can get today's collector paid.** With
   `2027-01-10,1,Tunde,PET,10.00,150.00,` listed, the day before's 2G5-1-0Z8-64, with its 5 read as
   a 6, gets PAY to Tunde, repaired to 2G6-1-0Z8-46. That slip did it for 2 of 39 round weights that
   both days had. README.md spoke only of two mistakes doing this.
2. **Four lost zeros can leave a valid short code** (the open question in NOTES.md). With
   `2027-01-08,1,Amina,PET,0.90,150.00,577` listed, her `2G4-1-2T-J1-4` gets NOT LISTED for 28.98 kg.
   Add `2027-01-08,2,Tunde,PET,28.98,150.00,578`, and it gets PAY ₦4,347.00 to Tunde with no
   warning, where she's owed ₦135.00. His own voucher then gets ALREADY PAID.
3. **Four lost zeros can be refused on a list of one row,** as too like that row's own short code.
   With `2027-01-08,1,Amina,PET,18.50,150.00,8`, her `2G4-1-1ST-8-4` is told that it should have 9 or
   13 characters, although it has 9. The short code with one wrong digit, `2G4-1-1ST-84`, gets the
   same answer in place of a question.
4. **An unlisted long code that has lost four zeros is asked about as a short one.** `2G4-5-FM-ZD-8`
   gets "ASK about character 8, in the check digits", though that D is right, and is in the serial.
5. **A file of payments that's cut inside its last serial is accepted.** With `…,Amina,1001` cut to
   `…,Amina,100`, as by a broken copy, her long code is paid again with no warning.
6. **The limits that the owner has already accepted are still there.** A paid row is paid again if
   it's given another serial, or has none and is given another date, or has no name and swaps
   tickets with an equal row. A serial that's used again is never paid. Two slips that make another
   listed code pay that one.

## 2027-01-08, second review, of b70764c
Two more bugs were found. The code hasn't changed since the review above, so its two still stand.
The lists have the same heading, and the payments start empty.

### What was tried
- About 740,000 damaged codes on days of 330 rows: a character doubled or added, lost zeros with a
  slip or another lost character, no serial, a ticket with no `#`, and two slips. Nothing of the
  wrong length was read as another's code. For those of 9 or 13 characters, see below.
- 2,500 drawn files of payments, mixing column orders, quotes, blank rows, line endings and odd
  names. Those with a bare CR were refused. The rest kept their cells, and paid each voucher once.
- 200 runs on a year's files, 85 of them killed partway. No payment was lost, and nobody was told
  PAY twice. Three were recorded and not printed, as README.md warns.
- Devices, pipes and a dangling link as files; closed input and output; a mistyped `--dry-run`;
  UTF-16, stray bytes and a line of 100 MB as input; and the largest dates, tickets and prices.
- Edits to rows that have no name, and a year's list with many equal weighings.

### Bugs
**1. An unpaid collector is told ALREADY PAID, for a nameless payment to somebody else.**

    2027-01-08,1,,PET,12.50,150,
    2027-01-08,2,Tunde,HDPE,3.05,200,

Pay 2G4-1-172-11. Remove that row, and renumber Tunde's as 1. Then enter his 2G4-2-09H-87.
- Right: CHECK, as when the paid row had a name. Rule 7 in NOTES.md rules out ALREADY PAID, and its
  exception is only for an equal weighing that has no name. README.md gives CHECK for an edit that
  leaves it unclear which weighing was paid. Tunde's name, plastic and weight all differ.
- It printed `ALREADY PAID ₦1,875.00 to #1 for 12.50 kg PET on 2027-01-08`, so he's turned away
  without his ₦610.00. His long code gets the same, if his row has a serial.

NOTES.md disagrees with itself here. One of the program's own rules allows this answer, for a
payment that has the ticket and "doesn't name somebody else". An earlier ticket (9153aeb) also left
the answers for such payments as they were.

**2. Equal weighings take minutes on a year's list, even if every name is different.**

The list has 334 days of 330 rows with no serials, ending on 2027-01-08. Ticket t, from 0 to 329, is
named `Name` followed by t. Tickets 0 to 109 are a standard sack, 5.00 kg of PP, and the others are
PP weighing 10 + t / 100 kg. For each of the last day's 110 sacks, enter `2G4-5-0FM-52`, which asks
whose it is, and then that code with its ticket.
- Right: the 220 answers in a second or two. They take 0.1 s on that day's list alone, and the 110
  with tickets take 0.5 s on the year's.
- It gave them after 106 s. Once all are paid, the code alone takes 3.7 s, and 33 of it take 127 s.

With the names blank, one code takes 2.3 s. With 30 sacks a day, entering the day's 330 paid codes
again without tickets takes 10 s. Unlike bug 2 above, this needs no name to be repeated in a day.

### For the owner to decide
Each of these was seen, and follows the rules as they're written, but could hurt somebody.

1. **A long code that's copied without its serial can get another collector paid.** It has nine
   characters, so it's repaired as a short one. With `2027-01-08,1,Amina,PET,18.70,150,340` and
   `2027-01-08,2,Tunde,PET,10.70,150,570`, her 2G4-1-1TE-00AM-06 entered as `2G4-1-1TE-06` gets PAY
   to Tunde, repaired to 2G4-1-11E-66. His own voucher then gets ALREADY PAID. On days of 330 rows,
   40 of 6,600 such codes paid the wrong collector, and 173 the right one.
2. **So can lost zeros with one more mistake, if nine characters are left.** With
   `2027-01-08,1,Amina,PP,11.00,150,446` and `2027-01-08,2,Tunde,PP,12.60,150,303`, her
   2G4-5-12C-00DY-03 entered as `2G4-5-12C-D-3` gets PAY to Tunde, repaired to 2G4-5-17C-03. That
   happened to 22 of 290,000 such codes. In this case and the last, the short code that's paid was
   never printed, since Tunde's row has a serial.
3. **CHANGED can hand the clerk another collector's code.** With
   `2027-01-08,1,Amina,PET,5.20,150,392` and `2027-01-08,2,Tunde,PET,19.90,150,393`, her
   2G4-1-0G8-00C8-94 with two slips, as `2G4-1-0G3-00C9-84`, is valid and has his serial. It gets
   `CHANGED on the list to 2G4-1-1Y6-00C9-15: #2 Tunde`, though nothing was edited, and that code
   pays ₦2,985.00 where she's owed ₦780.00. That happened to 155 of 233,000 codes with two slips.
4. **A paid row with no name is paid again if its weight is corrected and it's renumbered.** In bug
   1, keep the paid row as #2 with 10.56 kg, and its new code gets PAY. NOTES.md gives this limit
   only for a row whose name changes too.
5. **Two ditto marks, typed in a text editor, hide a row with no warning.** CSV reads all that's
   between two cells of `"` as one cell. In a column of notes in the payments, the second row's
   voucher was paid again. As names in the list, two rows became one, with the first's ticket and
   the second's weight, and the first's voucher got NOT LISTED.
6. **A heading of `Serial`, with a capital, is ignored with no warning.** In the list, long codes
   get NOT LISTED. In the payments, serial 1001 was paid again once its row's date was corrected.
7. **A list that's cut inside its last price is accepted.** With `150` cut to `15`, Amina is paid
   ₦187.50 in place of ₦1,875.00, and that's recorded as her payment.
