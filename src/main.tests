// These tests run the real main, and the real C module, on a simulated machine.
import sim
import tasks
import server/scenarios { CommandResult, read_file, run_command, write_file }

const list = """
  date,ticket,collector,plastic,kg,naira_per_kg
  2027-01-08,1,Amina,PET,12.50,150
  2027-01-08,2,Tunde,HDPE,3.05,200
  """

pub fn at_kiosk(scene: fn()) {
  scenarios.run(main, autostart: false, files: [("list.csv", list), ("paid.csv", "")], scene)
}

test "codes prints a code for each weighing" with scenarios {
  at_kiosk(() => {
    stdout = """
      2G4-1-172-11: #1 Amina, 12.50 kg PET on 2027-01-08
      2G4-2-09H-87: #2 Tunde, 3.05 kg HDPE on 2027-01-08

      """
    expect run_command("codes list.csv") == CommandResult { stdout }
  })
}

const sample_answers: List<(Text, Text)> = [
  (
    "2G4-2-90H-B7",
    "PAY ₦610.00 to #2 Tunde for 3.05 kg HDPE on 2027-01-08 (repaired to 2G4-2-09H-87)",
  ),
  (
    "2G4-1-112-11",
    "ASK about character 6, in the weight: is it 7 (2G4-1-172-11) or 1 (2G4-1-110-11)?",
  ),
  ("2G4-?-172-11", "ASK about character 4, in the plastic: is it 1 (2G4-1-172-11)?"),
  ("2G4-1-172-41", "ASK about character 8, in the check digits: is it 1 (2G4-1-172-11)?"),
  ("2GU-1-555-11", "ASK about character 3, in the day: no code has that there"),
  ("2G4-5-0FM-52", "ASK whose it is, and add the ticket to the code: #4 Bisi or #5 Musa"),
  ("2G4-1-555-11", "ASK for the whole code again: no weighing fits it"),
  ("2G4-1-17-11", "ASK for the whole code again: it should have 9 or 13 characters"),
  ("2G4-1-17Z-21", "NOT LISTED: there's no weighing of 12.79 kg PET on 2027-01-08"),
]

test "each line of input gets its answer" with scenarios {
  more_rows = """
    2027-01-08,3,Ngozi,PET,10.56,150
    2027-01-08,4,Bisi,PP,5,120
    2027-01-08,5,Musa,PP,5,120
    """
  input = "\u{feff}" + sample_answers.map(((code, _)) => code).join("\r\n\n")
  stdout = sample_answers.map(((code, answer)) => "{code}: {answer}\n").join("")
  at_kiosk(() => {
    write_file("list.csv", "{list}\n{more_rows}")
    expect run_command("pay list.csv paid.csv", input) == CommandResult { exit_code: 1, stdout }
  })
}

fn write_list(rows: [Text]) {
  lines = rows.map(row => "2027-01-08,{row},120\n").join("")
  write_file("list.csv", "date,ticket,collector,plastic,kg,naira_per_kg\n{lines}")
}

fn answer_to(entry: Str) -> Text {
  run_command("pay list.csv paid.csv '{entry}'").stdout.cut(' ').1 else ""
}

fn write_payments(rows: [Text]) {
  lines = rows.map(row => "2027-01-08,{row}\n").join("")
  write_file("paid.csv", "date,ticket,plastic,kg,naira,collector\n{lines}")
}

test "control characters and bad bytes aren't echoed" with scenarios {
  at_kiosk(() => {
    input = concat(["2G4-1-17", [each(0, 0x1b, 0xff)], "-11"])
    expect run_command("pay list.csv paid.csv", input).stdout
      == "2G4-1-17\u{fffd}-11: ASK about character 7, in the weight: is it 2 (2G4-1-172-11)?\n"
  })
}

test "a dry run says so, and records nothing" with scenarios {
  at_kiosk(() => {
    expect run_command("pay list.csv paid.csv --dry-run 2G4-2-09H-87") == CommandResult {
      stdout: "(dry run) 2G4-2-09H-87: PAY ₦610.00 to #2 Tunde for 3.05 kg HDPE on 2027-01-08\n",
    }

    expect read_file("paid.csv") == ""
  })
}

test "a dry run knows what's been paid" with scenarios {
  stdout = """
    (dry run) 2G4-1-172-11: ALREADY PAID ₦1,875.00 to #1 Amina for 12.50 kg PET on 2027-01-08
    (dry run) 2G4-2-09H-87: PAY ₦610.00 to #2 Tunde for 3.05 kg HDPE on 2027-01-08

    """
  at_kiosk(() => {
    write_payments(["1,PET,12.50,1875.00,Amina"])
    expect run_command("pay --dry-run list.csv paid.csv 2G4-1-172-11 2G4-2-09H-87")
      == CommandResult { exit_code: 1, stdout }
  })
}

table Typed | line: Str {
  clean     | "2G4-1-172-11"
  repaired  | "ZG4-1-127-11"
  in_doubt  | "2G4-?-172-11"
  unlisted  | "2G4-1-17Z-21"
  equal     | "2G4-5-0FM-52"
  fourth    | "2G4-5-0FM-52#4"
  fifth     | "2G4-5-0FM-52#5"
  held      | "2G4-2-09H-87"
}

test "a dry run gives the answers that a real run then does" (runs: [List<Typed>; 3])
    with scenarios {
  at_kiosk(() => {
    write_list(["1,Amina,PET,12.50", "2,Tunde,HDPE,3.05", "4,,PP,5", "5,Musa,PP,5"])
    write_payments(["9,PET,10.56,1584.00,Tunde"])
    for entries in runs {
      (input, before) = (entries.map(entry => "{entry.line}\n").join(""), read_file("paid.csv"))
      dry = run_command("pay --dry-run list.csv paid.csv", input)
      expect read_file("paid.csv") == before

      real = run_command("pay list.csv paid.csv", input)
      stdout = real.stdout.lines().map(line => "(dry run) {line}\n").join("")
      expect dry == CommandResult { ..real, stdout } and real.stdout.lines().size == entries.size
    }
  })
}

test "it stops if the old decoder reads a code differently" {
  sim.allow_panics(1)
  Legacy.decode.answer_next(Fields { day: 2564, resin: 1, weight: 1251 })
  line = each("2G4-1-172-11", "damaged")
  expect tasks.isolated(() => check_against_old_decoder([line])) fails tasks.StopReport { .. }
}

fn with_serials(rows: [Text]) -> Text {
  "date,ticket,collector,plastic,kg,naira_per_kg,serial\n{rows.join("\n")}\n"
}

const amina = "2027-01-08,1,Amina,PET,12.50,150.00,1001"

const numbered_rows: List<Text> = [
  amina,
  "2027-01-08,2,Tunde,HDPE,3.05,200.00,",
  "2027-01-08,3,Ngozi,PET,10.56,150.00,1048575",
  "2027-01-08,4,Bisi,PP,5.00,120.00,1004",
  "2027-01-08,5,Musa,PP,5.00,120.00,1005",
]

// Each line is an entry, ": " and its answer. One run is given all the entries, and refuses some.
fn expect_answers(list_file: Str, lines: [Text]) {
  var input = "", stdout = ""
  for line in lines {
    (entry, answer) = line.cut(':')
    input.add("{entry}\n")
    stdout.add("{entry.cut('#').0}:{answer else ""}\n")
  }

  expect run_command("pay {list_file} paid.csv", input) == CommandResult { exit_code: 1, stdout }
}

const only_likely = "(the code is damaged, so this is only its likely reading)"
const ask_again = "ASK for the whole code again: it should have 9 or 13 characters"
const may_be_long = "ASK for the whole code again: it may be a long code with characters missing"

test "lost zeros are put back, and the voucher is still paid once" with scenarios {
  stdout = """
    2G4-2-9H-87: PAY ₦610.00 to #2 Tunde for 3.05 kg HDPE on 2027-01-08 (repaired to 2G4-2-09H-87)
    2G4-1-172-Z9-65: PAY ₦1,875.00 to #1 Amina for 12.50 kg PET on 2027-01-08 (repaired to 2G4-1-172-00Z9-65)
    2g45fmozc11: PAY ₦600.00 to #4 Bisi for 5.00 kg PP on 2027-01-08 (repaired to 2G4-5-0FM-00ZC-11)

    """
  at_kiosk(() => {
    write_file("list.csv", with_serials(numbered_rows))
    expect run_command("pay list.csv paid.csv 2G4-2-9H-87 2G4-1-172-Z9-65 2g45fmozc11")
      == CommandResult { stdout }
    expect_answers("list.csv", [
      "2G4-2-09H-87: ALREADY PAID ₦610.00 to #2 Tunde for 3.05 kg HDPE on 2027-01-08",
      "2g429h87: ALREADY PAID ₦610.00 to #2 Tunde for 3.05 kg HDPE on 2027-01-08 {only_likely}",
      "2G4-1-172-0Z9-65: ALREADY PAID ₦1,875.00 to #1 Amina for 12.50 kg PET on 2027-01-08 "
        + only_likely,
      "2G4-5-0FM-00ZD-8: PAY ₦600.00 to #5 Musa for 5.00 kg PP on 2027-01-08 "
        + "(repaired to 2G4-5-0FM-00ZD-08)",
      "2G4-5-0FM-00ZD-08: ALREADY PAID ₦600.00 to #5 Musa for 5.00 kg PP on 2027-01-08",
    ])
  })
}

test "a ticket after a code that has lost zeros works as it does after the whole" with scenarios {
  at_kiosk(() => {
    write_file("list.csv", with_serials(numbered_rows))
    expect_answers("list.csv", [
      "2G4-5-FM-52: ASK whose it is, and add the ticket to the code: #4 Bisi or #5 Musa "
        + only_likely,
      "2G4-5-FM-52#5: PAY ₦600.00 to #5 Musa for 5.00 kg PP on 2027-01-08 "
        + "(repaired to 2G4-5-0FM-52)",
      "2G4-5-FM-ZD-08: ALREADY PAID ₦600.00 to #5 Musa for 5.00 kg PP on 2027-01-08 {only_likely}",
      "2G4-5-FM-ZC-11#5: PAY ₦600.00 to #4 Bisi for 5.00 kg PP on 2027-01-08 "
        + "(repaired to 2G4-5-0FM-00ZC-11)",
    ])
  })
}

test "nothing else of the wrong length is repaired" with scenarios {
  at_kiosk(() => {
    write_file("list.csv", with_serials(numbered_rows))
    expect_answers("list.csv", [
      "2G4-2-9N-87: {ask_again}",
      "2G4-1-172-9Z-65: {ask_again}",
      "2G4-1-11-ZZZZ-46: {ask_again}",
      "2G4-1-72-11: {ask_again}",
      "2G4-2-009H-87: {ask_again}",
      "2G4-5-0FM-ZH-93: {ask_again}",
    ])
  })
}

test "zeros aren't put back if another code may have lost a character" with scenarios {
  header = "date,ticket,collector,plastic,kg,naira_per_kg"
  (ada, femi) = ("2027-01-08,6,Ada,PET,11.01,150.00", "2027-01-08,7,Femi,PET,0.34,150.00")
  at_kiosk(() => {
    write_file("list.csv", "{header}\n{ada}\n{femi}\n")
    expect_answers("list.csv", [
      "2G4-1-12-70: {ask_again}",
      "2G4-1-012-70: PAY ₦51.00 to #7 Femi for 0.34 kg PET on 2027-01-08",
      "2G4-1-12-70: {ask_again}",
      "2G4-1-12D-70: PAY ₦1,651.50 to #6 Ada for 11.01 kg PET on 2027-01-08",
    ])

    // The other code is paid, and no longer listed.
    write_file("list.csv", "{header}\n{femi}\n")
    write_payments(["6,PET,11.01,1651.50,Ada"])
    expect_answers("list.csv", ["2G4-1-12-70: {ask_again}"])
  })
}

test "a dry run puts zeros back, in paid codes as well as listed ones" with scenarios {
  stdout = """
    (dry run) 2G4-2-9H-87: ALREADY PAID ₦610.00 to #2 Tunde for 3.05 kg HDPE on 2027-01-08 {only_likely}
    (dry run) 2G4-5-FM-ZC-11: CHECK the list: this may be the ₦600.00 paid to #4 Bisi for 5.00 kg PP on 2027-01-08 {only_likely}
    (dry run) 2G5-4-M-62: PAY ₦18.00 to #1 Kemi for 0.20 kg LDPE on 2027-01-09 (repaired to 2G5-4-00M-62)

    """
  at_kiosk(() => {
    write_file("list.csv", with_serials([
      "2027-01-09,1,Kemi,LDPE,0.20,90.00,",
      "2027-01-08,4,Sade,PP,5.00,120.00,1004",
    ]))
    write_file(
      "paid.csv",
      """
        date,ticket,plastic,kg,naira,collector,serial
        2027-01-08,2,HDPE,3.05,610.00,Tunde,
        2027-01-08,4,PP,5.00,600.00,Bisi,1004
        """,
    )
    expect run_command("pay --dry-run list.csv paid.csv 2G4-2-9H-87 2G4-5-FM-ZC-11 2G5-4-M-62")
      == CommandResult { exit_code: 1, stdout }
  })
}

test "a long code that's down to nine characters is repaired, and paid once" with scenarios {
  at_kiosk(() => {
    write_file("list.csv", with_serials(numbered_rows))
    expect_answers("list.csv", [
      "2G4-5-FM-ZD-8#4: PAY ₦600.00 to #5 Musa for 5.00 kg PP on 2027-01-08 "
        + "(repaired to 2G4-5-0FM-00ZD-08)",
      "2g45fmzd8: ALREADY PAID ₦600.00 to #5 Musa for 5.00 kg PP on 2027-01-08 {only_likely}",
      "2G4-5-0FM-52#5: ALREADY PAID ₦600.00 to #5 Musa for 5.00 kg PP on 2027-01-08",
    ])
  })
}

// The owner has decided this. See NOTES.md. Musa's code is 2G4-5-0FM-00A8-02.
test "nine characters that make a valid short code are taken as written" with scenarios {
  musa = "2027-01-08,5,Musa,PP,5.00,120,328"
  at_kiosk(() => {
    write_file("list.csv", with_serials([musa]))
    expect_answers("list.csv", [
      "2G4-5-FM-A8-2: NOT LISTED: there's no weighing of 160.10 kg PP on 2027-01-08",
    ])

    write_file("list.csv", with_serials([musa, "2027-01-08,6,Obi,PP,160.10,100,"]))
    expect answer_to("2G4-5-FM-A8-2") == "PAY ₦16,010.00 to #6 Obi for 160.10 kg PP on 2027-01-08\n"
  })
}

// Musa's code is 2G4-5-0FM-0001-13, and Obi's is 2G4-5-FN1-13 or 2G4-5-CM1-13.
test "nine characters that may be a long code or a damaged short one pay neither" with scenarios {
  obi = "2027-01-08,6,Obi,PP,{each("160.33", "129.29")},100,"
  at_kiosk(() => {
    write_file("list.csv", with_serials(["2027-01-08,5,Musa,PP,5.00,120,1", obi]))
    expect_answers("list.csv", [
      "2G4-5-FM-1-13: {may_be_long}",
      "2G4-5-0FM-0001-13: PAY ₦600.00 to #5 Musa for 5.00 kg PP on 2027-01-08",
      "2G4-5-FM-1-13#6: {may_be_long}",
    ])
  })
}

// The codes are 2G4-5-01A-000C-76 and 2G4-5-01A-00C7-06.
test "two codes that are the same without their zeros aren't repaired" with scenarios {
  rows: List<Text> = ["2027-01-08,1,Ada,PP,0.42,100,12", "2027-01-08,2,Obi,PP,0.42,100,391"]
  at_kiosk(() => {
    write_file("list.csv", with_serials(rows))
    expect_answers("list.csv", ["2G4-5-01A-C-76: {ask_again}", "2G4-5-1A-C7-6: {may_be_long}"])
  })
}

test "nine characters that may be a long code aren't told to be nine" with scenarios {
  at_kiosk(() => {
    write_file("list.csv", with_serials([
      "2027-01-08,1,Amina,PET,0.06,150.00,13",
      "2027-01-08,2,Tunde,PET,18.50,150.00,8",
      "2027-01-08,5,Musa,PP,5.00,120.00,1005",
      "2027-01-08,6,Ada,PET,0.90,150.00,577",
    ]))
    expect_answers("list.csv", [
      "2G4-1-006-D-7: {may_be_long}",
      "2G4-1-1ST-8-4: {may_be_long}",
      "2G4-1-1ST-8: {ask_again}",
      "2G4-5-FM-ZD-8: PAY ₦600.00 to #5 Musa for 5.00 kg PP on 2027-01-08 "
        + "(repaired to 2G4-5-0FM-00ZD-08)",
      "2G4-1-2T-J1-4: NOT LISTED: there's no weighing of 28.98 kg PET on 2027-01-08",
    ])
  })
}

// Without its serial, Amina's code is a likely copy of Tunde's short one, 2G4-1-11E-66.
test "a long code that's copied without its serial isn't repaired" with scenarios {
  at_kiosk(() => {
    write_file("list.csv", with_serials([
      "2027-01-08,1,Amina,PET,18.70,150.00,340",
      "2027-01-08,2,Tunde,PET,10.70,150.00,570",
    ]))
    expect_answers("list.csv", [
      "2G4-1-1TE-06: {may_be_long}",
      "2G4-1-1TE-06#2: {may_be_long}",
      "2G4-1-1TE-AM-06: PAY ₦2,805.00 to #1 Amina for 18.70 kg PET on 2027-01-08 "
        + "(repaired to 2G4-1-1TE-00AM-06)",
      "2G4-1-11F-66: PAY ₦1,605.00 to #2 Tunde for 10.70 kg PET on 2027-01-08 "
        + "(repaired to 2G4-1-11E-66)",
    ])

    // Hers is paid, and no longer listed.
    write_file(
      "list.csv",
      "date,ticket,collector,plastic,kg,naira_per_kg\n2027-01-08,2,Tunde,PET,10.70,150.00\n",
    )
    write_file(
      "paid.csv",
      "date,ticket,plastic,kg,naira,collector,serial\n2027-01-08,1,PET,18.70,2805.00,Amina,340\n",
    )
    expect_answers("list.csv", [
      "2g411te06: {may_be_long}",
      "2G4-1-11E-66: PAY ₦1,605.00 to #2 Tunde for 10.70 kg PET on 2027-01-08",
    ])
  })
}
