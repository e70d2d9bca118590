// These tests run the real main, and the real C module, on a simulated machine.
import sim
import tasks
import server/scenarios { CommandResult, read_file, run_command, write_file }

const list = """
  date,ticket,collector,plastic,kg,naira_per_kg
  2027-01-08,1,Amina,PET,12.50,150
  2027-01-08,2,Tunde,HDPE,3.05,200
  """

pub fn at_kiosk(scene: fn()) {
  scenarios.run(main, autostart: false, files: [("list.csv", list), ("paid.csv", "")], scene)
}

test "codes prints a code for each weighing" with scenarios {
  at_kiosk(() => {
    stdout = """
      2G4-1-172-11: #1 Amina, 12.50 kg PET on 2027-01-08
      2G4-2-09H-87: #2 Tunde, 3.05 kg HDPE on 2027-01-08

      """
    expect run_command("codes list.csv") == CommandResult { stdout }
  })
}

const sample_answers: List<(Text, Text)> = [
  (
    "2G4-2-90H-B7",
    "PAY ₦610.00 to #2 Tunde for 3.05 kg HDPE on 2027-01-08 (repaired to 2G4-2-09H-87)",
  ),
  (
    "2G4-1-112-11",
    "ASK about character 6, in the weight: is it 7 (2G4-1-172-11) or 1 (2G4-1-110-11)?",
  ),
  ("2G4-?-172-11", "ASK about character 4, in the plastic: is it 1 (2G4-1-172-11)?"),
  ("2G4-1-172-41", "ASK about character 8, in the check digits: is it 1 (2G4-1-172-11)?"),
  ("2GU-1-555-11", "ASK about character 3, in the day: no code has that there"),
  ("2G4-5-0FM-52", "ASK whose it is, and add the ticket to the code: #4 Bisi or #5 Musa"),
  ("2G4-1-555-11", "ASK for the whole code again: no weighing fits it"),
  ("2G4-1-17-11", "ASK for the whole code again: it should have 9 or 13 characters"),
  ("2G4-1-17Z-21", "NOT LISTED: there's no weighing of 12.79 kg PET on 2027-01-08"),
]

test "each line of input gets its answer" with scenarios {
  more_rows = """
    2027-01-08,3,Ngozi,PET,10.56,150
    2027-01-08,4,Bisi,PP,5,120
    2027-01-08,5,Musa,PP,5,120
    """
  input = "\u{feff}" + sample_answers.map(((code, _)) => code).join("\r\n\n")
  stdout = sample_answers.map(((code, answer)) => "{code}: {answer}\n").join("")
  at_kiosk(() => {
    write_file("list.csv", "{list}\n{more_rows}")
    expect run_command("pay list.csv paid.csv", input) == CommandResult { exit_code: 1, stdout }
  })
}

fn write_list(rows: [Text]) {
  lines = rows.map(row => "2027-01-08,{row},120\n").join("")
  write_file("list.csv", "date,ticket,collector,plastic,kg,naira_per_kg\n{lines}")
}

fn write_payments(rows: [Text]) {
  lines = rows.map(row => "2027-01-08,{row}\n").join("")
  write_file("paid.csv", "date,ticket,plastic,kg,naira,collector\n{lines}")
}

test "control characters and bad bytes aren't echoed" with scenarios {
  at_kiosk(() => {
    input = concat(["2G4-1-17", [each(0, 0x1b, 0xff)], "-11"])
    expect run_command("pay list.csv paid.csv", input).stdout
      == "2G4-1-17\u{fffd}-11: ASK about character 7, in the weight: is it 2 (2G4-1-172-11)?\n"
  })
}

test "a dry run says so, and records nothing" with scenarios {
  at_kiosk(() => {
    expect run_command("pay list.csv paid.csv --dry-run 2G4-2-09H-87") == CommandResult {
      stdout: "(dry run) 2G4-2-09H-87: PAY ₦610.00 to #2 Tunde for 3.05 kg HDPE on 2027-01-08\n",
    }

    expect read_file("paid.csv") == ""
  })
}

test "a dry run knows what's been paid" with scenarios {
  stdout = """
    (dry run) 2G4-1-172-11: ALREADY PAID ₦1,875.00 to #1 Amina for 12.50 kg PET on 2027-01-08
    (dry run) 2G4-2-09H-87: PAY ₦610.00 to #2 Tunde for 3.05 kg HDPE on 2027-01-08

    """
  at_kiosk(() => {
    write_payments(["1,PET,12.50,1875.00,Amina"])
    expect run_command("pay --dry-run list.csv paid.csv 2G4-1-172-11 2G4-2-09H-87")
      == CommandResult { exit_code: 1, stdout }
  })
}

table Typed | line: Str {
  clean     | "2G4-1-172-11"
  repaired  | "ZG4-1-127-11"
  in_doubt  | "2G4-?-172-11"
  unlisted  | "2G4-1-17Z-21"
  equal     | "2G4-5-0FM-52"
  fourth    | "2G4-5-0FM-52#4"
  fifth     | "2G4-5-0FM-52#5"
  held      | "2G4-2-09H-87"
}

test "a dry run gives the answers that a real run then does" (runs: [List<Typed>; 3])
    with scenarios {
  at_kiosk(() => {
    write_list(["1,Amina,PET,12.50", "2,Tunde,HDPE,3.05", "4,,PP,5", "5,Musa,PP,5"])
    write_payments(["9,PET,10.56,1584.00,Tunde"])
    for entries in runs {
      (input, before) = (entries.map(entry => "{entry.line}\n").join(""), read_file("paid.csv"))
      dry = run_command("pay --dry-run list.csv paid.csv", input)
      expect read_file("paid.csv") == before

      real = run_command("pay list.csv paid.csv", input)
      stdout = real.stdout.lines().map(line => "(dry run) {line}\n").join("")
      expect dry == CommandResult { ..real, stdout } and real.stdout.lines().size == entries.size
    }
  })
}

test "it stops if the old decoder reads a code differently" {
  sim.allow_panics(1)
  Legacy.decode.answer_next(Fields { day: 2564, resin: 1, weight: 1251 })
  line = each("2G4-1-172-11", "damaged")
  expect tasks.isolated(() => check_against_old_decoder([line])) fails tasks.StopReport { .. }
}
