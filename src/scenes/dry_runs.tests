// A dry run gives a real run's answers, and records nothing.
import server/scenarios { CommandResult, read_file, run_command }
import ../main { at_kiosk }
import ./kiosk { amina, expect_answers, tunde, write_list, write_payments }

const pay_tunde = "2G4-2-09H-87: PAY ₦610.00 to #2 Tunde for 3.05 kg HDPE on 2027-01-08"

test "a dry run says so, and records nothing" with scenarios {
  at_kiosk(() => {
    write_list([amina, tunde])
    expect_answers([pay_tunde], is_dry_run: true)
    expect read_file("paid.csv") == ""
  })
}

test "a dry run knows what's been paid" with scenarios {
  refuse_amina = "2G4-1-172-11: ALREADY PAID ₦1,875.00 to #1 Amina for 12.50 kg PET on 2027-01-08"
  at_kiosk(() => {
    write_list([amina, tunde])
    write_payments(["2027-01-08,1,PET,12.50,1875.00,Amina"])
    expect_answers([refuse_amina, pay_tunde], is_dry_run: true)
  })
}

table Typed | line: Str {
  clean     | "2G4-1-172-11"
  repaired  | "ZG4-1-127-11"
  in_doubt  | "2G4-?-172-11"
  unlisted  | "2G4-1-17Z-21"
  equal     | "2G4-5-0FM-52"
  fourth    | "2G4-5-0FM-52#4"
  fifth     | "2G4-5-0FM-52#5"
  held      | "2G4-2-09H-87"
}

test "a dry run gives the answers that a real run then does" (runs: [List<Typed>; 3])
    with scenarios {
  at_kiosk(() => {
    write_list([amina, tunde, "2027-01-08,4,,PP,5,120", "2027-01-08,5,Musa,PP,5,120"])
    write_payments(["2027-01-08,9,PET,10.56,1584.00,Tunde"])
    for entries in runs {
      (input, before) = (entries.map(entry => "{entry.line}\n").join(""), read_file("paid.csv"))
      dry = run_command("pay --dry-run list.csv paid.csv", input)
      expect read_file("paid.csv") == before

      real = run_command("pay list.csv paid.csv", input)
      stdout = real.stdout.lines().map(line => "(dry run) {line}\n").join("")
      expect dry == CommandResult { ..real, stdout } and real.stdout.lines().size == entries.size
    }
  })
}
