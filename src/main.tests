// These tests run the real main, and the real C module, on a simulated machine.
import server/scenarios { CommandResult, run_command, write_file }

const list = """
  date,ticket,collector,plastic,kg,naira_per_kg
  2027-01-08,1,Amina,PET,12.50,150
  2027-01-08,2,Tunde,HDPE,3.05,200
  """

fn at_kiosk(scene: fn()) {
  scenarios.run(main, autostart: false, files: [("list.csv", list)], scene)
}

fn refusal(message: Str) -> CommandResult {
  CommandResult { exit_code: 2, stderr: "voucher: {message}\n" }
}

test "codes prints a code for each weighing" with scenarios {
  at_kiosk(() => {
    stdout = """
      2G4-1-172-11: #1 Amina, 12.50 kg PET on 2027-01-08
      2G4-2-09H-87: #2 Tunde, 3.05 kg HDPE on 2027-01-08

      """
    expect run_command("codes list.csv") == CommandResult { stdout }
  })
}

test "a list that's missing or damaged is refused" with scenarios {
  at_kiosk(() => {
    expect run_command("codes other.csv") == refusal("other.csv: no such file or folder")
    write_file("other.csv", "date\n")
    expect run_command("codes other.csv") == refusal("other.csv: there's no column named ticket")
  })
}
