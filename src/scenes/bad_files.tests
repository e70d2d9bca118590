// A missing or damaged file stops the run before anything is paid.
import server/scenarios { read_file, run_command, write_file }
import ../main { at_kiosk }
import ./kiosk { amina, expect_error, list_text, tunde, write_list }

test "a list that's missing or damaged is refused" with scenarios {
  at_kiosk(() => {
    expect_error("codes other.csv", "other.csv: no such file or folder")
    write_file("other.csv", "date\n")
    expect_error("codes other.csv", "other.csv: there's no column named ticket")
  })
}

test "a serial that's listed twice or out of range stops the run" with scenarios {
  at_kiosk(() => {
    write_list(["{amina},1001", "2027-01-09,2,Tunde,HDPE,3.05,200.00,1001"])
    expect_error(
      "pay list.csv paid.csv 2G4-1-172-00Z9-65",
      "list.csv: line 3: serial 1001 is listed twice",
    )
    write_list(["{amina},1001", "2027-01-08,3,Ngozi,PET,10.56,150.00,1048576"])
    expect_error(
      "codes list.csv",
      "list.csv: line 3: the serial has to be blank, or a whole number from 1 to 1048575",
    )
  })
}

test "nothing is paid without the file of payments" with scenarios {
  at_kiosk(() => {
    write_list([amina, tunde])
    expect_error(
      "pay list.csv piad.csv 2G4-1-172-11",
      "piad.csv: no such file. Before the first payment, make an empty one",
    )
    expect_error("pay list.csv list.csv 2G4-1-172-11", "list.csv: there's no column named naira")
    expect read_file("piad.csv") is none and read_file("list.csv") == list_text([amina, tunde])
  })
}

test "a damaged file of payments stops the run, and is left as it is" with scenarios {
  (row, problem) = each(
    (concat(["2027-01-07,1,PP,0,180,Ada"]), "line 2: the weight has to be from 0.01 to 327.67 kg"),
    (concat(["2027-01-07,1,PP,2,180,Ad", [0xe9]]), "it isn't UTF-8"),
  )
  damaged = concat(["date,ticket,plastic,kg,naira,collector\n", row])
  at_kiosk(() => {
    write_list([amina, tunde])
    write_file("paid.csv", damaged)
    expect_error("pay list.csv paid.csv 2G4-1-172-11", "paid.csv: {problem}")
    preview = run_command("pay list.csv paid.csv --dry-run 2G4-1-172-11")
    expect preview.exit_code == 2 and preview.stdout == ""
    expect scenarios.read_file_bytes("paid.csv") == damaged
  })
}

test "a heading that's there twice is refused before it spoils the file" with scenarios {
  header = "date,ticket,plastic,kg,naira,collector, collector\n"
  at_kiosk(() => {
    write_list([amina, tunde])
    write_file("paid.csv", header)
    expect run_command("pay list.csv paid.csv 2G4-1-172-11").exit_code == 2
    expect read_file("paid.csv") == header
  })
}

const line_break = "a cell has a line break, perhaps from a ditto mark"

test "two ditto marks don't hide a row of either file" with scenarios {
  payments = """
    date,ticket,plastic,kg,naira,collector,note
    2027-01-08,1,PET,12.50,1875.00,Amina,cash
    2027-01-08,2,HDPE,3.05,610.00,Tunde,"
    2027-01-08,3,PET,10.56,1584.00,Ngozi,"

    """
  at_kiosk(() => {
    write_list([amina, tunde, "2027-01-08,3,Ngozi,PET,10.56,150"])
    write_file("paid.csv", payments)
    expect_error(
      "pay list.csv paid.csv {each("", "--dry-run")} 2G4-1-110-11",
      "paid.csv: line 3: {line_break}",
    )
    expect read_file("paid.csv") == payments

    write_list([amina, `2027-01-08,2,",HDPE,3.05,200`, `2027-01-08,3,",PET,10.56,150`])
    expect_error("codes list.csv", "list.csv: line 3: {line_break}")
  })
}

test "a blank line counts toward the line number in an error" with scenarios {
  at_kiosk(() => {
    write_list([amina, "", `2027-01-08,2,",HDPE,3.05,200`, `2027-01-08,3,",PET,10.56,150`])
    expect_error("pay list.csv paid.csv 2G4-1-172-11", "list.csv: line 4: {line_break}")
  })
}
