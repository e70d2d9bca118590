// Payments stay on record, through later runs, runs at the same time and failures.
import server/scenarios { read_file, run_command }
import ../main { at_kiosk }
import ./kiosk {
  amina, ask_again, expect_answers, numbered_rows, only_likely, tunde, write_list, write_payments,
}

const for_amina = "₦1,875.00 to #1 Amina for 12.50 kg PET on 2027-01-08"

test "a payment is remembered by later runs" with scenarios {
  at_kiosk(() => {
    write_list([amina, tunde])
    expect_answers(["2G4-1-172-11: PAY {for_amina}"])
    expect_answers(["zg4 l i72 11: ALREADY PAID {for_amina} {only_likely}"])
    expect read_file("paid.csv")
      == "date,ticket,plastic,kg,naira,collector\n2027-01-08,1,PET,12.50,1875.00,Amina\n"
  })
}

test "a payment records its row's serial" with scenarios {
  at_kiosk(() => {
    write_list(["{amina},1001"])
    expect_answers(["2G4-1-172-11: PAY {for_amina}"])
    expect read_file("paid.csv")
      == "date,ticket,plastic,kg,naira,collector,serial\n2027-01-08,1,PET,12.50,1875.00,Amina,1001\n"
  })
}

test "two clerks at once act as if one went first" with scenarios {
  second = each("zg4-1-172-11", "2G4-2-09H-87", "--dry-run 2G4-1-172-11")
  at_kiosk(() => {
    write_list([amina, tunde])
    scenarios.check_concurrent(
      "pay list.csv paid.csv 2G4-1-172-11",
      "pay list.csv paid.csv {second}",
    )
  })
}

test "two clerks at once pay a serial once, by either of its codes" with scenarios {
  second = each("2G4-1-172-11", "2g4ii72ooz965", "2G4-2-09H-87")
  at_kiosk(() => {
    write_list(numbered_rows)
    scenarios.check_concurrent(
      "pay list.csv paid.csv 2G4-1-172-00Z9-65",
      "pay list.csv paid.csv {second}",
    )
  })
}

test "whatever fails, all of a run's payments are recorded or none is" with scenarios {
  at_kiosk(() => {
    write_list([amina, tunde])
    scenarios.check_all_or_nothing("pay list.csv paid.csv 2G4-1-172-11 2G4-2-09H-87")
  })
}

test "an older file gains its column and the payment together, or neither" with scenarios {
  at_kiosk(() => {
    write_list(if each(false, true) { ["{amina},1001"] } else { [amina, tunde] })
    write_payments(["2027-01-08,2,HDPE,3.05,610"])
    scenarios.check_all_or_nothing("pay list.csv paid.csv 2G4-1-172-11")
  })
}

test "a payment survives a power cut, even if the run refused another code" with scenarios {
  at_kiosk(() => {
    write_list([amina, tunde])
    expect_answers(["2G4-1-172-11: PAY {for_amina}", "2G4-1: {ask_again}"])
    scenarios.power_loss()
    expect_answers(["2G4-1-172-11: ALREADY PAID {for_amina}"])
  })
}

test "the clerk isn't told to pay if the payment can't be saved" with scenarios {
  at_kiosk(() => {
    write_list([amina, tunde])
    scenarios.main_host().edit_disk((edit disk) => disk.free_bytes = 0)
    ran = run_command("pay list.csv paid.csv 2G4-1-172-11")
    expect ran.exit_code == 3 and ran.stdout == "" and ran.stderr.contains("may be on record")
    expect read_file("paid.csv") == ""
  })
}

test "a payment stays on record if its line is lost" with scenarios {
  at_kiosk(() => {
    write_list([amina, tunde])
    process = scenarios.start_command("pay list.csv paid.csv 2G4-1-172-11")
    process.close_output()
    expect process.wait_for_exit(1m) == 3
    expect_answers(["2G4-1-172-11: ALREADY PAID {for_amina}"])
  })
}
