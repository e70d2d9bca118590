// A row that has a serial gets a long code, and is paid once by either of its codes.
import server/scenarios { CommandResult, run_command }
import ../main { at_kiosk }
import ./kiosk { expect_answers, numbered_rows, write_list, write_payments }

test "codes prints a long code for each row that has a serial" with scenarios {
  stdout = """
    2G4-1-172-00Z9-65: #1 Amina, 12.50 kg PET on 2027-01-08
    2G4-2-09H-87: #2 Tunde, 3.05 kg HDPE on 2027-01-08
    2G4-1-110-ZZZZ-46: #3 Ngozi, 10.56 kg PET on 2027-01-08
    2G4-5-0FM-00ZC-11: #4 Bisi, 5.00 kg PP on 2027-01-08
    2G4-5-0FM-00ZD-08: #5 Musa, 5.00 kg PP on 2027-01-08

    """
  at_kiosk(() => {
    write_list(numbered_rows.map(row => row.replace(",1001", ",001001")))
    expect run_command("codes list.csv") == CommandResult { stdout }
  })
}

test "a serial is paid once by either code, and is followed through a later list" with scenarios {
  at_kiosk(() => {
    write_list(numbered_rows)
    expect_answers([
      "2G4-5-0FM-00ZD-08: PAY ₦600.00 to #5 Musa for 5.00 kg PP on 2027-01-08",
      "2g45ofmoozc11[#5]: PAY ₦600.00 to #4 Bisi for 5.00 kg PP on 2027-01-08",
      "2G4-1-172-11: PAY ₦1,875.00 to #1 Amina for 12.50 kg PET on 2027-01-08",
      "2G4-2-09H-87: PAY ₦610.00 to #2 Tunde for 3.05 kg HDPE on 2027-01-08",
      "2G4-1-172-00Z9-65: ALREADY PAID ₦1,875.00 to #1 Amina for 12.50 kg PET on 2027-01-08",
      "2G4-5-0FM-52[#5]: ALREADY PAID ₦600.00 to #5 Musa for 5.00 kg PP on 2027-01-08",
    ])

    write_list([
      "2027-01-09,7,Amina,PET,12.50,150.00,1001",
      "2027-01-08,2,Tunde,HDPE,3.05,200.00,",
      "2027-01-08,4,Bisi Ade,PP,5.00,120.00,1004",
      "2027-01-08,5,Musa,PP,5.00,120.00,1009",
    ])
    expect_answers([
      "2G5-1-172-00Z9-54: ALREADY PAID ₦1,875.00 to #1 Amina for 12.50 kg PET on 2027-01-08",
      "2G5-1-172-90: ALREADY PAID ₦1,875.00 to #1 Amina for 12.50 kg PET on 2027-01-08",
      "2G4-1-172-00Z9-65: ALREADY PAID ₦1,875.00 to #1 Amina for 12.50 kg PET on 2027-01-08",
      "2G4-5-0FM-00ZC-11: CHECK the list: this may be the ₦600.00 paid to #4 Bisi "
        + "for 5.00 kg PP on 2027-01-08",
      "2G4-5-0FM-00ZD-08: ALREADY PAID ₦600.00 to #5 Musa for 5.00 kg PP on 2027-01-08",
      "2G4-5-0FM-52[#5]: CHECK the list: this may be the ₦600.00 paid to #5 Musa "
        + "for 5.00 kg PP on 2027-01-08",
      "2G4-5-0FM-00ZH-93: PAY ₦600.00 to #5 Musa for 5.00 kg PP on 2027-01-08",
    ])
  })
}

test "a long code says so if its row has changed, or its serial isn't listed" with scenarios {
  rows: List<Text> = ["2027-01-08,1,Amina,PET,12.05,150.00,1001", numbered_rows[3]]
  at_kiosk(() => {
    write_list(rows)
    expect_answers([
      "2G4-1-172-00Z9-65: CHANGED on the list to 2G4-1-15N-00Z9-02: #1 Amina, "
        + "12.05 kg PET on 2027-01-08",
      "2G4-5-0FM-00ZD-08: NOT LISTED: there's no weighing of 5.00 kg PP on 2027-01-08 "
        + "with serial 1005",
      "2G4-1-15N-00Z9-02: PAY ₦1,807.50 to #1 Amina for 12.05 kg PET on 2027-01-08",
      "2G4-1-172-00Z9-65: ALREADY PAID ₦1,807.50 to #1 Amina for 12.05 kg PET on 2027-01-08",
    ])
  })
}

test "a payment with no serial holds up a long code" with scenarios {
  at_kiosk(() => {
    write_list(numbered_rows)
    write_payments(["2027-01-08,1,PET,12.50,1875.00,Amina", "2027-01-08,5,PP,5.00,600.00,"])
    expect_answers([
      "2G4-1-172-00Z9-65: ALREADY PAID ₦1,875.00 to #1 Amina for 12.50 kg PET on 2027-01-08",
      "2G4-5-0FM-00ZC-11: CHECK the list: this may be the ₦600.00 paid to #5 "
        + "for 5.00 kg PP on 2027-01-08",
      "2G4-1-110-ZZZZ-46: PAY ₦1,584.00 to #3 Ngozi for 10.56 kg PET on 2027-01-08",
      "2G4-1-110-ZZZZ-46: ALREADY PAID ₦1,584.00 to #3 Ngozi for 10.56 kg PET on 2027-01-08",
    ])
  })
}
