// Lost leading zeros are put back, and a code that lacks anything else is asked for again.
import server/scenarios
import ../main { at_kiosk }
import ./kiosk {
  ask_again, expect_answers, may_be_long, numbered_rows, only_likely, write_list, write_payments,
}

test "lost zeros are put back, and the voucher is still paid once" with scenarios {
  at_kiosk(() => {
    write_list(numbered_rows)
    expect_answers([
      "2G4-2-9H-87: PAY ₦610.00 to #2 Tunde for 3.05 kg HDPE on 2027-01-08 "
        + "(repaired to 2G4-2-09H-87)",
      "2G4-1-172-Z9-65: PAY ₦1,875.00 to #1 Amina for 12.50 kg PET on 2027-01-08 "
        + "(repaired to 2G4-1-172-00Z9-65)",
      "2g45fmozc11: PAY ₦600.00 to #4 Bisi for 5.00 kg PP on 2027-01-08 "
        + "(repaired to 2G4-5-0FM-00ZC-11)",
    ])
    expect_answers([
      "2G4-2-09H-87: ALREADY PAID ₦610.00 to #2 Tunde for 3.05 kg HDPE on 2027-01-08",
      "2g429h87: ALREADY PAID ₦610.00 to #2 Tunde for 3.05 kg HDPE on 2027-01-08 {only_likely}",
      "2G4-1-172-0Z9-65: ALREADY PAID ₦1,875.00 to #1 Amina for 12.50 kg PET on 2027-01-08 "
        + only_likely,
      "2G4-5-0FM-00ZD-8: PAY ₦600.00 to #5 Musa for 5.00 kg PP on 2027-01-08 "
        + "(repaired to 2G4-5-0FM-00ZD-08)",
      "2G4-5-0FM-00ZD-08: ALREADY PAID ₦600.00 to #5 Musa for 5.00 kg PP on 2027-01-08",
    ])
  })
}

test "a ticket after a code that has lost zeros works as it does after the whole" with scenarios {
  at_kiosk(() => {
    write_list(numbered_rows)
    expect_answers([
      "2G4-5-FM-52: ASK whose it is, and add the ticket to the code: #4 Bisi or #5 Musa "
        + only_likely,
      "2G4-5-FM-52[#5]: PAY ₦600.00 to #5 Musa for 5.00 kg PP on 2027-01-08 "
        + "(repaired to 2G4-5-0FM-52)",
      "2G4-5-FM-ZD-08: ALREADY PAID ₦600.00 to #5 Musa for 5.00 kg PP on 2027-01-08 {only_likely}",
      "2G4-5-FM-ZC-11[#5]: PAY ₦600.00 to #4 Bisi for 5.00 kg PP on 2027-01-08 "
        + "(repaired to 2G4-5-0FM-00ZC-11)",
    ])
  })
}

test "nothing else of the wrong length is repaired" with scenarios {
  at_kiosk(() => {
    write_list(numbered_rows)
    expect_answers([
      "2G4-2-9N-87: {ask_again}",
      "2G4-1-172-9Z-65: {ask_again}",
      "2G4-1-11-ZZZZ-46: {ask_again}",
      "2G4-1-72-11: {ask_again}",
      "2G4-2-009H-87: {ask_again}",
      "2G4-5-0FM-ZH-93: {ask_again}",
    ])
  })
}

test "zeros aren't put back if another code may have lost a character" with scenarios {
  (ada, femi) = ("2027-01-08,6,Ada,PET,11.01,150.00", "2027-01-08,7,Femi,PET,0.34,150.00")
  at_kiosk(() => {
    write_list([ada, femi])
    expect_answers([
      "2G4-1-12-70: {ask_again}",
      "2G4-1-012-70: PAY ₦51.00 to #7 Femi for 0.34 kg PET on 2027-01-08",
      "2G4-1-12-70: {ask_again}",
      "2G4-1-12D-70: PAY ₦1,651.50 to #6 Ada for 11.01 kg PET on 2027-01-08",
    ])

    // The other code is paid, and no longer listed.
    write_list([femi])
    write_payments(["2027-01-08,6,PET,11.01,1651.50,Ada"])
    expect_answers(["2G4-1-12-70: {ask_again}"])
  })
}

test "a dry run puts zeros back, in paid codes as well as listed ones" with scenarios {
  at_kiosk(() => {
    write_list(["2027-01-09,1,Kemi,LDPE,0.20,90.00,", "2027-01-08,4,Sade,PP,5.00,120.00,1004"])
    write_payments([
      "2027-01-08,2,HDPE,3.05,610.00,Tunde,", "2027-01-08,4,PP,5.00,600.00,Bisi,1004",
    ])
    answers: List<Text> = [
      "2G4-2-9H-87: ALREADY PAID ₦610.00 to #2 Tunde for 3.05 kg HDPE on 2027-01-08 {only_likely}",
      "2G4-5-FM-ZC-11: CHECK the list: this may be the ₦600.00 paid to #4 Bisi "
        + "for 5.00 kg PP on 2027-01-08 {only_likely}",
      "2G5-4-M-62: PAY ₦18.00 to #1 Kemi for 0.20 kg LDPE on 2027-01-09 (repaired to 2G5-4-00M-62)",
    ]
    expect_answers(answers, is_dry_run: true)
  })
}

test "a long code that's down to nine characters is repaired, and paid once" with scenarios {
  at_kiosk(() => {
    write_list(numbered_rows)
    expect_answers([
      "2G4-5-FM-ZD-8[#4]: PAY ₦600.00 to #5 Musa for 5.00 kg PP on 2027-01-08 "
        + "(repaired to 2G4-5-0FM-00ZD-08)",
      "2g45fmzd8: ALREADY PAID ₦600.00 to #5 Musa for 5.00 kg PP on 2027-01-08 {only_likely}",
      "2G4-5-0FM-52[#5]: ALREADY PAID ₦600.00 to #5 Musa for 5.00 kg PP on 2027-01-08",
    ])
  })
}

// The owner has accepted this. See the limits in README.md. Musa's code is 2G4-5-0FM-00A8-02.
test "nine characters that make a valid short code are taken as written" with scenarios {
  musa = "2027-01-08,5,Musa,PP,5.00,120,328"
  at_kiosk(() => {
    write_list([musa])
    expect_answers(["2G4-5-FM-A8-2: NOT LISTED: there's no weighing of 160.10 kg PP on 2027-01-08"])

    write_list([musa, "2027-01-08,6,Obi,PP,160.10,100,"])
    expect_answers(["2G4-5-FM-A8-2: PAY ₦16,010.00 to #6 Obi for 160.10 kg PP on 2027-01-08"])
  })
}

// Musa's code is 2G4-5-0FM-0001-13, and Obi's is 2G4-5-FN1-13 or 2G4-5-CM1-13.
test "nine characters that may be a long code or a damaged short one pay neither" with scenarios {
  obi = "2027-01-08,6,Obi,PP,{each("160.33", "129.29")},100,"
  at_kiosk(() => {
    write_list(["2027-01-08,5,Musa,PP,5.00,120,1", obi])
    expect_answers([
      "2G4-5-FM-1-13: {may_be_long}",
      "2G4-5-0FM-0001-13: PAY ₦600.00 to #5 Musa for 5.00 kg PP on 2027-01-08",
      "2G4-5-FM-1-13[#6]: {may_be_long}",
    ])
  })
}

// The codes are 2G4-5-01A-000C-76 and 2G4-5-01A-00C7-06.
test "two codes that are the same without their zeros aren't repaired" with scenarios {
  rows: List<Text> = ["2027-01-08,1,Ada,PP,0.42,100,12", "2027-01-08,2,Obi,PP,0.42,100,391"]
  at_kiosk(() => {
    write_list(rows)
    expect_answers(["2G4-5-01A-C-76: {ask_again}", "2G4-5-1A-C7-6: {may_be_long}"])
  })
}

test "nine characters that may be a long code aren't told to be nine" with scenarios {
  at_kiosk(() => {
    write_list([
      "2027-01-08,1,Amina,PET,0.06,150.00,13",
      "2027-01-08,2,Tunde,PET,18.50,150.00,8",
      "2027-01-08,5,Musa,PP,5.00,120.00,1005",
      "2027-01-08,6,Ada,PET,0.90,150.00,577",
    ])
    expect_answers([
      "2G4-1-006-D-7: {may_be_long}",
      "2G4-1-1ST-8-4: {may_be_long}",
      "2G4-1-1ST-8: {ask_again}",
      "2G4-5-FM-ZD-8: PAY ₦600.00 to #5 Musa for 5.00 kg PP on 2027-01-08 "
        + "(repaired to 2G4-5-0FM-00ZD-08)",
      "2G4-1-2T-J1-4: NOT LISTED: there's no weighing of 28.98 kg PET on 2027-01-08",
    ])
  })
}

// Without its serial, Amina's code is a likely copy of Tunde's short one, 2G4-1-11E-66.
test "a long code that's copied without its serial isn't repaired" with scenarios {
  at_kiosk(() => {
    write_list([
      "2027-01-08,1,Amina,PET,18.70,150.00,340",
      "2027-01-08,2,Tunde,PET,10.70,150.00,570",
    ])
    expect_answers([
      "2G4-1-1TE-06: {may_be_long}",
      "2G4-1-1TE-06[#2]: {may_be_long}",
      "2G4-1-1TE-AM-06: PAY ₦2,805.00 to #1 Amina for 18.70 kg PET on 2027-01-08 "
        + "(repaired to 2G4-1-1TE-00AM-06)",
      "2G4-1-11F-66: PAY ₦1,605.00 to #2 Tunde for 10.70 kg PET on 2027-01-08 "
        + "(repaired to 2G4-1-11E-66)",
    ])

    // Hers is paid, and no longer listed.
    write_list(["2027-01-08,2,Tunde,PET,10.70,150.00"])
    write_payments(["2027-01-08,1,PET,18.70,2805.00,Amina,340"])
    expect_answers([
      "2g411te06: {may_be_long}",
      "2G4-1-11E-66: PAY ₦1,605.00 to #2 Tunde for 10.70 kg PET on 2027-01-08",
    ])
  })
}
