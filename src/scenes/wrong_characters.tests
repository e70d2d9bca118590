// A code with wrong characters is repaired if it has a single reading, or else asked about.
import server/scenarios
import ../main { at_kiosk }
import ./kiosk { expect_answers, numbered_rows, only_likely, write_list, write_payments }

// Bisi's code is 2G4-1-0Q1-95. These two mistakes make it a likely copy of one from last year.
test "ALREADY PAID says so when it rests on a guess at a damaged code" with scenarios {
  at_kiosk(() => {
    write_list(["2027-01-08,1,Bisi,PET,7.37,120"])
    write_payments(["2026-09-02,9,PET,7.59,900,Ada"])
    expect_answers([
      "2G4-1-0Q0-Q5: ALREADY PAID ₦900.00 to #9 Ada for 7.59 kg PET on 2026-09-02 {only_likely}",
    ])
  })
}

test "a question names as many characters as it takes, and its answer is paid" with scenarios {
  at_kiosk(() => {
    write_list([
      "2027-01-08,1,Amina,PET,16.81,150",
      "2027-01-08,2,Tunde,PET,13.93,150",
      "2027-01-08,3,Ngozi,PET,16.84,150",
    ])
    expect_answers([
      "2G4-1-1MH-67: ASK about character 6, in the weight, and character 7, in the weight: "
        + "are they M and H (2G4-1-1MH-76) or B and H (2G4-1-1BH-67) or M and M (2G4-1-1MM-67)?",
      "2GU-1-555-11: ASK about character 3, in the day: no code has that there",
      "2G4-1-555-11: ASK for the whole code again: no weighing fits it",
      "2G4-1-555-000U-11: ASK about character 11, in the serial: no code has that there",
      "2G4-1-1BH-67: PAY ₦2,089.50 to #2 Tunde for 13.93 kg PET on 2027-01-08",
    ])
  })
}

test "a damaged long code is repaired or asked about, as a short one is" with scenarios {
  at_kiosk(() => {
    write_list(numbered_rows)
    expect_answers([
      "2G4-5-0FM-0Z0D-08: PAY ₦600.00 to #5 Musa for 5.00 kg PP on 2027-01-08 "
        + "(repaired to 2G4-5-0FM-00ZD-08)",
      "2G4-S-0EM-00ZD-08: ALREADY PAID ₦600.00 to #5 Musa for 5.00 kg PP on 2027-01-08 "
        + "(the code is damaged, so this is only its likely reading)",
      "2G4-5-0FM-00Z?-11: ASK about character 11, in the serial: is it C (2G4-5-0FM-00ZC-11)?",
      "2G4-5-0FM-0ZC-11: PAY ₦600.00 to #4 Bisi for 5.00 kg PP on 2027-01-08 "
        + "(repaired to 2G4-5-0FM-00ZC-11)",
      "2G4-5-0FM-0000-16: ASK for the whole code again: no weighing fits it",
      "2G4-1-17Z-11: PAY ₦1,875.00 to #1 Amina for 12.50 kg PET on 2027-01-08 "
        + "(repaired to 2G4-1-172-11)",
      "2G4-5-0F?-00ZC-11: ASK about character 7, in the weight: is it M (2G4-5-0FM-00ZC-11)?",
      "2G4-5-0FM-?0ZC-11: ASK about character 8, in the serial: is it 0 (2G4-5-0FM-00ZC-11)?",
      "2G4-5-0FM-00ZC-?1: ASK about character 12, in the check digits: "
        + "is it 1 (2G4-5-0FM-00ZC-11)?",
    ])
  })
}

// Without its last two characters, Amina's code is Tunde's with two zeros lost.
test "a # in place of a character is asked about, and isn't the start of a ticket" with scenarios {
  twelfth = "ASK about character 12, in the check digits: is it 3 (2G4-1-1E0-0012-37)?"
  at_kiosk(() => {
    write_list([
      "2027-01-08,1,Amina,PET,14.72,150.00,34",
      "2027-01-08,2,Tunde,PET,0.46,150.00,1",
      "2027-01-08,4,Bisi,PP,5.00,120.00,",
      "2027-01-08,5,Musa,PP,5.00,120.00,",
    ])
    expect_answers([
      "2G4-1-1E0-0012-#7: {twelfth}",
      "2G4-1-1E0-0012-37: PAY ₦2,208.00 to #1 Amina for 14.72 kg PET on 2027-01-08",
      "2g411eooo12#7: {twelfth}",
      "2G4-1-1E-001-02[#2]: PAY ₦69.00 to #2 Tunde for 0.46 kg PET on 2027-01-08 "
        + "(repaired to 2G4-1-01E-0001-02)",
      "2G4-5-0FM-#2: ASK about character 8, in the check digits: is it 5 (2G4-5-0FM-52)?",
      "2G4-5-FM-52[#5]: PAY ₦600.00 to #5 Musa for 5.00 kg PP on 2027-01-08 "
        + "(repaired to 2G4-5-0FM-52)",
    ])
  })
}

test "a valid code and a ticket are taken as written, though they fit a long code" with scenarios {
  at_kiosk(() => {
    write_list(["2027-01-08,4,Bisi,PP,5.00,120.00,165985", "2027-01-08,159,Musa,PP,5.00,120.00,"])
    expect_answers([
      "2G4-5-0FM-52[#159]: PAY ₦600.00 to #159 Musa for 5.00 kg PP on 2027-01-08",
      "2G4-5-0FM-5231-59: PAY ₦600.00 to #4 Bisi for 5.00 kg PP on 2027-01-08",
    ])
  })
}
