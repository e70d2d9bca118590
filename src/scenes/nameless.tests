// Rows that have no collector's name, and payments that have none, as in an older file.
import server/scenarios { run_command }
import ../main { at_kiosk }
import ./kiosk { amina, expect_answers, tunde, write_list, write_payments }

const sack = "5.00 kg PP on 2027-01-08"  // 2G4-5-0FM-52
const check = "CHECK the list: this may be the"

test "a weighing that has no name is printed with just its ticket" with scenarios {
  at_kiosk(() => {
    write_list(["2027-01-08,1,,PP,5,120", "2027-01-08,2,,PP,5,120"])
    expect run_command("codes list.csv").stdout.starts_with("2G4-5-0FM-52: #1, 5.00 kg PP")
    expect_answers([
      "2G4-5-0FM-52: ASK whose it is, and add the ticket to the code: #1 or #2",
      "2G4-5-0FM-52[#1]: PAY ₦600.00 to #1 for {sack}",
    ])
  })
}

test "an equal weighing is paid after one that has no name" with scenarios {
  at_kiosk(() => {
    write_list(["2027-01-08,4,,PP,5.00,120", "2027-01-08,5,Musa,PP,5.00,120"])
    expect_answers([
      "2G4-5-0FM-52[#4]: PAY ₦600.00 to #4 for {sack}",
      "2G4-5-0FM-52[#5]: PAY ₦600.00 to #5 Musa for {sack}",
      "2G4-5-0FM-52[#4]: ALREADY PAID ₦600.00 to #4 for {sack}",
      "2G4-5-0FM-52[#5]: ALREADY PAID ₦600.00 to #5 Musa for {sack}",
    ])
  })
}

test "two equal weighings that have no names are paid once each" with scenarios {
  at_kiosk(() => {
    write_list(["2027-01-08,4,,PP,5.00,120", "2027-01-08,5,,PP,5.00,120"])
    write_payments(["2027-01-08,4,PP,5.00,600.00,"])
    expect_answers([
      "2G4-5-0FM-52[#4]: ALREADY PAID ₦600.00 to #4 for {sack}",
      "2G4-5-0FM-52: ASK whose it is, and add the ticket to the code: #5",
      "2G4-5-0FM-52[#5]: PAY ₦600.00 to #5 for {sack}",
      "2G4-5-0FM-52[#5]: ALREADY PAID ₦600.00 to #5 for {sack}",
    ])
  })
}

test "a row with no name is shown its own payment, and not one whose row is gone" with scenarios {
  at_kiosk(() => {
    write_list(["2027-01-08,5,,PP,5.00,120"])
    write_payments(["2027-01-08,4,PP,5.00,600.00,", "2027-01-08,5,PP,5.00,600.00,"])
    expect_answers(["2G4-5-0FM-52{each("", "[#5]")}: ALREADY PAID ₦600.00 to #5 for {sack}"])
  })
}

test "an older payment holds up equal weighings until its name is filled in" with scenarios {
  at_kiosk(() => {
    write_list(["2027-01-08,4,Bisi,PP,5,120", "2027-01-08,5,Musa,PP,5,120"])
    write_payments(["2027-01-08,5,PP,5,600"])
    expect_answers([
      "2G4-5-0FM-52{each("", "[#4]", "[#5]")}: {check} ₦600.00 paid to #5 for {sack}",
    ])
    write_payments(["2027-01-08,5,PP,5,600,Musa"])
    expect_answers(["2G4-5-0FM-52[#4]: PAY ₦600.00 to #4 Bisi for {sack}"])
  })
}

test "a payment with no name holds up equal weighings if no row is just like it" with scenarios {
  at_kiosk(() => {
    // No row has its ticket.
    write_list(["2027-01-08,5,,PP,5.00,120", "2027-01-08,6,,PP,5.00,120"])
    write_payments(["2027-01-08,4,PP,5.00,600.00,"])
    expect_answers([
      "2G4-5-0FM-52[#5]: {check} ₦600.00 paid to #4 for {sack}",
      "2G4-5-0FM-52[#6]: {check} ₦600.00 paid to #4 for {sack}",
    ])

    // Its row has another price.
    write_list(["2027-01-08,4,,PP,5.00,130", "2027-01-08,5,Musa,PP,5.00,120"])
    expect_answers(["2G4-5-0FM-52[#5]: {check} ₦600.00 paid to #4 for {sack}"])

    // It's from an older file, and its row has a name.
    write_list(["2027-01-08,4,,PP,5.00,120", "2027-01-08,5,Musa,PP,5.00,120"])
    write_payments(["2027-01-08,5,PP,5.00,600.00"])
    expect_answers([
      "2G4-5-0FM-52[#5]: {check} ₦600.00 paid to #5 for {sack}",
      "2G4-5-0FM-52[#4]: {check} ₦600.00 paid to #5 for {sack}",
    ])
  })
}

test "a nameless payment that has only a weighing's ticket gets CHECK" with scenarios {
  at_kiosk(() => {
    write_list([
      "2027-01-08,1,Tunde,HDPE,3.05,200.00,",
      "2027-01-08,2,,PP,5.00,120.00,1004",
      "2027-01-08,3,Ngozi,PET,10.56,150.00,",
    ])
    write_payments([
      "2027-01-08,1,PET,12.50,1875.00,",
      "2027-01-08,2,PET,0.34,51.00,",
      "2027-01-08,3,PET,10.56,1584.00,",
    ])
    expect_answers([
      "2G4-2-09H-87: {check} ₦1,875.00 paid to #1 for 12.50 kg PET on 2027-01-08",
      "2G4-5-0FM-00ZC-11: {check} ₦51.00 paid to #2 for 0.34 kg PET on 2027-01-08",
      "2G4-5-0FM-52: {check} ₦51.00 paid to #2 for 0.34 kg PET on 2027-01-08",
      "2G4-1-110-11: ALREADY PAID ₦1,584.00 to #3 for 10.56 kg PET on 2027-01-08",
    ])
  })
}

// The owner has decided this. See NOTES.md.
test "the first payment decides for a paid row that takes a nameless one's ticket" with scenarios {
  at_kiosk(() => {
    write_list([amina, tunde])
    write_payments([
      "2027-01-08,1,PET,12.79,1918.50,",
      "2027-01-08,3,PET,12.50,1875.00,Amina",
      "2027-01-08,4,HDPE,3.05,610.00,Tunde",
      "2027-01-08,2,PP,5.00,600.00,",
    ])
    expect_answers([
      "2G4-1-172-11: {check} ₦1,918.50 paid to #1 for 12.79 kg PET on 2027-01-08",
      "2G4-2-09H-87: ALREADY PAID ₦610.00 to #4 Tunde for 3.05 kg HDPE on 2027-01-08",
    ])
  })
}

test "among equal weighings, any other doubt is shown before a reused ticket" with scenarios {
  nameless = "{check} ₦1,918.50 paid to #1 for 12.79 kg PET on 2027-01-08"
  named = "{check} ₦1,584.00 paid to #2 Ngozi for 10.56 kg PET on 2027-01-08"
  at_kiosk(() => {
    write_list(["2027-01-08,1,Bisi,PP,5.00,120", "2027-01-08,2,Musa,PP,5.00,120"])
    write_payments(["2027-01-08,1,PET,12.79,1918.50,", "2027-01-08,2,PET,10.56,1584.00,Ngozi"])
    expect_answers([
      "2G4-5-0FM-52: {named}",
      "2G4-5-0FM-52[#1]: {nameless}",
      "2G4-5-0FM-52[#2]: {named}",
    ])
  })
}
