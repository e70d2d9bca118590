// Equal weighings share a short code, and the list may be edited after some have been paid.
import server/scenarios
import ../main { at_kiosk }
import ./kiosk { amina, expect_answers, tunde, write_list, write_payments }

const sack = "5.00 kg PP on 2027-01-08"  // 2G4-5-0FM-52
const for_amina = "₦1,875.00 to #1 Amina for 12.50 kg PET on 2027-01-08"
const check = "CHECK the list: this may be the"

test "#10 means the tenth ticket" with scenarios {
  at_kiosk(() => {
    write_list(["2027-01-08,10,Bisi,PP,5.00,120", "2027-01-08,16,Musa,PP,5.00,120"])
    expect_answers(["2G4-5-0FM-52[#10]: PAY ₦600.00 to #10 Bisi for {sack}"])
  })
}

test "after equal weighings are renumbered, each collector is still paid once" with scenarios {
  at_kiosk(() => {
    write_list(["2027-01-08,4,Bisi,PP,5,120", "2027-01-08,5,Musa,PP,5,120"])
    expect_answers(["2G4-5-0FM-52[#5]: PAY ₦600.00 to #5 Musa for {sack}"])
    write_list(["2027-01-08,5,Bisi,PP,5,120", "2027-01-08,6,Musa,PP,5,120"])
    expect_answers([
      "2G4-5-0FM-52[#6]: ALREADY PAID ₦600.00 to #5 Musa for {sack}",
      "2G4-5-0FM-52: ASK whose it is, and add the ticket to the code: #5 Bisi",
    ])
    expect_answers(["2G4-5-0FM-52[#5]: PAY ₦600.00 to #5 Bisi for {sack}"])
    expect_answers(["2G4-5-0FM-52[#5]: ALREADY PAID ₦600.00 to #5 Bisi for {sack}"])
  })
}

test "a collector who is given a paid ticket's number is still paid" with scenarios {
  at_kiosk(() => {
    write_list([amina, tunde])
    expect_answers(["2G4-1-172-11: PAY {for_amina}"])
    write_list(["2027-01-08,2,Amina,PET,12.50,120", "2027-01-08,1,Tunde,HDPE,3.05,120"])
    expect_answers(["2G4-2-09H-87: PAY ₦366.00 to #1 Tunde for 3.05 kg HDPE on 2027-01-08"])
    expect_answers(["2G4-1-172-11: ALREADY PAID {for_amina}"])
  })
}

test "a paid weighing isn't paid again after it's both corrected and renumbered" with scenarios {
  at_kiosk(() => {
    write_list([amina])
    expect_answers(["2G4-1-172-11: PAY {for_amina}"])
    write_list(["2027-01-08,1,Amina,PET,12.79,150"])
    expect_answers(["2G4-1-17Z-21: ALREADY PAID {for_amina}"])
    write_list(["2027-01-08,1,Tunde,HDPE,3.05,200", "2027-01-08,2,Amina,PET,12.79,150"])
    expect_answers([
      "2G4-1-17Z-21: {check} ₦1,875.00 paid to #1 Amina for 12.50 kg PET on 2027-01-08",
    ])
  })
}

test "renaming one of a collector's two paid rows doesn't get a third payment" with scenarios {
  at_kiosk(() => {
    write_list(["2027-01-08,4,Musa,PP,5,120", "2027-01-08,5,Musa,PP,5,120"])
    expect_answers([
      "2G4-5-0FM-52[#4]: PAY ₦600.00 to #4 Musa for {sack}",
      "2G4-5-0FM-52[#5]: PAY ₦600.00 to #5 Musa for {sack}",
    ])
    write_list(["2027-01-08,4,Musa,PP,5,120", "2027-01-08,5,{each("Bisi", "")},PP,5,120"])
    expect_answers(["2G4-5-0FM-52{each("[#5]", "")}: {check} ₦600.00 paid to #5 Musa for {sack}"])
  })
}

test "a code that's been paid as often as it's listed gets CHECK" with scenarios {
  at_kiosk(() => {
    write_list([
      "2027-01-08,4,Musa,PP,5.00,120",
      "2027-01-08,6,Bisi,PP,5.00,120",
      "2027-01-08,7,Obi,PP,5.00,120",
    ])
    write_payments(["2027-01-08,4,PP,5.00,600.00,Musa", "2027-01-08,5,PP,5.00,600.00,Musa"])
    expect_answers([
      "2G4-5-0FM-52[#6]: PAY ₦600.00 to #6 Bisi for {sack}",
      "2G4-5-0FM-52[#7]: {check} ₦600.00 paid to #5 Musa for {sack}",
    ])
  })
}

test "on the next day's list, a named ticket isn't answered with another's payment" with scenarios {
  at_kiosk(() => {
    write_list([
      "2027-01-08,4,Bisi,PP,5,120",
      "2027-01-08,5,Musa,PP,5,120",
      "2027-01-08,6,Obi,PP,5,120",
    ])
    expect_answers([
      "2G4-5-0FM-52[#5]: PAY ₦600.00 to #5 Musa for {sack}",
      "2G4-5-0FM-52[#6]: PAY ₦600.00 to #6 Obi for {sack}",
    ])
    write_list(["2027-01-09,1,Ada,PP,1,9"])
    expect_answers([
      "2G4-5-0FM-52[#4]: {check} ₦600.00 paid to #5 Musa for {sack}",
      "2G4-5-0FM-52[#6]: ALREADY PAID ₦600.00 to #6 Obi for {sack}",
    ])
  })
}

test "where several payments have a code or a serial, the first one is shown" with scenarios {
  at_kiosk(() => {
    write_list(["2027-01-09,1,Amina,PET,12.50,150,1001"])
    write_payments([
      "2027-01-08,5,PP,5.00,600.00,Musa,",
      "2027-01-08,6,PP,5.00,600.00,Obi,",
      "2027-01-08,1,PET,12.50,1875.00,Amina,1001",
      "2027-01-09,1,PET,12.50,1900.00,Amina,1001",
    ])
    expect_answers([
      "2G4-5-0FM-52: ALREADY PAID ₦600.00 to #5 Musa for {sack}",
      "2G4-5-0FM-52[#6]: ALREADY PAID ₦600.00 to #6 Obi for {sack}",
      "2G4-5-0FM-52[#4]: {check} ₦600.00 paid to #5 Musa for {sack}",
      "2G4-1-172-00Z9-65: ALREADY PAID {for_amina}",
      "2G5-1-172-90: ALREADY PAID {for_amina}",
    ])
  })
}
