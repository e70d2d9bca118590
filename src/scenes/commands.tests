// What the two commands read and print.
import server/scenarios { CommandResult, run_command, write_file }
import ../main { at_kiosk }
import ./kiosk { amina, ask_again, expect_answers, tunde, write_list }

test "codes prints a code for each weighing" with scenarios {
  at_kiosk(() => {
    write_list([amina, tunde])
    stdout = """
      2G4-1-172-11: #1 Amina, 12.50 kg PET on 2027-01-08
      2G4-2-09H-87: #2 Tunde, 3.05 kg HDPE on 2027-01-08

      """
    expect run_command("codes list.csv") == CommandResult { stdout }
  })
}

const sample_answers: List<Text> = [
  "2G4-2-90H-B7: PAY ₦610.00 to #2 Tunde for 3.05 kg HDPE on 2027-01-08 (repaired to 2G4-2-09H-87)",
  "2G4-1-112-11: ASK about character 6, in the weight: is it 7 (2G4-1-172-11) or 1 (2G4-1-110-11)?",
  "2G4-?-172-11: ASK about character 4, in the plastic: is it 1 (2G4-1-172-11)?",
  "2G4-1-172-41: ASK about character 8, in the check digits: is it 1 (2G4-1-172-11)?",
  "2GU-1-555-11: ASK about character 3, in the day: no code has that there",
  "2G4-5-0FM-52: ASK whose it is, and add the ticket to the code: #4 Bisi or #5 Musa",
  "2G4-1-555-11: ASK for the whole code again: no weighing fits it",
  "2G4-1-17-11: {ask_again}",
  "2G4-1-17Z-21: NOT LISTED: there's no weighing of 12.79 kg PET on 2027-01-08",
]

test "each line of input gets its answer" with scenarios {
  input = "\u{feff}" + sample_answers.map(line => "{line.cut(':').0}").join("\r\n\n")
  at_kiosk(() => {
    write_list([
      amina,
      tunde,
      "2027-01-08,3,Ngozi,PET,10.56,150",
      "2027-01-08,4,Bisi,PP,5,120",
      "2027-01-08,5,Musa,PP,5,120",
    ])
    expect_answers(sample_answers, exact_input: input.bytes)
  })
}

test "control characters and bad bytes aren't echoed" with scenarios {
  input = concat(["2G4-1-17", [each(0, 0x1b, 0xff)], "-11"])
  answer = "2G4-1-17\u{fffd}-11: ASK about character 7, in the weight: is it 2 (2G4-1-172-11)?"
  at_kiosk(() => {
    write_list([amina, tunde])
    expect_answers([answer], exact_input: input[..])
  })
}

test "a list from a spreadsheet and loosely typed lines are both understood" with scenarios {
  saved = "\u{feff}kg, note, plastic, naira_per_kg, collector, ticket, date\r\n"
    + "0.01,wet,pp,100.49,Ada,1,2027-01-08\r\n"
    + ",,,,,,\r\n"
    + "0.01,,Ps,100.50,\"Obi, Jr\",2,2027-01-08\r\n"
  input = "\u{feff}2G4-5-001-94\r\n\r\n  \r\n 2G4-6-001-51 # 2 \r\n"
  answers: List<Text> = [
    "2G4-5-001-94: PAY ₦1.00 to #1 Ada for 0.01 kg PP on 2027-01-08",
    "2G4-6-001-51: PAY ₦1.01 to #2 Obi, Jr for 0.01 kg PS on 2027-01-08",
  ]
  at_kiosk(() => {
    write_file("list.csv", saved)
    expect_answers(answers, exact_input: input.bytes)
  })
}
