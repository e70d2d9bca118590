// The helpers for the tests in this folder, which run the real main, and the real C module, on a
// simulated machine.
import server/scenarios { CommandResult, run_command, write_file }

pub const amina = "2027-01-08,1,Amina,PET,12.50,150"  // 2G4-1-172-11
pub const tunde = "2027-01-08,2,Tunde,HDPE,3.05,200"  // 2G4-2-09H-87

pub const numbered_rows: List<Text> = [
  "2027-01-08,1,Amina,PET,12.50,150.00,1001",     // 2G4-1-172-00Z9-65
  "2027-01-08,2,Tunde,HDPE,3.05,200.00,",         // 2G4-2-09H-87
  "2027-01-08,3,Ngozi,PET,10.56,150.00,1048575",  // 2G4-1-110-ZZZZ-46
  "2027-01-08,4,Bisi,PP,5.00,120.00,1004",        // 2G4-5-0FM-00ZC-11
  "2027-01-08,5,Musa,PP,5.00,120.00,1005",        // 2G4-5-0FM-00ZD-08
]

pub const only_likely = "(the code is damaged, so this is only its likely reading)"
pub const ask_again = "ASK for the whole code again: it should have 9 or 13 characters"

pub const may_be_long =
  "ASK for the whole code again: it may be a long code with characters missing"

pub fn list_text(rows: [Text]) -> Text {
  with_headings("date,ticket,collector,plastic,kg,naira_per_kg,serial", rows)
}

// There are only as many headings as the first row has cells, so the last columns can be left out.
fn with_headings(headings: Str, rows: [Text]) -> Text {
  used = headings.split(',').list()[..rows[0].split(',').count()].join(",")
  "{used}\n{rows.join("\n")}\n"
}

pub fn write_list(rows: [Text]) { write_file("list.csv", list_text(rows)) }

pub fn write_payments(rows: [Text]) {
  write_file("paid.csv", with_headings("date,ticket,plastic,kg,naira,collector,serial", rows))
}

// Checks all that one run of `pay` prints, and its exit code. Each line is an entry, ": " and its
// answer. A ticket is written in brackets, as in "2G4-5-0FM-52[#5]", since it's typed but isn't
// printed. The entries are tried both as arguments and as lines of input, unless the test gives
// the exact input.
pub fn expect_answers(lines: [Text], is_dry_run: Bool = false, exact_input: [u8]? = none) {
  (option, prefix) = if is_dry_run { ("--dry-run", "(dry run) ") } else { ("", "") }
  var arguments = "", input = "", stdout = "", exit_code = 0
  for line in lines {
    (entry, some(answer)) = line.cut_text(": ") else panic("each entry needs its answer")
    typed = entry.replace("[", "").replace("]", "")
    arguments.add(" '{typed}'")
    input.add("{typed}\n")
    stdout.add("{prefix}{entry.cut('[').0}: {answer}\n")
    if not answer.starts_with("PAY ") { exit_code = 1 }
  }

  command = "pay {option} list.csv paid.csv"
  ran = if exact_input is none and each(true, false) {
    run_command(command + arguments)
  } else {
    run_command(command, exact_input else input.bytes)
  }

  expect ran == CommandResult { exit_code, stdout }
}

// Checks that the command stops because of a bad file, and prints no answers.
pub fn expect_error(command: Str, message: Str) {
  expect run_command(command) == CommandResult { exit_code: 2, stderr: "voucher: {message}\n" }
}
