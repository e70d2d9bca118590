import cli
import io
import system
import ./codes { encode, show }
import ./desk { Answer }
import ./entries { Entry }
import ./ledger
import ./legacy { Fields, Legacy }
import ./report
import ./weighings { Weighing }

// Makes and pays the handwritten vouchers of a plastic buyback kiosk.
type Command =
  // print the code to write for each weighing
  | codes(weighings: cli.File)
  // pay these codes, or one from each line of input
  | pay(weighings: cli.File, payments: cli.File, codes: List<Text>, Pay)

data Pay {
  dry_run: Bool,  // say what would be paid, and record nothing
}

Command is cli.Cli
Pay is cli.Cli

// After an `unfinished` run, payments may be on record that the clerk was never told to make.
type Failure = bad_input(Text) | lost_output(Text) | unfinished(Text)

fn fault_in(file: cli.File, message: Str) -> Failure { :bad_input("{file.text()}: {message}") }

fn read_text(file: cli.File) -> Text {
  io.read_text(file.path()) catch e { fail Failure.bad_input(e.unquoted()) }
}

fn read_list(file: cli.File) -> List<Weighing> {
  text = read_text(file)
  weighings.parse(text) catch e { fail fault_in(file, e.message) }
}

fn print_codes(list: [Weighing]) -> u8 {
  var output = ""
  for weighing in list {
    output.add("{report.code_line(code_of(weighing), weighing)}\n")
  }

  io.write_stdout(output) catch e { fail Failure.lost_output(e.unquoted()) }
  0
}

// The old C module still makes the short codes.
fn code_of(weighing: Weighing) -> Text {
  if weighing.serial is not none { return show(encode(weighing.label())) }
  Legacy.make(Fields.of(weighing.voucher)) else panic("a Voucher has the C module's ranges")
}

fn read_lines(arguments: [Text]) -> List<Text> {
  if not arguments.is_empty() { return arguments }

  input = io.read_stdin() catch e { fail Failure.bad_input(e.unquoted()) }
  text = input.utf8_lossy()
  text.trim_prefix("\u{feff}").lines().filter(line => not line.is_blank()).map(line => copy line)
}

// Nothing can be proved about C, so the two decoders are compared on every entry. The old one has
// to refuse a long code. This runs before the payments are read, so it can't use read_entry, but
// that claims to find the same valid codes as Entry.parse does.
fn check_against_old_decoder(lines: [Text]) {
  for line in lines {
    entry = Entry.parse(line)
    if Legacy.decode(entry.spelling) != Fields.of_short(entry.exact_label()) {
      panic("the old and the new decoder disagree")
    }
  }
}

// `text` is what the file of payments holds. Nothing is saved.
fn answer_lines(lines: [Text], list: [Weighing], file: cli.File, text: Str) -> List<Answer> {
  var payments = ledger.parse(text) catch e { fail fault_in(file, e.message) }
  desk.settle(lines, list, edit payments)
}

// Other runs wait from the read to the save, so two of them can't both pay a voucher.
fn record(lines: [Text], list: [Weighing], file: cli.File) -> List<Answer> {
  claim if succeeds { io.update returned _ }

  var answers = List<Answer>()
  io.update(file.path(), contents => {
    // If this made a new file, a mistyped name would let every voucher be paid again.
    bytes =
      contents else fail fault_in(file, "no such file. Before the first payment, make an empty one")
    text = bytes.utf8() else fail fault_in(file, "it isn't UTF-8")
    answers = answer_lines(lines, list, file, text)
    ledger.append(text, answers.filter_map(answer => answer.outcome.payment())).into_bytes()
  }) catch io.Error(e) {
    // A save can fail after the new file has taken the old one's place.
    if answers.any(is_payment) { fail Failure.unfinished(e.unquoted()) }
    fail Failure.bad_input(e.unquoted())
  }

  answers
}

fn pay(lines: [Text], list: [Weighing], file: cli.File, is_dry_run: Bool) -> u8 {
  claim before record(_, _, _) { check_against_old_decoder returned _ }
  claim before io.write_stdout(_) { is_dry_run or record returned _ }
  claim never uses Console except [io.write_stdout]
  claim if is_dry_run { io.update never called }

  check_against_old_decoder(lines)
  answers = if is_dry_run {
    answer_lines(lines, list, file, read_text(file))
  } else {
    record(lines, list, file)
  }

  prefix = if is_dry_run { "(dry run) " } else { "" }
  var output = ""
  for answer in answers { output.add("{prefix}{report.line(answer)}\n") }
  io.write_stdout(output) catch e {
    if not is_dry_run and answers.any(is_payment) { fail Failure.unfinished(e.unquoted()) }
    fail Failure.lost_output(e.unquoted())
  }

  if answers.all(is_payment) { 0 } else { 1 }
}

fn is_payment(answer: Answer) -> Bool { answer.outcome.verdict() is some(:pay(_)) }

fn run(command: Command) -> u8 {
  match command {
    :codes(list_file) => print_codes(read_list(list_file))
    :pay(list_file, payments_file, arguments, options) => {
      lines = read_lines(arguments)
      pay(lines, read_list(list_file), payments_file, options.dry_run)
    }
  }
}

fn report_error(exit_code: u8, message: Str) -> u8 {
  io.report(exit_code, "voucher: {system.unquoted_line(message)}")
}

fn main() -> u8 {
  command = cli.read<Command>("voucher") catch e { return cli.report(e) }
  run(command) catch failure {
    match failure {
      :bad_input(message) => report_error(2, message)
      :lost_output(message) => report_error(3, message)
      :unfinished(message) => report_error(
        3,
        "{message}. This run's payments may be on record, so check the file's last rows",
      )
    }
  }
}
