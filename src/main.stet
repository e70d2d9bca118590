import cli
import io
import printf
import system
import ./legacy { Fields, Legacy }
import ./weighings { Weighing }

// Makes and pays the handwritten vouchers of a plastic buyback kiosk.
type Command =
  | codes(weighings: cli.File)  // print the code to write for each weighing

Command is cli.Cli

type Failure = bad_input(Text) | lost_output(Text)

fn read_list(file: cli.File) -> List<Weighing> {
  text = io.read_text(file.path()) catch e { fail Failure.bad_input(e.unquoted()) }
  weighings.parse(text) catch e { fail Failure.bad_input("{file.path()}: {e.message}") }
}

// The old C module still makes the codes.
fn print_codes(list: [Weighing]) -> u8 {
  var output = ""
  for weighing in list {
    code =
      Legacy.make(Fields.of(weighing.voucher)) else panic("a Voucher has the C module's ranges")
    collector = printf.replace_control_chars(weighing.collector)
    output.add("{code}: #{weighing.ticket} {collector}, {weighing.voucher}\n")
  }

  io.write_stdout(output) catch e { fail Failure.lost_output("the output is incomplete: {e}") }
  0
}

fn run(command: Command) -> u8 {
  match command {
    :codes(file) => print_codes(read_list(file))
  }
}

fn report_error(exit_code: u8, message: Str) -> u8 {
  io.report(exit_code, "voucher: {system.unquoted_line(message)}")
}

fn main() -> u8 {
  command = cli.read<Command>("voucher") catch e { return cli.report(e) }
  run(command) catch failure {
    match failure {
      :bad_input(message) => report_error(2, message)
      :lost_output(message) => report_error(3, message)
    }
  }
}
