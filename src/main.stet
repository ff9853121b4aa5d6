import cli
import io
import ./bus { Address, Bus }
import ./intake { Intake, LineError }
import ./ledger { Ledger }
import ./report

// Totals each till bag's notes from a note counter's saved ccTalk exchange.
data Options {
  log: cli.FileOrDash,    // the saved exchange, or - for standard input
  address: Address = 40,  // the note counter's address on the bus
  crc: Bool,              // frames end in a CRC-16, and not a simple checksum
  csv: Bool,              // print a table for a spreadsheet, in place of the report
}

Options is cli.Cli { log as "LOG" }

const exit_ok = 0
const exit_needs_check = 1
const exit_bad_input = 2
const exit_output_lost = 3

type NoReplies {}

fn read_log(options: Options) -> Ledger {
  // The ledger gets only the entries of turns that have ended.
  claim never uses Ledger.add except [Intake.pass_on]
  claim never uses Intake.pass_on except [Intake.read, Intake.finish]
  claim if succeeds { Ledger.finish called }

  bus = Bus { counter: options.address, checksum: if options.crc { :crc } else { :sum } }
  var intake = Intake.new(bus)
  io.reader_or_stdin(options.log.path()).each_line(text => intake.read(text))
  ledger = intake.finish()

  // A report of empty bags would hide that the log was read with the wrong options.
  if ledger.last_reply is none { fail NoReplies {} }
  ledger
}

fn main() -> u8 {
  // What's printed is the report on the log, and one that says CHECK never exits with 0.
  claim before report.write(ledger, _) {
    any read_log returned found { identical(found, ledger) }
  }

  claim before io.write_stdout(text) {
    any report.write returned written { written.text == text }
  }

  claim every report.write returned written {
    if written.needs_check { result != 0 }
  }

  // Once it's printed, the exit code is 1 exactly if it does.
  claim every report.write returned written {
    io.write_stdout never returned _ or result == Int(written.needs_check)
  }

  options = cli.read<Options>("notecount") catch e { return cli.report(e) }
  ledger = read_log(options) catch e {
    message: LogLine = match e {
      LineError(bad) => "line {bad.line}: {bad.message}"
      NoReplies(_) =>
        "no poll of address {options.address} has a good reply; check --address and --crc"
      io.Error(cause) => "{cause}"
    }

    return io.report(exit_bad_input, "notecount: {message}")
  }

  written = report.write(ledger, if options.csv { :csv } else { :full })
  io.write_stdout(written.text) catch e {
    return io.report(exit_output_lost, "notecount: the report is incomplete: {e}")
  }

  for gap in written.gaps { io.print_error("notecount: {gap}") }
  if written.needs_check { exit_needs_check } else { exit_ok }
}
