// readings COMMAND FILE
//
// Decodes an auto-ranging logger's file. README.md describes the commands and the exit codes.
must only panic explicitly

import cli
import io
import system
import ./cross_check
import ./report
import ./survey { Survey }

// Decodes an auto-ranging logger's file. If FILE is -, it reads standard input.
type Command =
  | peaks(file: cli.FileOrDash)  // print each channel's measured minimum and maximum

Command is cli.Cli

const exit_damaged: u8 = 1
const exit_unreadable: u8 = 2
const exit_output_lost: u8 = 3
const exit_disagreement: u8 = 4

type Failure { exit_code: u8, message: Text }

fn read_file(source: cli.FileOrDash) -> List<u8> {
  io.reader_or_stdin(source.path()).read_all() catch e {
    fail Failure { exit_code: exit_unreadable, message: "{e}" }
  }
}

fn print_peaks(file: [u8]) -> Survey {
  // No table is printed unless the old code has agreed about this file.
  claim before io.write_stdout(_) { cross_check.check(file) returned _ }

  survey = cross_check.check(file).survey
  io.write_stdout(report.peak_table(survey))
  survey
}

fn run(command: Command) -> Survey {
  match command {
    :peaks(source) => print_peaks(read_file(source))
  } catch e {
    fail match e {
      Failure(failure) => failure
      io.Error(reason) => Failure {
        exit_code: exit_output_lost,
        message: "the output is incomplete: {reason}",
      }
      cross_check.Disagreement(reason) => Failure {
        exit_code: exit_disagreement,
        message: reason.text(),
      }
    }
  }
}

fn complain(message: Str) { Log.line("readings: {system.unquoted_line(message)}") }

fn main() -> u8 {
  command = cli.read<Command>("readings") catch e { return cli.report(e) }
  survey = run(command) catch failure {
    complain(failure.message)
    return failure.exit_code
  }

  for gap in survey.gaps { complain(report.describe_gap(gap)) }
  if survey.is_healthy() { 0 } else { exit_damaged }
}
