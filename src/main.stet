// readings COMMAND FILE [LIMITS] [--settling N]
//
// Decodes an auto-ranging logger's file. README.md describes the commands and the exit codes.
must only panic explicitly

import cli
import io
import system
import ./cross_check { compare_with_old_code }
import ./limits { Limit }
import ./report
import ./sequence { Gap }
import ./survey { Survey }

// Decodes an auto-ranging logger's file. If FILE is -, it reads standard input.
// For a probe that's slow to settle, peaks, samples and check take --settling N.
type Command =
  // print each channel's measured minimum and maximum
  | peaks(file: cli.FileOrDash, Options)
  // list every sample as CSV, with its raw count and its status
  | samples(file: cli.FileOrDash, Options)
  // write a healthy file to standard output, through the old packer
  | repack(file: cli.FileOrDash)
  // judge the recording against a file of limits
  | check(file: cli.FileOrDash, limits: cli.File, Options)

data Options {
  settling: u8 = 0,  // at least N samples after each switch are unsettled, from 0 to 255
}

Command is cli.Cli
Options is cli.Cli { settling as "--settling N" }

const exit_damaged: u8 = 1
const exit_bad_input: u8 = 2  // A file can't be read, or the limits are refused.
const exit_output_lost: u8 = 3
const exit_disagreement: u8 = 4
const exit_failed: u8 = 5
const exit_unknown: u8 = 6

type Failure { exit_code: u8, message: Text }

// No command prints until the old code has agreed and all of the damage has been reported, since
// whoever reads the output may stop at any point.
claim before io.with_stdout(_) {
  any compare_with_old_code(file) returned _ {
    any Survey.of returned survey {
      survey.describes(file) and report_damage(survey.gaps) returned _
    }
  }
}

claim never uses Stdout except [io.with_stdout, cli.read, cli.report]

fn read_file(source: cli.FileOrDash) -> List<u8> {
  claim if succeeds {
    any io.Reader.read_all returned bytes { bytes == result }
  }

  io.reader_or_stdin(source.path()).read_all() catch e {
    fail Failure { exit_code: exit_bad_input, message: "{e}" }
  }
}

fn read_limits(source: cli.File) -> List<Limit> {
  limits.parse(io.reader(source.path()).read_all()) catch e {
    fail Failure { exit_code: exit_bad_input, message: "{e}" }
  }
}

fn survey_and_report(file: [u8], to_judge: [Limit] = [], min_settling: u8 = 0) -> Survey {
  survey = Survey.of(file, _ => {}, to_judge, min_settling)
  report_damage(survey.gaps)
  survey
}

fn print_peaks(file: [u8], min_settling: u8) -> Survey {
  // Nothing is printed unless the old code has agreed about this file.
  claim before io.with_stdout(_) { compare_with_old_code(file) returned _ }
  claim if succeeds {
    result.describes(file) and result.min_settling == min_settling
  }

  claim if succeeds { io.printed() == report.peak_table(result).bytes }

  _ = compare_with_old_code(file)
  survey = survey_and_report(file, min_settling: min_settling)
  io.with_stdout(add => add(report.peak_table(survey)))
  survey
}

// This surveys the file twice, so that the rows needn't be kept until its damage has been reported.
fn print_samples(file: [u8], min_settling: u8) -> Survey {
  claim before Survey.of(_, _, _, given) { given == min_settling }
  claim before io.with_stdout(_) { compare_with_old_code(file) returned _ }
  claim if succeeds {
    result.describes(file) and result.min_settling == min_settling
  }

  _ = compare_with_old_code(file)
  survey = survey_and_report(file, min_settling: min_settling)
  io.with_stdout(add => {
    add(report.sample_headings)
    _ = Survey.of(file, row => add(report.sample_line(row)), min_settling: min_settling)
  })

  survey
}

// A damaged file isn't written. Without its bad bytes, it might pass for a healthy one.
fn print_repacked(file: [u8]) -> Survey {
  claim before io.with_stdout(_) { compare_with_old_code(file) returned _ }
  claim if succeeds { result.describes(file) and result.min_settling == 0 }
  claim if succeeds {
    io.printed() == if result.is_healthy() { file } else { [] }
  }

  repacked = compare_with_old_code(file)
  survey = survey_and_report(file)
  if survey.is_healthy() {
    io.with_stdout(add => add(repacked))
  } else {
    complain("a damaged file can't be repacked")
  }

  survey
}

fn print_verdicts(file: [u8], to_judge: [Limit], min_settling: u8) -> Survey {
  claim before io.with_stdout(_) { compare_with_old_code(file) returned _ }
  claim if succeeds {
    result.describes(file) and result.min_settling == min_settling
  }

  claim if succeeds { result.panel.limits == to_judge }
  claim if succeeds { io.printed() == report.verdict_table(result).bytes }

  _ = compare_with_old_code(file)
  survey = survey_and_report(file, to_judge, min_settling)
  io.with_stdout(add => add(report.verdict_table(survey)))
  survey
}

fn run(command: Command) -> Survey {
  claim if succeeds {
    any read_file returned file { result.describes(file) }
  }

  claim if succeeds and command is :peaks(_, _) { io.printed() == report.peak_table(result).bytes }
  claim if succeeds and command is :repack(_) {
    any read_file returned file {
      io.printed() == if result.is_healthy() { file } else { [] }
    }
  }

  claim if succeeds and command is :check(_, _, _) {
    io.printed() == report.verdict_table(result).bytes
      and any read_limits returned to_judge { result.panel.limits == to_judge }
  }

  claim before read_file(_) { command is not :check(_, _, _) or read_limits returned _ }
  claim if succeeds and command is not :check(_, _, _) { result.panel.judges.is_empty() }

  claim if succeeds
      and command is :peaks(_, options) | :samples(_, options) | :check(_, _, options) {
    result.min_settling == options.settling
  }

  claim if succeeds and command is :repack(_) { result.min_settling == 0 }

  match command {
    :peaks(source, options) => print_peaks(read_file(source), options.settling)
    :samples(source, options) => print_samples(read_file(source), options.settling)
    :repack(source) => print_repacked(read_file(source))
    :check(source, limits_file, options) => {
      to_judge = read_limits(limits_file)  // A refusal has to come before FILE is read.
      print_verdicts(read_file(source), to_judge, options.settling)
    }
  } catch e {
    fail match e {
      Failure(failure) => failure
      io.Error(reason) => Failure {
        exit_code: exit_output_lost,
        message: "the output is incomplete: {reason}",
      }
      cross_check.Disagreement(reason) => Failure {
        exit_code: exit_disagreement,
        message: reason.text(),
      }
    }
  }
}

fn complain(message: Str) { Log.line("readings: {system.unquoted_line(message)}") }

fn report_damage(gaps: [Gap]) {
  claim Log.line.calls.size == gaps.size
  claim before complain(message) {
    gaps.get(Log.line.calls.size) is some(gap) and message == report.describe_gap(gap)
  }

  for gap in gaps { complain(report.describe_gap(gap)) }
}

// In `peaks --settling FILE`, cli takes FILE for N, and would only say that a file name is missing.
fn explain_missing_argument(take refusal: cli.Error) -> cli.Error {
  if refusal.reason is not :too_few { return refusal }
  for argument in Env.args() {
    if argument == "--" { break }
    if argument == "--settling" {
      return cli.invalid("readings", "the N of --settling, or a file name, is missing")
    }
  }

  refusal
}

fn main() -> u8 {
  // A damaged file is never passed off as healthy, and each place of damage is reported.
  claim every run returned survey {
    result == match (survey.tally(:failed), survey.tally(:unknown)) {
      (0, 0) => if survey.is_healthy() { 0 } else { 1 }
      (0, _) => 6
      else => 5
    }
  }

  claim cli.read<Command> failed _ or run called
  claim if run failed _ { result > 1 }
  claim run never returned _ or any run returned survey { report_damage(survey.gaps) returned _ }

  command = cli.read<Command>("readings", reject_repeats: true) catch e {
    return cli.report(explain_missing_argument(e))
  }

  survey = run(command) catch failure {
    complain(failure.message)
    return failure.exit_code
  }

  if survey.tally(:failed) > 0 { return exit_failed }
  if survey.tally(:unknown) > 0 { return exit_unknown }
  if survey.is_healthy() { 0 } else { exit_damaged }
}
