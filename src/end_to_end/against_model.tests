// Compares all that the commands print with the model.
import server/scenarios { CommandResult }
import ../blocks { Sample, Setup }
import ../main { run_on }
import ../model { Case, Fate, edge_limits, eventful, every_fate, recording }
import ../output_model {
  expected_complaint, expected_csv, expected_table, expected_verdict, limit_line,
}

fn expect_output(expected: Case, options: Str = "") {
  exit_code = if expected.is_healthy { 0 } else { 1 }
  stderr = expected.gaps.map(expected_complaint).join("")
  expect run_on(expected.file, "samples in {options}")
    == CommandResult { exit_code, stdout: expected_csv(expected.rows), stderr }

  peaks = run_on(expected.file, "peaks in {options}")
  expect peaks.exit_code == exit_code and peaks.stderr == stderr
  expect peaks.stdout.lines().map(line => line.words().list().join(" ")) == expected_table(expected)

  if not expected.is_healthy {
    expect run_on(expected.file, "repack in")
      == CommandResult { exit_code, stderr: "{stderr}readings: a damaged file can't be repacked\n" }
  }
}

test "all that's printed matches the model, on every range and status" with scenarios {
  expect_output(Case.of(eventful(each(1, 16)), each(every_fate, List.filled(8, Fate.kept))))
}

test "all that's printed matches the model, whatever happens to the blocks" (
  setup: Setup,
  frames_short: u8,
  special: List<(u16, Sample)>,
  fates: [Fate; 5],
) with scenarios {
  original = recording(Setup { ..setup, run: 1 }, 256 - Int(frames_short), special)
  expect_output(Case.of(original, fates))
}

fn expect_verdict_rows(expected: Case, options: Str = "") {
  to_judge = edge_limits(16) + edge_limits(1)
  outcome = run_on(expected.file, "check in limits {options}", to_judge.map(limit_line).join(""))
  expect outcome.exit_code == 5 and outcome.stderr == expected.gaps.map(expected_complaint).join("")

  lines = outcome.stdout.lines().map(line => line.words().list().join(" "))
  expect lines[1..lines.size - 3] == to_judge.map(limit => expected_verdict(expected, limit))
  expect lines.last() == expected_table(expected).last()
}

test "every row of verdicts matches the model" with scenarios {
  expect_verdict_rows(Case.of(eventful(16), each(every_fate, List.filled(8, Fate.kept))))
}

test "given one N, all three commands match the same model" with scenarios {
  expected = Case.of(eventful(16), each(every_fate, List.filled(8, Fate.kept)), 8)
  expect_output(expected, "--settling 8")
  expect_verdict_rows(expected, "--settling 8")
}
