// The command lines that are refused.
import server/scenarios { CommandResult }
import ../main { run_on }
import ./files { bench, damaged, ringing }

// Whether or not the files are there, the only complaint is about the option.
fn expect_option_refused(arguments: Str) {
  outcome = run_on(damaged(), arguments, "malformed")
  expect outcome.exit_code == 2 and outcome.stdout == ""
  expect outcome.stderr.lines().size == 1 and outcome.stderr.contains("--settling")
}

test "a missing or bad N is refused before any file is read" with scenarios {
  (command, files) = each(("peaks", "in"), ("samples", "absent"), ("check", "in limits"))
  option =
    "--settling{each("", "=", " 256", " -1", " 2.5", " x", " 0x10", " 18446744073709551620")}"
  expect_option_refused(each("{command} {option} {files}", "{command} {files} {option}"))
}

test "the option can't be given twice, which could hide a bad N or a longer one" with scenarios {
  expect_option_refused("{each("peaks", "samples")} --settling {each(9, 256)} in --settling 4")
}

test "the option isn't blamed for a missing file name unless it was given" with scenarios {
  stderr = "readings: too few arguments for FILE LIMITS: expected 2 (see --help)\n"
  expect run_on(bench(), each("check in", "check -- --settling"))
    == CommandResult { exit_code: 2, stderr }
}

test "repack refuses the option" with scenarios {
  expect_option_refused(
    each("repack --settling 3 in", "repack in --settling 0", "repack in --settling")
  )
}

test "256 is too long, and repack takes no N at all" with scenarios {
  outcome = run_on(ringing(), each("peaks --settling 256 in", "repack --settling 3 in"))
  expect outcome.exit_code == 2 and outcome.stdout == "" and outcome.stderr.contains("settling")
}
