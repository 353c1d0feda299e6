// How `check` reads and refuses a limits file. src/limits.tests has the rest of its grammar.
import server/scenarios { CommandResult }
import ../main { expect_damaged, run_on }
import ./files { bench, damaged, power_up, short_rail }

test "limits are refused before the recording is read" with scenarios {
  (limit_lines, name, message) = each(
    ("# rails\n\nbad 1 0 1 5 4 0\n", "limits", "line 3 of the limits file: FIRST is above LAST"),
    ("# rails\n", "limits", "the limits file has no limits"),
    ("# rail 2 4.9 5.1 2 end 0\n\n", "limits", "the limits file has no limits"),
    ("", "x", "\"x\": no such file or folder"),
  )

  expect run_on(damaged(), "check {each("in", "absent")} {name}", limit_lines)
    == CommandResult { exit_code: 2, stderr: "readings: {message}\n" }
}

test "LOW above HIGH is refused" with scenarios {
  outcome =
    run_on(power_up(), "check in limits", "# rails\ngood 1 0 13 4 end 0\nbad 1 5.2 5.1 4 end 0\n")
  expect outcome.exit_code == 2 and outcome.stdout == "" and outcome.stderr.contains("line 3")
}

test "a CR in a comment can't hide the limit after it" with scenarios {
  limit_lines = "rail 2 4.9 5.1 2 end 0\n# shunt\rshunt 1 0 0.15 2 6 3\n"
  stderr =
    "readings: line 2 of the limits file: a comment may only have a CR at the end of its line\n"
  expect run_on(bench(), "check in limits", limit_lines) == CommandResult { exit_code: 2, stderr }
}

test "a comment with a lone CR is refused, whatever the recording" with scenarios {
  outcome = run_on(
    short_rail(),
    "check in limits",
    "rail 1 0.5 0.52 3 end 0\n# tight\rtight 1 0.5 0.513 3 end 0\n",
  )
  expect outcome.exit_code == 2 and outcome.stdout == "" and outcome.stderr.contains("line 2")
}

test "a comment may have a CR before its LF, or as the file's last byte" with scenarios {
  stdout = """
    name  channel     min V     max V  blind  verdict  reason  frame
    rail        1  0.512000  0.514000      0     pass       -      -

    1 passed, 0 failed, 0 unknown.
    6 frames read. The file is damaged in 1 place.

    """

  expect_damaged(
    run_on(short_rail(), "check in limits", "# first\r\nrail 1 0.5 0.52 3 end 0\r\n# last\r"),
    stdout,
  )
}
