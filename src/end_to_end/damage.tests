// What's still read of a damaged file, and what's left out.
import server/scenarios { CommandResult }
import ../main { expect_damaged, run_on }
import ../recordings { after_junk_byte, marked, numbered_block, plain, steady }
import ./files { damage_message, damaged, healthy }

test "a damaged file still has a table, and exits with 1" with scenarios {
  stdout = """
    channel     min V  range  frame     max V  range  frame  measured  clipped low  clipped high  unsettled  no range
          1  0.010000     2V    130  0.100000    20V      1        65            0             0          2         1

    68 frames read. The file is damaged in 1 place.

    """

  expect run_on(damaged(), "peaks in")
    == CommandResult { exit_code: 1, stdout, stderr: damage_message }
}

test "samples keep their frame numbers after damage" with scenarios {
  outcome = run_on(damaged(), "samples in")
  expect outcome.exit_code == 1 and outcome.stderr == damage_message
  expect outcome.stdout.lines().last_items(5) == [
    "63,1,10,measured,0.100000,20V",
    "128,1,2000,no range,,",
    "129,1,1500,unsettled,,",
    "130,1,10,measured,0.010000,2V",
    "131,1,10,measured,0.010000,2V",
  ]
}

test "a damaged file isn't repacked" with scenarios {
  stderr = "{damage_message}readings: a damaged file can't be repacked\n"
  expect run_on(damaged(), "repack in") == CommandResult { exit_code: 1, stderr }
}

test "samples after a lost switch have no range, and aren't repacked" with scenarios {
  file = after_junk_byte([
    numbered_block(292, 0, steady(:volts_200, 50, first: 50)),
    numbered_block(292, 2, [plain(1904), plain(1904)]),
  ])

  stdout = """
    channel     min V  range  frame     max V  range  frame  measured  clipped low  clipped high  unsettled  no range
          1  5.000000   200V      1  5.000000   200V      1        63            0             0          0         3

    66 frames read. The file is damaged in 2 places.

    """

  expect_damaged(run_on(file, "peaks in"), stdout)
  refusal = run_on(file, "repack in")
  expect refusal.exit_code == 1 and refusal.stdout == "" and refusal.stderr.contains("repacked")
}

test "a file with no blocks is damaged" with scenarios {
  outcome = run_on("hello", "peaks in")
  expect outcome.exit_code == 1
  expect outcome.stdout.ends_with("no range\n\n0 frames read. The file is damaged in 1 place.\n")
  expect outcome.stderr
    == "readings: damage at byte 0: 5 bytes skipped, any frames from 0 on lost\n"
}

test "an empty file is damaged" with scenarios {
  stdout = """
    channel  min V  range  frame  max V  range  frame  measured  clipped low  clipped high  unsettled  no range

    0 frames read. The file is damaged in 1 place.

    """

  stderr = "readings: damage at byte 0: 0 bytes skipped, any frames from 0 on lost\n"
  expect run_on([], "peaks in") == CommandResult { exit_code: 1, stdout, stderr }
}

test "bytes after the last block are damage" with scenarios {
  outcome = run_on(concat([healthy(), "x"]), "peaks in")
  expect outcome.exit_code == 1
  expect outcome.stderr
    == "readings: damage at byte 40: 1 byte skipped, no frames of this recording lost\n"
}

test "a second recording in the file is skipped and reported" with scenarios {
  outcome = run_on(healthy() + healthy(), "peaks in")
  expect outcome.exit_code == 1 and outcome.stdout.contains("5 frames read.")
  expect outcome.stderr == "readings: damage at byte 40: 40 bytes skipped, 1 sound block not read\n"
}

test "one block of another run at the front costs the whole recording" with scenarios {
  file = after_junk_byte([
    numbered_block(31, 0, steady(:volts_200, 50, first: 50)),
    numbered_block(30, 0, [plain(16), marked(:volts_2, 0, 32), plain(48)]),
  ])

  stdout = """
    channel     min V  range  frame     max V  range  frame  measured  clipped low  clipped high  unsettled  no range
          1  5.000000   200V      1  5.000000   200V      1        63            0             0          0         1

    64 frames read. The file is damaged in 2 places.

    """

  expect_damaged(run_on(file, "peaks in"), stdout)
}

test "a block that comes early costs those below its number" with scenarios {
  var overtaken = List.filled(64, plain(16))
  overtaken[0] = plain(20)
  overtaken[1] = marked(:volts_200, 0, 1904)
  file = after_junk_byte([
    numbered_block(30_000, 1, steady(:volts_200, 50, first: 50)),
    numbered_block(30_000, 0, overtaken),
    numbered_block(30_000, 2, [plain(51)]),
  ])

  stdout = """
    channel     min V  range  frame     max V  range  frame  measured  clipped low  clipped high  unsettled  no range
          1  5.000000   200V     65  5.000000   200V     65        63            0             0          0         2

    65 frames read. The file is damaged in 2 places.

    """

  expect_damaged(run_on(file, "peaks in"), stdout)
}
