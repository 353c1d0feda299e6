// These tests run the real main on a simulated machine.
import server/scenarios { CommandResult, run_command, write_file }
import ./blocks { Block, Setup }
import ./old_codec { OldCodec }
import ./recordings { blocks_of, marked, packed, plain }

// Channel 1 clips, switches range and overshoots. Channel 2 never gets a range.
fn healthy() -> List<u8> {
  packed(blocks_of(Setup { run: 7, channels: 2, settling: 1 }, [
    marked(:millivolts_200, 3, -900),
    plain(1),
    plain(-2),
    plain(2),
    plain(2047),
    plain(3),
    marked(:volts_2, -1, 1900),
    plain(4),
    plain(654),
    plain(5),
  ]))
}

// Frames 64 to 127 are corrupted, and the range is stated again in frame 129.
fn damaged() -> List<u8> {
  var samples = List.filled(132, plain(10))
  samples[0] = marked(:volts_20, 0, 10)
  samples[128] = plain(2000)
  samples[129] = marked(:volts_2, 0, 1500)
  var file = packed(blocks_of(Setup { run: 7, channels: 1, settling: 1 }, samples))
  file[150] ^= 1
  file
}

// Runs a command on a machine that has this file, named in.
fn run_on(file: [u8], arguments: Str) -> CommandResult {
  var outcome = CommandResult {}
  scenarios.run(main, autostart: false, () => {
    write_file("in", file)
    outcome = run_command(arguments)
  })

  outcome
}

const damage_message = "readings: damage at byte 117: 112 bytes skipped, frames 64 to 127 lost\n"

test "the table leaves out clipped and unsettled samples" with scenarios {
  stdout = """
    channel      min V  range  frame     max V  range  frame  measured  clipped low  clipped high  unsettled  no range
          1  -0.000500  200mV      1  0.655000     2V      4         2            0             1          2         0
          2          -      -      -         -      -      -         0            0             0          0         5

    5 frames read. The file is healthy.

    """

  expect run_on(healthy(), "peaks in") == CommandResult { stdout }
}

test "a damaged file still has a table, and exits with 1" with scenarios {
  stdout = """
    channel     min V  range  frame     max V  range  frame  measured  clipped low  clipped high  unsettled  no range
          1  0.010000     2V    130  0.100000    20V      1        65            0             0          2         1

    68 frames read. The file is damaged in 1 place.

    """

  expect run_on(damaged(), "peaks in")
    == CommandResult { exit_code: 1, stdout, stderr: damage_message }
}

test "every sample is listed, and only a measured one has volts" with scenarios {
  stdout = """
    frame,channel,count,status,volts,range
    0,1,-900,unsettled,,
    0,2,1,no range,,
    1,1,-2,measured,-0.000500,200mV
    1,2,2,no range,,
    2,1,2047,clipped high,,
    2,2,3,no range,,
    3,1,1900,unsettled,,
    3,2,4,no range,,
    4,1,654,measured,0.655000,2V
    4,2,5,no range,,

    """

  expect run_on(healthy(), "samples in") == CommandResult { stdout }
}

test "samples keep their frame numbers after damage" with scenarios {
  outcome = run_on(damaged(), "samples in")
  expect outcome.exit_code == 1 and outcome.stderr == damage_message
  expect outcome.stdout.lines().last_items(5) == [
    "63,1,10,measured,0.100000,20V",
    "128,1,2000,no range,,",
    "129,1,1500,unsettled,,",
    "130,1,10,measured,0.010000,2V",
    "131,1,10,measured,0.010000,2V",
  ]
}

test "a damaged file isn't repacked" with scenarios {
  stderr = "readings: a damaged file can't be repacked\n{damage_message}"
  expect run_on(damaged(), "repack in") == CommandResult { exit_code: 1, stderr }
}

test "if the old code disagrees, nothing is printed" with scenarios {
  file = healthy()
  OldCodec.next_block.answer_next(none)
  stderr = "readings: the old unpacker disagrees about the next block from byte 0\n"
  expect run_on(file, each("peaks in", "samples in", "repack in"))
    == CommandResult { exit_code: 4, stderr }
}

test "a file with no blocks is damaged" with scenarios {
  outcome = run_on("hello", "peaks in")
  expect outcome.exit_code == 1
  expect outcome.stdout.ends_with("no range\n\n0 frames read. The file is damaged in 1 place.\n")
  expect outcome.stderr
    == "readings: damage at byte 0: 5 bytes skipped, any frames from 0 on lost\n"
}

test "bytes after the last block are damage" with scenarios {
  outcome = run_on(concat([healthy(), "x"]), "peaks in")
  expect outcome.exit_code == 1
  expect outcome.stderr
    == "readings: damage at byte 40: 1 byte skipped, no frames of this recording lost\n"
}

test "a second recording in the file is skipped and reported" with scenarios {
  outcome = run_on(healthy() + healthy(), "peaks in")
  expect outcome.exit_code == 1 and outcome.stdout.contains("5 frames read.")
  expect outcome.stderr
    == "readings: damage at byte 40: 40 bytes skipped, no frames of this recording lost\n"
}

test "a missing file exits with 2" with scenarios {
  expect run_on([], "peaks x")
    == CommandResult { exit_code: 2, stderr: "readings: \"x\": no such file or folder\n" }
}
