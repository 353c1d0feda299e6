// How `check` passes a limit or fails it, and what it makes of missing frames.
import server/scenarios { CommandResult }
import ../blocks { Setup }
import ../main { expect_damaged, run_on }
import ../recordings {
  after_junk_byte, blocks_of, marked, numbered_block, one_channel, plain, steady,
}
import ./files { bench, power_up }

test "a healthy file that's within its limits exits with 0" with scenarios {
  stdout = """
    name  channel     min V     max V  blind  verdict  reason  frame
    rail        2  4.980000  5.040000      0     pass       -      -

    1 passed, 0 failed, 0 unknown.
    10 frames read. The file is healthy.

    """

  expect run_on(bench(), "check in limits", "rail 2 4.9 5.1 2 end 0\n") == CommandResult { stdout }
}

test "a window can leave out power-up, and damage alone exits with 1" with scenarios {
  file = power_up()
  limit_lines = """
    # name channel low high first last blind

    steady 1 5.1 5.15 4 end 0
    power-up\t1  0 13 1 4 2

    """

  stdout = """
        name  channel     min V      max V  blind  verdict  reason  frame
      steady        1  5.100000   5.150000      0     pass       -      -
    power-up        1  5.120000  12.800000      2     pass       -      -

    2 passed, 0 failed, 0 unknown.
    8 frames read. The file is damaged in 1 place.

    """

  expect_damaged(run_on(file, "check in limits", limit_lines), stdout)
}

test "a limit is exact, and fails at its earliest breach" with scenarios {
  file = power_up()
  limit_lines = """
    over 1 5.1 5.149999 4 end 0
    both 1 5.11 5.14 4 7 0
    all 1 0 12 0 99 0
    early 1 0 1 1 2 1
    allowed 1 0 1 1 2 2
    one 1 5.12 5.12 4 4 0

    """

  stdout = """
       name  channel     min V      max V  blind  verdict  reason  frame
       over        1  5.100000   5.150000      0     fail   above      6
       both        1  5.100000   5.150000      0     fail   below      5
        all        1  5.100000  12.800000      2     fail   above      3
      early        1         -          -      2  unknown   blind      1
    allowed        1         -          -      2  unknown   blind      1
        one        1  5.120000   5.120000      0     pass       -      -

    1 passed, 3 failed, 2 unknown.
    8 frames read. The file is damaged in 1 place.

    """

  expect_damaged(run_on(file, "check in limits", limit_lines), stdout, exit_code: 5)
}

test "a clipped sample fails only if it has settled and is beyond the limit" with scenarios {
  counts = [0, 16, -2047, 19, -2047, 35, 19, 2047, 384, -2040, 16]
  file = after_junk_byte(one_channel(0, counts, [(1, :millivolts_200, 3)]))
  limit_lines = """
    settling 1 -0.1 0.1 1 3 0
    low 1 -0.204999 1 3 5 9
    low-edge 1 -0.205 1 3 5 0
    high 1 0 0.2043 5 8 9
    high-edge 1 0 0.2044 5 8 1

    """

  stdout = """
         name  channel     min V     max V  blind  verdict        reason  frame
     settling        1  0.001600  0.001600      2  unknown         blind      1
          low        1  0.001600  0.003200      1     fail   clipped low      4
     low-edge        1  0.001600  0.003200      1  unknown         blind      4
         high        1  0.001600  0.038100      1     fail  clipped high      7
    high-edge        1  0.001600  0.038100      1  unknown         blind      7

    0 passed, 2 failed, 3 unknown.
    11 frames read. The file is damaged in 1 place.

    """

  expect_damaged(run_on(file, "check in limits", limit_lines), stdout, exit_code: 5)
}

test "billions of frames can be missing" with scenarios {
  file = after_junk_byte([
    numbered_block(114, 0, steady(:volts_2, 50, first: 0)),
    numbered_block(114, 0x7f00_0000, [plain(1792), marked(:volts_2, 0, 51), plain(52)]),
  ])

  limit_lines = """
    before 1 0 1 1 63 0
    across 1 0 1 1 end 999999999999
    after 1 0 1 136365211648 end 9
    stated 1 0 1 136365211649 end 0
    past 1 0 1 136365211649 999999999999 0
    late 1 0 1 136365211657 end 0
    absent 2 0 1 1 63 0

    """

  stdout = """
      name  channel     min V     max V  blind  verdict    reason         frame
    before        1  0.050000  0.050000      0     pass         -             -
    across        1  0.050000  0.052000      0  unknown   missing            64
     after        1  0.051000  0.052000      0  unknown  no range  136365211648
    stated        1  0.051000  0.052000      0     pass         -             -
      past        1  0.051000  0.052000      0  unknown   missing  136365211651
      late        1         -         -      0  unknown   missing  136365211657
    absent        2         -         -      0  unknown   missing             1

    2 passed, 0 failed, 5 unknown.
    67 frames read. The file is damaged in 2 places.

    """

  expect_damaged(run_on(file, "check in limits", limit_lines), stdout, exit_code: 6)
}

test "without the last block, a window to the end can't pass" with scenarios {
  var samples = List.filled_by(4 * 64, at => plain(if at % 2 == 0 { 7 } else { 50 }))
  samples[0] = plain(0)
  samples[1] = marked(:volts_2, 0, 50)
  file = after_junk_byte(blocks_of(Setup { run: 42, channels: 4, settling: 0 }, samples)[..1])
  limit_lines = """
    known 2 0 1 0 63 0
    to-end 2 0 1 0 end 99
    unstated 1 0 1 5 end 99

    """

  stdout = """
        name  channel     min V     max V  blind  verdict    reason  frame
       known        2  0.050000  0.050000      0     pass         -      -
      to-end        2  0.050000  0.050000      0  unknown   missing     64
    unstated        1         -         -      0  unknown  no range      5

    1 passed, 0 failed, 2 unknown.
    64 frames read. The file is damaged in 2 places.

    """

  expect_damaged(run_on(file, "check in limits", limit_lines), stdout, exit_code: 6)
}

test "if the last block is empty and the one before it was lost, the last frame is missing"
    with scenarios {
  file = after_junk_byte([numbered_block(65, 0, steady(:volts_2, 512))])
    + after_junk_byte([numbered_block(65, 2, [])])
  limit_lines = """
    kept 1 0 1 1 63 0
    to-end 1 0 1 1 end 99
    last 1 0 1 127 end 0

    """

  stdout = """
      name  channel     min V     max V  blind  verdict   reason  frame
      kept        1  0.512000  0.512000      0     pass        -      -
    to-end        1  0.512000  0.512000      0  unknown  missing     64
      last        1         -         -      0  unknown  missing    127

    1 passed, 0 failed, 2 unknown.
    64 frames read. The file is damaged in 2 places.

    """

  stderr = """
    readings: damage at byte 0: 1 byte skipped, no frames of this recording lost
    readings: damage at byte 118: 1 byte skipped, frames 64 to 127 lost

    """

  expect run_on(file, "check in limits", limit_lines)
    == CommandResult { exit_code: 6, stdout, stderr }
}

test "the tallies have no commas" with scenarios {
  outcome =
    run_on(bench(), "check in limits", "a 2 4 6 2 9 0\nb 2 0 1 2 9 0\nc 3 0 1 2 9 0\n".repeat(1000))
  expect outcome.exit_code == 5
  expect outcome.stdout.contains("\n1000 passed, 1000 failed, 1000 unknown.\n")
}
