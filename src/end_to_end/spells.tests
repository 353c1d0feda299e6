// Which spells of clipped or unsettled frames a limit's BLIND allows.
import server/scenarios { CommandResult }
import ../blocks { Setup }
import ../main { expect_damaged, run_on }
import ../recordings {
  after_junk_byte, blocks_of, marked, one_channel, packed, plain, two_channels,
}

test "BLIND allows a range switch, counting only the window's frames" with scenarios {
  counts = [0, 256, 256, 258, -2047, 256, 1792, 1280, 32, 33, 34, 37, 36]
  file = after_junk_byte(one_channel(7, counts, [
    (1, :millivolts_200, 0),
    (6, :volts_2, 0),
    (11, :volts_2, 2),
  ]))
  limit_lines = """
    strict 1 -1 1 3 end 0
    allow-1 1 -1 1 3 end 1
    allow-2 1 -1 1 3 end 2
    part 1 -1 1 7 end 1
    restated 1 0.032 0.035 8 end 0

    """

  stdout = """
        name  channel     min V     max V  blind  verdict  reason  frame
      strict        1  0.025600  0.035000      2  unknown   blind      4
     allow-1        1  0.025600  0.035000      2  unknown   blind      4
     allow-2        1  0.025600  0.035000      2  unknown   blind      4
        part        1  0.032000  0.035000      1     pass       -      -
    restated        1  0.032000  0.035000      0     pass       -      -

    2 passed, 0 failed, 3 unknown.
    13 frames read. The file is damaged in 1 place.

    """

  expect_damaged(run_on(file, "check in limits", limit_lines), stdout, exit_code: 6)
}

test "BLIND doesn't excuse a channel that keeps clipping on one range" with scenarios {
  var samples = List.filled_by(1001, frame => plain(if frame % 4 == 0 { 400 } else { 2047 }))
  samples[0] = marked(:millivolts_200, 0, 400)
  file = packed(blocks_of(Setup { run: 1, channels: 1, settling: 0 }, samples))
  stdout = """
     name  channel     min V     max V  blind  verdict  reason  frame
    shunt        1  0.040000  0.040000      3  unknown   blind      1

    0 passed, 0 failed, 1 unknown.
    1,001 frames read. The file is healthy.

    """

  expect run_on(file, "check in limits", "shunt 1 0 0.3 0 end 3\n")
    == CommandResult { exit_code: 6, stdout }
}

test "a settled clip is allowed only just before a switch that's in the window" with scenarios {
  frames = [
    (17, 256),
    (16, 257),
    (194, -2047),
    (16, 258),
    (195, -2047),
    (195, 32),
    (195, 33),
    (195, -2047),
    (17, 34),
    (16, 35),
  ]

  file = after_junk_byte(two_channels(5, 0, frames, [
    (0, :millivolts_200),
    (5, :volts_2),
    (8, :volts_2),
  ]))
  limit_lines = """
    no-switch 2 -1 1 0 3 9
    switch 2 -1 1 3 6 1
    cut-off 2 -1 1 3 4 9
    restated 2 -9 1 6 end 9

    """

  stdout = """
         name  channel     min V     max V  blind  verdict  reason  frame
    no-switch        2  0.025600  0.025800      1  unknown   blind      2
       switch        2  0.025800  0.033000      1     pass       -      -
      cut-off        2  0.025800  0.025800      1  unknown   blind      4
     restated        2  0.033000  0.035000      1  unknown   blind      7

    1 passed, 0 failed, 3 unknown.
    10 frames read. The file is damaged in 1 place.

    """

  expect_damaged(run_on(file, "check in limits", limit_lines), stdout, exit_code: 6)
}

// Channel 2 clips before it switches up, and again one frame after it switches back down.
fn up_and_down() -> List<u8> {
  frames = [
    (194, 256),
    (17, 257),
    (194, -2047),
    (194, -2047),
    (195, 32),
    (194, 33),
    (195, 64),
    (195, -2047),
    (16, 258),
    (16, 259),
  ]

  after_junk_byte(two_channels(3, 1, frames, [
    (0, :millivolts_200),
    (4, :volts_2),
    (6, :millivolts_200),
  ]))
}

test "a switch excuses the clips before it, and not a settled one after it" with scenarios {
  limit_lines = """
    up 2 -1 1 1 5 3
    down 2 -1 1 5 end 9
    narrow 2 -0.2 1 5 end 9
    settling 2 -1 1 5 6 1

    """

  stdout = """
        name  channel     min V     max V  blind  verdict       reason  frame
          up        2  0.025700  0.033000      3     pass            -      -
        down        2  0.025800  0.033000      2  unknown        blind      6
      narrow        2  0.025800  0.033000      2     fail  clipped low      7
    settling        2  0.033000  0.033000      1     pass            -      -

    2 passed, 1 failed, 1 unknown.
    10 frames read. The file is damaged in 1 place.

    """

  expect_damaged(run_on(up_and_down(), "check in limits", limit_lines), stdout, exit_code: 5)
}

test "a clip that's within a longer settling time needs no switch after it" with scenarios {
  stdout = """
    name  channel     min V     max V  blind  verdict  reason  frame
    down        2  0.025800  0.025900      2     pass       -      -

    1 passed, 0 failed, 0 unknown.
    10 frames read. The file is damaged in 1 place.

    """

  outcome = run_on(up_and_down(), "check --settling 2 in limits", "down 2 -0.2 1 6 end 2\n")
  expect_damaged(outcome, stdout)
}

// Channel 4 clips in frame 63, and states the same range again after a byte of junk.
test "a range that's stated again after skipped bytes excuses the clip before them" with scenarios {
  var samples = List.filled_by(4 * 66, at => plain(if at % 4 == 3 { 512 } else { 16 }))
  samples[3] = marked(:volts_2, 0, 512)
  samples[4 * 63 + 3] = plain(2047)
  samples[4 * 64 + 3] = marked(:volts_2, 0, 513)
  samples[4 * 65 + 3] = plain(514)
  original = blocks_of(Setup { run: 2129, channels: 4, settling: 0 }, samples)
  file = original.flat_map(block => after_junk_byte([block]))
  limit_lines = """
    across 4 0 3 60 end 1
    strict 4 0 3 60 end 0
    cut-off 4 0 3 60 63 9

    """

  stdout = """
       name  channel     min V     max V  blind  verdict  reason  frame
     across        4  0.512000  0.514000      1     pass       -      -
     strict        4  0.512000  0.514000      1  unknown   blind     63
    cut-off        4  0.512000  0.512000      1  unknown   blind     63

    1 passed, 0 failed, 2 unknown.
    66 frames read. The file is damaged in 2 places.

    """

  stderr = """
    readings: damage at byte 0: 1 byte skipped, no frames of this recording lost
    readings: damage at byte 406: 1 byte skipped, no frames of this recording lost

    """

  expect run_on(file, "check in limits", limit_lines)
    == CommandResult { exit_code: 6, stdout, stderr }
}
