// These tests run the real main on a simulated machine.
import server/scenarios { CommandResult, run_command, write_file }
import ./blocks { Block, Count, Marker, Range, Sample, Setup }
import ./end_to_end/files { bench, damage_message, damaged, healthy, power_up, ringing, short_rail }
import ./old_codec { OldCodec }
import ./recordings {
  after_junk_byte, blocks_of, marked, numbered_block, one_channel, packed, plain, steady,
  two_channels,
}

// Runs a command on a machine that has `file` under the name in, and `limit_lines` under limits.
pub fn run_on(file: [u8], arguments: Str, limit_lines: Str = "") -> CommandResult {
  var outcome = CommandResult {}
  scenarios.run(main, autostart: false, () => {
    write_file("in", file)
    write_file("limits", limit_lines)
    outcome = run_command(arguments)
  })

  outcome
}

test "if the old code disagrees, nothing is printed" with scenarios {
  file = healthy()
  OldCodec.next_block.answer_next(none)
  stderr = "readings: the old unpacker disagrees about the next block from byte 0\n"
  expect run_on(file, each("peaks in", "samples in", "repack in"))
    == CommandResult { exit_code: 4, stderr }
}

test "a missing file exits with 2" with scenarios {
  expect run_on([], "peaks x")
    == CommandResult { exit_code: 2, stderr: "readings: \"x\": no such file or folder\n" }
}

test "if a block repacks differently, nothing is printed" with scenarios {
  file = healthy()
  OldCodec.pack.answer_next(copy file[1..])
  stderr = "readings: the old packer doesn't restore the block at byte 0\n"
  expect run_on(file, each("peaks in", "samples in", "repack in"))
    == CommandResult { exit_code: 4, stderr }
}

// Expects a run that reported damage, and printed `stdout` all the same.
pub fn expect_damaged(outcome: CommandResult, stdout: Str, exit_code: Int = 1) {
  expect outcome.exit_code == exit_code and outcome.stderr.contains("damage")
  expect outcome.stdout == stdout
}

test "a healthy file that's within its limits exits with 0" with scenarios {
  stdout = """
    name  channel     min V     max V  blind  verdict  reason  frame
    rail        2  4.980000  5.040000      0     pass       -      -

    1 passed, 0 failed, 0 unknown.
    10 frames read. The file is healthy.

    """

  expect run_on(bench(), "check in limits", "rail 2 4.9 5.1 2 end 0\n") == CommandResult { stdout }
}

test "the tallies have no commas" with scenarios {
  outcome =
    run_on(bench(), "check in limits", "a 2 4 6 2 9 0\nb 2 0 1 2 9 0\nc 3 0 1 2 9 0\n".repeat(1000))
  expect outcome.exit_code == 5
  expect outcome.stdout.contains("\n1000 passed, 1000 failed, 1000 unknown.\n")
}

test "limits are refused before the recording is read" with scenarios {
  (limit_lines, name, message) = each(
    ("# rails\n\nbad 1 0 1 5 4 0\n", "limits", "line 3 of the limits file: FIRST is above LAST"),
    ("# rails\n", "limits", "the limits file has no limits"),
    ("", "x", "\"x\": no such file or folder"),
  )

  expect run_on(damaged(), "check {each("in", "absent")} {name}", limit_lines)
    == CommandResult { exit_code: 2, stderr: "readings: {message}\n" }
}

test "there's no verdict if the recording can't be read, or the old code disagrees" with scenarios {
  file = bench()
  expect run_on(file, "check x limits", "a 1 0 1 0 1 0")
    == CommandResult { exit_code: 2, stderr: "readings: \"x\": no such file or folder\n" }

  OldCodec.next_block.answer_next(none)
  stderr = "readings: the old unpacker disagrees about the next block from byte 0\n"
  expect run_on(file, "check in limits", "a 1 0 1 0 1 0") == CommandResult { exit_code: 4, stderr }
}

test "a window can leave out power-up, and damage alone exits with 1" with scenarios {
  file = power_up()
  limit_lines = """
    # name channel low high first last blind

    steady 1 5.1 5.15 4 end 0
    power-up\t1  0 13 1 4 2

    """

  stdout = """
        name  channel     min V      max V  blind  verdict  reason  frame
      steady        1  5.100000   5.150000      0     pass       -      -
    power-up        1  5.120000  12.800000      2     pass       -      -

    2 passed, 0 failed, 0 unknown.
    8 frames read. The file is damaged in 1 place.

    """

  expect_damaged(run_on(file, "check in limits", limit_lines), stdout)
}

test "a limit is exact, and fails at its earliest breach" with scenarios {
  file = power_up()
  limit_lines = """
    over 1 5.1 5.149999 4 end 0
    both 1 5.11 5.14 4 7 0
    all 1 0 12 0 99 0
    early 1 0 1 1 2 1
    allowed 1 0 1 1 2 2
    one 1 5.12 5.12 4 4 0

    """

  stdout = """
       name  channel     min V      max V  blind  verdict  reason  frame
       over        1  5.100000   5.150000      0     fail   above      6
       both        1  5.100000   5.150000      0     fail   below      5
        all        1  5.100000  12.800000      2     fail   above      3
      early        1         -          -      2  unknown   blind      1
    allowed        1         -          -      2  unknown   blind      1
        one        1  5.120000   5.120000      0     pass       -      -

    1 passed, 3 failed, 2 unknown.
    8 frames read. The file is damaged in 1 place.

    """

  expect_damaged(run_on(file, "check in limits", limit_lines), stdout, exit_code: 5)
}

test "BLIND allows a range switch, counting only the window's frames" with scenarios {
  counts = [0, 256, 256, 258, -2047, 256, 1792, 1280, 32, 33, 34, 37, 36]
  file = after_junk_byte(one_channel(7, counts, [
    (1, :millivolts_200, 0),
    (6, :volts_2, 0),
    (11, :volts_2, 2),
  ]))
  limit_lines = """
    strict 1 -1 1 3 end 0
    allow-1 1 -1 1 3 end 1
    allow-2 1 -1 1 3 end 2
    part 1 -1 1 7 end 1
    restated 1 0.032 0.035 8 end 0

    """

  stdout = """
        name  channel     min V     max V  blind  verdict  reason  frame
      strict        1  0.025600  0.035000      2  unknown   blind      4
     allow-1        1  0.025600  0.035000      2  unknown   blind      4
     allow-2        1  0.025600  0.035000      2  unknown   blind      4
        part        1  0.032000  0.035000      1     pass       -      -
    restated        1  0.032000  0.035000      0     pass       -      -

    2 passed, 0 failed, 3 unknown.
    13 frames read. The file is damaged in 1 place.

    """

  expect_damaged(run_on(file, "check in limits", limit_lines), stdout, exit_code: 6)
}

test "a clipped sample fails only if it has settled and is beyond the limit" with scenarios {
  counts = [0, 16, -2047, 19, -2047, 35, 19, 2047, 384, -2040, 16]
  file = after_junk_byte(one_channel(0, counts, [(1, :millivolts_200, 3)]))
  limit_lines = """
    settling 1 -0.1 0.1 1 3 0
    low 1 -0.204999 1 3 5 9
    low-edge 1 -0.205 1 3 5 0
    high 1 0 0.2043 5 8 9
    high-edge 1 0 0.2044 5 8 1

    """

  stdout = """
         name  channel     min V     max V  blind  verdict        reason  frame
     settling        1  0.001600  0.001600      2  unknown         blind      1
          low        1  0.001600  0.003200      1     fail   clipped low      4
     low-edge        1  0.001600  0.003200      1  unknown         blind      4
         high        1  0.001600  0.038100      1     fail  clipped high      7
    high-edge        1  0.001600  0.038100      1  unknown         blind      7

    0 passed, 2 failed, 3 unknown.
    11 frames read. The file is damaged in 1 place.

    """

  expect_damaged(run_on(file, "check in limits", limit_lines), stdout, exit_code: 5)
}

test "BLIND doesn't excuse a channel that keeps clipping on one range" with scenarios {
  var samples = List.filled_by(1001, frame => plain(if frame % 4 == 0 { 400 } else { 2047 }))
  samples[0] = marked(:millivolts_200, 0, 400)
  file = packed(blocks_of(Setup { run: 1, channels: 1, settling: 0 }, samples))
  stdout = """
     name  channel     min V     max V  blind  verdict  reason  frame
    shunt        1  0.040000  0.040000      3  unknown   blind      1

    0 passed, 0 failed, 1 unknown.
    1,001 frames read. The file is healthy.

    """

  expect run_on(file, "check in limits", "shunt 1 0 0.3 0 end 3\n")
    == CommandResult { exit_code: 6, stdout }
}

test "a settled clip is allowed only just before a switch that's in the window" with scenarios {
  frames = [
    (17, 256),
    (16, 257),
    (194, -2047),
    (16, 258),
    (195, -2047),
    (195, 32),
    (195, 33),
    (195, -2047),
    (17, 34),
    (16, 35),
  ]

  file = after_junk_byte(two_channels(5, 0, frames, [
    (0, :millivolts_200),
    (5, :volts_2),
    (8, :volts_2),
  ]))
  limit_lines = """
    no-switch 2 -1 1 0 3 9
    switch 2 -1 1 3 6 1
    cut-off 2 -1 1 3 4 9
    restated 2 -9 1 6 end 9

    """

  stdout = """
         name  channel     min V     max V  blind  verdict  reason  frame
    no-switch        2  0.025600  0.025800      1  unknown   blind      2
       switch        2  0.025800  0.033000      1     pass       -      -
      cut-off        2  0.025800  0.025800      1  unknown   blind      4
     restated        2  0.033000  0.035000      1  unknown   blind      7

    1 passed, 0 failed, 3 unknown.
    10 frames read. The file is damaged in 1 place.

    """

  expect_damaged(run_on(file, "check in limits", limit_lines), stdout, exit_code: 6)
}

// Channel 2 clips before it switches up, and again one frame after it switches back down.
fn up_and_down() -> List<u8> {
  frames = [
    (194, 256),
    (17, 257),
    (194, -2047),
    (194, -2047),
    (195, 32),
    (194, 33),
    (195, 64),
    (195, -2047),
    (16, 258),
    (16, 259),
  ]

  after_junk_byte(two_channels(3, 1, frames, [
    (0, :millivolts_200),
    (4, :volts_2),
    (6, :millivolts_200),
  ]))
}

test "a switch excuses the clips before it, and not a settled one after it" with scenarios {
  limit_lines = """
    up 2 -1 1 1 5 3
    down 2 -1 1 5 end 9
    narrow 2 -0.2 1 5 end 9
    settling 2 -1 1 5 6 1

    """

  stdout = """
        name  channel     min V     max V  blind  verdict       reason  frame
          up        2  0.025700  0.033000      3     pass            -      -
        down        2  0.025800  0.033000      2  unknown        blind      6
      narrow        2  0.025800  0.033000      2     fail  clipped low      7
    settling        2  0.033000  0.033000      1     pass            -      -

    2 passed, 1 failed, 1 unknown.
    10 frames read. The file is damaged in 1 place.

    """

  expect_damaged(run_on(up_and_down(), "check in limits", limit_lines), stdout, exit_code: 5)
}

test "a clip that's within a longer settling time needs no switch after it" with scenarios {
  stdout = """
    name  channel     min V     max V  blind  verdict  reason  frame
    down        2  0.025800  0.025900      2     pass       -      -

    1 passed, 0 failed, 0 unknown.
    10 frames read. The file is damaged in 1 place.

    """

  outcome = run_on(up_and_down(), "check --settling 2 in limits", "down 2 -0.2 1 6 end 2\n")
  expect_damaged(outcome, stdout)
}

test "billions of frames can be missing" with scenarios {
  file = after_junk_byte([
    numbered_block(114, 0, steady(:volts_2, 50, first: 0)),
    numbered_block(114, 0x7f00_0000, [plain(1792), marked(:volts_2, 0, 51), plain(52)]),
  ])

  limit_lines = """
    before 1 0 1 1 63 0
    across 1 0 1 1 end 999999999999
    after 1 0 1 136365211648 end 9
    stated 1 0 1 136365211649 end 0
    past 1 0 1 136365211649 999999999999 0
    late 1 0 1 136365211657 end 0
    absent 2 0 1 1 63 0

    """

  stdout = """
      name  channel     min V     max V  blind  verdict    reason         frame
    before        1  0.050000  0.050000      0     pass         -             -
    across        1  0.050000  0.052000      0  unknown   missing            64
     after        1  0.051000  0.052000      0  unknown  no range  136365211648
    stated        1  0.051000  0.052000      0     pass         -             -
      past        1  0.051000  0.052000      0  unknown   missing  136365211651
      late        1         -         -      0  unknown   missing  136365211657
    absent        2         -         -      0  unknown   missing             1

    2 passed, 0 failed, 5 unknown.
    67 frames read. The file is damaged in 2 places.

    """

  expect_damaged(run_on(file, "check in limits", limit_lines), stdout, exit_code: 6)
}

test "without the last block, a window to the end can't pass" with scenarios {
  var samples = List.filled_by(4 * 64, at => plain(if at % 2 == 0 { 7 } else { 50 }))
  samples[0] = plain(0)
  samples[1] = marked(:volts_2, 0, 50)
  file = after_junk_byte(blocks_of(Setup { run: 42, channels: 4, settling: 0 }, samples)[..1])
  limit_lines = """
    known 2 0 1 0 63 0
    to-end 2 0 1 0 end 99
    unstated 1 0 1 5 end 99

    """

  stdout = """
        name  channel     min V     max V  blind  verdict    reason  frame
       known        2  0.050000  0.050000      0     pass         -      -
      to-end        2  0.050000  0.050000      0  unknown   missing     64
    unstated        1         -         -      0  unknown  no range      5

    1 passed, 0 failed, 2 unknown.
    64 frames read. The file is damaged in 2 places.

    """

  expect_damaged(run_on(file, "check in limits", limit_lines), stdout, exit_code: 6)
}

test "LOW above HIGH is refused" with scenarios {
  outcome =
    run_on(power_up(), "check in limits", "# rails\ngood 1 0 13 4 end 0\nbad 1 5.2 5.1 4 end 0\n")
  expect outcome.exit_code == 2 and outcome.stdout == "" and outcome.stderr.contains("line 3")
}

test "a CR in a comment can't hide the limit after it" with scenarios {
  limit_lines = "rail 2 4.9 5.1 2 end 0\n# shunt\rshunt 1 0 0.15 2 6 3\n"
  stderr =
    "readings: line 2 of the limits file: a comment may only have a CR at the end of its line\n"
  expect run_on(bench(), "check in limits", limit_lines) == CommandResult { exit_code: 2, stderr }
}

test "a comment with a lone CR is refused, whatever the recording" with scenarios {
  outcome = run_on(
    short_rail(),
    "check in limits",
    "rail 1 0.5 0.52 3 end 0\n# tight\rtight 1 0.5 0.513 3 end 0\n",
  )
  expect outcome.exit_code == 2 and outcome.stdout == "" and outcome.stderr.contains("line 2")
}

test "a comment may have a CR before its LF, or as the file's last byte" with scenarios {
  stdout = """
    name  channel     min V     max V  blind  verdict  reason  frame
    rail        1  0.512000  0.514000      0     pass       -      -

    1 passed, 0 failed, 0 unknown.
    6 frames read. The file is damaged in 1 place.

    """

  expect_damaged(
    run_on(short_rail(), "check in limits", "# first\r\nrail 1 0.5 0.52 3 end 0\r\n# last\r"),
    stdout,
  )
}

test "a longer settling time keeps ringing out of the peaks" with scenarios {
  stdout = """
    channel     min V  range  frame     max V  range  frame  measured  clipped low  clipped high  unsettled  no range
          1  0.513000     2V      9  0.513000     2V      9         1            0             1          8         0
          2  4.980000    20V      8  5.040000    20V      6         6            0             0          4         0

    10 frames read. The file is healthy.

    """

  arguments = each("peaks --settling 4 in", "peaks in --settling 4", "peaks in --settling=4")
  expect run_on(bench(), arguments) == CommandResult { stdout }
}

test "the option never shortens the file's own settling time" with scenarios {
  (command, limit_lines) = (each("peaks in", "samples in", "check in limits"), "a 1 0 1 0 end 9")
  expect run_on(bench(), "{command} --settling {each(0, 1, 2)}", limit_lines)
    == run_on(bench(), command, limit_lines)
}

test "a shorter settling time gives no message" with scenarios {
  stdout = """
    channel     min V  range  frame     max V  range  frame  measured  clipped low  clipped high  unsettled  no range
          1  0.512000     2V      3  0.514000     2V      4         3            0             0          2         1

    6 frames read. The file is damaged in 1 place.

    """

  stderr = "readings: damage at byte 0: 1 byte skipped, no frames of this recording lost\n"
  expect run_on(short_rail(), "peaks --settling 0 in")
    == CommandResult { exit_code: 1, stdout, stderr }
}

test "a clipped sample among the first N fails no limit, and the next one does" with scenarios {
  (settling, exit_code) = each((5, 6), (4, 5))
  outcome = run_on(bench(), "check in --settling {settling} limits", "shunt 1 0 0.15 2 6 3")
  expect outcome.exit_code == exit_code
}

// Whether or not the files are there, the only complaint is about the option.
fn expect_option_refused(arguments: Str) {
  outcome = run_on(damaged(), arguments, "malformed")
  expect outcome.exit_code == 2 and outcome.stdout == ""
  expect outcome.stderr.lines().size == 1 and outcome.stderr.contains("--settling")
}

test "a missing or bad N is refused before any file is read" with scenarios {
  (command, files) = each(("peaks", "in"), ("samples", "absent"), ("check", "in limits"))
  option =
    "--settling{each("", "=", " 256", " -1", " 2.5", " x", " 0x10", " 18446744073709551620")}"
  expect_option_refused(each("{command} {option} {files}", "{command} {files} {option}"))
}

test "the option can't be given twice, which could hide a bad N or a longer one" with scenarios {
  expect_option_refused("peaks --settling {each(9, 256)} in --settling 4")
}

test "the option isn't blamed for a missing file name unless it was given" with scenarios {
  stderr = "readings: too few arguments for FILE LIMITS: expected 2 (see --help)\n"
  expect run_on(bench(), each("check in", "check -- --settling"))
    == CommandResult { exit_code: 2, stderr }
}

test "repack refuses the option" with scenarios {
  expect_option_refused(
    each("repack --settling 3 in", "repack in --settling 0", "repack in --settling")
  )
}

fn ringing_and_clipping() -> List<u8> {
  counts = [16, 1904, 1312, 2047, 384, -2040, 512, 514, 513, 512]
  after_junk_byte(one_channel(1, counts, [(1, :volts_2, 0)], settling: 1))
}

test "N counts from the marker, and isn't added to the file's time" with scenarios {
  file = ringing()
  stdout = """
    channel     min V  range  frame     max V  range  frame  measured  clipped low  clipped high  unsettled  no range
          1  0.512000     2V      4  0.514000     2V      5         4            0             0          3         1

    8 frames read. The file is damaged in 1 place.

    """

  expect_damaged(run_on(file, "peaks --settling 3 in"), stdout)
}

test "a new range starts the N samples again, and a new zero doesn't" with scenarios {
  counts = [16, 1904, 1312, 768, 514, 513, 512, 96, 80, 64, 51, 52]
  file =
    after_junk_byte(one_channel(2, counts, [(1, :volts_2, 0), (4, :volts_2, 2), (7, :volts_20, 1)]))
  stdout = """
    frame,channel,count,status,volts,range
    0,1,16,no range,,
    1,1,1904,unsettled,,
    2,1,1312,unsettled,,
    3,1,768,unsettled,,
    4,1,514,unsettled,,
    5,1,513,measured,0.511000,2V
    6,1,512,measured,0.510000,2V
    7,1,96,unsettled,,
    8,1,80,unsettled,,
    9,1,64,unsettled,,
    10,1,51,unsettled,,
    11,1,52,measured,0.510000,20V

    """

  expect_damaged(run_on(file, "samples in --settling 4"), stdout)
}

test "each channel counts its own N samples" with scenarios {
  var samples =
    [16, 1904, 17, 1312, 100, 768, 101, 512, 102, 514, 103, 513].map(count => plain(i16(count)))
  samples[1] = marked(:volts_2, 0, 1904)
  samples[4] = marked(:millivolts_200, 0, 100)
  file = after_junk_byte(blocks_of(Setup { run: 1, channels: 2, settling: 0 }, samples))
  stdout = """
    frame,channel,count,status,volts,range
    0,1,16,no range,,
    0,2,1904,unsettled,,
    1,1,17,no range,,
    1,2,1312,unsettled,,
    2,1,100,unsettled,,
    2,2,768,measured,0.768000,2V
    3,1,101,unsettled,,
    3,2,512,measured,0.512000,2V
    4,1,102,measured,0.010200,200mV
    4,2,514,measured,0.514000,2V
    5,1,103,measured,0.010300,200mV
    5,2,513,measured,0.513000,2V

    """

  expect_damaged(run_on(file, "samples --settling 2 in"), stdout)
}

test "the N samples are a spell, and BLIND isn't adjusted" with scenarios {
  limit_lines = """
    strict 1 0.5 0.52 1 end 4
    lenient 1 0.5 0.52 1 end 5
    tight 1 0.5 0.513 1 end 5

    """

  stdout = """
       name  channel     min V     max V  blind  verdict  reason  frame
     strict        1  0.512000  0.514000      5  unknown   blind      1
    lenient        1  0.512000  0.514000      5     pass       -      -
      tight        1  0.512000  0.514000      5     fail   above      7

    1 passed, 1 failed, 1 unknown.
    10 frames read. The file is damaged in 1 place.

    """

  outcome = run_on(ringing_and_clipping(), "check --settling 5 in limits", limit_lines)
  expect_damaged(outcome, stdout, exit_code: 5)
}

test "N can outlast the recording" with scenarios {
  file = ringing_and_clipping()
  stdout = """
    channel  min V  range  frame  max V  range  frame  measured  clipped low  clipped high  unsettled  no range
          1      -      -      -      -      -      -         0            0             1          8         1

    10 frames read. The file is damaged in 1 place.

    """

  expect_damaged(run_on(file, "peaks in --settling 255"), stdout)
}

test "the N samples start again after damage" with scenarios {
  setup = Setup { run: 46, channels: 1, settling: 1 }
  var first = List.filled(64, plain(512))
  first[0] = plain(16)
  first[1] = marked(:volts_2, 0, 1904)
  var last = [512, 1312, 768, 640, 514, 513].map(count => plain(i16(count)))
  last[1] = marked(:volts_2, 0, 1312)
  file = after_junk_byte([
    Block { setup, number: 0, samples: first },
    Block { setup, number: 2, samples: last },
  ])

  stdout = """
    channel     min V  range  frame     max V  range  frame  measured  clipped low  clipped high  unsettled  no range
          1  0.512000     2V      4  0.514000     2V    132        62            0             0          6         2

    70 frames read. The file is damaged in 2 places.

    """

  expect_damaged(run_on(file, "peaks --settling 3 in"), stdout)
}

test "256 is too long, and repack takes no N at all" with scenarios {
  outcome = run_on(ringing(), each("peaks --settling 256 in", "repack --settling 3 in"))
  expect outcome.exit_code == 2 and outcome.stdout == "" and outcome.stderr.contains("settling")
}
