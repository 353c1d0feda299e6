// What `--settling N` does to samples, peaks and verdicts.
import server/scenarios { CommandResult }
import ../blocks { Block, Setup }
import ../main { expect_damaged, run_on }
import ../recordings { after_junk_byte, blocks_of, marked, one_channel, plain, steady }
import ./files { bench, ringing, short_rail }

test "a longer settling time keeps ringing out of the peaks" with scenarios {
  stdout = """
    channel     min V  range  frame     max V  range  frame  measured  clipped low  clipped high  unsettled  no range
          1  0.513000     2V      9  0.513000     2V      9         1            0             1          8         0
          2  4.980000    20V      8  5.040000    20V      6         6            0             0          4         0

    10 frames read. The file is healthy.

    """

  arguments = each("peaks --settling 4 in", "peaks in --settling 4", "peaks in --settling=4")
  expect run_on(bench(), arguments) == CommandResult { stdout }
}

test "the option never shortens the file's own settling time" with scenarios {
  (command, limit_lines) = (each("peaks in", "samples in", "check in limits"), "a 1 0 1 0 end 9")
  expect run_on(bench(), "{command} --settling {each(0, 1, 2)}", limit_lines)
    == run_on(bench(), command, limit_lines)
}

test "a shorter settling time gives no message" with scenarios {
  stdout = """
    channel     min V  range  frame     max V  range  frame  measured  clipped low  clipped high  unsettled  no range
          1  0.512000     2V      3  0.514000     2V      4         3            0             0          2         1

    6 frames read. The file is damaged in 1 place.

    """

  stderr = "readings: damage at byte 0: 1 byte skipped, no frames of this recording lost\n"
  expect run_on(short_rail(), "peaks --settling 0 in")
    == CommandResult { exit_code: 1, stdout, stderr }
}

test "N counts from the marker, and isn't added to the file's time" with scenarios {
  file = ringing()
  stdout = """
    channel     min V  range  frame     max V  range  frame  measured  clipped low  clipped high  unsettled  no range
          1  0.512000     2V      4  0.514000     2V      5         4            0             0          3         1

    8 frames read. The file is damaged in 1 place.

    """

  expect_damaged(run_on(file, "peaks --settling 3 in"), stdout)
}

test "a new range starts the N samples again, and a new zero doesn't" with scenarios {
  counts = [16, 1904, 1312, 768, 514, 513, 512, 96, 80, 64, 51, 52]
  file =
    after_junk_byte(one_channel(2, counts, [(1, :volts_2, 0), (4, :volts_2, 2), (7, :volts_20, 1)]))
  stdout = """
    frame,channel,count,status,volts,range
    0,1,16,no range,,
    1,1,1904,unsettled,,
    2,1,1312,unsettled,,
    3,1,768,unsettled,,
    4,1,514,unsettled,,
    5,1,513,measured,0.511000,2V
    6,1,512,measured,0.510000,2V
    7,1,96,unsettled,,
    8,1,80,unsettled,,
    9,1,64,unsettled,,
    10,1,51,unsettled,,
    11,1,52,measured,0.510000,20V

    """

  expect_damaged(run_on(file, "samples in --settling 4"), stdout)
}

test "each channel counts its own N samples" with scenarios {
  var samples =
    [16, 1904, 17, 1312, 100, 768, 101, 512, 102, 514, 103, 513].map(count => plain(i16(count)))
  samples[1] = marked(:volts_2, 0, 1904)
  samples[4] = marked(:millivolts_200, 0, 100)
  file = after_junk_byte(blocks_of(Setup { run: 1, channels: 2, settling: 0 }, samples))
  stdout = """
    frame,channel,count,status,volts,range
    0,1,16,no range,,
    0,2,1904,unsettled,,
    1,1,17,no range,,
    1,2,1312,unsettled,,
    2,1,100,unsettled,,
    2,2,768,measured,0.768000,2V
    3,1,101,unsettled,,
    3,2,512,measured,0.512000,2V
    4,1,102,measured,0.010200,200mV
    4,2,514,measured,0.514000,2V
    5,1,103,measured,0.010300,200mV
    5,2,513,measured,0.513000,2V

    """

  expect_damaged(run_on(file, "samples --settling 2 in"), stdout)
}

test "the N samples start again after damage" with scenarios {
  setup = Setup { run: 46, channels: 1, settling: 1 }
  var first = List.filled(64, plain(512))
  first[0] = plain(16)
  first[1] = marked(:volts_2, 0, 1904)
  var last = [512, 1312, 768, 640, 514, 513].map(count => plain(i16(count)))
  last[1] = marked(:volts_2, 0, 1312)
  file = after_junk_byte([
    Block { setup, number: 0, samples: first },
    Block { setup, number: 2, samples: last },
  ])

  stdout = """
    channel     min V  range  frame     max V  range  frame  measured  clipped low  clipped high  unsettled  no range
          1  0.512000     2V      4  0.514000     2V    132        62            0             0          6         2

    70 frames read. The file is damaged in 2 places.

    """

  expect_damaged(run_on(file, "peaks --settling 3 in"), stdout)
}

test "a block with another settling time is skipped, even if N equals it" with scenarios {
  setup = Setup { run: 17, channels: 1, settling: 1 }
  slower = Setup { ..setup, settling: 3 }
  file = [
    Block { setup, number: 0, samples: steady(:volts_2, 512) },
    Block { setup: slower, number: 1, samples: copy steady(:volts_2, 1792)[..7] },
  ].flat_map(block => after_junk_byte([block]))

  stdout = """
    channel     min V  range  frame     max V  range  frame  measured  clipped low  clipped high  unsettled  no range
          1  0.512000     2V      4  0.512000     2V      4        60            0             0          3         1

    64 frames read. The file is damaged in 2 places.

    """

  stderr = """
    readings: damage at byte 0: 1 byte skipped, no frames of this recording lost
    readings: damage at byte 118: 32 bytes skipped, 1 sound block not read, any frames from 64 on lost

    """

  expect run_on(file, "peaks --settling=3 in") == CommandResult { exit_code: 1, stdout, stderr }
}

fn ringing_and_clipping() -> List<u8> {
  counts = [16, 1904, 1312, 2047, 384, -2040, 512, 514, 513, 512]
  after_junk_byte(one_channel(1, counts, [(1, :volts_2, 0)], settling: 1))
}

test "N can outlast the recording" with scenarios {
  file = ringing_and_clipping()
  stdout = """
    channel  min V  range  frame  max V  range  frame  measured  clipped low  clipped high  unsettled  no range
          1      -      -      -      -      -      -         0            0             1          8         1

    10 frames read. The file is damaged in 1 place.

    """

  expect_damaged(run_on(file, "peaks in --settling 255"), stdout)
}

test "the N samples are a spell, and BLIND isn't adjusted" with scenarios {
  limit_lines = """
    strict 1 0.5 0.52 1 end 4
    lenient 1 0.5 0.52 1 end 5
    tight 1 0.5 0.513 1 end 5

    """

  stdout = """
       name  channel     min V     max V  blind  verdict  reason  frame
     strict        1  0.512000  0.514000      5  unknown   blind      1
    lenient        1  0.512000  0.514000      5     pass       -      -
      tight        1  0.512000  0.514000      5     fail   above      7

    1 passed, 1 failed, 1 unknown.
    10 frames read. The file is damaged in 1 place.

    """

  outcome = run_on(ringing_and_clipping(), "check --settling 5 in limits", limit_lines)
  expect_damaged(outcome, stdout, exit_code: 5)
}

test "a clipped sample among the first N fails no limit, and the next one does" with scenarios {
  (settling, exit_code) = each((5, 6), (4, 5))
  outcome = run_on(bench(), "check in --settling {settling} limits", "shunt 1 0 0.15 2 6 3")
  expect outcome.exit_code == exit_code
}
