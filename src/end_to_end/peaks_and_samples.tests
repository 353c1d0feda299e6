// What `peaks` and `samples` make of ranges, clipping and switches.
import server/scenarios { CommandResult }
import ../blocks { Range, Setup }
import ../main { expect_damaged, run_on }
import ../recordings { after_junk_byte, blocks_of, marked, one_channel, packed, plain }
import ./files { healthy }

test "the table leaves out clipped and unsettled samples" with scenarios {
  stdout = """
    channel      min V  range  frame     max V  range  frame  measured  clipped low  clipped high  unsettled  no range
          1  -0.000500  200mV      1  0.655000     2V      4         2            0             1          2         0
          2          -      -      -         -      -      -         0            0             0          0         5

    5 frames read. The file is healthy.

    """

  expect run_on(healthy(), "peaks in") == CommandResult { stdout }
}

test "of equal peaks on different ranges, the earliest is shown" with scenarios {
  counts = [16, 1600, 1601, 1600, 16, 100, 50, 1]
  markers: List<(Int, Range, Int)> = [(1, :millivolts_20, 0), (4, :volts_2, 0), (7, :volts_200, 0)]
  input = after_junk_byte(one_channel(7, counts, markers, settling: 0))
  stdout = """
    channel     min V  range  frame     max V  range  frame  measured  clipped low  clipped high  unsettled  no range
          1  0.016000   20mV      1  0.100000     2V      5         7            0             0          0         1

    8 frames read. The file is damaged in 1 place.

    """

  stderr = "readings: damage at byte 0: 1 byte skipped, no frames of this recording lost\n"
  expect run_on([], "peaks -", input: input) == CommandResult { exit_code: 1, stdout, stderr }
}

test "every sample is listed, and only a measured one has volts" with scenarios {
  stdout = """
    frame,channel,count,status,volts,range
    0,1,-900,unsettled,,
    0,2,1,no range,,
    1,1,-2,measured,-0.000500,200mV
    1,2,2,no range,,
    2,1,2047,clipped high,,
    2,2,3,no range,,
    3,1,1900,unsettled,,
    3,2,4,no range,,
    4,1,654,measured,0.655000,2V
    4,2,5,no range,,

    """

  expect run_on(healthy(), "samples in") == CommandResult { stdout }
}

test "a channel has no range until its first marker, which isn't damage" with scenarios {
  original = blocks_of(Setup { run: 6, channels: 2, settling: 0 }, [
    plain(5),
    plain(7),
    plain(5),
    marked(:volts_2, 0, 7),
    plain(6),
    plain(3),
  ])

  stdout = """
    frame,channel,count,status,volts,range
    0,1,5,no range,,
    0,2,7,no range,,
    1,1,5,no range,,
    1,2,7,measured,0.007000,2V
    2,1,6,no range,,
    2,2,3,measured,0.003000,2V

    """

  expect_damaged(run_on(after_junk_byte(original), "samples in"), stdout)
  expect run_on(packed(original), "samples in") == CommandResult { stdout }
}
