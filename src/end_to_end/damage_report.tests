// The lines of damage on standard error, and the sound blocks that they count.
import server/scenarios { CommandResult }
import ../blocks { Setup }
import ../main { run_on }
import ../recordings { after_junk_byte, blocks_of, marked, numbered_block, packed, plain, steady }

test "every place of damage is reported, in order" with scenarios {
  original = blocks_of(Setup { run: 7, channels: 1, settling: 0 }, List.filled(300, plain(1)))
  file = concat(["ab", packed(original[..1]), packed(original[2..4]), "xyz"])
  stderr = """
    readings: damage at byte 0: 2 bytes skipped, no frames of this recording lost
    readings: damage at byte 114: 0 bytes skipped, frames 64 to 127 lost
    readings: damage at byte 338: 3 bytes skipped, any frames from 256 on lost

    """

  outcome = run_on(file, "peaks in")
  expect outcome.exit_code == 1 and outcome.stderr == stderr
  expect outcome.stdout.ends_with("\n192 frames read. The file is damaged in 3 places.\n")
}

test "the damage report says how many sound blocks an early one cost" with scenarios {
  samples =
    List.filled_by(453, at => if at % 64 == 0 { marked(:volts_2, 0, 500) } else { plain(500) })
  original = blocks_of(Setup { run: 1, channels: 1, settling: 0 }, samples)
  file = packed([0, 5, 1, 2, 3, 4, 6, 7].map(number => original[number]))
  stdout = """
    channel     min V  range  frame     max V  range  frame  measured  clipped low  clipped high  unsettled  no range
          1  0.500000     2V      0  0.500000     2V      0       197            0             0          0         0

    197 frames read. The file is damaged in 2 places.

    """

  stderr = """
    readings: damage at byte 117: 0 bytes skipped, frames 64 to 319 lost
    readings: damage at byte 234: 468 bytes skipped, 4 sound blocks not read

    """

  expect run_on(file, "peaks in") == CommandResult { exit_code: 1, stdout, stderr }
}

test "sound blocks after the recording's end are counted, with junk between them" with scenarios {
  file = [
    numbered_block(884, 2, [plain(16), marked(:volts_2, 0, 514), plain(513)]),
    numbered_block(884, 0, steady(:volts_2, 512)),
    numbered_block(884, 1, steady(:volts_2, 512)),
  ].flat_map(block => after_junk_byte([block]))

  stdout = """
    channel     min V  range  frame     max V  range  frame  measured  clipped low  clipped high  unsettled  no range
          1  0.513000     2V    130  0.514000     2V    129         2            0             0          0         1

    3 frames read. The file is damaged in 2 places.

    """

  stderr = """
    readings: damage at byte 0: 1 byte skipped, frames 0 to 127 lost
    readings: damage at byte 26: 236 bytes skipped, 2 sound blocks not read

    """

  expect run_on(file, "peaks in") == CommandResult { exit_code: 1, stdout, stderr }
}

test "another run's block is counted, and the lost frames follow" with scenarios {
  other = numbered_block(64, 0, [plain(16), marked(:volts_2, 0, 1904), plain(1312)])
  file = after_junk_byte([numbered_block(65, 0, steady(:volts_2, 512))]) + after_junk_byte([other])
  stdout = """
    channel     min V  range  frame     max V  range  frame  measured  clipped low  clipped high  unsettled  no range
          1  0.512000     2V      1  0.512000     2V      1        63            0             0          0         1

    64 frames read. The file is damaged in 2 places.

    """

  stderr = """
    readings: damage at byte 0: 1 byte skipped, no frames of this recording lost
    readings: damage at byte 118: 26 bytes skipped, 1 sound block not read, any frames from 64 on lost

    """

  expect run_on(file, "peaks in") == CommandResult { exit_code: 1, stdout, stderr }
}

test "the number of sound blocks has commas" with scenarios {
  empty = packed([numbered_block(1, 0, [])])
  expect run_on(List.filled(1201, empty).join([]), "peaks in").stderr
    == "readings: damage at byte 16: 19,200 bytes skipped, 1,200 sound blocks not read\n"
}

type BlockNumber = u32 where it <= 4
type Piece = full(BlockNumber) | short(BlockNumber) | foreign(BlockNumber) | corrupt | junk

fn bytes_of(piece: Piece) -> List<u8> {
  match piece {
    :full(number) => packed([numbered_block(1, number, steady(:volts_200, 50, first: 50))])
    :short(number) => packed([numbered_block(1, number, [plain(1)])])
    :foreign(number) => packed([numbered_block(2, number, steady(:volts_200, 50, first: 50))])
    :corrupt => concat([bytes_of(:full(0))[..116], "?"])
    :junk => concat(["junk"])
  }
}

// This goes by the bytes that each line names, so it needn't know which blocks are read.
test "each line of damage counts the sound blocks in its bytes, however they're arranged" (
  pieces: [Piece; 8],
) with scenarios {
  var file = List<u8>(), block_starts = List<Int>()
  for piece in pieces {
    if piece is not :corrupt | :junk { block_starts.push(file.size) }
    file.extend(bytes_of(piece))
  }

  for line in run_on(file, "peaks in").stderr.lines() {
    numbers = line.replace(",", "").replace(":", "").words().filter_map(word => word.to_int())
    (start, end) = (numbers[0], numbers[0] + numbers[1])
    skipped = block_starts.count(at => start <= at < end)
    if skipped == 0 {
      expect not line.contains("sound")
    } else {
      expect line.contains("skipped, {skipped.with_noun("sound block")} not read")
      expect not line.contains("no frames")
    }
  }
}
