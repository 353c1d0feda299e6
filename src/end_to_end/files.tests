// The logger files that tests of several subjects share.
import ../blocks { Setup }
import ../recordings { after_junk_byte, blocks_of, marked, one_channel, packed, plain }

// Channel 1 clips, switches range and overshoots. Channel 2 never gets a range.
pub fn healthy() -> List<u8> {
  packed(blocks_of(Setup { run: 7, channels: 2, settling: 1 }, [
    marked(:millivolts_200, 3, -900),
    plain(1),
    plain(-2),
    plain(2),
    plain(2047),
    plain(3),
    marked(:volts_2, -1, 1900),
    plain(4),
    plain(654),
    plain(5),
  ]))
}

// Frames 64 to 127 are corrupted, and the range is stated again in frame 129.
pub fn damaged() -> List<u8> {
  var samples = List.filled(132, plain(10))
  samples[0] = marked(:volts_20, 0, 10)
  samples[128] = plain(2000)
  samples[129] = marked(:volts_2, 0, 1500)
  var file = packed(blocks_of(Setup { run: 7, channels: 1, settling: 1 }, samples))
  file[150] ^= 1
  file
}

pub const damage_message =
  "readings: damage at byte 117: 112 bytes skipped, frames 64 to 127 lost\n"

// README.md's recording.
pub fn bench() -> List<u8> {
  var samples = [
    410, 505, 395, 499, 402, 498, 1250, 501, 2047, 497, 1900, 500, 720, 502, 480, 504, 655, 499,
    512, 503,
  ].map(count => plain(i16(count)))
  samples[0] = marked(:millivolts_200, 3, 410)
  samples[1] = marked(:volts_20, -2, 505)
  samples[10] = marked(:volts_2, -1, 1900)
  samples[15] = marked(:volts_20, 1, 504)
  packed(blocks_of(Setup { run: 7, channels: 2, settling: 2 }, samples))
}

// A rail that overshoots to 12.8 V in frame 3, and is near 5.1 V from then on.
pub fn power_up() -> List<u8> {
  after_junk_byte(one_channel(21, [0, 1792, 1536, 1282, 514, 512, 517, 515], [(1, :volts_20, 2)]))
}

// A rail that has settled near 0.513 V in frames 3 to 5.
pub fn short_rail() -> List<u8> {
  after_junk_byte(one_channel(18, [16, 1904, 1312, 512, 514, 513], [(1, :volts_2, 0)]))
}

// A rail that rings for two frames longer than its file's settling time.
pub fn ringing() -> List<u8> {
  after_junk_byte(
    one_channel(21, [16, 1904, 1312, 768, 512, 514, 513, 512], [(1, :volts_2, 0)], settling: 1)
  )
}
