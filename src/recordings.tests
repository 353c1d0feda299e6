// Helpers that make logger files for tests, with the old packer.
import ./blocks { Block, Count, Marker, Range, Sample, Setup }
import ./old_codec { OldCodec }

pub fn plain(count: Count) -> Sample { Sample { count } }

pub fn marked(range: Range, zero: Count, count: Count) -> Sample {
  Sample { count, marker: Marker { range, zero } }
}

// Splits a recording into blocks, leaving out any samples after the last whole frame.
pub fn blocks_of(setup: Setup, samples: [Sample]) -> List<Block> {
  end = samples.size - samples.size % setup.channels
  full = Int(setup.channels) * 64
  List.filled_by(end / full + 1, number => Block {
    setup,
    number: u32(number),
    samples: copy samples[number * full..min((number + 1) * full, end)],
  })
}

pub fn packed(blocks: [Block]) -> List<u8> { blocks.flat_map(block => OldCodec.pack(block)) }

// Generated lists are short, so this repeats one until it fills several blocks.
pub fn repeated(samples: [Sample], size: Size) -> List<Sample> {
  if samples.is_empty() { [] } else { List.filled_by(size, i => samples[i % samples.size]) }
}

// Packs the blocks behind one byte of junk, so the file is damaged at byte 0. Many tests were first
// cases in JSON, whose files have to be valid UTF-8, and 0xc2 only serves to make a character of
// the 0xa5 that starts a block. Any other byte would do here.
pub fn after_junk_byte(blocks: [Block]) -> List<u8> { concat([[0xc2], packed(blocks)]) }

// A block of a recording that has one channel and no settling time.
pub fn numbered_block(run: u16, number: u32, take samples: List<Sample>) -> Block {
  Block { setup: Setup { run, channels: 1, settling: 0 }, number, samples }
}

// A full block's samples: `first`, which comes before any marker, and then 63 of `count` on
// `range`.
pub fn steady(range: Range, count: Count, first: Count = 16) -> List<Sample> {
  var samples = List.filled(64, plain(count))
  samples[0] = plain(first)
  samples[1] = marked(range, 0, count)
  samples
}

// A whole recording of one channel. Each marker is a frame, a range and a zero correction.
pub fn one_channel(
  run: u16,
  counts: [Int],
  markers: [(Int, Range, Int)],
  settling: u8 = 2,
) -> List<Block> {
  var samples = counts.map(count => plain(i16(count)))
  for (frame, range, zero) in markers { samples[frame].marker = Marker { range, zero: i16(zero) } }
  blocks_of(Setup { run, channels: 1, settling }, samples)
}

// A whole recording, in which channel 1 never gets a range. Each of `ranges` is a frame and the
// range that channel 2 states there, with a zero correction of 0.
pub fn two_channels(
  run: u16,
  settling: u8,
  frames: [(Int, Int)],
  ranges: [(Int, Range)],
) -> List<Block> {
  var samples = frames.flat_map(((first, second)) => [plain(i16(first)), plain(i16(second))])
  for (frame, range) in ranges { samples[2 * frame + 1].marker = Marker { range, zero: 0 } }
  blocks_of(Setup { run, channels: 2, settling }, samples)
}
