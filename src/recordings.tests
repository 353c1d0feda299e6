// Helpers that make logger files for tests, with the old packer.
import ./blocks { Block, Count, Marker, Range, Sample, Setup }
import ./old_codec { OldCodec }

pub fn plain(count: Count) -> Sample { Sample { count } }

pub fn marked(range: Range, zero: Count, count: Count) -> Sample {
  Sample { count, marker: Marker { range, zero } }
}

// Splits a recording into blocks, leaving out any samples after the last whole frame.
pub fn blocks_of(setup: Setup, samples: [Sample]) -> List<Block> {
  end = samples.size - samples.size % setup.channels
  full = Int(setup.channels) * 64
  List.filled_by(end / full + 1, number => Block {
    setup,
    number: u32(number),
    samples: copy samples[number * full..min((number + 1) * full, end)],
  })
}

pub fn packed(blocks: [Block]) -> List<u8> { blocks.flat_map(block => OldCodec.pack(block)) }

// Generated lists are short, so this repeats one until it fills several blocks.
pub fn repeated(samples: [Sample], size: Size) -> List<Sample> {
  if samples.is_empty() { [] } else { List.filled_by(size, i => samples[i % samples.size]) }
}
