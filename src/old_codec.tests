// These tests call the real C code, in its sandbox.
import ./blocks { Marker, Sample, Setup }

const pair = Setup { run: 7, channels: 2, settling: 3 }

test "a block comes back from C as it went in" {
  marker = Marker { range: :volts_200, zero: -2047 }
  samples: List<Sample> = [Sample { count: 2047, marker }, Sample { count: -1 }]
  block = Block { setup: pair, number: u32.max_value(), samples }
  packed = OldCodec.pack(block)
  expect packed.size == 24

  var unpacker = Unpacker.open(concat(["abc", packed]))
  expect unpacker.next_block() == Located { start: 3, end: 27, block }
  expect unpacker.next_block() is none
}

test "an empty file has no blocks" {
  var unpacker = Unpacker.open([])
  expect unpacker.next_block() is none
}

test "the packer refuses part of a frame, or too many frames" {
  samples = List.filled(each(1, 130, 5000), Sample { count: 0 })
  expect OldCodec.pack(Block { setup: pair, number: 0, samples }) fails glue.LibraryError { .. }
}
