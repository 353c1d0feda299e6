// The new unpacker, which finds the sound blocks in a file (FORMAT.md).
must not panic

import crc
import ./blocks { Block, ChannelCount, Count, Located, Marker, Range, Sample, Setup }

const sync = 0xa55a
const header_size = 12
const checksum_size = 4
const marker_escape = 0x800
const marker_words = 3
const max_words = blocks.max_channels * blocks.frames_per_block * (marker_words + 1)

type Word = Int where 0 <= it < 4096
type WordCount = Int where 0 <= it <= max_words

// Returns the first sound block that starts at or after `from`.
pub fn next_block(file: [u8], from: Size) -> Located? {
  claim never panics
  claim terminates
  claim if result is some(found) { from <= found.start < found.end <= file.size }
  claim if result is some(found) { found.block.has_whole_frames() }

  // Bytes that fail their checksum are never taken for a block.
  claim if result is some(found) { has_checksum(file[found.start..found.end]) }

  claim if result is some(found) { has_header(file[found.start..], found.block) }

  // However long the damage is, the search tries every byte of it.
  claim every start in from..(result?.start else file.size) { not starts_block(file, start) }

  for start in from..file.size {
    invariant every earlier in from..start { not starts_block(file, earlier) }

    if block_size(file[start..]) is some(size) {
      end = start + size
      if read_block(file[start..end]) is some(block) { return Located { start, end, block } }
    }
  }

  none
}

spec fn starts_block(file: [u8], start: Size) -> Bool {
  start < file.size
    and block_size(file[start..]) is some(size)
    and read_block(file[start..start + size]) is not none
}

spec fn has_header(bytes: [u8], block: Block) -> Bool {
  bytes.be16(0) == 0xa55a
    and bytes.be16(2) == block.setup.run
    and bytes.get(4) == block.setup.channels
    and bytes.get(5) == block.setup.settling
    and bytes.be32(6) == block.number
}

spec fn has_checksum(block: [u8]) -> Bool {
  block.size >= 4 and block.be32(block.size - 4) == crc.crc32(0, block[..block.size - 4])
}

// Returns the size of the block that `bytes` begins with, if it's all there and passes its
// checksum.
fn block_size(bytes: [u8]) -> Size? {
  claim if result is some(size) { size <= bytes.size and has_checksum(bytes[..size]) }

  if bytes.be16(0) != sync { return none }
  checked_size = header_size + packed_size(try word_count(bytes))
  checksum = try bytes.be32(checked_size)
  if checksum != crc.crc32(0, bytes[..checked_size]) { return none }
  checked_size + checksum_size
}

fn word_count(block: [u8]) -> WordCount? { WordCount.of(try block.be16(10)) }

fn packed_size(words: WordCount) -> Size { (words * 3 + 1) / 2 }

fn read_block(bytes: [u8]) -> Block? {
  setup = Setup {
    run: try bytes.be16(2),
    channels: try ChannelCount.of(try bytes.get(4)),
    settling: try bytes.get(5),
  }

  number = try bytes.be32(6)
  words = try word_count(bytes)
  samples = try read_samples(try bytes.slice(header_size, header_size + packed_size(words)), words)
  if samples.size % setup.channels != 0 { return none }
  if samples.size / setup.channels > blocks.frames_per_block { return none }
  Block { setup, number, samples }
}

fn read_samples(packed: [u8], words: WordCount) -> List<Sample>? {
  require packed.size == packed_size(words)

  // The packer pads with zeros, so it couldn't restore anything else.
  if words % 2 == 1 and packed[packed.size - 1] & 0x0f != 0 { return none }

  var samples = List<Sample>(), index = 0
  samples.reserve(words)
  while index < words {
    var marker: Marker? = none
    if word_at(packed, index) == marker_escape {
      if index + marker_words >= words { return none }
      range = try Range.all.get(word_at(packed, index + 1))
      marker = Marker { range, zero: try to_count(word_at(packed, index + 2)) }
      index += marker_words
    }

    samples.push(Sample { count: try to_count(word_at(packed, index)), marker })
    index += 1
  }

  samples
}

fn word_at(packed: [u8], index: WordCount) -> Word {
  require index * 3 / 2 + 2 <= packed.size

  pair = Int(packed.load_be16(index * 3 / 2))
  if index % 2 == 0 { pair >> 4 } else { pair & 0xfff }
}

// Returns none for the marker's escape, which isn't a count.
fn to_count(word: Word) -> Count? {
  claim (result is none) == (word == marker_escape)
  claim if result is some(count) { Int(count).floor_mod(4096) == word }

  Count.of(if word < 2048 { word } else { word - 4096 })
}
