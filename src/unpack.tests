import ./old_codec { Unpacker }
import ./recordings { blocks_of, marked, packed, plain, repeated }

const single = Setup { run: 7, channels: 1, settling: 2 }

// Unpacks a file, and expects the old unpacker to find just the same.
fn agreed_blocks(file: [u8]) -> List<Block> {
  var old_unpacker = Unpacker.open(file), found = List<Block>(), offset: Size = 0
  loop {
    next = next_block(file, offset)
    expect next == old_unpacker.next_block()
    located = next else return found
    found.push(located.block)
    offset = located.end
  }
}

fn with_checksum(bytes: [u8]) -> List<u8> { concat([bytes, crc.crc32(0, bytes).be_bytes()]) }

// Writes a block one bit at a time, with a good checksum whatever is in it.
fn sealed(channels: u8, words: [Int], padding: u8 = 0) -> List<u8> {
  var body = List.filled((words.size * 12 + 7) / 8, u8(0))
  for bit in 0..words.size * 12 {
    if (words[bit / 12] >> (11 - bit % 12)) & 1 == 1 { body[bit / 8] |= u8(0x80) >> (bit % 8) }
  }

  if words.size % 2 == 1 { body[body.size - 1] |= padding }
  header: List<u8> = [0xa5, 0x5a, 0, 7, channels, 2, 0, 0, 0, 0]
  with_checksum(concat([header, u16(words.size).be_bytes(), body]))
}

test "the format, worked by hand" {
  expect agreed_blocks(sealed(1, [0x800, 0x002, 0xffd, 0x123, 0x801]))
    == [Block { setup: single, number: 0, samples: [marked(:volts_2, -3, 291), plain(-2047)] }]
}

test "every count is read in both halves of a pair of words" {
  ramp = List.filled_by(4095, i => plain(i16(i - 2047)))
  recording = blocks_of(single, List.filled(each(0, 1), plain(0)) + ramp)
  expect agreed_blocks(packed(recording)) == recording
}

test "the largest block is read" {
  setup = Setup { run: 65535, channels: 16, settling: 255 }
  recording = blocks_of(setup, List.filled(1024, marked(:volts_200, -2047, 2047)))
  expect agreed_blocks(packed(recording)) == recording
}

test "unpacking undoes the old packer" (setup: Setup, samples: List<Sample>, size: u8) {
  recording = blocks_of(setup, repeated(samples, Int(size) * 5))
  expect agreed_blocks(packed(recording)) == recording
}

test "every bit of a block's number is read" {
  block = Block { setup: single, number: u32(1) << each(0..32), samples: [plain(1)] }
  expect agreed_blocks(packed([block])) == [block]
}

test "a block is found after a long stretch of damage" {
  recording = blocks_of(single, [plain(1)])
  noise = List.filled(100_000, u8(each(0x00, 0xa5, 0xff)))
  expect agreed_blocks(noise + packed(recording)) == recording
}

test "a good checksum doesn't excuse a block that breaks the format" {
  file = each(
    sealed(0, []),
    sealed(17, []),
    sealed(2, [1, 2, 3]),
    sealed(1, List.filled(65, 1)),
    sealed(16, List.filled(4096, 1)),
    sealed(16, List.filled(4112, 1)),
    sealed(1, [1], padding: 1),
    sealed(1, [0x800, 5, 0, 1]),
    sealed(1, [0x800, 0, 0x800, 1]),
    sealed(1, [0x800, 0, 0, 0x800, 0, 0, 1]),
    sealed(1, [1, 0x800, 0, 0]),
    sealed(1, [1, 0x800]),
  )

  expect agreed_blocks(file).is_empty()
}

// Markers are rare among random words, so half of these are escapes or range numbers.
type AnyWord = escape | near_a_range(u8) | other(Word) | another(Word)

test "the unpackers agree on any words" (channels: u8, words: List<AnyWord>, padding: u8) {
  numbers = words.map(word => match word {
    :escape => 0x800
    :near_a_range(number) => Int(number % 6)
    :other(number) | :another(number) => number
  })

  _ = agreed_blocks(sealed(channels % 4, numbers, padding % 16))
}

test "any flipped bit loses its own block and no other" {
  recording = blocks_of(single, repeated([marked(:volts_2, 1, 5), plain(-9), plain(700)], 130))
  file = packed(recording)
  (start, end) = (packed(recording[..1]).size, packed(recording[..2]).size)
  for bit in start * 8..end * 8 {
    var damaged = copy file
    damaged[bit / 8] ^= u8(1) << (bit % 8)
    expect agreed_blocks(damaged) == [recording[0], recording[2]]
  }
}

test "the unpackers agree after bytes are replaced" (at: u16, removed: u8, inserted: List<u8>) {
  file = packed(blocks_of(single, repeated([marked(:volts_2, 1, 5), plain(-9)], 200)))
  start = Int(at) % file.size
  _ = agreed_blocks(concat([file[..start], inserted, file[min(start + removed, file.size)..]]))
}
