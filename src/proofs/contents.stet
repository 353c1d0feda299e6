part of contents

spec fn is_in_order(sound: [Located]) -> Bool {
  (every found in sound { found.start < found.end })
    and every at in 1..sound.size { sound[at - 1].end <= sound[at].start }
}

proof fn sound_blocks_are_in_order(file: [u8], from: Size) {
  decreases file.size - from
  claim is_in_order(sound_blocks(file, from))
  claim every found in sound_blocks(file, from) { from <= found.start and found.end <= file.size }

  if unpack.next_block(file, from) is some(found) { sound_blocks_are_in_order(file, found.end) }
}

proof fn unbroken_means_no_gaps(file: [u8], sound: [Located]) {
  require is_in_order(sound)

  spec recording = without_strays(sound)
  claim end_of(recording) <= end_of(sound)
  claim is_unbroken(sound)
    == (gaps_among(file, recording).is_empty() and end_of(recording) == end_of(sound))
  claim if is_unbroken(sound) { recording == sound }

  if not sound.is_empty() { unbroken_means_no_gaps(file, sound[..sound.size - 1]) }
}

proof fn unbroken_blocks_join_up(file: [u8], sound: [Located]) {
  require is_unbroken(sound), every found in sound { found.start <= found.end <= file.size }
  claim bytes_of(file, sound) == file[..end_of(sound)]

  if not sound.is_empty() { unbroken_blocks_join_up(file, sound[..sound.size - 1]) }
}

proof fn sound_blocks_have_whole_frames(file: [u8], from: Size) {
  decreases file.size - from
  claim every found in sound_blocks(file, from) { found.block.has_whole_frames() }

  if unpack.next_block(file, from) is some(found) {
    sound_blocks_have_whole_frames(file, found.end)
  }
}

proof fn strays_leave_one_setup(sound: [Located]) {
  require every found in sound { found.block.has_whole_frames() }
  claim is_regular(without_strays(sound))

  if not sound.is_empty() { strays_leave_one_setup(sound[..sound.size - 1]) }
}

// Reading on from `offset`, the count grows by one at the next block, and not before it.
pub proof fn blocks_are_counted_once(file: [u8], seen: [Located], offset: Size, start: Size) {
  spec next = unpack.next_block(file, offset)

  require seen + sound_blocks(file, offset) == sound_blocks(file, 0)
  require start <= offset <= file.size, every found in seen { found.end <= offset }

  claim blocks_within(file, start, next?.start else file.size) == blocks_within(file, start, offset)
  claim if next is some(found) {
    blocks_within(file, start, found.end) == blocks_within(file, start, offset) + 1
  }

  if next is some(found) { sound_blocks_are_in_order(file, found.end) }
}

pub proof fn empty_stretches_hold_no_blocks(file: [u8]) {
  claim every offset: Size { blocks_within(file, offset, offset) == 0 }

  sound_blocks_are_in_order(file, 0)
}

// The harm that a missed gap would do: a file has no gaps only if it's whole. And so that refusing
// every file won't do, a whole one has none.
pub proof fn only_whole_files_have_no_gaps(file: [u8]) {
  claim gaps_in(file, recording_in(file)).is_empty() == is_whole(sound_blocks(file, 0), file.size)

  sound_blocks_are_in_order(file, 0)
  unbroken_means_no_gaps(file, sound_blocks(file, 0))
}

pub spec fn bytes_of(file: [u8], sound: [Located]) -> [u8] {
  last = sound.last() else return []
  bytes_of(file, sound[..sound.size - 1]) + (file.slice(last.start, last.end) else [])
}

pub proof fn whole_files_are_all_blocks(file: [u8]) {
  spec sound = sound_blocks(file, 0)
  claim if is_whole(sound, file.size) { bytes_of(file, sound) == file }

  sound_blocks_are_in_order(file, 0)
  if is_unbroken(sound) { unbroken_blocks_join_up(file, sound) }
}

pub spec fn is_regular(recording: [Located]) -> Bool {
  every found in recording {
    found.block.has_whole_frames() and found.block.setup == recording[0].block.setup
  }
}

pub proof fn recordings_are_regular(file: [u8]) {
  claim is_regular(recording_in(file))

  sound_blocks_have_whole_frames(file, 0)
  strays_leave_one_setup(sound_blocks(file, 0))
}
