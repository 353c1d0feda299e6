part of contents

spec fn is_in_order(sound: [Located]) -> Bool {
  (every found in sound { found.start < found.end })
    and every at in 1..sound.size { sound[at - 1].end <= sound[at].start }
}

proof fn sound_blocks_are_in_order(file: [u8], from: Size) {
  decreases file.size - from
  claim is_in_order(sound_blocks(file, from))
  claim every found in sound_blocks(file, from) { from <= found.start and found.end <= file.size }

  if unpack.next_block(file, from) is some(found) { sound_blocks_are_in_order(file, found.end) }
}

proof fn unbroken_means_no_gaps(file: [u8], sound: [Located]) {
  require is_in_order(sound)

  spec recording = without_strays(sound)
  claim end_of(recording) <= end_of(sound)
  claim is_unbroken(sound)
    == (gaps_among(file, recording).is_empty() and end_of(recording) == end_of(sound))
  claim if is_unbroken(sound) { recording == sound }

  if not sound.is_empty() { unbroken_means_no_gaps(file, sound[..sound.size - 1]) }
}

proof fn unbroken_blocks_join_up(file: [u8], sound: [Located]) {
  require is_unbroken(sound), every found in sound { found.start <= found.end <= file.size }
  claim bytes_of(file, sound) == file[..end_of(sound)]

  if not sound.is_empty() { unbroken_blocks_join_up(file, sound[..sound.size - 1]) }
}

proof fn sound_blocks_have_whole_frames(file: [u8], from: Size) {
  decreases file.size - from
  claim every found in sound_blocks(file, from) { found.block.has_whole_frames() }

  if unpack.next_block(file, from) is some(found) {
    sound_blocks_have_whole_frames(file, found.end)
  }
}

proof fn strays_leave_one_setup(sound: [Located]) {
  require every found in sound { found.block.has_whole_frames() }
  claim is_regular(without_strays(sound))

  if not sound.is_empty() { strays_leave_one_setup(sound[..sound.size - 1]) }
}
