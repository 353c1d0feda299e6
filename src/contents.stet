// What a file holds, in terms of its bytes alone. The survey's claims are stated in these terms,
// and none of this is ever run.
import ./blocks { Block, Located }
import ./sequence { Gap, Loss }
import ./unpack

part proofs/contents

// The sound blocks that the unpacker finds, from byte `from` on.
pub spec fn sound_blocks(file: [u8], from: Size) -> [Located] {
  decreases file.size - from
  claim result.size <= max(file.size - from, 0)

  found = unpack.next_block(file, from) else return []
  [found] + sound_blocks(file, found.end)
}

pub spec fn is_full(block: Block) -> Bool { block.samples.size >= 64 * block.setup.channels }

pub spec fn end_of(found: [Located]) -> Size { found.last()?.end else 0 }

pub spec fn number_after(found: [Located]) -> Int {
  if found.last() is some(last) { last.block.number + 1 } else { 0 }
}

// Whether `sound` is one recording that fills a file of this size: no byte is skipped, no block is
// missing or foreign, and only the last is short.
pub spec fn is_whole(sound: [Located], file_size: Size) -> Bool {
  is_unbroken(sound)
    and sound.last() is some(last)
    and not is_full(last.block)
    and last.end == file_size
}

pub spec fn is_unbroken(sound: [Located]) -> Bool {
  every at, found in sound {
    found.block.number == at
      and found.block.setup == sound[0].block.setup
      and if at == 0 {
        found.start == 0
      } else {
        found.start == sound[at - 1].end and is_full(sound[at - 1].block)
      }
  }
}

pub spec fn continues(earlier: [Located], block: Block) -> Bool {
  last = earlier.last() else return true
  is_full(last.block) and block.setup == last.block.setup and block.number > last.block.number
}

// Leaves out the blocks that are repeated, are from another recording, or come after its end.
pub spec fn without_strays(sound: [Located]) -> [Located] {
  last = sound.last() else return []
  earlier = without_strays(sound[..sound.size - 1])
  if continues(earlier, last.block) { earlier + [last] } else { earlier }
}

// The blocks that are left of a file's recording.
pub spec fn recording_in(file: [u8]) -> [Located] { without_strays(sound_blocks(file, 0)) }

// A recording's own settling time, unless a longer one was asked for.
pub spec fn settling_of(recording: [Located], min_settling: u8) -> u8 {
  own = recording.last()?.block.setup.settling else 0
  if min_settling > own { min_settling } else { own }
}

pub spec fn frames_in(recording: [Located]) -> Int { recording.sum(found => found.block.frames()) }

// The number of the frame that would come next, so this counts lost frames too.
pub spec fn frame_after(recording: [Located]) -> Int {
  if recording.last() is some(last) { last.block.number * 64 + last.block.frames() } else { 0 }
}

// Whether `length` is the recording's, or is none because its last block never came.
pub spec fn has_length(recording: [Located], length: Size?) -> Bool {
  if recording.last() is some(last) and not is_full(last.block) {
    length is some(frames) and frames == frame_after(recording)
  } else {
    length is none
  }
}

// Whether any byte or block is missing between `earlier` and `found`.
pub spec fn is_after_damage(earlier: [Located], found: Located) -> Bool {
  found.start != end_of(earlier) or found.block.number != number_after(earlier)
}

// How many of the file's sound blocks, of any run, lie within the bytes in `start..end`.
pub spec fn blocks_within(file: [u8], start: Int, end: Int) -> Int {
  claim 0 <= result <= file.size

  sound_blocks(file, 0).count(found => start <= found.start and found.end <= end)
}

pub spec fn gap_before(earlier: [Located], found: Located, strays: Size) -> Gap {
  (expected, number) = (number_after(earlier), found.block.number)
  loss: Loss = if expected < number { :frames(expected * 64, number * 64 - 1) } else { :nothing }
  Gap { start: end_of(earlier), end: found.start, strays, loss }
}

// The damage before each of a recording's blocks.
pub spec fn gaps_among(file: [u8], recording: [Located]) -> [Gap] {
  last = recording.last() else return []
  earlier = recording[..recording.size - 1]
  if not is_after_damage(earlier, last) { return gaps_among(file, earlier) }

  strays = blocks_within(file, end_of(earlier), last.start)
  gaps_among(file, earlier) + [gap_before(earlier, last, strays)]
}

pub spec fn gaps_in(file: [u8], recording: [Located]) -> [Gap] {
  has_ended = recording.last() is some(last) and not is_full(last.block)
  if has_ended and end_of(recording) == file.size { return gaps_among(file, recording) }

  loss: Loss = if has_ended { :nothing } else { :frames_from(number_after(recording) * 64) }
  strays = blocks_within(file, end_of(recording), file.size)
  gaps_among(file, recording) + [Gap { start: end_of(recording), end: file.size, strays, loss }]
}
