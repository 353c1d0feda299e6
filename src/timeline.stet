// What a recording holds for one channel, and what should be made of it. Like contents.stet, this
// is only for claims. Here channels count from 0.
import ./blocks { Block, Located, Sample }
import ./channel { Event, Reading }
import ./contents

pub type Entry = sample(frame: Size, sample: Sample) | damage

// A channel's samples in the first `frames` frames of a block.
spec fn in_block(block: Block, index: Int, frames: Int) -> [Entry] {
  decreases frames

  if frames <= 0 or frames > 64 { return [] }
  offset = frames - 1
  sample = block.samples.get(offset * block.setup.channels + index) else return []
  in_block(block, index, offset) + [:sample(block.number * 64 + offset, sample)]
}

// All of a channel's samples, and the damage between them.
pub spec fn of(recording: [Located], index: Int) -> [Entry] {
  last = recording.last() else return []
  earlier = recording[..recording.size - 1]
  of(earlier, index)
    + damage_before(earlier, last)
    + in_block(last.block, index, last.block.frames())
}

// The same, as far as the first `frames` frames of the last block.
pub spec fn partway(recording: [Located], index: Int, frames: Int) -> [Entry] {
  last = recording.last() else return []
  earlier = recording[..recording.size - 1]
  of(earlier, index) + damage_before(earlier, last) + in_block(last.block, index, frames)
}

// Damage before the first block is left out, since there's no range to lose yet.
spec fn damage_before(earlier: [Located], found: Located) -> [Entry] {
  if not earlier.is_empty() and contents.is_after_damage(earlier, found) { [:damage] } else { [] }
}

pub spec fn events(entries: [Entry]) -> [Event] {
  last = entries.last() else return []
  event: Event = if last is :sample(_, sample) { :sample(sample) } else { :damage }
  events(entries[..entries.size - 1]) + [event]
}

// Each sample's frame, and its reading in the light of all that came before it.
pub spec fn readings(entries: [Entry], settling: u8) -> [(Size, Reading)] {
  last = entries.last() else return []
  earlier = readings(entries[..entries.size - 1], settling)
  :sample(frame, _) = last else return earlier
  earlier + [(frame, channel.latest_reading(events(entries), settling))]
}
