// What a recording holds for one channel, and what should be made of it. Like contents.stet, this
// is only for claims. Here channels count from 0.
import ./blocks { Block, Located, Marker, Range, Sample }
import ./channel { Event, Reading, Value }
import ./contents
import ./window

part proofs/timeline

pub type Entry = sample(frame: Size, sample: Sample) | damage

// A channel's samples in the first `frames` frames of a block.
spec fn in_block(block: Block, index: Int, frames: Int) -> [Entry] {
  decreases frames

  if frames <= 0 or frames > 64 { return [] }
  frame_in_block = frames - 1
  sample = block.samples.get(frame_in_block * block.setup.channels + index) else return []
  in_block(block, index, frame_in_block) + [:sample(block.number * 64 + frame_in_block, sample)]
}

// All of a channel's samples, and the damage between them.
pub spec fn of(recording: [Located], index: Int) -> [Entry] {
  last = recording.last() else return []
  earlier = recording[..recording.size - 1]
  of(earlier, index)
    + damage_before(earlier, last)
    + in_block(last.block, index, last.block.frames())
}

// Damage before the first block is left out, since there's no range to lose yet.
spec fn damage_before(earlier: [Located], found: Located) -> [Entry] {
  if not earlier.is_empty() and contents.is_after_damage(earlier, found) { [:damage] } else { [] }
}

pub spec fn events(entries: [Entry]) -> [Event] {
  last = entries.last() else return []
  event: Event = if last is :sample(_, sample) { :sample(sample) } else { :damage }
  events(entries[..entries.size - 1]) + [event]
}

// Each sample's frame, and its reading in the light of all that came before it.
pub spec fn readings(entries: [Entry], settling: u8) -> [(Size, Reading)] {
  last = entries.last() else return []
  earlier = readings(entries[..entries.size - 1], settling)
  :sample(frame, _) = last else return earlier
  earlier + [(frame, channel.latest_reading(events(entries), settling))]
}

// Whether `sample` is what the block holds for this channel and frame.
pub spec fn stores(block: Block, index: Size, frame: Size, sample: Sample) -> Bool {
  frame_in_block = frame - block.number * 64
  0 <= frame_in_block < block.frames()
    and block.samples.get(frame_in_block * block.setup.channels + index) == sample
}

// Whether a frame's sample is a true measurement of `value`. This is worded from the harm that a
// false one would do, and uses none of channel.stet's definitions.
pub spec fn is_true_measurement(entries: [Entry], settling: u8, frame: Size, value: Value) -> Bool {
  any at in 0..entries.size {
    entries[at] is :sample(its_frame, _)
      and its_frame == frame
      and shows(entries, at, settling, value)
  }
}

spec fn shows(entries: [Entry], at: Int, settling: u8, value: Value) -> Bool {
  entries.get(at) is some(:sample(_, sample))
    and -2047 < sample.count < 2047
    and has_settled(entries, at, settling, value.range)
    and value.is_switch == is_switch(entries, at)
    and any marker: Marker {
      is_in_force(entries, at, marker)
        and value.range == marker.range
        and value.microvolts == (sample.count - marker.zero) * marker.range.microvolts_per_count
    }
}

// Whether `marker` was stated at or before `at`, with no damage and no other marker since.
spec fn is_in_force(entries: [Entry], at: Int, marker: Marker) -> Bool {
  any stated in 0..at + 1 {
    entries.get(stated) is some(:sample(_, stating))
      and stating.marker == marker
      and every later in stated + 1..at + 1 {
        entries.get(later) is some(:sample(_, other)) and other.marker is none
      }
  }
}

// Whether `range` was stated at least `settling` samples before `at`, with no damage or switch
// since.
spec fn has_settled(entries: [Entry], at: Int, settling: Size, range: Range) -> Bool {
  any stated in 0..at + 1 - settling {
    entries.get(stated) is some(:sample(_, stating))
      and stating.marker?.range == range
      and every later in stated..at + 1 {
        entries.get(later) is some(:sample(_, other))
          and (other.marker is none or other.marker?.range == range)
      }
  }
}

// Whether the sample at `at` states a range that wasn't in force just before it.
spec fn is_switch(entries: [Entry], at: Int) -> Bool {
  entries.get(at) is some(:sample(_, sample))
    and sample.marker is some(stated)
    and every marker: Marker {
      if is_in_force(entries, at - 1, marker) { marker.range != stated.range }
    }
}

pub spec fn has_switch(entries: [Entry], frame: Int) -> Bool {
  any at in 0..entries.size {
    entries[at] is :sample(its_frame, _) and its_frame == frame and is_switch(entries, at)
  }
}

// Whether a frame has a sample that isn't among the first `samples` after any switch.
pub spec fn is_clear_of_switches(entries: [Entry], frame: Int, samples: Size) -> Bool {
  any at in 0..entries.size {
    entries[at] is :sample(its_frame, _)
      and its_frame == frame
      and every recent in at + 1 - samples..at + 1 { not is_switch(entries, recent) }
  }
}
