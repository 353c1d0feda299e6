// What a limit's verdict should be, frame by frame, in the words of README.md. Like contents.stet,
// this is only for claims.
import ./channel { Reading }
import ./judge { Finding, Reason }
import ./limits { Limit }

part proofs/window

// `length` is the recording's, or none if it lacks its last block.
pub spec fn has_frame(limit: Limit, length: Size?, frame: Int) -> Bool {
  limit.first <= frame and match limit.last {
    :frame(last) => frame <= last
    :end => length is not some(frames) or frame < frames or frame == limit.first
  }
}

pub spec fn frame_after(readings: [(Size, Reading)]) -> Int {
  if readings.last() is some(last) { last.0 + 1 } else { 0 }
}

pub spec fn is_in_order(readings: [(Size, Reading)]) -> Bool {
  last = readings.last() else return true
  earlier = readings[..readings.size - 1]
  is_in_order(earlier) and frame_after(earlier) <= last.0
}

pub spec fn reading_at(readings: [(Size, Reading)], frame: Int) -> Reading? {
  claim if result is some(:measured(_)) { has_any_measurement(readings) }
  claim if result is not none and is_in_order(readings) { 0 <= frame < frame_after(readings) }

  last = readings.last() else return none
  if last.0 == frame { last.1 } else { reading_at(readings[..readings.size - 1], frame) }
}

// A recording has no readings past its end, so its length makes no difference here.
pub spec fn inside(limit: Limit, readings: [(Size, Reading)]) -> [(Size, Reading)] {
  last = readings.last() else return []
  earlier = inside(limit, readings[..readings.size - 1])
  if has_frame(limit, none, last.0) { earlier + [last] } else { earlier }
}

// From here on, `seen` is the readings of a limit's channel that are inside its window.

pub spec fn has_any_measurement(seen: [(Size, Reading)]) -> Bool {
  any entry in seen { entry.1 is :measured(_) }
}

pub spec fn is_blind(seen: [(Size, Reading)], frame: Int) -> Bool {
  reading_at(seen, frame) is some(:clipped_low(_) | :clipped_high(_) | :unsettled)
}

pub spec fn is_settled_clip(seen: [(Size, Reading)], frame: Int) -> Bool {
  reading_at(seen, frame) is some(:clipped_low(some(_)) | :clipped_high(some(_)))
}

pub spec fn is_blind_for(seen: [(Size, Reading)], start: Int, frames: Int) -> Bool {
  every frame in start..start + frames { is_blind(seen, frame) }
}

pub spec fn is_longest_spell(seen: [(Size, Reading)], frames: Int) -> Bool {
  opaque
  (any start: Int { is_blind_for(seen, start, frames) })
    and every start: Int { not is_blind_for(seen, start, frames + 1) }
}

pub spec fn starts_long_spell(seen: [(Size, Reading)], frame: Int, allowed: Int) -> Bool {
  opaque
  not is_blind(seen, frame - 1) and is_blind_for(seen, frame, allowed + 1)
}

// Whether a spell ends here on a settled clip, and the window has no switch in the next frame.
pub spec fn is_unanswered_clip(seen: [(Size, Reading)], frame: Int) -> Bool {
  is_settled_clip(seen, frame)
    and not is_blind(seen, frame + 1)
    and not (reading_at(seen, frame + 1) is some(:measured(value)) and value.is_switch)
}

pub spec fn starts_unanswered_spell(seen: [(Size, Reading)], frame: Int) -> Bool {
  opaque
  not is_blind(seen, frame - 1) and any last: Size {
    frame <= last and is_blind_for(seen, frame, last - frame) and is_unanswered_clip(seen, last)
  }
}

// Whether a frame of the window gives this reason, where spells of `allowed` frames are excused.
pub spec fn gives(
  limit: Limit,
  seen: [(Size, Reading)],
  allowed: Int,
  frame: Int,
  reason: Reason,
) -> Bool {
  reading = reading_at(seen, frame)
  match reason {
    :above => reading is some(:measured(value)) and value.microvolts > limit.high
    :below => reading is some(:measured(value)) and value.microvolts < limit.low
    :clipped_high => reading is some(:clipped_high(some(value))) and value.microvolts > limit.high
    :clipped_low => reading is some(:clipped_low(some(value))) and value.microvolts < limit.low
    :missing => reading is none
    :no_range => reading is some(:no_range)
    :blind => starts_long_spell(seen, frame, allowed) or starts_unanswered_spell(seen, frame)
  }
}

// Whether `finding` is the earliest reason to fail, or else the earliest to be unknown, or else
// none.
pub spec fn is_right(
  finding: Finding?,
  limit: Limit,
  seen: [(Size, Reading)],
  length: Size?,
) -> Bool {
  allowed = if has_any_measurement(seen) { limit.blind } else { 0 }
  (if finding is some(found) {
    has_frame(limit, length, found.frame) and gives(limit, seen, allowed, found.frame, found.reason)
  })
    and every frame: Int {
      every reason: Reason {
        if has_frame(limit, length, frame) and gives(limit, seen, allowed, frame, reason) {
          finding is some(found)
            and if found.reason.verdict == reason.verdict {
              found.frame <= frame
            } else {
              found.reason.verdict == :failed
            }
        }
      }
    }
}

// Whether a settled sample with a known range shows the signal beyond the limit.
pub spec fn is_beyond(limit: Limit, seen: [(Size, Reading)], frame: Int) -> Bool {
  reading = reading_at(seen, frame) else return false
  (reading is :measured(least) | :clipped_high(some(least)) and least.microvolts > limit.high)
    or (reading is :measured(most) | :clipped_low(some(most)) and most.microvolts < limit.low)
}
