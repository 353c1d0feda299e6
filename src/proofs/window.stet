part of window

pub proof fn inside_keeps_order(limit: Limit, readings: [(Size, Reading)]) {
  require is_in_order(readings)
  claim is_in_order(inside(limit, readings))
  claim frame_after(inside(limit, readings)) <= frame_after(readings)

  if not readings.is_empty() { inside_keeps_order(limit, readings[..readings.size - 1]) }
}

pub proof fn inside_adds_nothing(limit: Limit, readings: [(Size, Reading)], frame: Size) {
  claim if reading_at(inside(limit, readings), frame) is some(reading) {
    readings.has((frame, reading))
  }

  if not readings.is_empty() {
    inside_adds_nothing(limit, readings[..readings.size - 1], frame)
  }
}

pub proof fn inside_changes_nothing(limit: Limit, readings: [(Size, Reading)]) {
  claim every frame: Int {
    reading_at(inside(limit, readings), frame)
      == if has_frame(limit, none, frame) { reading_at(readings, frame) } else { none }
  }

  if not readings.is_empty() { inside_changes_nothing(limit, readings[..readings.size - 1]) }
}

// Whether the readings alone show a switch: a settled clip is followed by a sample that's settling,
// or that's marked as a switch.
pub spec fn shows_switch(clip: Reading?, next: Reading?) -> Bool {
  clip is some(:clipped_low(some(_)) | :clipped_high(some(_)))
    and (next is some(:unsettled | :clipped_low(none) | :clipped_high(none))
      or (next is some(:measured(value)) and value.is_switch))
}

// The first frame after `clip` that isn't a settled clip.
pub spec fn frame_after_clips(seen: [(Size, Reading)], clip: Int) -> Int {
  require is_in_order(seen)
  decreases frame_after(seen) - clip
  claim clip <= result and not is_settled_clip(seen, result)
  claim every frame in clip..result { is_settled_clip(seen, frame) }

  if is_settled_clip(seen, clip) { frame_after_clips(seen, clip + 1) } else { clip }
}
