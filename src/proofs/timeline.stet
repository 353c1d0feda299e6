part of timeline

proof fn has_samples_of_frames(
  block: Block,
  index: Size,
  frames: Size,
  frame: Size,
  sample: Sample,
) {
  require block.has_whole_frames(), index < block.setup.channels, frames <= block.frames()
  claim in_block(block, index, frames).has(:sample(frame, sample))
    == (stores(block, index, frame, sample) and frame < block.number * 64 + frames)

  if frames > 0 {
    has_samples_of_frames(block, index, frames - 1, frame, sample)
  }
}

pub proof fn has_samples_of_blocks(recording: [Located], index: Size, frame: Size, sample: Sample) {
  require every found in recording {
    found.block.has_whole_frames() and index < found.block.setup.channels
  }

  claim of(recording, index).has(:sample(frame, sample))
    == any found in recording { stores(found.block, index, frame, sample) }

  if recording.last() is some(last) {
    has_samples_of_blocks(recording[..recording.size - 1], index, frame, sample)
    has_samples_of_frames(last.block, index, last.block.frames(), frame, sample)
  }
}

proof fn marker_is_the_latest(entries: [Entry], marker: Marker) {
  claim (channel.marker_in_force(events(entries)) == marker)
    == is_in_force(entries, entries.size - 1, marker)

  if not entries.is_empty() { marker_is_the_latest(entries[..entries.size - 1], marker) }
}

proof fn settling_is_counted(entries: [Entry], settling: Size, range: Range) {
  claim (channel.marker_in_force(events(entries))?.range == range
      and channel.samples_on_range(events(entries)) > settling)
    == has_settled(entries, entries.size - 1, settling, range)

  if not entries.is_empty() {
    settling_is_counted(entries[..entries.size - 1], max(settling - 1, 0), range)
  }
}

proof fn switches_restart_the_count(entries: [Entry]) {
  claim every at in 0..entries.size {
    if is_switch(entries, at) {
      channel.samples_on_range(events(entries)) <= entries.size - at
    }
  }

  if not entries.is_empty() {
    earlier = entries[..entries.size - 1]
    switches_restart_the_count(earlier)
    if channel.marker_in_force(events(earlier)) is some(marker) {
      marker_is_the_latest(earlier, marker)
    }
  }
}

proof fn switches_start_the_count(entries: [Entry]) {
  claim (channel.samples_on_range(events(entries)) == 1) == is_switch(entries, entries.size - 1)

  if not entries.is_empty() {
    earlier = entries[..entries.size - 1]
    prove every marker: Marker {
      (channel.marker_in_force(events(earlier)) == marker)
        == is_in_force(entries, entries.size - 2, marker)
    } by {
      marker_is_the_latest(earlier, marker)
    }
  }
}

proof fn latest_reading_is_true(entries: [Entry], settling: u8, value: Value) {
  claim (channel.latest_reading(events(entries), settling) == :measured(value))
    == shows(entries, entries.size - 1, settling, value)

  settling_is_counted(entries, settling, value.range)
  switches_start_the_count(entries)
  prove every marker: Marker {
    (channel.marker_in_force(events(entries)) == marker)
      == is_in_force(entries, entries.size - 1, marker)
  } by {
    marker_is_the_latest(entries, marker)
  }
}

proof fn block_keeps_order(before: [Entry], block: Block, index: Size, frames: Size, settling: u8) {
  require is_in_order_before(before, settling, block.number * 64)
  claim is_in_order_before(
    before + in_block(block, index, frames),
    settling,
    block.number * 64 + frames,
  )

  if frames > 0 {
    block_keeps_order(before, block, index, frames - 1, settling)
  }
}

// What `of` gives, but only as far as the first `frames` frames of the last block.
pub spec fn partway(recording: [Located], index: Int, frames: Int) -> [Entry] {
  last = recording.last() else return []
  earlier = recording[..recording.size - 1]
  of(earlier, index) + damage_before(earlier, last) + in_block(last.block, index, frames)
}

pub proof fn grows_by_one_sample(recording: [Located], index: Size, frames_done: Size) {
  claim if recording.last()?.block is some(block)
      and frames_done < min(block.frames(), 64)
      and block.samples.get(frames_done * block.setup.channels + index) is some(sample) {
    partway(recording, index, frames_done + 1)
      == partway(recording, index, frames_done) + [:sample(block.number * 64 + frames_done, sample)]
  }
}

pub proof fn measured_readings_are_true(entries: [Entry], settling: u8, frame: Size, value: Value) {
  claim readings(entries, settling).has((frame, :measured(value)))
    == is_true_measurement(entries, settling, frame, value)

  if not entries.is_empty() {
    earlier = entries[..entries.size - 1]
    measured_readings_are_true(earlier, settling, frame, value)
    latest_reading_is_true(entries, settling, value)
  }
}

pub proof fn values_are_clear_of_switches(
  entries: [Entry],
  settling: u8,
  frame: Size,
  reading: Reading,
) {
  require reading is :measured(_) | :clipped_low(some(_)) | :clipped_high(some(_))
  claim if readings(entries, settling).has((frame, reading)) {
    is_clear_of_switches(entries, frame, settling)
  }

  if not entries.is_empty() {
    values_are_clear_of_switches(entries[..entries.size - 1], settling, frame, reading)
    switches_restart_the_count(entries)
  }
}

pub spec fn is_in_order_before(entries: [Entry], settling: u8, frame: Int) -> Bool {
  window.is_in_order(readings(entries, settling))
    and window.frame_after(readings(entries, settling)) <= frame
}

pub proof fn readings_are_in_order(sound: [Located], index: Size, settling: u8) {
  spec recording = contents.without_strays(sound)

  require contents.is_regular(recording)

  claim is_in_order_before(of(recording, index), settling, contents.frame_after(recording))

  if sound.last() is some(last) {
    earlier = contents.without_strays(sound[..sound.size - 1])
    readings_are_in_order(sound[..sound.size - 1], index, settling)
    if contents.continues(earlier, last.block) {
      before = of(earlier, index) + damage_before(earlier, last)
      block_keeps_order(before, last.block, index, last.block.frames(), settling)
    }
  }
}

pub proof fn shown_switches_are_real(entries: [Entry], settling: u8, frame: Int) {
  spec all = readings(entries, settling)

  require window.is_in_order(all)

  claim if window.shows_switch(window.reading_at(all, frame - 1), window.reading_at(all, frame)) {
    has_switch(entries, frame)
  }

  if not entries.is_empty() {
    earlier = entries[..entries.size - 1]
    shown_switches_are_real(earlier, settling, frame)
    switches_start_the_count(entries)
  }
}
