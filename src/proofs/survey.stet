part of survey

// Whether a channel and its peaks have been given these entries, and nothing else.
spec fn Survey.has_followed(self, index: Int, entries: [Entry]) -> Bool {
  @channels.get(index) is some(channel)
    and @peaks.get(index) is some(peaks)
    and channel.history == timeline.events(entries)
    and peaks.added == timeline.readings(entries, channel.settling)
}

spec fn Survey.is_up_to_date(self) -> Bool {
  every index in 0..@channels.size { @has_followed(index, timeline.of(@recording, index)) }
}

// Whether the next sample to read is channel `next`'s, `frames_done` frames into the latest block.
spec fn Survey.is_at(self, frames_done: Int, next: Int) -> Bool {
  every index in 0..@channels.size {
    frames = if index < next { frames_done + 1 } else { frames_done }
    @has_followed(index, timeline.partway(@recording, index, frames))
  }
}
