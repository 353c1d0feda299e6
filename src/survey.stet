// Reads a whole file, passing each sample to its channel and each reading to that channel's peaks.
import ./blocks { Block, Count, Located }
import ./channel { Channel, Reading }
import ./contents
import ./peaks { Peaks }
import ./sequence { Gap, Sequence }
import ./unpack

// One sample, and what was made of it. Channels count from 1.
pub data Row { frame: Size, channel: Int, count: Count, reading: Reading }

// There are no channels until a block has been accepted.
pub type Survey {
  sequence: Sequence = Sequence.new(),
  channels: List<Channel> = [],
  pub readonly peaks: List<Peaks> = [],
  pub readonly gaps: List<Gap> = [],
  pub readonly frames: Int = 0,

  // The blocks that have been accepted.
  recording: ProofOnly<List<Located>> = proof_only([]),
}
  claim @sequence.setup == @recording.last()?.block.setup
  claim @sequence.end == contents.end_of(@recording)
  claim @sequence.next_number == contents.number_after(@recording)
  claim @sequence.has_ended
    == (@recording.last() is some(last) and not contents.is_full(last.block))
  claim @peaks.size == @channels.size
  claim @channels.size == (@sequence.setup?.channels else 0)
  claim every channel in @channels { @sequence.setup?.settling == channel.settling }

// Calls `visit` with every sample of the recording, in order.
pub fn Survey.of<E>(file: [u8], visit: fn(Row) fails E) -> Survey {
  // A file is only healthy if its recording's last block was read, and nothing came after that.
  claim if succeeds and result.is_healthy() {
    result.sequence.has_ended and result.sequence.end == file.size
  }

  claim if succeeds { result.describes(file) }

  proof contents.only_whole_files_have_no_gaps(file)
  var survey = Survey {}, offset: Size = 0
  spec var seen: [Located] = []
  while unpack.next_block(file, offset) is some(found) {
    invariant seen + contents.sound_blocks(file, offset) == contents.sound_blocks(file, 0)
    invariant survey.recording == contents.without_strays(seen)
    invariant survey.gaps == contents.gaps_among(survey.recording)

    spec seen = seen + [found]
    if survey.admit(found) { survey.read_block(found.block, visit) }
    offset = found.end
  }

  if survey.sequence.final_gap(file.size) is some(gap) { survey.gaps.push(gap) }
  survey
}

// Whether this is the right survey of `file`.
pub spec fn Survey.describes(self, file: [u8]) -> Bool {
  @gaps == contents.gaps_in(contents.recording_in(file), file.size)
    and @is_healthy() == contents.is_whole(contents.sound_blocks(file, 0), file.size)
}

pub fn Survey.is_healthy(self) -> Bool { @gaps.is_empty() }

// Returns whether the block is part of the recording, and if so gets the channels ready for it.
fn Survey.admit(edit self, found: Located) -> Bool {
  claim if result { @sequence.setup == found.block.setup }
  claim result == contents.continues(old @recording, found.block)
  claim @recording == if result { old @recording + [found] } else { old @recording }
  claim if old @gaps == contents.gaps_among(old @recording) {
    @gaps == contents.gaps_among(@recording)
  }

  // If any byte or block was skipped, that's reported, and no channel keeps its range.
  spec is_next =
    found.start == old @sequence.end and found.block.number == old @sequence.next_number
  claim if result and not is_next { @gaps.size == old @gaps.size + 1 }
  claim if result and not is_next {
    every channel in @channels { channel.marker is none }
  }

  match @sequence.place(found) {
    :stray => return false
    :follows => {}
    :after_gap(gap) => {
      @gaps.push(gap)
      for edit channel in @channels { channel.note_damage() }
    }
  }

  @recording = proof_only(@recording + [found])
  if @channels.is_empty() {
    setup = found.block.setup
    @channels = List.filled(setup.channels, Channel.new(setup.settling))
    @peaks = List.filled(setup.channels, Peaks.new())
  }

  true
}

fn Survey.read_block<E>(edit self, block: Block, visit: fn(Row) fails E) {
  require @sequence.setup == block.setup
  claim @recording == old @recording and @gaps == old @gaps

  var frame = block.first_frame()
  for samples in block.samples.chunks(block.setup.channels) {
    for index, sample in samples {
      reading = @channels[index].read(sample)
      @peaks[index].add(frame, reading)
      visit(Row { frame, channel: index + 1, count: sample.count, reading })
    }

    frame += 1
    @frames += 1
  }
}
