// Reads a whole file, passing each sample to its channel and each reading to that channel's peaks,
// and to the judges of any limits on it.
import ./blocks { Block, Count, Located, Sample }
import ./channel { Channel, Reading, Value }
import ./contents
import ./judge { Verdict }
import ./limits { Limit }
import ./panel { Panel }
import ./peaks { Peak, Peaks }
import ./sequence { Gap, Sequence }
import ./timeline { Entry }
import ./unpack
import ./window

part proofs/survey

// One sample, and what was made of it. Channels count from 1.
pub data Row { frame: Size, channel: Int, count: Count, reading: Reading }

// There are no channels until a block has been accepted.
pub type Survey {
  pub readonly min_settling: u8,
  sequence: Sequence = Sequence.new(),
  channels: List<Channel> = [],
  pub readonly peaks: List<Peaks> = [],
  pub readonly panel: Panel,
  pub readonly gaps: List<Gap> = [],
  pub readonly frames: Int = 0,

  // The blocks that have been accepted.
  recording: ProofOnly<List<Located>> = proof_only([]),
}
  claim @sequence.setup == @recording.last()?.block.setup
  claim @sequence.end == contents.end_of(@recording)
  claim @sequence.next_number == contents.number_after(@recording)
  claim @sequence.has_ended()
    == (@recording.last() is some(last) and not contents.is_full(last.block))
  claim @peaks.size == @channels.size
  claim @channels.size == (@sequence.setup?.channels else 0)
  claim every channel in @channels {
    channel.settling == contents.settling_of(@recording, @min_settling)
  }
  claim contents.has_length(@recording, @sequence.length)
  claim every judge in @panel.judges {
    judge.peaks.added
      == window.inside(judge.limit, @peaks.get(judge.limit.channel - 1)?.added else [])
  }

// Calls `visit` with every sample of the recording, in order. Each channel settles for
// `min_settling` samples, or for the file's own settling time if that's longer.
pub fn Survey.of<E>(
  file: [u8],
  visit: fn(Row) fails E,
  limits: [Limit] = [],
  min_settling: u8 = 0,
) -> Survey {
  claim if succeeds { result.describes(file) }
  claim if succeeds {
    result.panel.limits == limits and result.min_settling == min_settling
  }

  proof contents.only_whole_files_have_no_gaps(file)
  proof contents.empty_stretches_hold_no_blocks(file)
  var survey = Survey { min_settling, panel: Panel.new(limits) }, offset: Size = 0
  spec var seen: [Located] = []
  while unpack.next_block(file, offset) is some(found) {
    invariant seen + contents.sound_blocks(file, offset) == contents.sound_blocks(file, 0)
    invariant survey.recording == contents.without_strays(seen)
    invariant survey.gaps == contents.gaps_among(file, survey.recording)
    invariant survey.sequence.strays == contents.blocks_within(file, survey.sequence.end, offset)
    invariant survey.sequence.end <= offset <= file.size
    invariant every earlier in seen { earlier.end <= offset }
    invariant survey.is_up_to_date() and survey.frames == contents.frames_in(survey.recording)
    invariant survey.panel.latest_frame <= survey.sequence.next_number * 64

    proof contents.blocks_are_counted_once(file, seen, offset, survey.sequence.end)
    spec seen = seen + [found]
    if survey.admit(found) { survey.read_block(found.block, visit) }
    offset = found.end
  }

  proof contents.blocks_are_counted_once(file, seen, offset, survey.sequence.end)
  if survey.sequence.final_gap(file.size) is some(gap) { survey.gaps.push(gap) }
  survey
}

// Whether this is the right survey of `file`. promises.stet says what follows from that.
pub spec fn Survey.describes(self, file: [u8]) -> Bool {
  recording = contents.recording_in(file)
  settling = contents.settling_of(recording, @min_settling)
  @recording == recording
    and @gaps == contents.gaps_in(file, recording)
    and @frames == contents.frames_in(recording)
    and contents.has_length(recording, @length())
    and @peaks.size == (recording.last()?.block.setup.channels else 0)
    and (every index, peaks in @peaks {
      peaks.added == timeline.readings(timeline.of(recording, index), settling)
    })
    and @is_healthy() == contents.is_whole(contents.sound_blocks(file, 0), file.size)
}

pub fn Survey.is_healthy(self) -> Bool { @gaps.is_empty() }

pub fn Survey.length(self) -> Size? { @sequence.length }

// How many limits got this verdict.
pub fn Survey.tally(self, verdict: Verdict) -> Size {
  // So a command that has no limits never exits as if one had failed, or were unknown.
  claim result <= @panel.judges.size

  @panel.judges.count(judge => judge.verdict(@length()) == verdict)
}

// Returns whether the block is part of the recording, and if so gets the channels ready for it.
fn Survey.admit(edit self, found: Located) -> Bool {
  proved require @is_up_to_date()
  claim result == contents.continues(old @recording, found.block)
  claim @sequence.strays == if result { 0 } else { old @sequence.strays + 1 }
  claim if result {
    @recording == old @recording + [found] and @is_at(0, 0)
  } else {
    identical(self, Survey { ..old self, sequence: @sequence })
  }

  claim identical(@panel, old @panel)
    and @frames == old @frames
    and @min_settling == old @min_settling

  // If any byte or block was skipped, that's reported, and no channel keeps its range.
  claim if result and contents.is_after_damage(old @recording, found) {
    @gaps == old @gaps + [contents.gap_before(old @recording, found, old @sequence.strays)]
      and every channel in @channels { channel.marker is none }
  } else {
    @gaps == old @gaps
  }

  match @sequence.place(found) {
    :stray => return false
    :follows => {}
    :after_gap(gap) => {
      @gaps.push(gap)
      for edit channel in @channels { channel.note_damage() }
    }
  }

  @recording = proof_only(@recording + [found])
  if @channels.is_empty() {
    setup = found.block.setup
    @channels = List.filled(setup.channels, Channel.new(max(setup.settling, @min_settling)))
    @peaks = List.filled(setup.channels, Peaks.new())
  }

  true
}

fn Survey.read_block<E>(edit self, block: Block, visit: fn(Row) fails E) {
  require @sequence.setup == block.setup
  proved require @recording.last()?.block == block and block.has_whole_frames() and @is_at(0, 0)
  proved require @panel.latest_frame <= block.first_frame()
  claim @panel.latest_frame <= block.first_frame() + 64
  claim @panel.limits == old @panel.limits and @min_settling == old @min_settling
  claim @recording == old @recording and @gaps == old @gaps
  claim if succeeds { @is_up_to_date() and @frames == old @frames + block.frames() }

  var frame = block.first_frame()
  for samples in block.samples.chunks(block.setup.channels) {
    spec frames_done = frame - block.first_frame()
    spec left = block.samples[frames_done * block.setup.channels..]

    invariant 0 <= frames_done <= block.frames() and @is_at(frames_done, 0)
    invariant @frames == old @frames + frames_done and @panel.latest_frame <= frame
    invariant _rest.remaining() == left.chunks(block.setup.channels).remaining()

    for index, sample in samples {
      invariant @is_at(frames_done, index) and @panel.latest_frame <= frame

      proof timeline.grows_by_one_sample(@recording, index, frames_done)
      reading = @read_sample(index, frame, sample, proof_only(frames_done))
      visit(Row { frame, channel: index + 1, count: sample.count, reading })
    }

    frame += 1
    @frames += 1
  }
}

fn Survey.read_sample(
  edit self,
  index: Size,
  frame: Size,
  sample: Sample,
  frames_done: ProofOnly<Int>,
) -> Reading {
  require index < @channels.size
  proved require @is_at(frames_done, index) and @panel.latest_frame <= frame
  proved require timeline.partway(@recording, index, frames_done + 1)
    == timeline.partway(@recording, index, frames_done) + [:sample(frame, sample)]
  claim @is_at(frames_done, index + 1) and @panel.latest_frame <= frame
  claim @panel.limits == old @panel.limits and @min_settling == old @min_settling
  claim @recording == old @recording and @gaps == old @gaps and @frames == old @frames

  spec entries = timeline.partway(@recording, index, frames_done)
  reading = @channels[index].read(sample)
  @peaks[index].add(frame, reading)
  if not @panel.judges.is_empty() { @panel.add(index + 1, frame, reading) }
  prove @has_followed(index, entries + [:sample(frame, sample)])
  reading
}
