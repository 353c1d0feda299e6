// The program's main promises about what it finds in a file. Those about a survey hold of any one
// that `describes` the file, which `Survey.of` is proved to return. None of this is ever run.
// contents.stet, timeline.stet and window.stet define the terms. main.stet has the promises about
// what's printed, and about exit codes.
import ./blocks { Located, Sample }
import ./channel { Reading, Value }
import ./contents
import ./limits { Limit }
import ./peaks { Peak }
import ./survey { Survey }
import ./timeline
import ./window

// No byte is dropped in silence: each is in one of the recording's blocks, or in a gap.
pub proof fn every_byte_is_accounted_for(file: [u8], recording: [Located], offset: Size) {
  require offset < file.size
  claim (any found in recording { found.start <= offset < found.end })
    or any gap in contents.gaps_in(file, recording) { gap.start <= offset < gap.end }
}

// The harm that a mix-up would do: a channel's entries are all the samples that are stored for it,
// each with its own frame, and none of another channel's.
pub proof fn has_own_samples(file: [u8], index: Size, frame: Size, sample: Sample) {
  spec recording = contents.recording_in(file)

  require recording.last() is some(last) and index < last.block.setup.channels

  claim timeline.of(recording, index).has(:sample(frame, sample))
    == any found in recording { timeline.stores(found.block, index, frame, sample) }

  contents.recordings_are_regular(file)
  timeline.has_samples_of_blocks(recording, index, frame, sample)
}

// What the table promises: a channel's peaks are true measurements among its own samples in the
// file, and no such measurement is beyond them.
pub proof fn peaks_are_the_true_extremes(survey: Survey, file: [u8], index: Size, peak: Peak) {
  require survey.describes(file), index < survey.peaks.size

  spec recording = contents.recording_in(file)
  spec settling = contents.settling_of(recording, survey.min_settling)
  spec is_true =
    timeline.is_true_measurement(timeline.of(recording, index), settling, peak.frame, peak.value)
  spec peaks = survey.peaks[index]
  claim if peaks.minimum == peak or peaks.maximum == peak { is_true }
  claim if is_true {
    peaks.minimum is some(low)
      and peaks.maximum is some(high)
      and low.value.microvolts <= peak.value.microvolts <= high.value.microvolts
  }

  timeline.measured_readings_are_true(
    timeline.of(recording, index),
    settling,
    peak.frame,
    peak.value,
  )
}

// The harm that ringing would do: a sample that's measured, or fails a limit, is never among the
// first N after a switch. Nor does a small N let in one that the file itself calls unsettled.
pub proof fn ringing_is_never_trusted(
  survey: Survey,
  file: [u8],
  index: Size,
  frame: Size,
  value: Value,
  limit: Limit,
) {
  require survey.describes(file), index < survey.peaks.size

  spec recording = contents.recording_in(file)
  spec entries = timeline.of(recording, index)
  spec readings = survey.peaks[index].added
  spec seen = window.inside(limit, readings)
  claim if readings.has((frame, :measured(value))) or window.is_beyond(limit, seen, frame) {
    timeline.is_clear_of_switches(entries, frame, survey.min_settling)
      and recording.last() is some(last)
      and timeline.is_clear_of_switches(entries, frame, last.block.setup.settling)
  }

  settling = contents.settling_of(recording, survey.min_settling)
  timeline.values_are_clear_of_switches(entries, settling, frame, :measured(value))
  window.inside_adds_nothing(limit, readings, frame)
  if window.is_beyond(limit, seen, frame) and window.reading_at(seen, frame) is some(reading) {
    timeline.values_are_clear_of_switches(entries, settling, frame, reading)
  }
}

// What `check` promises: each limit has the finding and the longest spell that its window calls
// for.
pub proof fn verdicts_are_right(survey: Survey, file: [u8], at: Size) {
  require survey.describes(file), at < survey.panel.judges.size

  spec judge = survey.panel.judges[at]
  spec readings = survey.peaks.get(judge.limit.channel - 1)?.added else []
  spec seen = window.inside(judge.limit, readings)
  claim window.is_right(judge.finding(survey.length()), judge.limit, seen, survey.length())
  claim window.is_longest_spell(seen, judge.longest_spell)

  // A limit that passes meets the conditions of `a_pass_is_earned`.
  claim (judge.verdict(survey.length()) == :passed) == (judge.finding(survey.length()) is none)
  claim window.is_in_order(seen) and not window.is_blind(seen, judge.limit.first - 1)

  // No breach is missed or excused, and nothing else fails a limit.
  claim (judge.verdict(survey.length()) == :failed)
    == any frame: Int { window.is_beyond(judge.limit, seen, frame) }

  settling = contents.settling_of(contents.recording_in(file), survey.min_settling)
  contents.recordings_are_regular(file)
  timeline.readings_are_in_order(contents.sound_blocks(file, 0), judge.limit.channel - 1, settling)
  window.inside_keeps_order(judge.limit, readings)
}

// The harm that a false pass would do: some frame was out of limits, or went unseen for too long.
pub proof fn a_pass_is_earned(limit: Limit, seen: [(Size, Reading)], length: Size?, frame: Size) {
  require window.is_in_order(seen),
    window.is_right(none, limit, seen, length),
    not window.is_blind(seen, limit.first - 1)
  require window.has_frame(limit, length, frame)
  decreases frame
  claim window.has_any_measurement(seen)
  claim window.is_blind(seen, frame)
    or (window.reading_at(seen, frame) is some(:measured(value))
      and limit.low <= value.microvolts <= limit.high)
  claim not window.is_blind_for(seen, frame, limit.blind + 1)
  claim every last: Size {
    if frame <= last and window.is_blind_for(seen, frame, last - frame) {
      not window.is_unanswered_clip(seen, last)
    }
  }

  if frame > limit.first { a_pass_is_earned(limit, seen, length, frame - 1) }
}

// The harm that BLIND could do: a limit passes though the signal left its range and nothing came of
// it. In a window that passes, the spell of every settled clip leads on to a switch.
pub proof fn passed_clips_lead_to_switches(survey: Survey, file: [u8], at: Size, clip: Size) {
  require survey.describes(file), at < survey.panel.judges.size

  spec judge = survey.panel.judges[at]
  spec entries = timeline.of(contents.recording_in(file), judge.limit.channel - 1)
  spec seen = window.inside(judge.limit, survey.peaks.get(judge.limit.channel - 1)?.added else [])
  claim if judge.verdict(survey.length()) == :passed and window.is_settled_clip(seen, clip) {
    any frame: Int {
      clip < frame
        and window.is_blind_for(seen, clip, frame - clip)
        and window.has_frame(judge.limit, survey.length(), frame)
        and timeline.has_switch(entries, frame)
    }
  }

  verdicts_are_right(survey, file, at)
  if judge.verdict(survey.length()) == :passed and window.is_settled_clip(seen, clip) {
    settling = contents.settling_of(contents.recording_in(file), survey.min_settling)
    next = window.frame_after_clips(seen, clip)
    contents.recordings_are_regular(file)
    timeline.readings_are_in_order(
      contents.sound_blocks(file, 0),
      judge.limit.channel - 1,
      settling,
    )
    window.inside_changes_nothing(judge.limit, timeline.readings(entries, settling))
    a_pass_is_earned(judge.limit, seen, survey.length(), clip)
    prove not window.is_unanswered_clip(seen, next - 1)
    timeline.shown_switches_are_real(entries, settling, next)
    prove timeline.has_switch(entries, next)
    prove window.has_frame(judge.limit, survey.length(), next)
  }
}
