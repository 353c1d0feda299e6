// Judges one limit from its channel's readings. Missing frames show as a jump in the frame number,
// so they take no time, however many there are.
import ./channel { Reading }
import ./limits { Limit }
import ./peaks { Peaks }
import ./window

part proofs/judge

pub table Verdict | label: Str {
  passed          | "pass"
  failed          | "fail"
  unknown         | "unknown"
}

pub table Reason | label: Str     | verdict: Verdict {
  above          | "above"        | :failed
  below          | "below"        | :failed
  clipped_high   | "clipped high" | :failed
  clipped_low    | "clipped low"  | :failed
  missing        | "missing"      | :unknown
  no_range       | "no range"     | :unknown
  blind          | "blind"        | :unknown
}

// Why a limit doesn't pass, and the frame that shows it.
pub data Finding { reason: Reason, frame: Int }

// The fields only cover readings inside the window.
pub type Judge {
  pub readonly limit: Limit,
  pub readonly peaks: Peaks = Peaks.new(),
  pub readonly longest_spell: Int = 0,

  // The frames in `spell_start..next_frame` are the spell that's under way, if there are any.
  spell_start: Int where 0 <= it,
  next_frame: Int where 0 <= it,

  // Whether that spell's latest sample is a settled clip, which only a switch can excuse.
  awaits_switch: Bool = false,

  // The earliest reason to fail, and the earliest to be unknown.
  breach: Finding? = none,
  doubt: Finding? = none,
}
  claim if window.is_in_order(@peaks.added) { @has_right_frames() }
  claim if window.is_in_order(@peaks.added) { @has_right_spell() }
  claim if window.is_in_order(@peaks.added) {
    window.is_longest_spell(@peaks.added, @longest_spell)
  }
  claim if window.is_in_order(@peaks.added) { @is_earliest(@breach, :failed) }
  claim if window.is_in_order(@peaks.added) { @is_earliest(@doubt, :unknown) }

pub fn Judge.new(limit: Limit) -> Judge {
  claim result.limit == limit and result.peaks.added.is_empty()

  Judge { limit, spell_start: limit.first, next_frame: limit.first }
}

// Readings have to be added in the order of their frames.
pub fn Judge.add(edit self, frame: Size, reading: Reading) {
  claim @limit == old @limit
  claim if @limit.applies_to(frame) {
    @peaks.added == old @peaks.added + [(frame, reading)]
  } else {
    identical(self, old self)
  }

  if not @limit.applies_to(frame) { return }

  // The earliest doubt and the earliest breach are kept. The doubt has to be found before anything
  // changes, since it goes by the spell that led up to this reading.
  if @doubt is none and @doubt_from(frame, reading) is some(doubt) { @doubt = doubt }
  if @breach is none and breach_of(@limit, reading) is some(reason) {
    @breach = Finding { reason, frame }
  }

  if reading is :measured(_) | :no_range {
    @spell_start = frame + 1
    @awaits_switch = false
  } else {
    if frame > @next_frame { @spell_start = frame }  // Missing frames end a spell.
    @awaits_switch = reading is :clipped_low(some(_)) | :clipped_high(some(_))
    @longest_spell = max(@longest_spell, frame + 1 - @spell_start)
  }

  @next_frame = frame + 1
  @peaks.add(frame, reading)

  proof if window.is_in_order(@peaks.added) {
    longest_spell_grows(old @peaks.added, (frame, reading), @spell_start, old @longest_spell)
    only_the_latest_spell_grows(old @peaks.added, (frame, reading), @spell_start, @limit.blind)
    only_the_latest_spell_is_answered(
      old @peaks.added,
      (frame, reading),
      old @spell_start,
      @spell_start,
    )

    // The only new reasons for `blind` are the spell that just ended, and the one under way.
    prove every start: Int {
      @has_given(start, :blind)
        == ((old self).has_given(start, :blind)
          or (start == old @spell_start
            and window.is_unanswered_clip(@peaks.added, old @next_frame - 1))
          or (start == @spell_start and @next_frame - start > @limit.blind))
    }
  }
}

// The earliest reason to be unknown that the next reading shows. A spell starts before whatever
// ends it, so its own doubt comes first.
fn Judge.doubt_from(self, frame: Size, reading: Reading) -> Finding? {
  if frame > @next_frame { return @doubt_if_next_is_missing() }

  // For speed, these are plain tests and not a match, with the commonest reading first.
  if reading is :measured(value) { return @doubt_if_spell_ends(value.is_switch) }
  if reading is :no_range {
    return @doubt_if_spell_ends() else Finding { reason: :no_range, frame }
  }

  is_too_long = frame + 1 - @spell_start > @limit.blind
  if is_too_long { Finding { reason: :blind, frame: @spell_start } } else { none }
}

// The rule about switches: a spell may only end on a settled clip if a switch comes next. A switch
// that's unsettled or clipped doesn't end the spell, but leaves it with no settled clip at its end.
fn Judge.doubt_if_spell_ends(self, is_switch_next: Bool = false) -> Finding? {
  if @awaits_switch and not is_switch_next {
    Finding { reason: :blind, frame: @spell_start }
  } else {
    none
  }
}

fn Judge.doubt_if_next_is_missing(self) -> Finding {
  @doubt_if_spell_ends() else Finding { reason: :missing, frame: @next_frame }
}

fn breach_of(limit: Limit, reading: Reading) -> Reason? {
  match reading {
    :measured(value) if value.microvolts > limit.high => :above
    :measured(value) if value.microvolts < limit.low => :below
    :clipped_high(some(bound)) if bound.microvolts > limit.high => :clipped_high
    :clipped_low(some(bound)) if bound.microvolts < limit.low => :clipped_low
    else => none
  }
}

// Returns none if the limit passes. `length` is the recording's, in frames, including lost ones.
// It's none if the recording lacks its last block.
pub fn Judge.finding(self, length: Size?) -> Finding? {
  claim if window.is_in_order(@peaks.added)
      and (length is not some(frames) or window.frame_after(@peaks.added) <= frames) {
    window.is_right(result, @limit, @peaks.added, length)
  }

  if @breach is not none { return @breach }

  is_covered = match @limit.last {
    :frame(last) => last < @next_frame
    :end => length is some(frames) and max(frames - 1, @limit.first) < @next_frame
  }

  // A switch outside the window excuses nothing, so the last spell ends without one.
  last_doubt: Finding? = if is_covered {
    @doubt_if_spell_ends()
  } else {
    @doubt_if_next_is_missing()
  }

  doubt = @doubt else last_doubt

  // With nothing measured, the first frame is missing, has no range, or else starts a spell.
  if @peaks.minimum is none and doubt?.frame != @limit.first {
    return Finding { reason: :blind, frame: @limit.first }
  }

  doubt
}

pub fn Judge.verdict(self, length: Size?) -> Verdict {
  @finding(length)?.reason.verdict else :passed
}
