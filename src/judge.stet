// Judges one limit from its channel's readings. Missing frames show as a jump in the frame number,
// so they take no time, however many there are.
import ./channel { Reading }
import ./limits { Limit }
import ./peaks { Peaks }
import ./window

part proofs/judge

pub table Verdict | label: Str {
  passed          | "pass"
  failed          | "fail"
  unknown         | "unknown"
}

pub table Reason | label: Str     | verdict: Verdict {
  above          | "above"        | :failed
  below          | "below"        | :failed
  clipped_high   | "clipped high" | :failed
  clipped_low    | "clipped low"  | :failed
  missing        | "missing"      | :unknown
  no_range       | "no range"     | :unknown
  blind          | "blind"        | :unknown
}

// Why a limit doesn't pass, and the frame that shows it.
pub data Finding { reason: Reason, frame: Int }

// The fields only cover readings inside the window.
pub type Judge {
  pub readonly limit: Limit,
  pub readonly peaks: Peaks = Peaks.new(),
  pub readonly longest_spell: Int = 0,

  // The frames in `spell_start..next_frame` are the spell that's under way, if there are any.
  spell_start: Int where 0 <= it,
  next_frame: Int where 0 <= it,

  // Whether that spell's latest sample is a settled clip, which only a switch can excuse.
  awaits_switch: Bool = false,

  // The earliest reason to fail, and the earliest to be unknown.
  breach: Finding? = none,
  doubt: Finding? = none,
}
  claim if window.is_in_order(@peaks.added) { @has_right_frames() }
  claim if window.is_in_order(@peaks.added) { @has_right_spell() }
  claim if window.is_in_order(@peaks.added) {
    window.is_longest_spell(@peaks.added, @longest_spell)
  }
  claim if window.is_in_order(@peaks.added) { @is_earliest(@breach, :failed) }
  claim if window.is_in_order(@peaks.added) { @is_earliest(@doubt, :unknown) }

pub fn Judge.new(limit: Limit) -> Judge {
  claim result.limit == limit and result.peaks.added.is_empty()

  Judge { limit, spell_start: limit.first, next_frame: limit.first }
}

// Readings have to be added in the order of their frames.
pub fn Judge.add(edit self, frame: Size, reading: Reading) {
  claim @limit == old @limit
  claim if @limit.applies_to(frame) {
    @peaks.added == old @peaks.added + [(frame, reading)]
  } else {
    identical(self, old self)
  }

  if not @limit.applies_to(frame) { return }

  if @awaits_switch {
    if frame > @next_frame or ends_spell_without_switch(reading) {
      @doubt = @doubt else Finding { reason: :blind, frame: @spell_start }
    }

    @awaits_switch = false
  }

  @peaks.add(frame, reading)
  if @breach is none and breach_of(@limit, reading) is some(reason) {
    @breach = Finding { reason, frame }
  }

  if frame > @next_frame {
    @doubt = @doubt else Finding { reason: :missing, frame: @next_frame }
    @spell_start = frame
  }

  @next_frame = frame + 1
  match reading {
    :measured(_) => @spell_start = @next_frame
    :no_range => {
      @doubt = @doubt else Finding { reason: :no_range, frame }
      @spell_start = @next_frame
    }
    :clipped_low(_) | :clipped_high(_) | :unsettled => {
      @awaits_switch = reading is :clipped_low(some(_)) | :clipped_high(some(_))
      spell = @next_frame - @spell_start
      @longest_spell = max(@longest_spell, spell)
      if spell > @limit.blind {
        @doubt = @doubt else Finding { reason: :blind, frame: @spell_start }
      }
    }
  }

  proof if window.is_in_order(@peaks.added) {
    longest_spell_grows(old @peaks.added, (frame, reading), @spell_start, old @longest_spell)
    only_the_latest_spell_grows(old @peaks.added, (frame, reading), @spell_start, @limit.blind)
    only_the_latest_spell_is_answered(
      old @peaks.added,
      (frame, reading),
      old @spell_start,
      @spell_start,
    )

    // The only new reasons for `blind` are the spell that just ended, and the one under way.
    prove every start: Int {
      @has_given(start, :blind)
        == ((old self).has_given(start, :blind)
          or (start == old @spell_start
            and window.is_unanswered_clip(@peaks.added, old @next_frame - 1))
          or (start == @spell_start and @next_frame - start > @limit.blind))
    }
  }
}

fn ends_spell_without_switch(reading: Reading) -> Bool {
  match reading {
    :measured(value) => not value.is_switch
    :no_range => true
    :clipped_low(_) | :clipped_high(_) | :unsettled => false
  }
}

fn breach_of(limit: Limit, reading: Reading) -> Reason? {
  match reading {
    :measured(value) if value.microvolts > limit.high => :above
    :measured(value) if value.microvolts < limit.low => :below
    :clipped_high(some(bound)) if bound.microvolts > limit.high => :clipped_high
    :clipped_low(some(bound)) if bound.microvolts < limit.low => :clipped_low
    else => none
  }
}

// Returns none if the limit passes. `length` is the recording's, in frames, including lost ones.
// It's none if the recording lacks its last block.
pub fn Judge.finding(self, length: Size?) -> Finding? {
  claim if window.is_in_order(@peaks.added)
      and (length is not some(frames) or window.frame_after(@peaks.added) <= frames) {
    window.is_right(result, @limit, @peaks.added, length)
  }

  if @breach is not none { return @breach }

  is_covered = match @limit.last {
    :frame(last) => last < @next_frame
    :end => length is some(frames) and max(frames - 1, @limit.first) < @next_frame
  }

  var doubt = @doubt
  if @awaits_switch {
    doubt = doubt else Finding { reason: :blind, frame: @spell_start }
  }

  if not is_covered {
    doubt = doubt else Finding { reason: :missing, frame: @next_frame }
  }

  // With nothing measured, the first frame is missing, has no range, or else starts a spell.
  if @peaks.minimum is none and doubt?.frame != @limit.first {
    return Finding { reason: :blind, frame: @limit.first }
  }

  doubt
}

pub fn Judge.verdict(self, length: Size?) -> Verdict {
  @finding(length)?.reason.verdict else :passed
}
