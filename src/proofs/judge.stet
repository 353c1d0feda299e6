part of judge

spec fn Judge.has_right_frames(self) -> Bool {
  @next_frame == max(window.frame_after(@peaks.added), @limit.first)
    and (@next_frame == @limit.first) == @peaks.added.is_empty()
    and (if @limit.last is :frame(last) { @next_frame <= last + 1 })
    and every frame: Int {
      if window.reading_at(@peaks.added, frame) is not none { @limit.first <= frame < @next_frame }
    }
}

spec fn Judge.has_right_spell(self) -> Bool {
  @limit.first <= @spell_start <= @next_frame
    and not window.is_blind(@peaks.added, @spell_start - 1)
    and window.is_blind_for(@peaks.added, @spell_start, @next_frame - @spell_start)
    and @awaits_switch == window.is_settled_clip(@peaks.added, @next_frame - 1)
    and @awaits_switch == window.starts_unanswered_spell(@peaks.added, @spell_start)
}

// Whether a frame gives this reason, even if a switch comes next.
spec fn Judge.has_given(self, frame: Int, reason: Reason) -> Bool {
  if reason == :blind and frame == @spell_start {
    window.starts_long_spell(@peaks.added, frame, @limit.blind)
  } else {
    window.gives(@limit, @peaks.added, @limit.blind, frame, reason)
  }
}

// Whether `kept` is the earliest reason for this verdict in the frames so far.
spec fn Judge.is_earliest(self, kept: Finding?, verdict: Verdict) -> Bool {
  (if kept is some(found) {
    found.reason.verdict == verdict
      and @limit.first <= found.frame < @next_frame
      and @has_given(found.frame, found.reason)
  })
    and every frame in @limit.first..@next_frame {
      every reason: Reason {
        if reason.verdict == verdict and @has_given(frame, reason) {
          kept is some(found) and found.frame <= frame
        }
      }
    }
}

// Whether the frames from `start` to the latest are one whole spell, which may be empty.
spec fn is_latest_spell(seen: [(Size, Reading)], start: Int) -> Bool {
  window.is_in_order(seen)
    and 0 <= start <= window.frame_after(seen)
    and not window.is_blind(seen, start - 1)
    and window.is_blind_for(seen, start, window.frame_after(seen) - start)
}

proof fn longest_spell_grows(
  earlier: [(Size, Reading)],
  latest: (Size, Reading),
  spell_start: Int,
  longest: Int,
) {
  spec seen = earlier + [latest]
  spec frames = max(longest, latest.0 + 1 - spell_start)

  require is_latest_spell(seen, spell_start), window.is_longest_spell(earlier, longest)

  claim window.is_longest_spell(seen, frames)
}

proof fn only_the_latest_spell_grows(
  earlier: [(Size, Reading)],
  latest: (Size, Reading),
  spell_start: Int,
  allowed: Size,
) {
  spec seen = earlier + [latest]

  require is_latest_spell(seen, spell_start)

  claim every start: Int {
    window.starts_long_spell(seen, start, allowed)
      == (window.starts_long_spell(earlier, start, allowed)
        or (start == spell_start and start + allowed <= latest.0))
  }
}

// A new reading can only answer a clip that was the latest, or be an unanswered one itself.
proof fn only_the_latest_spell_is_answered(
  earlier: [(Size, Reading)],
  latest: (Size, Reading),
  earlier_start: Int,
  spell_start: Int,
) {
  spec seen = earlier + [latest]
  spec end = window.frame_after(earlier)

  require is_latest_spell(seen, spell_start)
  require earlier.is_empty() or is_latest_spell(earlier, earlier_start)

  claim every start: Int {
    if window.starts_unanswered_spell(earlier, start) { window.is_blind(earlier, start) }
  }

  claim every start: Int {
    window.starts_unanswered_spell(seen, start)
      == ((start == spell_start and window.is_settled_clip(seen, latest.0))
        or if start == earlier_start {
          window.is_unanswered_clip(seen, end - 1)
        } else {
          window.starts_unanswered_spell(earlier, start)
        })
  }
}
