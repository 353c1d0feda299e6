part of judge

spec fn Judge.has_right_frames(self) -> Bool {
  @next_frame == max(window.frame_after(@peaks.added), @limit.first)
    and (@next_frame == @limit.first) == @peaks.added.is_empty()
    and (if @limit.last is :frame(last) { @next_frame <= last + 1 })
    and every frame: Int {
      if window.reading_at(@peaks.added, frame) is not none { @limit.first <= frame < @next_frame }
    }
}

spec fn Judge.has_right_spell(self) -> Bool {
  @limit.first <= @spell_start <= @next_frame
    and not window.is_blind(@peaks.added, @spell_start - 1)
    and window.is_blind_for(@peaks.added, @spell_start, @next_frame - @spell_start)
}

// Whether `kept` is the earliest reason for this verdict in the frames so far.
spec fn Judge.is_earliest(self, kept: Finding?, verdict: Verdict) -> Bool {
  (if kept is some(found) {
    found.reason.verdict == verdict
      and @limit.first <= found.frame < @next_frame
      and window.gives(@limit, @peaks.added, @limit.blind, found.frame, found.reason)
  })
    and every frame in @limit.first..@next_frame {
      every reason: Reason {
        if reason.verdict == verdict
            and window.gives(@limit, @peaks.added, @limit.blind, frame, reason) {
          kept is some(found) and found.frame <= frame
        }
      }
    }
}

// Whether the frames from `start` to the latest are one whole spell, which may be empty.
spec fn is_latest_spell(seen: [(Size, Reading)], start: Int) -> Bool {
  window.is_in_order(seen)
    and 0 <= start <= window.frame_after(seen)
    and not window.is_blind(seen, start - 1)
    and window.is_blind_for(seen, start, window.frame_after(seen) - start)
}

proof fn longest_spell_grows(
  earlier: [(Size, Reading)],
  latest: (Size, Reading),
  spell_start: Int,
  longest: Int,
) {
  spec seen = earlier + [latest]
  spec frames = max(longest, latest.0 + 1 - spell_start)

  require is_latest_spell(seen, spell_start), window.is_longest_spell(earlier, longest)

  claim window.is_longest_spell(seen, frames)
}

proof fn only_the_latest_spell_grows(
  earlier: [(Size, Reading)],
  latest: (Size, Reading),
  spell_start: Int,
  allowed: Size,
) {
  spec seen = earlier + [latest]

  require is_latest_spell(seen, spell_start)

  claim every start: Int {
    window.starts_long_spell(seen, start, allowed)
      == (window.starts_long_spell(earlier, start, allowed)
        or (start == spell_start and start + allowed <= latest.0))
  }
}
