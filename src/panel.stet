// Passes each reading to the judges that may need it, so that a limit takes almost no time outside
// its own channel and window.
import ./blocks { max_channels }
import ./channel { Reading }
import ./judge { Judge }
import ./limits { ChannelNumber, Limit }
import ./window

// How many frames go by before the judges on duty are chosen again. It only affects speed.
const shift_frames = 256

pub type Panel {
  pub readonly judges: List<Judge>,
  rosters: List<Roster>,  // one for each channel
  pub readonly limits: ProofOnly<List<Limit>>,
  pub readonly latest_frame: ProofOnly<Size> = proof_only(0),
}
  claim @judges.size == @limits.size and every at, judge in @judges { judge.limit == @limits[at] }
  claim @rosters.size == max_channels
  claim every index, roster in @rosters { roster.is_right(@limits, index + 1, @latest_frame) }

// The positions of one channel's judges. Each waits until its window is near, is on duty until
// that's over, and is then dropped.
data Roster {
  waiting: List<Size>,  // The window that starts first is at the end.
  on_duty: List<Size> = [],
  next_shift: Int = 0,
}

// Whether each of the channel's limits that's needed from `frame` on is listed once, and is on duty
// if it's needed before the next shift.
spec fn Roster.is_right(self, limits: [Limit], channel: Int, frame: Int) -> Bool {
  (every at in @waiting { at < limits.size and limits[at].channel == channel })
    and (every at in @on_duty { at < limits.size and limits[at].channel == channel })
    and @waiting.all_distinct(at => at)
    and @on_duty.all_distinct(at => at)
    and (every at in @on_duty { not @waiting.has(at) })
    and @waiting.sorted((a, b) => limits[a].first > limits[b].first)
    and every at, limit in limits {
      if limit.channel == channel and (limit.last is not :frame(last) or frame <= last) {
        @on_duty.has(at) or (@waiting.has(at) and @next_shift <= limit.first)
      }
    }
}

fn Roster.new(limits: [Limit], channel: Int) -> Roster {
  claim result.is_right(limits, channel, 0)

  var waiting = List<Size>()
  for at, limit in limits {
    invariant waiting.all_distinct(listed => listed) and every listed in waiting { listed < at }

    if limit.channel == channel { waiting.push(at) }
  }

  spec unsorted = waiting
  waiting.sort_by_int(at => -limits[at].first)
  proof permutation_distinct(waiting, unsorted, at => at)
  Roster { waiting }
}

// This never looks through all of the judges, since a long recording has very many shifts.
fn Roster.begin_shift(edit self, judges: [Judge], frame: Size, channel: ProofOnly<Int>) {
  spec limits = judges.map(judge => judge.limit)
  proved require @is_right(limits, channel, frame)
  claim @is_right(limits, channel, frame) and frame < @next_shift

  last_frame = frame + shift_frames - 1
  while @waiting.last() is some(at) and judges[at].limit.first <= last_frame {
    invariant @is_right(limits, channel, frame)

    @on_duty.push(at)
    _ = @waiting.pop()
  }

  @on_duty.retain(at => judges[at].limit.last is not :frame(last) or frame <= last)
  @next_shift = last_frame + 1
}

pub fn Panel.new(limits: [Limit]) -> Panel {
  claim result.limits == limits and every judge in result.judges { judge.peaks.added.is_empty() }
  claim result.latest_frame == 0

  Panel {
    judges: limits.map(limit => Judge.new(limit)),
    rosters: List.filled_by(max_channels, index => Roster.new(limits, index + 1)),
    limits: proof_only(limits),
  }
}

// Readings have to be added in the order of their frames.
pub fn Panel.add(edit self, channel: ChannelNumber, frame: Size, reading: Reading) {
  proved require @latest_frame <= frame
  claim @limits == old @limits and @latest_frame == frame
  claim every at, judge in @judges {
    judge.peaks.added
      == if judge.limit.channel == channel and window.has_frame(judge.limit, none, frame) {
        (old @judges)[at].peaks.added + [(frame, reading)]
      } else {
        (old @judges)[at].peaks.added
      }
  }

  @latest_frame = proof_only(frame)
  if frame >= @rosters[channel - 1].next_shift {
    @rosters[channel - 1].begin_shift(@judges, frame, proof_only(channel))
  }

  listed = @rosters[channel - 1].on_duty
  for done, at in listed {
    invariant every other, judge in @judges {
      judge.peaks.added
        == if listed[..done].has(other) and window.has_frame(judge.limit, none, frame) {
          (old @judges)[other].peaks.added + [(frame, reading)]
        } else {
          (old @judges)[other].peaks.added
        }
    }

    @judges[at].add(frame, reading)
  }
}
