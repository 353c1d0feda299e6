// Passes each reading to the judges that may need it, so that a limit takes almost no time outside
// its own channel and window.
import ./blocks { max_channels }
import ./channel { Reading }
import ./judge { Judge }
import ./limits { ChannelNumber, Limit }
import ./window

// How many frames go by before the judges on duty are chosen again. It only affects speed.
const shift_frames = 256

pub type Panel {
  pub readonly judges: List<Judge>,
  shift: Int = -1,

  // For each channel, the positions of its judges whose windows reach into this shift.
  on_duty: List<List<Size>> = [],
  pub readonly limits: ProofOnly<List<Limit>>,
}
  claim @judges.size == @limits.size and every at, judge in @judges { judge.limit == @limits[at] }
  claim if @shift >= 0 { is_roster(@on_duty, @limits, @shift * shift_frames) }

// Whether each limit that's needed in a shift is listed once, and only under its own channel.
spec fn is_roster(on_duty: [List<Size>], limits: [Limit], first_frame: Int) -> Bool {
  on_duty.size == max_channels
    and (every index, listed in on_duty {
      every place, at in listed {
        at < limits.size
          and limits[at].channel == index + 1
          and every before in 0..place { listed[before] < at }
      }
    })
    and every at, limit in limits {
      every frame in first_frame..first_frame + shift_frames {
        if window.has_frame(limit, none, frame) { on_duty[limit.channel - 1].has(at) }
      }
    }
}

pub fn Panel.new(limits: [Limit]) -> Panel {
  claim result.limits == limits and every judge in result.judges { judge.peaks.added.is_empty() }

  Panel { judges: limits.map(limit => Judge.new(limit)), limits: proof_only(limits) }
}

pub fn Panel.add(edit self, channel: ChannelNumber, frame: Size, reading: Reading) {
  claim @limits == old @limits
  claim every at, judge in @judges {
    judge.peaks.added
      == if judge.limit.channel == channel and window.has_frame(judge.limit, none, frame) {
        (old @judges)[at].peaks.added + [(frame, reading)]
      } else {
        (old @judges)[at].peaks.added
      }
  }

  shift = frame / shift_frames
  if shift != @shift {
    @on_duty = roster(@judges, shift * shift_frames)
    @shift = shift
  }

  listed = @on_duty[channel - 1]
  for done, at in listed {
    invariant every other, judge in @judges {
      judge.peaks.added
        == if listed[..done].has(other) and window.has_frame(judge.limit, none, frame) {
          (old @judges)[other].peaks.added + [(frame, reading)]
        } else {
          (old @judges)[other].peaks.added
        }
    }

    @judges[at].add(frame, reading)
  }
}

fn roster(judges: [Judge], first_frame: Size) -> List<List<Size>> {
  spec limits = judges.map(judge => judge.limit)
  claim is_roster(result, limits, first_frame)

  var on_duty = List.filled(max_channels, List<Size>())
  for at, judge in judges {
    // Positions are added in order, so no judge is listed twice.
    invariant is_roster(on_duty, limits[..at], first_frame)

    if judge.limit.overlaps(first_frame, first_frame + shift_frames - 1) {
      on_duty[judge.limit.channel - 1].push(at)
    }
  }

  on_duty
}
