// Passes each reading to the judges that may need it, so that a limit takes almost no time outside
// its own channel and window.
import ./blocks { max_channels }
import ./channel { Reading }
import ./judge { Judge }
import ./limits { ChannelNumber, Limit }

// How many frames go by before the judges on duty are chosen again. It only affects speed.
const shift_frames = 256

pub type Panel {
  pub readonly judges: List<Judge>,
  shift: Int = -1,

  // For each channel, the positions of its judges whose windows reach into this shift.
  on_duty: List<List<Size>> = [],
}

pub fn Panel.new(limits: [Limit]) -> Panel {
  Panel { judges: limits.map(limit => Judge.new(limit)) }
}

pub fn Panel.add(edit self, channel: ChannelNumber, frame: Size, reading: Reading) {
  shift = frame / shift_frames
  if shift != @shift {
    @on_duty = roster(@judges, shift * shift_frames)
    @shift = shift
  }

  for at in @on_duty[channel - 1] { @judges[at].add(frame, reading) }
}

fn roster(judges: [Judge], first_frame: Size) -> List<List<Size>> {
  var on_duty = List.filled(max_channels, List<Size>())
  for at, judge in judges {
    if judge.limit.overlaps(first_frame, first_frame + shift_frames - 1) {
      on_duty[judge.limit.channel - 1].push(at)
    }
  }

  on_duty
}
