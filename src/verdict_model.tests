// A plain model of a verdict. It lays out every frame of the window, lists every reason that they
// give, and picks the earliest. So it's only for short windows.
import ./channel { Reading }
import ./judge { Finding, Judge, Reason }
import ./limits { Limit }

pub data Outcome { minimum: Int?, maximum: Int?, longest_spell: Int, finding: Finding? }

// The program's answer, to compare with the model's.
pub fn Outcome.from_judge(judge: Judge, length: Size?) -> Outcome {
  Outcome {
    minimum: judge.peaks.minimum?.value.microvolts,
    maximum: judge.peaks.maximum?.value.microvolts,
    longest_spell: judge.longest_spell,
    finding: judge.finding(length),
  }
}

// `readings` has one item for each frame of the recording, which is none if the frame was lost.
pub fn Outcome.of(limit: Limit, readings: [Reading?], has_ended: Bool) -> Outcome {
  last = match limit.last {
    :frame(frame) => frame
    :end if has_ended => max(readings.size - 1, limit.first)
    :end => readings.size + limit.first + 10  // That's as good as forever.
  }

  window = List.filled_by(last + 1 - limit.first, at => {
    Frame { number: limit.first + at, reading: readings.get(limit.first + at) else none }
  })

  measured = window.filter_map(frame => {
    if frame.reading is some(:measured(value)) { value.microvolts } else { none }
  })

  var failures = List<Finding>(), doubts = List<Finding>()
  for frame in window {
    match frame.reading {
      some(:measured(value)) if value.microvolts > limit.high => failures.push(frame.gives(:above))
      some(:measured(value)) if value.microvolts < limit.low => failures.push(frame.gives(:below))
      some(:clipped_high(some(value))) if value.microvolts > limit.high =>
        failures.push(frame.gives(:clipped_high))
      some(:clipped_low(some(value))) if value.microvolts < limit.low =>
        failures.push(frame.gives(:clipped_low))
      some(:no_range) => doubts.push(frame.gives(:no_range))
      none => doubts.push(frame.gives(:missing))
      else => {}
    }
  }

  spells = window.split_where(frame => not frame.is_blind()).filter(spell => not spell.is_empty())
  for spell in spells {
    last_blind = spell[spell.size - 1]
    is_settled_clip = last_blind.reading is some(:clipped_low(some(_)) | :clipped_high(some(_)))
    next = window.first_where(frame => frame.number == last_blind.number + 1)
    is_before_switch =
      next is some(after) and after.reading is some(:measured(value)) and value.is_switch
    if spell.size > limit.blind
        or measured.is_empty()
        or (is_settled_clip and not is_before_switch) {
      doubts.push(spell[0].gives(:blind))
    }
  }

  Outcome {
    minimum: measured.min(),
    maximum: measured.max(),
    longest_spell: spells.map(spell => spell.size).max() else 0,
    finding: failures.min_by(found => found.frame) else doubts.min_by(found => found.frame),
  }
}

data Frame { number: Int, reading: Reading? }

fn Frame.gives(self, reason: Reason) -> Finding { Finding { reason, frame: @number } }

fn Frame.is_blind(self) -> Bool {
  @reading is some(:clipped_low(_) | :clipped_high(_) | :unsettled)
}
