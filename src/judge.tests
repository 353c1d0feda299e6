import ./channel { Value }
import ./limits { Last }
import ./verdict_model { Outcome }

const strict = Limit { name: "a", channel: 1, low: -10, high: 10, first: 0, last: :end, blind: 0 }

fn value_of(microvolts: Int) -> Value {
  Value { microvolts, range: :millivolts_20, is_switch: false }
}

const inside: Reading = :measured(value_of(0))
const switched: Reading = :measured(Value { ..value_of(0), is_switch: true })

fn judged(limit: Limit, readings: [Reading?], has_ended: Bool = true) -> Outcome {
  var judge = Judge.new(limit)
  for frame, found in readings {
    if found is some(reading) { judge.add(frame, reading) }
  }

  Outcome.from_judge(judge, if has_ended { readings.size } else { none })
}

fn at(frame: Int, reason: Reason) -> Finding { Finding { reason, frame } }

test "a failure outranks an earlier doubt, and BLIND doesn't excuse it" {
  expect judged(Limit { ..strict, blind: 9 }, [
    none,
    :no_range,
    :clipped_high(value_of(11)),
    :measured(value_of(-11)),
  ]).finding == at(2, :clipped_high)
}

test "a clipped sample says nothing about the other limit" {
  reading: Reading = each(:clipped_high(value_of(-11)), :clipped_low(value_of(11)))
  expect judged(strict, [inside, reading]).finding == at(1, :blind)
}

test "a missing frame ends a spell, and BLIND doesn't excuse it" {
  outcome = judged(Limit { ..strict, blind: 1 }, [inside, :unsettled, none, :unsettled])
  expect outcome.finding == at(2, :missing) and outcome.longest_spell == 1
}

test "with nothing measured, even an allowed spell comes before a later reason" {
  expect judged(Limit { ..strict, blind: 9 }, [
    :unsettled,
    each(none, :no_range, :unsettled),
  ]).finding == at(0, :blind)
}

test "a switch after missing frames doesn't excuse the clip before them" {
  expect judged(Limit { ..strict, blind: 9 }, [
    inside,
    :clipped_high(value_of(10)),
    none,
    switched,
  ]).finding == at(1, :blind)
}

test "a window to the end is never empty, and has no end if the recording hasn't" {
  expect judged(strict, [inside]).finding is none
  expect judged(strict, []).finding == at(0, :missing)
  expect judged(Limit { ..strict, first: 1 }, [inside]).finding == at(1, :missing)
  expect judged(strict, [inside], has_ended: false).finding == at(1, :missing)
}

// Every kind of frame, with values on each limit and just beyond it. The first eleven don't fail.
const kinds: List<Reading?> = [
  :unsettled,
  :measured(value_of(10)),
  none,
  :no_range,
  :clipped_high(value_of(10)),
  switched,
  :measured(value_of(-10)),
  :clipped_low(none),
  :clipped_high(none),
  :clipped_low(value_of(-10)),
  inside,
  :measured(value_of(11)),
  :measured(value_of(-11)),
  :clipped_low(value_of(-11)),
  :clipped_high(value_of(11)),
]

// Tries every recording of this many frames, of the first `kind_count` kinds, in every window.
fn expect_model(frames: Size, kind_count: Size) {
  for choice in 0..kind_count.pow(frames) {
    readings = List.filled_by(frames, frame => kinds[choice / kind_count.pow(frame) % kind_count])
    for first in 0..=frames {
      for last in [Last.end]
          + List.filled_by(frames + 1 - first, more => Last.frame(first + more)) {
        for blind in 0..3 {
          limit = Limit { ..strict, first, last, blind }
          expect judged(limit, readings, true) == Outcome.of(limit, readings, true)
          expect judged(limit, readings, false) == Outcome.of(limit, readings, false)
        }
      }
    }
  }
}

test "any three frames are judged as the model judges them" { expect_model(3, kinds.size) }

test "so is any mix of five that are blind, measured, missing or without a range" {
  expect_model(5, 4)
}

test "so is any mix of four that also has settled clips and switches" { expect_model(4, 6) }
