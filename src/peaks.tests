fn peaks_of(readings: [Reading]) -> Peaks {
  var peaks = Peaks.new()
  for frame, reading in readings { peaks.add(frame, reading) }
  peaks
}

const low = Value { microvolts: -20_000, range: :millivolts_200, is_switch: false }
const high = Value { microvolts: -10_000, range: :volts_20, is_switch: false }

test "a channel with nothing measured has no peaks" {
  peaks =
    peaks_of([:clipped_low(low), :clipped_high(high), :clipped_high(none), :unsettled, :no_range])
  expect peaks.minimum is none and peaks.maximum is none and peaks.measured == 0
  expect (peaks.clipped_low, peaks.clipped_high, peaks.unsettled, peaks.no_range) == (1, 2, 1, 1)
}

test "one measured reading is both peaks" {
  peaks = peaks_of([:unsettled, :measured(low), :clipped_high(high)])
  expect peaks.minimum == Peak { value: low, frame: 1 } and peaks.maximum == peaks.minimum
}

test "a tie goes to the earlier frame, even on another range" {
  same_as_high = Value { ..high, range: :millivolts_20 }
  peaks = peaks_of([:measured(high), :measured(low), :measured(same_as_high), :measured(low)])
  expect peaks.minimum == Peak { value: low, frame: 1 }
  expect peaks.maximum == Peak { value: high, frame: 0 }
  expect peaks.measured == 4
}
