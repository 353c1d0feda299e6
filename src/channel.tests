import ./recordings { marked, plain }

fn read_all(edit channel: Channel, samples: [Sample]) -> List<Reading> {
  samples.map(sample => channel.read(sample))
}

fn readings(settling: u8, samples: [Sample]) -> List<Reading> {
  var channel = Channel.new(settling)
  read_all(edit channel, samples)
}

fn measured(microvolts: Int, range: Range, is_switch: Bool = false) -> Reading {
  :measured(Value { microvolts, range, is_switch })
}

fn on_2v(microvolts: Int, is_switch: Bool = false) -> Value {
  Value { microvolts, range: :volts_2, is_switch }
}

test "each range has its own step, after the zero correction" {
  expect readings(0, Range.all.map(range => marked(range, -3, 120))) == [
    measured(1_230, :millivolts_20, is_switch: true),
    measured(12_300, :millivolts_200, is_switch: true),
    measured(123_000, :volts_2, is_switch: true),
    measured(1_230_000, :volts_20, is_switch: true),
    measured(12_300_000, :volts_200, is_switch: true),
  ]

  expect readings(0, [marked(:volts_200, 2047, -2046)])
    == [measured(-409_300_000, :volts_200, is_switch: true)]
}

test "clipping depends on the raw count, and not on the corrected one" {
  expect readings(0, [marked(:volts_2, 50, 2047), plain(-2047), plain(-1997), plain(2046)]) == [
    :clipped_high(on_2v(1_997_000, is_switch: true)),
    :clipped_low(on_2v(-2_097_000)),
    measured(-2_047_000, :volts_2),
    measured(1_996_000, :volts_2),
  ]
}

test "a switch while settling starts the count again" {
  expect readings(2, [marked(:volts_2, 0, 1), marked(:volts_20, 0, 1), plain(1), plain(1)])
    == [:unsettled, :unsettled, :unsettled, measured(10_000, :volts_20)]
}

test "a clipped sample counts toward settling" {
  expect readings(2, [marked(:volts_2, 0, 2047), plain(1), plain(1)])
    == [:clipped_high(none), :unsettled, measured(1_000, :volts_2)]
}

test "a clipped sample has a bound only once it has had its settling time" {
  expect readings(2, [marked(:volts_2, 0, 2047), plain(-2047), plain(-2047)])
    == [:clipped_high(none), :clipped_low(none), :clipped_low(on_2v(-2_047_000))]
}

test "a marker for the same range changes the zero, and neither starts nor ends settling" {
  expect readings(2, [marked(:volts_2, 0, 9), marked(:volts_2, 1, 9), marked(:volts_2, 2, 9)])
    == [:unsettled, :unsettled, measured(7_000, :volts_2)]
}

test "the longest settling time is counted in full" {
  all = readings(255, List.filled(256, marked(:volts_2, 0, 1)))
  expect all[254] == :unsettled and all[255] == measured(1_000, :volts_2)
}

test "there are no values before the first marker" {
  expect readings(0, [plain(1), plain(2047)]) == [:no_range, :no_range]
}

test "after damage, even the same range has to be stated and to settle" {
  var channel = Channel.new(1)
  _ = read_all(edit channel, [marked(:volts_2, 0, 1), plain(1)])
  channel.note_damage()
  expect read_all(edit channel, [plain(1), plain(1), marked(:volts_2, 0, 1), plain(1)])
    == [:no_range, :no_range, :unsettled, measured(1_000, :volts_2)]
}
