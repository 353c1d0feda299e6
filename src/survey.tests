import ./blocks { ChannelCount, Sample, Setup }
import ./model { Case, Fate, Sketch, edge_limits, eventful, every_fate, recording }
import ./recordings { blocks_of, marked, packed, plain }
import ./verdict_model { Outcome }

fn expect_peaks(peaks: Peaks, rows: [Row]) {
  expect peaks.minimum == model.minimum_of(rows)
  expect peaks.maximum == model.maximum_of(rows)
  expect peaks.measured == model.measured_in(rows).size
  expect [peaks.clipped_low, peaks.clipped_high, peaks.unsettled, peaks.no_range]
    == model.unmeasured_in(rows)
}

fn expect_survey(expected: Case) {
  var rows = List<Row>()
  survey = Survey.of(expected.file, row => rows.push(row), min_settling: expected.min_settling)
  expect rows == expected.rows
  expect survey.frames == expected.frames()
  expect survey.gaps == expected.gaps
  expect survey.is_healthy() == expected.is_healthy
  expect survey.peaks.size == expected.channels
  for index, peaks in survey.peaks { expect_peaks(peaks, expected.rows_of(index + 1)) }
}

test "a survey matches a plain model, whatever happens to the blocks" (
  channels: ChannelCount,
  settling: u8,
  frames_short: u8,
  special: List<(u16, Sample)>,
  fates: [Fate; 5],
) {
  original = recording(Setup { run: 1, channels, settling }, 256 - Int(frames_short), special)
  expect_survey(Case.of(original, fates))
}

test "every number of channels matches the model, with every status on each channel" {
  expected = Case.of(eventful(u8(each(1..=16))), every_fate)
  for channel in 1..=expected.channels {
    expect model.unmeasured_in(expected.rows_of(channel)).all(count => count > 0)
  }

  expect_survey(expected)
}

fn expect_judges(expected: Case, limits: [Limit]) {
  survey = Survey.of(expected.file, _ => {}, limits, expected.min_settling)
  expect survey.panel.judges.map(judge => Outcome.from_judge(judge, survey.length()))
    == limits.map(limit => expected.outcome_of(limit))
}

test "limits are judged as the model judges them, whatever happens to the blocks" (
  setup: Setup,
  frames_short: u8,
  special: List<(u16, Sample)>,
  fates: [Fate; 5],
  sketches: [Sketch; 8],
) {
  original = recording(Setup { ..setup, run: 1 }, 256 - Int(frames_short), special)
  expect_judges(Case.of(original, fates), sketches.map(sketch => sketch.limit(setup.channels)))
}

test "so are windows at the edges of blocks" {
  expected = Case.of(eventful(3), each(every_fate, List.filled(8, Fate.kept)))
  expect_judges(expected, edge_limits(3) + edge_limits(1) + edge_limits(4))
}

test "a survey with any settling time matches the model, whatever happens to the blocks" (
  setup: Setup,
  min_settling: u8,
  special: List<(u16, Sample)>,
  fates: [Fate; 5],
  sketches: [Sketch; 8],
) {
  expected = Case.of(recording(Setup { ..setup, run: 1 }, 300, special), fates, min_settling)
  expect_survey(expected)
  expect_judges(expected, sketches.map(sketch => sketch.limit(setup.channels)))
}

// The file's own time is 2. Its sixth and seventh samples on a range clip, and it switches
// after 23.
test "so does one whose settling time ends near the file's own, a clip or the next switch" {
  min_settling = u8(each(1, 2, 3, 5, 6, 7, 22, 23, 255))
  expected = Case.of(eventful(3), each(every_fate, List.filled(8, Fate.kept)), min_settling)
  expect_survey(expected)
  expect_judges(expected, edge_limits(3))
}

const pair = Setup { run: 1, channels: 2, settling: 1 }

test "a lost switch can't make a false peak, and each channel recovers by itself" {
  var samples = List.filled(2 * 140, plain(100))
  samples[0] = marked(:volts_200, 0, 1)
  samples[1] = marked(:volts_2, 0, 1)
  samples[2 * 70] = marked(:millivolts_20, 0, 1)
  samples[2 * 129] = plain(2000)  // This is 20 mV, but would be 200 V on the old range.
  samples[2 * 135] = marked(:millivolts_20, 0, 1)
  original = blocks_of(pair, samples)

  survey = Survey.of(packed([original[0], original[2]]), _ => {})
  expect survey.peaks[0].maximum?.value.microvolts == 10_000_000
  expect survey.peaks[0].minimum?.frame == 136
  expect (survey.peaks[0].no_range, survey.peaks[1].no_range) == (7, 12)
}

test "a marker that repeats the range excuses a clip only after damage, where it's a switch" {
  var samples = List.filled(66, marked(:volts_2, 0, 1))
  samples[63] = plain(2047)
  original = blocks_of(Setup { run: 1, channels: 1, settling: 0 }, samples)
  (between, verdict) = each(("", Verdict.unknown), ("x", Verdict.passed))
  file = concat([packed(original[..1]), between, packed(original[1..])])
  limit = Limit { name: "a", channel: 1, low: 0, high: 3_000_000, first: 0, last: :end, blind: 1 }
  expect Survey.of(file, _ => {}, [limit]).tally(verdict) == 1
}

test "a file that's cut anywhere isn't healthy" {
  file = packed(recording(pair, 128, []))
  expect Survey.of(file, _ => {}).is_healthy()
  for size in 0..file.size {
    expect not Survey.of(file[..size], _ => {}).is_healthy()
  }
}

test "the first sound block says which run the file is" {
  other = recording(Setup { ..pair, run: 2, channels: 3 }, 64, [])
  survey = Survey.of(packed([other[0]] + recording(pair, 200, [])), _ => {})
  expect survey.frames == 64 and survey.peaks.size == 3 and not survey.is_healthy()
}

test "the longest settling time runs on across blocks, and then ends" {
  survey = Survey.of(packed(recording(pair, 256, [])), _ => {}, min_settling: 255)
  peaks = survey.peaks[each(0, 1)]
  expect peaks.unsettled == 255 and peaks.measured == 1 and peaks.maximum?.frame == 255
}

test "a block with another settling time is damage, even if a longer one is asked for" {
  other = recording(Setup { ..pair, settling: 2 }, 70, [])
  file = packed([recording(pair, 70, [])[0], other[1]])
  survey = Survey.of(file, _ => {}, min_settling: 9)
  expect survey.frames == 64 and not survey.is_healthy()
}
