import ./blocks { Marker, Range, Sample, Setup }
import ./channel { Value }
import ./peaks { Peak }
import ./recordings { blocks_of, marked, packed, plain }

// What became of a block on its way into the file.
type Fate = kept | also_kept | dropped | corrupted | cut | repeated | after_noise | from_other_run

// A recording that's mostly plain samples, so that channels settle and markers are worth losing.
fn recording(setup: Setup, frames: Size, special: [(u16, Sample)]) -> List<Block> {
  var samples = List.filled_by(frames * setup.channels, i => plain(i16(i * 37 % 201 - 100)))
  if samples.is_empty() { return blocks_of(setup, []) }
  for index in 0..setup.channels { samples[index] = marked(:volts_2, i16(index), 5) }
  for (position, sample) in special { samples[Int(position) * 61 % samples.size] = sample }
  blocks_of(setup, samples)
}

fn damaged(block: Block, fate: Fate) -> List<u8> {
  bytes = packed([block])
  match fate {
    :kept | :also_kept => bytes
    :dropped => []
    :corrupted => concat([bytes[..9], [~bytes[9]], bytes[10..]])
    :cut => copy bytes[..9]
    :repeated => bytes + bytes
    :after_noise => concat([[0xa5, 0x5a], bytes])
    :from_other_run => packed([Block { ..block, setup: Setup { ..block.setup, run: 2 } }])
  }
}

// The model, which looks back over a channel's samples since the last damage. The last of them is
// the one to judge.
fn model_reading(samples: [Sample], settling: u8) -> Reading {
  marker = samples.filter_map(sample => sample.marker).last() else return :no_range
  count = Int(samples[samples.size - 1].count)
  if count == 2047 { return :clipped_high }
  if count == -2047 { return :clipped_low }

  for at in max(samples.size - settling, 0)..samples.size {
    stated = samples[at].marker else continue
    before = samples[..at].filter_map(sample => sample.marker).last()
    if before?.range != stated.range { return :unsettled }
  }

  step = 10.pow(Int(marker.range) + 1)
  :measured(Value { microvolts: (count - marker.zero) * step, range: marker.range })
}

fn model_rows(original: [Block], fates: [Fate]) -> List<Row> {
  setup = original[0].setup
  var rows = List<Row>(), since_damage = List.filled(setup.channels, List<Sample>())
  for number, block in original {
    is_lost = fates[number] is :dropped | :corrupted | :cut | :from_other_run
    if is_lost or fates[number] == :after_noise or (number > 0 and fates[number - 1] == :repeated) {
      for edit samples in since_damage { samples.clear() }
    }

    if is_lost { continue }
    for at, sample in block.samples {
      index = at % setup.channels
      since_damage[index].push(sample)
      reading = model_reading(since_damage[index], setup.settling)
      frame = number * 64 + at / setup.channels
      rows.push(Row { frame, channel: index + 1, count: sample.count, reading })
    }
  }

  rows
}

fn expect_peaks(peaks: Peaks, rows: [Row]) {
  measured = rows.filter_map(row => {
    if row.reading is :measured(value) { Peak { value, frame: row.frame } } else { none }
  })

  expect peaks.minimum == measured.min_by(peak => (peak.value.microvolts, peak.frame))
  expect peaks.maximum == measured.min_by(peak => (-peak.value.microvolts, peak.frame))
  expect peaks.measured == measured.size
  expect peaks.clipped_low == rows.count(row => row.reading == :clipped_low)
  expect peaks.clipped_high == rows.count(row => row.reading == :clipped_high)
  expect peaks.unsettled == rows.count(row => row.reading == :unsettled)
  expect peaks.no_range == rows.count(row => row.reading == :no_range)
}

type FewChannels = u8 where 1 <= it <= 3

test "a survey matches a plain model, whatever happens to the blocks" (
  channels: FewChannels,
  settling: u8,
  frames_short: u8,
  special: List<(u16, Sample)>,
  chosen_fates: [Fate; 5],
) {
  original = recording(Setup { run: 1, channels, settling }, 256 - Int(frames_short), special)
  var fates = copy chosen_fates[..original.size], file = List<u8>()
  for number, block in original {
    // The first sound block says which run the file is, as a test below shows.
    is_first = fates[..number].all(fate => fate is :dropped | :corrupted | :cut)
    if is_first and fates[number] == :from_other_run { fates[number] = :kept }
    file.extend(damaged(block, fates[number]))
  }

  var rows = List<Row>()
  survey = Survey.of(file, row => rows.push(row))
  expect rows == model_rows(original, fates)
  expect survey.frames == rows.size / channels
  expect survey.is_healthy() == fates.all(fate => fate is :kept | :also_kept)
  for index, peaks in survey.peaks {
    expect_peaks(peaks, rows.filter(row => row.channel == index + 1))
  }
}

const pair = Setup { run: 1, channels: 2, settling: 1 }

test "a lost switch can't make a false peak, and each channel recovers by itself" {
  var samples = List.filled(2 * 140, plain(100))
  samples[0] = marked(:volts_200, 0, 1)
  samples[1] = marked(:volts_2, 0, 1)
  samples[2 * 70] = marked(:millivolts_20, 0, 1)
  samples[2 * 129] = plain(2000)  // This is 20 mV, but would be 200 V on the old range.
  samples[2 * 135] = marked(:millivolts_20, 0, 1)
  original = blocks_of(pair, samples)

  survey = Survey.of(packed([original[0], original[2]]), _ => {})
  expect survey.peaks[0].maximum?.value.microvolts == 10_000_000
  expect survey.peaks[0].minimum?.frame == 136
  expect (survey.peaks[0].no_range, survey.peaks[1].no_range) == (7, 12)
}

test "a file that's cut anywhere isn't healthy" {
  file = packed(recording(pair, 128, []))
  expect Survey.of(file, _ => {}).is_healthy()
  for size in 0..file.size {
    expect not Survey.of(file[..size], _ => {}).is_healthy()
  }
}

test "the first sound block says which run the file is" {
  other = recording(Setup { ..pair, run: 2, channels: 3 }, 64, [])
  survey = Survey.of(packed([other[0]] + recording(pair, 200, [])), _ => {})
  expect survey.frames == 64 and survey.peaks.size == 3 and not survey.is_healthy()
}
