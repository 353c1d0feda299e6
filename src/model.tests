// A plain model of the whole program. It damages a recording block by block, and works out what
// should be made of it from what it did, without reading the file.
import ./blocks { Block, ChannelCount, Range, Sample, Setup }
import ./channel { Reading, Value }
import ./limits { ChannelNumber, Last, Limit }
import ./peaks { Peak }
import ./recordings { blocks_of, marked, packed, plain }
import ./sequence { Gap, Loss }
import ./survey { Row }
import ./verdict_model { Outcome }

// What became of a block on its way into the file. `kept_for_odds` means the same as `kept`. It's a
// second case so that generated tests draw intact blocks more often, and so get longer healthy
// runs.
pub type Fate =
  | kept
  | kept_for_odds
  | dropped
  | corrupted
  | cut
  | repeated
  | after_noise
  | from_other_run

fn is_lost(fate: Fate) -> Bool { fate is :dropped | :corrupted | :cut | :from_other_run }

// A recording that's mostly plain samples, so that channels settle and markers are worth losing.
pub fn recording(setup: Setup, frames: Size, special: [(u16, Sample)]) -> List<Block> {
  var samples = List.filled_by(frames * setup.channels, i => plain(i16(i * 37 % 201 - 100)))
  if samples.is_empty() { return blocks_of(setup, []) }
  for index in 0..setup.channels { samples[index] = marked(:volts_2, i16(index), 5) }
  for (position, sample) in special { samples[Int(position) * 61 % samples.size] = sample }
  blocks_of(setup, samples)
}

const noise: List<u8> = [0xa5, 0x5a]

fn damaged(block: Block, fate: Fate) -> List<u8> {
  bytes = packed([block])
  match fate {
    :kept | :kept_for_odds => bytes
    :dropped => []
    :corrupted => concat([bytes[..9], [~bytes[9]], bytes[10..]])
    :cut => copy bytes[..9]
    :repeated => bytes + bytes
    :after_noise => concat([noise, bytes])
    :from_other_run => packed([Block { ..block, setup: Setup { ..block.setup, run: 2 } }])
  }
}

fn has_switch_in_last(samples: [Sample], how_many: u8) -> Bool {
  for at in max(samples.size - how_many, 0)..samples.size {
    stated = samples[at].marker else continue
    before = samples[..at].filter_map(sample => sample.marker).last()
    if before?.range != stated.range { return true }
  }

  false
}

// The model, which looks back over a channel's samples since the last damage. The last of them is
// the one to judge.
fn model_reading(samples: [Sample], settling: u8, min_settling: u8) -> Reading {
  marker = samples.filter_map(sample => sample.marker).last() else return :no_range
  count = Int(samples[samples.size - 1].count)
  step = 10.pow(Int(marker.range) + 1)
  var settled: Value? = Value {
    microvolts: (count - marker.zero) * step,
    range: marker.range,
    is_switch: has_switch_in_last(samples, 1),
  }

  if has_switch_in_last(samples, settling) { settled = none }
  if has_switch_in_last(samples, min_settling) { settled = none }

  if count == 2047 { return :clipped_high(settled) }
  if count == -2047 { return :clipped_low(settled) }
  if settled is some(value) { :measured(value) } else { :unsettled }
}

fn model_rows(original: [Block], fates: [Fate], min_settling: u8) -> List<Row> {
  setup = original[0].setup
  var rows = List<Row>(), since_damage = List.filled(setup.channels, List<Sample>())
  for number, block in original {
    if is_lost(fates[number])
        or fates[number] == :after_noise
        or (number > 0 and fates[number - 1] == :repeated) {
      for edit samples in since_damage { samples.clear() }
    }

    if is_lost(fates[number]) { continue }
    for at, sample in block.samples {
      index = at % setup.channels
      since_damage[index].push(sample)
      reading = model_reading(since_damage[index], setup.settling, min_settling)
      frame = number * 64 + at / setup.channels
      rows.push(Row { frame, channel: index + 1, count: sample.count, reading })
    }
  }

  rows
}

// The damage is whatever lies around the first intact copy of each block.
fn model_gaps(original: [Block], fates: [Fate]) -> List<Gap> {
  var gaps = List<Gap>(), offset: Size = 0, good_until: Size = 0, first_lost = 0, strays = 0
  for number, block in original {
    if not is_lost(fates[number]) {
      start = offset + if fates[number] == :after_noise { noise.size } else { 0 }
      loss: Loss = if first_lost < number {
        :frames(first_lost * 64, number * 64 - 1)
      } else {
        :nothing
      }

      if good_until < start or loss != :nothing {
        gaps.push(Gap { start: good_until, end: start, strays, loss })
      }

      good_until = start + packed([block]).size
      first_lost = number + 1
      strays = 0
    }

    if fates[number] is :repeated | :from_other_run { strays += 1 }
    offset += damaged(block, fates[number]).size
  }

  loss: Loss = if first_lost < original.size { :frames_from(first_lost * 64) } else { :nothing }
  if good_until < offset or loss != :nothing {
    gaps.push(Gap { start: good_until, end: offset, strays, loss })
  }

  gaps
}

// A file, and what should be found in it if `min_settling` is asked for.
pub data Case {
  file: List<u8>,
  min_settling: u8,
  channels: Size,
  rows: List<Row>,
  gaps: List<Gap>,
  is_healthy: Bool,
  length: Size?,
}

pub fn Case.of(original: [Block], chosen_fates: [Fate], min_settling: u8 = 0) -> Case {
  var fates = copy chosen_fates[..original.size], file = List<u8>()
  for number, block in original {
    // The first sound block says which run the file is, as a test in survey.tests shows.
    is_first = fates[..number].all(fate => fate is :dropped | :corrupted | :cut)
    if is_first and fates[number] == :from_other_run { fates[number] = :kept }
    file.extend(damaged(block, fates[number]))
  }

  Case {
    file,
    min_settling,
    channels: if fates.all(is_lost) { 0 } else { original[0].setup.channels },
    rows: model_rows(original, fates, min_settling),
    gaps: model_gaps(original, fates),
    is_healthy: fates.all(fate => fate is :kept | :kept_for_odds),
    length: if is_lost(fates[fates.size - 1]) {
      none
    } else {
      original.sum(block => block.frames())
    },
  }
}

pub fn Case.frames(self) -> Size { @rows.count(row => row.channel == 1) }

pub fn Case.rows_of(self, channel: Int) -> List<Row> { @rows.filter(row => row.channel == channel) }

pub fn Case.outcome_of(self, limit: Limit) -> Outcome {
  var readings = List<Reading?>()
  for row in @rows_of(limit.channel) {
    readings.grow_to(row.frame, none)
    readings.push(row.reading)
  }

  if @length is some(frames) { readings.grow_to(frames, none) }
  Outcome.of(limit, readings, @length is not none)
}

// The makings of a limit whose window and volts are near those of these recordings.
pub data Sketch { channel: u8, low: u16, high: u16, first: u8, span: u8?, blind: u8 }

// Its channel may be one more than the recording has.
pub fn Sketch.limit(self, channels: ChannelCount) -> Limit {
  Limit {
    name: "from-{@first}",
    channel: Int(@channel) % min(channels + 1, 16) + 1,
    low: -100_000 - Int(@low) * 1_000,
    high: 90_000 + Int(@high) * 1_000,
    first: @first,
    last: if @span is some(span) { :frame(Int(@first) + span) } else { :end },
    blind: @blind,
  }
}

// For `eventful`: windows that start and stop on both sides of each block's edge.
pub fn edge_limits(channel: ChannelNumber) -> List<Limit> {
  var limits = List<Limit>()
  for edge in 64..=512 by 64 {
    for first in [edge - 64, edge - 1] {
      for last in [Last.frame(first + 2), :frame(edge - 1), :frame(edge), :end] {
        for high in [1_500_000, 300_000_000] {
          limits.push(Limit { name: "edge", channel, low: -high, high, first, last, blind: 2 })
        }
      }
    }
  }

  limits
}

pub fn measured_in(rows: [Row]) -> List<Peak> {
  rows.filter_map(row => {
    if row.reading is :measured(value) { Peak { value, frame: row.frame } } else { none }
  })
}

// How many rows are clipped low, are clipped high, are unsettled and have no range.
pub fn unmeasured_in(rows: [Row]) -> [Int; 4] {
  [
    rows.count(row => row.reading is :clipped_low(_)),
    rows.count(row => row.reading is :clipped_high(_)),
    rows.count(row => row.reading is :unsettled),
    rows.count(row => row.reading is :no_range),
  ]
}

pub fn minimum_of(rows: [Row]) -> Peak? {
  measured_in(rows).min_by(peak => (peak.value.microvolts, peak.frame))
}

pub fn maximum_of(rows: [Row]) -> Peak? {
  measured_in(rows).min_by(peak => (-peak.value.microvolts, peak.frame))
}

// Eight blocks, in which each channel has its own zero correction, uses every range and clips at
// both limits. With `every_fate`, each channel also loses its range.
pub fn eventful(channels: ChannelCount) -> List<Block> {
  blocks_of(Setup { run: 1, channels, settling: 2 }, List.filled_by(500 * channels, at => {
    (frame, index) = (at / channels, at % channels)
    count = i16(at * 37 % 4001 - 2000)
    match (frame + index) % 23 {
      0 => marked(Range.all[(frame / 23 + index) % 5], i16(index - 8), count)
      5 | 6 => plain(-2047)
      9 => plain(2047)
      else => plain(count)
    }
  }))
}

pub const every_fate: List<Fate> = [
  :kept,
  :dropped,
  :repeated,
  :kept,
  :corrupted,
  :from_other_run,
  :after_noise,
  :cut,
]
