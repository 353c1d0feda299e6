// What a logger's file holds, as FORMAT.md describes it.

pub const full_scale = 2047
pub const max_channels = 16
pub const frames_per_block = 64

pub type Count = i16 where -full_scale <= it <= full_scale
pub type ChannelCount = u8 where 1 <= it <= max_channels

// A range's position is its number in a marker.
pub table Range  | label: Str | microvolts_per_count: Int {
  millivolts_20  | "20mV"     | 10
  millivolts_200 | "200mV"    | 100
  volts_2        | "2V"       | 1_000
  volts_20       | "20V"      | 10_000
  volts_200      | "200V"     | 100_000
}

// Each range's step is ten times the one before, and its name is what 2,000 counts come to.
claim every range: Range { range.microvolts_per_count == 10.power(Int(range) + 1) }

claim every range: Range {
  millivolts = 2 * range.microvolts_per_count
  range.label == if millivolts < 1_000 { "{millivolts}mV" } else { "{millivolts / 1_000}V" }
}

pub data Marker { range: Range, zero: Count }
pub data Sample { count: Count, marker: Marker? = none }

// The part of a block's header that's the same throughout a recording.
pub data Setup { run: u16, channels: ChannelCount, settling: u8 }

pub data Block { setup: Setup, number: u32, samples: List<Sample> }

pub fn Block.frames(self) -> Size { @samples.size / @setup.channels }

pub spec fn Block.has_whole_frames(self) -> Bool {
  @samples.size == @frames() * @setup.channels and @frames() <= 64
}

pub fn Block.first_frame(self) -> Size { Int(@number) * frames_per_block }

// A sound block, which takes up the file's bytes in `start..end`.
pub data Located { start: Size, end: Size, block: Block }
