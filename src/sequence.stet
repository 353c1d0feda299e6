// Checks that sound blocks make up one whole recording. A checksum can't show that a block is
// missing, repeated or left over from another run.
import ./blocks { Block, Located, Setup, frames_per_block }

// One stretch of damage, in which the file's bytes in `start..end` were skipped. `strays` is how
// many sound blocks they hold.
pub data Gap { start: Size, end: Size, strays: Size, loss: Loss }

pub type Loss =
  | nothing
  | frames(first: Int, last: Int)
  | frames_from(first: Int)  // The recording's last block never came, so its length is unknown.

pub type Placement = follows | after_gap(Gap) | stray

// The fields describe the blocks that have been accepted so far.
pub type Sequence {
  pub readonly setup: Setup? = none,
  pub readonly end: Size = 0,
  pub readonly next_number: Int where 0 <= it <= 1 << 32 = 0,

  // The recording's frames, including lost ones. It's unknown until the last block comes.
  pub readonly length: Size? = none,

  // The sound blocks that have been skipped since `end`.
  pub readonly strays: Size = 0,
}

pub fn Sequence.new() -> Sequence { Sequence {} }

pub fn Sequence.has_ended(self) -> Bool { @length is not none }

// Accepts the next sound block in the file, unless it's a stray, which becomes part of a later gap.
pub fn Sequence.place(edit self, found: Located) -> Placement {
  spec block = found.block
  spec is_other_run = old @setup is some(setup) and setup != block.setup
  claim (result is :stray) == (old @has_ended() or is_other_run or block.number < old @next_number)

  // A block only follows on if no byte and no block has been skipped.
  claim (result is :follows)
    == (result is not :stray and found.start == old @end and block.number == old @next_number)

  claim if result is :stray {
    self == Sequence { ..old self, strays: @strays } and @strays == old @strays + 1
  } else {
    @setup == block.setup
      and @end == found.end
      and @strays == 0
      and @next_number == block.number + 1
      and @has_ended() == (block.samples.size < 64 * block.setup.channels)
      and if @length is some(frames) { frames == block.number * 64 + block.frames() }
  }

  if @is_stray(found.block) {
    @strays += 1
    return :stray
  }

  gap = @gap_before(found)
  @strays = 0
  @setup = found.block.setup
  @end = found.end
  @next_number = Int(found.block.number) + 1
  if found.block.frames() < frames_per_block {
    @length = found.block.first_frame() + found.block.frames()
  }

  if gap is some(damage) { :after_gap(damage) } else { :follows }
}

fn Sequence.is_stray(self, block: Block) -> Bool {
  @has_ended() or block.number < @next_number or (@setup is some(setup) and setup != block.setup)
}

fn Sequence.gap_before(self, found: Located) -> Gap? {
  has_lost_blocks = found.block.number > @next_number
  if found.start == @end and not has_lost_blocks { return none }
  loss: Loss = if has_lost_blocks {
    :frames(@next_frame(), found.block.first_frame() - 1)
  } else {
    :nothing
  }

  Gap { start: @end, end: found.start, strays: @strays, loss }
}

// Returns the damage after the last block that was accepted.
pub fn Sequence.final_gap(self, file_size: Size) -> Gap? {
  claim (result is none) == (@has_ended() and @end == file_size)

  if @has_ended() and @end == file_size { return none }
  Gap {
    start: @end,
    end: file_size,
    strays: @strays,
    loss: if @has_ended() { :nothing } else { :frames_from(@next_frame()) },
  }
}

fn Sequence.next_frame(self) -> Int { @next_number * frames_per_block }
