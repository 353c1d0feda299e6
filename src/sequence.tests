import ./recordings { plain }

const pair = Setup { run: 7, channels: 2, settling: 2 }

// A block that takes up 100 bytes.
fn block_at(start: Size, number: u32, frames: Size = 64, setup: Setup = pair) -> Located {
  samples = List.filled(frames * setup.channels, plain(0))
  Located { start, end: start + 100, block: Block { setup, number, samples } }
}

fn after_first_block() -> Sequence {
  var sequence = Sequence.new()
  expect sequence.place(block_at(0, 0)) == :follows
  sequence
}

test "a healthy recording ends with a short block, and nothing comes after that" {
  var sequence = after_first_block()
  expect sequence.place(block_at(100, 1, frames: each(0, 63))) == :follows
  expect sequence.final_gap(200) is none
  expect sequence.place(block_at(200, 2)) == :stray
  expect sequence.final_gap(300) == Gap { start: 200, end: 300, strays: 1, loss: :nothing }
}

test "a file that's cut between blocks, or is empty, has lost its end" {
  expect after_first_block().final_gap(100)
    == Gap { start: 100, end: 100, strays: 0, loss: :frames_from(64) }
  expect Sequence.new().final_gap(0) == Gap { start: 0, end: 0, strays: 0, loss: :frames_from(0) }
}

test "missing blocks are damage, even if no byte was skipped" {
  var sequence = after_first_block()
  expect sequence.place(block_at(100, 3))
    == :after_gap(Gap { start: 100, end: 100, strays: 0, loss: :frames(64, 191) })
}

test "skipped bytes are damage, even if no block is missing" {
  var sequence = after_first_block()
  expect sequence.place(block_at(101, 1))
    == :after_gap(Gap { start: 100, end: 101, strays: 0, loss: :nothing })
}

test "a file may begin at the last possible block" {
  var sequence = Sequence.new()
  expect sequence.place(block_at(0, u32.max_value()))
    == :after_gap(Gap { start: 0, end: 0, strays: 0, loss: :frames(0, 274_877_906_879) })
  expect sequence.place(block_at(100, 0)) == :stray
}

test "a block that's repeated, or is from another recording, is skipped" {
  stray = each(
    block_at(100, 0),
    block_at(100, 1, setup: Setup { ..pair, run: 8 }),
    block_at(100, 1, setup: Setup { ..pair, channels: 3 }),
    block_at(100, 1, setup: Setup { ..pair, settling: 0 }),
  )

  var sequence = after_first_block()
  expect sequence.place(stray) == :stray
  expect sequence.place(block_at(200, 1))
    == :after_gap(Gap { start: 100, end: 200, strays: 1, loss: :nothing })
}
