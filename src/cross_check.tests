import glue
import ./blocks { Block, Sample, Setup }
import ./recordings { blocks_of, marked, packed, plain, repeated }
import ./survey { Survey }

test "repacking a healthy file restores its bytes" (setup: Setup, samples: List<Sample>, size: u8) {
  file = packed(blocks_of(setup, repeated(samples, Int(size) * 5)))
  expect Survey.of(file, _ => {}).is_healthy() and compare_with_old_code(file) == file
}

const block = Block {
  setup: Setup { run: 7, channels: 1, settling: 0 },
  number: 0,
  samples: [marked(:volts_2, 0, 5), plain(6)],
}

test "damage isn't a disagreement" {
  file = concat(["abc", packed([block]), "def"])
  expect Survey.of(file, _ => {}).gaps.size == 2 and compare_with_old_code(file) == packed([block])
}

test "a count, a marker or a block that the old unpacker sees differently is caught" {
  file = packed([block])
  samples: List<Sample>? =
    each([marked(:volts_2, 0, 5), plain(7)], [marked(:volts_2, 1, 5), plain(6)], none)

  answer = samples.map(wrong => Located {
    start: 0,
    end: file.size,
    block: Block { ..block, samples: wrong },
  })

  OldCodec.next_block.answer_next(answer)
  expect compare_with_old_code(file) fails :unpacking(0)
}

test "a block that only the old unpacker finds is caught" {
  OldCodec.next_block.answer_next(Located { start: 0, end: 3, block })
  expect compare_with_old_code("abc") fails :unpacking(0)
}

test "a block that repacks differently is caught" {
  file = concat(["abc", packed([block])])
  OldCodec.pack.answer_next(packed([Block { ..block, number: 1 }]))
  expect compare_with_old_code(file) fails :repacking(3)
}

test "a block that the old packer refuses is caught" {
  file = concat(["abc", packed([block])])
  OldCodec.pack.answer_next(glue.LibraryError { message: "no" })
  expect compare_with_old_code(file) fails :repacking(3)
}
