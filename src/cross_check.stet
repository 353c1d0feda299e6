// Compares the new unpacker with the old C code, on the file at hand. The old unpacker has to find
// the same blocks, and the old packer has to restore their bytes.
import ./blocks { Located }
import ./contents
import ./old_codec { OldCodec, Unpacker }
import ./unpack

// Either case means a bug in the new code or the old, since both skip damage in the same way.
pub type Disagreement = unpacking(after_byte: Size) | repacking(at_byte: Size)

Disagreement is Shown {
  fn text(self) -> Text {
    match self {
      :unpacking(offset) => "the old unpacker disagrees about the next block from byte {offset}"
      :repacking(offset) => "the old packer doesn't restore the block at byte {offset}"
    }
  }
}

// Whether the old unpacker's answers so far are the blocks in `sound`, and then none.
spec fn unpacker_agrees(sound: [Located]) -> Bool {
  every at, call in OldCodec.next_block.calls { call.result == some(sound.get(at)) }
}

// Whether the old packer has been given those blocks, and has made the file's own bytes of each.
spec fn packer_agrees(file: [u8], sound: [Located]) -> Bool {
  every at, call in OldCodec.pack.calls {
    sound.get(at) is some(found)
      and call.args.block == found.block
      and call.result is some(bytes)
      and file.slice(found.start, found.end) == bytes
  }
}

// Returns the file's sound blocks, as the old packer writes them, or fails if the old code
// disagrees.
pub fn compare_with_old_code(file: [u8]) -> List<u8> {
  spec sound = contents.sound_blocks(file, 0)

  // Repacking a healthy file restores its bytes.
  claim if succeeds and contents.is_whole(sound, file.size) { result == file }

  // No block is left out of the comparison.
  claim before OldCodec.open(opened) { opened == file }
  claim if succeeds {
    OldCodec.next_block.calls.size == sound.size + 1 and unpacker_agrees(sound)
  }

  claim if succeeds {
    OldCodec.pack.calls.size == sound.size and packer_agrees(file, sound)
  }

  // A file is only refused if the old code really did disagree.
  claim if fails { not (unpacker_agrees(sound) and packer_agrees(file, sound)) }

  proof contents.whole_files_are_all_blocks(file)
  var old_unpacker = Unpacker.open(file), repacked = List<u8>(), offset: Size = 0
  repacked.reserve(file.size)
  spec var seen: [Located] = []
  loop {
    invariant seen + contents.sound_blocks(file, offset) == sound
    invariant repacked == contents.bytes_of(file, seen)
    invariant OldCodec.next_block.calls.size == seen.size and unpacker_agrees(sound)
    invariant OldCodec.pack.calls.size == seen.size and packer_agrees(file, sound)

    next = unpack.next_block(file, offset)
    if next != old_unpacker.next_block() { fail Disagreement.unpacking(offset) }
    found = next else break
    repacked.extend(repack(file, found))
    offset = found.end
    spec seen = seen + [found]
  }

  repacked
}

fn repack(file: [u8], found: Located) -> List<u8> {
  require found.start <= found.end <= file.size
  claim if succeeds { result == file[found.start..found.end] }

  bytes = OldCodec.pack(found.block) catch _ { fail Disagreement.repacking(found.start) }
  if bytes != file[found.start..found.end] { fail Disagreement.repacking(found.start) }
  bytes
}
