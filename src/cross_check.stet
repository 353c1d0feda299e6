// Checks the new unpacker against the old C code, on the file at hand.
import ./blocks { Located }
import ./old_codec { OldCodec, Unpacker }
import ./survey { Survey }
import ./unpack

// Either case means a bug in the new code or the old, since both skip damage in the same way.
pub type Disagreement = unpacking(after_byte: Size) | repacking(at_byte: Size)

Disagreement is Shown {
  fn text(self) -> Text {
    match self {
      :unpacking(offset) => "the old unpacker disagrees about the next block from byte {offset}"
      :repacking(offset) => "the old packer doesn't restore the block at byte {offset}"
    }
  }
}

// `repacked` has the file's sound blocks, as the old packer writes them.
pub data Checked { survey: Survey, repacked: List<u8> }

pub fn check(file: [u8]) -> Checked {
  var old_unpacker = Unpacker.open(file), repacked = List<u8>(), offset: Size = 0
  repacked.reserve(file.size)
  loop {
    next = unpack.next_block(file, offset)
    if next != old_unpacker.next_block() { fail Disagreement.unpacking(offset) }
    found = next else break
    repacked.extend(repack(file, found))
    offset = found.end
  }

  Checked { survey: Survey.of(file, _ => {}), repacked }
}

fn repack(file: [u8], found: Located) -> List<u8> {
  require found.start <= found.end <= file.size
  claim if succeeds { result == file[found.start..found.end] }

  bytes = OldCodec.pack(found.block) catch _ { fail Disagreement.repacking(found.start) }
  if bytes != file[found.start..found.end] { fail Disagreement.repacking(found.start) }
  bytes
}
