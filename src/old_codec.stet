// The old packer and unpacker in legacy/, which old_codec.c connects to this port.
import glue
import ./blocks { Block, Located }

// Holds a copy of a file, and how far it has been read.
pub foreign type Unpacker

pub port OldCodec {
  // Fails if the samples aren't whole frames, or are too many for a block.
  pack(block: Block) readonly -> List<u8> fails glue.LibraryError

  Unpacker.open(file: [u8]) -> Unpacker
  Unpacker.next_block(edit self) -> Located?
}
