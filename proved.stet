// Laws about what a caller does with an arena. This file is only here for its proofs, and it sees
// only what a user would.
import ./flightalloc { Arena, live_blocks_never_overlap }

// What's written to a block can be read back, and changes no other block.
pub fn write(edit arena: Arena, offset: Int, contents: [u8]) {
  proved require arena.bytes(offset)?.size == contents.size
  claim never panics
  claim arena.bytes(offset) is some(bytes) and bytes == contents
  claim every other: Int { arena.is_live(other) == (old arena).is_live(other) }
  claim every other: Int {
    if other != offset and arena.is_live(other) { arena.keeps_block(old arena, other) }
  } by {
    if other < offset {
      live_blocks_never_overlap(old arena, other, offset)
    } else {
      live_blocks_never_overlap(old arena, offset, other)
    }
  }

  if edit arena.bytes(offset) is some(bytes) { bytes.copy_from(contents) }
}

// `bytes` returns a place, and so can't make this claim itself.
pub fn size_of(arena: Arena, offset: Int) -> Size? {
  claim never panics

  arena.bytes(offset)?.size
}
