// Laws about what a caller does with an arena. This file is only here for its proofs, and it sees
// only what a user would.
import ./flightalloc { Arena, live_blocks_never_overlap }

// What's written to a block can be read back, and changes no other block.
pub fn write(edit arena: Arena, offset: Int, contents: [u8]) {
  proved require arena.bytes(offset)?.size == contents.size
  claim never panics
  claim arena.bytes(offset) is some(bytes) and bytes == contents
  claim every other: Int { arena.is_live(other) == (old arena).is_live(other) }
  claim every other: Int {
    if other != offset and arena.is_live(other) { arena.keeps_block(old arena, other) }
  } by {
    if other < offset {
      live_blocks_never_overlap(old arena, other, offset)
    } else {
      live_blocks_never_overlap(old arena, offset, other)
    }
  }

  if edit arena.bytes(offset) is some(bytes) { bytes.copy_from(contents) }
}

// A call's own `claim never panics` starts once its arguments fit their types. These pass plain
// numbers, as a caller does, and ask of them only what NOTES.md does.

pub fn make(capacity: Int) -> Arena {
  proved require 16 <= capacity <= 0xffff_fff8 and capacity % 8 == 0
  claim never panics

  Arena.new(capacity)
}

pub fn allocate(edit arena: Arena, size: Int) -> Int? {
  claim never panics
  claim if size < 0 or size > (old arena).capacity() {
    result is none and identical(arena, old arena)
  }

  block = arena.allocate(size) catch _ { return none }
  block.offset
}

// A block never lends more than was asked for, and an empty arena gives all of it that fits.
pub fn allocate_up_to(edit arena: Arena, size: Int) -> Int? {
  claim never panics
  claim if result is some(offset) { arena.bytes(offset) is some(bytes) and bytes.size <= size }
  claim if size < 0 { result is none and identical(arena, old arena) }
  claim if size >= 0 and (old arena).is_empty() {
    result is some(offset) and arena.bytes(offset)?.size == min(size, arena.capacity() - 8)
  }

  block = arena.allocate_up_to(size) catch _ { return none }
  block.offset
}

pub fn release(edit arena: Arena, offset: Int) {
  claim never panics

  _ = arena.release(offset) catch _ { return }
}

// A block can always shrink, however full the arena is, and no size that's out of range is
// accepted.
pub fn resize(edit arena: Arena, offset: Int, size: Int) -> Bool {
  claim never panics
  claim if (old arena).bytes(offset) is some(bytes) and 0 <= size <= bytes.size { result }
  claim if size < 0 or size > (old arena).capacity() { not result and identical(arena, old arena) }

  _ = arena.resize(offset, size) catch _ { return false }
  true
}

pub fn resize_limit(arena: Arena, offset: Int) -> Int? {
  claim never panics

  arena.resize_limit(offset)
}

// A block that shrinks never moves.
pub fn reallocate(edit arena: Arena, offset: Int, size: Int) -> Int? {
  claim never panics
  claim if (old arena).bytes(offset) is some(bytes) and 0 <= size <= bytes.size { result == offset }
  claim if size < 0 or size > (old arena).capacity() {
    result is none and identical(arena, old arena)
  }

  block = arena.reallocate(offset, size) catch _ { return none }
  block.offset
}

pub fn is_live(arena: Arena, offset: Int) -> Bool {
  claim never panics

  arena.is_live(offset)
}

pub fn size_of(arena: Arena, offset: Int) -> Size? {
  claim never panics

  arena.bytes(offset)?.size
}
