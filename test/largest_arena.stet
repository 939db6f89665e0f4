// Works at the top of the largest arena, where offsets and spans use all 32 bits.
import flightalloc { Arena, Survey }

const capacity = (1 << 32) - 8

fn check(holds: Bool, what: Str) {
  if not holds { panic("expected that {what}") }
}

fn main() {
  var arena = Arena.new(capacity)
  empty = Survey { free_blocks: 1, free_bytes: capacity, largest_free_block: capacity }

  whole = arena.allocate(capacity - 8).offset
  check(arena.bytes(whole)?.size == capacity - 8, "one block can take the whole arena")
  _ = arena.release(whole)
  check(arena.survey() == empty, "releasing it empties the arena")

  // Each block takes half of what's left, so that every row is used.
  var offsets = List<Int>(), left = capacity
  while left >= 16 {
    span = if left < 64 { left } else { (left / 2).round_down(8) }
    offset = arena.allocate(span - 8).offset
    check(offset == capacity - left + 8, "each block starts where the last one ended")
    edit bytes = arena.bytes(offset) else panic("a new block is live")
    bytes.store_le32(bytes.size - 4, u32(offset))
    offsets.push(offset)
    left -= span
  }

  check(arena.survey().free_blocks == 0, "the arena is full")

  // The second pass merges each block with both of its neighbours.
  for first in 0..2 {
    for index in first..offsets.size by 2 {
      offset = offsets[index]
      bytes = arena.bytes(offset) else panic("a block is live until it's released")
      check(bytes.load_le32(bytes.size - 4) == offset, "a block keeps its last word")
      _ = arena.release(offset)
    }
  }

  check(arena.survey() == empty, "the blocks merge into one")
}
