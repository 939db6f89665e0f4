// Works at the top of the largest arena, where offsets and spans use all 32 bits.
import flightalloc { Arena, Survey }

const capacity = (1 << 32) - 8

fn check(holds: Bool, what: Str) {
  if not holds { panic("expected that {what}") }
}

fn main() {
  var arena = Arena.new(capacity)
  empty = Survey { free_blocks: 1, free_bytes: capacity, largest_free_block: capacity }

  whole = arena.allocate(capacity - 8).offset
  check(arena.bytes(whole)?.size == capacity - 8, "one block can take the whole arena")
  _ = arena.release(whole)
  check(arena.survey() == empty, "releasing it empties the arena")

  // Each block takes half of what's left, so that every row is used.
  var offsets = List<Int>(), left = capacity
  while left >= 16 {
    span = if left < 64 { left } else { (left / 2).round_down(8) }
    offset = arena.allocate(span - 8).offset
    check(offset == capacity - left + 8, "each block starts where the last one ended")
    edit bytes = arena.bytes(offset) else panic("a new block is live")
    bytes.store_le32(bytes.size - 4, u32(offset))
    offsets.push(offset)
    left -= span
  }

  check(arena.survey().free_blocks == 0, "the arena is full")

  // The second pass merges each block with both of its neighbours.
  for first in 0..2 {
    for index in first..offsets.size by 2 {
      offset = offsets[index]
      bytes = arena.bytes(offset) else panic("a block is live until it's released")
      check(bytes.load_le32(bytes.size - 4) == offset, "a block keeps its last word")
      _ = arena.release(offset)
    }
  }

  check(arena.survey() == empty, "the blocks merge into one")
  change_sizes(edit arena)
  check(arena.survey() == empty, "blocks that changed size merge into one")
  settle_for_less(edit arena)
  check(arena.survey() == empty, "blocks that got less than was asked merge into one")
}

fn change_sizes(edit arena: Arena) {
  first = arena.allocate(0).offset
  check(arena.resize_limit(first) == capacity - 8, "a lone block's limit is the whole arena")
  _ = arena.resize(first, capacity - 8)
  check(arena.survey().free_blocks == 0, "a block can grow to the whole arena")
  _ = arena.resize(first, capacity - 24)
  last = arena.allocate(8).offset
  check(last == capacity - 8, "a shrink frees the arena's last 16 bytes")
  _ = arena.resize(last, 0)
  _ = arena.release(last)

  // This is the largest block that can move, since the new one has to be larger.
  size = (1 << 31) - 24
  _ = arena.resize(first, size)
  fence = arena.allocate(0).offset
  edit before = arena.bytes(first) else panic("a resized block is live")
  number_words(edit before)
  moved = arena.reallocate(first, size + 8)
  check(moved.offset == fence + 16 and moved.copied == size, "half of the arena moves")
  after = arena.bytes(moved.offset) else panic("a moved block is live")
  for at in 0..size by 4 { check(after.load_le32(at) == at, "a move keeps every word") }
  _ = arena.release(fence)
  _ = arena.release(moved.offset)
}

fn settle_for_less(edit arena: Arena) {
  whole = arena.allocate_up_to(Int.max_value())
  check(whole.offset == 8 and whole.size == 4_294_967_280, "the largest Int gets the whole arena")
  check(arena.bytes(whole.offset)?.size == whole.size, "a block lends the size that it got")
  _ = arena.resize(whole.offset, capacity - 24)
  last = arena.allocate_up_to(capacity - 8)
  check(last.offset == capacity - 8 and last.size == 8, "a large size gets the last 16 bytes")
  _ = arena.release(whole.offset)
  _ = arena.release(last.offset)
}

fn number_words(edit bytes: [u8]) {
  for at in 0..bytes.size by 4 { bytes.store_le32(at, u32(at)) }
}
