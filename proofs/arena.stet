// Lemmas that carry what's proved of the blocks over to the arena's own calls.
part of flightalloc

// Each live block whose size is unchanged holds what it did.
proof fn blocks_are_kept(before: Arena, after: Arena) {
  require after.blocks.keeps_contents(before.blocks)

  claim every offset: Int {
    block = offset - header_size
    if before.is_live(offset) and after.blocks.size_in(block) == before.blocks.size_in(block) {
      after.keeps_block(before, offset)
    }
  } by {
    block_is_kept(before, after, offset)
  }
}

proof fn block_is_kept(before: Arena, after: Arena, offset: Int) {
  spec block = offset - header_size

  require after.blocks.keeps_contents(before.blocks)
  require before.is_live(offset), after.blocks.size_in(block) == before.blocks.size_in(block)

  claim after.keeps_block(before, offset)

  bytes_are_kept(before.blocks, after.blocks, block)
}

proof fn resized_block_is_kept(before: Arena, after: Arena, offset: Int) {
  require after.blocks.keeps_contents(before.blocks), before.is_live(offset), after.is_live(offset)

  claim after.keeps_start(offset, before, offset)

  start_is_kept(before.blocks, after.blocks, offset - header_size)
}

proof fn lends_its_bytes(arena: Arena, offset: Int) {
  spec block = offset - header_size

  require arena.is_live(offset)

  claim arena.bytes(offset) is some(bytes)
    and bytes == arena.blocks.bytes_in(block)
    and bytes.size == arena.blocks.size_in(block)
}

proof fn limit_is_all_the_room(arena: Arena, offset: Int) {
  spec block = offset - header_size
  spec end = block + arena.blocks.stretch_at(block)

  require arena.is_live(offset)

  claim arena.bytes(offset) is some(bytes) and offset + bytes.size <= end
  claim arena.has_room_up_to(offset, end)

  stretch_ends_at_used_block(arena.blocks, block)
}

// Turns what a caller can see, an empty arena or a gap between live blocks, into a free block.
proof fn facts_about_room(arena: Arena) {
  spec blocks = arena.blocks

  claim blocks.has(0) and min_span <= blocks.capacity() and blocks.capacity() % alignment == 0
  claim every block: Int {
    if blocks.is_listed(block) { block >= 0 and blocks.span_at(block) <= blocks.capacity() }
  }

  claim if arena.is_empty() { blocks.is_head(0) and blocks.span_at(0) == blocks.capacity() } by {
    prove every block: Int { not blocks.is_used(block) } by { used_block_is_live(arena, block) }

    // Free blocks are never neighbours, so with none in use there's only one.
    unused_arena_is_one_block(blocks)
  }

  claim every start: Int {
    every end: Int {
      if arena.has_gap(start, end) {
        any block: Int {
          blocks.is_listed(block) and blocks.span_at(block) >= end - start
        }
      }
    }
  } by {
    gap_is_free(arena, start, end)
  }
}

proof fn used_block_is_live(arena: Arena, block: Int) {
  require arena.blocks.is_used(block)

  claim 0 <= block < 1 << 32
  claim arena.is_live(block + header_size)
  claim arena.bytes(block + header_size)?.size == arena.blocks.size_in(block)
}

proof fn gap_is_free(arena: Arena, start: Int, end: Int) {
  spec blocks = arena.blocks

  require arena.has_gap(start, end)

  claim any block: Int {
    blocks.is_listed(block) and blocks.span_at(block) >= end - start
  }

  gap_is_in_a_free_block(blocks, start, end)
}
