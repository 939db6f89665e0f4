// Lemmas about the blocks.
part of blocks

// What `is_sound` says of every block.
proof fn open_up(blocks: Blocks) {
  require blocks.is_sound()

  claim blocks.capacity() % alignment == 0
  claim blocks.tiling.covers(blocks.capacity()) and blocks.lists.is_sound(blocks.memory)
  claim blocks.tiling.has(0)
    and blocks.tiling.has_good_blocks(blocks.capacity())
    and blocks.tiling.has_no_overlaps()
  claim every block: Int {
    if blocks.is_used(block) { blocks.is_sound_used_block(block) }
  }

  claim every block: Int {
    if blocks.is_listed(block) { blocks.is_sound_free_block(block) }
  }
}

// What it says of just one, which keeps a long proof small.
proof fn inspect(blocks: Blocks, block: Int) {
  require blocks.is_sound()

  spec end = blocks.end_of(block)

  claim if blocks.is_used(block) { blocks.is_sound_used_block(block) }
  claim if blocks.is_listed(block) { blocks.is_sound_free_block(block) }
  claim if blocks.tiling.has(block) {
    block >= 0
      and block % alignment == 0
      and end % alignment == 0
      and end >= block + min_span
      and (end == blocks.capacity()
        or (blocks.tiling.has(end) and end + min_span <= blocks.capacity()))
  }

  claim not blocks.tiling.has(blocks.capacity())
}

// Any span in a class that has no filled class above it is within 1/32 of the largest free block.
proof fn top_class_is_nearly_largest(blocks: Blocks, span: Int, class: Class) {
  require blocks.is_sound(), span > 0, is_in_class(span, class)
  require every higher in class + 1..class_count { not blocks.lists.is_filled(higher) }

  claim blocks.is_nearly_largest(span)

  prove every block: Int {
    if blocks.is_listed(block) { blocks.span_at(block) * 32 < span * 33 }
  } by {
    listed_block_has_head(blocks.lists, blocks.memory, block)
    compare_spans(span, class, blocks.span_at(block), blocks.lists.class_at(block))
  }
}

// If that class's first block is too small as well, then so is every list's.
proof fn no_higher_class(blocks: Blocks, span: Int, class: Class) {
  require blocks.is_sound(), span > 0, is_in_class(span, class)
  require every higher in class + 1..class_count { not blocks.lists.is_filled(higher) }
  require blocks.lists.first(class) == no_block or blocks.span_at(blocks.lists.first(class)) < span

  claim blocks.has_no_room_for(span)

  open_up(blocks)
  top_class_is_nearly_largest(blocks, span, class)
  prove every block: Int {
    if blocks.is_head(block) { blocks.span_at(block) < span }
  }
}

proof fn no_filled_class(blocks: Blocks) {
  require blocks.is_sound(), every class in 0..class_count { not blocks.lists.is_filled(class) }

  claim every block: Int { not blocks.is_listed(block) } by {
    if blocks.is_listed(block) { listed_block_has_head(blocks.lists, blocks.memory, block) }
  }
}

// A used block's flag says whether it follows a free block, whose span is then the word before it.
proof fn flag_is_right(blocks: Blocks, block: Int) {
  require blocks.is_settled(), blocks.is_used(block)

  spec previous = block - blocks.memory.word(block - 4)

  claim if blocks.memory.word(block) == blocks.span_at(block) {
    not blocks.follows_listed(block)
  } else {
    blocks.is_listed(previous) and blocks.end_of(previous) == block
  }

  open_up(blocks)
  if block > 0 {
    every_byte_is_in_a_block(blocks.tiling, blocks.capacity(), block - 1)
  }
}

// No bookkeeping is among the bytes that a block lends.
proof fn owner_may_write(blocks: Blocks, block: Block, written: Memory) {
  spec start = offset_of(block)
  spec end = start + blocks.size_in(block)

  require blocks.is_settled(), blocks.is_used(block)
  require written.differs_within(blocks.memory, start, end)

  claim Blocks { ..blocks, memory: written }.is_settled()

  open_up(blocks)
  other_words_are_kept(blocks.memory, written, start, end)
  only_links_matter(blocks.lists, blocks.memory, written)
  after = Blocks { ..blocks, memory: written }
  prove every other: Int {
    if after.is_used(other) { after.is_sound_used_block(other) }
  }

  prove every other: Int {
    if after.is_listed(other) { after.is_sound_free_block(other) }
  }
}

// Nor are any of another block's bytes.
proof fn other_block_is_unwritten(blocks: Blocks, block: Block, written: Memory, other: Int) {
  spec start = offset_of(block)

  require blocks.is_settled(), blocks.is_used(block), blocks.is_used(other), other != block
  require written.differs_within(blocks.memory, start, start + blocks.size_in(block))

  claim Blocks { ..blocks, memory: written }.bytes_in(other) == blocks.bytes_in(other)
}

pub proof fn used_block_is_inside(blocks: Blocks, block: Int) {
  require blocks.is_settled(), blocks.is_used(block)

  claim block >= 0 and block % alignment == 0 and block + min_span <= blocks.capacity()
  claim blocks.size_in(block) >= 0
    and block + header_size + blocks.size_in(block) <= blocks.capacity()
}

pub proof fn bytes_are_kept(before: Blocks, after: Blocks, block: Int) {
  require before.is_settled(), after.keeps_contents(before)
  require before.is_used(block), after.size_in(block) == before.size_in(block)

  claim after.bytes_in(block) == before.bytes_in(block)

  start = block + header_size
  same_words_have_same_bytes(before.memory, after.memory, start, start + before.size_in(block))
}

// The same, for a block whose size has changed.
pub proof fn start_is_kept(before: Blocks, after: Blocks, block: Int) {
  spec start = block + header_size
  spec end = start + min(before.size_in(block), after.size_in(block))

  require before.is_settled(), after.is_settled(), after.keeps_contents(before)
  require before.is_used(block), after.is_used(block)

  claim start_alike(after.bytes_in(block), before.bytes_in(block))

  same_words_have_same_bytes(before.memory, after.memory, start, end)
}

// A stretch has room for its block, and ends at the next block that's in use, if there is one.
pub proof fn stretch_ends_at_used_block(blocks: Blocks, block: Int) {
  spec end = block + blocks.stretch_at(block)

  require blocks.is_settled(), blocks.is_used(block)

  claim 0 <= blocks.size_in(block) <= blocks.stretch_at(block) - header_size
  claim end == blocks.capacity() or (end < blocks.capacity() and blocks.is_used(end))
  claim every other: Int {
    if block < other < end { not blocks.is_used(other) }
  }

  open_up(blocks)
}

// What a walk over the blocks finds at this one.
pub proof fn read_block(blocks: Blocks, block: Int) {
  require blocks.is_settled(), blocks.has(block)

  spec tag = blocks.tag(block)
  spec end = blocks.end_of(block)

  claim block >= 0 and span_in(tag) == blocks.span_at(block) and blocks.span_at(block) >= min_span
  claim is_free(tag) == blocks.is_listed(block) and blocks.is_used(block) != blocks.is_listed(block)
  claim if blocks.is_used(block) { holds(blocks.span_at(block), blocks.size_in(block)) }
  claim end == blocks.capacity() or (blocks.has(end) and end + min_span <= blocks.capacity())
  claim every other: Int {
    if blocks.is_listed(other) { other <= block or end <= other < blocks.capacity() }
  } by {
    open_up(blocks)
  }
}

pub proof fn unused_arena_is_one_block(blocks: Blocks) {
  require blocks.is_settled(), every block: Int { not blocks.is_used(block) }

  claim blocks.is_head(0) and blocks.span_at(0) == blocks.capacity()

  open_up(blocks)
  listed_block_has_head(blocks.lists, blocks.memory, 0)
}

// No space is lost: a stretch that no used block comes near is all in one free block.
pub proof fn gap_is_in_a_free_block(blocks: Blocks, start: Int, end: Int) {
  require blocks.is_settled(), 0 <= start < end <= blocks.capacity()
  require every block: Int {
    if blocks.is_used(block) { block + blocks.size_in(block) + 24 <= start or end <= block }
  }

  claim any block: Int {
    blocks.is_listed(block) and blocks.span_at(block) >= end - start
  }

  open_up(blocks)
  every_byte_is_in_a_block(blocks.tiling, blocks.capacity(), start)
  holder = blocks.tiling.block_holding(start)
  inspect(blocks, holder)
  inspect(blocks, blocks.end_of(holder))
  prove blocks.is_listed(holder) and blocks.span_at(holder) >= end - start
}
