// What always holds of the blocks, and the other terms that their claims are written in.
part of blocks

pub spec fn Blocks.has(self, block: Int) -> Bool { @tiling.has(block) }
pub spec fn Blocks.tag(self, block: Int) -> u32 { @memory.word(block) }
pub spec fn Blocks.span_at(self, block: Int) -> Int { @tiling.span_at(block) }
pub spec fn Blocks.end_of(self, block: Int) -> Int { @tiling.end_of(block) }

// A block's span, plus that of the free block straight after it, if there is one.
pub spec fn Blocks.stretch_at(self, block: Int) -> Int {
  next = @end_of(block)
  @span_at(block) + if @is_listed(next) { @span_at(next) } else { 0 }
}

// The size that a block was taken for, or `absent`.
pub spec fn Blocks.size_in(self, block: Int) -> Int { @sizes.at(block) }

// What a block that's in use holds.
pub spec fn Blocks.bytes_in(self, block: Int) -> [u8] {
  opaque
  start = block + header_size
  end = start + @size_in(block)
  if 0 <= start <= end <= @capacity() { @memory.peek()[start..end] } else { [] }
}

// These have the same bytes, as far as the shorter one goes.
pub spec fn start_alike(a: [u8], b: [u8]) -> Bool {
  every at in 0..min(a.size, b.size) { a[at] == b[at] }
}

pub spec fn Blocks.is_used(self, block: Int) -> Bool { @size_in(block) != absent }
pub spec fn Blocks.is_listed(self, block: Int) -> Bool { @lists.class_at(block) != absent }

spec fn Blocks.is_loose(self, block: Int) -> Bool {
  @tiling.has(block) and not @is_used(block) and not @is_listed(block)
}

spec fn Blocks.follows_listed(self, block: Int) -> Bool {
  any other: Int { @is_listed(other) and @end_of(other) == block }
}

spec fn Blocks.follows_loose(self, block: Int) -> Bool {
  any other: Int { @is_loose(other) and @end_of(other) == block }
}

// What holds between calls.
pub spec fn Blocks.is_settled(self) -> Bool {
  opaque
  @is_sound() and every block: Int { not @is_loose(block) }
}

// The words in memory agree with the tiling, the sizes and the lists.
spec fn Blocks.is_sound(self) -> Bool {
  opaque
  @tiling.covers(@capacity())
    and @lists.is_sound(@memory)
    and (every block: Int {
      if @is_used(block) { @is_sound_used_block(block) }
    })
    and every block: Int {
      if @is_listed(block) { @is_sound_free_block(block) }
    }
}

spec fn Blocks.is_sound_used_block(self, block: Int) -> Bool {
  span = @span_at(block)
  tag = @memory.word(block)
  @tiling.has(block)
    and not @is_listed(block)
    and holds(span, @size_in(block))
    and @memory.word(block + 4) == @size_in(block)
    and (tag == span or (tag == span + follows_free_flag and block > 0))
    and @has_flags_if_used(block + span, 0)
}

spec fn Blocks.is_sound_free_block(self, block: Int) -> Bool {
  span = @span_at(block)
  @tiling.has(block)
    and is_in_class(span, @lists.class_at(block))
    and @memory.word(block) == span + free_flag
    and @memory.word(block + span - 4) == span
    and @is_followed_as_if_free(block)
}

spec fn Blocks.is_followed_as_if_free(self, block: Int) -> Bool {
  not @is_listed(@end_of(block)) and @has_flags_if_used(@end_of(block), follows_free_flag)
}

spec fn Blocks.has_only_loose(self, block: Int) -> Bool {
  @is_loose(block) and every other: Int { other == block or not @is_loose(other) }
}

spec fn Blocks.has_flags_if_used(self, block: Int, flags: Int) -> Bool {
  not @is_used(block) or @memory.word(block) == @span_at(block) + flags
}

// A block has room for its header and its contents, and at most 16 bytes of padding.
pub spec fn holds(span: Int, size: Int) -> Bool { size >= 0 and 8 <= span - size <= 24 }

// Every block that's still in use has the same words after its header, up to its smaller size.
pub spec fn Blocks.keeps_contents(self, before: Blocks) -> Bool {
  @capacity() == before.capacity() and every block: Int {
    if before.is_used(block) and @is_used(block) {
      every at in block + 8..block + 8 + min(before.size_in(block), @size_in(block)) {
        at % 4 != 0 or @memory.word(at) == before.memory.word(at)
      }
    }
  }
}

spec fn Blocks.keeps_tags(self, before: Blocks) -> Bool {
  every block: Int {
    if @is_used(block) { @memory.word(block) == before.memory.word(block) }
  }
}

// This block now has this size, and the others that are in use are as they were.
pub spec fn Blocks.has_only_changed(self, before: Blocks, block: Int, size: Int) -> Bool {
  @size_in(block) == size
    and every other: Int { other == block or @size_in(other) == before.size_in(other) }
}

// This block has the span that it needs, and the rest of its stretch is one free block, unless
// that would be under 16 bytes.
pub spec fn Blocks.has_freed_rest(self, block: Int, needed: Int, stretch: Int) -> Bool {
  if stretch - needed < 16 {
    @span_at(block) == stretch
  } else {
    @span_at(block) == needed
      and @is_listed(block + needed)
      and @span_at(block + needed) == stretch - needed
  }
}

// No free block is 1/32 larger than this span.
pub spec fn Blocks.is_nearly_largest(self, span: Int) -> Bool {
  every block: Int {
    if @is_listed(block) { @span_at(block) * 32 < span * 33 }
  }
}

// What a search for this span shows if it fails: no free block is 1/32 larger, and no list's first
// block is as large.
pub spec fn Blocks.has_no_room_for(self, span: Int) -> Bool {
  @is_nearly_largest(span) and every block: Int {
    if @is_head(block) { @span_at(block) < span }
  }
}

pub spec fn Blocks.is_head(self, block: Int) -> Bool {
  @is_listed(block) and @lists.first(@lists.class_at(block)) == block
}

// This block is now loose, with the neighbours that a free block has, and the others are as they
// were.
spec fn Blocks.has_unlisted(self, before: Blocks, block: Int) -> Bool {
  @is_loose(block)
    and @is_followed_as_if_free(block)
    and not @follows_listed(block)
    and every other: Int {
      other == block or @is_listed(other) == before.is_listed(other)
    }
}
