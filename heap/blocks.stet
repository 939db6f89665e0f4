// Cuts the arena into blocks, which are split when they're taken and merged when they're given
// back.
//
// Between calls the blocks are *settled*, and the private helpers keep them *sound*, which allows
// loose ones. invariant.stet defines both. Every store goes through a helper that claims so.
part invariant, lemmas

import ./counted { Memory, Meter, other_words_are_kept, same_words_have_same_bytes }
import ./free_lists { FreeLists, head_is_listed, listed_block_has_head, only_links_matter }
import ./layout {
  Block, block_at, follows_free, follows_free_flag, footer_before, free_flag, header_size, is_free,
  min_span, no_block, offset_of, size_at, span_for, span_in, tag_at,
}
import ./size_class { Class, Span, alignment, class_count, class_of, compare_spans, is_in_class }
import ./table { Table, absent }
import ./tiling { Tiling, every_byte_is_in_a_block, merged_covers, recut_covers, split_covers }

// The most steps that a search for a free block takes, whether or not it finds one. That's 3 to try
// the first block of the request's own class, 5 to find a higher class, and 2 to read its first.
pub const search_steps = 3 + 5 + 2

// The most that `take_top_block` takes. That's 4 to find the highest class, 2 to read its first
// block, 6 to unlist that, 2 to clear the next block's flag, and 2 to write the header.
pub const top_block_steps = 4 + 2 + 6 + 2 + 2

// A block is in use if it has a size, and free if it's in a list. Partway through a call it may be
// neither, and then it's *loose*, and what its words hold doesn't matter.
pub type Blocks {
  memory: Memory,
  lists: FreeLists,
  tiling: ProofOnly<Tiling>,
  sizes: ProofOnly<Table>,
}

// Makes one free block.
pub inline fn Blocks.new(capacity: Span) -> Blocks {
  proved require capacity >= min_span and capacity % alignment == 0
  claim result.is_settled() and result.capacity() == capacity
  claim every block: Int { not result.is_used(block) }

  var blocks = Blocks {
    memory: Memory.new(capacity),
    lists: FreeLists.new(),
    tiling: proof_only(Tiling.whole(capacity)),
    sizes: proof_only(Table.empty()),
  }

  var meter = Meter.new()
  blocks.add_free_block(0, capacity, edit meter)
  blocks
}

pub inline fn Blocks.capacity(self) -> Size { @memory.size() }

// Takes a block for `size` bytes, or changes nothing if it finds none.
pub inline fn Blocks.take_block(edit self, size: Size, edit meter: Meter) -> Block? {
  proved require @is_settled() and size <= @capacity() - header_size
  proved require meter.can_count(29)
  claim never panics
  claim meter.has_counted(old meter, 29)
  claim @is_settled() and @keeps_contents(old self)
  claim if result is some(block) {
    not (old self).is_used(block) and @has_only_changed(old self, block, size)
  } else {
    identical(self, old self) and @has_no_room_for(span_for(size))
  }

  needed = span_for(size)
  (class, block, whole) = try @find_free_block(needed, edit meter)
  @unlist_head(class, block, edit meter)
  var span = whole
  if span - needed >= min_span {
    @split(block, span, needed, edit meter)
    span = needed
  } else {
    @set_next_follows_free(block, span, false, edit meter)
  }

  @add_used_block(block, span, size, edit meter)
  block
}

// Returns a class, its first block and that block's span, which is at least `needed`.
inline fn Blocks.find_free_block(self, needed: Span, edit meter: Meter) -> (Class, Block, Span)? {
  proved require @is_sound() and needed > 0
  proved require meter.can_count(search_steps)
  claim never panics
  claim meter.has_counted(old meter, search_steps)
  claim if result is some((class, block, span)) {
    @lists.first(class) == block
      and block != no_block
      and @is_listed(block)
      and @span_at(block) == span
      and span >= needed
  } else {
    @has_no_room_for(needed)
  }

  proof open_up(self)

  // The first block in the request's own class is the closest fit, if it's large enough. Any block
  // in a higher class is sure to be.
  own_class = class_of(needed, edit meter)
  var class = own_class
  var block = @lists.head(class, edit meter)
  proof head_is_listed(@lists, @memory, class)
  var span = if block == no_block { 0 } else { span_in(@tag_of(block, edit meter)) }
  if span < needed {
    class = @lists.next_class(class, edit meter) else {
      proof no_higher_class(self, needed, own_class)
      return none
    }

    block = @lists.head(class, edit meter)
    span = span_in(@tag_of(block, edit meter))
    proof compare_spans(needed, own_class, span, class)
  }

  (class, block, span)
}

// Takes all of the first block in the highest class that has any, and returns it with its size. A
// block behind it may be larger, by under 1/32, but no ceiling could cover a walk to find that.
pub inline fn Blocks.take_top_block(edit self, edit meter: Meter) -> (Block, Size)? {
  proved require @is_settled()
  proved require meter.can_count(top_block_steps)
  claim never panics
  claim meter.has_counted(old meter, top_block_steps)
  claim @is_settled() and @keeps_contents(old self)
  claim if result is some((block, size)) {
    (old self).is_head(block)
      and (old self).span_at(block) == size + header_size
      and (old self).is_nearly_largest(size + header_size)
      and not (old self).is_used(block)
      and @has_only_changed(old self, block, size)
  } else {
    identical(self, old self) and every block: Int { not @is_listed(block) }
  }

  proof open_up(self)
  class = @lists.highest_class(edit meter) else {
    proof no_filled_class(self)
    return none
  }

  block = @lists.head(class, edit meter)
  proof head_is_listed(@lists, @memory, class)
  proof top_class_is_nearly_largest(self, @span_at(block), class)
  span = span_in(@tag_of(block, edit meter))
  size = span - header_size
  @unlist_head(class, block, edit meter)
  @set_next_follows_free(block, span, false, edit meter)
  @add_used_block(block, span, size, edit meter)
  (block, size)
}

// Frees a block that's in use, and merges it with any free neighbours.
pub inline fn Blocks.give_back(edit self, used: Block, edit meter: Meter) {
  proved require @is_settled() and @is_used(used)
  proved require meter.can_count(30)
  claim never panics
  claim meter.has_counted(old meter, 30)

  // Again without the count of calls, so that it can show that a sum of steps doesn't overflow.
  claim (old meter).steps <= meter.steps <= (old meter).steps + 30
  claim @is_settled() and @keeps_contents(old self)
  claim @has_only_changed(old self, used, absent)

  var block = used
  proof inspect(self, block)
  proof inspect(self, @end_of(block))
  proof flag_is_right(self, block)
  spec previous = block - @memory.word(Int(block) - 4)
  tag = @tag_of(block, edit meter)
  var span = span_in(tag)
  prove span == @span_at(block)
  prove follows_free(tag) == (tag != span)
  @note_unused(block)
  if @block_after(block, span) is some(next) {
    next_tag = @tag_of(next, edit meter)
    prove is_free(next_tag) == @is_listed(next) and span_in(next_tag) == @span_at(next)
    prove @is_listed(next) or (@is_used(next) and next_tag == @span_at(next))
    prove @is_loose(block) and @end_of(block) == next

    // Most often there's nothing to merge, and one test of both tags shows it.
    if ((tag | next_tag) & (free_flag | follows_free_flag)) == 0 {
      prove not is_free(next_tag) and not follows_free(tag)
      @set_tag(next, next_tag | follows_free_flag, edit meter)
      @add_free_block(block, span, edit meter)
      return
    }

    if is_free(next_tag) {
      @merge_with_next(block, next, span_in(next_tag), edit meter)
      span += span_in(next_tag)
    } else {
      @set_tag(next, next_tag | follows_free_flag, edit meter)
    }
  }

  // Every path that gets here has dealt with the next block, and left the previous one alone.
  prove @is_sound() and @has_only_loose(block) and @span_at(block) == span
  prove @is_followed_as_if_free(block)
  prove @keeps_contents(old self)
  prove if follows_free(tag) {
    @is_listed(previous) and @end_of(previous) == block
  } else {
    not @follows_listed(block)
  }

  if follows_free(tag) {
    proof inspect(self, previous)
    previous_span = @memory.load(footer_before(block), edit meter)
    block -= previous_span
    @merge_with_previous(used, block, previous_span, edit meter)
    span += previous_span
  }

  @add_free_block(block, span, edit meter)
}

// Gives a block that's in use a new size, and frees the rest of its stretch. Returns false, and
// changes nothing, if that size doesn't fit there.
pub inline fn Blocks.resize(edit self, block: Block, size: Int, edit meter: Meter) -> Bool {
  proved require @is_settled() and @is_used(block)
  proved require meter.can_count(23)
  claim never panics
  claim meter.has_counted(old meter, 23)
  claim result or meter.steps <= (old meter).steps + 2
  claim result == (0 <= size <= (old self).stretch_at(block) - header_size)
  claim @is_settled() and @keeps_contents(old self)
  claim if result {
    @has_only_changed(old self, block, size)
      and @has_freed_rest(block, span_for(size), (old self).stretch_at(block))
  } else {
    identical(self, old self)
  }

  proof inspect(self, block)
  proof inspect(self, @end_of(block))
  tag = @tag_of(block, edit meter)
  span = span_in(tag)
  prove span == @span_at(block)
  spare = @free_span_after(block, span, edit meter)
  stretch = span + spare
  if size < 0 or size > stretch - header_size { return false }

  needed = span_for(size)
  flags = tag & follows_free_flag
  prove tag == span + flags
  if spare > 0 { @unlist(u32(Int(block) + span), spare, edit meter) }
  if stretch - needed >= min_span {
    rest = u32(Int(block) + needed)
    @recut_used_block(block, needed, flags, size, edit meter)
    if spare == 0 {
      @set_next_follows_free(rest, stretch - needed, true, edit meter)
    }

    @add_free_block(rest, stretch - needed, edit meter)
  } else {
    if spare > 0 {
      @set_next_follows_free(u32(Int(block) + span), spare, false, edit meter)
    }

    @recut_used_block(block, stretch, flags, size, edit meter)
  }

  true
}

// The span of a block that's in use, plus that of the free block after it, if there is one.
pub inline fn Blocks.stretch_of(self, block: Block, edit meter: Meter) -> Span {
  proved require @is_settled() and @is_used(block)
  proved require meter.can_count(2)
  claim never panics
  claim result == @stretch_at(block)

  proof inspect(self, block)
  span = span_in(@tag_of(block, edit meter))
  span + @free_span_after(block, span, edit meter)
}

// Returns 0 if the next block is in use, or if there's none.
inline fn Blocks.free_span_after(self, block: Block, span: Span, edit meter: Meter) -> Span {
  proved require @is_settled() and @is_used(block) and @span_at(block) == span
  proved require meter.can_count(1)
  claim never panics
  claim meter.has_counted(old meter, 1)
  claim span + result == @stretch_at(block) and Int(block) + span + result <= @capacity()
  claim (result > 0) == @is_listed(Int(block) + span)

  proof inspect(self, block)
  proof inspect(self, Int(block) + span)
  next = @block_after(block, span) else return 0
  tag = @tag_of(next, edit meter)
  if is_free(tag) { span_in(tag) } else { 0 }
}

// Copies all of one used block's contents to the start of another, and returns their size.
pub inline fn Blocks.copy_contents(edit self, from: Block, to: Block, edit meter: Meter) -> u32 {
  proved require @is_settled() and @is_used(from) and @is_used(to)
  proved require @size_in(from) <= @size_in(to)
  proved require meter.can_count(1)
  claim never panics
  claim meter.has_counted(old meter, 1)
  claim result == @size_in(from)
  claim @is_settled() and @capacity() == (old self).capacity()
  claim start_alike(@bytes_in(to), (old self).bytes_in(from))
  claim every other: Int {
    if other != to and @is_used(other) { @bytes_in(other) == (old self).bytes_in(other) }
  } by {
    other_block_is_unwritten(old self, to, @memory, other)
  }

  spec before = self
  size = @size_of(from, edit meter)
  @memory.copy_contents(offset_of(from), offset_of(to), size)
  proof owner_may_write(before, to, @memory)
  size
}

// Frees all of a loose block but its first `kept` bytes.
inline fn Blocks.split(edit self, block: Block, span: Span, kept: Span, edit meter: Meter) {
  proved require @is_sound() and @has_only_loose(block) and @span_at(block) == span
  proved require @is_followed_as_if_free(block) and not @follows_listed(block)
  proved require kept % alignment == 0 and min_span <= kept <= span - min_span
  proved require meter.can_count(11)
  claim never panics
  claim meter.has_counted(old meter, 11)
  claim @is_sound() and @keeps_contents(old self)
  claim @has_only_loose(block) and @span_at(block) == kept
  claim not @follows_listed(block) and not @is_used(Int(block) + kept)

  proof open_up(self)
  proof split_covers(@tiling, @capacity(), block, u32(kept))
  @tiling = proof_only(@tiling.split(block, u32(kept)))
  prove @is_sound()
  @add_free_block(u32(Int(block) + kept), span - kept, edit meter)
}

// Sets or clears `follows_free_flag` on the block after a loose one, as the loose one is about to
// be freed or used.
inline fn Blocks.set_next_follows_free(
  edit self,
  block: Block,
  span: Span,
  is_set: Bool,
  edit meter: Meter,
) {
  proved require @is_sound() and @has_only_loose(block) and @span_at(block) == span
  proved require not @is_listed(Int(block) + span)
  proved require meter.can_count(2)
  claim never panics
  claim meter.has_counted(old meter, 2)
  claim @is_sound() and @keeps_contents(old self)
  claim if is_set {
    @is_followed_as_if_free(block)
  } else {
    @has_flags_if_used(Int(block) + span, 0)
  }

  proof inspect(self, block)
  proof inspect(self, Int(block) + span)
  if @block_after(block, span) is some(next) {
    tag = @tag_of(next, edit meter)
    new_tag = if is_set { tag | follows_free_flag } else { tag & ~follows_free_flag }
    @set_tag(next, new_tag, edit meter)
  }
}

// Adds the free block that's after a loose one to it.
inline fn Blocks.merge_with_next(
  edit self,
  block: Block,
  next: Block,
  next_span: Span,
  edit meter: Meter,
) {
  proved require @is_sound() and @has_only_loose(block)
  proved require @is_listed(next) and @end_of(block) == next and @span_at(next) == next_span
  proved require meter.can_count(8)
  claim never panics
  claim meter.has_counted(old meter, 8)
  claim @is_sound() and @keeps_contents(old self)
  claim @has_only_loose(block) and @span_at(block) == (old self).span_at(block) + next_span
  claim @is_followed_as_if_free(block)
  claim every other: Int {
    @is_listed(other) == (other != next and (old self).is_listed(other))
  }

  claim every other: Int {
    if @is_listed(other) { @span_at(other) == (old self).span_at(other) }
  }

  @unlist(next, next_span, edit meter)
  @note_merge(block, next)
}

// Adds a loose block to the free one that's before it, which becomes loose.
inline fn Blocks.merge_with_previous(
  edit self,
  block: Block,
  previous: Block,
  previous_span: Span,
  edit meter: Meter,
) {
  proved require @is_sound() and @has_only_loose(block) and @is_followed_as_if_free(block)
  proved require @is_listed(previous)
    and @end_of(previous) == block
    and @span_at(previous) == previous_span
  proved require meter.can_count(8)
  claim never panics
  claim meter.has_counted(old meter, 8)
  claim @is_sound() and @keeps_contents(old self)
  claim @has_only_loose(previous) and @end_of(previous) == (old self).end_of(block)
  claim @is_followed_as_if_free(previous) and not @follows_listed(previous)

  proof inspect(self, previous)
  @unlist(previous, previous_span, edit meter)
  @note_merge(previous, block)
}

// The size that a block in use was taken for.
pub inline fn Blocks.size_of(self, block: Block, edit meter: Meter) -> u32 {
  require Int(block) + min_span <= @capacity()
  proved require meter.can_count(1)
  claim never panics
  claim if @is_settled() and @is_used(block) { result == @size_in(block) }

  @memory.load(size_at(block), edit meter)
}

// Lends the bytes of a block that's in use.
pub inline fn Blocks.contents(self, offset: Int) -> edit [u8] {
  @memory.contents(offset, @size_to_lend(block_at(offset)))
}

// A function that lends a place can't have claims, so this one makes them for `contents`.
inline fn Blocks.size_to_lend(self, block: Block) -> u32 {
  require Int(block) + min_span <= @capacity()
  claim never panics

  spec may_lend = @is_settled() and @is_used(block)
  claim if may_lend {
    result == @size_in(block) and offset_of(block) + result <= @capacity()
  }

  // Whatever the borrower writes, the blocks stay settled.
  claim every written: Memory {
    if may_lend and written.differs_within(@memory, offset_of(block), offset_of(block) + result) {
      Blocks { ..self, memory: written }.is_settled()
    }
  } by {
    owner_may_write(self, block, written)
  }

  var meter = Meter.new()
  @size_of(block, edit meter)
}

// The one bounds check here also covers the block's size and links.
pub inline fn Blocks.tag_of(self, block: Block, edit meter: Meter) -> u32 {
  require Int(block) + min_span <= @capacity()

  @memory.load(tag_at(block), edit meter)
}

// Returns none for the last block in the arena.
pub inline fn Blocks.block_after(self, block: Block, span: Span) -> Block? {
  next = Int(block) + span
  if next + min_span <= @capacity() { u32(next) } else { none }
}

// Changes the flags of a block that's in use, and whose previous block is loose.
inline fn Blocks.set_tag(edit self, block: Block, tag: u32, edit meter: Meter) {
  proved require @is_sound() and @is_used(block) and @follows_loose(block)
  proved require tag == @span_at(block) or tag == @span_at(block) + follows_free_flag
  proved require meter.can_count(1)
  claim never panics
  claim meter.has_counted(old meter, 1)
  claim @is_sound() and @keeps_contents(old self) and @memory.word(block) == tag

  spec before = self
  @memory.store(tag_at(block), tag, edit meter)
  proof only_links_matter(@lists, before.memory, @memory)
}

// Puts a loose block in use. It doesn't follow a free block, so its tag has no flags.
inline fn Blocks.add_used_block(
  edit self,
  block: Block,
  span: Span,
  size: Size,
  edit meter: Meter,
) {
  proved require @is_sound() and @is_loose(block) and @span_at(block) == span and holds(span, size)
  proved require not @follows_listed(block) and @has_flags_if_used(Int(block) + span, 0)
  proved require meter.can_count(2)
  claim never panics
  claim meter.has_counted(old meter, 2)
  claim @is_sound() and @keeps_contents(old self)
  claim @has_only_changed(old self, block, size)

  spec before = self
  @write_header(block, u32(span), size, edit meter)
  proof only_links_matter(@lists, before.memory, @memory)
}

// Gives a block that's in use a new span and size. It takes in any loose block that's after it, and
// what it doesn't need of the two becomes loose.
inline fn Blocks.recut_used_block(
  edit self,
  block: Block,
  span: Span,
  flags: u32,
  size: Size,
  edit meter: Meter,
) {
  spec next = (old self).end_of(block)
  spec end = if (old self).is_loose(next) { (old self).end_of(next) } else { next }
  spec rest = Int(block) + span

  proved require @is_sound() and @is_used(block) and not @is_listed(next)
  proved require every other: Int { other == next or not @is_loose(other) }
  proved require holds(span, size) and span >= min_span and span % alignment == 0
  proved require @memory.word(block) == @span_at(block) + flags
  proved require rest + min_span <= end or (rest == end and @has_flags_if_used(end, 0))
  proved require meter.can_count(2)
  claim never panics
  claim meter.has_counted(old meter, 2)
  claim @is_sound() and @keeps_contents(old self)
  claim @has_only_changed(old self, block, size) and @span_at(block) == span
  claim every other: Int { @is_loose(other) == (other == rest and rest < end) }
  claim if rest < end { @end_of(rest) == end and not @follows_listed(rest) }
  claim @span_at(end) == (old self).span_at(end) and @tag(end) == (old self).tag(end)

  spec before = self
  proof open_up(self)
  proof inspect(self, block)
  prove flags == 0 or flags == follows_free_flag
  prove (u32(span) | flags) == span + flags
  proof recut_covers(@tiling, @capacity(), block, span, end)
  @write_header(block, u32(span) | flags, size, edit meter)
  @tiling = proof_only(@tiling.recut(block, span, end))
  proof only_links_matter(@lists, before.memory, @memory)
  prove @memory.word(block) == span + flags
  prove every other: Int {
    if @is_used(other) { @is_sound_used_block(other) }
  }

  prove every other: Int {
    if @is_listed(other) { @is_sound_free_block(other) }
  }
}

// Only the two helpers above call this, and they show that the blocks are sound afterward.
inline fn Blocks.write_header(edit self, block: Block, tag: u32, size: Size, edit meter: Meter) {
  proved require meter.can_count(2)
  claim meter.has_counted(old meter, 2)

  @memory.store(tag_at(block), tag, edit meter)
  @memory.store(size_at(block), u32(size), edit meter)
  @sizes = proof_only(@sizes.with_entry(block, size))
}

// Writes a loose block's tag and footer, and lists it. Neither of its neighbours may be free.
inline fn Blocks.add_free_block(edit self, block: Block, span: Span, edit meter: Meter) {
  require span >= min_span, Int(block) + span <= @capacity()
  proved require @is_sound() and @is_loose(block) and @span_at(block) == span
  proved require not @follows_listed(block) and @is_followed_as_if_free(block)
  proved require meter.can_count(11)
  claim never panics
  claim meter.has_counted(old meter, 11)
  claim @is_sound() and @keeps_contents(old self)
  claim every other: Int {
    @is_listed(other) == (other == block or (old self).is_listed(other))
  }

  // The two words are inside this block, so they disturb no other.
  spec before = self
  proof open_up(self)
  @memory.store(tag_at(block), u32(span) | free_flag, edit meter)
  @memory.store(footer_before(Int(block) + span), u32(span), edit meter)
  proof only_links_matter(@lists, before.memory, @memory)
  prove every other: Int {
    if @is_used(other) { @is_sound_used_block(other) }
  }

  prove every other: Int {
    if @is_listed(other) { @is_sound_free_block(other) }
  }

  prove @memory.word(block) == span + free_flag
  prove @memory.word(Int(block) + span - 4) == span

  // The push writes only links, and no link is a tag, a footer or part of a block that's in use.
  spec written = self
  @lists.push(edit @memory, class_of(span, edit meter), block, edit meter)
  prove @keeps_contents(written)
  prove @keeps_tags(written)
  prove every other: Int {
    if @is_used(other) { @is_sound_used_block(other) }
  }

  prove every other: Int {
    if @is_listed(other) { @memory.word(other) == written.memory.word(other) }
  }

  prove every other: Int {
    if @is_listed(other) {
      @memory.word(@end_of(other) - 4) == written.memory.word(@end_of(other) - 4)
    }
  }
}

// Makes a free block loose.
inline fn Blocks.unlist(edit self, block: Block, span: Span, edit meter: Meter) {
  proved require @is_sound() and @is_listed(block) and @span_at(block) == span
  proved require meter.can_count(8)
  claim never panics
  claim meter.has_counted(old meter, 8)
  claim @is_sound() and @keeps_contents(old self) and @keeps_tags(old self)
  claim @has_unlisted(old self, block)

  proof open_up(self)
  class = class_of(span, edit meter)
  proof compare_spans(span, class, span, @lists.class_at(block))
  @lists.remove(edit @memory, class, block, edit meter)
}

// The same, for a block that's known to be first in its list.
inline fn Blocks.unlist_head(edit self, class: Class, block: Block, edit meter: Meter) {
  proved require @is_sound() and @lists.first(class) == block and block != no_block
  proved require meter.can_count(6)
  claim never panics
  claim meter.has_counted(old meter, 6)
  claim @is_sound() and @keeps_contents(old self) and @keeps_tags(old self)
  claim @has_unlisted(old self, block)

  proof open_up(self)
  proof head_is_listed(@lists, @memory, class)
  @lists.remove_head(edit @memory, class, block, edit meter)
}

// These two change only what the proofs keep, and compile to nothing.

inline fn Blocks.note_merge(edit self, block: Block, next: Block) {
  proved require @is_sound() and @is_loose(block) and @is_loose(next) and @end_of(block) == next
  claim @is_sound() and identical(@tiling, (old @tiling).merged(block, next))

  proof open_up(self)
  proof merged_covers(@tiling, @capacity(), block, next)
  @tiling = proof_only(@tiling.merged(block, next))
}

inline fn Blocks.note_unused(edit self, block: Block) {
  proved require @is_sound()
  claim @is_sound() and @has_only_changed(old self, block, absent)

  @sizes = proof_only(@sizes.with_entry(block, absent))
}
