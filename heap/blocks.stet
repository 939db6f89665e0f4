// Cuts the arena into blocks, which are split when they're taken and merged when they're given
// back.
import ./counted { Memory, Meter }
import ./free_lists { FreeLists }
import ./layout {
  Block, follows_free, follows_free_flag, footer_before, free_flag, is_free, min_span, no_block,
  offset_of, size_at, span_for, span_in, tag_at,
}
import ./size_class { Span, class_of }

pub type Blocks { memory: Memory, lists: FreeLists }

// Makes one free block.
pub inline fn Blocks.new(capacity: Span) -> Blocks {
  var blocks = Blocks { memory: Memory.new(capacity), lists: FreeLists.new() }
  var meter = Meter.new()
  blocks.add_free_block(0, capacity, edit meter)
  blocks
}

pub inline fn Blocks.capacity(self) -> Size { @memory.size() }

// Takes a block for `size` bytes, or changes nothing if it finds none.
pub inline fn Blocks.take_block(edit self, size: Size, edit meter: Meter) -> Block? {
  needed = span_for(size)

  // The first block in the request's own class is the closest fit, if it's large enough. Any block
  // in a higher class is sure to be.
  var class = class_of(needed, edit meter)
  var block = @lists.head(class, edit meter)
  var span = if block == no_block { 0 } else { span_in(@tag_of(block, edit meter)) }
  if span < needed {
    class = try @lists.next_class(class, edit meter)
    block = @lists.head(class, edit meter)
    span = span_in(@tag_of(block, edit meter))
  }

  @lists.remove_head(edit @memory, class, block, edit meter)
  if span - needed >= min_span {
    @add_free_block(u32(Int(block) + needed), span - needed, edit meter)
    span = needed
  } else if @block_after(block, span) is some(next) {
    @set_tag(next, @tag_of(next, edit meter) & ~follows_free_flag, edit meter)
  }

  @add_used_block(block, span, size, edit meter)
  block
}

// Frees a block that's in use, and merges it with any free neighbours.
pub inline fn Blocks.give_back(edit self, used: Block, edit meter: Meter) {
  var block = used
  tag = @tag_of(block, edit meter)
  var span = span_in(tag)
  if @block_after(block, span) is some(next) {
    next_tag = @tag_of(next, edit meter)

    // Most often there's nothing to merge, and one test of both tags shows it.
    if ((tag | next_tag) & (free_flag | follows_free_flag)) == 0 {
      @set_tag(next, next_tag | follows_free_flag, edit meter)
      @add_free_block(block, span, edit meter)
      return
    }

    if is_free(next_tag) {
      @unlist(next, span_in(next_tag), edit meter)
      span += span_in(next_tag)
    } else {
      @set_tag(next, next_tag | follows_free_flag, edit meter)
    }
  }

  if follows_free(tag) {
    previous_span = @memory.load(footer_before(block), edit meter)
    block -= previous_span
    @unlist(block, previous_span, edit meter)
    span += previous_span
  }

  @add_free_block(block, span, edit meter)
}

// The size that a block in use was taken for.
pub inline fn Blocks.size_of(self, block: Block, edit meter: Meter) -> u32 {
  @memory.load(size_at(block), edit meter)
}

// Lends the bytes of a block that's in use.
pub inline fn Blocks.contents(self, block: Block) -> edit [u8] {
  var meter = Meter.new()
  @memory.contents(offset_of(block), @size_of(block, edit meter))
}

// The one bounds check here also covers the block's size and links.
pub inline fn Blocks.tag_of(self, block: Block, edit meter: Meter) -> u32 {
  require Int(block) + min_span <= @capacity()

  @memory.load(tag_at(block), edit meter)
}

// Returns none for the last block in the arena.
pub inline fn Blocks.block_after(self, block: Block, span: Span) -> Block? {
  next = Int(block) + span
  if next + min_span <= @capacity() { u32(next) } else { none }
}

inline fn Blocks.set_tag(edit self, block: Block, tag: u32, edit meter: Meter) {
  @memory.store(tag_at(block), tag, edit meter)
}

// Free blocks are never neighbours, so this one doesn't follow one, and its tag has no flags.
inline fn Blocks.add_used_block(
  edit self,
  block: Block,
  span: Span,
  size: Size,
  edit meter: Meter,
) {
  @memory.store(tag_at(block), u32(span), edit meter)
  @memory.store(size_at(block), u32(size), edit meter)
}

// Writes a free block's tag and footer, and lists it. Neither of its neighbours may be free.
inline fn Blocks.add_free_block(edit self, block: Block, span: Span, edit meter: Meter) {
  require span >= min_span, Int(block) + span <= @capacity()

  @memory.store(tag_at(block), u32(span) | free_flag, edit meter)
  @memory.store(footer_before(Int(block) + span), u32(span), edit meter)
  @lists.push(edit @memory, class_of(span, edit meter), block, edit meter)
}

inline fn Blocks.unlist(edit self, block: Block, span: Span, edit meter: Meter) {
  @lists.remove(edit @memory, class_of(span, edit meter), block, edit meter)
}
