// A two-level segregated-fit allocator for code that has a deadline. It hands out blocks of a fixed
// arena by offset, and each call reports the steps that it took.

pub module

import ./heap/counted { Memory, Meter, Word, steps_taken }
import ./heap/free_lists { FreeLists }
import ./heap/layout {
  Block, block_at, follows_free, follows_free_flag, footer_before, free_flag, header_size, is_free,
  min_span, no_block, offset_of, size_at, span_for, span_in, tag_at,
}
import ./heap/live_map { LiveMap }
import ./heap/size_class { Span, alignment, class_of }

// The most steps that a call can take, whatever the arena's size or state, and even if it's
// refused. A step is one read or write of a 32-bit word of bookkeeping, or one bit scan or
// the table lookup that stands in for it.
pub const allocate_ceiling = 31
pub const release_ceiling = 32

// An arena's size in bytes. It has room for at least one block, and its offsets fit in 32 bits.
pub type Capacity = Int
  where 16 <= it < 1 << 32 and it % 8 == 0, "must be a multiple of 8, from 16 to 4294967288"

// It's unique so that a stray copy can't hand out the same offsets again.
pub unique type Arena { memory: Memory, lists: FreeLists, live: LiveMap }
  where memory.size() <= live.limit()

// A new block's offset, which is a multiple of 8, and the steps that it took to allocate.
pub data Allocation { offset: Int, steps: Int }

// No free block was found for `size` bytes.
pub data NoRoom { size: Int, steps: Int }

NoRoom is Shown {
  fn text(self) -> Text { "the arena has no room for a block of size {@size}" }
}

// No live block has this offset.
pub data NotLive { offset: Int, steps: Int }

NotLive is Shown {
  fn text(self) -> Text { "no live block has offset {@offset}" }
}

// Where an arena's bytes are. The three totals add up to its capacity.
pub data Survey {
  live_blocks: Int = 0,
  free_blocks: Int = 0,
  // What the live blocks' owners asked for.
  requested_bytes: Int = 0,
  // The live blocks' headers and padding.
  overhead_bytes: Int = 0,
  free_bytes: Int = 0,
  // The size of the largest free block, with its header.
  largest_free_block: Int = 0,
}

// Creates an arena that's one free block. Its time grows with the capacity, so call it before the
// control loop starts. It's inline so that a constant capacity reaches the bounds checks.
pub inline fn Arena.new(capacity: Capacity) -> Arena {
  var arena = Arena {
    memory: Memory.new(capacity),
    lists: FreeLists.new(),
    live: LiveMap.new(capacity),
  }

  var meter = Meter.new()
  arena.add_free_block(0, capacity, edit meter)
  arena
}

// The arena's size in bytes. An empty arena has room for one block of 8 bytes less than this.
pub fn Arena.capacity(self) -> Size { @memory.size() }

// Takes a block of `size` bytes, which may be 0. The bytes aren't cleared.
pub inline fn Arena.allocate(edit self, size: Size) -> Allocation fails NoRoom {
  claim if succeeds {
    result.steps == steps_taken() and result.steps <= allocate_ceiling
  }

  claim if fails NoRoom(refusal) {
    refusal.steps == steps_taken() and refusal.steps <= allocate_ceiling
  }

  claim if fails { identical(self, old self) }

  // The new block is live, and every other offset is as live as it was.
  claim if succeeds {
    every other: Int {
      @is_live(other) == (other == result.offset or (old self).is_live(other))
    }
  }

  claim terminates
  claim never allocates
  claim never frees

  // These two would reach the bookkeeping without taking a step.
  claim never uses counted.end_of_loan
  claim never uses Word.new

  var meter = Meter.new()
  if size > @capacity() - header_size { fail NoRoom { size, steps: meter.steps } }
  needed = span_for(size)

  // The first block in the request's own class is the closest fit, if it's large enough. Any block
  // in a higher class is sure to be.
  var class = class_of(needed, edit meter)
  var block = @lists.head(class, edit meter)
  var span = if block == no_block { 0 } else { span_in(@tag_of(block, edit meter)) }
  if span < needed {
    class = @lists.next_class(class, edit meter) else fail NoRoom { size, steps: meter.steps }
    block = @lists.head(class, edit meter)
    span = span_in(@tag_of(block, edit meter))
  }

  @lists.remove_head(edit @memory, class, block, edit meter)
  if span - needed >= min_span {
    @add_free_block(u32(Int(block) + needed), span - needed, edit meter)
    span = needed
  } else if @block_after(block, span) is some(next) {
    @memory.store(tag_at(next), @tag_of(next, edit meter) & ~follows_free_flag, edit meter)
  }

  // Free blocks are never neighbours, so this one doesn't follow one, and its tag has no flags.
  @memory.store(tag_at(block), u32(span), edit meter)
  @memory.store(size_at(block), u32(size), edit meter)
  @live.add(offset_of(block), edit meter)
  Allocation { offset: offset_of(block), steps: meter.steps }
}

// Gives a block back, merges it with any free neighbours, and returns the steps that took.
pub inline fn Arena.release(edit self, offset: Int) -> Int fails NotLive {
  claim if succeeds { result == steps_taken() and result <= release_ceiling }
  claim if fails NotLive(refusal) {
    refusal.steps == steps_taken() and refusal.steps <= release_ceiling
  }

  claim if fails { identical(self, old self) }

  // Only a live block is released, and it's the only one that stops being live.
  claim succeeds == (old self).is_live(offset)
  claim every other: Int {
    @is_live(other) == (other != offset and (old self).is_live(other))
  }

  claim terminates
  claim never allocates
  claim never frees

  // These two would reach the bookkeeping without taking a step.
  claim never uses counted.end_of_loan
  claim never uses Word.new

  var meter = Meter.new()
  if not @live.remove(offset, edit meter) { fail NotLive { offset, steps: meter.steps } }

  var block = block_at(offset)
  tag = @tag_of(block, edit meter)
  var span = span_in(tag)
  if @block_after(block, span) is some(next) {
    next_tag = @tag_of(next, edit meter)

    // Most often there's nothing to merge, and one test of both tags shows it.
    if ((tag | next_tag) & (free_flag | follows_free_flag)) == 0 {
      @memory.store(tag_at(next), next_tag | follows_free_flag, edit meter)
      @add_free_block(block, span, edit meter)
      return meter.steps
    }

    if is_free(next_tag) {
      @unlist(next, span_in(next_tag), edit meter)
      span += span_in(next_tag)
    } else {
      @memory.store(tag_at(next), next_tag | follows_free_flag, edit meter)
    }
  }

  if follows_free(tag) {
    previous_span = @memory.load(footer_before(block), edit meter)
    block -= previous_span
    @unlist(block, previous_span, edit meter)
    span += previous_span
  }

  @add_free_block(block, span, edit meter)
  meter.steps
}

// Whether a block that hasn't been released has this offset.
pub inline fn Arena.is_live(self, offset: Int) -> Bool {
  var meter = Meter.new()
  header_size <= offset <= @capacity() - (min_span - header_size)
    and offset % alignment == 0
    and @live.has(offset, edit meter)
}

// Lends a live block's bytes, to read or to edit in place. There are exactly as many as were asked
// for. Returns none if no live block has this offset.
pub inline fn Arena.bytes(self, offset: Int) -> edit [u8]? {
  if not @is_live(offset) { return none }
  var meter = Meter.new()
  @memory.contents(offset, @memory.load(size_at(block_at(offset)), edit meter))
}

// Visits every block, so its time has no ceiling. Keep it out of the control loop.
pub fn Arena.survey(self) -> Survey {
  var survey = Survey {}, meter = Meter.new(), cursor: Block? = 0
  while cursor is some(block) {
    tag = @memory.load(tag_at(block), edit meter)
    span = span_in(tag)
    if is_free(tag) {
      survey.free_blocks += 1
      survey.free_bytes += span
      survey.largest_free_block = max(survey.largest_free_block, span)
    } else {
      size = @memory.load(size_at(block), edit meter)
      survey.live_blocks += 1
      survey.requested_bytes += size
      survey.overhead_bytes += span - size
    }

    cursor = @block_after(block, span)
  }

  survey
}

// The one bounds check here also covers the block's size and links.
inline fn Arena.tag_of(self, block: Block, edit meter: Meter) -> u32 {
  require Int(block) + min_span <= @capacity()

  @memory.load(tag_at(block), edit meter)
}

// Returns none for the last block in the arena.
inline fn Arena.block_after(self, block: Block, span: Span) -> Block? {
  next = Int(block) + span
  if next + min_span <= @capacity() { u32(next) } else { none }
}

// Writes a free block's tag and footer, and lists it. Neither of its neighbours may be free.
inline fn Arena.add_free_block(edit self, block: Block, span: Span, edit meter: Meter) {
  require span >= min_span, Int(block) + span <= @capacity()

  @memory.store(tag_at(block), u32(span) | free_flag, edit meter)
  @memory.store(footer_before(Int(block) + span), u32(span), edit meter)
  @lists.push(edit @memory, class_of(span, edit meter), block, edit meter)
}

inline fn Arena.unlist(edit self, block: Block, span: Span, edit meter: Meter) {
  @lists.remove(edit @memory, class_of(span, edit meter), block, edit meter)
}
