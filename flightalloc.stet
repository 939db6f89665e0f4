// A two-level segregated-fit allocator for code that has a deadline. It hands out blocks of a fixed
// arena by offset, and each call reports the steps that it took.

pub module

part proofs/arena, proofs/counted_calls

import ./heap/blocks {
  Blocks, bytes_are_kept, gap_is_in_a_free_block, read_block, search_steps, start_alike,
  start_is_kept, stretch_ends_at_used_block, top_block_steps, unused_arena_is_one_block,
  used_block_is_inside,
}
import ./heap/counted { Memory, Meter, Word, WordArray, WordList, steps_taken }
import ./heap/layout { Block, block_at, header_size, is_free, min_span, offset_of, span_in }
import ./heap/live_map { LiveMap, marking_steps }
import ./heap/size_class { alignment }

// The most steps that a call can take, whatever the arena's size or state, and even if it's
// refused. A step is one read or write of a 32-bit word of bookkeeping, or one bit scan or
// the table lookup that stands in for it.
pub const allocate_ceiling = 31
pub const release_ceiling = 32
pub const resize_ceiling = 24
pub const reallocate_ceiling = 67

// When `allocate_up_to` settles for less, it has searched in vain, and then takes the top block and
// marks it live. All three together fit the ceiling of one allocation.
claim search_steps + top_block_steps + marking_steps <= allocate_ceiling

// An arena's size in bytes. It has room for at least one block, and its offsets fit in 32 bits.
pub type Capacity = Int
  where 16 <= it < 1 << 32 and it % 8 == 0, "must be a multiple of 8, from 16 to 4294967288"

// It's unique so that a stray copy can't hand out the same offsets again.
pub unique type Arena { blocks: Blocks, live: LiveMap } where blocks.capacity() <= live.limit()
  // heap/invariant.stet says what this means. Every call keeps it, and so does any write to
  // `bytes`.
  claim @blocks.is_settled()
  claim every block: Int { @live.marks(block + header_size) == @blocks.is_used(block) }

  // No call changes the capacity, and one that's refused changes nothing at all.
  claim every pub method except [bytes] { @capacity() == (old self).capacity() }
  claim every pub method except [bytes] {
    if fails { identical(self, old self) }
  }

// A new block's offset, which is a multiple of 8, and the steps that it took to allocate.
pub data Allocation { offset: Int, steps: Int }

// The same, with the size that `allocate_up_to` gave the block.
pub data SizedAllocation { offset: Int, size: Int, steps: Int }

// Where a block is after `reallocate`, the steps that took, and the bytes that were copied, which
// are its old size if it moved, and otherwise 0.
pub data Reallocation { offset: Int, steps: Int, copied: Int }

// No room was found for `size` bytes.
pub data NoRoom { size: Int, steps: Int }

NoRoom is Shown {
  fn text(self) -> Text { "the arena has no room for a block of size {@size}" }
}

// No live block has this offset.
pub data NotLive { offset: Int, steps: Int }

NotLive is Shown {
  fn text(self) -> Text { "no live block has offset {@offset}" }
}

// Where an arena's bytes are. The three totals add up to its capacity.
pub data Survey {
  live_blocks: Int = 0,
  free_blocks: Int = 0,
  // What the live blocks' owners asked for, or got from `allocate_up_to`.
  requested_bytes: Int = 0,
  // The live blocks' headers and padding.
  overhead_bytes: Int = 0,
  free_bytes: Int = 0,
  // The size of the largest free block, with its header.
  largest_free_block: Int = 0,
}

// Creates an arena that's one free block. Its time grows with the capacity, so call it before the
// control loop starts. It's inline so that a constant capacity reaches the bounds checks.
pub inline fn Arena.new(capacity: Capacity) -> Arena {
  claim result.capacity() == capacity and result.is_empty()
  claim never panics

  Arena { blocks: Blocks.new(capacity), live: LiveMap.new(capacity) }
}

// The arena's size in bytes. An empty arena has room for one block of 8 bytes less than this.
pub fn Arena.capacity(self) -> Size { @blocks.capacity() }

// The five calls that change an arena follow. The terms in their claims are defined at the end of
// this file, and proofs/counted_calls.stet keeps them from getting around the count of steps. Their
// last four claims are repeated because Stet doesn't allow those in `claim every pub method`.

// Takes a block of `size` bytes, which may be 0. The bytes aren't cleared. A size that's negative
// or too large is refused, so this takes any Int, where converting to a Size could panic.
pub inline fn Arena.allocate(edit self, size: Int) -> Allocation fails NoRoom {
  spec could_fit = 0 <= size <= (old self).capacity() - 8
  claim if succeeds { is_true_count(result.steps, allocate_ceiling) }
  claim if succeeds { @has_added_block(old self, result.offset, size) }
  claim @keeps_blocks(old self) by { blocks_are_kept(old self, self) }

  // A size that could never fit is refused in no steps. An empty arena has room for any other.
  claim if succeeds { could_fit }
  claim if fails NoRoom(refusal) { is_true_count(refusal.steps, allocate_ceiling) }
  claim if fails NoRoom(refusal) { refusal.size == size and (could_fit or refusal.steps == 0) }
  claim if fails and size >= 0 { @may_refuse(size) }
  claim if (old self).is_empty() { succeeds == could_fit }

  // `allocate_up_to` goes on from a refusal, with the steps that are left, to a list's first block.
  claim if fails NoRoom(refusal) { 0 <= refusal.steps <= search_steps }
  claim if fails and size >= 0 { @blocks.has_no_room_for(span_needed(size)) }

  claim never panics
  claim terminates
  claim never allocates
  claim never frees

  var meter = start_count()
  proof facts_about_room(self)
  if size < 0 or size > @capacity() - header_size { fail NoRoom { size, steps: meter.steps } }
  block = @blocks.take_block(size, edit meter) else fail NoRoom { size, steps: meter.steps }
  proof used_block_is_inside(@blocks, block)
  @live.add(offset_of(block), edit meter)
  Allocation { offset: offset_of(block), steps: meter.steps }
}

// Takes the block that `allocate` would, or else a smaller one, which is all of a free block that's
// within 1/32 of the largest. It's only refused if the size is negative or no block is free.
pub inline fn Arena.allocate_up_to(edit self, size: Int) -> SizedAllocation fails NoRoom {
  spec largest = (old self).survey().largest_free_block
  claim if succeeds { is_true_count(result.steps, allocate_ceiling) }
  claim if succeeds { 0 <= result.size <= size }
  claim if succeeds { @has_added_block(old self, result.offset, result.size) }
  claim @keeps_blocks(old self)

  // Any free block will do for a size of 0 or more.
  claim fails == (size < 0 or largest == 0)
  claim if fails NoRoom(refusal) {
    is_true_count(refusal.steps, allocate_ceiling) and refusal.size == size
  }

  // It first asks `allocate` for the whole size, and gives that block if there is one.
  claim Arena.allocate.calls.size == 1
  claim before Arena.allocate(arena, asked) { identical(arena, old self) and asked == size }
  claim every whole: Allocation {
    if Arena.allocate returned whole {
      succeeds and result == SizedAllocation { offset: whole.offset, size, steps: whole.steps }
    }
  }

  // It only falls short where `allocate` may refuse. Then it's all of a free block, and none was
  // 1/32 larger.
  claim if succeeds and result.size < size {
    largest * 32 < span_needed(size) * 33
      and (old self).has_free_block(result.offset - 8, result.size + 8)
      and largest * 32 < (result.size + 8) * 33
  }

  claim never panics
  claim terminates
  claim never allocates
  claim never frees

  block = @allocate(size) catch refusal {
    if size < 0 { fail refusal }
    return @allocate_less(size, refusal.steps)
  }

  SizedAllocation { offset: block.offset, size, steps: block.steps }
}

// Settles for less than a size that was refused. `spent` is the steps that the refusal took.
inline fn Arena.allocate_less(edit self, size: Int, spent: Int) -> SizedAllocation {
  proved require 0 <= spent <= search_steps
  claim @keeps_blocks(old self) by { blocks_are_kept(old self, self) }

  var meter = start_count()
  (block, given) = @blocks.take_top_block(edit meter)
    else fail NoRoom { size, steps: spent + meter.steps }
  proof used_block_is_inside(@blocks, block)
  @live.add(offset_of(block), edit meter)
  SizedAllocation { offset: offset_of(block), size: given, steps: spent + meter.steps }
}

// Gives a block back, merges it with any free neighbours, and returns the steps that took.
pub inline fn Arena.release(edit self, offset: Int) -> Int fails NotLive {
  claim if succeeds { result == steps_taken() }
  claim if succeeds { 0 <= result <= release_ceiling }
  claim if fails NotLive(refusal) { is_true_count(refusal.steps, release_ceiling) }

  // Only a live block is released, and it's the only one that stops being live.
  claim succeeds == (old self).is_live(offset)
  claim every other: Int {
    @is_live(other) == (other != offset and (old self).is_live(other))
  }

  claim @keeps_other_blocks(old self, offset) by { blocks_are_kept(old self, self) }

  claim never panics
  claim terminates
  claim never allocates
  claim never frees

  // The map tests the offset itself, by a wider range than `check_live`'s. See the comment there.
  var meter = start_count()
  if not @live.remove(offset, edit meter) { fail NotLive { offset, steps: meter.steps } }
  @blocks.give_back(block_at(offset), edit meter)
  meter.steps
}

// Changes a live block's size where it stands, and returns the steps that took. It accepts any size
// from 0 to `resize_limit`, so a block can always shrink. The bytes that it gains aren't cleared.
pub inline fn Arena.resize(edit self, offset: Int, size: Int) -> Int fails NotLive | NoRoom {
  claim if succeeds { is_true_count(result, resize_ceiling) }

  // A refusal has only checked the offset and read two headers, so `reallocate` has steps to move.
  claim if fails NotLive(refusal) { is_true_count(refusal.steps, 1) and refusal.offset == offset }
  claim if fails NoRoom(refusal) { is_true_count(refusal.steps, 3) and refusal.size == size }

  // Only a live block is resized, to any size from 0 to its limit.
  claim (fails NotLive) == (not (old self).is_live(offset))
  claim succeeds == (old self).fits_in_place(offset, size)

  // It lends the new size, and holds what it did up to the smaller size.
  claim if succeeds { @has_freed_rest(old self, offset, size) }
  claim if succeeds {
    @bytes(offset)?.size == size and @keeps_start(offset, old self, offset)
  } by {
    resized_block_is_kept(old self, self, offset)
  }

  claim every other: Int { @is_live(other) == (old self).is_live(other) }
  claim @keeps_other_blocks(old self, offset) by { blocks_are_kept(old self, self) }

  claim never panics
  claim terminates
  claim never allocates
  claim never frees

  var meter = start_count()
  if not @check_live(offset, edit meter) { fail NotLive { offset, steps: meter.steps } }
  if not @blocks.resize(block_at(offset), size, edit meter) {
    fail NoRoom { size, steps: meter.steps }
  }

  meter.steps
}

// The largest size that `resize` would accept now, which is all the room up to the next live
// block's header or the end of the arena. Returns none if no live block has this offset.
pub inline fn Arena.resize_limit(self, offset: Int) -> Int? {
  claim (result is not none) == @is_live(offset)
  claim if result is some(limit) {
    limit == @blocks.stretch_at(offset - header_size) - header_size
  }

  claim if result is some(limit) {
    @bytes(offset) is some(bytes)
      and bytes.size <= limit
      and @has_room_up_to(offset, offset + limit)
  } by {
    limit_is_all_the_room(self, offset)
  }

  claim never panics
  claim terminates
  claim never allocates
  claim never frees

  var meter = Meter.new()
  if not @check_live(offset, edit meter) { return none }
  @blocks.stretch_of(block_at(offset), edit meter) - header_size
}

// Resizes a live block if it can, and otherwise moves it to a new block and releases the old one.
// A move takes time in proportion to the bytes that it copies, which the steps don't count.
pub fn Arena.reallocate(edit self, offset: Int, size: Int) -> Reallocation fails NotLive | NoRoom {
  claim if succeeds { is_true_count(result.steps, reallocate_ceiling) }
  claim if fails NotLive(refusal) {
    is_true_count(refusal.steps, reallocate_ceiling) and refusal.offset == offset
  }

  claim if fails NoRoom(refusal) {
    is_true_count(refusal.steps, reallocate_ceiling) and refusal.size == size
  }

  // A live block is only refused on the same terms as an allocation.
  claim (fails NotLive) == (not (old self).is_live(offset))
  claim if fails NoRoom and size >= 0 { @may_refuse(size) }

  // A block that fits where it stands is resized. Any other moves to an offset that wasn't live.
  spec stays = (old self).fits_in_place(offset, size)
  claim if stays { succeeds and result.offset == offset and result.copied == 0 }
  claim if stays { @has_freed_rest(old self, offset, size) }
  claim if succeeds and not stays {
    not (old self).is_live(result.offset) and result.copied == (old self).bytes(offset)?.size
  }

  // The block lends the new size, and holds what it did up to the smaller size.
  claim if succeeds {
    @bytes(result.offset)?.size == size and @keeps_start(result.offset, old self, offset)
  }

  // A move releases the old offset, and no other.
  claim @keeps_other_blocks(old self, offset)
  claim if succeeds {
    every other: Int {
      @is_live(other) == (other == result.offset or (other != offset and (old self).is_live(other)))
    }
  }

  claim never panics
  claim terminates
  claim never allocates
  claim never frees

  steps = @resize(offset, size) catch NoRoom(refusal) { return @move(offset, size, refusal.steps) }
  Reallocation { offset, steps, copied: 0 }
}

// Moves a live block to a larger one. `spent` is the steps that the call has taken so far.
inline fn Arena.move(edit self, offset: Int, size: Int, spent: Int) -> Reallocation {
  proved require @is_live(offset) and not @fits_in_place(offset, size)
  proved require 0 <= spent <= resize_ceiling

  target = @allocate(size) catch refusal { fail NoRoom { size, steps: spent + refusal.steps } }
  var meter = start_count()
  copied = @copy_block(offset, target.offset, edit meter)
  steps = spent + target.steps + meter.steps + @release(offset)
  Reallocation { offset: target.offset, steps, copied }
}

// Copies all of one live block to the start of another, and returns how many bytes that was.
inline fn Arena.copy_block(edit self, from: Int, to: Int, edit meter: Meter) -> Int {
  proved require @bytes(from) is some(source)
    and @bytes(to) is some(target)
    and source.size <= target.size
  proved require meter.can_count(1)
  claim never panics
  claim meter.has_counted(old meter, 1)
  claim result == (old self).bytes(from)?.size
  claim @bytes(to)?.size == (old self).bytes(to)?.size and @keeps_start(to, old self, from)
  claim @capacity() == (old self).capacity()
  claim every other: Int { @is_live(other) == (old self).is_live(other) }
  claim every other: Int {
    if other != to and @is_live(other) { @keeps_block(old self, other) }
  } by {
    lends_its_bytes(old self, other)
    lends_its_bytes(self, other)
  }

  @blocks.copy_contents(block_at(from), block_at(to), edit meter)
}

// Only this file may make a meter for a call that reports its steps. With one of its own, a
// `require` could read words, and `steps_taken` wouldn't see it.
inline fn start_count() -> Meter { Meter.new() }

// Whether a block that hasn't been released has this offset.
pub inline fn Arena.is_live(self, offset: Int) -> Bool {
  claim result == @blocks.is_used(offset - header_size)
  claim never panics

  var meter = Meter.new()
  @check_live(offset, edit meter)
}

// Only reads the map for an offset at which the smallest block would fit. That range also shows
// that the block's header is in the arena, which saves bounds checks in `bytes` and `resize`.
//
// `release` reads the map wherever `LiveMap.has_bit_for` allows, which is a wider range. Merging
// the two would change the steps that callers see: an offset that's only in the wider one, such as
// 0, is refused in 1 step by `release`, and in none by `resize`.
inline fn Arena.check_live(self, offset: Int, edit meter: Meter) -> Bool {
  proved require meter.can_count(1)
  claim never panics
  claim meter.has_counted(old meter, 1)
  claim result == @blocks.is_used(offset - header_size)

  header_size <= offset <= @capacity() - (min_span - header_size)
    and offset % alignment == 0
    and @live.has(offset, edit meter)
}

// Lends a live block's bytes, to read or to edit in place. There are exactly as many as were asked
// for, or as `allocate_up_to` gave. Returns none if no live block has this offset.
pub inline fn Arena.bytes(self, offset: Int) -> edit [u8]? {
  if not @is_live(offset) { return none }
  @blocks.contents(offset)
}

// Visits every block, so its time has no ceiling. Keep it out of the control loop.
pub fn Arena.survey(self) -> Survey {
  claim result.requested_bytes + result.overhead_bytes + result.free_bytes == @capacity()
  claim result.overhead_bytes <= 24 * result.live_blocks
  claim @is_largest_free_span(result.largest_free_block, @capacity())

  // Once everything has been released, the arena is one free block.
  claim if @is_empty() {
    result == Survey { free_blocks: 1, free_bytes: @capacity(), largest_free_block: @capacity() }
  }

  claim never panics
  claim terminates

  proof facts_about_room(self)
  var survey = Survey {}, meter = Meter.new(), cursor: Block? = 0
  while cursor is some(block) {
    spec done = if cursor is some(start) { Int(start) } else { @capacity() }

    invariant cursor is none or (@blocks.has(done) and done < @capacity())
    invariant survey.requested_bytes + survey.overhead_bytes + survey.free_bytes == done
    invariant 0 <= survey.live_blocks
      and 0 <= survey.free_blocks
      and survey.live_blocks + survey.free_blocks <= done
    invariant 0 <= survey.requested_bytes and 0 <= survey.overhead_bytes and 0 <= survey.free_bytes
    invariant 0 <= meter.steps <= done
    invariant survey.overhead_bytes <= 24 * survey.live_blocks
    invariant @is_largest_free_span(survey.largest_free_block, done)
    invariant if @is_empty() {
      survey
        == if cursor is none {
          Survey { free_blocks: 1, free_bytes: @capacity(), largest_free_block: @capacity() }
        } else {
          Survey {}
        }
    }

    decreases @capacity() - done

    proof read_block(@blocks, block)
    tag = @blocks.tag_of(block, edit meter)
    span = span_in(tag)
    if is_free(tag) {
      survey.free_blocks += 1
      survey.free_bytes += span
      survey.largest_free_block = max(survey.largest_free_block, span)
    } else {
      size = @blocks.size_of(block, edit meter)
      survey.live_blocks += 1
      survey.requested_bytes += size
      survey.overhead_bytes += span - size
    }

    cursor = @blocks.block_after(block, span)
  }

  survey
}

// The claims are written in these terms, which are never compiled.

// These are the steps that the call really took, and they're within the ceiling.
spec fn is_true_count(steps: Int, ceiling: Int) -> Bool {
  steps == steps_taken() and steps <= ceiling
}

// What a block of this size takes, with its header and padding. The code has `span_for` in
// heap/layout.stet, and the two are kept apart so that one slip can't change both.
spec fn span_needed(size: Int) -> Int { max(16, (size + 15) / 8 * 8) }

// No free block is 1/32 larger than the one that this size needs, and nor is any gap between live
// blocks.
spec fn Arena.may_refuse(self, size: Int) -> Bool {
  needed = span_needed(size)
  @survey().largest_free_block * 32 < needed * 33 and every start: Int {
    every end: Int {
      if @has_gap(start, end) { (end - start) * 32 < needed * 33 }
    }
  }
}

// This block is new, and lends this size. Every other offset is as live as it was.
spec fn Arena.has_added_block(self, before: Arena, offset: Int, size: Int) -> Bool {
  not before.is_live(offset) and @bytes(offset)?.size == size and every other: Int {
    @is_live(other) == (other == offset or before.is_live(other))
  }
}

// Every block that was live still is, and holds what it did.
spec fn Arena.keeps_blocks(self, before: Arena) -> Bool {
  every offset: Int {
    if before.is_live(offset) { @keeps_block(before, offset) }
  }
}

// The same, of every block but the one at `offset`.
spec fn Arena.keeps_other_blocks(self, before: Arena, offset: Int) -> Bool {
  every other: Int {
    if other != offset and before.is_live(other) { @keeps_block(before, other) }
  }
}

pub spec fn Arena.is_empty(self) -> Bool {
  every offset: Int { not @is_live(offset) }
}

pub spec fn Arena.keeps_block(self, before: Arena, offset: Int) -> Bool {
  @bytes(offset) is some(now) and before.bytes(offset) is some(then) and now == then
}

// The block at `offset` holds what the one at `from` did, up to the smaller of their sizes.
pub spec fn Arena.keeps_start(self, offset: Int, before: Arena, from: Int) -> Bool {
  @bytes(offset) is some(now) and before.bytes(from) is some(then) and start_alike(now, then)
}

pub spec fn Arena.fits_in_place(self, offset: Int, size: Int) -> Bool {
  @resize_limit(offset) is some(limit) and 0 <= size <= limit
}

// The next live block's header starts at `end`, or there's none and the arena ends there.
pub spec fn Arena.has_room_up_to(self, offset: Int, end: Int) -> Bool {
  (end == @capacity() or (0 <= end < @capacity() and @is_live(end + 8))) and every other: Int {
    if offset < other < end + 8 { not @is_live(other) }
  }
}

// This block takes what a new one of this size would, and the rest of the stretch that it had is
// one free block, or padding if it's under 16 bytes.
spec fn Arena.has_freed_rest(self, before: Arena, offset: Int, size: Int) -> Bool {
  block = offset - header_size
  @blocks.has_freed_rest(block, span_needed(size), before.blocks.stretch_at(block))
}

// No live block comes near these bytes. One takes 8 bytes before its offset, and at most 16 after
// its end.
pub spec fn Arena.has_gap(self, start: Int, end: Int) -> Bool {
  0 <= start < end <= @capacity() and every offset: Int {
    if @bytes(offset) is some(bytes) { offset + bytes.size + 16 <= start or end <= offset - 8 }
  }
}

spec fn Arena.has_free_block(self, start: Int, span: Int) -> Bool {
  @blocks.is_listed(start) and @blocks.span_at(start) == span
}

// Of the free blocks that start before `end`. It's 0 if there are none.
spec fn Arena.is_largest_free_span(self, span: Int, end: Int) -> Bool {
  (span == 0 or any block: Int { @blocks.is_listed(block) and @blocks.span_at(block) == span })
    and every block: Int {
      if @blocks.is_listed(block) and block < end { @blocks.span_at(block) <= span }
    }
}

// These two hold of every arena.

// Only a live block has bytes, and they're inside the arena, after room for a header.
pub proof fn live_block_is_inside(arena: Arena, offset: Int) {
  claim (arena.bytes(offset) is not none) == arena.is_live(offset)
  claim if arena.bytes(offset) is some(bytes) {
    offset % 8 == 0 and 8 <= offset and offset + bytes.size <= arena.capacity()
  }
}

// A live block's bytes end before the next one's header starts.
pub proof fn live_blocks_never_overlap(arena: Arena, lower: Int, higher: Int) {
  require lower < higher, arena.is_live(lower), arena.is_live(higher)

  claim arena.bytes(lower) is some(bytes) and lower + bytes.size <= higher - 8
}
