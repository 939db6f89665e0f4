// The allocator as it would be if it weren't tuned, with no fast paths. It shares no code with the
// real one, which has to give the same offsets and count the same steps.
//
// A block is named by its offset, and 0 stands for none. Its tag is at -8, its size or its next
// link at -4, and its previous link at 0. A free block repeats its span in its last word.

const free_flag = 1
const follows_free_flag = 2

// The offset is none if the call was refused.
pub data Answer { offset: Int?, steps: Int }

type Place = arena(Int) | head(Int) | column_bits(Int) | row_bits | live_bits(Int)

// A word that isn't in the map is 0.
pub type PlainArena { capacity: Int, words: Map<Place, Int> = Map(), steps: Int = 0 }

pub fn PlainArena.new(capacity: Int) -> PlainArena {
  var arena = PlainArena { capacity }
  arena.add_free_block(8, capacity)
  arena
}

pub fn PlainArena.allocate(edit self, size: Int) -> Answer {
  @steps = 0
  if size < 0 or size > @capacity - 8 { return @answer(none) }
  needed = max(16, (8 + size).round_up(8))

  var class = @class_of(needed)
  var block = @get(:head(class))
  var span = if block == 0 { 0 } else { @get(:arena(block - 8)).round_down(8) }
  if span < needed {
    class = @next_class(class) else return @answer(none)
    block = @get(:head(class))
    span = @get(:arena(block - 8)).round_down(8)
  }

  @remove_head(class, block)
  if span - needed >= 16 {
    @add_free_block(block + needed, span - needed)
    span = needed
  } else if block + span < @capacity {
    _ = @clear_bits(:arena(block + span - 8), follows_free_flag)
  }

  @set(:arena(block - 8), span)
  @set(:arena(block - 4), size)
  @set_bits(:live_bits(block / 256), 1 << (block / 8 % 32))
  @answer(block)
}

// Also returns the size that the block got, or the one that was refused.
pub fn PlainArena.allocate_up_to(edit self, size: Int) -> (Answer, Int) {
  whole = @allocate(size)
  if whole.offset is not none or size < 0 { return (whole, size) }

  rows = @get(:row_bits)
  if rows == 0 { return (@answer(none), size) }
  row = @scan(rows.bit_width() - 1)
  columns = @get(:column_bits(row))
  class = row * 32 + @scan(columns.bit_width() - 1)
  block = @get(:head(class))
  span = @get(:arena(block - 8)).round_down(8)

  @remove_head(class, block)
  if block + span < @capacity { _ = @clear_bits(:arena(block + span - 8), follows_free_flag) }
  given = min(size, span - 8)
  @set(:arena(block - 8), span)
  @set(:arena(block - 4), given)
  @set_bits(:live_bits(block / 256), 1 << (block / 8 % 32))
  (@answer(block), given)
}

pub fn PlainArena.release(edit self, offset: Int) -> Answer {
  @steps = 0
  if offset < 0 or offset % 8 != 0 or offset >= @capacity.round_up(256) { return @answer(none) }
  live = @get(:live_bits(offset / 256))
  bit = 1 << (offset / 8 % 32)
  if (live & bit) == 0 { return @answer(none) }
  @set(:live_bits(offset / 256), live - bit)

  tag = @get(:arena(offset - 8))
  var block = offset, span = tag.round_down(8)
  next = block + span
  if next < @capacity {
    next_tag = @get(:arena(next - 8))
    if (next_tag & free_flag) != 0 {
      @unlist(next, next_tag.round_down(8))
      span += next_tag.round_down(8)
    } else {
      @set(:arena(next - 8), next_tag | follows_free_flag)
    }
  }

  if (tag & follows_free_flag) != 0 {
    previous_span = @get(:arena(block - 12))
    block -= previous_span
    @unlist(block, previous_span)
    span += previous_span
  }

  @add_free_block(block, span)
  @answer(offset)
}

pub fn PlainArena.resize(edit self, offset: Int, size: Int) -> Answer {
  @steps = 0
  if not @is_live(offset) { return @answer(none) }
  tag = @get(:arena(offset - 8))
  next = offset + tag.round_down(8)
  next_tag = if next < @capacity { @get(:arena(next - 8)) } else { 0 }
  next_is_free = (next_tag & free_flag) != 0
  end = if next_is_free { next + next_tag.round_down(8) } else { next }
  if size < 0 or size > end - offset - 8 { return @answer(none) }

  if next_is_free { @unlist(next, end - next) }
  var span = max(16, (8 + size).round_up(8))
  if end - offset - span >= 16 {
    @add_free_block(offset + span, end - offset - span)
    if not next_is_free and end < @capacity { @set_bits(:arena(end - 8), follows_free_flag) }
  } else {
    span = end - offset
    if next_is_free and end < @capacity { _ = @clear_bits(:arena(end - 8), follows_free_flag) }
  }

  @set(:arena(offset - 8), span | (tag & follows_free_flag))
  @set(:arena(offset - 4), size)
  @answer(offset)
}

pub fn PlainArena.reallocate(edit self, offset: Int, size: Int) -> Answer {
  was_live = @is_live(offset)
  resized = @resize(offset, size)
  if resized.offset is not none or not was_live { return resized }
  moved = @allocate(size)
  if moved.offset is none {
    return Answer { offset: none, steps: resized.steps + moved.steps }
  }

  // One more step reads the size that's to be copied.
  Answer { offset: moved.offset, steps: resized.steps + moved.steps + 1 + @release(offset).steps }
}

fn PlainArena.is_live(edit self, offset: Int) -> Bool {
  if offset < 8 or offset % 8 != 0 or offset >= @capacity { return false }
  (@get(:live_bits(offset / 256)) & (1 << (offset / 8 % 32))) != 0
}

fn PlainArena.answer(self, offset: Int?) -> Answer { Answer { offset, steps: @steps } }

fn PlainArena.class_of(edit self, span: Int) -> Int {
  highest = @scan((span | 256).bit_width() - 1)
  (highest - 8) * 32 + (span >> (highest - 5))
}

fn PlainArena.next_class(edit self, class: Int) -> Int? {
  row = class / 32
  in_row = @get(:column_bits(row)).round_down(2 << (class % 32))
  if in_row != 0 { return row * 32 + @scan(in_row.trailing_zeros()) }

  higher_rows = @get(:row_bits).round_down(2 << row)
  if higher_rows == 0 { return none }
  higher_row = @scan(higher_rows.trailing_zeros())
  columns = @get(:column_bits(higher_row))
  higher_row * 32 + @scan(columns.trailing_zeros())
}

fn PlainArena.add_free_block(edit self, block: Int, span: Int) {
  @set(:arena(block - 8), span | free_flag)
  @set(:arena(block + span - 12), span)
  class = @class_of(span)
  next = @get(:head(class))
  @set(:head(class), block)
  @set(:arena(block - 4), next)
  @set(:arena(block), 0)
  if next == 0 {
    @set_bits(:column_bits(class / 32), 1 << (class % 32))
    @set_bits(:row_bits, 1 << (class / 32))
  } else {
    @set(:arena(next), block)
  }
}

fn PlainArena.unlist(edit self, block: Int, span: Int) {
  class = @class_of(span)
  previous = @get(:arena(block))
  if previous == 0 {
    @remove_head(class, block)
    return
  }

  next = @get(:arena(block - 4))
  @set(:arena(previous - 4), next)
  if next != 0 { @set(:arena(next), previous) }
}

fn PlainArena.remove_head(edit self, class: Int, block: Int) {
  next = @get(:arena(block - 4))
  @set(:head(class), next)
  if next != 0 {
    @set(:arena(next), 0)
  } else if @clear_bits(:column_bits(class / 32), 1 << (class % 32)) == 0 {
    _ = @clear_bits(:row_bits, 1 << (class / 32))
  }
}

fn PlainArena.set_bits(edit self, place: Place, bits: Int) {
  word = @get(place)
  @set(place, word | bits)
}

// Returns the bits that are left.
fn PlainArena.clear_bits(edit self, place: Place, bits: Int) -> Int {
  left = @get(place) & ~bits
  @set(place, left)
  left
}

// These three are the steps.
fn PlainArena.get(edit self, place: Place) -> Int {
  @steps += 1
  @words.get(place) else 0
}

fn PlainArena.set(edit self, place: Place, word: Int) {
  @steps += 1
  @words[place] = word
}

fn PlainArena.scan(edit self, position: Int) -> Int {
  @steps += 1
  position
}
