// Where the blocks are, for proofs. They cover the whole arena, with no gaps and no overlaps.
import ./layout { min_span }
import ./size_class { alignment }
import ./table { Table, absent }

pub spec type Tiling { spans: Table }

// The span of the block that starts here, or `absent`.
pub spec fn Tiling.span_at(self, block: Int) -> Int { @spans.at(block) }

pub spec fn Tiling.has(self, block: Int) -> Bool { @span_at(block) != absent }

pub spec fn Tiling.end_of(self, block: Int) -> Int { block + @span_at(block) }

pub spec fn Tiling.covers(self, capacity: Int) -> Bool {
  opaque
  capacity < 1 << 32
    and capacity % alignment == 0
    and @has(0)
    and @has_good_blocks(capacity)
    and @has_no_overlaps()
    and every block: Int {
      if @has(block) { @end_of(block) == capacity or @has(@end_of(block)) }
    }
}

pub spec fn Tiling.has_good_blocks(self, capacity: Int) -> Bool {
  every block: Int {
    if @has(block) {
      block >= 0
        and block % alignment == 0
        and @span_at(block) >= min_span
        and @span_at(block) % alignment == 0
        and @end_of(block) <= capacity
    }
  }
}

pub spec fn Tiling.has_no_overlaps(self) -> Bool {
  every lower: Int {
    every higher: Int {
      if @has(lower) and @has(higher) and lower < higher { @end_of(lower) <= higher }
    }
  }
}

pub spec fn Tiling.whole(capacity: Int) -> Tiling {
  claim if min_span <= capacity < 1 << 32 and capacity % alignment == 0 { result.covers(capacity) }

  Tiling { spans: Table.empty().with_entry(0, capacity) }
}

// Cuts a block in two, of which the first has this span.
pub spec fn Tiling.split(self, block: u32, span: u32) -> Tiling {
  rest = @span_at(block) - span
  Tiling { spans: @spans.with_entry(block, span).with_entry(Int(block) + span, rest) }
}

// Joins a block and the one after it.
pub spec fn Tiling.merged(self, block: u32, next: u32) -> Tiling {
  span = @span_at(block) + @span_at(next)
  Tiling { spans: @spans.with_entry(block, span).with_entry(next, absent) }
}

// Gives a block a new span. What's left up to `end`, which is where this block or the next one
// ended, becomes one block.
pub spec fn Tiling.recut(self, block: u32, span: Int, end: Int) -> Tiling {
  next = max(0, @end_of(block))
  rest = max(0, block + span)
  joined = if next < end { @spans.with_entry(next, absent) } else { @spans }
  resized = joined.with_entry(block, span)
  Tiling { spans: if rest < end { resized.with_entry(rest, end - rest) } else { resized } }
}

pub proof fn split_covers(tiling: Tiling, capacity: Int, block: u32, span: u32) {
  require tiling.covers(capacity), span % alignment == 0
  require min_span <= span <= tiling.span_at(block) - min_span

  claim tiling.split(block, span).covers(capacity)
  claim not tiling.has(Int(block) + span)
}

pub proof fn merged_covers(tiling: Tiling, capacity: Int, block: u32, next: u32) {
  require tiling.covers(capacity), tiling.has(block), tiling.has(next), tiling.end_of(block) == next

  claim tiling.merged(block, next).covers(capacity)
}

pub proof fn recut_covers(tiling: Tiling, capacity: Int, block: u32, span: Int, end: Int) {
  spec next = tiling.end_of(block)
  spec rest = block + span
  spec after = tiling.recut(block, span, end)

  require tiling.covers(capacity), tiling.has(block), span >= min_span, span % alignment == 0
  require end == next or (tiling.has(next) and end == tiling.end_of(next))
  require rest == end or rest + min_span <= end

  claim after.span_at(block) == span and (rest == end or after.end_of(rest) == end)
  claim every other: Int {
    if block < other < end {
      after.has(other) == (other == rest)
    } else {
      other == block or after.span_at(other) == tiling.span_at(other)
    }
  }

  claim after.covers(capacity)
}

// The last block that starts at or before this byte.
pub spec fn Tiling.block_holding(self, at: Int) -> Int {
  opaque

  decreases at
  claim if @has(0) and at >= 0 { @has(result) and 0 <= result <= at }
  claim every later in result + 1..=at { not @has(later) }

  if at <= 0 or @has(at) { at } else { @block_holding(at - 1) }
}

pub proof fn every_byte_is_in_a_block(tiling: Tiling, capacity: Int, at: Int) {
  require tiling.covers(capacity), 0 <= at < capacity

  spec block = tiling.block_holding(at)

  claim tiling.has(block) and block <= at < tiling.end_of(block)
}
