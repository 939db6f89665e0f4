// Keeps a doubly linked list of free blocks for each size class, and two levels of bitmaps that say
// which lists have any. The links are inside the blocks. Nothing here walks a list.
import ./counted { Memory, Meter, Word }
import ./layout { Block, next_at, no_block, previous_at }
import ./size_class { Class, class_count, columns, rows }

pub type FreeLists {
  heads: [Word; class_count],
  // For each row, a bit for each column whose list has a block.
  column_bits: [Word; rows],
  // A bit for each row that has any such column.
  row_bits: Word,
}

pub fn FreeLists.new() -> FreeLists {
  FreeLists {
    heads: [Word.new(no_block); class_count],
    column_bits: [Word.new(0); rows],
    row_bits: Word.new(0),
  }
}

// Returns the first block in a class, or `no_block`.
pub inline fn FreeLists.head(self, class: Class, edit meter: Meter) -> Block {
  @heads[class].get(edit meter)
}

// Returns the lowest class above this one that has a block.
pub inline fn FreeLists.next_class(self, class: Class, edit meter: Meter) -> Class? {
  row = class / columns
  in_row = @column_bits[row].get(edit meter) & bits_above(class % columns)
  if in_row != 0 { return row * columns + meter.lowest_bit(in_row) }

  higher_rows = @row_bits.get(edit meter) & bits_above(row)
  if higher_rows == 0 { return none }
  higher_row = meter.lowest_bit(higher_rows)
  higher_row * columns + meter.lowest_bit(@column_bits[higher_row].get(edit meter))
}

// Puts a block at the front of its class's list.
pub inline fn FreeLists.push(
  edit self,
  edit memory: Memory,
  class: Class,
  block: Block,
  edit meter: Meter,
) {
  next = @heads[class].get(edit meter)
  @heads[class].set(block, edit meter)
  memory.store(next_at(block), next, edit meter)
  memory.store(previous_at(block), no_block, edit meter)
  if next == no_block {
    @mark_filled(class, edit meter)
  } else {
    memory.store(previous_at(next), block, edit meter)
  }
}

// Takes a block out of its class's list, wherever it is in it.
pub inline fn FreeLists.remove(
  edit self,
  edit memory: Memory,
  class: Class,
  block: Block,
  edit meter: Meter,
) {
  previous = memory.load(previous_at(block), edit meter)
  if previous == no_block {
    @remove_head(edit memory, class, block, edit meter)
    return
  }

  next = memory.load(next_at(block), edit meter)
  memory.store(next_at(previous), next, edit meter)
  if next != no_block { memory.store(previous_at(next), previous, edit meter) }
}

// Takes out a block that's known to be first in its class's list.
pub inline fn FreeLists.remove_head(
  edit self,
  edit memory: Memory,
  class: Class,
  block: Block,
  edit meter: Meter,
) {
  next = memory.load(next_at(block), edit meter)
  @heads[class].set(next, edit meter)
  if next == no_block {
    @mark_empty(class, edit meter)
  } else {
    memory.store(previous_at(next), no_block, edit meter)
  }
}

inline fn FreeLists.mark_filled(edit self, class: Class, edit meter: Meter) {
  row = class / columns
  @column_bits[row].set(@column_bits[row].get(edit meter) | bit(class % columns), edit meter)
  @row_bits.set(@row_bits.get(edit meter) | bit(row), edit meter)
}

inline fn FreeLists.mark_empty(edit self, class: Class, edit meter: Meter) {
  row = class / columns
  left = @column_bits[row].get(edit meter) & ~bit(class % columns)
  @column_bits[row].set(left, edit meter)
  if left == 0 {
    @row_bits.set(@row_bits.get(edit meter) & ~bit(row), edit meter)
  }
}

type Position = Int where 0 <= it < 32

inline fn bit(position: Position) -> u32 { u32(1) << position }

inline fn bits_above(position: Position) -> u32 { u32(0xffff_fffe) <<% position }
