// A set of size classes, kept as two levels of bitmaps so that two scans find the next one up.
import ./counted { Meter, Word, WordArray }
import ./size_class { Class, class_count, columns, rows }

pub type ClassSet {
  // For each row, a bit for each column that's in the set.
  column_bits: WordArray<rows>,
  // A bit for each row that has any such column.
  row_bits: Word,
}
  claim every row in 0..32 {
    has_bit32(@row_bits.peek(), row) == (row < rows and @column_bits.peek()[row] != 0)
  }

pub spec fn ClassSet.has(self, class: Int) -> Bool {
  0 <= class < class_count and has_bit32(@column_bits.peek()[class / columns], class % columns)
}

pub fn ClassSet.new() -> ClassSet {
  claim every class in 0..class_count { not result.has(class) }

  ClassSet { column_bits: WordArray.new(0), row_bits: Word.new(0) }
}

// Returns the lowest class in the set that's above this one.
pub inline fn ClassSet.next(self, class: Class, edit meter: Meter) -> Class? {
  proved require meter.can_count(5)
  claim never panics
  claim meter.has_counted(old meter, 5)
  claim if result is some(found) { found > class and @has(found) }
  claim every passed in class + 1..(result else class_count) { not @has(passed) }

  row = class / columns
  in_row = @column_bits.get(row, edit meter) & bits_above(class % columns)
  if in_row != 0 { return row * columns + meter.lowest_bit(in_row) }

  higher_rows = @row_bits.get(edit meter) & bits_above(row)
  if higher_rows == 0 { return none }
  higher_row = meter.lowest_bit(higher_rows)
  higher_row * columns + meter.lowest_bit(@column_bits.get(higher_row, edit meter))
}

// Returns the highest class in the set.
pub inline fn ClassSet.highest(self, edit meter: Meter) -> Class? {
  proved require meter.can_count(4)
  claim never panics
  claim meter.has_counted(old meter, 4)
  claim if result is some(found) { @has(found) }
  claim every class in 0..class_count {
    if @has(class) { result is some(found) and class <= found }
  }

  filled_rows = @row_bits.get(edit meter)
  if filled_rows == 0 { return none }
  row = meter.highest_bit(filled_rows)
  row * columns + meter.highest_bit(@column_bits.get(row, edit meter))
}

pub inline fn ClassSet.add(edit self, class: Class, edit meter: Meter) {
  proved require meter.can_count(4)
  claim never panics
  claim meter.has_counted(old meter, 4)
  claim every other in 0..class_count { @has(other) == (other == class or (old self).has(other)) }

  row = class / columns
  @column_bits.set(row, @column_bits.get(row, edit meter) | bit(class % columns), edit meter)
  @row_bits.set(@row_bits.get(edit meter) | bit(row), edit meter)
}

pub inline fn ClassSet.remove(edit self, class: Class, edit meter: Meter) {
  proved require meter.can_count(4)
  claim never panics
  claim meter.has_counted(old meter, 4)
  claim every other in 0..class_count { @has(other) == (other != class and (old self).has(other)) }

  row = class / columns
  left = @column_bits.get(row, edit meter) & ~bit(class % columns)
  @column_bits.set(row, left, edit meter)
  if left == 0 {
    @row_bits.set(@row_bits.get(edit meter) & ~bit(row), edit meter)
  }
}

type Position = Int where 0 <= it < 32

inline fn bit(position: Position) -> u32 { u32(1) << position }

inline fn bits_above(position: Position) -> u32 { u32(0xffff_fffe) <<% position }
