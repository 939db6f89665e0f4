// Sorts blocks into classes by size. Each power of two is a row, which is cut into 32 columns of
// equal width. Spans under 256 bytes share row 0, so below 512 every span has a class to itself.
import ./counted { Meter }

pub const alignment = 8
pub const columns = 32
pub const rows = 25
pub const class_count = rows * columns

// The size of a whole block in bytes, with its header.
pub type Span = Int where 0 <= it < 1 << 32

// A row times `columns`, plus a column.
pub type Class = Int where 0 <= it < class_count

// Nearly all spans are under this, and their classes are in a table.
const table_limit = 4096
const class_table: [u8; table_limit / alignment] = make_class_table()

// Takes one step, whether it looks the class up or scans for it.
pub inline fn class_of(span: Span, edit meter: Meter) -> Class {
  proved require meter.can_count(1)
  claim never panics
  claim meter.has_counted(old meter, 1)
  claim is_in_class(span, result)

  if span < table_limit {
    meter.look_up(class_table, span / alignment)
  } else {
    scan_for_class(span, edit meter)
  }
}

inline fn scan_for_class(span: Span, edit meter: Meter) -> Class {
  // Setting bit 8 gives row 0 the same width of column as row 1, with no branch. The six bits from
  // the highest down are 32 plus the column, and that 32 carries into the row.
  highest = meter.highest_bit(u32(span) | 256)
  (highest - 8) * columns + (span >> (highest - 5))
}

fn make_class_table() -> [u8; table_limit / alignment] {
  var classes = [u8(0); table_limit / alignment], meter = Meter.new()
  for index in 0..classes.size {
    classes[index] = u8(scan_for_class(index * alignment, edit meter))
  }

  classes
}

// The smallest span in a class.
pub spec fn least_span(class: Int) -> Int {
  if class < columns { return class * alignment }
  power = 128 << (class / columns)
  power + class % columns * (power / columns)
}

pub spec fn is_in_class(span: Int, class: Int) -> Bool {
  opaque
  0 <= class < class_count and least_span(class) <= span < least_span(class + 1)
}

// Any block in a higher class is large enough for a request.
pub proof fn classes_are_in_order(lower: Class, higher: Class) {
  require lower < higher

  claim least_span(lower + 1) <= least_span(higher)
}

// Passing over the rest of a request's own class loses little.
pub proof fn classes_are_narrow(class: Class) {
  claim least_span(class + 1) - least_span(class) <= max(alignment, least_span(class) / 32)
}

// So a span has just one class, and a span in a class that's no higher is at most a little larger.
pub proof fn compare_spans(span: Int, class: Int, other: Int, other_class: Int) {
  require is_in_class(span, class), is_in_class(other, other_class)

  claim if class < other_class { span < other }
  claim if other_class < class { other < span }
  claim if other_class <= class and span > 0 and other % alignment == 0 { other * 32 < span * 33 }

  // The first claim comes from the classes' order.
  if class < other_class { classes_are_in_order(class, other_class) }

  // So does the second.
  if other_class < class { classes_are_in_order(other_class, class) }

  // The last comes from their width.
  classes_are_narrow(class)
}
