// A table that only proofs use, with a number for every offset in an arena.

pub spec type Table { values: List<Int> }

// What a table has for an offset that hasn't been given a number.
pub const absent = -1

pub spec fn Table.at(self, offset: Int) -> Int {
  opaque

  claim result == absent or 0 <= offset < 1 << 32

  if 0 <= offset < min(@values.size, 1 << 32) { @values[offset] } else { absent }
}

pub spec fn Table.empty() -> Table {
  opaque

  claim every offset: Int { result.at(offset) == absent }

  Table { values: [] }
}

pub spec fn Table.with_entry(self, offset: Int, value: Int) -> Table {
  opaque

  require offset >= 0

  claim if offset < 1 << 32 { result.at(offset) == value }
  claim every other: Int { other == offset or result.at(other) == @at(other) }

  size = max(@values.size, offset + 1)
  Table {
    values: range_list(0, size).map(other => if other == offset { value } else { @at(other) }),
  }
}
