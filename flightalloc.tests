test "blocks are split from the front, each with a header and padding" {
  var arena = Arena.new(1024)
  expect arena.allocate(1).offset == 8
  expect arena.allocate(0).offset == 24
  expect arena.allocate(9).offset == 40
  expect arena.allocate(16).offset == 64
}

test "an empty arena can be taken whole, whatever its class" {
  capacity = each(16, 24, 504, 520, 1000, 65_528, 100_008)
  var arena = Arena.new(capacity)
  expect arena.allocate(capacity - 7) fails NoRoom { .. }
  expect arena.allocate(capacity - 8).offset == 8
  expect arena.allocate(0) fails NoRoom { size: 0, .. }
}

test "a request too large for any arena is refused" {
  var arena = Arena.new(64)
  expect arena.allocate(each(0xffff_fff8, 1 << 32, 1 << 56)) fails NoRoom { .. }
}

test "a block lends exactly the bytes that were asked for" {
  var arena = Arena.new(64)
  word = arena.allocate(5).offset
  empty = arena.allocate(0).offset
  edit bytes = try arena.bytes(word)
  bytes.copy_from("hover")
  expect arena.bytes(word) == "hover"
  expect arena.bytes(empty)?.size == 0
}

test "only a live block's offset has bytes" (offset: Int) {
  var arena = Arena.new(64)
  live = arena.allocate(24).offset
  expect (arena.bytes(offset) is not none) == (offset == live)
}
