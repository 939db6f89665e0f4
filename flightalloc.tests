// Tests each call on chosen cases. tests/ compares long series of calls with two slow models.

fn allocate_all(edit arena: Arena, sizes: [Int]) -> List<Int> {
  var offsets = List<Int>()
  for size in sizes { offsets.push(arena.allocate(size).offset) }
  offsets
}

fn write(edit arena: Arena, offset: Int, contents: [u8]) {
  edit bytes = arena.bytes(offset) else panic("only a live block is written")
  bytes.copy_from(contents)
}

// No two nearby bytes are the same, so contents that have shifted don't match.
fn pattern(size: Size) -> List<u8> { List.filled_by(size, at => u8(at % 251)) }

// The number of free blocks, and their bytes in all.
fn free_space(arena: Arena) -> (Int, Int) {
  survey = arena.survey()
  (survey.free_blocks, survey.free_bytes)
}

fn one_free_block(capacity: Int) -> Survey {
  Survey { free_blocks: 1, free_bytes: capacity, largest_free_block: capacity }
}

fn expect_one_block_after_releasing(edit arena: Arena, offsets: [Int]) {
  for offset in offsets { _ = arena.release(offset) }
  expect arena.survey() == one_free_block(arena.capacity())
}

// ---- Making an arena, and allocating ----

test "a capacity is a multiple of 8, from 16 to just under 4 GiB" {
  for good in [16, 24, 4_294_967_288] { expect Capacity.of(good) == good }
  for bad in [-16, 0, 8, 20, 4_294_967_296] { expect Capacity.of(bad) is none }
}

test "blocks are split from the front, each with a header and padding" {
  var arena = Arena.new(1024)
  expect allocate_all(edit arena, [1, 0, 9, 16]) == [8, 24, 40, 64]
}

test "an empty arena can be taken whole, whatever its class" {
  capacity = each(16, 24, 504, 520, 1000, 65_528, 100_008)
  var arena = Arena.new(capacity)
  expect arena.allocate(capacity - 7) fails NoRoom { .. }
  expect arena.allocate(capacity - 8).offset == 8
  expect arena.allocate(0) fails NoRoom { size: 0, .. }
}

test "a hole is reused by a request of the same size" {
  var arena = Arena.new(1 << 16)
  expect allocate_all(edit arena, [5000, 1]) == [8, 5016]
  _ = arena.release(8)
  expect arena.allocate(5000).offset == 8
}

test "a hole that only just fits isn't found behind a smaller one" {
  var arena = Arena.new(2096)
  expect allocate_all(edit arena, [1032, 0, 1016, 0]) == [8, 1048, 1064, 2088]
  _ = arena.release(8)
  _ = arena.release(1064)
  expect arena.allocate(1032) fails NoRoom { size: 1032, steps: 5 }
  expect arena.survey().largest_free_block == 1040
}

test "a request too large for any arena is refused" {
  var arena = Arena.new(64)
  expect arena.allocate(each(0xffff_fff8, 1 << 32, 1 << 56)) fails NoRoom { .. }
}

test "a size of more than 2^56 is refused like any other that's too large" {
  var arena = Arena.new(64)
  size = each((1 << 56) + 1, Int.max_value() - 7, Int.max_value())
  expect arena.allocate(size) fails NoRoom { steps: 0, .. }
  expect arena.survey() == one_free_block(64)
}

test "a negative size is refused, and the arena can still be taken whole" {
  var arena = Arena.new(64)
  expect arena.allocate(-1) fails NoRoom { size: -1, steps: 0 }
  expect arena.survey() == one_free_block(64)
  expect arena.allocate(56).offset == 8
}

// With a header added, or cut to 32 bits, each of these would look like a size that fits.
test "a negative size is refused as it was given, and harms no live block" {
  var arena = Arena.new(4096)
  expect arena.allocate(5).offset == 8
  write(edit arena, 8, "hover")
  for negative in [-7, -8, -9, -4_294_967_288, -4_294_967_296, Int.min_value()] {
    expect arena.allocate(negative) fails NoRoom { size: negative, steps: 0 }
  }

  expect arena.bytes(8) == "hover"
  expect arena.allocate(0).offset == 24
}

test "a full arena refuses a negative size without looking for a block" {
  var arena = Arena.new(16)
  expect arena.allocate(8).offset == 8
  expect arena.allocate(-1) fails NoRoom { size: -1, steps: 0 }
  expect arena.allocate(0) fails NoRoom { size: 0, steps: 4 }
  expect_one_block_after_releasing(edit arena, [8])
}

test "a refusal says what was asked" {
  expect "{NoRoom { size: 9, steps: 4 }}" == "the arena has no room for a block of size 9"
  expect "{NoRoom { size: -1, steps: 0 }}" == "the arena has no room for a block of size -1"
  expect "{NotLive { offset: 9, steps: 0 }}" == "no live block has offset 9"
}

// ---- Lending bytes, and surveying ----

test "a block lends exactly the bytes that were asked for" {
  var arena = Arena.new(64)
  expect allocate_all(edit arena, [5, 0]) == [8, 24]
  write(edit arena, 8, "hover")
  expect arena.bytes(8) == "hover"
  expect arena.bytes(24)?.size == 0
}

test "only a live block's offset has bytes" (offset: Int) {
  var arena = Arena.new(64)
  live = arena.allocate(24).offset
  expect (arena.bytes(offset) is not none) == (offset == live)
}

test "a survey accounts for every byte" {
  var arena = Arena.new(256)
  expect allocate_all(edit arena, [40, 3]) == [8, 56]
  _ = arena.release(8)
  expect arena.survey() == Survey {
    live_blocks: 1,
    free_blocks: 2,
    requested_bytes: 3,
    overhead_bytes: 13,
    free_bytes: 240,
    largest_free_block: 192,
  }
}

// ---- Releasing ----

test "released blocks merge into one, in any order" {
  var arena = Arena.new(96)
  offsets = allocate_all(edit arena, [24, 24, 24])
  order = each([0, 1, 2], [0, 2, 1], [1, 0, 2], [1, 2, 0], [2, 0, 1], [2, 1, 0])
  expect_one_block_after_releasing(edit arena, order.map(index => offsets[index]))
  expect arena.allocate(88).offset == 8
}

test "a block can't be released twice" {
  var arena = Arena.new(64)
  offset = arena.allocate(8).offset
  _ = arena.release(offset)
  expect arena.release(offset) fails NotLive { offset: 8, .. }
  expect arena.bytes(offset) is none
  expect arena.survey() == one_free_block(64)
}

test "a stale offset releases the block that has it now" {
  var arena = Arena.new(4096)
  expect arena.allocate(8).offset == 8
  _ = arena.release(8)
  expect arena.allocate(8).offset == 8
  _ = arena.release(8)
  expect arena.release(8) fails NotLive { offset: 8, .. }
}

test "contents that look like a header aren't taken for a block" {
  var arena = Arena.new(64)
  offset = arena.allocate(32).offset
  edit bytes = try arena.bytes(offset)
  bytes.store_le32(0, 16)
  bytes.store_le32(4, 8)
  expect arena.release(offset + 8) fails NotLive { .. }
}

// ---- Settling for less ----

// The offset and the size that `allocate_up_to` gives. The block has to lend that size.
fn up_to(edit arena: Arena, size: Int) -> (Int, Int) {
  block = arena.allocate_up_to(size)
  expect arena.bytes(block.offset)?.size == block.size and block.steps <= allocate_ceiling
  (block.offset, block.size)
}

// Its free blocks have 208, 1,008 and 440 bytes.
fn arena_with_three_holes() -> Arena {
  var arena = Arena.new(4096)
  expect allocate_all(edit arena, [200, 8, 1000, 8, 2400]) == [8, 216, 232, 1240, 1256]
  for offset in [232, 8] { _ = arena.release(offset) }
  arena
}

test "allocate_up_to gives all of a size that fits" {
  var arena = Arena.new(4096)
  expect up_to(edit arena, 100) == (8, 100)
  expect free_space(arena) == (1, 3984)
  expect up_to(edit arena, 0) == (120, 0)
  expect_one_block_after_releasing(edit arena, [8, 120])
}

test "allocate_up_to gives the whole arena for any size beyond it" {
  var arena = Arena.new(4096)
  for size in [4089, 4_294_967_304, Int.max_value()] {
    expect up_to(edit arena, size) == (8, 4088)
    expect free_space(arena) == (0, 0)
    for more in [0, 1, size] {
      expect arena.allocate_up_to(more) fails NoRoom { size: more, .. }
    }

    expect_one_block_after_releasing(edit arena, [8])
  }
}

test "allocate_up_to takes the holes that are too small from the largest down" {
  var arena = arena_with_three_holes()
  expect up_to(edit arena, 2000) == (232, 1000)
  expect up_to(edit arena, 2000) == (3664, 432)
  expect up_to(edit arena, 2000) == (8, 200)
  expect arena.survey().requested_bytes == 4048
  expect arena.allocate_up_to(2000) fails NoRoom { size: 2000, .. }
  expect_one_block_after_releasing(edit arena, [8, 216, 232, 1240, 1256, 3664])
}

test "allocate_up_to takes a close fit if there is one, and sees holes that have merged" {
  var arena = arena_with_three_holes()
  expect up_to(edit arena, 150) == (8, 150)
  _ = arena.release(216)
  expect up_to(edit arena, 2000) == (168, 1064)
  expect_one_block_after_releasing(edit arena, [8, 168, 1240, 1256])
}

test "allocate_up_to refuses a negative size, and can give the smallest block" {
  var arena = Arena.new(64)
  expect arena.allocate(40).offset == 8
  for negative in [-1, Int.min_value()] {
    expect arena.allocate_up_to(negative) fails NoRoom { size: negative, steps: 0 }
  }

  expect up_to(edit arena, 9) == (56, 8)
  expect_one_block_after_releasing(edit arena, [8, 56])
}

test "a frame that got less than it asked for can be filled and trimmed" {
  var arena = Arena.new(262_144)
  expect arena.allocate(150_000).offset == 8
  write(edit arena, 8, pattern(150_000))
  expect up_to(edit arena, 160_000) == (150_016, 112_128)
  frame = pattern(112_128).reversed()
  write(edit arena, 150_016, frame)
  _ = arena.resize(150_016, 90_000)
  expect free_space(arena) == (1, 22_128)
  expect arena.bytes(8) == pattern(150_000) and arena.bytes(150_016) == frame[..90_000]
  expect_one_block_after_releasing(edit arena, [8, 150_016])
}

// The holes share a class, and the largest is last in its list.
test "allocate_up_to walks no list to find a hole that's slightly larger" {
  (count, size) = (each(1, 100), each(1024, 1032))
  var arena = Arena.new(1056 + count * 1040), holes = List<Int>()
  for hole_size in [1032] + List.filled(count, 1016) {
    holes.push(arena.allocate(hole_size).offset)
    _ = arena.allocate(0)
  }

  for hole in holes { _ = arena.release(hole) }
  expect arena.allocate_up_to(size)
    == SizedAllocation { offset: holes[count], size: 1016, steps: 20 }
  expect arena.survey().largest_free_block == 1040
}

test "allocate_up_to takes the hole that was released last, even if that cuts a frame" {
  (releases, expected) = each(
    ([8, 160_032], SizedAllocation { offset: 160_032, size: 159_736, steps: 20 }),
    ([160_032, 8], SizedAllocation { offset: 8, size: 160_000, steps: 12 }),
  )
  var arena = Arena.new(319_784)
  expect allocate_all(edit arena, [160_000, 8, 159_736, 8]) == [8, 160_016, 160_032, 319_776]
  for offset in releases { _ = arena.release(offset) }
  expect arena.allocate_up_to(160_000) == expected
}

// ---- Resizing a block where it stands ----

test "a block's limit reaches to the next live block, or to the end of the arena" {
  var arena = Arena.new(4096)
  expect arena.allocate(5).offset == 8
  expect arena.resize_limit(8) == 4088
  expect allocate_all(edit arena, [100, 3960]) == [24, 136]
  expect arena.resize_limit(8) == 8
  expect arena.resize_limit(136) == 3960
  _ = arena.release(24)
  expect arena.resize_limit(8) == 120
  expect arena.resize_limit(136) == 3960
}

test "only a live block's offset has a limit" (offset: Int) {
  var arena = Arena.new(64)
  live = arena.allocate(24).offset
  expect (arena.resize_limit(offset) is not none) == (offset == live)
}

test "a block grows where it stands, as far as its limit" {
  var arena = Arena.new(4096)
  expect arena.allocate(5).offset == 8
  write(edit arena, 8, "hover")
  expect arena.resize_limit(8) == 4088
  _ = arena.resize(8, 100)
  expect arena.bytes(8) is some(bytes) and bytes.size == 100 and bytes.starts_with("hover")
  expect arena.allocate(0).offset == 120
  expect arena.resize_limit(8) == 104
  _ = arena.resize(8, 104)
  expect arena.resize(8, 105) fails NoRoom { size: 105, .. }
  expect_one_block_after_releasing(edit arena, [8, 120])
}

test "what a shrink cuts off is free at once, unless it's under 16 bytes" {
  var arena = Arena.new(4096)
  expect allocate_all(edit arena, [1000, 8]) == [8, 1016]
  _ = arena.resize(8, 992)
  expect free_space(arena) == (1, 3072)
  _ = arena.resize(8, 984)
  expect free_space(arena) == (2, 3088)
  _ = arena.resize(8, 976)
  expect free_space(arena) == (2, 3096)
  expect arena.allocate(16).offset == 992
  expect_one_block_after_releasing(edit arena, [8, 992, 1016])
}

test "a block that took the last 8 bytes as padding can grow into them, or free them" {
  var arena = Arena.new(40)
  expect arena.allocate(24) == Allocation { offset: 8, steps: 16 }
  expect arena.survey() == Survey { live_blocks: 1, requested_bytes: 24, overhead_bytes: 16 }
  expect arena.resize_limit(8) == 32
  expect arena.resize(8, 32) == 4
  expect arena.resize(8, 33) fails NoRoom { size: 33, steps: 2 }
  expect arena.resize(8, 16) == 15
  expect free_space(arena) == (1, 16)
}

test "a resize tells the next live block whether it follows a free one" {
  var arena = Arena.new(96)
  expect allocate_all(edit arena, [24, 24, 24]) == [8, 40, 72]
  expect arena.resize(8, 8) == 18
  expect arena.release(40) == 25
  expect free_space(arena) == (1, 48)
  expect arena.resize(8, 56) == 15
  expect free_space(arena) == (0, 0)
  expect arena.release(72) == 14
  expect free_space(arena) == (1, 32)
}

test "a block grows into a hole that an allocation wouldn't find" {
  var arena = Arena.new(2112)
  expect allocate_all(edit arena, [8, 1032, 0, 1016, 0]) == [8, 24, 1064, 1080, 2104]
  _ = arena.release(24)
  _ = arena.release(1080)
  expect arena.allocate(1032) fails NoRoom { .. }
  _ = arena.resize(8, 1048)
  write(edit arena, 8, pattern(1048))
  _ = arena.release(1064)
  expect free_space(arena) == (1, 1040)
  expect arena.bytes(8) == pattern(1048)
  expect_one_block_after_releasing(edit arena, [8, 2104])
}

test "a log grows to the whole arena, and shrinks to nothing" {
  var arena = Arena.new(65_536)
  log = pattern(65_500)
  expect arena.allocate(100).offset == 8
  write(edit arena, 8, log[..100])
  for size in 200..=65_500 by 100 {
    _ = arena.resize(8, size)
    edit bytes = try arena.bytes(8)
    bytes[size - 100..].copy_from(log[size - 100..size])
    expect bytes == log[..size]
  }

  expect arena.resize(8, 65_529) fails NoRoom { size: 65_529, .. }
  _ = arena.resize(8, 65_528)
  expect free_space(arena) == (0, 0)
  expect arena.bytes(8) is some(whole) and whole.starts_with(log)
  _ = arena.resize(8, 0)
  expect arena.is_live(8) and arena.bytes(8)?.size == 0
  expect free_space(arena) == (1, 65_520)
  expect_one_block_after_releasing(edit arena, [8])
}

// ---- Moving a block, and the changes of size that are refused ----

test "a block moves only if it can't be resized where it stands" {
  var arena = Arena.new(256)
  expect allocate_all(edit arena, [5, 8]) == [8, 24]
  write(edit arena, 8, "hover")
  expect arena.resize(8, 40) fails NoRoom { .. }
  expect arena.reallocate(8, 40) is Reallocation { offset: 40, copied: 5, .. }
  expect arena.bytes(40) is some(bytes) and bytes.size == 40 and bytes.starts_with("hover")
  expect not arena.is_live(8)
  expect arena.reallocate(40, 200) is Reallocation { offset: 40, copied: 0, .. }
  expect arena.reallocate(40, 3) is Reallocation { offset: 40, copied: 0, .. }
  expect arena.bytes(40) == "hov"
  expect_one_block_after_releasing(edit arena, [24, 40])
}

test "an empty block can move, and nothing is copied" {
  var arena = Arena.new(64)
  expect allocate_all(edit arena, [0, 0]) == [8, 24]
  expect arena.reallocate(8, 9) == Reallocation { offset: 40, steps: 36, copied: 0 }
  expect not arena.is_live(8) and arena.resize_limit(40) == 24
}

test "a block can move into the free block just before it, with or without some left over" {
  var arena = Arena.new(96)
  size = each(9, 24, 32, 40)
  expect allocate_all(edit arena, [40, 5, 24]) == [8, 56, 72]
  write(edit arena, 56, "hover")
  _ = arena.release(8)
  expect arena.reallocate(56, size) is Reallocation { offset: 8, copied: 5, .. }
  expect arena.bytes(8) is some(bytes) and bytes.size == size and bytes.starts_with("hover")
  expect arena.survey().free_blocks == 1 and arena.resize_limit(8) == 56
  expect_one_block_after_releasing(edit arena, [8, 72])
}

test "the offset that a block moved from resizes the block that has it now" {
  var arena = Arena.new(256)
  expect allocate_all(edit arena, [5, 8]) == [8, 24]
  expect arena.reallocate(8, 40).offset == 40
  expect arena.allocate(8).offset == 8
  _ = arena.resize(8, 0)
  expect arena.bytes(8)?.size == 0 and arena.bytes(40)?.size == 40
}

test "a block doesn't grow backward, and still merges that way once it has shrunk" {
  var arena = Arena.new(96)
  expect allocate_all(edit arena, [24, 24, 24]) == [8, 40, 72]
  write(edit arena, 40, pattern(24))
  _ = arena.release(8)
  expect arena.reallocate(40, 25) fails NoRoom { size: 25, .. }
  expect arena.bytes(40) == pattern(24)
  _ = arena.resize(40, 8)
  expect free_space(arena) == (2, 48) and arena.survey().largest_free_block == 32
  _ = arena.release(40)
  expect free_space(arena) == (1, 64)
  expect_one_block_after_releasing(edit arena, [72])
}

test "a new size that could never fit is refused as it was given" {
  var arena = Arena.new(64)
  expect arena.allocate(8).offset == 8
  write(edit arena, 8, pattern(8))
  bad = each(-1, 57, 4_294_967_304, Int.min_value(), Int.max_value())
  expect arena.resize(8, bad) fails NoRoom { size: bad, steps: 3 }
  expect arena.reallocate(8, bad) fails NoRoom { size: bad, steps: 3 }
  expect arena.bytes(8) == pattern(8)
  expect_one_block_after_releasing(edit arena, [8])
}

test "an offset that isn't live can't change size, whatever the size" {
  var arena = Arena.new(64)
  expect arena.allocate(8).offset == 8
  bad = each(-8, 0, 12, 16, 24, 4_294_967_304, Int.min_value(), Int.max_value())
  size = each(8, -1)
  expect arena.resize(bad, size) fails NotLive { offset: bad, .. }
  expect arena.reallocate(bad, size) fails NotLive { offset: bad, .. }
  expect arena.resize_limit(bad) is none
  expect_one_block_after_releasing(edit arena, [8])
}

// ---- The steps that a call reports ----

test "an allocation that passes over a hole reports every step" {
  var arena = Arena.new(16_384)
  expect allocate_all(edit arena, [1016, 0]) == [8, 1032]
  expect arena.release(8) == 16
  expect arena.allocate(1032) == Allocation { offset: 1048, steps: 31 }
}

test "a refusal reports its steps" {
  var arena = Arena.new(64)
  _ = arena.allocate(56)
  expect arena.allocate(1) fails NoRoom { size: 1, steps: 4 }
  expect arena.release(16) fails NotLive { offset: 16, steps: 1 }
}

test "a release reads the live map for any offset that has a bit in it" {
  var arena = Arena.new(64)
  expect arena.allocate(8).offset == 8
  (offset, steps) = each((0, 1), (56, 1), (64, 1), (248, 1), (-8, 0), (12, 0), (256, 0))
  expect arena.release(offset) fails NotLive { offset: offset, steps: steps }
}

test "a change of size only reads the live map for an offset that a block could have" {
  var arena = Arena.new(64)
  expect arena.allocate(8).offset == 8
  (offset, steps) = each((56, 1), (0, 0), (64, 0))
  expect arena.resize(offset, 0) fails NotLive { offset: offset, steps: steps }
  expect arena.reallocate(offset, 0) fails NotLive { offset: offset, steps: steps }
}

// ---- Each ceiling can be reached ----

test "an allocation can reach its ceiling" {
  // The hole is in the request's class but too small. So the block comes from another row, which
  // it leaves empty, and what's split off starts a new list.
  var arena = Arena.new(1 << 16)
  expect allocate_all(edit arena, [1016, 1]) == [8, 1032]
  _ = arena.release(8)
  expect arena.allocate(1024).steps == allocate_ceiling
}

test "allocate_up_to can reach the ceiling of an allocation" {
  var arena = Arena.new(1 << 16)
  expect allocate_all(edit arena, [1016, 1]) == [8, 1032]
  _ = arena.release(8)
  expect arena.allocate_up_to(1024).steps == allocate_ceiling
}

test "a release can reach its ceiling" {
  // Both neighbours are free, and each is the only block in its row.
  var arena = Arena.new(1 << 16)
  expect allocate_all(edit arena, [100, 100]) == [8, 120]
  _ = arena.release(8)
  expect arena.release(120) == release_ceiling
}

test "a resize can reach its ceiling" {
  // The next block is the only one in its row, and what's left of it starts a new list.
  var arena = Arena.new(4096)
  expect arena.resize(arena.allocate(5).offset, 100) == resize_ceiling
}

test "a reallocation can reach its ceiling" {
  // Its allocation passes over a hole, as above. Both of the block's neighbours are free, and each
  // is the only block in its row.
  var arena = Arena.new(1 << 16)
  offsets = allocate_all(edit arena, [1016, 1, 100, 100, 300, 1])
  for index in [0, 2, 4] { _ = arena.release(offsets[index]) }
  expect arena.reallocate(offsets[3], 1024).steps == reallocate_ceiling
}
