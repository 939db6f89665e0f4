// Defines a step: one read or one write of a 32-bit word of bookkeeping, or one bit scan or the
// table lookup that stands in for it.
//
// The allocator keeps all of its state in the types below. Their fields are private, so it can't
// get at a word's value without paying for it, and they're unique, so it can't copy or compare one
// whole. Two of the same type could still be swapped for free, so an arena has just one of each.
//
// The proofs take each access that `steps_taken` lists for one step. counted_source.tests reads
// this file, and holds each to its one read, write, scan or lookup.

// The steps that a call has really taken so far, whichever meter they were charged to.
pub spec fn steps_taken() -> Int {
  Word.get.calls.size
    + Word.set.calls.size
    + WordArray.get.calls.size
    + WordArray.set.calls.size
    + WordList.get.calls.size
    + WordList.set.calls.size
    + Memory.load.calls.size
    + Memory.store.calls.size
    + Meter.lowest_bit.calls.size
    + Meter.highest_bit.calls.size
    + Meter.look_up.calls.size
}

// Counts the steps of one call. It's unique so that they can't be charged to a copy.
pub unique type Meter { pub readonly steps: Int }

pub spec fn Meter.can_count(self, more: Int) -> Bool { @steps + more <= Int.max_value() }

// This meter has been charged for each step that a call took, and those were at most `most`.
pub spec fn Meter.has_counted(self, before: Meter, most: Int) -> Bool {
  @steps == before.steps + steps_taken() and before.steps <= @steps <= before.steps + most
}

pub fn Meter.new() -> Meter { Meter { steps: 0 } }

// Returns the position of the lowest bit that's set.
pub inline fn Meter.lowest_bit(edit self, bits: u32) -> Int {
  require bits != 0

  @steps += 1
  bits.trailing_zeros()
}

// Returns the position of the highest bit that's set.
pub inline fn Meter.highest_bit(edit self, bits: u32) -> Int {
  require bits != 0

  @steps += 1
  31 - bits.leading_zeros()
}

// Reads a table that stands in for a scan.
pub inline fn Meter.look_up(edit self, table: [u8], index: Size) -> u8 {
  require index < table.size

  @steps += 1
  table[index]
}

// A lone word outside the arena.
pub unique type Word { value: u32 }

pub fn Word.new(value: u32) -> Word { Word { value } }

// Only a proof can read a word for free.
pub spec fn Word.peek(self) -> u32 { @value }

pub inline fn Word.get(self, edit meter: Meter) -> u32 {
  meter.steps += 1
  @value
}

pub inline fn Word.set(edit self, value: u32, edit meter: Meter) {
  meter.steps += 1
  @value = value
}

// A fixed number of words, such as the heads of the lists.
pub unique type WordArray<n> { values: [u32; n] }

pub fn WordArray.new<n>(value: u32) -> WordArray<n> { WordArray { values: [value; n] } }

pub spec fn WordArray.peek<n>(self) -> [u32; n] { @values }

pub inline fn WordArray.get<n>(self, index: Int, edit meter: Meter) -> u32 {
  require 0 <= index < n

  meter.steps += 1
  @values[index]
}

pub inline fn WordArray.set<n>(edit self, index: Int, value: u32, edit meter: Meter) {
  require 0 <= index < n

  meter.steps += 1
  @values[index] = value
}

// The same, for a number of words that depends on the arena's size.
pub unique type WordList { values: List<u32> }

pub fn WordList.new(size: Size, value: u32) -> WordList {
  WordList { values: List.filled(size, value) }
}

pub inline fn WordList.size(self) -> Size { @values.size }

pub spec fn WordList.peek(self) -> [u32] { @values }

pub inline fn WordList.get(self, index: Int, edit meter: Meter) -> u32 {
  require 0 <= index < @size()

  meter.steps += 1
  @values[index]
}

pub inline fn WordList.set(edit self, index: Int, value: u32, edit meter: Meter) {
  require 0 <= index < @size()

  meter.steps += 1
  @values[index] = value
}

// The arena's bytes, which hold the blocks' headers and links as well as their contents.
pub unique type Memory { bytes: List<u8> } where bytes.size < 1 << 32

// The bytes don't start as zeros, since the system could then put off finding their pages until the
// control loop first touched them.
pub fn Memory.new(size: Size) -> Memory {
  require size < 1 << 32

  Memory { bytes: List.filled(size, u8(0xa5)) }
}

pub inline fn Memory.size(self) -> Size { @bytes.size }

// All of the bytes, for proofs.
pub spec fn Memory.peek(self) -> [u8] { @bytes }

// What `load` would return, for proofs.
pub spec fn Memory.word(self, at: Int) -> u32 {
  opaque
  if 0 <= at <= @bytes.size - 4 { @bytes.load_le32(at) } else { 0 }
}

pub inline fn Memory.load(self, at: Int, edit meter: Meter) -> u32 {
  claim result == @word(at)

  meter.steps += 1
  @bytes.load_le32(at)
}

pub inline fn Memory.store(edit self, at: Int, value: u32, edit meter: Meter) {
  claim @word(at) == value
  claim every other: Int {
    at - 4 < other < at + 4 or @word(other) == (old self).word(other)
  }

  meter.steps += 1
  @bytes.store_le32(at, value)
}

// Lends a block's contents to its owner. They aren't bookkeeping, so they cost no steps.
pub inline fn Memory.contents(self, at: Int, size: u32) -> edit [u8] {
  @bytes[at..at + size_of_loan(size)]
}

// A claim can't name `contents`, which returns a place. So one that rules it out names this.
inline fn size_of_loan(size: u32) -> u32 { size }

// Copies one block's contents to another. That costs no steps either.
pub inline fn Memory.copy_contents(edit self, from: Int, to: Int, size: u32) {
  claim @differs_within(old self, to, to + size)
  claim every at in 0..Int(size) { @bytes[to + at] == (old @bytes)[from + at] }

  @bytes.copy_items(from, to, size)
}

// These differ at most in the bytes from `start` up to `end`.
pub spec fn Memory.differs_within(self, other: Memory, start: Int, end: Int) -> Bool {
  @size() == other.size()
    and every at in 0..@size() { start <= at < end or @bytes[at] == other.bytes[at] }
}

pub proof fn other_words_are_kept(before: Memory, after: Memory, start: Int, end: Int) {
  require after.differs_within(before, start, end)

  claim every at: Int { start - 4 < at < end or after.word(at) == before.word(at) }
}

// The last word may reach past `end`.
pub proof fn same_words_have_same_bytes(before: Memory, after: Memory, start: Int, end: Int) {
  require after.size() == before.size(), before.size() % 4 == 0
  require start % 4 == 0, 0 <= start <= end <= before.size()
  require every at in start..end { at % 4 != 0 or after.word(at) == before.word(at) }

  claim after.peek()[start..end] == before.peek()[start..end]
}
