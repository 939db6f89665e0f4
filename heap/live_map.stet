// Records which offsets are those of live blocks, with one bit for each aligned offset. A header
// couldn't tell us that, since a caller's own data can look just like one.
import ./counted { Meter, WordList }
import ./size_class { alignment }

const bytes_per_word = 32 * alignment

// Marking an offset as live or as released reads a word and writes it.
pub const marking_steps = 2

// A live block's bit is the one that's clear. If the map started as zeros, the system could put off
// finding its pages until the control loop first touched them.
pub type LiveMap { words: WordList }

pub spec fn LiveMap.marks(self, offset: Int) -> Bool {
  opaque
  0 <= offset < @words.size() * bytes_per_word
    and offset % alignment == 0
    and not has_bit32(@words.peek()[offset / bytes_per_word], offset / alignment % 32)
}

pub fn LiveMap.new(capacity: Size) -> LiveMap {
  claim every offset: Int { not result.marks(offset) }

  LiveMap { words: WordList.new(capacity.ceil_div(bytes_per_word), 0xffff_ffff) }
}

// Every aligned offset below this has a bit.
pub inline fn LiveMap.limit(self) -> Int { @words.size() * bytes_per_word }

pub inline fn LiveMap.has(self, offset: Size, edit meter: Meter) -> Bool {
  require offset < @limit()
  claim if offset % alignment == 0 { result == @marks(offset) }

  (@words.get(offset / bytes_per_word, edit meter) & bit_for(offset)) == 0
}

pub inline fn LiveMap.add(edit self, offset: Size, edit meter: Meter) {
  require offset < @limit(), offset % alignment == 0
  proved require meter.can_count(marking_steps)
  claim never panics
  claim meter.has_counted(old meter, marking_steps)
  claim every other: Int {
    @marks(other) == (other == offset or (old self).marks(other))
  }

  index = offset / bytes_per_word
  @words.set(index, @words.get(index, edit meter) & ~bit_for(offset), edit meter)
}

// Returns false, and changes nothing, if no live block has this offset.
pub inline fn LiveMap.remove(edit self, offset: Int, edit meter: Meter) -> Bool {
  proved require meter.can_count(marking_steps)
  claim never panics
  claim meter.has_counted(old meter, marking_steps)
  claim result == (old self).marks(offset)
  claim every other: Int {
    @marks(other) == (other != offset and (old self).marks(other))
  }

  if not @has_bit_for(offset) { return false }
  index = offset / bytes_per_word
  bits = @words.get(index, edit meter)
  if (bits & bit_for(offset)) != 0 { return false }
  @words.set(index, bits | bit_for(offset), edit meter)
  true
}

// The map is made of whole words, so it has bits for 0 and for some offsets past the arena's end.
// `Arena.check_live` tests a narrower range, and says why the two are kept apart.
inline fn LiveMap.has_bit_for(self, offset: Int) -> Bool {
  offset >= 0 and offset % alignment == 0 and offset / bytes_per_word < @words.size()
}

inline fn bit_for(offset: Int) -> u32 {
  require offset >= 0

  u32(1) << (offset / alignment % 32)
}
