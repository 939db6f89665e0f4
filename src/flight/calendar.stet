// Keeps the blocks that tasks hold, by the tick at which each is due to be released or doubled. The
// ticks share one pool of entries, so its size follows the blocks that are held, and it stays in
// the cache.

// The calendar wraps around after this many ticks.
pub const calendar_size = 1 << 14

// A block that a task holds, and the part of the noise that it should still contain.
pub data Held { offset: u32, start: u32, size: u32 }

// A position in the pool. An arena has too few blocks for the last one to be needed.
type Link = u32

const no_entry: Link = 0xffff_ffff

data Entry<Item: Plain> { item: Item, next: Link }

// Each entry is in one linked list, which is either a tick's or the spare one.
pub type Calendar<Item: Plain> { entries: List<Entry<Item>>, due: List<Link>, spare: Link }
  where due.size == calendar_size

pub fn Calendar.new() -> Calendar<Item> {
  Calendar { entries: [], due: List.filled(calendar_size, no_entry), spare: no_entry }
}

pub inline fn Calendar.push(edit self, tick: Int, item: Item) {
  require tick >= 0

  edit first = @due[tick % calendar_size]
  entry = Entry { item, next: first }
  if @spare == no_entry {
    first = u32(@entries.size)
    @entries.push(entry)
  } else {
    first = @spare
    @spare = replace(edit @entries[first], entry).next
  }
}

// Removes the newest block that's due at this tick.
pub inline fn Calendar.pop(edit self, tick: Int) -> Item? {
  require tick >= 0

  edit first = @due[tick % calendar_size]
  at = first
  if at == no_entry { return none }
  first = replace(edit @entries[at].next, @spare)
  @spare = at
  @entries[at].item
}
