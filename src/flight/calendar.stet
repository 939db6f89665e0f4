// Keeps items by the tick at which each is due. The ticks share one pool of entries, so its size
// follows the number of items that are waiting, and it stays in the cache.

// The calendar wraps around after this many ticks.
pub const calendar_size = 1 << 14

// A position in the pool. The flight has at most an item for each block, so it never needs the
// last.
type Link = u32

const no_entry: Link = 0xffff_ffff

data Entry<Item: Plain> { item: Item, next: Link }

// Each entry is in one linked list, which is either a tick's or the spare one.
pub type Calendar<Item: Plain> { entries: List<Entry<Item>>, due: List<Link>, spare: Link }
  where due.size == calendar_size

pub fn Calendar.new() -> Calendar<Item> {
  Calendar { entries: [], due: List.filled(calendar_size, no_entry), spare: no_entry }
}

pub inline fn Calendar.push(edit self, tick: Int, item: Item) {
  require tick >= 0

  edit first = @due[tick % calendar_size]
  entry = Entry { item, next: first }
  if @spare == no_entry {
    first = u32(@entries.size)
    @entries.push(entry)
  } else {
    first = @spare
    @spare = replace(edit @entries[first], entry).next
  }
}

// Removes the newest item that's due at this tick.
pub inline fn Calendar.pop(edit self, tick: Int) -> Item? {
  require tick >= 0

  edit first = @due[tick % calendar_size]
  at = first
  if at == no_entry { return none }
  first = replace(edit @entries[at].next, @spare)
  @spare = at
  @entries[at].item
}
