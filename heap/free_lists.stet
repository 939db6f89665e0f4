// Keeps a doubly linked list of free blocks for each size class, and two levels of bitmaps that say
// which lists have any. The links are inside the blocks. Nothing here walks a list.
import ./class_set { ClassSet }
import ./counted { Memory, Meter, Word }
import ./layout { Block, next_at, no_block, previous_at }
import ./size_class { Class, class_count }

pub type FreeLists {
  heads: [Word; class_count],
  // The classes whose lists have a block.
  filled: ClassSet,
}

pub fn FreeLists.new() -> FreeLists {
  FreeLists { heads: [Word.new(no_block); class_count], filled: ClassSet.new() }
}

// Returns the first block in a class, or `no_block`.
pub inline fn FreeLists.head(self, class: Class, edit meter: Meter) -> Block {
  @heads[class].get(edit meter)
}

// Returns the lowest class above this one that has a block.
pub inline fn FreeLists.next_class(self, class: Class, edit meter: Meter) -> Class? {
  @filled.next(class, edit meter)
}

// Puts a block at the front of its class's list.
pub inline fn FreeLists.push(
  edit self,
  edit memory: Memory,
  class: Class,
  block: Block,
  edit meter: Meter,
) {
  next = @heads[class].get(edit meter)
  @heads[class].set(block, edit meter)
  memory.store(next_at(block), next, edit meter)
  memory.store(previous_at(block), no_block, edit meter)
  if next == no_block {
    @filled.add(class, edit meter)
  } else {
    memory.store(previous_at(next), block, edit meter)
  }
}

// Takes a block out of its class's list, wherever it is in it.
pub inline fn FreeLists.remove(
  edit self,
  edit memory: Memory,
  class: Class,
  block: Block,
  edit meter: Meter,
) {
  previous = memory.load(previous_at(block), edit meter)
  if previous == no_block {
    @remove_head(edit memory, class, block, edit meter)
    return
  }

  next = memory.load(next_at(block), edit meter)
  memory.store(next_at(previous), next, edit meter)
  if next != no_block { memory.store(previous_at(next), previous, edit meter) }
}

// Takes out a block that's known to be first in its class's list.
pub inline fn FreeLists.remove_head(
  edit self,
  edit memory: Memory,
  class: Class,
  block: Block,
  edit meter: Meter,
) {
  next = memory.load(next_at(block), edit meter)
  @heads[class].set(next, edit meter)
  if next == no_block {
    @filled.remove(class, edit meter)
  } else {
    memory.store(previous_at(next), no_block, edit meter)
  }
}
