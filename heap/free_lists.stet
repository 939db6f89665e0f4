// Keeps a doubly linked list of free blocks for each size class, and the set of classes whose lists
// have any. The links are inside the blocks. Nothing here walks a list.
import ./class_set { ClassSet }
import ./counted { Memory, Meter, WordArray }
import ./layout { Block, min_span, no_block, next_at, previous_at }
import ./size_class { Class, alignment, class_count }
import ./table { Table, absent }

pub type FreeLists {
  heads: WordArray<class_count>,
  // The classes whose lists have a block.
  filled: ClassSet,
  members: ProofOnly<Members>,
}

// Each listed block's class, and the number of pushes that came before its own. That rises toward
// the front of a list, which is why no list is a ring.
spec data Members { classes: Table, turns: Table, pushes: Int }

pub fn FreeLists.new() -> FreeLists {
  claim every block: Int { result.class_at(block) == absent }
  claim every memory: Memory { result.is_sound(memory) }

  FreeLists {
    heads: WordArray.new(no_block),
    filled: ClassSet.new(),
    members: proof_only(Members { classes: Table.empty(), turns: Table.empty(), pushes: 0 }),
  }
}

// Returns the first block in a class, or `no_block`.
pub inline fn FreeLists.head(self, class: Class, edit meter: Meter) -> Block {
  proved require meter.can_count(1)
  claim never panics
  claim meter.has_counted(old meter, 1)
  claim result == @first(class)

  @heads.get(class, edit meter)
}

// Returns the lowest class above this one that has a block.
pub inline fn FreeLists.next_class(self, class: Class, edit meter: Meter) -> Class? {
  proved require meter.can_count(5)
  claim never panics
  claim meter.has_counted(old meter, 5)
  claim if result is some(found) { found > class and @is_filled(found) }
  claim every passed in class + 1..(result else class_count) { not @is_filled(passed) }

  @filled.next(class, edit meter)
}

// Returns the highest class that has a block.
pub inline fn FreeLists.highest_class(self, edit meter: Meter) -> Class? {
  proved require meter.can_count(4)
  claim never panics
  claim meter.has_counted(old meter, 4)
  claim if result is some(found) { @is_filled(found) }
  claim every class in 0..class_count {
    if @is_filled(class) { result is some(found) and class <= found }
  }

  @filled.highest(edit meter)
}

// Puts a block at the front of its class's list.
pub inline fn FreeLists.push(
  edit self,
  edit memory: Memory,
  class: Class,
  block: Block,
  edit meter: Meter,
) {
  proved require @is_sound(memory) and @class_at(block) == absent and has_room(memory, block)
  proved require meter.can_count(8)
  claim never panics
  claim meter.has_counted(old meter, 8)
  claim @is_sound(memory) and @has_only_changed(old self, block, class)
  claim @has_only_changed_links(old memory, memory)

  next = @heads.get(class, edit meter)
  @heads.set(class, block, edit meter)
  memory.store(next_at(block), next, edit meter)
  memory.store(previous_at(block), no_block, edit meter)
  if next == no_block {
    @filled.add(class, edit meter)
  } else {
    memory.store(previous_at(next), block, edit meter)
  }

  @members = proof_only(@members.with_block(block, class))
}

// Takes a block out of its class's list, wherever it is in it.
pub inline fn FreeLists.remove(
  edit self,
  edit memory: Memory,
  class: Class,
  block: Block,
  edit meter: Meter,
) {
  proved require @is_sound(memory) and @class_at(block) == class
  proved require meter.can_count(7)
  claim never panics
  claim meter.has_counted(old meter, 7)
  claim @is_sound(memory) and @has_only_changed(old self, block, absent)
  claim @has_only_changed_links(old memory, memory)

  previous = memory.load(previous_at(block), edit meter)
  if previous == no_block {
    @remove_head(edit memory, class, block, edit meter)
    return
  }

  next = memory.load(next_at(block), edit meter)
  memory.store(next_at(previous), next, edit meter)
  if next != no_block { memory.store(previous_at(next), previous, edit meter) }
  @members = proof_only(@members.without(block))
}

// Takes out a block that's known to be first in its class's list.
pub inline fn FreeLists.remove_head(
  edit self,
  edit memory: Memory,
  class: Class,
  block: Block,
  edit meter: Meter,
) {
  proved require @is_sound(memory) and @first(class) == block and block != no_block
  proved require meter.can_count(6)
  claim never panics
  claim meter.has_counted(old meter, 6)
  claim @is_sound(memory) and @has_only_changed(old self, block, absent)
  claim @has_only_changed_links(old memory, memory)

  next = memory.load(next_at(block), edit meter)
  @heads.set(class, next, edit meter)
  if next == no_block {
    @filled.remove(class, edit meter)
  } else {
    memory.store(previous_at(next), no_block, edit meter)
  }

  @members = proof_only(@members.without(block))
}

// The class whose list has this block, or `absent`.
pub spec fn FreeLists.class_at(self, block: Int) -> Int { @members.classes.at(block) }

pub spec fn FreeLists.is_filled(self, class: Int) -> Bool { @filled.has(class) }

pub spec fn FreeLists.first(self, class: Int) -> Int {
  if 0 <= class < class_count { @heads.peek()[class] } else { no_block }
}

// The heads, the links and the bitmaps all agree about which blocks are in which list.
pub spec fn FreeLists.is_sound(self, memory: Memory) -> Bool {
  opaque
  (every class in 0..class_count { @has_sound_head(memory, class) }) and every block: Int {
    @class_at(block) == absent or @has_sound_links(memory, block)
  }
}

spec fn FreeLists.has_sound_head(self, memory: Memory, class: Int) -> Bool {
  first = @first(class)
  @is_filled(class) == (first != no_block)
    and (first == no_block or (@class_at(first) == class and memory.word(first + 8) == no_block))
}

spec fn FreeLists.has_sound_links(self, memory: Memory, block: Int) -> Bool {
  class = @class_at(block)
  next = memory.word(block + 4)
  previous = memory.word(block + 8)
  has_room(memory, block)
    and 0 <= class < class_count
    and @members.turns.at(block) < @members.pushes
    and (next == no_block or (@class_at(next) == class and memory.word(next + 8) == block))
    and if previous == no_block {
      @first(class) == block
    } else {
      @class_at(previous) == class
        and memory.word(previous + 4) == block
        and @members.turns.at(previous) > @members.turns.at(block)
    }
}

spec fn has_room(memory: Memory, block: Int) -> Bool {
  0 <= block and block % alignment == 0 and block + min_span <= memory.size()
}

// This block is now in this class, and the others are where they were.
pub spec fn FreeLists.has_only_changed(self, before: FreeLists, block: Int, class: Int) -> Bool {
  @class_at(block) == class
    and every other: Int { other == block or @class_at(other) == before.class_at(other) }
}

pub spec fn FreeLists.is_link(self, at: Int) -> Bool {
  @class_at(at - 4) != absent or @class_at(at - 8) != absent
}

pub spec fn FreeLists.has_only_changed_links(self, before: Memory, after: Memory) -> Bool {
  after.size() == before.size() and every at: Int {
    at % 4 != 0 or @is_link(at) or after.word(at) == before.word(at)
  }
}

spec fn Members.with_block(self, block: Block, class: Int) -> Members {
  Members {
    classes: @classes.with_entry(block, class),
    turns: @turns.with_entry(block, @pushes),
    pushes: @pushes + 1,
  }
}

spec fn Members.without(self, block: Block) -> Members {
  Members { ..self, classes: @classes.with_entry(block, absent) }
}

pub proof fn head_is_listed(lists: FreeLists, memory: Memory, class: Class) {
  require lists.is_sound(memory)

  claim lists.is_filled(class) == (lists.first(class) != no_block)
  claim lists.first(class) == no_block or lists.class_at(lists.first(class)) == class
}

// No listed block is lost, since its links lead back to a head.
pub proof fn listed_block_has_head(lists: FreeLists, memory: Memory, block: Int) {
  require lists.is_sound(memory), lists.class_at(block) != absent
  decreases lists.members.pushes - lists.members.turns.at(block)

  claim lists.is_filled(lists.class_at(block)) and lists.first(lists.class_at(block)) != no_block

  previous = memory.word(block + 8)
  if previous != no_block { listed_block_has_head(lists, memory, previous) }
}

// The lists depend on nothing in memory but their links.
pub proof fn only_links_matter(lists: FreeLists, before: Memory, after: Memory) {
  require lists.is_sound(before), after.size() == before.size()
  require every block: Int {
    if lists.class_at(block) != absent {
      after.word(block + 4) == before.word(block + 4)
        and after.word(block + 8) == before.word(block + 8)
    }
  }

  claim lists.is_sound(after)
}
