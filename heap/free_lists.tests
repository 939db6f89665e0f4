// These are at the ends of rows and of the table, where a mask is likeliest to be wrong.
const classes: [Class] = [0, 2, 30, 31, 32, 63, 64, 400, 768, 799]

type Slot = Int where 0 <= it < 12
type Pick = Int where 0 <= it < 10

fn FreeLists.walk(self, memory: Memory, class: Class) -> List<Block> {
  var meter = Meter.new(), blocks = List<Block>()
  var block = @head(class, edit meter)
  while block != no_block {
    expect memory.load(previous_at(block), edit meter) == (blocks.last() else no_block)
    blocks.push(block)
    block = memory.load(next_at(block), edit meter)
  }

  blocks
}

// Each step puts a block in a list, or takes it out if it's in one already.
test "the lists and bitmaps agree with a plain list" (steps: List<(Slot, Pick)>) {
  var lists = FreeLists.new(), memory = Memory.new(12 * 16), meter = Meter.new()
  var newest_first = List<(Block, Class)>()
  for (slot, pick) in steps {
    block = u32(slot * 16)
    if newest_first.find_where(entry => entry.0 == block) is some(at) {
      lists.remove(edit memory, newest_first.remove(at).1, block, edit meter)
    } else {
      lists.push(edit memory, classes[pick], block, edit meter)
      newest_first.insert(0, (block, classes[pick]))
    }

    expect lists.highest_class(edit meter) == newest_first.map(entry => entry.1).max()
    for class in classes {
      expected = newest_first.filter(entry => entry.1 == class).map(entry => entry.0)
      expect lists.walk(memory, class) == expected
      higher = newest_first.map(entry => entry.1).filter(other => other > class)
      expect lists.next_class(class, edit meter) == higher.min()
    }
  }
}
