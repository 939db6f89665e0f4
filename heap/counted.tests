// These run the accesses. counted_source.tests reads them, to see that they do nothing more.

test "each read, write, scan and lookup is one step" {
  var meter = Meter.new(), word = Word.new(0), memory = Memory.new(16)
  word.set(0b10100, edit meter)
  expect meter.steps == 1
  expect word.get(edit meter) == 0b10100 and meter.steps == 2
  expect meter.lowest_bit(0b10100) == 2 and meter.steps == 3
  expect meter.highest_bit(0b10100) == 4 and meter.steps == 4
  memory.store(12, 0xffff_fff0, edit meter)
  expect meter.steps == 5
  expect memory.load(12, edit meter) == 0xffff_fff0 and meter.steps == 6
  expect meter.look_up([7, 9], 1) == 9 and meter.steps == 7
}

test "a word of an array or a list takes one step to read or write" {
  var meter = Meter.new(), array = WordArray<2>.new(7), list = WordList.new(2, 8)
  array.set(1, 3, edit meter)
  expect meter.steps == 1
  expect array.get(0, edit meter) == 7 and array.get(1, edit meter) == 3 and meter.steps == 3
  list.set(1, 4, edit meter)
  expect meter.steps == 4
  expect list.get(0, edit meter) == 8 and list.get(1, edit meter) == 4 and meter.steps == 6
}
