test "each read, write, scan and lookup is one step" {
  var meter = Meter.new(), word = Word.new(0), memory = Memory.new(16)
  word.set(0b10100, edit meter)
  expect meter.steps == 1
  expect word.get(edit meter) == 0b10100 and meter.steps == 2
  expect meter.lowest_bit(0b10100) == 2 and meter.steps == 3
  expect meter.highest_bit(0b10100) == 4 and meter.steps == 4
  memory.store(12, 0xffff_fff0, edit meter)
  expect meter.steps == 5
  expect memory.load(12, edit meter) == 0xffff_fff0 and meter.steps == 6
  expect meter.look_up([7, 9], 1) == 9 and meter.steps == 7
}
