// Keeps the calls that report their steps from reaching the bookkeeping without taking one.
//
// A `claim never uses` covers all that its function calls. So these two functions, which never run,
// say once what each call would otherwise repeat. A new call that reports its steps belongs in one
// of them. test/uncounted.sh shows that they reach each of the five.
part of flightalloc

fn every_counted_call(edit arena: Arena) {
  // A loan of a block's bytes could be used to read or write a header.
  claim never uses counted.size_of_loan

  // Making new words writes them for free.
  claim never uses Word.new
  claim never uses WordArray.new
  claim never uses WordList.new
  claim never uses Memory.new

  claim never uses Meter.new except [start_count]

  // This is all that sets `reallocate` apart: it may copy one block's contents to another.
  claim never uses Memory.copy_contents except [Blocks.copy_contents]

  calls_that_never_copy(edit arena)
  _ = arena.reallocate(0, 0)
}

fn calls_that_never_copy(edit arena: Arena) {
  claim never uses Memory.copy_contents

  _ = arena.allocate(0)
  _ = arena.allocate_up_to(0)
  _ = arena.release(0)
  _ = arena.resize(0, 0)
}
