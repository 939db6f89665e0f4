// A program that uses the package. It keeps a message in an arena, and then asks for too much.
import flightalloc { Arena, allocate_ceiling, release_ceiling }

fn main() {
  var arena = Arena.new(4096)

  block = arena.allocate(5)
  if edit arena.bytes(block.offset) is some(bytes) { bytes.copy_from("hover") }
  Console.print("allocated offset {block.offset} in {block.steps} of {allocate_ceiling} steps")

  _ = arena.allocate(4080) catch refusal {
    Console.print("{refusal}, which took {refusal.steps} steps to find")
  }

  if arena.bytes(block.offset) is some(bytes) { Console.print("it holds {bytes.utf8_lossy()}") }
  steps = arena.release(block.offset)
  Console.print("released it in {steps} of {release_ceiling} steps")
  Console.print("the largest free block is {arena.survey().largest_free_block} bytes again")
}
