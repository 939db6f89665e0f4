// Gives each inline call a function of its own, for straight_line.sh to read.
import flightalloc { Arena, NoRoom, NotLive }

export fn allocate(edit arena: Arena, size: Int) -> Int {
  arena.allocate(size).steps catch refusal { refusal.steps }
}

export fn allocate_up_to(edit arena: Arena, size: Int) -> Int {
  arena.allocate_up_to(size).steps catch refusal { refusal.steps }
}

export fn release(edit arena: Arena, offset: Int) -> Int {
  arena.release(offset) catch refusal { refusal.steps }
}

export fn resize(edit arena: Arena, offset: Int, size: Int) -> Int {
  arena.resize(offset, size) catch e {
    match e {
      NotLive(refusal) => refusal.steps
      NoRoom(refusal) => refusal.steps
    }
  }
}

export fn resize_limit(arena: Arena, offset: Int) -> Int { arena.resize_limit(offset) else -1 }

export fn reallocate(edit arena: Arena, offset: Int, size: Int) -> Int {
  arena.reallocate(offset, size).steps catch e {
    match e {
      NotLive(refusal) => refusal.steps
      NoRoom(refusal) => refusal.steps
    }
  }
}

export fn is_live(arena: Arena, offset: Int) -> Bool { arena.is_live(offset) }

export fn last_byte(arena: Arena, offset: Int) -> Int {
  bytes = arena.bytes(offset) else return -1
  bytes.last() else return -1
}

// These two do work that has no ceiling, which the script has to notice.
export fn loops(arena: Arena) -> Int {
  var offset = 8
  while arena.is_live(offset) { offset += 16 }
  offset
}

export fn clears(edit arena: Arena, offset: Int) {
  if edit arena.bytes(offset) is some(bytes) { bytes.fill(0) }
}
