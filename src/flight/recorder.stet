// Makes the flight's calls to the arena, and records what they cost in steps and in space.
import flightalloc { Arena, Capacity, NoRoom, Survey }

// The cost of one kind of call.
pub data Costs { calls: Int = 0, steps: Int = 0, worst: Int = 0 }

fn Costs.add(edit self, steps: Int) {
  @calls += 1
  @steps += steps
  @worst = max(@worst, steps)
}

pub data Record {
  allocations: Costs = Costs {},
  refusals: Costs = Costs {},
  releases: Costs = Costs {},
  // These two include the calls that were refused.
  resizes: Costs = Costs {},
  reallocations: Costs = Costs {},
  copied_bytes: Int = 0,
  // The most that was asked for and not yet released, at any moment.
  peak_bytes: Int = 0,
  // The end of the furthest block that was ever handed out.
  high_water: Int = 0,
  // The survey that found the most bytes in use. The first is of the new arena.
  fullest: Survey,
}

pub type Recorder { pub readonly arena: Arena, pub readonly record: Record, bytes_in_use: Int }
  // The survey that's reported accounts for every byte of this arena.
  claim bytes_in(@record.fullest) == @arena.capacity()

spec fn bytes_in(survey: Survey) -> Int {
  survey.requested_bytes + survey.overhead_bytes + survey.free_bytes
}

pub fn Recorder.new(capacity: Capacity) -> Recorder {
  arena = Arena.new(capacity)
  record = Record { fullest: arena.survey() }
  Recorder { arena, record, bytes_in_use: 0 }
}

// Copies some bytes into a new block, and returns its offset, or none if there's no room.
pub fn Recorder.store(edit self, contents: [u8]) -> Int? {
  block = @arena.allocate(contents.size) catch refusal {
    @record.refusals.add(refusal.steps)
    return none
  }

  edit bytes = @arena.bytes(block.offset) else panic("a new block is live")
  bytes.copy_from(contents)
  @record.allocations.add(block.steps)
  @count_space(contents.size, block.offset + contents.size)
  block.offset
}

// Cuts a block down to this size.
pub fn Recorder.trim(edit self, offset: Int, size: Size) {
  before = @contents(offset).size
  steps = @arena.resize(offset, size) catch e {
    NoRoom(refusal) = e else panic("a block that has contents is live")
    @record.resizes.add(refusal.steps)
    return
  }

  @record.resizes.add(steps)
  @count_space(size - before, offset + size)
}

// Adds some bytes to the end of a block, and returns its offset now, or none if there's no room.
pub fn Recorder.extend(edit self, offset: Int, added: [u8]) -> Int? {
  before = @contents(offset).size
  block = @arena.reallocate(offset, before + added.size) catch e {
    NoRoom(refusal) = e else panic("a block that has contents is live")
    @record.reallocations.add(refusal.steps)
    return none
  }

  edit bytes = @arena.bytes(block.offset) else panic("a reallocated block is live")
  bytes[before..].copy_from(added)
  @record.reallocations.add(block.steps)
  @record.copied_bytes += block.copied
  @count_space(added.size, block.offset + before + added.size)
  block.offset
}

// Notes that `gained` more bytes are in use, by a block that reaches to `end`.
inline fn Recorder.count_space(edit self, gained: Int, end: Int) {
  @bytes_in_use += gained
  @record.peak_bytes = max(@record.peak_bytes, @bytes_in_use)
  @record.high_water = max(@record.high_water, end)
}

pub fn Recorder.contents(self, offset: Int) -> [u8] {
  @arena.bytes(offset) else panic("the flight only reads blocks that it holds")
}

pub fn Recorder.release(edit self, offset: Int) {
  @bytes_in_use -= @contents(offset).size
  steps = @arena.release(offset) catch _ { panic("a block that has contents is live") }
  @record.releases.add(steps)
}

pub fn Recorder.take_survey(edit self) {
  if @bytes_in_use > @record.fullest.requested_bytes { @record.fullest = @arena.survey() }
}
