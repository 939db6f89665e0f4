// Flips a byte of a live block, as a faulty allocator might.
pub fn damage(edit recorder: Recorder, offset: Int, at: Int) {
  edit bytes = recorder.arena.bytes(offset) else panic("only a live block is damaged")
  bytes[at % bytes.size] ^= 0xff
}
