// Where a block keeps its words. Callers name a block by the offset of its contents. In here it's
// named by where its header starts, so one comparison shows that its first words are in the arena.
//
//            0     4      8                        span
//     live   | tag | size | contents ...   padding |
//     free   | tag | next | previous | ...  | span |
//
// A tag is the block's span, with flags in its low bits. A free block repeats its span in its last
// word, so that the block after it can find where it starts.
import ./size_class { Span, alignment }

// Where a block's header starts.
pub type Block = u32

pub const no_block: Block = 0xffff_ffff
pub const header_size = 8

// A block needs room for four words once it's free.
pub const min_span = 16

pub const free_flag: u32 = 1
pub const follows_free_flag: u32 = 2

// The span of the smallest block that can hold `size` bytes.
pub inline fn span_for(size: Size) -> Span {
  require header_size + size + alignment <= 1 << 32
  claim result == max(min_span, (header_size + size).round_up(alignment))

  if size == 0 { min_span } else { (header_size + size + alignment - 1) & ~(alignment - 1) }
}

pub inline fn offset_of(block: Block) -> Int { Int(block) + header_size }
pub inline fn block_at(offset: Int) -> Block { u32(offset - header_size) }

pub inline fn tag_at(block: Block) -> Int { block }
pub inline fn size_at(block: Block) -> Int { Int(block) + 4 }
pub inline fn next_at(block: Block) -> Int { Int(block) + 4 }
pub inline fn previous_at(block: Block) -> Int { Int(block) + 8 }

// The last word of the block that comes just before this one.
pub inline fn footer_before(block: Int) -> Int { block - 4 }

pub inline fn span_in(tag: u32) -> Span { tag & ~u32(alignment - 1) }
pub inline fn is_free(tag: u32) -> Bool { (tag & free_flag) != 0 }
pub inline fn follows_free(tag: u32) -> Bool { (tag & follows_free_flag) != 0 }
