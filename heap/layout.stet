// Where a block keeps its words. A block is named by the offset of its contents, just past its
// header, so 0 can stand for no block.
//
//            -8    -4     0                        span - 8
//     live   | tag | size | contents ...   padding |
//     free   | tag | next | previous | ...  | span |
//
// A tag is the block's span, with flags in its low bits. A free block repeats its span in its last
// word, so that the block after it can find where it starts.
import ./size_class { Span, alignment }

pub type Offset = u32

pub const no_block: Offset = 0
pub const header_size = 8

// A block needs room for four words once it's free.
pub const min_span = 16

pub const free_flag: u32 = 1
pub const follows_free_flag: u32 = 2

pub inline fn tag_at(block: Offset) -> Int { Int(block) - 8 }
pub inline fn size_at(block: Offset) -> Int { Int(block) - 4 }
pub inline fn next_at(block: Offset) -> Int { Int(block) - 4 }
pub inline fn previous_at(block: Offset) -> Int { Int(block) }

// The last word of the block that comes just before this one.
pub inline fn footer_before(block: Int) -> Int { block - 12 }

pub inline fn span_in(tag: u32) -> Span { tag & ~u32(alignment - 1) }
pub inline fn is_free(tag: u32) -> Bool { (tag & free_flag) != 0 }
pub inline fn follows_free(tag: u32) -> Bool { (tag & follows_free_flag) != 0 }
