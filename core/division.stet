// Decides which bytes of an exchange are copied, and which blocks are traded.
import ../device { BlockSize }

// Each range is `head` bytes that are copied, then `blocks` whole blocks that are traded, and then
// `tail` bytes that are copied.
pub data Division { head: Size, blocks: Size, tail: Size }

// Divides two ranges of `size` bytes. It returns none if a whole block would have to be copied.
pub fn divide(first_at: Size, second_at: Size, size: Size, block_size: BlockSize) -> Division? {
  spec needs_trade =
    has_whole_block(first_at, size, block_size) or has_whole_block(second_at, size, block_size)

  claim (result is none) == (needs_trade and first_at % block_size != second_at % block_size)
  claim if result is some(division) { division.fits(first_at, second_at, size, block_size) }

  first_head = bytes_to_boundary(first_at, block_size)
  second_head = bytes_to_boundary(second_at, block_size)

  // With no whole block in either range, it's all edge, so they needn't line up.
  if size < min(first_head, second_head) + block_size {
    return Division { head: size, blocks: 0, tail: 0 }
  }

  if first_head != second_head { return none }

  rest = size - first_head
  Division { head: first_head, blocks: rest / block_size, tail: rest % block_size }
}

fn bytes_to_boundary(at: Size, block_size: BlockSize) -> Size {
  if at % block_size == 0 { 0 } else { block_size - at % block_size }
}

// The ranges start at the same place in a block, or else neither covers a whole block.
pub spec fn lines_up(first_at: Int, second_at: Int, size: Int, block_size: BlockSize) -> Bool {
  first_at % block_size == second_at % block_size
    or not (has_whole_block(first_at, size, block_size)
      or has_whole_block(second_at, size, block_size))
}

// Whether a block that starts at or after `at` ends within `size` bytes of it.
pub spec fn has_whole_block(at: Int, size: Int, block_size: BlockSize) -> Bool {
  at.ceil_div(block_size) * block_size + block_size <= at + size
}

// The division covers exactly the ranges' bytes, and has a tail only if it trades a block.
pub spec fn Division.fits(
  self,
  first_at: Int,
  second_at: Int,
  size: Int,
  block_size: BlockSize,
) -> Bool {
  @head + @blocks * block_size + @tail == size
    and (@blocks > 0 or @tail == 0)
    and suits(self, first_at, size, block_size)
    and suits(self, second_at, size, block_size)
}

// How many blocks have any of these bytes.
pub spec fn blocks_touched(at: Int, size: Int, block_size: BlockSize) -> Int {
  claim if at >= 0 and size > 0 { result > 0 }

  if size == 0 { 0 } else { (at + size).ceil_div(block_size) - at / block_size }
}

// What's traded starts on a block's boundary, and what's copied is only parts of two blocks.
spec fn suits(division: Division, at: Int, size: Int, block_size: BlockSize) -> Bool {
  (division.blocks == 0 or (at + division.head) % block_size == 0)
    and not has_whole_block(at, division.head, block_size)
    and not has_whole_block(at + size - division.tail, division.tail, block_size)
    and blocks_touched(at, division.head, block_size)
        + blocks_touched(at + size - division.tail, division.tail, block_size)
      <= 2
}
