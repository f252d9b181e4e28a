// Decides which bytes of an exchange are copied, and which blocks are traded.
import ../device { BlockSize }

// Each range is `head` bytes that are copied, then `blocks` whole blocks that are traded, and then
// `tail` bytes that are copied.
pub data Cut { head: Size, blocks: Size, tail: Size }

// Cuts two ranges of `size` bytes. It returns none if a whole block would have to be copied.
pub fn cut(first_at: Size, second_at: Size, size: Size, block_size: BlockSize) -> Cut? {
  first_head = bytes_to_boundary(first_at, block_size)
  second_head = bytes_to_boundary(second_at, block_size)

  // With no whole block in either range, it's all edge, so they needn't line up.
  if size < min(first_head, second_head) + block_size {
    return Cut { head: size, blocks: 0, tail: 0 }
  }

  if first_head != second_head { return none }

  rest = size - first_head
  Cut { head: first_head, blocks: rest / block_size, tail: rest % block_size }
}

fn bytes_to_boundary(at: Size, block_size: BlockSize) -> Size {
  if at % block_size == 0 { 0 } else { block_size - at % block_size }
}
