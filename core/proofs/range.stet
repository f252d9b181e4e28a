// Why a range's trade moves its whole blocks and no others, and its ends are in edges.
part of range

spec fn Range.is_traded_by(
  self,
  trade: Trade?,
  files: [FileId; 2],
  division: Division,
  block_size: BlockSize,
) -> Bool {
  whole = trade else return division.blocks == 0
  whole.blocks() == division.blocks
    and whole.first.file == files[0]
    and whole.first.start * block_size == @target_at + division.head
    and whole.second.file == files[1]
    and whole.second.start * block_size == @source_at + division.head
}

proof fn edges_are_partial(at: Size, size: Size, division: Division, block_size: BlockSize) {
  require division.fits(at, at, size, block_size)
  claim every index in at / block_size..(at + division.head).ceil_div(block_size) {
    division.head == 0 or is_partial(index, at, size, block_size)
  }

  claim every index in (at + size - division.tail) / block_size..(at + size).ceil_div(block_size) {
    division.tail == 0 or is_partial(index, at, size, block_size)
  }
}

proof fn whole_blocks_are_traded(
  at: Size,
  size: Size,
  division: Division,
  start: Int,
  block_size: BlockSize,
) {
  require division.fits(at, at, size, block_size),
    division.blocks == 0 or start * block_size == at + division.head
  claim every link: Link {
    (at <= link.at * block_size <= at + size - block_size)
      == (start <= link.at < start + division.blocks)
  }
}

proof fn division_moves_whole_blocks(
  range: Range,
  files: [FileId; 2],
  division: Division,
  trade: Trade?,
  block_size: BlockSize,
) {
  require division.fits(range.target_at, range.source_at, range.size, block_size)
  require files[0] != files[1], range.is_traded_by(trade, files, division, block_size)
  claim range.is_moved_by(trade, files, block_size)

  whole_blocks_are_traded(
    range.target_at,
    range.size,
    division,
    trade?.first.start else 0,
    block_size,
  )
}
