// Why a range's trade moves its whole blocks, and no others.
part of range

spec fn Range.is_traded_by(
  self,
  trade: Trade?,
  files: [FileId; 2],
  plan: Cut,
  block_size: BlockSize,
) -> Bool {
  whole = trade else return plan.blocks == 0
  whole.blocks() == plan.blocks
    and whole.first.file == files[0]
    and whole.first.start * block_size == @target_at + plan.head
    and whole.second.file == files[1]
    and whole.second.start * block_size == @source_at + plan.head
}

proof fn whole_blocks_are_traded(
  at: Size,
  size: Size,
  plan: Cut,
  start: Int,
  block_size: BlockSize,
) {
  require plan.fits(at, at, size, block_size),
    plan.blocks == 0 or start * block_size == at + plan.head
  claim every link: Link {
    (at <= link.at * block_size <= at + size - block_size)
      == (start <= link.at < start + plan.blocks)
  }
}

proof fn plan_moves_whole_blocks(
  range: Range,
  files: [FileId; 2],
  plan: Cut,
  trade: Trade?,
  block_size: BlockSize,
) {
  require plan.fits(range.target_at, range.source_at, range.size, block_size)
  require files[0] != files[1], range.is_traded_by(trade, files, plan, block_size)
  claim range.is_moved_by(trade, files, block_size)

  whole_blocks_are_traded(range.target_at, range.size, plan, trade?.first.start else 0, block_size)
}
