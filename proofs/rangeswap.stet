// Why a plan's edges and its trade add up to an exchange.
part of rangeswap

spec fn Exchange.is_cut_by(self, plan: Cut, block_size: BlockSize) -> Bool {
  @target.file != @source and plan.fits(@target_at, @source_at, @size, block_size)
}

proof fn edges_are_partial(at: Size, size: Size, plan: Cut, block_size: BlockSize) {
  require plan.fits(at, at, size, block_size)
  claim every index in at / block_size..(at + plan.head).ceil_div(block_size) {
    plan.head == 0 or is_partial(index, at, size, block_size)
  }

  claim every index in (at + size - plan.tail) / block_size..(at + size).ceil_div(block_size) {
    plan.tail == 0 or is_partial(index, at, size, block_size)
  }
}

spec fn is_trade_for(trade: Trade?, request: Exchange, plan: Cut, block_size: BlockSize) -> Bool {
  whole = trade else return plan.blocks == 0
  whole.blocks() == plan.blocks
    and whole.first.file == request.target.file
    and whole.first.start * block_size == request.target_at + plan.head
    and whole.second.file == request.source
    and whole.second.start * block_size == request.source_at + plan.head
}

proof fn whole_blocks_are_traded(
  at: Size,
  size: Size,
  plan: Cut,
  start: Int,
  block_size: BlockSize,
) {
  require plan.fits(at, at, size, block_size),
    plan.blocks == 0 or start * block_size == at + plan.head
  claim every link: Link {
    (at <= link.at * block_size <= at + size - block_size)
      == (start <= link.at < start + plan.blocks)
  }
}

proof fn plan_moves_whole_blocks(
  request: Exchange,
  plan: Cut,
  trade: Trade?,
  block_size: BlockSize,
) {
  require request.is_cut_by(plan, block_size), is_trade_for(trade, request, plan, block_size)
  claim every link: Link {
    request.touches(link, block_size) or origin(trade, link) == link
  }

  claim every here: Link {
    every there: Link {
      if request.pairs(here, there, block_size) {
        origin(trade, here) == there and origin(trade, there) == here
      }
    }
  }

  whole_blocks_are_traded(
    request.target_at,
    request.size,
    plan,
    trade?.first.start else 0,
    block_size,
  )
}

proof fn whole_block_has_a_pair(request: Exchange, link: Link, block_size: BlockSize) {
  require request.lines_up(block_size)

  spec shift = request.source_at / block_size - request.target_at / block_size
  claim not request.touches(link, block_size)
    or request.is_edge(link, block_size)
    or request.pairs(link, Link { ..link, file: request.source, at: link.at + shift }, block_size)
    or request.pairs(
      Link { ..link, file: request.target.file, at: link.at - shift },
      link,
      block_size,
    )
}

proof fn ranges_are_in_files(volume: Volume, request: Exchange) {
  require volume.allows(request)
  claim every link: Link {
    if request.touches(link, volume.store.layout.block_size) { volume.store.is_in_a_file(link) }
  }
}
