// Why a plan's edges and its trade add up to an exchange.
part of rangeswap

spec fn Exchange.is_cut_by(self, plan: Cut, block_size: BlockSize) -> Bool {
  @target.file != @source and plan.fits(@target_at, @source_at, @size, block_size)
}

proof fn edges_are_partial(at: Size, size: Size, plan: Cut, block_size: BlockSize) {
  require plan.fits(at, at, size, block_size)
  claim every index in at / block_size..(at + plan.head).ceil_div(block_size) {
    plan.head == 0 or is_partial(index, at, size, block_size)
  }

  claim every index in (at + size - plan.tail) / block_size..(at + size).ceil_div(block_size) {
    plan.tail == 0 or is_partial(index, at, size, block_size)
  }
}

proof fn whole_block_has_a_pair(request: Exchange, link: Link, block_size: BlockSize) {
  require request.lines_up(block_size)

  spec shift = request.source_at / block_size - request.target_at / block_size
  claim not request.touches(link, block_size)
    or request.is_edge(link, block_size)
    or request.pairs(link, Link { ..link, file: request.source, at: link.at + shift }, block_size)
    or request.pairs(
      Link { ..link, file: request.target.file, at: link.at - shift },
      link,
      block_size,
    )
}

proof fn ranges_are_in_files(volume: Volume, request: Exchange) {
  require volume.allows(request)
  claim every link: Link {
    if request.touches(link, volume.store.layout.block_size) { volume.store.is_in_a_file(link) }
  }
}
