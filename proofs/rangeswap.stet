// Why a division's edges and its trade add up to an exchange.
part of rangeswap

proof fn whole_block_has_a_pair(request: Exchange, link: Link, block_size: BlockSize) {
  require request.lines_up(block_size)

  spec shift = request.source_at / block_size - request.target_at / block_size
  claim not request.touches(link, block_size)
    or is_edge(link.file, link.at, request.files(), [request.range()], block_size)
    or request.pairs(link, Link { ..link, file: request.source, at: link.at + shift }, block_size)
    or request.pairs(
      Link { ..link, file: request.target.file, at: link.at - shift },
      link,
      block_size,
    )
}

proof fn ranges_are_in_files(volume: Volume, request: Exchange) {
  require volume.allows(request)
  claim every link: Link {
    if request.touches(link, volume.store.layout.block_size) { volume.store.is_in_a_file(link) }
  }
}

proof fn list_is_in_files(volume: Volume, request: ExchangeList) {
  spec block_size = volume.store.layout.block_size

  require volume.allows_list(request)

  claim every link: Link {
    if any_touches(request.ranges, request.files(), link, block_size) {
      volume.store.is_in_a_file(link)
    }
  }
}

// The exchange is of the list's only range that has bytes, or of nothing if there's none.
spec fn ExchangeList.is_just(self, only: Exchange) -> Bool {
  only.target == @target
    and only.source == @source
    and (every range in @ranges { range.size == 0 or range == only.range() })
    and if only.size == 0 {
      only.target_at == 0 and only.source_at == 0
    } else {
      @ranges.has(only.range())
    }
}

proof fn one_range_is_the_list(volume: Volume, request: ExchangeList, only: Exchange) {
  require volume.allows_list(request), request.is_just(only)
  claim volume.allows(only) and request.has_bytes() == (only.size > 0)
  claim if volume.has_room_for_any_bytes(request) { volume.has_room_for_any_edges(only) }
  claim every after: Volume {
    if after.has_exchanged(only, volume) { after.has_exchanged_list(request, volume) }
  }
}
