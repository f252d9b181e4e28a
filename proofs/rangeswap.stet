// Why a list's edges and its trades add up to an exchange.
part of rangeswap

// Just these files have changed since that earlier time, and the first one has this stamp.
spec fn Volume.has_begun(self, files: [FileId; 2], stamp: Stamp, before: Volume) -> Bool {
  not @needs_mount
    and @store.has_changed_only(files, before.store)
    and stamp.file == files[0]
    and @is_current(stamp)
}

proof fn whole_block_has_a_pair(
  range: Range,
  files: [FileId; 2],
  link: Link,
  block_size: BlockSize,
) {
  require lines_up(range.target_at, range.source_at, range.size, block_size)

  spec shift = range.source_at / block_size - range.target_at / block_size
  claim not touches(range, files, link, block_size)
    or is_edge(link.file, link.at, files, [range], block_size)
    or pairs(range, files, link, Link { ..link, file: files[1], at: link.at + shift }, block_size)
    or pairs(range, files, Link { ..link, file: files[0], at: link.at - shift }, link, block_size)
}

// No two of a backlog's trades share a block, so it moves each pair as that pair's own trade does.
proof fn backlog_has_the_pairs(
  backlog: Backlog,
  files: [FileId; 2],
  ranges: [Range],
  block_size: BlockSize,
) {
  require moves_whole_blocks(backlog.trades, files, ranges, block_size), files[0] != files[1]
  claim every range in ranges {
    every here: Link {
      every there: Link {
        if pairs(range, files, here, there, block_size) {
          backlog.origin(here) == there
            and backlog.origin(there) == here
            and any_touches(ranges, files, here, block_size)
            and any_touches(ranges, files, there, block_size)
        }
      }
    }
  }
}

proof fn ranges_are_in_files(volume: Volume, request: ExchangeList) {
  spec block_size = volume.store.layout.block_size

  require volume.allows(request)

  claim every link: Link {
    if any_touches(request.ranges, request.files(), link, block_size) {
      volume.store.is_in_a_file(link)
    }
  }
}

// The exchange is of the list's only range that has bytes, or of nothing if there's none.
spec fn ExchangeList.is_just(self, only: Exchange) -> Bool {
  only.target == @target
    and only.source == @source
    and (every range in @ranges { range.size == 0 or range == only.range() })
    and if only.size == 0 {
      only.target_at == 0 and only.source_at == 0
    } else {
      @ranges.has(only.range())
    }
}

proof fn one_range_is_the_list(volume: Volume, request: ExchangeList, only: Exchange) {
  require volume.allows(request), request.is_just(only)
  claim volume.allows(only.as_list()) and request.has_bytes() == (only.size > 0)
  claim if volume.has_room_for_any_bytes(request) { volume.has_room_for_any_edges(only) }
  claim every after: Volume {
    if after.has_exchanged(only.as_list(), volume) { after.has_exchanged(request, volume) }
  }
}
