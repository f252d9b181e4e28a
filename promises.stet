// What all four exchange calls promise, for each way that a call can end. One range counts as a
// list of one. None of this is compiled.
//
// These ask about `find_on_device` themselves, since the compiler stops with an internal error if
// they call `could_not_read_header` or `is_shut_out`.
part of rangeswap

// The list was allowed. Its whole blocks have changed places, and if it has any bytes, both files
// have new stamps. The edges' bytes are only tested.
spec fn Volume.has_accepted(self, request: ExchangeList, stamp: Stamp, before: Volume) -> Bool {
  before.allows(request)
    and Header.find_on_device never failed DeviceError
    and not @needs_mount
    and @has_exchanged(request, before)
    and @is_current(stamp)
    and stamp.file == request.target.file
    and (not request.has_bytes()
      or (@has_restamped(request.target.file, before) and @has_restamped(request.source, before)))
}

// A refusal changes nothing. A list that's allowed is refused only on an older Volume, or for lack
// of room.
spec fn Volume.has_refused(
  self,
  request: ExchangeList,
  reason: VolumeError,
  before: Volume,
) -> Bool {
  @has_done_nothing(before) and Header.find_on_device never failed DeviceError and match reason {
    :superseded => Header.find_on_device failed VolumeError.superseded
    :no_space => true
    :changed => not before.is_current(request.target)
    else => not before.allows(request)
  }
}

// The device failed, either at the header or in a list that was allowed.
spec fn Volume.has_failed(self, request: ExchangeList, before: Volume) -> Bool {
  if Header.find_on_device failed DeviceError {
    @has_done_nothing(before)
  } else {
    before.allows(request)
  }
}

spec fn Volume.has_done_nothing(self, before: Volume) -> Bool {
  Device.write never called and identical(self, before)
}

spec fn Exchange.as_list(self) -> ExchangeList {
  ExchangeList { target: @target, source: @source, ranges: [@range()] }
}

spec fn ExchangeList.has_bytes(self) -> Bool {
  any range in @ranges { range.size > 0 }
}

// What the ranges have to fit, or none unless the list names two files and has the target's stamp.
spec fn Volume.bounds(self, request: ExchangeList) -> Bounds? {
  if not @is_current(request.target) or request.source == request.target.file { return none }
  Bounds {
    target_size: (try @store.inodes.get(request.target.file)).size,
    source_size: (try @store.inodes.get(request.source)).size,
    block_size: @store.layout.block_size,
  }
}

spec fn Volume.allows(self, request: ExchangeList) -> Bool {
  not @needs_mount and @bounds(request) is some(bounds) and bounds.allow(request.ranges)
}

// Four free blocks are always enough, and ranges of whole blocks need none.
spec fn Volume.has_room_for_any_edges(self, request: Exchange) -> Bool {
  @store.free_blocks() >= 4 or is_whole_blocks(request.range(), @store.layout.block_size)
}

// There are enough free blocks for these ranges, whatever is in them.
spec fn Volume.has_room_for_any_bytes(self, request: ExchangeList) -> Bool {
  is_enough(@store.free_blocks(), request.files(), request.ranges, @store.layout.block_size)
}

// The stamp and the files come first, then the ranges, and then space.
spec fn Volume.explains(self, reason: VolumeError, request: ExchangeList) -> Bool {
  bounds = @bounds(request) else return reason is :no_such_file | :changed | :same_file
  if bounds.allow(request.ranges) {
    reason is :no_space
  } else {
    bounds.is_reason(reason, request.ranges)
  }
}

// As readers see it, each range's whole blocks and holes have changed places with its partner's,
// each block that has no byte of any range is where it was, and every file has the size that it
// had.
spec fn Volume.has_exchanged(self, request: ExchangeList, before: Volume) -> Bool {
  opaque
  block_size = before.store.layout.block_size
  @store.layout == before.store.layout
    and (every range in request.ranges { @has_traded(range, request.files(), before) })
    and (every link: Link {
      any_touches(request.ranges, request.files(), link, block_size)
        or @store.shows(link) == before.store.shows(link)
    })
    and every file: FileId {
      @store.inodes.get(file)?.size == before.store.inodes.get(file)?.size
    }
}

spec fn Volume.has_traded(self, range: Range, files: [FileId; 2], before: Volume) -> Bool {
  every here: Link {
    every there: Link {
      if pairs(range, files, here, there, before.store.layout.block_size) {
        @store.shows(here) == before.store.shows(there)
          and @store.shows(there) == before.store.shows(here)
      }
    }
  }
}

// Exchanging the same ranges twice puts every block and hole back, apart from the edges.
pub proof fn twice_restores(request: Exchange, before: Volume, between: Volume, after: Volume) {
  spec list = request.as_list()

  require before.allows(list), between.has_exchanged(list, before)
  require after.has_exchanged(list, between)

  claim after.has_restored(list, before)

  list_twice_restores(list, before, between, after)
}

// So does exchanging the same list twice.
pub proof fn list_twice_restores(
  request: ExchangeList,
  before: Volume,
  between: Volume,
  after: Volume,
) {
  spec block_size = before.store.layout.block_size

  require before.allows(request), between.has_exchanged(request, before)
  require after.has_exchanged(request, between)

  claim after.has_restored(request, before)

  prove every link: Link {
    is_edge(link.file, link.at, request.files(), request.ranges, block_size)
      or after.store.shows(link) == before.store.shows(link)
  } by {
    if request.ranges.first_where(range => touches(range, request.files(), link, block_size))
        is some(range) {
      whole_block_has_a_pair(range, request.files(), link, block_size)
    }
  }
}

// Readers find every block and hole where it was at that earlier time, apart from the edges.
spec fn Volume.has_restored(self, request: ExchangeList, before: Volume) -> Bool {
  every link: Link {
    is_edge(link.file, link.at, request.files(), request.ranges, before.store.layout.block_size)
      or @store.shows(link) == before.store.shows(link)
  }
}
