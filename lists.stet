// Exchanges a list of ranges, all at once.
part of rangeswap

// The ranges may come in any order, and may touch or share a block, but no byte of either file may
// be in two of them. The files are named as they are in an Exchange.
pub data ExchangeList { target: Stamp, source: FileId, ranges: List<Range> }

// Gives each range its partner's bytes, all at once, and returns the target's new stamp. The same
// list with that stamp undoes it. A failure means what it does for `exchange`.
pub fn Volume.exchange_list(edit self, request: ExchangeList) -> Stamp
    fails DeviceError | VolumeError uses Device {
  // If the header can be read, a stale stamp is refused, as is any list that isn't allowed.
  claim if succeeds { (old self).allows_list(request) }
  claim if fails VolumeError.changed { not (old self).is_current(request.target) }
  claim if fails DeviceError { (old self).allows_list(request) or could_not_read_header() }
  claim if could_not_read_header() { fails DeviceError }

  // Ranges are blamed only if nothing comes before them, and then for the first thing that's wrong.
  claim if fails VolumeError(reason) and has_found_header() { (old self).explains(reason, request) }

  // One that's allowed is refused only on an older Volume, or for lack of room.
  claim if (old self).allows_list(request) {
    succeeds or fails DeviceError or fails VolumeError.superseded or fails VolumeError.no_space
  }

  claim if fails VolumeError.superseded { is_shut_out() }
  claim if fails VolumeError.no_space { not (old self).has_room_for_any_bytes(request) }

  // A refusal changes nothing, and no list writes over what a file had.
  claim if fails VolumeError or could_not_read_header() {
    Device.write never called and identical(self, old self)
  }

  claim before Device.write(block, bytes) { (old @store).spares_files(block, bytes.size) }

  // Whole blocks change places, and both files get new stamps. The edges' bytes are only tested.
  claim if succeeds { not @needs_mount and @has_exchanged_list(request, old self) }
  claim if succeeds { @is_current(result) and result.file == request.target.file }
  claim if succeeds and request.has_bytes() {
    @has_restamped(request.target.file, old self) and @has_restamped(request.source, old self)
  }

  // Nothing is left for `advance` to do, and no block is held.
  claim if succeeds { @store.is_finished() }

  stamp = @begin_exchange_list(request)
  @change((edit store) => store.finish_exchange())
  stamp
}

// Does what `exchange_list` does, as far as anyone can see, but returns as soon as it has happened.
// The rest is done by `advance`, or by the next write, cut, removal, exchange or mount.
pub fn Volume.begin_exchange_list(edit self, request: ExchangeList) -> Stamp
    fails DeviceError | VolumeError uses Device {
  claim if succeeds { (old self).allows_list(request) }
  claim if fails VolumeError.changed { not (old self).is_current(request.target) }
  claim if fails DeviceError { (old self).allows_list(request) or could_not_read_header() }
  claim if could_not_read_header() { fails DeviceError }

  claim if fails VolumeError(reason) and has_found_header() { (old self).explains(reason, request) }

  claim if (old self).allows_list(request) {
    succeeds or fails DeviceError or fails VolumeError.superseded or fails VolumeError.no_space
  }

  claim if fails VolumeError.superseded { is_shut_out() }
  claim if fails VolumeError.no_space { not (old self).has_room_for_any_bytes(request) }

  claim if fails VolumeError or could_not_read_header() {
    Device.write never called and identical(self, old self)
  }

  claim before Device.write(block, bytes) { (old @store).spares_files(block, bytes.size) }

  claim if succeeds { not @needs_mount and @has_exchanged_list(request, old self) }
  claim if succeeds { @is_current(result) and result.file == request.target.file }
  claim if succeeds and request.has_bytes() {
    @has_restamped(request.target.file, old self) and @has_restamped(request.source, old self)
  }

  claim if succeeds and not request.has_bytes() {
    result == request.target and Device.write never called
  }

  claim if succeeds { is_all_flushed() and has_found_header() }

  header_home = @check_newest()
  @check_files(request.target, request.source).check(request.ranges)

  // One range fits in a transaction, so it needs no staging area.
  if request.as_one_range() is some(only) {
    proof one_range_is_the_list(self, request, only)
    return @begin_one_range(only, header_home)
  }

  @begin_ranges(request, header_home)
}

fn Volume.begin_ranges(edit self, request: ExchangeList, header_home: HeaderHome) -> Stamp {
  proved require @allows_list(request), request.has_bytes()
  claim if fails VolumeError(reason) {
    reason is :no_space and not (old self).has_room_for_any_bytes(request)
  }

  claim if fails VolumeError { Device.write never called and identical(self, old self) }
  claim if fails {
    @needs_mount or (identical(self, old self) and Device.write never called)
  }

  claim before Device.write(block, bytes) { (old @store).spares_files(block, bytes.size) }
  claim if succeeds { is_all_flushed() }
  claim if succeeds { @has_exchanged_list(request, old self) }
  claim if succeeds { @has_begun(request.files(), result, old self) }

  files = request.files()
  plan = Plan(files, request.ranges, @store.layout.block_size)
  backlog = Backlog.of(plan.trades) else panic("ranges that share no byte trade different blocks")
  staged = @store.staged_blocks(plan)
  if staged.blocks_needed() > @store.free_blocks() { fail VolumeError.no_space }

  @store.rely_on(header_home)
  proof list_is_in_files(self, request)
  version = @change((edit store) => store.begin_list(files, staged, backlog))
  Stamp { ..request.target, version }
}

fn ExchangeList.files(self) -> [FileId; 2] { [@target.file, @source] }

// Returns an exchange that does the same, unless more than one range has bytes.
fn ExchangeList.as_one_range(self) -> Exchange? {
  claim if result is some(only) { @is_just(only) } else { @has_bytes() }

  ranges = @ranges.filter(range => range.size > 0)
  if ranges.size > 1 { return none }
  @of(ranges.first() else Range { target_at: 0, source_at: 0, size: 0 })
}

fn ExchangeList.of(self, range: Range) -> Exchange {
  Range { target_at, source_at, size } = range
  Exchange { target: @target, target_at, source: @source, source_at, size }
}

// Exchanging the same list twice puts every block and hole back, apart from the edges.
pub proof fn list_twice_restores(
  request: ExchangeList,
  before: Volume,
  between: Volume,
  after: Volume,
) {
  spec block_size = before.store.layout.block_size

  require before.allows_list(request), between.has_exchanged_list(request, before)
  require after.has_exchanged_list(request, between)

  claim every link: Link {
    is_edge(link.file, link.at, request.files(), request.ranges, block_size)
      or after.store.shows(link) == before.store.shows(link)
  } by {
    if request.ranges.first_where(range => touches(range, request.files(), link, block_size))
        is some(range) {
      whole_block_has_a_pair(request.of(range), link, block_size)
    }
  }
}

spec fn ExchangeList.has_bytes(self) -> Bool {
  any range in @ranges { range.size > 0 }
}

// What the ranges have to fit, or none unless the list names two files and has the target's stamp.
spec fn Volume.bounds(self, request: ExchangeList) -> Bounds? {
  if not @is_current(request.target) or request.source == request.target.file { return none }
  Bounds {
    target_size: (try @store.inodes.get(request.target.file)).size,
    source_size: (try @store.inodes.get(request.source)).size,
    block_size: @store.layout.block_size,
  }
}

spec fn Volume.allows_list(self, request: ExchangeList) -> Bool {
  not @needs_mount and @bounds(request) is some(bounds) and bounds.allow(request.ranges)
}

// There are enough free blocks for these ranges, whatever is in them.
spec fn Volume.has_room_for_any_bytes(self, request: ExchangeList) -> Bool {
  is_enough(@store.free_blocks(), request.files(), request.ranges, @store.layout.block_size)
}

// The stamp and the files come first, then the ranges, and then space.
spec fn Volume.explains(self, reason: VolumeError, request: ExchangeList) -> Bool {
  bounds = @bounds(request) else return reason is :no_such_file | :changed | :same_file
  if bounds.allow(request.ranges) {
    reason is :no_space
  } else {
    bounds.is_reason(reason, request.ranges)
  }
}

// As readers see it, each range's whole blocks and holes have changed places with its partner's,
// each block that has no byte of any range is where it was, and every file has the size that it
// had.
spec fn Volume.has_exchanged_list(self, request: ExchangeList, before: Volume) -> Bool {
  opaque
  block_size = before.store.layout.block_size
  @store.layout == before.store.layout
    and (every range in request.ranges {
      every here: Link {
        every there: Link {
          if pairs(range, request.files(), here, there, block_size) {
            @store.shows(here) == before.store.shows(there)
              and @store.shows(there) == before.store.shows(here)
          }
        }
      }
    })
    and (every link: Link {
      any_touches(request.ranges, request.files(), link, block_size)
        or @store.shows(link) == before.store.shows(link)
    })
    and every file: FileId {
      @store.inodes.get(file)?.size == before.store.inodes.get(file)?.size
    }
}
