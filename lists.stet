// Exchanges a list of ranges, all at once.
part of rangeswap

// The ranges may come in any order, and may touch or share a block, but no byte of either file may
// be in two of them. The files are named as they are in an Exchange.
pub data ExchangeList { target: Stamp, source: FileId, ranges: List<Range> }

// Gives each range its partner's bytes, all at once, and returns the target's new stamp. The same
// list with that stamp undoes it. A failure means what it does for `exchange`.
pub fn Volume.exchange_list(edit self, request: ExchangeList) -> Stamp
    fails DeviceError | VolumeError uses Device {
  claim if succeeds { @has_accepted(request, result, old self) }
  claim if fails VolumeError(reason) { @has_refused(request, reason, old self) }
  claim if fails DeviceError { @has_failed(request, old self) }
  claim before Device.write(block, bytes) { (old @store).spares_files(block, bytes.size) }

  // It may need more room than one range does, its refusals come in order, and it leaves nothing
  // for `advance` to do.
  claim if fails VolumeError.no_space { not (old self).has_room_for_any_bytes(request) }
  claim if fails VolumeError(reason) and has_found_header() { (old self).explains(reason, request) }
  claim if succeeds { @store.is_finished() }

  stamp = @begin_exchange_list(request)
  @change((edit store) => store.finish_exchange())
  stamp
}

// Does what `exchange_list` does, as far as anyone can see, but returns as soon as it has happened.
// The rest is done by `advance`, or by the next write, cut, removal, exchange or mount.
pub fn Volume.begin_exchange_list(edit self, request: ExchangeList) -> Stamp
    fails DeviceError | VolumeError uses Device {
  claim if succeeds { @has_accepted(request, result, old self) }
  claim if fails VolumeError(reason) { @has_refused(request, reason, old self) }
  claim if fails DeviceError { @has_failed(request, old self) }
  claim before Device.write(block, bytes) { (old @store).spares_files(block, bytes.size) }

  // It may need more room than one range does, and its refusals come in order.
  claim if fails VolumeError.no_space { not (old self).has_room_for_any_bytes(request) }
  claim if fails VolumeError(reason) and has_found_header() { (old self).explains(reason, request) }
  claim if succeeds { is_all_flushed() and has_found_header() }
  claim if succeeds and not request.has_bytes() {
    result == request.target and Device.write never called
  }

  header_home = @check_newest()
  @check_files(request.target, request.source).check(request.ranges)

  // One range fits in a transaction, so it needs no staging area.
  if request.as_one_range() is some(only) {
    proof one_range_is_the_list(self, request, only)
    return @begin_one_range(only, header_home)
  }

  @begin_ranges(request, header_home)
}

fn Volume.begin_ranges(edit self, request: ExchangeList, header_home: HeaderHome) -> Stamp {
  proved require @allows(request), request.has_bytes()
  claim if fails VolumeError(reason) {
    reason is :no_space and not (old self).has_room_for_any_bytes(request)
  }

  claim if fails VolumeError { @has_done_nothing(old self) }
  claim if fails { @needs_mount or @has_done_nothing(old self) }

  claim before Device.write(block, bytes) { (old @store).spares_files(block, bytes.size) }
  claim if succeeds { is_all_flushed() }
  claim if succeeds { @has_exchanged(request, old self) }
  claim if succeeds { @has_begun(request.files(), result, old self) }

  files = request.files()
  plan = Plan(files, request.ranges, @store.layout.block_size)
  backlog = Backlog.of(plan.trades) else panic("ranges that share no byte trade different blocks")
  staged = @store.staged_blocks(plan)
  if staged.blocks_needed() > @store.free_blocks() { fail VolumeError.no_space }

  @store.rely_on(header_home)
  proof ranges_are_in_files(self, request)
  version = @change((edit store) => store.begin_list(files, staged, backlog))

  // Each range's whole blocks have changed places, and only edges have changed besides.
  prove every range in request.ranges { @has_traded(range, files, old self) }
  prove every link: Link {
    any_touches(request.ranges, files, link, @store.layout.block_size)
      or @store.shows(link) == (old @store).shows(link)
  }

  Stamp { ..request.target, version }
}

fn ExchangeList.files(self) -> [FileId; 2] { [@target.file, @source] }

// Returns an exchange that does the same, unless more than one range has bytes.
fn ExchangeList.as_one_range(self) -> Exchange? {
  claim if result is some(only) { @is_just(only) } else { @has_bytes() }

  ranges = @ranges.filter(range => range.size > 0)
  if ranges.size > 1 { return none }
  @of(ranges.first() else Range { target_at: 0, source_at: 0, size: 0 })
}

fn ExchangeList.of(self, range: Range) -> Exchange {
  Range { target_at, source_at, size } = range
  Exchange { target: @target, target_at, source: @source, source_at, size }
}
