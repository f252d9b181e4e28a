// Exchanges one range, or a list of ranges all at once. The four calls begin with the same four
// claims, whose terms are in promises.stet. Each then claims what sets it apart.
part of rangeswap

// Two ranges of `size` bytes. The target is named by the stamp that it had when the correction was
// prepared, and the source is the scratch file that holds the correction.
pub data Exchange { target: Stamp, target_at: Size, source: FileId, source_at: Size, size: Size }

// The ranges may come in any order, and may touch or share a block, but no byte of either file may
// be in two of them. The files are named as they are in an Exchange.
pub data ExchangeList { target: Stamp, source: FileId, ranges: List<Range> }

// Gives each range the other's bytes, all at once, and returns the target's new stamp. The same
// exchange with that stamp undoes it.
//
// A VolumeError means that it was refused, and nothing has changed. After a DeviceError, it has
// either happened or not. Mount the volume and try it again, and if it had happened, it's refused
// as :changed.
pub fn Volume.exchange(edit self, request: Exchange) -> Stamp fails DeviceError | VolumeError
    uses Device {
  claim if succeeds { @has_accepted(request.as_list(), result, old self) }
  claim if fails VolumeError(reason) { @has_refused(request.as_list(), reason, old self) }
  claim if fails DeviceError { @has_failed(request.as_list(), old self) }
  claim before Device.write(block, bytes) { (old @store).spares_files(block, bytes.size) }

  // It needs room only for its edges, and leaves nothing for `advance` to do.
  claim if fails VolumeError.no_space { not (old self).has_room_for_any_edges(request) }
  claim if succeeds { @store.is_finished() }

  stamp = @begin_exchange(request)
  @change((edit store) => store.finish_exchange())
  stamp
}

// Does what `exchange` does, as far as anyone can see, but returns after the first transaction.
// Call `advance` to do the rest a little at a time, with reads in between. Otherwise it's done by
// the next write, cut, removal, exchange or mount.
pub fn Volume.begin_exchange(edit self, request: Exchange) -> Stamp fails DeviceError | VolumeError
    uses Device {
  claim if succeeds { @has_accepted(request.as_list(), result, old self) }
  claim if fails VolumeError(reason) { @has_refused(request.as_list(), reason, old self) }
  claim if fails DeviceError { @has_failed(request.as_list(), old self) }
  claim before Device.write(block, bytes) { (old @store).spares_files(block, bytes.size) }

  // It needs room only for its edges.
  claim if fails VolumeError.no_space { not (old self).has_room_for_any_edges(request) }
  claim if succeeds { is_all_flushed() and has_found_header() }

  header_home = @check_newest()
  @begin_one_range(request, header_home)
}

// Gives each range its partner's bytes, all at once, and returns the target's new stamp. The same
// list with that stamp undoes it. A failure means what it does for `exchange`.
pub fn Volume.exchange_list(edit self, request: ExchangeList) -> Stamp
    fails DeviceError | VolumeError uses Device {
  claim if succeeds { @has_accepted(request, result, old self) }
  claim if fails VolumeError(reason) { @has_refused(request, reason, old self) }
  claim if fails DeviceError { @has_failed(request, old self) }
  claim before Device.write(block, bytes) { (old @store).spares_files(block, bytes.size) }

  // It may need more room than one range does, its refusals come in order, and it leaves nothing
  // for `advance` to do.
  claim if fails VolumeError.no_space { not (old self).has_room_for_any_bytes(request) }
  claim if fails VolumeError(reason) and has_found_header() { (old self).explains(reason, request) }
  claim if succeeds { @store.is_finished() }

  stamp = @begin_exchange_list(request)
  @change((edit store) => store.finish_exchange())
  stamp
}

// Does what `exchange_list` does, as far as anyone can see, but returns as soon as it has happened.
// The rest is done by `advance`, or by the next write, cut, removal, exchange or mount.
pub fn Volume.begin_exchange_list(edit self, request: ExchangeList) -> Stamp
    fails DeviceError | VolumeError uses Device {
  claim if succeeds { @has_accepted(request, result, old self) }
  claim if fails VolumeError(reason) { @has_refused(request, reason, old self) }
  claim if fails DeviceError { @has_failed(request, old self) }
  claim before Device.write(block, bytes) { (old @store).spares_files(block, bytes.size) }

  // It may need more room than one range does, and its refusals come in order.
  claim if fails VolumeError.no_space { not (old self).has_room_for_any_bytes(request) }
  claim if fails VolumeError(reason) and has_found_header() { (old self).explains(reason, request) }
  claim if succeeds { is_all_flushed() and has_found_header() }
  claim if succeeds and not request.has_bytes() {
    result == request.target and Device.write never called
  }

  header_home = @check_newest()
  @check_files(request.target, request.source).check(request.ranges)

  // One range fits in a transaction, so it needs no staging area.
  if request.as_one_range() is some(only) {
    proof one_range_is_the_list(self, request, only)
    return @begin_one_range(only, header_home)
  }

  @begin_ranges(request, header_home)
}

// Does one more transaction of the exchange that has begun. Returns true if there's more to do.
pub fn Volume.advance(edit self) -> Bool fails DeviceError | VolumeError uses Device {
  // Only the device or a newer Volume can stop it, however small the journal or full the disk. The
  // exceptions take 2^63 transactions, and 2^48 leaves.
  claim never panics except [out_of_numbers, sorted.SortedMap.count_one_more]
  claim terminates
  claim old @needs_mount or succeeds or fails DeviceError or fails VolumeError.superseded
  claim if fails VolumeError.superseded { is_shut_out() }
  claim if succeeds {
    not @needs_mount and result == (@store.blocks_to_finish() > 0)
  }

  claim if succeeds {
    @store.blocks_to_finish() <= max((old @store).blocks_to_finish() - 1, 0)
  }

  // It reads only the header and copies no data, and readers can't tell that it has happened.
  claim Device.read.calls.size <= 1
  claim before Device.read(block, into) { (old self).is_header(block, into.size) }
  claim before Device.write(block, bytes) { (old @store).spares_files(block, bytes.size) }
  claim every file: FileId {
    if succeeds { @has_left_alone(file, old self) }
  }

  @prepare_to_change()
  @change((edit store) => store.advance_exchange())
  not @store.is_finished()
}

// Does the rest of `begin_exchange`, once the header has been found.
fn Volume.begin_one_range(edit self, request: Exchange, header_home: HeaderHome) -> Stamp {
  claim if succeeds or fails DeviceError { (old self).allows(request.as_list()) }
  claim if fails VolumeError.changed { not (old self).is_current(request.target) }
  claim if fails VolumeError(reason) and (old self).allows(request.as_list()) {
    reason is :no_space
  }

  claim if fails VolumeError.no_space { not (old self).has_room_for_any_edges(request) }

  claim if fails VolumeError { @has_done_nothing(old self) }
  claim if fails { @needs_mount or @has_done_nothing(old self) }

  claim before Device.write(block, bytes) { (old @store).spares_files(block, bytes.size) }
  claim if succeeds { is_all_flushed() }
  claim if succeeds { @has_exchanged(request.as_list(), old self) }
  claim if succeeds and request.size > 0 { @has_begun(request.files(), result, old self) }
  claim if succeeds and request.size == 0 {
    result == request.target
      and not @needs_mount
      and @store.has_changed_only([], old @store)
      and Device.write never called
  }

  (files, range) = (request.files(), request.range())
  @check_files(request.target, request.source).check_one(range)
  edges = @edge_patches(files, range)
  if not @store.has_room_for(edges) { fail VolumeError.no_space }

  // This waits until now, since a refusal changes nothing.
  @store.rely_on(header_home)
  if request.size == 0 { return request.target }

  trade = whole_blocks(range, files, @store.layout.block_size)
  proof ranges_are_in_files(self, request.as_list())
  version = @change((edit store) => store.begin_exchange(files, edges, trade))

  // The range's whole blocks have changed places, and only its edges have changed besides.
  prove @has_traded(range, files, old self)
  prove every link: Link {
    touches(range, files, link, @store.layout.block_size)
      or @store.shows(link) == (old @store).shows(link)
  }

  Stamp { ..request.target, version }
}

fn Volume.begin_ranges(edit self, request: ExchangeList, header_home: HeaderHome) -> Stamp {
  proved require @allows(request), request.has_bytes()
  claim if fails VolumeError(reason) {
    reason is :no_space and not (old self).has_room_for_any_bytes(request)
  }

  claim if fails VolumeError { @has_done_nothing(old self) }
  claim if fails { @needs_mount or @has_done_nothing(old self) }

  claim before Device.write(block, bytes) { (old @store).spares_files(block, bytes.size) }
  claim if succeeds { is_all_flushed() }
  claim if succeeds { @has_exchanged(request, old self) }
  claim if succeeds { @has_begun(request.files(), result, old self) }

  files = request.files()
  plan = Plan(files, request.ranges, @store.layout.block_size)
  backlog = Backlog.of(plan.trades) else panic("ranges that share no byte trade different blocks")
  staged = @store.staged_blocks(plan)
  if staged.blocks_needed() > @store.free_blocks() { fail VolumeError.no_space }

  @store.rely_on(header_home)
  proof ranges_are_in_files(self, request)
  proof backlog_has_the_pairs(backlog, files, request.ranges, @store.layout.block_size)
  version = @change((edit store) => store.begin_list(files, staged, backlog))

  // Each range's whole blocks have changed places, and only edges have changed besides.
  prove every range in request.ranges { @has_traded(range, files, old self) }
  prove every link: Link {
    any_touches(request.ranges, files, link, @store.layout.block_size)
      or @store.shows(link) == (old @store).shows(link)
  }

  Stamp { ..request.target, version }
}

// Fails unless the stamp is current, and the source is another file.
fn Volume.check_files(self, target: Stamp, source: FileId) -> Bounds fails VolumeError {
  target_size = @size(target.file)
  if @stamp(target.file) != target { fail :changed }
  source_size = @size(source)
  if source == target.file { fail :same_file }
  Bounds { target_size, source_size, block_size: @store.layout.block_size }
}

// Returns each file's partial blocks, with the other file's bytes copied in.
fn Volume.edge_patches(self, files: [FileId; 2], range: Range) -> List<Patch> {
  spec block_size = @store.layout.block_size

  claim if succeeds { result.sum(patch => patch.blocks()) <= 4 }
  claim if succeeds {
    result.size <= max_edge_patches and every patch in result {
      patch.blocks() <= max_edge_patch_blocks and files.has(patch.span.file)
    }
  }

  claim every link: Link {
    if succeeds and is_patched(result, link) {
      is_edge(link.file, link.at, files, [range], block_size)
    }
  }

  claim if succeeds and is_whole_blocks(range, block_size) { result.is_empty() }

  var patches = List<Patch>()
  for Range { target_at, source_at, size } in ragged_ends(range, @store.layout.block_size) {
    if size == 0 { continue }
    patches.push(@store.patch(files[0], target_at, @store.read(files[1], source_at, size)))
    patches.push(@store.patch(files[1], source_at, @store.read(files[0], target_at, size)))
  }

  patches
}

fn Exchange.files(self) -> [FileId; 2] { [@target.file, @source] }

fn Exchange.range(self) -> Range {
  Range { target_at: @target_at, source_at: @source_at, size: @size }
}

fn ExchangeList.files(self) -> [FileId; 2] { [@target.file, @source] }

// Returns an exchange that does the same, unless more than one range has bytes.
fn ExchangeList.as_one_range(self) -> Exchange? {
  claim if result is some(only) { @is_just(only) } else { @has_bytes() }

  ranges = @ranges.filter(range => range.size > 0)
  if ranges.size > 1 { return none }
  @of(ranges.first() else Range { target_at: 0, source_at: 0, size: 0 })
}

fn ExchangeList.of(self, range: Range) -> Exchange {
  Range { target_at, source_at, size } = range
  Exchange { target: @target, target_at, source: @source, source_at, size }
}
