// Exchanges a list of ranges, all at once.
part of rangeswap

// The ranges may come in any order, and may touch or share a block, but no byte of either file may
// be in two of them. The files are named as they are in an Exchange.
pub data ExchangeList { target: Stamp, source: FileId, ranges: List<Range> }

// Gives each range its partner's bytes, all at once, and returns the target's new stamp. The same
// list with that stamp undoes it. A failure means what it does for `exchange`.
pub fn Volume.exchange_list(edit self, request: ExchangeList) -> Stamp
    fails DeviceError | VolumeError uses Device {
  stamp = @begin_exchange_list(request)
  @change((edit store) => store.finish_exchange())
  stamp
}

// Does what `exchange_list` does, as far as anyone can see, but returns as soon as it has happened.
// The rest is done by `advance`, or by the next write, removal, exchange or mount.
pub fn Volume.begin_exchange_list(edit self, request: ExchangeList) -> Stamp
    fails DeviceError | VolumeError uses Device {
  header_home = @check_newest()
  @check_files(request.target, request.source).check(request.ranges)

  ranges = request.ranges.filter(range => range.size > 0)
  if ranges.size > 1 { return @begin_ranges(request, ranges, header_home) }

  // One range fits in a transaction, so it needs no staging area.
  only = ranges.first() else Range { target_at: 0, source_at: 0, size: 0 }
  @begin_one_range(request.of(only), header_home)
}

// `ranges` is those of the request's that have bytes.
fn Volume.begin_ranges(
  edit self,
  request: ExchangeList,
  take ranges: List<Range>,
  header_home: HeaderHome,
) -> Stamp {
  files = request.files()
  plan = Plan(files, ranges, @store.layout.block_size)
  backlog = Backlog.of(plan.trades) else panic("ranges that share no byte trade different blocks")
  staged = @store.staged_blocks(plan)
  if staged.blocks_needed() > @store.free_blocks() { fail VolumeError.no_space }

  @store.rely_on(header_home)
  version = @change((edit store) => store.begin_list(files, staged, backlog))
  Stamp { ..request.target, version }
}

fn ExchangeList.files(self) -> [FileId; 2] { [@target.file, @source] }

// Returns the exchange of just one range.
fn ExchangeList.of(self, range: Range) -> Exchange {
  Range { target_at, source_at, size } = range
  Exchange { target: @target, target_at, source: @source, source_at, size }
}
