// The data blocks that no file owns. This is never saved, since mounting works it out from the
// block maps, so a crash can't leak a block.
import sorted { SortedMap }
import ./error { VolumeError }
import ./extent { Extent }
import ./ownership { is_exclusive, new_blocks_stay_exclusive, uses_block }

// Blocks block..block + count of the device.
pub data Run { block: Size, count: Size }

pub spec fn Run.has(self, block: Int) -> Bool { @block <= block < @block + @count }

// Each free run's start, by its end.
pub type FreeSpace {
  starts: SortedMap<Size, Size> = SortedMap.new(),
  pub readonly blocks: Size = 0,
}
  claim @starts.is_valid() and every entry in @starts.entries() { entry.value < entry.key }
  // No two runs touch.
  claim every one in @starts.entries() {
    every other in @starts.entries() { one.key >= other.key or one.key < other.value }
  }
  claim @blocks == @starts.entries().sum(entry => entry.key - entry.value)

pub spec fn FreeSpace.has(self, block: Int) -> Bool { covers(@starts, block) }

spec fn covers(starts: SortedMap<Size, Size>, block: Int) -> Bool {
  any entry in starts.entries() { entry.value <= block < entry.key }
}

// Runs that are in order and apart have no more blocks than there are below the last one's end.
proof fn runs_fit_below(runs: [sorted.Entry<Size, Size>]) {
  require sorted.is_ascending(runs), every run in runs { run.value < run.key }
  require every one in runs {
    every other in runs { one.key >= other.key or one.key < other.value }
  }

  claim runs.sum(run => run.key - run.value) <= (runs.last()?.key else 0)

  if runs.size > 0 { runs_fit_below(runs[..runs.size - 1]) }
}

// Returns what the extents leave of first..end. It fails if they overlap or lie outside that.
pub fn FreeSpace.around(take used: List<Extent>, first: Size, end: Size) -> FreeSpace {
  claim if succeeds { is_exclusive(old used) }
  claim every block: Int {
    if succeeds {
      Int(result.has(block)) + Int(uses_block(old used, block)) == Int(first <= block < end)
    }
  }

  used.sort_by_int(extent => extent.block)
  var free = FreeSpace {}, next = first
  for done, extent in used {
    invariant is_exclusive(used[..done]) and next >= first
    invariant every block: Int {
      Int(free.has(block)) + Int(uses_block(used[..done], block)) == Int(first <= block < next)
    }

    if extent.block < next or extent.block + extent.count > end {
      fail VolumeError.damaged("the block map")
    }

    proof new_blocks_stay_exclusive(used[..done], extent)
    free.release(Run { block: next, count: extent.block - next })
    next = extent.block + extent.count
  }

  free.release(Run { block: next, count: end - next })
  free
}

// Takes up to `most` blocks from the lowest free run.
pub fn FreeSpace.allocate(edit self, most: Size) -> Run {
  require most > 0
  claim 0 < result.count <= min(most, Size.largest() - result.block)
    and @blocks == old @blocks - result.count
  claim every block: Int {
    Int(@has(block)) + Int(result.has(block)) == Int((old self).has(block))
  }

  lowest = @starts.pop_first() else panic("the caller has checked that there's room")
  count = min(most, lowest.key - lowest.value)
  if lowest.value + count < lowest.key { _ = @starts.put(lowest.key, lowest.value + count) }
  @blocks -= count
  Run { block: lowest.value, count }
}

pub fn FreeSpace.release(edit self, run: Run) {
  proved require run.block + run.count <= Size.largest()
  proved require every block in run.block..run.block + run.count { not @has(block) }
  claim @blocks == old @blocks + run.count
  claim every block: Int { @has(block) == ((old self).has(block) or run.has(block)) }

  if run.count == 0 { return }
  prove every entry in @starts.entries() {
    entry.key <= run.block or entry.value >= run.block + run.count
  } by {
    prove @has(max(entry.value, run.block)) or entry.key <= run.block
  }

  start = @starts.remove(run.block) else run.block
  var end: Size = run.block + run.count
  prove every entry in @starts.entries() { entry.key < start or entry.value >= end }

  if @starts.iter().greater_than(end).first() is some(next) and next.value == end { end = next.key }
  prove every entry in @starts.entries() {
    entry.key < start
      or entry.value > end
      or (entry.key == end and entry.value == run.block + run.count)
  }

  _ = @starts.put(end, start)

  proof runs_fit_below(@starts.entries())
  @blocks += run.count
}
