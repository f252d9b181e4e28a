// The data blocks that no file owns. This is never saved, since mounting works it out from the
// block maps, so a crash can't leak a block.
import sorted { SortedMap }
import ./error { VolumeError }
import ./extent { Extent }

// Blocks block..block + count of the device.
pub data Run { block: Size, count: Size }

// Each free run's start, by its end. No two runs touch.
pub type FreeSpace {
  starts: SortedMap<Size, Size> = SortedMap.new(),
  pub readonly blocks: Size = 0,
}
  claim @starts.is_valid() and every entry in @starts.entries() { entry.value < entry.key }

// Returns what the extents leave of first..end. It fails if they overlap or lie outside that.
pub fn FreeSpace.around(take used: List<Extent>, first: Size, end: Size) -> FreeSpace {
  used.sort_by_int(extent => extent.block)
  var free = FreeSpace {}, next = first
  for extent in used {
    if extent.block < next or extent.block + extent.count > end {
      fail VolumeError.damaged("the block map")
    }

    free.release(Run { block: next, count: extent.block - next })
    next = extent.block + extent.count
  }

  free.release(Run { block: next, count: end - next })
  free
}

// Takes up to `most` blocks from the lowest free run.
pub fn FreeSpace.allocate(edit self, most: Size) -> Run {
  require most > 0
  claim 0 < result.count <= most

  lowest = @starts.pop_first() else panic("the caller has checked that there's room")
  count = min(most, lowest.key - lowest.value)
  if lowest.value + count < lowest.key { _ = @starts.put(lowest.key, lowest.value + count) }
  @blocks -= count
  Run { block: lowest.value, count }
}

pub fn FreeSpace.release(edit self, run: Run) {
  if run.count == 0 { return }
  start = @starts.remove(run.block) else run.block
  var end: Size = run.block + run.count
  if @starts.iter().greater_than(end).first() is some(next) and next.value == end { end = next.key }
  _ = @starts.put(end, start)
  @blocks += run.count
}
