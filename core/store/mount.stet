// Loads a volume, checks it for damage, and finishes what a crash interrupted.
part of store

pub fn Store.mount() -> Store {
  claim if succeeds { result.is_sound() and result.has_no_strays() }
  claim if succeeds { result.is_finished() }
  claim if succeeds { is_all_flushed() }

  journal = Journal.recover()
  layout = journal.layout()
  root = Root.load(layout)
  inodes = Inodes.load(layout)
  map = BlockMap.load(layout, root.leaf_count)
  if not inodes.are_older_than(journal.sequence) { fail VolumeError.damaged("the inodes") }
  extents = map.all_extents()
  if root.staging is some(area) and not is_staging_area(area) {
    fail VolumeError.damaged("the root page")
  }

  untrimmed = find_untrimmed(extents, root, inodes, layout)
  free = FreeSpace.around(extents, layout.first_data_block(), layout.blocks)
  backlog = load_backlog(root, map, inodes, layout)
  staging = root.staging.map(area => Staging { area })

  var store = Store { layout, inodes, free, backlog, staging, map, journal, logged_root: root }
  store.finish_exchange()
  for file in untrimmed {
    invariant every link: Link {
      if store.shows(link) {
        store.is_in_a_file(link) or (_rest.has(link.file) and link.at < most_blocks(layout))
      }
    }

    store.release_blocks(file, blocks_in(file, store.inodes, layout))
  }

  store
}

fn load_backlog(root: Root, map: BlockMap, inodes: Inodes, layout: Layout) -> Backlog {
  proved require map.is_valid()
  claim every link: Link {
    if succeeds and result.has(link) {
      is_in_a_file(link, inodes, layout) or is_in(link, root.staging)
    }
  }

  var trades = List<Trade>()
  if root.waiting > 0 {
    area = root.staging else fail VolumeError.damaged("the root page")
    trades = load_trades(map, area, root.waiting)
  }

  if root.trade is some(trade) { trades.push(trade) }
  if not trades.all(trade => is_possible(trade, root.staging, inodes, layout)) {
    fail VolumeError.damaged("the root page")
  }

  Backlog.of(trades) else fail VolumeError.damaged("the root page")
}

// Whether it trades whole blocks of files that exist, or one's edge for a block in the staging
// area.
fn is_possible(trade: Trade, staging: Span?, inodes: Inodes, layout: Layout) -> Bool {
  claim every link: Link {
    if result and trade.has(link) { is_in_a_file(link, inodes, layout) or is_in(link, staging) }
  }

  first = inodes.get(trade.first.file) else return false
  if staging is some(area) and area.contains(trade.second) {
    return trade.first.end <= first.size.ceil_div(layout.block_size)
  }

  second = inodes.get(trade.second.file) else return false
  trade.first.end <= first.size / layout.block_size
    and trade.second.end <= second.size / layout.block_size
}

// Returns the files that still have blocks to release, as they do when a crash interrupts a removal
// or a cut. It fails if any other file has an extent past its end, and not in the staging area.
fn find_untrimmed(extents: [Extent], root: Root, inodes: Inodes, layout: Layout) -> Set<FileId> {
  claim if succeeds {
    has_all_untrimmed(result, extents, root.staging, inodes, layout)
  }

  var untrimmed = Set<FileId>()
  for extent in extents {
    if root.staging is some(area) and extent.is_inside(area) { continue }

    // The longest file ends where the staging area begins, so one extent can have blocks of both.
    var end = extent.end()
    if root.staging is some(area) and area.file == extent.file and area.start < end <= area.end {
      end = area.start
    }

    if end <= blocks_in(extent.file, inodes, layout) { continue }
    is_expected = inodes.get(extent.file) is none or extent.file == root.truncated
    if not is_expected or end > most_blocks(layout) { fail VolumeError.damaged("the block map") }

    untrimmed.add(extent.file)
  }

  untrimmed
}

// This counts holes, and a last block that's only partly used. A file that doesn't exist has none.
fn blocks_in(file: FileId, inodes: Inodes, layout: Layout) -> Size {
  (inodes.get(file)?.size else 0).ceil_div(layout.block_size)
}
