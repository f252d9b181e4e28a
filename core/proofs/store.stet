// What holds partway through a change or a mount.
part of store

spec fn Store.is_free(self, block: Int, bytes: Int) -> Bool {
  every each in block..block + bytes.ceil_div(@layout.block_size) { @free.has(each) }
}

// Each data block is free, in a file, or in one of these lists that aren't in the map yet.
spec fn Store.is_holding(self, saved: [List<Extent>]) -> Bool {
  is_exclusive(@map.all())
    and (every extents in saved { is_exclusive(extents) })
    and every block: Int {
      @owners(block) + saved.count(extents => uses_block(extents, block))
        == Int(@layout.is_data_block(block))
    }
}

// These extents have just the blocks that have stopped being free, and have each of them once.
spec fn Store.has_allocated(self, extents: [Extent], before: FreeSpace) -> Bool {
  is_exclusive(extents) and every block: Int {
    Int(@free.has(block)) + Int(uses_block(extents, block)) == Int(before.has(block))
  }
}

spec fn are_orphans(
  orphans: Set<FileId>,
  extents: [Extent],
  staging: Span?,
  inodes: Inodes,
  layout: Layout,
) -> Bool {
  (every file in orphans { inodes.get(file) is none }) and every link: Link {
    if maps(extents, link) {
      is_in_a_file(link, inodes, layout)
        or is_in(link, staging)
        or (orphans.has(link.file) and link.at < most_blocks(layout))
    }
  }
}

spec fn most_blocks(layout: Layout) -> Int {
  claim result <= staging_start

  Size.largest().ceil_div(layout.block_size)
}

// The store has this staging area, and its files are as they were at that earlier time.
spec fn Store.is_staging(self, area: Span, before: Store) -> Bool {
  @is_sound() and @staging == area and @backlog.is_empty() and @has_changed_only([], before)
}

// What may be written over.
proof fn free_blocks_are_in_no_file(store: Store) {
  require store.has_every_block_once()
  claim every link: Link {
    if store.shows(link) {
      store.layout.is_data_block(link.block) and not store.free.has(link.block)
    }
  }
}
