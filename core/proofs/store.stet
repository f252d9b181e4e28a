// What holds partway through a change or a mount.
part of store

spec fn Store.is_free(self, block: Int, bytes: Int) -> Bool {
  every each in block..block + bytes.ceil_div(@layout.block_size) { @free.has(each) }
}

// Each data block is free, in a file, or in one of these lists that aren't in the map yet.
spec fn Store.is_holding(self, saved: [List<Extent>]) -> Bool {
  is_exclusive(@map.all())
    and (every extents in saved { is_exclusive(extents) })
    and every block: Int {
      @owners(block) + saved.count(extents => uses_block(extents, block))
        == Int(@layout.is_data_block(block))
    }
}

// These extents have just the blocks that have stopped being free, and have each of them once.
spec fn Store.has_allocated(self, extents: [Extent], before: FreeSpace) -> Bool {
  is_exclusive(extents) and every block: Int {
    Int(@free.has(block)) + Int(uses_block(extents, block)) == Int(before.has(block))
  }
}

spec fn has_all_untrimmed(
  untrimmed: Set<FileId>,
  extents: [Extent],
  staging: Span?,
  inodes: Inodes,
  layout: Layout,
) -> Bool {
  every link: Link {
    if maps(extents, link) {
      is_in_a_file(link, inodes, layout)
        or is_in(link, staging)
        or (untrimmed.has(link.file) and link.at < most_blocks(layout))
    }
  }
}

// It's the same volume as at that earlier time, and no file has a new size or version.
spec fn Store.has_same_inodes(self, before: Store) -> Bool {
  @layout == before.layout
    and @volume_id() == before.volume_id()
    and @next_version() >= before.next_version()
    and every file: FileId { @inodes.get(file) == before.inodes.get(file) }
}

// The store has this staging area, and its files are as they were at that earlier time.
spec fn Store.is_staging(self, area: Span, before: Store) -> Bool {
  @is_sound() and @staging?.area == area and @backlog.is_empty() and @has_changed_only([], before)
}

// What may be written over.
proof fn free_blocks_are_in_no_file(store: Store) {
  require store.has_every_block_once()
  claim every link: Link {
    if store.shows(link) {
      store.layout.is_data_block(link.block) and not store.free.has(link.block)
    }
  }
}
