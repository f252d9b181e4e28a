// The terms that claims about a store are stated in. None of this is compiled.
part of store

// Once an exchange is finished, it holds no block: all that isn't free is in a file.
pub proof fn nothing_is_held(store: Store) {
  require store.is_sound(), store.has_no_strays(), store.is_finished()
  claim store.free_blocks() == store.free.blocks
  claim every link: Link {
    if maps(store.map.all(), link) { store.is_in_a_file(link) }
  }
}

// This holds between changes, unless the device has failed in one.
pub spec fn Store.is_sound(self) -> Bool {
  @inodes.are_older_than(@next_version())
    and @unlogged_pages() == 0
    and @has_every_block_once()
    and @will_release_all_staged()
}

// Only an unfinished list keeps blocks in the staging area, and only in the part that it will
// release.
spec fn Store.will_release_all_staged(self) -> Bool {
  every link: Link {
    if @will_map(link) and is_staged(link) { is_in(link, @staging?.area) }
  }
}

// The trades have only blocks of these files, and of that staging area.
pub spec fn stays_within(backlog: Backlog, files: [FileId; 2], staging: Span?) -> Bool {
  every link: Link {
    if backlog.has(link) {
      if is_staged(link) { is_in(link, staging) } else { files.has(link.file) }
    }
  }
}

spec fn is_in(link: Link, span: Span?) -> Bool { span is some(area) and area.has(link) }

// The pages that the next transaction will have, apart from the root.
spec fn Store.unlogged_pages(self) -> Int { @map.changed_pages() + @inodes.changed_pages() }

// Each data block is either free or at one place in the map, and no other block is either.
pub spec fn Store.has_every_block_once(self) -> Bool {
  is_exclusive(@map.all())
    and every block: Int { @owners(block) == Int(@layout.is_data_block(block)) }
}

spec fn Store.owners(self, block: Int) -> Int {
  Int(@free.has(block)) + Int(uses_block(@map.all(), block))
}

// No block is kept by a file that's gone, or past the end of one.
pub spec fn Store.has_no_strays(self) -> Bool {
  every link: Link {
    if @shows(link) { @is_in_a_file(link) }
  }
}

pub spec fn Store.is_in_a_file(self, link: Link) -> Bool { is_in_a_file(link, @inodes, @layout) }

spec fn is_in_a_file(link: Link, inodes: Inodes, layout: Layout) -> Bool {
  claim if result { not is_staged(link) }

  inodes.get(link.file) is some(inode) and link.at < inode.size.ceil_div(layout.block_size)
}

// The patch fits in one transaction, and in a file of that size, which is no shorter than it was.
pub spec fn Store.can_write(self, patch: Patch, file_size: Size) -> Bool {
  patch.blocks() <= @layout.max_leaf_extents()
    and patch.span.end <= file_size.ceil_div(@layout.block_size)
    and @inodes.get(patch.span.file) is some(inode)
    and inode.size <= file_size
}

// Whether readers find that block of the file at that block of the device.
pub spec fn Store.shows(self, link: Link) -> Bool { not is_staged(link) and @will_map(link) }

// Whether the map will have the link when every trade is done.
pub spec fn Store.will_map(self, link: Link) -> Bool { maps(@map.all(), @backlog.origin(link)) }

// The blocks that are still to be traded, or released from the staging area.
pub spec fn Store.blocks_to_finish(self) -> Int {
  @backlog.blocks() + if @staging?.area is some(area) { area.end - area.start } else { 0 }
}

// The version that the next change will give its files.
pub spec fn Store.next_version(self) -> Int { @journal.sequence }

// Since that earlier time, each of these files has been removed or given a new version, and no
// other file has changed.
pub spec fn Store.has_changed_only(self, files: [FileId], before: Store) -> Bool {
  @layout == before.layout
    and @volume_id() == before.volume_id()
    and @next_version() >= before.next_version()
    and (every link: Link { files.has(link.file) or @shows(link) == before.shows(link) })
    and every file: FileId {
      if files.has(file) {
        @inodes.get(file) is not some(inode) or inode.version >= before.next_version()
      } else {
        @inodes.get(file) == before.inodes.get(file)
      }
    }
}

// The file has this size. Its whole blocks and holes before that are as they were at that earlier
// time, it has gained no block, and each one that it had wholly past that size is free.
pub spec fn Store.has_truncated(self, file: FileId, size: Size, before: Store) -> Bool {
  block_size = before.layout.block_size
  @inodes.get(file)?.size == size and every link: Link {
    if link.file != file {
      true
    } else if (link.at + 1) * block_size <= size {
      @shows(link) == before.shows(link)
    } else if link.at * block_size < size {
      before.shows(link) or not @shows(link)
    } else {
      not @shows(link) and (@free.has(link.block) or not before.shows(link))
    }
  }
}

// A write of this many bytes, from that block on, is of the file's block that has bytes on both
// sides of this offset.
pub spec fn Store.is_split_block(self, file: FileId, at: Size, block: Int, bytes: Int) -> Bool {
  at % @layout.block_size != 0
    and bytes == @layout.block_size
    and @shows(Link { file, at: at / @layout.block_size, block })
}

// A write of this many bytes, from that block on, touches no block that's in a file.
pub spec fn Store.spares_files(self, block: Int, bytes: Int) -> Bool {
  claim if @has_every_block_once() and @layout.is_metadata(block, bytes) { result } by {
    links_use_blocks(@map.all())
  }

  every link: Link {
    if @shows(link) {
      not block <= link.block < block + bytes.ceil_div(@layout.block_size)
    }
  }
}

// Every write so far has been followed by a flush.
pub spec fn is_all_flushed() -> Bool {
  after Device.write(_, _) returned _ { Device.flush returned _ }
}
