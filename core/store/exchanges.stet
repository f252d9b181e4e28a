// Commits an exchange, and then finishes it a transaction at a time.
part of store

// Commits an exchange, with one transaction that has its edges, both files' new versions, and the
// trade that's still to be done. Until that's saved, nothing has happened, and after it, the rest
// needs no free block. It returns the files' new version.
pub fn Store.begin_exchange(edit self, files: [FileId; 2], edges: [Patch], trade: Trade?) -> Int {
  proved require edges.size <= max_edge_patches,
    every edge in edges {
      edge.blocks() <= max_edge_patch_blocks and files.has(edge.span.file)
    }

  proved require trade is not some(whole)
    or (whole.first.file == files[0] and whole.second.file == files[1])
  proved require every link: Link {
    if is_staged(link) {
      not is_patched(edges, link) and not (trade is some(whole) and whole.has(link))
    }
  }

  proved require @is_sound()
  claim before Device.write(block, bytes) { (old self).spares_files(block, bytes.size) }
  claim if succeeds { @is_sound() and @has_changed_only(files, old self) }
  claim if succeeds {
    @inodes.get(files[0]) is some(inode) and inode.version == result
  }

  claim every file: FileId {
    if succeeds { @inodes.get(file)?.size == (old @inodes).get(file)?.size }
  }

  claim every link: Link {
    if succeeds and not is_patched(edges, origin(trade, link)) {
      @shows(link) == (old self).shows(origin(trade, link))
    }
  }

  claim if succeeds { is_all_flushed() }

  @finish_exchange()
  proof free_blocks_are_in_no_file(self)
  @apply(edges)

  // Every edge is short, which leaves room for the two inodes.
  prove @unlogged_pages() <= max_edge_patches * short_replace_pages
  @commit_exchange(files, Backlog(trade))
}

fn Store.commit_exchange(edit self, files: [FileId; 2], take backlog: Backlog) -> Int {
  proved require @unlogged_pages() + 2 * pages_per_inode <= max_changed_pages, @backlog.is_empty()
  proved require @inodes.are_older_than(@next_version()), @has_every_block_once()
  proved require @will_release_all_staged(), stays_within(backlog, files, @staging?.area)
  claim before Device.write(block, bytes) { (old @layout).is_metadata(block, bytes.size) }
  claim if succeeds { @is_sound() and @has_changed_only(files, old self) }
  claim if succeeds {
    @inodes.get(files[0]) is some(inode) and inode.version == result
  }

  claim every file: FileId {
    if succeeds { @inodes.get(file)?.size == (old @inodes).get(file)?.size }
  }

  claim every link: Link {
    if succeeds {
      @will_map(link) == (old self).will_map((old backlog).origin(link))
    }
  }

  claim if succeeds { is_all_flushed() and Device.flush returned _ }

  for file in files {
    @mark_changed(file, @inodes.get(file)?.size else panic("the caller has found both files"))
  }

  // This leaves room for the root.
  prove @unlogged_pages() <= max_changed_pages
  version = @journal.sequence
  @backlog = backlog
  @commit()
  version
}

// Whether the last exchange has nothing left to do.
pub fn Store.is_finished(self) -> Bool { @backlog.is_empty() and @staging is none }

// Does one transaction of the exchange, if any is left.
pub fn Store.advance_exchange(edit self) {
  proved require @is_sound()
  claim before Device.write(block, bytes) { (old @layout).is_metadata(block, bytes.size) }
  claim if succeeds { @is_sound() and @has_changed_only([], old self) }
  claim if succeeds {
    @blocks_to_finish() <= max((old self).blocks_to_finish() - 1, 0)
  }

  claim if succeeds { is_all_flushed() }

  if @is_finished() { return }
  @log_next_step()
  @journal.flush()
}

// Any other change to the map has to call this first, since until then the map isn't what readers
// see.
pub fn Store.finish_exchange(edit self) {
  proved require @is_sound()
  claim before Device.write(block, bytes) { (old @layout).is_metadata(block, bytes.size) }
  claim if old @staging is none { identical(@free, old @free) }
  claim terminates
  claim if succeeds { @is_finished() }
  claim if succeeds { @is_sound() and @has_changed_only([], old self) }
  claim if succeeds { is_all_flushed() }

  if @is_finished() { return }
  while not @is_finished() {
    decreases @blocks_to_finish()

    @log_next_step()
  }

  @journal.flush()
}

// A mount could do the step again, but the caller still has to flush it. If a power cut took it
// while this store carried on, no mount would find the transactions after it. It may also have
// released blocks that the root before it needs.
fn Store.log_next_step(edit self) {
  proved require @is_sound()
  claim if old @staging is none { @staging is none and identical(@free, old @free) }
  claim before Device.write(block, bytes) { (old @layout).is_metadata(block, bytes.size) }
  claim if succeeds { @is_sound() and @has_changed_only([], old self) }
  claim if succeeds {
    @blocks_to_finish() <= max((old self).blocks_to_finish() - 1, 0)
  }

  if not @backlog.is_empty() {
    @backlog.advance(edit @map, room: @journal.pages_that_fit() - root_pages)
    @log()
  } else if @staging is some(staging) {
    @release_staged(staging)
  }
}
