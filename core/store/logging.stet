// Turns the changes that have been made in memory into the journal's transactions.
part of store

// Gives the file a new version, as part of the next transaction.
fn Store.mark_changed(edit self, file: FileId, size: Size) {
  claim @unlogged_pages() <= (old self).unlogged_pages() + pages_per_inode
  claim @inodes.get(file) is some(inode) and inode.size == size and inode.version == @next_version()
  claim every other: FileId {
    other == file or @inodes.get(other) == (old @inodes).get(other)
  }

  claim if (old @inodes).are_no_newer_than(@next_version()) {
    @inodes.are_no_newer_than(@next_version())
  }

  @inodes.set(file, Inode { size, version: @journal.sequence })
}

// Logs every change since the last call as one transaction, which a power cut may still lose.
fn Store.log(edit self, truncated: FileId? = none) {
  proved require @unlogged_pages() <= max_changed_pages
  claim before Device.write(block, bytes) { (old @layout).is_metadata(block, bytes.size) }
  claim @unlogged_pages() == 0 and @map.all() == (old @map).all()
  claim if succeeds { @next_version() == (old self).next_version() + 1 }
  claim every file: FileId { @inodes.get(file) == (old @inodes).get(file) }

  pages = @take_changes(truncated)
  @journal.append(pages)
}

fn Store.commit(edit self) {
  proved require @unlogged_pages() <= max_changed_pages
  claim before Device.write(block, bytes) { (old @layout).is_metadata(block, bytes.size) }
  claim if succeeds { is_all_flushed() }

  @log()
  @journal.flush()
}

// Returns the next transaction's pages. `truncated` is a file that it leaves with blocks past its
// end.
fn Store.take_changes(edit self, truncated: FileId?) -> List<Page> {
  claim are_pages_of(result, @layout) and result.size <= (old self).unlogged_pages() + root_pages

  var pages = @map.take_changes() + @inodes.take_changes()
  root = Root {
    leaf_count: @map.leaf_count(),
    trade: @backlog.trades.last(),
    waiting: max(@backlog.trades.size - 1, 0),
    staging: @staging?.area,
    truncated,
  }

  if root != @logged_root { pages.push(root.encode(@layout)) }
  @logged_root = root
  pages
}
