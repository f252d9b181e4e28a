// Cuts files short and removes them, and releases their blocks a transaction at a time.
part of store

// The file is gone with the first transaction, however many it takes to release its blocks.
pub fn Store.remove(edit self, file: FileId) {
  proved require @is_sound(), @has_no_strays()
  claim before Device.write(block, bytes) { (old @layout).is_metadata(block, bytes.size) }
  claim if succeeds { @has_no_strays() }
  claim if succeeds { @is_sound() and @has_changed_only([file], old self) }
  claim if succeeds { is_all_flushed() }

  @finish_exchange()
  @inodes.set(file, none)
  @release_blocks(file, 0)
}

// Gives the file a smaller size. `kept` has the bytes that it keeps of the block where it now ends.
// The file is cut with the first transaction, however many it takes to release its blocks.
pub fn Store.truncate(edit self, file: FileId, size: Size, kept: [u8]) {
  proved require @is_sound(), @has_no_strays(), kept.size == size % @layout.block_size
  proved require @inodes.get(file) is some(inode) and size < inode.size
  claim if succeeds { @has_no_strays() }
  claim if succeeds { @is_sound() and @has_changed_only([file], old self) }
  claim if succeeds { @has_truncated(file, size, old self) }

  // The block that the cut is inside is given up just when it keeps nothing but zeros.
  claim every link: Link {
    if succeeds and link.file == file and link.at == size / @layout.block_size {
      @shows(link) == ((old self).shows(link) and kept.any(byte => byte != 0))
    }
  }

  claim before Device.write(block, bytes) {
    (old @layout).is_metadata(block, bytes.size)
      or ((old self).is_split_block(file, size, block, bytes.size) and bytes.starts_with(kept))
  }

  claim if succeeds { is_all_flushed() }

  @finish_exchange()
  @mark_changed(file, size)
  last = size / @layout.block_size

  // A block of zeros is always a hole.
  if kept.all(byte => byte == 0) { return @release_blocks(file, last) }
  @log_with_last_block(file, last, kept)
  @release_blocks(file, last + 1)
}

// Logs a cut's first transaction. Writes and exchanges rely on finding zeros past the end of a
// file, and there may be no free block, so this fills the rest of its last block with zeros where
// it is.
fn Store.log_with_last_block(edit self, file: FileId, start: Size, kept: [u8]) {
  proved require @unlogged_pages() <= pages_per_inode, kept.size < @layout.block_size
  claim @unlogged_pages() == 0 and @map.all() == (old @map).all()
  claim if succeeds {
    @has_same_inodes(old self) and @next_version() > (old self).next_version()
  }

  claim before Device.write(block, bytes) {
    (old @layout).is_metadata(block, bytes.size)
      or (maps((old @map).all(), Link { file, at: start, block })
        and bytes.size == (old @layout).block_size
        and bytes.starts_with(kept))
  }

  [extent] = @map.extents(Span { file, start, end: start + 1 }) else panic("a hole has only zeros")
  var block = Page.blank(extent.block, @layout.block_size)
  block.bytes[..kept.size].copy_from(kept)
  pages = @take_changes(truncated: file)
  @journal.append_and_overwrite(pages, block)
}

// Releases the file's blocks from `first` on. After a crash, the mount releases those that are
// left.
fn Store.release_blocks(edit self, file: FileId, first: Size) {
  proved require @inodes.are_no_newer_than(@next_version()),
    @unlogged_pages() <= pages_per_inode,
    @has_every_block_once()
  proved require first < most_blocks(@layout) or @is_sound()
  proved require @is_finished(), @will_release_all_staged()
  proved require every link: Link {
    if link.file == file and @shows(link) { link.at < most_blocks(@layout) }
  }

  claim before Device.write(block, bytes) { (old @layout).is_metadata(block, bytes.size) }
  claim if succeeds {
    @is_sound() and @is_finished() and @has_same_inodes(old self)
  }

  claim every link: Link {
    if succeeds {
      @shows(link) == ((old self).shows(link) and not (link.file == file and link.at >= first))
    }
  }

  claim every link: Link {
    if succeeds and (old self).shows(link) and not @shows(link) { @free.has(link.block) }
  }

  claim if succeeds { is_all_flushed() and Device.flush returned _ }

  var rest = Span { file, start: first, end: most_blocks(@layout) }
  while rest.start < rest.end {
    invariant @unlogged_pages() <= if rest.start == first { (old self).unlogged_pages() } else { 0 }
    invariant @has_same_inodes(old self) and @has_every_block_once() and first <= rest.start
    invariant rest.start == first or @inodes.are_older_than(@next_version())
    invariant every link: Link {
      maps(@map.all(), link)
        == (maps((old @map).all(), link)
          and not (link.file == file and first <= link.at < rest.start))
    }

    rest.start = @release_front(rest)
    is_partway_through_cut = rest.start < rest.end and @inodes.get(file) is not none
    @log(truncated: if is_partway_through_cut { file } else { none })
  }

  proof dropped_links_free_blocks(@map.all(), (old @map).all())
  @journal.flush()
}

// Releases as many of the span's blocks as one transaction can, and returns where it stopped.
fn Store.release_front(edit self, span: Span) -> Size {
  proved require span.start < span.end, @has_every_block_once()
  claim span.start < result <= span.end and @has_every_block_once()
  claim @unlogged_pages() <= (old self).unlogged_pages() + long_replace_pages
  claim every link: Link {
    maps(@map.all(), link)
      == (maps((old @map).all(), link) and not Span { ..span, end: result }.has(link))
  }

  front = Span { ..span, end: span.start + @map.reach(span) }
  @replace_and_release(front, [])
  front.end
}

fn most_blocks(layout: Layout) -> Size {
  claim result <= staging_start

  Size.largest().ceil_div(layout.block_size)
}
