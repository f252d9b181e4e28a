// Puts new bytes in free blocks, and points the map at those. Exchanges save their edges this way
// too.
part of store

// Returns how many bytes one patch can have, if it starts at this offset. Its blocks can't have
// more extents than one change to the map can take.
pub fn Store.max_patch_size(self, at: Size) -> Size {
  @layout.max_leaf_extents() * @layout.block_size - at % @layout.block_size
}

// Returns the file's blocks as they would be with `bytes` at that offset. It reads only the blocks
// that are covered in part.
pub fn Store.patch(self, file: FileId, at: Size, bytes: [u8]) -> Patch {
  require 0 < bytes.size <= @max_patch_size(at)
  claim if succeeds { result.span == @span_of(file, at, bytes.size) }
  claim if succeeds { result.blocks() <= @layout.max_leaf_extents() }

  size = @layout.block_size
  span = @span_of(file, at, bytes.size)
  var blocks = List.filled((span.end - span.start) * size, u8(0))
  for block in span.start..span.end {
    if block * size >= at and (block + 1) * size <= at + bytes.size { continue }
    offset = (block - span.start) * size
    @read_over_zeros(
      Span { file, start: block, end: block + 1 },
      edit blocks[offset..offset + size],
    )
  }

  blocks[at % size..at % size + bytes.size].copy_from(bytes)
  Patch { span, bytes: blocks }
}

// The blocks that patches replace don't count, since a crash may still need them.
pub fn Store.has_room_for(self, patches: [Patch]) -> Bool {
  claim result or patches.sum(patch => patch.blocks()) > @free_blocks()

  patches.sum(patch => patch.blocks_needed()) <= @free_blocks()
}

// Applies the patch and sets the file's size, in one transaction.
pub fn Store.write(edit self, patch: Patch, file_size: Size) {
  proved require @is_sound(), @has_no_strays(), @can_write(patch, file_size)
  claim if succeeds {
    @has_no_strays() and @inodes.get(patch.span.file)?.size == file_size
  }

  claim before Device.write(block, bytes) { (old self).spares_files(block, bytes.size) }
  claim if succeeds {
    @is_sound() and @has_changed_only([patch.span.file], old self)
  }

  claim if succeeds { is_all_flushed() }

  // Finishing writes only metadata, which is in no file.
  proof free_blocks_are_in_no_file(self)
  @finish_exchange()
  proof free_blocks_are_in_no_file(self)
  @apply([patch])

  // The patch is inside its file, so it has put nothing in the staging area.
  prove @will_release_all_staged() by { prove patch.span.end <= staging_start }
  @mark_changed(patch.span.file, file_size)
  @commit()
}

// Saves the patches in free blocks, and points the map at those. The caller has to commit before
// anything else is allocated, or a crash could bring back blocks that have been overwritten.
fn Store.apply(edit self, patches: [Patch]) {
  proved require every patch in patches { patch.blocks() <= @layout.max_leaf_extents() }
  proved require @has_every_block_once()
  claim if succeeds { @has_every_block_once() }
  claim before Device.write(block, bytes) { (old self).is_free(block, bytes.size) }
  claim every link: Link {
    is_patched(patches, link) or maps(@map.all(), link) == maps((old @map).all(), link)
  }

  spec are_short = patches.all(patch => is_short(patch.span, old @layout))
  spec pages_each = if are_short { short_replace_pages } else { long_replace_pages }
  claim @unlogged_pages() <= (old self).unlogged_pages() + pages_each * patches.size

  var saved = List<List<Extent>>()
  for done, patch in patches {
    invariant saved.size == done and every i in 0..done { patches[i].span.can_hold(saved[i]) }
    invariant @is_holding(saved)
    invariant every block: Int {
      if @free.has(block) { (old @free).has(block) }
    }

    saved.push(@save(patch))
  }

  // The data has to be safe before a transaction refers to it.
  if saved.any(extents => not extents.is_empty()) { Device.flush() }
  for i, patch in patches {
    invariant @unlogged_pages() <= (old self).unlogged_pages() + pages_each * i
    invariant @is_holding(saved[i..])
    invariant every link: Link {
      is_patched(patches, link) or maps(@map.all(), link) == maps((old @map).all(), link)
    }

    @replace_and_release(patch.span, saved[i])
  }
}

fn Store.save(edit self, patch: Patch) -> List<Extent> {
  claim before Device.write(block, bytes) { (old self).is_free(block, bytes.size) }

  claim if succeeds {
    patch.span.can_hold(result) and @has_allocated(result, old @free)
  }

  var extents = List<Extent>()
  spans = patch.stored_spans()
  for done, span in spans {
    invariant done == spans.size or all_end_by(extents, patch.span.file, spans[done].start)
    invariant @has_allocated(extents, old @free)

    var start = span.start
    while start < span.end {
      invariant patch.span.can_hold(extents) and all_end_by(extents, span.file, start)
      invariant @has_allocated(extents, old @free)

      run = @free.allocate(span.end - start)
      offset = (start - patch.span.start) * @layout.block_size
      Device.write(run.block, patch.bytes[offset..offset + run.count * @layout.block_size])
      extent = Extent { file: span.file, start, block: run.block, count: run.count }
      proof new_blocks_stay_exclusive(extents, extent)
      extents.push(extent)
      start += run.count
    }
  }

  extents
}

fn Store.replace_and_release(edit self, span: Span, inside: [Extent]) {
  proved require span.can_hold(inside), is_exclusive(inside), is_exclusive(@map.all())
  proved require every block: Int {
    @owners(block) + Int(uses_block(inside, block)) <= Int(@layout.is_data_block(block))
  }

  proved require span.end - span.start <= @layout.max_leaf_extents()
    or (count_in(@map.all(), span) <= @layout.max_leaf_extents() and inside.size == 0)
  claim @unlogged_pages() <= (old self).unlogged_pages() + replace_pages(span, old @layout)
  claim is_exclusive(@map.all()) and is_splice(@map.all(), (old @map).all(), span, inside)
  claim every block: Int {
    @owners(block) == (old self).owners(block) + Int(uses_block(inside, block))
  }

  removed = @map.extents(span)
  proof parts_use_same_blocks(removed, @map.all(), span)
  for done, extent in removed {
    invariant every block: Int {
      @free.has(block) == ((old @free).has(block) or uses_block(removed[..done], block))
    }

    proof extents_are_apart(removed, done)
    @free.release(Run { block: extent.block, count: extent.count })
  }

  @map.replace(span, inside)
  proof splice_trades_blocks(@map.all(), (old @map).all(), span, inside, removed)
  proof fewer_extents_than_blocks(@map.all(), @layout)
}
