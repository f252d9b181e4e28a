// Fills the staging area as a list begins, and releases it once the list's trades are done.
part of store

// Returns the blocks that a list keeps in the staging area. It reads only the edges.
pub fn Store.staged_blocks(self, plan: Plan) -> Patch {
  claim if succeeds { result.span == plan.staging }

  size = @layout.block_size
  var bytes = encode_trades(plan.trades, size)
  first = bytes.size
  bytes.grow_by(plan.edges.size * size, 0)
  edit blocks = bytes[first..]
  for i, (file, start) in plan.edges {
    @read_over_zeros(Span { file, start, end: start + 1 }, edit blocks[i * size..(i + 1) * size])
  }

  plan.rebuild_edges(edit blocks)
  Patch { span: plan.staging, bytes }
}

// Commits a list. Its blocks go to the staging area first, where no reader sees them, and a mount
// releases them if it gets no further. One transaction then has both files' new versions, and
// starts the trades, which need no free block. It returns the files' new version.
pub fn Store.begin_list(
  edit self,
  files: [FileId; 2],
  staged: Patch,
  take backlog: Backlog,
) -> Int {
  proved require @is_sound(), is_staging_area(staged.span)
  proved require stays_within(backlog, files, staged.span)

  claim before Device.write(block, bytes) { (old self).spares_files(block, bytes.size) }
  claim if succeeds { @is_sound() and @has_changed_only(files, old self) }
  claim if succeeds {
    @inodes.get(files[0]) is some(inode) and inode.version == result
  }

  claim every file: FileId {
    if succeeds { @inodes.get(file)?.size == (old @inodes).get(file)?.size }
  }

  claim every link: Link {
    if succeeds and not is_staged(link) and not is_staged((old backlog).origin(link)) {
      @shows(link) == (old self).shows((old backlog).origin(link))
    }
  }

  claim if succeeds { is_all_flushed() }

  // Finishing writes only metadata, which is in no file.
  proof free_blocks_are_in_no_file(self)
  @finish_exchange()
  @stage(staged)

  // The area ends up with the pages of trades, and the blocks that the edges have now.
  held = backlog.extents_when_done(@map, staged.span).sum(extent => extent.count)
  @staging = Staging { area: staged.span, free_when_finished: @free.blocks + held }
  @commit_exchange(files, backlog)
}

// The area starts empty, so this releases no block, and its transactions needn't be flushed.
fn Store.stage(edit self, staged: Patch) {
  proved require @is_sound(), @is_finished(), is_staging_area(staged.span)
  claim before Device.write(block, bytes) { (old self).spares_files(block, bytes.size) }
  claim if succeeds { @is_staging(staged.span, old self) }

  @staging = Staging { area: staged.span }
  var start = staged.span.start
  while start < staged.span.end {
    invariant staged.span.start <= start and @is_staging(staged.span, old self)

    part = staged.part(start, @layout.max_leaf_extents())
    proof free_blocks_are_in_no_file(self)
    @apply([part])
    @log()
    start = part.span.end
  }
}

// Does one transaction of releasing the staging area.
fn Store.release_staged(edit self, staging: Staging) {
  proved require @is_sound(), @backlog.is_empty(), @staging == staging
  claim before Device.write(block, bytes) { (old @layout).is_metadata(block, bytes.size) }
  claim if succeeds { @is_sound() and @has_changed_only([], old self) }
  claim if succeeds { @blocks_to_finish() < (old self).blocks_to_finish() }

  rest = Span { ..staging.area, start: @release_front(staging.area) }
  @staging = if rest.start == rest.end { none } else { Staging { ..staging, area: rest } }
  @log()
}
