// A mounted volume's metadata. It's all in memory, and each change is then logged in the journal.
//
// Callers check their arguments first. If the device fails partway through a change, memory is
// ahead of the device, and the store mustn't be used again.
part proofs/store

import ../device { Device }
import ./backlog { Backlog }
import ./block_map { BlockMap }
import ./division { blocks_touched }
import ./error { VolumeError }
import ./extent { Extent, FileId, Link, Span, all_end_by, count_in, is_splice, maps }
import ./free_space { FreeSpace, Run }
import ./header { HeaderHome, VolumeId }
import ./inodes { Inode, Inodes }
import ./journal { Journal }
import ./layout { Layout, max_transaction_pages }
import ./ownership {
  dropped_links_free_blocks, extents_are_apart, fewer_extents_than_blocks, is_exclusive,
  links_use_blocks, new_blocks_stay_exclusive, parts_use_same_blocks, splice_trades_blocks,
  uses_block,
}
import ./page { Page, are_pages_of }
import ./patch { Patch, is_patched }
import ./plan { Plan }
import ./root { Root }
import ./staging { encode_trades, is_staged, is_staging_area, load_trades, staging_start }
import ./trade { Trade, origin }

pub type Store {
  pub readonly layout: Layout,
  pub readonly inodes: Inodes,
  pub readonly free: FreeSpace,
  backlog: Backlog = Backlog(),
  // What an unfinished list has yet to release, and how many blocks will then be free.
  staging: Span? = none,
  free_when_finished: Size = 0,
  map: BlockMap,
  journal: Journal,
  logged_root: Root,
}
  claim @map.is_valid() and @map.has_page_for_each_leaf()
  claim @map.layout == @layout and @inodes.layout == @layout and @journal.layout() == @layout
  claim @layout.has_data_blocks()
  claim @staging is not some(area) or is_staging_area(area)

pub fn Store.format(layout: Layout) -> Store {
  proved require layout.has_data_blocks()
  claim if succeeds { result.is_sound() and result.has_no_strays() }

  var inodes = Inodes.new(layout), pages = inodes.take_changes()
  pages.push(Root {}.encode(layout))
  journal = Journal.format(layout, pages)
  free = FreeSpace.around([], layout.first_data_block(), layout.blocks)
  Store { layout, inodes, free, map: BlockMap.new(layout), journal, logged_root: Root {} }
}

pub fn Store.mount() -> Store {
  claim if succeeds { result.is_sound() and result.has_no_strays() }
  claim if succeeds { result.is_finished() }
  claim if succeeds { is_all_flushed() }

  journal = Journal.recover()
  layout = journal.layout()
  root = Root.load(layout)
  inodes = Inodes.load(layout)
  map = BlockMap.load(layout, root.leaf_count)
  if not inodes.are_older_than(journal.sequence) { fail VolumeError.damaged("the inodes") }
  extents = map.all_extents()
  staging = root.staging
  if staging is some(area) and not is_staging_area(area) {
    fail VolumeError.damaged("the root page")
  }

  untrimmed = find_untrimmed(extents, root, inodes, layout)
  free = FreeSpace.around(extents, layout.first_data_block(), layout.blocks)
  backlog = load_backlog(root, map, inodes, layout)

  var store = Store { layout, inodes, free, backlog, staging, map, journal, logged_root: root }
  store.finish_exchange()
  for file in untrimmed {
    invariant every link: Link {
      if store.shows(link) {
        store.is_in_a_file(link) or (_rest.has(link.file) and link.at < most_blocks(layout))
      }
    }

    store.release_blocks(file, blocks_in(file, store.inodes, layout))
  }

  store
}

fn load_backlog(root: Root, map: BlockMap, inodes: Inodes, layout: Layout) -> Backlog {
  proved require map.is_valid()
  claim every link: Link {
    if succeeds and result.has(link) {
      is_in_a_file(link, inodes, layout) or is_in(link, root.staging)
    }
  }

  var trades = List<Trade>()
  if root.waiting > 0 {
    area = root.staging else fail VolumeError.damaged("the root page")
    trades = load_trades(map, area, root.waiting)
  }

  if root.trade is some(trade) { trades.push(trade) }
  if not trades.all(trade => is_possible(trade, root.staging, inodes, layout)) {
    fail VolumeError.damaged("the root page")
  }

  Backlog.of(trades) else fail VolumeError.damaged("the root page")
}

// Whether it trades whole blocks of files that exist, or one's edge for a block in the staging
// area.
fn is_possible(trade: Trade, staging: Span?, inodes: Inodes, layout: Layout) -> Bool {
  claim every link: Link {
    if result and trade.has(link) { is_in_a_file(link, inodes, layout) or is_in(link, staging) }
  }

  first = inodes.get(trade.first.file) else return false
  if staging is some(area) and area.contains(trade.second) {
    return trade.first.end <= first.size.ceil_div(layout.block_size)
  }

  second = inodes.get(trade.second.file) else return false
  trade.first.end <= first.size / layout.block_size
    and trade.second.end <= second.size / layout.block_size
}

// Returns the files that still have blocks to release, as they do when a crash interrupts a removal
// or a cut. It fails if any other file has an extent past its end, and not in the staging area.
fn find_untrimmed(extents: [Extent], root: Root, inodes: Inodes, layout: Layout) -> Set<FileId> {
  claim if succeeds {
    has_all_untrimmed(result, extents, root.staging, inodes, layout)
  }

  var untrimmed = Set<FileId>()
  for extent in extents {
    if root.staging is some(area) and extent.is_inside(area) { continue }

    // The longest file ends where the staging area begins, so one extent can have blocks of both.
    var end = extent.end()
    if root.staging is some(area) and area.file == extent.file and area.start < end <= area.end {
      end = area.start
    }

    if end <= blocks_in(extent.file, inodes, layout) { continue }
    is_expected = inodes.get(extent.file) is none or extent.file == root.truncated
    if not is_expected or end > most_blocks(layout) { fail VolumeError.damaged("the block map") }

    untrimmed.add(extent.file)
  }

  untrimmed
}

// This counts holes, and a last block that's only partly used. A file that doesn't exist has none.
fn blocks_in(file: FileId, inodes: Inodes, layout: Layout) -> Size {
  (inodes.get(file)?.size else 0).ceil_div(layout.block_size)
}

fn most_blocks(layout: Layout) -> Size {
  claim result <= staging_start

  Size.largest().ceil_div(layout.block_size)
}

pub fn Store.volume_id(self) -> VolumeId { @journal.volume_id() }

pub fn Store.find_header(self) -> HeaderHome { @journal.find_header() }

pub fn Store.rely_on(edit self, home: HeaderHome) { @journal.rely_on(home) }

pub fn Store.create(edit self, file: FileId, size: Size) {
  proved require @is_sound(), @has_no_strays(), @inodes.get(file) is none
  claim if succeeds { @has_no_strays() }
  claim if succeeds { @is_sound() and @has_changed_only([file], old self) }
  claim if succeeds { is_all_flushed() }

  @mark_changed(file, size)
  @commit()
}

// The file is gone with the first transaction, however many it takes to release its blocks.
pub fn Store.remove(edit self, file: FileId) {
  proved require @is_sound(), @has_no_strays()
  claim before Device.write(block, bytes) { (old @layout).is_metadata(block, bytes.size) }
  claim if succeeds { @has_no_strays() }
  claim if succeeds { @is_sound() and @has_changed_only([file], old self) }
  claim if succeeds { is_all_flushed() }

  @finish_exchange()
  @inodes.set(file, none)
  @release_blocks(file, 0)
}

// Gives the file a smaller size. `kept` has the bytes that it keeps of the block where it now ends.
// The file is cut with the first transaction, however many it takes to release its blocks.
pub fn Store.truncate(edit self, file: FileId, size: Size, kept: [u8]) {
  proved require @is_sound(), @has_no_strays(), kept.size == size % @layout.block_size
  proved require @inodes.get(file) is some(inode) and size < inode.size
  claim if succeeds { @has_no_strays() }
  claim if succeeds { @is_sound() and @has_changed_only([file], old self) }
  claim if succeeds { @has_truncated(file, size, old self) }

  // The block that the cut is inside is given up just when it keeps nothing but zeros.
  claim every link: Link {
    if succeeds and link.file == file and link.at == size / @layout.block_size {
      @shows(link) == ((old self).shows(link) and kept.any(byte => byte != 0))
    }
  }

  claim before Device.write(block, bytes) {
    (old @layout).is_metadata(block, bytes.size)
      or ((old self).is_split_block(file, size, block, bytes.size) and bytes.starts_with(kept))
  }

  claim if succeeds { is_all_flushed() }

  @finish_exchange()
  @mark_changed(file, size)
  last = size / @layout.block_size

  // A block of zeros is always a hole.
  if kept.all(byte => byte == 0) { return @release_blocks(file, last) }
  @log_with_last_block(file, last, kept)
  @release_blocks(file, last + 1)
}

// Logs a cut's first transaction. Writes and exchanges rely on finding zeros past the end of a
// file, and there may be no free block, so this fills the rest of its last block with zeros where
// it is.
fn Store.log_with_last_block(edit self, file: FileId, start: Size, kept: [u8]) {
  proved require @unlogged_pages() <= 1, kept.size < @layout.block_size
  claim @unlogged_pages() == 0 and @map.all() == (old @map).all()
  claim if succeeds {
    @has_same_inodes(old self) and @next_version() > (old self).next_version()
  }

  claim before Device.write(block, bytes) {
    (old @layout).is_metadata(block, bytes.size)
      or (maps((old @map).all(), Link { file, at: start, block })
        and bytes.size == (old @layout).block_size
        and bytes.starts_with(kept))
  }

  [extent] = @map.extents(Span { file, start, end: start + 1 }) else panic("a hole has only zeros")
  var block = Page.blank(extent.block, @layout.block_size)
  block.bytes[..kept.size].copy_from(kept)
  pages = @take_changes(truncated: file)
  @journal.append_and_overwrite(pages, block)
}

// Releases the file's blocks from `first` on. After a crash, the mount releases those that are
// left.
fn Store.release_blocks(edit self, file: FileId, first: Size) {
  proved require @inodes.are_no_newer_than(@next_version()),
    @unlogged_pages() <= 1,
    @has_every_block_once()
  proved require first < most_blocks(@layout) or @is_sound()
  proved require @is_finished(), @will_release_all_staged()
  proved require every link: Link {
    if link.file == file and @shows(link) { link.at < most_blocks(@layout) }
  }

  claim before Device.write(block, bytes) { (old @layout).is_metadata(block, bytes.size) }
  claim if succeeds {
    @is_sound() and @is_finished() and @has_same_inodes(old self)
  }

  claim every link: Link {
    if succeeds {
      @shows(link) == ((old self).shows(link) and not (link.file == file and link.at >= first))
    }
  }

  claim every link: Link {
    if succeeds and (old self).shows(link) and not @shows(link) { @free.has(link.block) }
  }

  claim if succeeds { is_all_flushed() and Device.flush returned _ }

  var rest = Span { file, start: first, end: most_blocks(@layout) }
  while rest.start < rest.end {
    invariant @unlogged_pages() <= if rest.start == first { (old self).unlogged_pages() } else { 0 }
    invariant @has_same_inodes(old self) and @has_every_block_once() and first <= rest.start
    invariant rest.start == first or @inodes.are_older_than(@next_version())
    invariant every link: Link {
      maps(@map.all(), link)
        == (maps((old @map).all(), link)
          and not (link.file == file and first <= link.at < rest.start))
    }

    rest.start = @release_front(rest)
    is_partway_through_cut = rest.start < rest.end and @inodes.get(file) is not none
    @log(truncated: if is_partway_through_cut { file } else { none })
  }

  proof dropped_links_free_blocks(@map.all(), (old @map).all())
  @journal.flush()
}

// Releases as many of the span's blocks as one transaction can, and returns where it stopped.
fn Store.release_front(edit self, span: Span) -> Size {
  proved require span.start < span.end, @has_every_block_once()
  claim span.start < result <= span.end and @has_every_block_once()
  claim @unlogged_pages() <= (old self).unlogged_pages() + 6
  claim every link: Link {
    maps(@map.all(), link)
      == (maps((old @map).all(), link) and not Span { ..span, end: result }.has(link))
  }

  front = Span { ..span, end: span.start + @map.reach(span) }
  @replace_and_release(front, [])
  front.end
}

// Returns the file's blocks that have any of these bytes.
pub fn Store.span_of(self, file: FileId, at: Size, size: Size) -> Span {
  claim result.end - result.start == blocks_touched(at, size, @layout.block_size)

  start = at / @layout.block_size
  Span {
    file,
    start,
    end: if size == 0 { start } else { (at + size).ceil_div(@layout.block_size) },
  }
}

// Returns the span's extents as readers see them.
pub fn Store.extents(self, span: Span) -> List<Extent> {
  proved require span.start <= span.end
  claim every link: Link { maps(result, link) == (span.has(link) and @will_map(link)) }

  @backlog.extents_when_done(@map, span)
}

pub fn Store.read(self, file: FileId, at: Size, size: Size) -> List<u8> {
  claim if succeeds { result.size == size }

  if size == 0 { return [] }
  span = @span_of(file, at, size)
  var bytes = List.filled((span.end - span.start) * @layout.block_size, u8(0))
  @read_over_zeros(span, edit bytes)
  skipped = at % @layout.block_size
  bytes.truncate(skipped + size)
  bytes.remove_range(0, skipped)
  bytes
}

// Holes are skipped, so `into` has to start as zeros.
fn Store.read_over_zeros(self, span: Span, edit into: [u8]) {
  proved require span.start <= span.end

  for extent in @extents(span) {
    offset = (extent.start - span.start) * @layout.block_size
    Device.read(extent.block, edit into[offset..offset + extent.count * @layout.block_size])
  }
}

// Returns how many bytes one patch can have, if it starts at this offset. Its blocks can't have
// more extents than one change to the map can take.
pub fn Store.max_patch_size(self, at: Size) -> Size {
  @layout.max_leaf_extents() * @layout.block_size - at % @layout.block_size
}

// Returns the file's blocks as they would be with `bytes` at that offset. It reads only the blocks
// that are covered in part.
pub fn Store.patch(self, file: FileId, at: Size, bytes: [u8]) -> Patch {
  require 0 < bytes.size <= @max_patch_size(at)
  claim if succeeds { result.span == @span_of(file, at, bytes.size) }
  claim if succeeds { result.blocks() <= @layout.max_leaf_extents() }

  size = @layout.block_size
  span = @span_of(file, at, bytes.size)
  var blocks = List.filled((span.end - span.start) * size, u8(0))
  for block in span.start..span.end {
    if block * size >= at and (block + 1) * size <= at + bytes.size { continue }
    offset = (block - span.start) * size
    @read_over_zeros(
      Span { file, start: block, end: block + 1 },
      edit blocks[offset..offset + size],
    )
  }

  blocks[at % size..at % size + bytes.size].copy_from(bytes)
  Patch { span, bytes: blocks }
}

// Returns the blocks that a list keeps in the staging area. It reads only the edges.
pub fn Store.staged_blocks(self, plan: Plan) -> Patch {
  claim if succeeds { result.span == plan.staging }

  size = @layout.block_size
  var bytes = encode_trades(plan.trades, size)
  first = bytes.size
  bytes.grow_by(plan.edges.size * size, 0)
  edit blocks = bytes[first..]
  for i, (file, start) in plan.edges {
    @read_over_zeros(Span { file, start, end: start + 1 }, edit blocks[i * size..(i + 1) * size])
  }

  plan.rebuild_edges(edit blocks)
  Patch { span: plan.staging, bytes }
}

// What an unfinished list holds counts as free, since a change finishes the list before it takes
// any block.
pub fn Store.free_blocks(self) -> Size {
  if @staging is none { @free.blocks } else { @free_when_finished }
}

// The blocks that patches replace don't count, since a crash may still need them.
pub fn Store.has_room_for(self, patches: [Patch]) -> Bool {
  claim result or patches.sum(patch => patch.blocks()) > @free_blocks()

  patches.sum(patch => patch.blocks_needed()) <= @free_blocks()
}

// Applies the patch and sets the file's size, in one transaction.
pub fn Store.write(edit self, patch: Patch, file_size: Size) {
  proved require @is_sound(), @has_no_strays(), @can_write(patch, file_size)
  claim if succeeds {
    @has_no_strays() and @inodes.get(patch.span.file)?.size == file_size
  }

  claim before Device.write(block, bytes) { (old self).spares_files(block, bytes.size) }
  claim if succeeds {
    @is_sound() and @has_changed_only([patch.span.file], old self)
  }

  claim if succeeds { is_all_flushed() }

  // Finishing writes only metadata, which is in no file.
  proof free_blocks_are_in_no_file(self)
  @finish_exchange()
  proof free_blocks_are_in_no_file(self)
  @apply([patch])

  // The patch is inside its file, so it has put nothing in the staging area.
  prove @will_release_all_staged() by { prove patch.span.end <= staging_start }
  @mark_changed(patch.span.file, file_size)
  @commit()
}

// Commits an exchange, with one transaction that has its edges, both files' new versions, and the
// trade that's still to be done. Until that's saved, nothing has happened, and after it, the rest
// needs no free block. It returns the files' new version.
pub fn Store.begin_exchange(edit self, files: [FileId; 2], edges: [Patch], trade: Trade?) -> Int {
  proved require edges.size <= 4,
    every edge in edges { edge.blocks() <= 2 and files.has(edge.span.file) }
  proved require trade is not some(whole)
    or (whole.first.file == files[0] and whole.second.file == files[1])
  proved require every link: Link {
    if is_staged(link) {
      not is_patched(edges, link) and not (trade is some(whole) and whole.has(link))
    }
  }

  proved require @is_sound()
  claim before Device.write(block, bytes) { (old self).spares_files(block, bytes.size) }
  claim if succeeds { @is_sound() and @has_changed_only(files, old self) }
  claim if succeeds {
    @inodes.get(files[0]) is some(inode) and inode.version == result
  }

  claim every file: FileId {
    if succeeds { @inodes.get(file)?.size == (old @inodes).get(file)?.size }
  }

  claim every link: Link {
    if succeeds and not is_patched(edges, origin(trade, link)) {
      @shows(link) == (old self).shows(origin(trade, link))
    }
  }

  claim if succeeds { is_all_flushed() }

  @finish_exchange()
  proof free_blocks_are_in_no_file(self)
  @apply(edges)

  // There are at most four edges, of three pages each. Each file's inode adds one.
  prove @unlogged_pages() <= 12
  @commit_exchange(files, Backlog(trade))
}

// Commits a list. Its blocks go to the staging area first, where no reader sees them, and a mount
// releases them if it gets no further. One transaction then has both files' new versions, and
// starts the trades, which need no free block. It returns the files' new version.
pub fn Store.begin_list(
  edit self,
  files: [FileId; 2],
  staged: Patch,
  take backlog: Backlog,
) -> Int {
  proved require @is_sound(), is_staging_area(staged.span)
  proved require stays_within(backlog, files, staged.span)

  claim before Device.write(block, bytes) { (old self).spares_files(block, bytes.size) }
  claim if succeeds { @is_sound() and @has_changed_only(files, old self) }
  claim if succeeds {
    @inodes.get(files[0]) is some(inode) and inode.version == result
  }

  claim every file: FileId {
    if succeeds { @inodes.get(file)?.size == (old @inodes).get(file)?.size }
  }

  claim every link: Link {
    if succeeds and not is_staged(link) and not is_staged((old backlog).origin(link)) {
      @shows(link) == (old self).shows((old backlog).origin(link))
    }
  }

  claim if succeeds { is_all_flushed() }

  proof free_blocks_are_in_no_file(self)
  @finish_exchange()
  @stage(staged)

  // The area ends up with the pages of trades, and the blocks that the edges have now.
  held = backlog.extents_when_done(@map, staged.span).sum(extent => extent.count)
  @free_when_finished = @free.blocks + held
  @commit_exchange(files, backlog)
}

// The area starts empty, so this releases no block, and its transactions needn't be flushed.
fn Store.stage(edit self, staged: Patch) {
  proved require @is_sound(), @is_finished(), is_staging_area(staged.span)
  claim before Device.write(block, bytes) { (old self).spares_files(block, bytes.size) }
  claim if succeeds { @is_staging(staged.span, old self) }

  @staging = staged.span
  var start = staged.span.start
  while start < staged.span.end {
    invariant staged.span.start <= start and @is_staging(staged.span, old self)

    part = staged.part(start, @layout.max_leaf_extents())
    proof free_blocks_are_in_no_file(self)
    @apply([part])
    @log()
    start = part.span.end
  }
}

fn Store.commit_exchange(edit self, files: [FileId; 2], take backlog: Backlog) -> Int {
  proved require @unlogged_pages() <= 12, @backlog.is_empty()
  proved require @inodes.are_older_than(@next_version()), @has_every_block_once()
  proved require @will_release_all_staged(), stays_within(backlog, files, @staging)
  claim before Device.write(block, bytes) { (old @layout).is_metadata(block, bytes.size) }
  claim if succeeds { @is_sound() and @has_changed_only(files, old self) }
  claim if succeeds {
    @inodes.get(files[0]) is some(inode) and inode.version == result
  }

  claim every file: FileId {
    if succeeds { @inodes.get(file)?.size == (old @inodes).get(file)?.size }
  }

  claim every link: Link {
    if succeeds {
      @will_map(link) == (old self).will_map((old backlog).origin(link))
    }
  }

  claim if succeeds { is_all_flushed() and Device.flush returned _ }

  for file in files {
    @mark_changed(file, @inodes.get(file)?.size else panic("the caller has found both files"))
  }

  // The root makes one more.
  prove @unlogged_pages() <= 14
  version = @journal.sequence
  @backlog = backlog
  @commit()
  version
}

// Whether the last exchange has nothing left to do.
pub fn Store.is_finished(self) -> Bool { @backlog.is_empty() and @staging is none }

// Does one transaction of the exchange, if any is left.
pub fn Store.advance_exchange(edit self) {
  proved require @is_sound()
  claim before Device.write(block, bytes) { (old @layout).is_metadata(block, bytes.size) }
  claim if succeeds { @is_sound() and @has_changed_only([], old self) }
  claim if succeeds {
    @blocks_to_finish() <= max((old self).blocks_to_finish() - 1, 0)
  }

  claim if succeeds { is_all_flushed() }

  if @is_finished() { return }
  @log_next_step()
  @journal.flush()
}

// A mount could do the step again, but the caller still has to flush it. If a power cut took it
// while this store carried on, no mount would find the transactions after it. It may also have
// released blocks that the root before it needs.
fn Store.log_next_step(edit self) {
  proved require @is_sound()
  claim if old @staging is none { @staging is none and identical(@free, old @free) }
  claim before Device.write(block, bytes) { (old @layout).is_metadata(block, bytes.size) }
  claim if succeeds { @is_sound() and @has_changed_only([], old self) }
  claim if succeeds {
    @blocks_to_finish() <= max((old self).blocks_to_finish() - 1, 0)
  }

  if not @backlog.is_empty() {
    @backlog.advance(edit @map, room: @journal.pages_that_fit() - 1)
    @log()
  } else if @staging is some(area) {
    @release_staged(area)
  }
}

// Does one transaction of releasing the staging area.
fn Store.release_staged(edit self, area: Span) {
  proved require @is_sound(), @backlog.is_empty(), @staging == area
  claim before Device.write(block, bytes) { (old @layout).is_metadata(block, bytes.size) }
  claim if succeeds { @is_sound() and @has_changed_only([], old self) }
  claim if succeeds { @blocks_to_finish() < (old self).blocks_to_finish() }

  start = @release_front(area)
  @staging = if start == area.end { none } else { Span { ..area, start } }
  @log()
}

// Any other change to the map has to call this first, since until then the map isn't what readers
// see.
pub fn Store.finish_exchange(edit self) {
  proved require @is_sound()
  claim before Device.write(block, bytes) { (old @layout).is_metadata(block, bytes.size) }
  claim if old @staging is none { identical(@free, old @free) }
  claim terminates
  claim if succeeds { @is_finished() }
  claim if succeeds { @is_sound() and @has_changed_only([], old self) }
  claim if succeeds { is_all_flushed() }

  if @is_finished() { return }
  while not @is_finished() {
    decreases @blocks_to_finish()

    @log_next_step()
  }

  @journal.flush()
}

// Saves the patches in free blocks, and points the map at those. The caller has to commit before
// anything else is allocated, or a crash could bring back blocks that have been overwritten.
fn Store.apply(edit self, patches: [Patch]) {
  proved require every patch in patches { patch.blocks() <= @layout.max_leaf_extents() }
  proved require @has_every_block_once()
  claim if succeeds { @has_every_block_once() }
  claim before Device.write(block, bytes) { (old self).is_free(block, bytes.size) }
  claim every link: Link {
    is_patched(patches, link) or maps(@map.all(), link) == maps((old @map).all(), link)
  }

  spec pages_each = if patches.all(patch => patch.blocks() <= 2) { 3 } else { 6 }
  claim @unlogged_pages() <= (old self).unlogged_pages() + pages_each * patches.size

  var saved = List<List<Extent>>()
  for done, patch in patches {
    invariant saved.size == done and every i in 0..done { patches[i].span.can_hold(saved[i]) }
    invariant @is_holding(saved)
    invariant every block: Int {
      if @free.has(block) { (old @free).has(block) }
    }

    saved.push(@save(patch))
  }

  // The data has to be safe before a transaction refers to it.
  if saved.any(extents => not extents.is_empty()) { Device.flush() }
  for i, patch in patches {
    invariant @unlogged_pages() <= (old self).unlogged_pages() + pages_each * i
    invariant @is_holding(saved[i..])
    invariant every link: Link {
      is_patched(patches, link) or maps(@map.all(), link) == maps((old @map).all(), link)
    }

    @replace_and_release(patch.span, saved[i])
  }
}

fn Store.save(edit self, patch: Patch) -> List<Extent> {
  claim before Device.write(block, bytes) { (old self).is_free(block, bytes.size) }

  claim if succeeds {
    patch.span.can_hold(result) and @has_allocated(result, old @free)
  }

  var extents = List<Extent>()
  spans = patch.stored_spans()
  for done, span in spans {
    invariant done == spans.size or all_end_by(extents, patch.span.file, spans[done].start)
    invariant @has_allocated(extents, old @free)

    var start = span.start
    while start < span.end {
      invariant patch.span.can_hold(extents) and all_end_by(extents, span.file, start)
      invariant @has_allocated(extents, old @free)

      run = @free.allocate(span.end - start)
      offset = (start - patch.span.start) * @layout.block_size
      Device.write(run.block, patch.bytes[offset..offset + run.count * @layout.block_size])
      extent = Extent { file: span.file, start, block: run.block, count: run.count }
      proof new_blocks_stay_exclusive(extents, extent)
      extents.push(extent)
      start += run.count
    }
  }

  extents
}

fn Store.replace_and_release(edit self, span: Span, inside: [Extent]) {
  proved require span.can_hold(inside), is_exclusive(inside), is_exclusive(@map.all())
  proved require every block: Int {
    @owners(block) + Int(uses_block(inside, block)) <= Int(@layout.is_data_block(block))
  }

  proved require span.end - span.start <= @layout.max_leaf_extents()
    or (count_in(@map.all(), span) <= @layout.max_leaf_extents() and inside.size == 0)
  claim @unlogged_pages()
    <= (old self).unlogged_pages() + if span.end - span.start <= 2 { 3 } else { 6 }
  claim is_exclusive(@map.all()) and is_splice(@map.all(), (old @map).all(), span, inside)
  claim every block: Int {
    @owners(block) == (old self).owners(block) + Int(uses_block(inside, block))
  }

  removed = @map.extents(span)
  proof parts_use_same_blocks(removed, @map.all(), span)
  for done, extent in removed {
    invariant every block: Int {
      @free.has(block) == ((old @free).has(block) or uses_block(removed[..done], block))
    }

    proof extents_are_apart(removed, done)
    @free.release(Run { block: extent.block, count: extent.count })
  }

  @map.replace(span, inside)
  proof splice_trades_blocks(@map.all(), (old @map).all(), span, inside, removed)
  proof fewer_extents_than_blocks(@map.all(), @layout)
}

// Gives the file a new version, as part of the next transaction.
fn Store.mark_changed(edit self, file: FileId, size: Size) {
  claim @unlogged_pages() <= (old self).unlogged_pages() + 1
  claim @inodes.get(file) is some(inode) and inode.size == size and inode.version == @next_version()
  claim every other: FileId {
    other == file or @inodes.get(other) == (old @inodes).get(other)
  }

  claim if (old @inodes).are_no_newer_than(@next_version()) {
    @inodes.are_no_newer_than(@next_version())
  }

  @inodes.set(file, Inode { size, version: @journal.sequence })
}

// Logs every change since the last call as one transaction, which a power cut may still lose.
fn Store.log(edit self, truncated: FileId? = none) {
  proved require @unlogged_pages() < max_transaction_pages
  claim before Device.write(block, bytes) { (old @layout).is_metadata(block, bytes.size) }
  claim @unlogged_pages() == 0 and @map.all() == (old @map).all()
  claim if succeeds { @next_version() == (old self).next_version() + 1 }
  claim every file: FileId { @inodes.get(file) == (old @inodes).get(file) }

  pages = @take_changes(truncated)
  @journal.append(pages)
}

// Returns the next transaction's pages. `truncated` is a file that it leaves with blocks past its
// end.
fn Store.take_changes(edit self, truncated: FileId?) -> List<Page> {
  claim are_pages_of(result, @layout) and result.size <= (old self).unlogged_pages() + 1

  var pages = @map.take_changes() + @inodes.take_changes()
  root = Root {
    leaf_count: @map.leaf_count(),
    trade: @backlog.trades.last(),
    waiting: max(@backlog.trades.size - 1, 0),
    staging: @staging,
    truncated,
  }

  if root != @logged_root { pages.push(root.encode(@layout)) }
  @logged_root = root
  pages
}

fn Store.commit(edit self) {
  proved require @unlogged_pages() < max_transaction_pages
  claim before Device.write(block, bytes) { (old @layout).is_metadata(block, bytes.size) }
  claim if succeeds { is_all_flushed() }

  @log()
  @journal.flush()
}

// Once an exchange is finished, it holds no block: all that isn't free is in a file.
pub proof fn nothing_is_held(store: Store) {
  require store.is_sound(), store.has_no_strays(), store.is_finished()
  claim store.free_blocks() == store.free.blocks
  claim every link: Link {
    if maps(store.map.all(), link) { store.is_in_a_file(link) }
  }
}

// This holds between changes, unless the device has failed in one.
pub spec fn Store.is_sound(self) -> Bool {
  @inodes.are_older_than(@next_version())
    and @unlogged_pages() == 0
    and @has_every_block_once()
    and @will_release_all_staged()
}

// Only an unfinished list keeps blocks in the staging area, and only in the part that it will
// release.
spec fn Store.will_release_all_staged(self) -> Bool {
  every link: Link {
    if @will_map(link) and is_staged(link) { is_in(link, @staging) }
  }
}

// The trades have only blocks of these files, and of that staging area.
pub spec fn stays_within(backlog: Backlog, files: [FileId; 2], staging: Span?) -> Bool {
  every link: Link {
    if backlog.has(link) {
      if is_staged(link) { is_in(link, staging) } else { files.has(link.file) }
    }
  }
}

spec fn is_in(link: Link, span: Span?) -> Bool { span is some(area) and area.has(link) }

// The pages that the next transaction will have, apart from the root.
spec fn Store.unlogged_pages(self) -> Int { @map.changed_pages() + @inodes.changed_pages() }

// Each data block is either free or at one place in the map, and no other block is either.
pub spec fn Store.has_every_block_once(self) -> Bool {
  is_exclusive(@map.all())
    and every block: Int { @owners(block) == Int(@layout.is_data_block(block)) }
}

spec fn Store.owners(self, block: Int) -> Int {
  Int(@free.has(block)) + Int(uses_block(@map.all(), block))
}

// No block is kept by a file that's gone, or past the end of one.
pub spec fn Store.has_no_strays(self) -> Bool {
  every link: Link {
    if @shows(link) { @is_in_a_file(link) }
  }
}

pub spec fn Store.is_in_a_file(self, link: Link) -> Bool { is_in_a_file(link, @inodes, @layout) }

spec fn is_in_a_file(link: Link, inodes: Inodes, layout: Layout) -> Bool {
  claim if result { not is_staged(link) }

  inodes.get(link.file) is some(inode) and link.at < inode.size.ceil_div(layout.block_size)
}

// The patch fits in one transaction, and in a file of that size, which is no shorter than it was.
pub spec fn Store.can_write(self, patch: Patch, file_size: Size) -> Bool {
  patch.blocks() <= @layout.max_leaf_extents()
    and patch.span.end <= file_size.ceil_div(@layout.block_size)
    and @inodes.get(patch.span.file) is some(inode)
    and inode.size <= file_size
}

// Whether readers find that block of the file at that block of the device.
pub spec fn Store.shows(self, link: Link) -> Bool { not is_staged(link) and @will_map(link) }

// Whether the map will have the link when every trade is done.
pub spec fn Store.will_map(self, link: Link) -> Bool { maps(@map.all(), @backlog.origin(link)) }

// The blocks that are still to be traded, or released from the staging area.
pub spec fn Store.blocks_to_finish(self) -> Int {
  @backlog.blocks() + if @staging is some(area) { area.end - area.start } else { 0 }
}

// The version that the next change will give its files.
pub spec fn Store.next_version(self) -> Int { @journal.sequence }

// Since that earlier time, each of these files has been removed or given a new version, and no
// other file has changed.
pub spec fn Store.has_changed_only(self, files: [FileId], before: Store) -> Bool {
  @layout == before.layout
    and @volume_id() == before.volume_id()
    and @next_version() >= before.next_version()
    and (every link: Link { files.has(link.file) or @shows(link) == before.shows(link) })
    and every file: FileId {
      if files.has(file) {
        @inodes.get(file) is not some(inode) or inode.version >= before.next_version()
      } else {
        @inodes.get(file) == before.inodes.get(file)
      }
    }
}

// The file has this size. Its whole blocks and holes before that are as they were at that earlier
// time, it has gained no block, and each one that it had wholly past that size is free.
pub spec fn Store.has_truncated(self, file: FileId, size: Size, before: Store) -> Bool {
  block_size = before.layout.block_size
  @inodes.get(file)?.size == size and every link: Link {
    if link.file != file {
      true
    } else if (link.at + 1) * block_size <= size {
      @shows(link) == before.shows(link)
    } else if link.at * block_size < size {
      before.shows(link) or not @shows(link)
    } else {
      not @shows(link) and (@free.has(link.block) or not before.shows(link))
    }
  }
}

// A write of this many bytes, from that block on, is of the file's block that has bytes on both
// sides of this offset.
pub spec fn Store.is_split_block(self, file: FileId, at: Size, block: Int, bytes: Int) -> Bool {
  at % @layout.block_size != 0
    and bytes == @layout.block_size
    and @shows(Link { file, at: at / @layout.block_size, block })
}

// A write of this many bytes, from that block on, touches no block that's in a file.
pub spec fn Store.spares_files(self, block: Int, bytes: Int) -> Bool {
  claim if @has_every_block_once() and @layout.is_metadata(block, bytes) { result } by {
    links_use_blocks(@map.all())
  }

  every link: Link {
    if @shows(link) {
      not block <= link.block < block + bytes.ceil_div(@layout.block_size)
    }
  }
}

// Every write so far has been followed by a flush.
pub spec fn is_all_flushed() -> Bool {
  after Device.write(_, _) returned _ { Device.flush returned _ }
}
