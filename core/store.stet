// A mounted volume's metadata. It's all in memory, and each change is then logged in the journal.
//
// Callers check their arguments first. If the device fails partway through a change, memory is
// ahead of the device, and the store mustn't be used again.
//
// This file has the state, and each job has a part in store/.
part store/mount, store/reads, store/writes, store/cuts, store/exchanges, store/lists
part store/logging, store/terms, proofs/store

import ../device { Device }
import ./backlog { Backlog }
import ./block_map { BlockMap }
import ./budget {
  is_short, long_replace_pages, max_changed_pages, max_edge_patch_blocks, max_edge_patches,
  pages_per_inode, replace_pages, root_pages, short_replace_pages,
}
import ./division { blocks_touched }
import ./error { VolumeError }
import ./extent { Extent, FileId, Link, Span, all_end_by, count_in, is_splice, maps }
import ./free_space { FreeSpace, Run }
import ./header { HeaderHome, VolumeId }
import ./inodes { Inode, Inodes }
import ./journal { Journal }
import ./layout { Layout }
import ./ownership {
  dropped_links_free_blocks, extents_are_apart, fewer_extents_than_blocks, is_exclusive,
  links_use_blocks, new_blocks_stay_exclusive, parts_use_same_blocks, splice_trades_blocks,
  uses_block,
}
import ./page { Page, are_pages_of }
import ./patch { Patch, is_patched }
import ./plan { Plan }
import ./root { Root }
import ./staging { encode_trades, is_staged, is_staging_area, load_trades, staging_start }
import ./trade { Trade, origin }

pub type Store {
  pub readonly layout: Layout,
  pub readonly inodes: Inodes,
  pub readonly free: FreeSpace,
  backlog: Backlog = Backlog(),
  staging: Staging? = none,
  map: BlockMap,
  journal: Journal,
  logged_root: Root,
}
  claim @map.is_valid() and @map.has_page_for_each_leaf()
  claim @map.layout == @layout and @inodes.layout == @layout and @journal.layout() == @layout
  claim @layout.has_data_blocks()
  claim @staging is not some(staging) or is_staging_area(staging.area)

// What an unfinished list has yet to release, and how many blocks will then be free. Those are
// counted as the list is committed. A mount has no need to count them, since it finishes the list.
data Staging { area: Span, free_when_finished: Size? = none }

pub fn Store.format(layout: Layout) -> Store {
  proved require layout.has_data_blocks()
  claim if succeeds { result.is_sound() and result.has_no_strays() }

  var inodes = Inodes.new(layout), pages = inodes.take_changes()
  pages.push(Root {}.encode(layout))
  journal = Journal.format(layout, pages)
  free = FreeSpace.around([], layout.first_data_block(), layout.blocks)
  Store { layout, inodes, free, map: BlockMap.new(layout), journal, logged_root: Root {} }
}

pub fn Store.volume_id(self) -> VolumeId { @journal.volume_id() }

pub fn Store.find_header(self) -> HeaderHome { @journal.find_header() }

pub fn Store.rely_on(edit self, home: HeaderHome) { @journal.rely_on(home) }

pub fn Store.create(edit self, file: FileId, size: Size) {
  proved require @is_sound(), @has_no_strays(), @inodes.get(file) is none
  claim if succeeds { @has_no_strays() }
  claim if succeeds { @is_sound() and @has_changed_only([file], old self) }
  claim if succeeds { is_all_flushed() }

  @mark_changed(file, size)
  @commit()
}

// What an unfinished list holds counts as free, since a change finishes the list before it takes
// any block.
pub fn Store.free_blocks(self) -> Size { @staging?.free_when_finished else @free.blocks }
