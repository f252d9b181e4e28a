// Where everything is on the device. In order:
//
//     two headers | journal | root page | inode pages | leaf pages | data blocks
//
// A page is a block of metadata. Pages change only through the journal.
import ../device { BlockSize, max_block_size }

pub const header_count = 2

// A transaction is a descriptor block and at most this many pages.
pub const max_transaction_pages = 15

// Each page starts with a checksum, and a count for those that need one.
pub const page_head_size = 8
pub const inode_size = 16
pub const extent_size = 28

pub type JournalBlocks = Size where it > max_transaction_pages

// A file's number is saved in 32 bits.
pub type FileCount = Int where 0 <= it <= 1 << 32

pub data Layout {
  block_size: BlockSize,
  blocks: Size,
  journal_blocks: JournalBlocks,
  max_files: FileCount,
}

pub fn Layout.inodes_per_page(self) -> Size { (@block_size - page_head_size) / inode_size }

pub fn Layout.inode_pages(self) -> Size { @max_files.ceil_div(@inodes_per_page()) }

// A leaf is at least half full, unless it's the only one.
pub fn Layout.min_leaf_extents(self) -> Size { extents_in_half_a_page(@block_size) }

pub fn extents_in_half_a_page(block_size: BlockSize) -> Size {
  (block_size - page_head_size) / (2 * extent_size)
}

pub fn Layout.max_leaf_extents(self) -> Size { 2 * @min_leaf_extents() }

// There's room for every block to be an extent of its own, and for the leaf's worth of extents that
// are in both files halfway through a trade. So splitting an extent never fails.
pub fn Layout.leaf_pages(self) -> Int { (@blocks + @max_leaf_extents()) / @min_leaf_extents() }

// Whatever block size an earlier volume had, its headers' first fields are in this many blocks. Its
// own blocks can't have been so large that the device had no room for its headers and journal.
pub fn Layout.blocks_with_old_headers(self) -> Size {
  fewest_blocks = header_count + 1 + max_transaction_pages
  min(max_block_size / @block_size, @blocks / fewest_blocks) + 2
}

pub fn Layout.root_page(self) -> Int { header_count + @journal_blocks }

pub fn Layout.first_inode_page(self) -> Int { @root_page() + 1 }

pub fn Layout.first_leaf_page(self) -> Int { @first_inode_page() + @inode_pages() }

pub fn Layout.first_data_block(self) -> Int { @first_leaf_page() + @leaf_pages() }

pub spec fn Layout.is_data_block(self, block: Int) -> Bool {
  @first_data_block() <= block < @blocks
}

// A write of this many bytes, from that block on, ends before the data blocks begin.
pub spec fn Layout.is_metadata(self, block: Int, bytes: Int) -> Bool {
  block + bytes.ceil_div(@block_size) <= @first_data_block()
}

pub fn Layout.has_data_blocks(self) -> Bool { @first_data_block() < @blocks }
