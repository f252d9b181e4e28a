// Blocks of metadata, and their checksums.
import crc
import ../device { BlockSize, Device }
import ./error { VolumeError }
import ./layout { Layout }

const checksum_size = 4

// `home` is the block where the page belongs. Its first four bytes are for the checksum.
pub data Page { home: Size, bytes: List<u8> }

// Each page is one block, whose home comes before the data blocks.
pub spec fn are_pages_of(pages: [Page], layout: Layout) -> Bool {
  every page in pages {
    page.home < layout.first_data_block() and page.bytes.size == layout.block_size
  }
}

pub spec fn are_blocks_of(pages: [Page], layout: Layout) -> Bool {
  every page in pages { page.bytes.size == layout.block_size }
}

pub spec fn Page.is_written_by(self, block: Int, bytes: [u8]) -> Bool {
  block == @home and bytes == @bytes
}

pub fn Page.blank(home: Size, block_size: BlockSize) -> Page {
  Page { home, bytes: List.filled(block_size, u8(0)) }
}

// Reads a page, and fails if its checksum is wrong.
pub fn Page.load(home: Size, block_size: BlockSize) -> Page {
  var page = Page.blank(home, block_size)
  Device.read(home, edit page.bytes)
  if not is_sealed(page.bytes, home) { fail VolumeError.damaged("block {home}") }
  page
}

pub fn Page.seal(edit self) {
  proved require @bytes.size >= checksum_size

  @bytes.store_le32(0, checksum(@bytes, @home))
}

pub fn Page.put(edit self, at: Size, number: Int) {
  proved require at + 8 <= @bytes.size, number >= 0

  @bytes.store_le64(at, u64(number))
}

// Returns the number that `put` stored, and fails if it's too large to be one of ours.
pub fn Page.get(self, at: Size) -> Size fails VolumeError {
  Size.of(@bytes.load_le64(at)) else fail :damaged("block {@home}")
}

pub fn stored_checksum(bytes: [u8]) -> u32 {
  proved require bytes.size >= checksum_size

  bytes.load_le32(0)
}

pub fn is_sealed(bytes: [u8], home: Size) -> Bool {
  proved require bytes.size >= checksum_size

  stored_checksum(bytes) == checksum(bytes, home)
}

// It covers the home, so that a good page in the wrong place is noticed.
fn checksum(bytes: [u8], home: Size) -> u32 {
  proved require bytes.size >= checksum_size

  crc.crc32c(crc.crc32c(0, u64(home).le_bytes()), bytes[checksum_size..])
}
