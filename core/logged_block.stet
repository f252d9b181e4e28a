// A data block as the journal holds it.
//
// It's scrambled, so that whoever chose its bytes can't make a torn write pass for whole. It's then
// sealed like any page, and the checksum takes the place of its first four bytes.
import ./page { Page, stored_checksum }
import ./scramble { scramble }

// `displaced` is the four bytes that the checksum takes the place of. There's no seed if the block
// was logged as it was, by a package from before there were seeds.
pub data LoggedBlock { page: Page, displaced: u32, seed: u64? }

pub fn LoggedBlock.of(block: Page, seed: u64) -> LoggedBlock {
  proved require block.bytes.size >= 4
  claim result.page.bytes.size == block.bytes.size

  var page = copy block
  scramble(edit page.bytes, seed)
  displaced = stored_checksum(page.bytes)
  LoggedBlock { page, displaced, seed }
}

// Returns the block as it was before it was logged.
pub fn LoggedBlock.restored(self) -> Page {
  var block = copy @page
  block.bytes.store_le32(0, @displaced)
  if @seed is some(seed) { scramble(edit block.bytes, seed) }
  block
}
