// The volume's header, which holds its id and layout, and says where the journal's replay starts.
//
// There are two copies, and either is enough for a mount. They're written one at a time, so a torn
// write leaves the other, and the journal isn't written over until both are up to date.
//
// The header also says which Volume may use the device. A format changes the id and a mount raises
// `first_sequence`, before either changes a file, so no older Volume finds its own header there.
//
// Where the second copy is depends on the block size. So a format erases each place where one could
// be, and since a file may later be there, a copy isn't believed if block 0 has smaller headers.
import clock { random_id }
import ../device { BlockSize, Device, min_block_size }
import ./error { VolumeError }
import ./layout { FileCount, JournalBlocks, Layout, header_count }
import ./page { Page, is_sealed }

const magic = "rangeswap/01"

// Tells a volume from every other, but for a chance of about one in 2^63.
pub type VolumeId = u64

// This is what a header has if it was saved before volumes had ids.
pub const no_id: VolumeId = 0

pub fn new_volume_id() -> VolumeId { u64(1 + random_id(Int.max_value())) }

// The block that one of the copies is in.
pub type HeaderHome = Size where it < header_count

// `home` is a copy that a mount would choose. `first_sequence` is the number of the transaction
// that belongs at the start of the journal. `is_journal_clean` is false if the journal may have a
// file's bytes that aren't scrambled, as it may if an older package saved the header.
pub data Header {
  home: HeaderHome,
  layout: Layout,
  first_sequence: Int,
  id: VolumeId = no_id,
  is_journal_clean: Bool = false,
} where first_sequence >= 0

// Saves both copies. The one at `home` goes last, since after a crash it may be the only whole one.
pub fn Header.save(self) {
  @save_copy((@home + 1) % header_count)
  @save_copy(@home)
}

fn Header.save_copy(self, home: Size) {
  Device.write(home, @encode(home).bytes)
  Device.flush()
}

fn Header.encode(self, home: Size) -> Page {
  var page = Page.blank(home, @layout.block_size)
  page.bytes[4..16].copy_from(magic)
  page.put(16, @layout.block_size)
  page.put(24, @layout.blocks)
  page.put(32, @layout.journal_blocks)
  page.put(40, @layout.max_files)
  page.put(48, @first_sequence)
  page.bytes.store_le64(56, @id)
  page.put(64, Int(@is_journal_clean))
  page.seal()
  page
}

// Returns the home of a whole copy of this header. It fails if there's none, or if either copy is
// another header. A copy that's torn or erased is passed over, as it is by a mount.
pub fn Header.find_on_device(self) -> HeaderHome {
  size = @layout.block_size
  if Device.geometry().block_size != size { fail VolumeError.superseded }

  var blocks = List.filled(header_count * size, u8(0)), found: HeaderHome? = none
  Device.read(0, edit blocks)
  for home in 0..header_count {
    bytes = blocks[home * size..(home + 1) * size]
    if bytes == @encode(home).bytes {
      found = home
    } else if is_sealed(bytes, home) or (home == 0 and has_smaller_header(bytes)) {
      fail VolumeError.superseded
    }
  }

  found else fail VolumeError.superseded
}

// Reads the newest copy that's whole.
pub fn Header.load() -> Header {
  geometry = Device.geometry()
  if geometry.blocks < header_count { fail VolumeError.not_formatted }

  var headers = List<Header>(), has_magic = false
  for home in 0..header_count {
    var page = Page.blank(home, geometry.block_size)
    Device.read(home, edit page.bytes)
    if home == 0 and has_smaller_header(page.bytes) { fail damaged() }
    if page.bytes[4..16] != magic.bytes { continue }
    has_magic = true
    if is_sealed(page.bytes, home) { headers.push(decode(page)) }
  }

  if not has_magic { fail VolumeError.not_formatted }
  header = headers.max_by(each => each.first_sequence) else fail damaged()
  layout = header.layout
  fits = layout.block_size == geometry.block_size and layout.blocks <= geometry.blocks
  if not (fits and layout.has_data_blocks()) { fail damaged() }
  header
}

// Whether the device's first block has either copy of the header of a volume with smaller blocks.
fn has_smaller_header(first_block: [u8]) -> Bool {
  proved require first_block.size >= min_block_size

  if first_block[min_block_size..].contains(magic) { return true }
  size = BlockSize.of(first_block.load_le64(16)) else return false
  size < first_block.size and is_sealed(first_block[..size], 0)
}

fn decode(page: Page) -> Header fails VolumeError {
  block_size = BlockSize.of(page.get(16)) else fail damaged()
  journal_blocks = JournalBlocks.of(page.get(32)) else fail damaged()
  max_files = FileCount.of(page.get(40)) else fail damaged()
  layout = Layout { block_size, blocks: page.get(24), journal_blocks, max_files }
  Header {
    home: page.home,
    layout,
    first_sequence: page.get(48),
    id: page.bytes.load_le64(56),
    is_journal_clean: page.get(64) == 1,
  }
}

fn damaged() -> VolumeError { :damaged("the header") }
