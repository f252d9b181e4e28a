// Saves each kind of page with any numbers, and loads it again. The proofs stop at these bytes.
import ../core/block_map { BlockMap }
import ../core/error { VolumeError }
import ../core/extent { Extent, FileId, Span }
import ../core/header { Header }
import ../core/inodes { Inode, Inodes }
import ../core/layout { Layout }
import ../core/page { Page }
import ../core/root { Root }
import ../core/staging { encode_trades, load_trades, staging_area, trade_pages }
import ../core/trade { Trade }
import ../device { Device }
import ../simulated { SimulatedDisk }

const huge = Layout { block_size: 256, blocks: 1 << 56, journal_blocks: 1 << 40, max_files: 40 }

// Two of these add up to a Size.
type Number = Int where 0 < it <= 1 << 55

with Device = SimulatedDisk.new(huge.blocks, huge.block_size)

fn save(take pages: List<Page>) {
  for edit page in pages {
    page.seal()
    Device.write(page.home, page.bytes)
  }
}

test "a header reads back" (first_sequence: Number, id: u64) {
  header = Header { home: 0, layout: Layout { ..huge, max_files: 1 << 32 }, first_sequence, id }
  header.save()
  expect Header.load() == header
}

test "the root reads back" (leaf_count: Size, file: FileId, starts: [Number; 2], count: Number) {
  first = Span { file, start: starts[0], end: starts[0] + count }
  second = Span { file: ~file, start: starts[1], end: starts[1] + count }
  root = Root { leaf_count, trade: Trade { first, second } }
  save([root.encode(huge)])
  expect Root.load(huge) == root
}

test "an unfinished list's root reads back" (
  waiting: Size,
  file: FileId,
  start: Number,
  count: Number,
) {
  root = Root { waiting, staging: Span { file, start, end: start + count } }
  save([root.encode(huge)])
  expect Root.load(huge) == root
}

test "an unfinished cut's root reads back" {
  root = Root { truncated: each(0, 1, FileId.max_value()) }
  save([root.encode(huge)])
  expect Root.load(huge) == root
}

test "a list's first trades read back" (spans: List<(FileId, Number, Number, Number)>, done: u8) {
  trades = spans.map(((file, one, other, count)) => Trade {
    first: Span { file, start: one, end: one + count },
    second: Span { file: ~file, start: other, end: other + count },
  })

  if trades.is_empty() { return }
  count = trade_pages(trades.size, huge.block_size)
  area = staging_area([0, 1], count)
  var map = BlockMap.new(huge)
  map.replace(area, [Extent { file: area.file, start: area.start, block: 9, count }])
  Device.write(9, encode_trades(trades, huge.block_size))

  waiting = trades.size - Int(done) % trades.size
  expect load_trades(map, area, waiting) == trades[..waiting]
  expect load_trades(map, area, trades.size + 1) fails VolumeError.damaged("the list of trades")
}

test "an inode reads back" (number: u8, size: Size, version: Number) {
  file = FileId(number % 40)
  var inodes = Inodes.new(huge)
  inodes.set(file, Inode { size, version })
  save(inodes.take_changes())
  loaded = Inodes.load(huge)
  expect loaded.files() == [file] and loaded.get(file) == Inode { size, version }
}

test "an extent reads back" (file: FileId, start: Number, block: Number, count: Number) {
  extent = Extent { file, start, block, count }
  var map = BlockMap.new(huge)
  map.replace(Span { file, start, end: start + count }, [extent])
  save(map.take_changes())
  expect BlockMap.load(huge, map.leaf_count()).all_extents() == [extent]
}
