import random
import ../device { Device }
import ../simulated { SimulatedDisk }

// A leaf holds from four to eight extents.
const small = Layout { block_size: 256, blocks: 400, journal_blocks: 16, max_files: 3 }
const file_blocks = 100

with Device = SimulatedDisk.new(400, 256)

fn whole(file: Int) -> Span { Span { file: FileId(file), start: 0, end: file_blocks } }

// Returns the device block of each of the file's blocks, with 0 for a hole.
fn blocks_of(map: BlockMap, file: Int) -> List<Int> {
  var blocks = List.filled(file_blocks, 0)
  for extent in map.extents(whole(file)) {
    for i in 0..extent.count { blocks[extent.start + i] = extent.block + i }
  }

  blocks
}

// Returns how many pages it wrote.
fn save(edit map: BlockMap) -> Size {
  var pages = map.take_changes()
  for edit page in pages {
    page.seal()
    Device.write(page.home, page.bytes)
  }

  pages.size
}

test "the map agrees with a list of blocks, and each change fits its pages" (seed: u64) {
  var rng = random.new(seed), map = BlockMap.new(small)
  var model = List.filled(3, List.filled(file_blocks, 0))
  for _ in 0..150 {
    file = rng.below(3)
    start = rng.below(file_blocks)
    wanted = Span { ..whole(file), start, end: min(file_blocks, start + 1 + rng.below(20)) }
    span = Span { ..wanted, end: start + map.reach(wanted) }
    expect span.end > start and map.extents(span).size <= 8

    // Most blocks are at one of two distances from their places, so that some extents join.
    var inside = List<Extent>()
    is_punch = rng.below(4) == 0
    for at in start..span.end {
      model[file][at] = if is_punch or inside.size == 8 {
        0
      } else {
        at + 1000 * (1 + rng.below(2))
      }

      if model[file][at] > 0 {
        inside.push(Extent { file: span.file, start: at, block: model[file][at], count: 1 })
      }
    }

    map.replace(span, inside)
    expect save(edit map) <= if span.end - start < 4 { 3 } else { 6 }
    expect map.is_well_formed() and blocks_of(map, file) == model[file]
  }

  loaded = BlockMap.load(small, map.leaf_count())
  for file in 0..3 {
    expect blocks_of(loaded, file) == model[file]
    extents = loaded.extents(whole(file))
    for i in 1..extents.size {
      before = extents[i - 1]
      expect extents[i].start > before.end() or extents[i].block != before.block + before.count
    }
  }
}

test "leaves that are emptied are used again" {
  var map = BlockMap.new(small)
  for _ in 0..5 {
    for at in 0..file_blocks {
      extent = Extent { file: 0, start: at, block: 2 * at, count: 1 }
      map.replace(Span { file: 0, start: at, end: at + 1 }, [extent])
    }

    while not map.extents(whole(0)).is_empty() {
      map.replace(Span { ..whole(0), end: map.reach(whole(0)) }, [])
    }
  }

  expect map.index.is_empty() and map.leaf_count() <= file_blocks / 4
}

test "an extent that's empty, or that ends past the largest device, is refused" {
  var map = BlockMap.new(small)
  map.add_leaf([Extent { file: 0, start: 0, block: 1 << 56, count: each(0, 1) }], proof_only(0))
  _ = save(edit map)
  expect BlockMap.load(small, 1) fails VolumeError.damaged("the block map")
}

test "extents that overlap are refused" {
  extent = Extent { file: 0, start: 0, block: 300, count: 2 }
  var map = BlockMap.new(small)
  map.add_leaf([extent, Extent { ..extent, start: 1 }], proof_only(0))
  _ = save(edit map)
  expect BlockMap.load(small, 1) fails VolumeError.damaged("the block map")
}
