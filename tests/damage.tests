// Mounts volumes whose metadata has been damaged.
import random
import rangeswap { FileId, Volume, VolumeError }
import ../core/block_map { BlockMap }
import ../core/header { Header }
import ../core/inodes { Inode, Inodes }
import ../core/journal { Journal }
import ../core/layout { header_count, inode_size, page_head_size }
import ../core/page { Page }
import ../core/root { Root }
import ../device { Device }
import ../simulated { SimulatedDisk }
import ./helpers { block, contents, correction, corrections, fragmented, program, scratch }

with Device = SimulatedDisk.new(400, block)

fn raw_page(home: Size) -> Page {
  var page = Page.blank(home, block)
  Device.read(home, edit page.bytes)
  page
}

test "a flipped bit in any block of metadata is reported, or does no harm" {
  before = contents(fragmented(20))
  _ = Volume.mount()
  layout = Header.load().layout
  home = each(0..layout.first_leaf_page() + 6)
  var page = raw_page(home)
  page.bytes[each(0, 9, 20, 255)] ^= 1
  Device.write(home, page.bytes)

  volume = Volume.mount() catch :damaged(_) {
    expect home >= layout.root_page()
    return
  }

  expect contents(volume) == before
}

test "a flipped bit in a new volume's header doesn't make the device look blank" {
  var volume = Volume.format()
  volume.create(program)
  var page = raw_page(0)
  page.bytes[9] ^= 1
  Device.write(0, page.bytes)
  expect Volume.mount().files() == [program]
}

type Harm = flipped_bit | zeros | noise

test "one bad block in a volume of any age is reported, does no harm, or undoes only the last call" (
  harm: Harm,
  seed: u64,
) {
  var rng = random.new(seed), prepared = SimulatedDisk.new(400, block)
  (layout, earlier, latest) = with Device = edit prepared {
    var volume = fragmented(rng.below(1 << rng.below(6)))
    earlier = contents(volume)
    volume.write(scratch, 0, "last")
    (Header.load().layout, earlier, contents(volume))
  }

  for home in 0..layout.first_leaf_page() + 6 {
    var disk = copy prepared
    with Device = edit disk {
      var page = raw_page(home)
      match harm {
        :flipped_bit => page.bytes[rng.below(1 << rng.below(9))] ^= u8(1 << rng.below(8))
        :zeros => page.bytes.fill(0)
        :noise => for edit byte in page.bytes { byte = u8(rng.below(256)) }
      }

      Device.write(home, page.bytes)
      volume = Volume.mount() catch :damaged(_) {
        // The header has a second copy.
        expect home >= header_count
        continue
      }

      is_in_journal = header_count <= home < layout.root_page()
      expect contents(volume) == latest or (is_in_journal and contents(volume) == earlier)
    }
  }
}

test "a version that no transaction has had is damage, since a change could give it out again" {
  _ = fragmented(3)
  journal = Journal.recover()
  layout = journal.layout()
  var page = raw_page(layout.first_inode_page())

  // This is the next transaction's number, since a mount skips one for each block of the journal.
  page.put(page_head_size + program * inode_size + 8, journal.sequence + layout.journal_blocks)
  page.seal()
  Device.write(page.home, page.bytes)
  expect Volume.mount() fails VolumeError.damaged("the inodes")
}

test "a block past the end of a file is damage, unless the root says that the file is being cut" {
  _ = fragmented(9)
  layout = Journal.recover().layout()
  truncated = each<FileId?>(none, scratch, program)
  var inodes = Inodes.load(layout)
  inodes.set(program, Inode { size: block, version: 1 })
  var pages = inodes.take_changes() + [Root { ..Root.load(layout), truncated }.encode(layout)]
  for edit page in pages {
    page.seal()
    Device.write(page.home, page.bytes)
  }

  if truncated == program {
    expect Volume.mount().extents(program).map(extent => extent.count) == [1]
  } else {
    expect Volume.mount() fails VolumeError.damaged("the block map")
  }
}

test "nonsense with a good checksum never makes a mount or a read panic" (seed: u64) {
  var rng = random.new(seed), prepared = SimulatedDisk.new(400, block)
  layout = with Device = edit prepared {
    var volume = fragmented(30)
    _ = volume.begin_exchange(correction(volume, 1, 1, 28 * block))

    // This leaves every page at its home, with the trade still to do.
    Journal.recover().layout()
  }

  for _ in 0..50 {
    var disk = copy prepared
    with Device = edit disk {
      home = if rng.below(8) == 0 { rng.below(2) } else { layout.root_page() + rng.below(10) }
      var page = raw_page(home)
      number = [0, 1, 20, rng.below(400), 1 << 32, 1 << 56, Int.max_value()][rng.below(7)]
      page.put(4 * (1 + rng.below(15)), number)
      page.seal()
      Device.write(home, page.bytes)

      volume = Volume.mount() catch VolumeError(_) { continue }
      for file in volume.files() { _ = volume.read(file, 0, 40 * block) }
    }
  }
}

// Leaves every page at its home, with a list's trades still to do. Returns the root's home, and the
// blocks that have those trades.
fn leave_a_list_unfinished() -> (Size, List<Size>) {
  var volume = fragmented(30)
  _ = volume.begin_exchange_list(corrections(volume, [(1, 1, 9 * block), (3000, 3000, 9 * block)]))
  layout = Journal.recover().layout()
  root = Root.load(layout)
  area = root.staging else panic("the list is unfinished")
  extents = BlockMap.load(layout, root.leaf_count).extents(area)
  blocks = extents.flat_map(extent => List<Size>.filled_by(extent.count, i => extent.block + i))

  // There are ten trades, and a page has six.
  (layout.root_page(), blocks[..2])
}

test "a flipped bit in an unfinished list's trades is reported" {
  var page = raw_page(leave_a_list_unfinished().1[each(0, 1)])
  page.bytes[each(0, 9, 20, 255)] ^= 1
  Device.write(page.home, page.bytes)
  expect Volume.mount() fails VolumeError.damaged("the list of trades")
}

test "nonsense in an unfinished list never makes a mount or a read panic" (seed: u64) {
  var rng = random.new(seed), prepared = SimulatedDisk.new(400, block)
  (root, blocks) = with Device = edit prepared { leave_a_list_unfinished() }
  for _ in 0..50 {
    with Device = copy prepared {
      // A page of trades is sealed with its place among them, and not with its block.
      (at, home) = [(root, root), (blocks[0], 0), (blocks[1], 1)][rng.below(3)]
      var page = Page { ..raw_page(at), home }
      number = [0, 1, 20, rng.below(40), (1 << 48) + rng.below(12), 1 << 56][rng.below(6)]
      page.put(8 * (1 + rng.below(15)), number)
      page.seal()
      Device.write(at, page.bytes)

      volume = Volume.mount() catch :damaged(_) { continue }
      for file in volume.files() { _ = volume.read(file, 0, 40 * block) }
    }
  }
}
