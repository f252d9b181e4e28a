// Whatever a file holds, a power cut leaves a volume that mounts, with each call whole or absent.
// The files here are random ones from someone who knows the journal's format, and wants a torn
// write to pass for a whole one.
import crc
import random { Rng }
import rangeswap { Volume }
import ../core/layout { header_count }
import ../core/page { Page, stored_checksum }
import ../device { Device }
import ../simulated { SimulatedDisk }
import ./calls { Call, read_all }
import ./flaky { FlakyDisk }
import ./helpers { block, small }
import ./scene { Scene, interrupt }

// The simulated disk keeps or loses this many bytes at a time.
const strip = 16

// Each strip adds to a CRC-32C just what zeros would. So the CRC can't tell if it's been swapped
// for another such strip, or for the zeros that fill most pages.
fn invisible_strips(size: Size, edit rng: Rng) -> List<u8> {
  var bytes = List<u8>()
  while bytes.size < size {
    text = rng.bytes(strip - 4)
    bytes.extend(text)
    bytes.put_le32(~crc.crc32c(~u32(0), text))
  }

  bytes.truncate(size)
  bytes
}

// Returns a block that ends in zeros, and that's sealed for this home if a tear leaves zeros in its
// first strip. Its other bytes are noise, so as a descriptor it would be damage.
fn forged_descriptor(home: Size, edit rng: Rng) -> List<u8> {
  var page = Page.blank(home, block)
  page.bytes[strip..3 * strip].copy_from(rng.bytes(2 * strip))

  // Flipping a bit always changes the checksum in the same way, so elimination finds the 32 bits.
  var basis = List<(u32, u32)>()
  for bit in 0..32 {
    flip = u32(1) << bit
    basis.push(reduced(basis, checksum_with(page, flip) ^ checksum_with(page, 0), flip))
  }

  page.bytes.store_le32(3 * strip, reduced(basis, checksum_with(page, 0), 0).1)
  page.bytes[..strip].fill(1)
  page.bytes
}

fn checksum_with(take page: Page, word: u32) -> u32 {
  page.bytes.store_le32(3 * strip, word)
  page.seal()
  stored_checksum(page.bytes)
}

fn reduced(basis: [(u32, u32)], change: u32, flips: u32) -> (u32, u32) {
  var left = change, all_flips = flips
  for (other, other_flips) in basis {
    if (left ^ other) < left {
      left ^= other
      all_flips ^= other_flips
    }
  }

  (left, all_flips)
}

// Makes the call with the device failing at that write or flush, cuts the power, and mounts.
fn tear(edit disk: FlakyDisk, take volume: Volume, call: Call, calls: Size, seed: u64) {
  Scene { before, data_blocks, is_done, .. } = interrupt(edit disk, edit volume, call, calls, seed)
  disk.power_cycle(~seed)
  found = with Device = edit disk { read_all(Volume.mount(), data_blocks) }
  expect if is_done { found == call.applied(before) } else { call.may_leave(before, found, block) }
}

// Writes to file 1, or cuts it and leaves it at least one byte.
fn hostile_call(volume: Volume, edit rng: Rng) -> Call {
  size = volume.size(1)
  if size > block and rng.below(2) == 0 { return :truncate(1, size - 1 - rng.below(block)) }
  :write(1, rng.below(4) * block, invisible_strips((1 + rng.below(3)) * block, edit rng))
}

// Formats the device, and makes some of those calls.
fn hostile_volume(edit rng: Rng) -> Volume {
  var volume = Volume.format(small)
  volume.create(1)
  for _ in 0..rng.below(12) { hostile_call(volume, edit rng).make(edit volume) }
  volume
}

// Tears a transaction over whatever is left in the journal, at one place after another.
pub fn tear_later_calls(prepared: FlakyDisk, tries: Size, edit rng: Rng) {
  for earlier in 0..small.journal_blocks / 2 {
    for _ in 0..tries {
      var disk = copy prepared
      var volume = disk.mount()
      with Device = edit disk {
        for i in 0..earlier {
          if i % 2 == 0 { volume.create(39) } else { volume.remove(39) }
        }
      }

      tear(edit disk, volume, :create(0, 1), 0, rng.next())
    }
  }
}

test "bytes that a checksum can't see do no harm in a cut or a write" (seed: u64) {
  set_time_limit(120s)
  var rng = random.new(seed)
  for _ in 0..100 {
    var disk = FlakyDisk(SimulatedDisk.new(100, block))
    volume = with Device = edit disk { hostile_volume(edit rng) }
    call = hostile_call(volume, edit rng)
    tear(edit disk, volume, call, rng.below(1 << rng.below(5)), rng.next())
  }
}

test "bytes that a cut has logged do no harm in a later call" (seed: u64) {
  set_time_limit(120s)
  var rng = random.new(seed), disk = FlakyDisk(SimulatedDisk.new(100, block))
  _ = with Device = edit disk { hostile_volume(edit rng) }
  tear_later_calls(disk, 10, edit rng)
}

test "a file's block doesn't pass for a descriptor, wherever in the journal it's torn" (seed: u64) {
  set_time_limit(120s)
  var rng = random.new(seed)
  for home in header_count..header_count + small.journal_blocks {
    bytes = forged_descriptor(home, edit rng)
    for _ in 0..20 {
      var disk = FlakyDisk(SimulatedDisk.new(100, block))
      var volume = with Device = edit disk { Volume.format(small) }
      with Device = edit disk {
        volume.create(1)
        volume.write(1, 0, bytes)
      }

      tear(edit disk, volume, :truncate(1, 4 * strip), rng.below(2), rng.next())
    }
  }
}
