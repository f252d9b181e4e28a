// Formats a device again, with another block size.
import random { Rng }
import rangeswap { Options, Volume, VolumeError }
import ../core/layout { header_count }
import ../device { BlockSize, Device, DeviceError, Geometry }
import ./helpers { pattern }

const mebibyte = 1 << 20
const block_sizes: [BlockSize; 6] = [256, 512, 1000, 4096, 65_536, mebibyte]

// One array of bytes, as a file is, whose block size can be changed.
type ArrayDisk { bytes: List<u8>, block_size: BlockSize, changes: Int = 0 }

fn ArrayDisk.new(size: Size, block_size: BlockSize) -> ArrayDisk {
  ArrayDisk { bytes: List.filled(size, u8(0)), block_size }
}

ArrayDisk is Device {
  fn geometry(self) -> Geometry {
    Geometry { block_size: @block_size, blocks: @bytes.size / @block_size }
  }

  fn read(self, block: Size, edit into: [u8]) fails DeviceError {
    expect into.size % @block_size == 0
    into.copy_from(@bytes[block * @block_size..][..into.size])
  }

  fn write(edit self, block: Size, bytes: [u8]) fails DeviceError {
    expect bytes.size % @block_size == 0
    @bytes[block * @block_size..][..bytes.size].copy_from(bytes)
    @changes += 1
  }

  fn flush(edit self) fails DeviceError { @changes += 1 }
}

// Expects that the old volume can't be mounted or used, and that trying doesn't change the device.
fn ArrayDisk.expect_erased(edit self, edit older: Volume) {
  (new_size, changes) = (@block_size, @changes)
  @block_size = older.block_size()
  with Device = edit self { expect Volume.mount() fails VolumeError(_) }
  for size in [older.block_size(), new_size] {
    @block_size = size
    with Device = edit self {
      expect older.read(1, 0, 100) fails VolumeError.superseded
      expect older.write(1, 0, "x") fails VolumeError.superseded
    }
  }

  expect @changes == changes
}

test "a format erases the old volume, whatever the two block sizes" {
  set_time_limit(120s)
  (old_size, new_size) = (block_sizes[each(0..6)], block_sizes[each(0..6)])
  if old_size == new_size { return }
  program = concat(["new program", pattern(5 * mebibyte)])
  for has_file in [true, false] {
    var disk = ArrayDisk.new(100 * mebibyte, old_size)
    var older = with Device = edit disk { Volume.format() }
    with Device = edit disk {
      older.create(1)
      older.write(1, 0, "old program")
    }

    disk.block_size = new_size
    with Device = edit disk {
      var newer = Volume.format()
      if has_file {
        newer.create(1)
        newer.write(1, 0, program)
      }
    }

    disk.expect_erased(edit older)
    with Device = edit disk {
      volume = Volume.mount()
      found = volume.files().map(file => volume.read(file, 0, 6 * mebibyte))
      expect found.size == Int(has_file) and found.all(bytes => bytes == program)
    }
  }
}

// Fills file 1 so that it puts the old header's second copy back where it was.
fn plant_old_header(edit volume: Volume, header: [u8]) {
  volume.create(1)
  volume.write(1, 0, "x")
  start = (volume.extents(1)[0].block + 1) * volume.block_size()
  volume.write(1, volume.block_size(), pattern(header.size - start) + header)
}

fn any_size(edit rng: Rng) -> BlockSize { 256 + rng.below(1 << rng.below(17)) }

fn random_options(edit rng: Rng) -> Options {
  Options { journal_blocks: 16 + rng.below(3), max_files: 2 }
}

// What happens to the new volume before the old one is tried.
type Sequel = nothing | planted_header | lost_copy | planted_header_and_lost_copy | erased_headers

test "nothing that happens to the new volume brings back the old one" (sequel: Sequel, seed: u64) {
  set_time_limit(120s)
  var rng = random.new(seed)
  is_planted = sequel is :planted_header | :planted_header_and_lost_copy
  var old_size = any_size(edit rng), new_size = any_size(edit rng)

  // A file can only be where the old header was if that's past the new volume's metadata.
  if is_planted {
    new_size = 4096 + rng.below(1000)
    old_size = 70 * new_size + rng.below(new_size)
  }

  if old_size == new_size { return }

  // The smallest of these devices has just room for a volume.
  var disk = ArrayDisk.new(max(old_size, new_size) * (26 + rng.below(20)), old_size)
  var older = with Device = edit disk { Volume.format(random_options(edit rng)) } catch :too_small {
    return
  }

  header = copy disk.bytes[old_size..2 * old_size]
  disk.block_size = new_size
  var newer = with Device = edit disk { Volume.format(random_options(edit rng)) } catch :too_small {
    return
  }

  if is_planted {
    with Device = edit disk { plant_old_header(edit newer, header) }
    expect disk.bytes[old_size..2 * old_size] == header
  }

  // A power cut can leave noise in one copy, and a format that's cut off can erase both.
  if sequel is :lost_copy | :planted_header_and_lost_copy {
    disk.bytes[rng.below(header_count) * new_size..][..new_size].copy_from(rng.bytes(new_size))
  }

  if sequel is :erased_headers { disk.bytes[..header_count * new_size].fill(0) }
  disk.expect_erased(edit older)
  if sequel is not :erased_headers {
    with Device = edit disk { expect Volume.mount().files() == newer.files() }
  }
}
