// Formats a device again, with another block size.
import rangeswap { Volume, VolumeError }
import ../device { BlockSize, Device, DeviceError, Geometry }
import ./helpers { pattern }

const mebibyte = 1 << 20
const block_sizes: [BlockSize; 6] = [256, 512, 1000, 4096, 65_536, mebibyte]

// One array of bytes, as a file is, whose block size can be changed.
type ArrayDisk { bytes: List<u8>, block_size: BlockSize, changes: Int = 0 }

fn ArrayDisk.new(size: Size, block_size: BlockSize) -> ArrayDisk {
  ArrayDisk { bytes: List.filled(size, u8(0)), block_size }
}

ArrayDisk is Device {
  fn geometry(self) -> Geometry {
    Geometry { block_size: @block_size, blocks: @bytes.size / @block_size }
  }

  fn read(self, block: Size, edit into: [u8]) fails DeviceError {
    expect into.size % @block_size == 0
    into.copy_from(@bytes[block * @block_size..][..into.size])
  }

  fn write(edit self, block: Size, bytes: [u8]) fails DeviceError {
    expect bytes.size % @block_size == 0
    @bytes[block * @block_size..][..bytes.size].copy_from(bytes)
    @changes += 1
  }

  fn flush(edit self) fails DeviceError { @changes += 1 }
}

// Expects that the old volume can't be mounted or used, and that trying doesn't change the device.
fn ArrayDisk.expect_erased(edit self, edit older: Volume) {
  (new_size, changes) = (@block_size, @changes)
  @block_size = older.block_size()
  with Device = edit self { expect Volume.mount() fails VolumeError(_) }
  for size in [older.block_size(), new_size] {
    @block_size = size
    with Device = edit self {
      expect older.read(1, 0, 100) fails VolumeError.superseded
      expect older.write(1, 0, "x") fails VolumeError.superseded
    }
  }

  expect @changes == changes
}

test "a format erases the old volume, whatever the two block sizes" {
  set_time_limit(120s)
  (old_size, new_size) = (block_sizes[each(0..6)], block_sizes[each(0..6)])
  if old_size == new_size { return }
  program = concat(["new program", pattern(5 * mebibyte)])
  for has_file in [true, false] {
    var disk = ArrayDisk.new(100 * mebibyte, old_size)
    var older = with Device = edit disk { Volume.format() }
    with Device = edit disk {
      older.create(1)
      older.write(1, 0, "old program")
    }

    disk.block_size = new_size
    with Device = edit disk {
      var newer = Volume.format()
      if has_file {
        newer.create(1)
        newer.write(1, 0, program)
      }
    }

    disk.expect_erased(edit older)
    with Device = edit disk {
      volume = Volume.mount()
      found = volume.files().map(file => volume.read(file, 0, 6 * mebibyte))
      expect found.size == Int(has_file) and found.all(bytes => bytes == program)
    }
  }
}
