// Creating, reading, writing and removing files.
import rangeswap { FileId, Options, Stamp, Volume, VolumeError }
import ../device { Device, DeviceError }
import ../simulated { SimulatedDisk }
import ./helpers { gets_through, pattern, small }

with Device = SimulatedDisk.new(400, 256)

test "files, sizes and stamps outlast a power cut" {
  var volume = Volume.format(small)
  for file in 0..40 by 3 { volume.create(u32(file), file * 1000) }
  stamp = volume.stamp(39)

  Device.power_cycle(1)
  volume = Volume.mount()
  expect volume.files() == List.filled_by(14, i => u32(3 * i))
  expect volume.size(39) == 39_000 and volume.stamp(39) == stamp
}

test "a file's id has to be free, and within the volume's limit" {
  var volume = Volume.format(small)
  volume.create(1)
  expect volume.create(1) fails VolumeError.file_exists
  expect volume.create(40) fails VolumeError.file_id_too_large
  expect volume.size(each(2, 40)) fails VolumeError.no_such_file
}

test "a device with no room for data isn't formatted" {
  expect Volume.format(Options { journal_blocks: 300 }) fails VolumeError.too_small
  expect Volume.mount() fails VolumeError.not_formatted
}

test "after the device fails in a change, the volume has to be mounted again" {
  var outcomes = Set<List<FileId>>()
  for seed in 0..20 {
    var volume = Volume.format(small)
    Device.fail_after(0, u64(seed))
    expect volume.create(1) fails DeviceError { .. }
    Device.reconnect()
    expect volume.size(1) fails VolumeError.needs_mount
    expect volume.create(2) fails VolumeError.needs_mount
    outcomes.add(Volume.mount().files())
  }

  // The write that failed may have saved the whole transaction.
  expect outcomes.size == 2 and outcomes.has([]) and outcomes.has([1])
}

test "a write changes its own bytes, wherever it starts and ends" {
  at = each(0, 1, 255, 256, 700, 3000)
  size = each(1, 255, 256, 257, 5000)
  var volume = Volume.format(small), expected = List.filled(1000, u8(0xff))
  volume.create(1)
  volume.write(1, 0, expected)

  volume.write(1, at, pattern(size))
  expected.grow_to(at + size, 0)
  expected[at..at + size].copy_from(pattern(size))
  Device.power_cycle(1)
  volume = Volume.mount()
  expect volume.read(1, 0, 99_999) == expected
  expect volume.read(1, at, size) == pattern(size)
}

test "a read stops at the end of the file" {
  var volume = Volume.format(small)
  volume.create(1, 300)
  expect volume.read(1, 298, 10) == [0, 0]
  expect volume.read(1, each(300, 301, 1 << 56), 1 << 56).is_empty()
}

test "zeros take no blocks" {
  var volume = Volume.format(small)
  free = volume.free_blocks()
  volume.create(1)
  volume.write(1, 0, pattern(3 * 256))
  volume.write(1, 200, List.filled(400, u8(0)))
  expect volume.extents(1).map(extent => (extent.start, extent.count)) == [(0, 1), (2, 1)]
  expect volume.free_blocks() == free - 2
}

test "a file can be as long as the largest size, and no longer" {
  var volume = Volume.format(small)
  volume.create(1)
  volume.write(1, (1 << 56) - 3, "end")
  expect volume.write(1, (1 << 56) - 3, "ends") fails VolumeError.out_of_range
  expect Volume.mount().read(1, (1 << 56) - 4, 9) == [0, 'e', 'n', 'd']
}

test "a write that fills the volume keeps its first part, and leaves the volume usable" {
  var volume = Volume.format(small)
  bytes = pattern(400 * 256)
  volume.create(1)
  expect volume.write(1, 0, bytes) fails VolumeError.no_space
  expect volume.size(1) > 0 and volume.read(1, 0, bytes.size) == bytes[..volume.size(1)]
}

test "a power cut leaves the first part of a write" {
  calls = each(0..20)
  seed = u64(each(0..4) * 100 + calls)
  var volume = Volume.format(small), before = List.filled(9000, u8(0xff))
  volume.create(1)
  volume.write(1, 0, before)

  Device.fail_after(calls, ~seed)
  volume.write(1, 0, pattern(9000)) catch DeviceError(_) {}
  Device.power_cycle(seed)
  bytes = Volume.mount().read(1, 0, 9000)
  done = bytes.find_or_end(0xff)
  expect bytes == pattern(done) + before[done..]
}

test "a power cut leaves a removed file whole, or gone with all its blocks free" {
  calls = each(0..30)
  var volume = Volume.format(small)
  free = volume.free_blocks()
  volume.create(1)
  for i in 0..60 { volume.write(1, i * 512, "x") }
  bytes = volume.read(1, 0, 99_999)

  Device.fail_after(calls, ~u64(calls))
  is_done = gets_through(() => volume.remove(1))
  Device.power_cycle(u64(calls))
  volume = Volume.mount()
  if volume.files() == [1] {
    expect not is_done and volume.read(1, 0, 99_999) == bytes
  } else {
    volume.create(1, bytes.size)
    expect volume.free_blocks() == free and volume.extents(1).is_empty()
  }
}

test "a removal that has returned outlasts a power cut" (seed: u64) {
  var volume = Volume.format(small)
  volume.create(1)
  volume.remove(1)
  Device.power_cycle(seed)
  expect Volume.mount().files().is_empty()
}

test "no stamp comes back, wherever the power fails while a file is made, written and removed" (
  seed: u64,
) {
  var volume = Volume.format(small), seen = Set<Stamp>(), current: Stamp? = none
  for round in 0..60 {
    Device.fail_after(round % 12, seed +% u64(round))
    {
      loop {
        if current is none { volume.create(1) } else { volume.write(1, 0, "x") }
        current = volume.stamp(1)
        expect seen.add(volume.stamp(1))
        if seen.size % 3 == 0 {
          volume.remove(1)
          current = none
        }
      }
    } catch DeviceError(_) {}

    // The call that was cut off may have happened.
    Device.power_cycle(~seed +% u64(round))
    volume = Volume.mount()
    found: Stamp? = if volume.files().is_empty() { none } else { volume.stamp(1) }
    if found is some(stamp) and found != current { expect seen.add(stamp) }
    current = found
  }

  expect seen.size > 30
}
