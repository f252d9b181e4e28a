// Creating, reading, writing and removing files.
import rangeswap { Options, Volume, VolumeError }
import ../device { Device, DeviceError }
import ../simulated { SimulatedDisk }

const small = Options { journal_blocks: 16, max_files: 40 }

with Device = SimulatedDisk.new(400, 256)

test "files, sizes and stamps outlast a power cut" {
  var volume = Volume.format(small)
  for file in 0..40 by 3 { volume.create(u32(file), file * 1000) }
  stamp = volume.stamp(39)

  Device.power_cycle(1)
  volume = Volume.mount()
  expect volume.files() == List.filled_by(14, i => u32(3 * i))
  expect volume.size(39) == 39_000 and volume.stamp(39) == stamp
}

test "a file's id has to be free, and within the volume's limit" {
  var volume = Volume.format(small)
  volume.create(1)
  expect volume.create(1) fails VolumeError.file_exists
  expect volume.create(40) fails VolumeError.file_id_too_large
  expect volume.size(each(2, 40)) fails VolumeError.no_such_file
}

test "a device with no room for data isn't formatted" {
  expect Volume.format(Options { journal_blocks: 300 }) fails VolumeError.too_small
  expect Volume.mount() fails VolumeError.not_formatted
}

test "after the device fails in a change, the volume has to be mounted again" {
  var volume = Volume.format(small)
  Device.fail_after(0)
  expect volume.create(1) fails DeviceError { .. }
  Device.reconnect()
  expect volume.size(1) fails VolumeError.needs_mount
  expect volume.create(2) fails VolumeError.needs_mount
  expect Volume.mount().files().is_empty()
}
