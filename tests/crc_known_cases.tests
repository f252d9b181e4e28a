// Cuts the very files that once fooled the journal's checksums, with the power failing at every
// write and flush.
import crc
import rangeswap { FileId, Volume, VolumeError }
import ../device { Device, DeviceError }
import ../simulated { SimulatedDisk }
import ./flaky { FlakyDisk }
import ./scene { interrupt, stop_everywhere }

// Each record is 16 bytes: 12 of text, and then that text's CRC-32C.
fn records(name: Str, count: Size) -> List<u8> {
  var bytes = List<u8>()
  for i in 0..count {
    text = "{name} {i}".pad_end(12)
    bytes.extend(text)
    bytes.put_le32(crc.crc32c(0, text))
  }

  bytes
}

fn add_file(edit volume: Volume, file: FileId, bytes: [u8]) {
  volume.create(file)
  volume.write(file, 0, bytes)
}

fn all_files(volume: Volume) -> List<List<u8>> {
  volume.files().map(file => volume.read(file, 0, volume.size(file)))
}

// Stops the cut at each of its writes and flushes, with each of 1,000 seeds. `open` returns the
// Volume that makes it.
fn stop_cut(
  prepared: FlakyDisk,
  file: FileId,
  size: Size,
  open: fn(edit FlakyDisk) -> Volume fails DeviceError | VolumeError,
) {
  for seed in 0..1000 {
    stop_everywhere(prepared, (edit disk, calls) => {
      var volume = open(edit disk)
      scene = interrupt(edit disk, edit volume, :truncate(file, size), calls, u64(seed))
      disk.power_cycle(u64(seed))
      _ = scene.has_happened_on(edit disk)
      expect calls < 100
      scene.is_done
    })
  }
}

fn blank_disk() -> FlakyDisk { FlakyDisk(SimulatedDisk.new(1000)) }

test "a file of records that end in their own CRC doesn't get another file's" {
  set_time_limit(120s)
  var prepared = blank_disk()
  with Device = edit prepared {
    var volume = Volume.format()
    add_file(edit volume, 1, records("news", 256))
    add_file(edit volume, 2, records("film", 256))
    volume = Volume.mount()
    volume.truncate(1, 64)
    expect all_files(volume) == [records("news", 4), records("film", 256)]
  }

  stop_cut(prepared, 2, 64, (edit disk) => disk.mount())
}

test "records that were cut off don't come back" {
  set_time_limit(120s)
  stop_cut(blank_disk(), 1, 64, (edit disk) => {
    with Device = edit disk {
      var volume = Volume.format()
      add_file(edit volume, 1, records("news", 1024))
      for size in [12_352, 8256, 4160] { volume.truncate(1, size) }
      expect all_files(volume) == [records("news", 260)]
      volume
    }
  })
}

test "bytes that were chosen to pass for a descriptor don't lock away the volume" {
  set_time_limit(120s)
  stop_cut(blank_disk(), 1, 36, (edit disk) => {
    with Device = edit disk {
      var volume = Volume.format()
      add_file(edit volume, 1, chosen_caption())
      volume
    }
  })
}

fn chosen_caption() -> List<u8> {
  concat(["The weather is fine. Tonight: ra", [0x7e, 0xe6, 0xb8, 0xad], " and more"])
}
