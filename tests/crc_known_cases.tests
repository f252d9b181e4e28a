// Cuts the very files that once fooled the journal's checksums, with the power failing at every
// write and flush.
import crc
import rangeswap { FileId, Volume }
import ../device { Device, DeviceError }
import ../simulated { SimulatedDisk }

// Each record is 16 bytes: 12 of text, and then that text's CRC-32C.
fn records(name: Str, count: Size) -> List<u8> {
  var bytes = List<u8>()
  for i in 0..count {
    text = "{name} {i}".pad_end(12)
    bytes.extend(text)
    bytes.put_le32(crc.crc32c(0, text))
  }

  bytes
}

fn add_file(edit volume: Volume, file: FileId, bytes: [u8]) {
  volume.create(file)
  volume.write(file, 0, bytes)
}

fn all_files(volume: Volume) -> List<List<u8>> {
  volume.files().map(file => volume.read(file, 0, volume.size(file)))
}

// Stops the cut at each of its writes and flushes, with each seed. After a power cut and a mount,
// the file has to be cut or as it was, and every other file as it was.
fn stop_everywhere(
  blank: SimulatedDisk,
  file: FileId,
  size: Size,
  seeds: Size,
  prepare: fn(edit SimulatedDisk) -> Volume fails DeviceError | rangeswap.VolumeError,
) {
  for seed in 0..seeds {
    for calls in 0..100 {
      var disk = copy blank
      var volume = prepare(edit disk)
      before = with Device = edit disk { all_files(volume) }
      var after = copy before
      after[volume.files().find(file) else panic("the file exists")].truncate(size)

      disk.fail_after(calls, u64(seed))
      is_done = with Device = edit disk {
        {
          volume.truncate(file, size)
          true
        } catch DeviceError(_) {
          false
        }
      }

      disk.power_cycle(u64(seed))
      found = with Device = edit disk { all_files(Volume.mount()) }
      expect found == after or (found == before and not is_done)
      if is_done { break }
      expect calls < 99
    }
  }
}

test "a file of records that end in their own CRC doesn't get another file's" {
  set_time_limit(120s)
  var prepared = SimulatedDisk.new(1000)
  with Device = edit prepared {
    var volume = Volume.format()
    add_file(edit volume, 1, records("news", 256))
    add_file(edit volume, 2, records("film", 256))
    volume = Volume.mount()
    volume.truncate(1, 64)
    expect all_files(volume) == [records("news", 4), records("film", 256)]
  }

  stop_everywhere(prepared, 2, 64, 1000, (edit disk) => with Device = edit disk { Volume.mount() })
}

test "records that were cut off don't come back" {
  set_time_limit(120s)
  stop_everywhere(SimulatedDisk.new(1000), 1, 64, 1000, (edit disk) => {
    with Device = edit disk {
      var volume = Volume.format()
      add_file(edit volume, 1, records("news", 1024))
      for size in [12_352, 8256, 4160] { volume.truncate(1, size) }
      expect all_files(volume) == [records("news", 260)]
      volume
    }
  })
}

test "bytes that were chosen to pass for a descriptor don't lock away the volume" {
  set_time_limit(120s)
  stop_everywhere(SimulatedDisk.new(1000), 1, 36, 1000, (edit disk) => {
    with Device = edit disk {
      var volume = Volume.format()
      add_file(edit volume, 1, chosen_caption())
      volume
    }
  })
}

fn chosen_caption() -> List<u8> {
  concat(["The weather is fine. Tonight: ra", [0x7e, 0xe6, 0xb8, 0xad], " and more"])
}
