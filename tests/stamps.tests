// A stamp is good only on the volume that gave it.
import bytes { Bytes }
import json { Json }
import rangeswap { Exchange, Volume, VolumeError }
import ../device { Device }
import ../simulated { SimulatedDisk }
import ./helpers { block, caption, correction, example, scratch }

const other_caption = "Ten o clock news now"

// The example, on 40 blocks of 256 bytes, as the package saved it before volumes had ids.
const without_id: [u8] = embed "without_id.img"

with Device = SimulatedDisk.new(1000)

test "a second device that's set up by the same steps refuses the first one's stamp" {
  (_, request) = example()
  with Device = SimulatedDisk.new(1000) {
    var other = example(other_caption).0
    expect other.exchange(request) fails VolumeError.changed
    expect other.begin_exchange(request) fails VolumeError.changed
    expect other.read_unchanged(request.target, 0, 100) fails VolumeError.changed
    expect caption(other) == other_caption
  }

  Device.power_cycle(1)
  var volume = Volume.mount()
  _ = volume.exchange(request)
  expect caption(volume) == "The weather is fine."
}

test "a stamp from before a format is refused" {
  (_, request) = example()
  var formatted = example(other_caption).0
  expect formatted.exchange(request) fails VolumeError.changed
  expect caption(Volume.mount()) == other_caption
}

fn disk_without_id() -> SimulatedDisk {
  var disk = SimulatedDisk.new(without_id.size / block, block)
  with Device = edit disk {
    Device.write(0, without_id)
    Device.flush()
  }

  disk
}

test "volumes from before there were ids keep their files, and are told apart once they're mounted" {
  var first = disk_without_id(), second = disk_without_id()
  request = with Device = edit first {
    volume = Volume.mount()
    expect caption(volume) == "The whether is fine."
    expect volume.read(scratch, 0, 100) == "\0\0\0\0weather".bytes
    correction(volume, 4, 4, 7)
  }

  with Device = edit second {
    var volume = Volume.mount()
    expect volume.exchange(request) fails VolumeError.changed
    expect caption(volume) == "The whether is fine."
  }

  first.power_cycle(1)
  with Device = edit first {
    var volume = Volume.mount()
    _ = volume.exchange(request)
    expect caption(volume) == "The weather is fine."
  }
}

data Job { request: Exchange }

Job is Json
Job is Bytes

test "a request that's saved as JSON or as bytes is good after a restart" {
  job = Job { request: example().1 }
  saved = json.decode<Job>(json.encode(job))
  expect bytes.try_decode<Job>(bytes.encode(job)) == saved
  Device.power_cycle(1)
  var volume = Volume.mount()
  _ = volume.exchange(saved.request)
  expect caption(volume) == "The weather is fine."
}
