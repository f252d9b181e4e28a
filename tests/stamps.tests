// A stamp is good only on the volume that gave it.
import bytes { Bytes }
import json { Json }
import random
import rangeswap { Exchange, Stamp, Volume, VolumeError }
import ../device { Device }
import ../simulated { SimulatedDisk }
import ./calls { Files, random_call }
import ./helpers { block, caption, correction, disk_of, example, refusal, scratch, small }

const other_caption = "Ten o clock news now"

// The example, on 40 blocks of 256 bytes, as the package saved it before volumes had ids.
const without_id: [u8] = embed "without_id.img"

with Device = SimulatedDisk.new(1000)

test "a second device that's set up by the same steps refuses the first one's stamp" {
  (_, request) = example()
  with Device = SimulatedDisk.new(1000) {
    var other = example(other_caption).0
    expect other.exchange(request) fails VolumeError.changed
    expect other.begin_exchange(request) fails VolumeError.changed
    expect other.read_unchanged(request.target, 0, 100) fails VolumeError.changed
    expect caption(other) == other_caption
  }

  Device.power_cycle(1)
  var volume = Volume.mount()
  _ = volume.exchange(request)
  expect caption(volume) == "The weather is fine."
}

test "a stamp from before a format is refused" {
  (_, request) = example()
  var formatted = example(other_caption).0
  expect formatted.exchange(request) fails VolumeError.changed
  expect caption(Volume.mount()) == other_caption
}

// Formats the device, and makes the calls and mounts that the seed chooses. Returns the volume, and
// every stamp that it has given.
fn set_up(seed: u64) -> (Volume, Set<Stamp>) {
  var rng = random.new(seed), volume = Volume.format(small), files = Files(), stamps = Set<Stamp>()
  for _ in 0..=rng.below(20) {
    call = random_call(volume, files, edit rng)
    call.make(edit volume)
    files = call.applied(files)
    if rng.below(5) == 0 { volume = Volume.mount() }
    for file in volume.files() { stamps.add(volume.stamp(file)) }
  }

  (volume, stamps)
}

type Place = another_device | same_device

test "however alike two volumes are, each call takes the other's stamps as stale" (
  place: Place,
  seed: u64,
) {
  var disk = SimulatedDisk.new(600, block)
  stamps = with Device = edit disk { set_up(seed).1 }
  if place is :another_device { disk = SimulatedDisk.new(600, block) }
  with Device = take disk {
    var other = set_up(seed).0
    for target in stamps {
      reason: VolumeError = if other.files().has(target.file) { :changed } else { :no_such_file }
      request = Exchange { target, target_at: 0, source: 1, source_at: 0, size: 1 }
      expect refusal(() => other.exchange(request)) == reason
      expect refusal(() => other.begin_exchange(request)) == reason
      expect refusal(() => other.read_unchanged(target, 0, 1)) == reason
    }
  }
}

test "volumes from before there were ids keep their files, and are told apart once they're mounted" {
  var first = disk_of(without_id), second = disk_of(without_id)
  request = with Device = edit first {
    volume = Volume.mount()
    expect caption(volume) == "The whether is fine."
    expect volume.read(scratch, 0, 100) == "\0\0\0\0weather".bytes
    correction(volume, 4, 4, 7)
  }

  with Device = edit second {
    var volume = Volume.mount()
    expect volume.exchange(request) fails VolumeError.changed
    expect caption(volume) == "The whether is fine."
  }

  first.power_cycle(1)
  with Device = edit first {
    var volume = Volume.mount()
    _ = volume.exchange(request)
    expect caption(volume) == "The weather is fine."
  }
}

test "a volume from before there were ids shuts out its older Volume too" {
  with Device = disk_of(without_id) {
    older = Volume.mount()
    expect caption(Volume.mount()) == "The whether is fine."
    expect caption(older) fails VolumeError.superseded
  }
}

data Job { request: Exchange }

Job is Json
Job is Bytes

test "a request that's saved as JSON or as bytes is good after a restart" {
  job = Job { request: example().1 }
  saved = json.decode<Job>(json.encode(job))
  expect bytes.try_decode<Job>(bytes.encode(job)) == saved
  Device.power_cycle(1)
  var volume = Volume.mount()
  _ = volume.exchange(saved.request)
  expect caption(volume) == "The weather is fine."
}
