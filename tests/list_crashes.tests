// Stops a list at every write and flush that it makes, and the mount that follows too.
import random { Rng }
import rangeswap { ExchangeList, Stamp, Volume, VolumeError }
import ../device { Device, DeviceError }
import ../simulated { SimulatedDisk }
import ./calls { read_all }
import ./flaky { FlakyDisk }
import ./helpers {
  Contents, any_seed, block, contents, corrections, create_files, fill_disk, fragmented, pattern,
  program, scratch, small,
}
import ./random_ranges { Sizes }

data Scene {
  disk: SimulatedDisk,
  request: ExchangeList,
  scratch_stamp: Stamp,
  before: Contents,
  free: Size,
  data_blocks: Size,
}

// `prepare` formats the device, and returns a list and how many blocks to leave free.
fn new_scene(
  prepare: fn(edit SimulatedDisk) -> (ExchangeList, Size) fails DeviceError | VolumeError,
) -> Scene {
  var disk = SimulatedDisk.new(700, block)
  data_blocks = with Device = copy disk { Volume.format(small).free_blocks() }
  (request, free) = prepare(edit disk)
  (scratch_stamp, before) = with Device = edit disk {
    var volume = Volume.mount()
    fill_disk(edit volume, free)
    (volume.stamp(scratch), contents(volume))
  }

  Scene { disk, request, scratch_stamp, before, free, data_blocks }
}

// Expects all of the list or none, with every block accounted for, and returns which.
fn Scene.has_happened(self, edit volume: Volume) -> Bool {
  after = @before.with_ranges_exchanged(@request.ranges)
  happened = volume.stamp(program) != @request.target
  expect (volume.stamp(scratch) != @scratch_stamp) == happened
  expect contents(volume) == if happened { after } else { @before }
  filler = read_all(volume, @data_blocks)[0]
  expect filler == pattern(filler.size)

  if happened {
    expect volume.exchange_list(@request) fails VolumeError.changed
  } else {
    expect volume.free_blocks() == @free
    _ = volume.exchange_list(@request)
    expect contents(volume) == after
  }

  _ = volume.exchange_list(ExchangeList { ..@request, target: volume.stamp(program) })
  expect contents(volume) == @before and volume.free_blocks() == @free
  happened
}

// Returns how many of the stops came before the list had happened, and how many after.
fn Scene.stop_at_every_call(self, edit rng: Rng) -> (Int, Int) {
  var absent = 0
  for calls in 0..2000 {
    var disk = FlakyDisk(@disk), has_begun = false
    var volume = with Device = edit disk { Volume.mount() }
    disk.fail_after(calls, any_seed(edit rng))
    is_done = with Device = edit disk {
      {
        _ = volume.begin_exchange_list(@request)
        has_begun = true
        while volume.advance() {}
        true
      } catch DeviceError(_) {
        false
      }
    }

    volume = disk.restart(edit rng)
    happened = with Device = edit disk { @has_happened(edit volume) }
    expect happened or not has_begun
    if not happened { absent += 1 }
    if is_done { return (absent, calls - absent) }
  }

  panic("the list never finished")
}

test "forty ranges that share their edges are whole or absent, wherever the power fails" {
  set_time_limit(120s)
  var rng = random.new(each(1, 2, 3, 4, 5, 6))
  scene = new_scene((edit disk) => with Device = edit disk {
    var volume = Volume.format(small)
    create_files(edit volume, Contents { program: pattern(41_216), scratch: pattern(41_216, 99) })
    ranges =
      List<(Size, Size, Size)>.filled_by(40, i => (1024 * i + 100, 1024 * (39 - i) + 100, 1000))
    (corrections(volume, ranges), 126)
  })

  (absent, whole) = scene.stop_at_every_call(edit rng)
  expect absent > 20 and whole > 20
}

test "any list is whole or absent, wherever the power fails" (seed: u64) {
  set_time_limit(120s)
  var rng = random.new(seed)
  scene = new_scene((edit disk) => with Device = edit disk {
    volume = fragmented(30)
    sizes = Sizes { target: volume.size(program), source: volume.size(scratch), block }
    var ranges = sizes.random_ranges(edit rng)
    while ranges.all(range => range.size == 0) { ranges = sizes.random_ranges(edit rng) }
    (ExchangeList { ..corrections(volume, []), ranges }, sizes.enough_for(ranges))
  })

  _ = scene.stop_at_every_call(edit rng)
}

test "a write that takes the blocks which a list held can't bring the list back" (seed: u64) {
  set_time_limit(120s)
  var rng = random.new(seed), prepared = SimulatedDisk.new(400, block)
  (request, after) = with Device = edit prepared {
    volume = fragmented(12)
    request = corrections(volume, [(5, 5, 3 * block), (6 * block + 1, 0, 5), (9 * block, 1000, 99)])
    (request, contents(volume).with_ranges_exchanged(request.ranges))
  }

  for calls in 0..60 {
    var disk = FlakyDisk(prepared)
    with Device = edit disk {
      var volume = Volume.mount()
      volume.create(0)
      _ = volume.begin_exchange_list(request)
      Device.fail_after(calls, any_seed(edit rng))
      volume.write(0, 0, pattern(8 * block)) catch DeviceError(_) {}
    }

    volume = disk.restart(edit rng)
    with Device = edit disk { expect contents(volume) == after }
  }
}

test "a mount finishes a list whose staging area comes straight after the longest file's last block" {
  with Device = SimulatedDisk.new(400, block) {
    var volume = Volume.format(small)
    before = Contents { program: pattern(1024), scratch: pattern(1024, 3) }
    create_files(edit volume, before)
    volume.create(0)
    volume.write(0, (1 << 56) - 3, "xyz")
    (request, free) = (corrections(volume, [(1, 1, 5), (300, 300, 5)]), volume.free_blocks())
    _ = volume.begin_exchange_list(request)

    volume = Volume.mount()
    expect contents(volume) == before.with_ranges_exchanged(request.ranges)
    expect volume.read(0, (1 << 56) - 3, 9) == "xyz".bytes and volume.free_blocks() == free
  }
}
