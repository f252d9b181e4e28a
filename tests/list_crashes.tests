// Stops a list at every write and flush that it makes, and the mount that follows too.
import random { Rng }
import rangeswap { ExchangeList, Volume }
import ../device { Device, DeviceError }
import ../simulated { SimulatedDisk }
import ./flaky { FlakyDisk }
import ./helpers {
  Contents, any_seed, block, contents, corrections, create_files, fill_disk, fragmented,
  gets_through, pattern, program, scratch, small,
}
import ./random_ranges { Sizes }
import ./scene { interrupt, stop_everywhere }

// Leaves that many blocks free, and stops the list everywhere. Returns how many of the stops came
// before it had happened, and how many after.
fn stop_list(
  take prepared: FlakyDisk,
  request: ExchangeList,
  free: Size,
  edit rng: Rng,
) -> (Int, Int) {
  var volume = prepared.mount(), absent = 0, whole = 0
  with Device = edit prepared { fill_disk(edit volume, free) }

  stop_everywhere(prepared, (edit disk, calls) => {
    volume = disk.mount()
    scene =
      interrupt(edit disk, edit volume, :begin_exchange_list(request), calls, any_seed(edit rng))
    expect scene.free == free and scene.before[0] == pattern(scene.before[0].size)
    is_finished = scene.is_done and with Device = edit disk {
      gets_through(() => {
        while volume.advance() {}
      })
    }

    volume = disk.restart(edit rng)
    with Device = edit disk {
      happened = scene.has_happened(edit volume)
      if not happened { absent += 1 } else if not is_finished { whole += 1 }
      scene.retry(edit volume, happened)
      scene.undo(edit volume)
    }

    is_finished
  })

  (absent, whole)
}

test "forty ranges that share their edges are whole or absent, wherever the power fails" {
  set_time_limit(120s)
  var rng = random.new(each(1, 2, 3, 4, 5, 6)), disk = FlakyDisk(SimulatedDisk.new(700, block))
  request = with Device = edit disk {
    var volume = Volume.format(small)
    create_files(edit volume, Contents { program: pattern(41_216), scratch: pattern(41_216, 99) })
    ranges =
      List<(Size, Size, Size)>.filled_by(40, i => (1024 * i + 100, 1024 * (39 - i) + 100, 1000))
    corrections(volume, ranges)
  }

  (absent, whole) = stop_list(disk, request, 126, edit rng)
  expect absent > 20 and whole > 20
}

test "any list is whole or absent, wherever the power fails" (seed: u64) {
  set_time_limit(120s)
  var rng = random.new(seed), disk = FlakyDisk(SimulatedDisk.new(700, block))
  volume = with Device = edit disk { fragmented(30) }
  sizes = Sizes { target: volume.size(program), source: volume.size(scratch), block }
  var ranges = sizes.random_ranges(edit rng)
  while ranges.all(range => range.size == 0) { ranges = sizes.random_ranges(edit rng) }
  request = ExchangeList { ..corrections(volume, []), ranges }
  _ = stop_list(disk, request, sizes.enough_for(ranges), edit rng)
}

test "a write that takes the blocks which a list held can't bring the list back" (seed: u64) {
  set_time_limit(120s)
  var rng = random.new(seed), prepared = SimulatedDisk.new(400, block)
  (request, after) = with Device = edit prepared {
    volume = fragmented(12)
    request = corrections(volume, [(5, 5, 3 * block), (6 * block + 1, 0, 5), (9 * block, 1000, 99)])
    (request, contents(volume).with_ranges_exchanged(request.ranges))
  }

  for calls in 0..60 {
    var disk = FlakyDisk(prepared)
    with Device = edit disk {
      var volume = Volume.mount()
      volume.create(0)
      _ = volume.begin_exchange_list(request)
      Device.fail_after(calls, any_seed(edit rng))
      volume.write(0, 0, pattern(8 * block)) catch DeviceError(_) {}
    }

    volume = disk.restart(edit rng)
    with Device = edit disk { expect contents(volume) == after }
  }
}

test "a mount finishes a list whose staging area comes straight after the longest file's last block" {
  with Device = SimulatedDisk.new(400, block) {
    var volume = Volume.format(small)
    before = Contents { program: pattern(1024), scratch: pattern(1024, 3) }
    create_files(edit volume, before)
    volume.create(0)
    volume.write(0, (1 << 56) - 3, "xyz")
    (request, free) = (corrections(volume, [(1, 1, 5), (300, 300, 5)]), volume.free_blocks())
    _ = volume.begin_exchange_list(request)

    volume = Volume.mount()
    expect contents(volume) == before.with_ranges_exchanged(request.ranges)
    expect volume.read(0, (1 << 56) - 3, 9) == "xyz".bytes and volume.free_blocks() == free
  }
}
