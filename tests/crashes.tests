// Stops an exchange at every write and flush that it makes, and the mount that follows too.
import rangeswap { Exchange, Volume, VolumeError }
import ../core/layout { header_count }
import ../core/page { Page }
import ../device { Device, DeviceError }
import ../simulated { SimulatedDisk }
import ./flaky { FlakyDisk }
import ./helpers { block, contents, correction, fragmented, gets_through, small }
import ./scene { Scene, interrupt, stop_everywhere }

// Returns a disk that's ready for an exchange with four edges, which fills the journal several
// times.
fn prepare() -> (FlakyDisk, Exchange) {
  var disk = FlakyDisk(SimulatedDisk.new(400, block))
  request = with Device = edit disk { correction(fragmented(90), 3 * block + 100, 100, 82 * block) }

  (disk, request)
}

// Mounts the disk, and leaves it as it is when the program stops in the exchange.
fn stop_exchange(edit disk: FlakyDisk, request: Exchange, calls: Size, seed: u64) -> Scene {
  var volume = disk.mount()
  scene = interrupt(edit disk, edit volume, :exchange(request), calls, seed)
  disk.reconnect()
  scene
}

test "after a power cut at any point, the exchange is whole or absent, and a retry does it once" (
  seed: u64,
) {
  set_time_limit(120s)
  (prepared, request) = prepare()
  var outcomes = Set<Bool>(), writes = 0
  stop_everywhere(prepared, (edit stopped, calls) => {
    scene = stop_exchange(edit stopped, request, calls, ~seed +% u64(calls))
    for attempt in 0..6 {
      var disk = copy stopped
      disk.power_cycle(seed +% u64(calls * 10 + attempt))
      happened = scene.has_happened_on(edit disk)
      outcomes.add(happened)

      var volume = disk.mount()
      with Device = edit disk { scene.retry(edit volume, happened) }
    }

    writes = stopped.disk.traffic.writes - prepared.disk.traffic.writes
    scene.is_done
  })

  expect writes > 4 * small.journal_blocks and outcomes.size == 2
}

test "what a reader has seen after a crash isn't undone by a power cut" {
  set_time_limit(120s)
  (prepared, request) = prepare()
  for calls in 0..30 {
    for seed in 0..4 {
      var disk = copy prepared
      scene = stop_exchange(edit disk, request, calls, ~u64(calls * 10 + seed))
      happened = scene.has_happened_on(edit disk)
      disk.power_cycle(u64(calls * 10 + seed))
      expect scene.has_happened_on(edit disk) == happened
    }
  }
}

test "an exchange that has begun is finished, wherever the power fails in the mount" {
  set_time_limit(120s)
  (prepared, request) = prepare()
  var begun = prepared, volume = begun.mount()
  scene = with Device = edit begun { Scene(volume, :exchange(request)) }
  _ = with Device = edit begun { volume.begin_exchange(request) }

  stop_everywhere(begun, (edit disk, calls) => {
    disk.fail_after(calls, ~u64(calls))
    is_done = gets_through(() => disk.mount())
    disk.power_cycle(u64(calls))
    expect scene.has_happened_on(edit disk)
    is_done
  })
}

test "wherever the power fails in an exchange, either copy of the header gives the same files" (
  seed: u64,
) {
  set_time_limit(120s)
  (prepared, request) = prepare()
  stop_everywhere(prepared, (edit crashed, calls) => {
    scene = stop_exchange(edit crashed, request, calls, ~seed +% u64(calls))
    crashed.power_cycle(seed +% u64(calls))
    for lost in 0..header_count {
      var disk = copy crashed, intact = copy crashed
      with Device = edit disk {
        Device.write(lost, List.filled(block, u8(0)))

        // The power cut may have torn the other copy.
        _ = Page.load((lost + 1) % header_count, block) catch :damaged(_) { continue }
      }

      expect scene.has_happened_on(edit disk) == scene.has_happened_on(edit intact)
    }

    scene.is_done
  })
}

test "a power cut in a format leaves the old volume, no volume or an empty one" (seed: u64) {
  prepared = prepare().0
  before = with Device = copy prepared { contents(Volume.mount()) }
  stop_everywhere(prepared, (edit disk, calls) => {
    disk.fail_after(calls, ~seed +% u64(calls))
    is_done = with Device = edit disk { gets_through(() => Volume.format(small)) }
    disk.power_cycle(seed +% u64(calls))
    volume = disk.mount() catch VolumeError(reason) {
      // A header may be torn. But none is ever behind the journal, or ahead of its pages.
      expect reason is :not_formatted | :damaged("the header")
      return is_done
    }

    with Device = edit disk {
      expect volume.files().is_empty() or contents(volume) == before
    }

    is_done
  })
}

test "a format that's cut off straight after an exchange doesn't leave half of it" {
  var exchanged = SimulatedDisk.new(400, block)
  after = with Device = edit exchanged {
    var volume = fragmented(47)
    _ = volume.exchange(correction(volume, 0, 0, 47 * block))
    contents(volume)
  }

  // The format has erased both headers, and its first flush fails.
  exchanged.fail_after(2)
  with Device = edit exchanged { expect Volume.format(small) fails DeviceError { .. } }
  for seed in 0..300 {
    var disk = copy exchanged
    disk.power_cycle(u64(seed))
    with Device = edit disk {
      volume = Volume.mount() catch VolumeError(reason) {
        expect reason is :not_formatted | :damaged("the header")
        continue
      }

      expect contents(volume) == after
    }
  }
}
