// Stops an exchange at every write and flush that it makes, and the mount that follows too.
import rangeswap { Exchange, Volume, VolumeError }
import ../core/layout { header_count }
import ../core/page { Page }
import ../device { Device, DeviceError }
import ../simulated { SimulatedDisk }
import ./helpers { Contents, block, contents, correction, fragmented, program, scratch }

// A disk that's ready for an exchange with four edges, which fills the journal several times.
data Scene {
  disk: SimulatedDisk,
  request: Exchange,
  before: Contents,
  after: Contents,
  blocks: Int,
}

fn new_scene() -> Scene {
  var disk = SimulatedDisk.new(400, block)
  (request, before, blocks) = with Device = edit disk {
    volume = fragmented(90)
    request = correction(volume, 3 * block + 100, 100, 82 * block)
    (request, contents(volume), data_blocks(volume))
  }

  Scene { disk, request, before, after: before.exchanged(request), blocks }
}

// Counts the blocks that are free or in a file.
fn data_blocks(volume: Volume) -> Int {
  extents = volume.extents(program) + volume.extents(scratch)
  volume.free_blocks() + extents.sum(extent => extent.count)
}

// Returns the disk as it is when the program stops, and whether the exchange had returned.
fn Scene.stop_after(self, calls: Size, seed: u64) -> (SimulatedDisk, Bool) {
  var disk = @disk
  var volume = with Device = edit disk { Volume.mount() }
  disk.fail_after(calls, seed)
  is_done = with Device = edit disk {
    {
      _ = volume.exchange(@request)
      true
    } catch DeviceError(_) {
      false
    }
  }

  disk.reconnect()
  (disk, is_done)
}

// Mounts the disk, expects all of the exchange or none, and returns which.
fn Scene.has_happened(self, edit disk: SimulatedDisk) -> Bool {
  with Device = edit disk {
    var volume = Volume.mount()
    expect not volume.advance()
    happened = volume.stamp(program) != @request.target
    expect contents(volume) == if happened { @after } else { @before }
    expect data_blocks(volume) == @blocks
    happened
  }
}

test "after a power cut at any point, the exchange is whole or absent, and a retry does it once" (
  seed: u64,
) {
  set_time_limit(120s)
  scene = new_scene()
  var outcomes = Set<Bool>()
  for calls in 0..1000 {
    (stopped, is_done) = scene.stop_after(calls, ~seed +% u64(calls))
    for attempt in 0..6 {
      var disk = copy stopped
      disk.power_cycle(seed +% u64(calls * 10 + attempt))
      happened = scene.has_happened(edit disk)
      expect happened or not is_done
      outcomes.add(happened)

      with Device = edit disk {
        var volume = Volume.mount()
        is_refused = {
          _ = volume.exchange(scene.request)
          false
        } catch :changed {
          true
        }

        expect is_refused == happened and contents(volume) == scene.after
      }
    }

    if is_done {
      writes = stopped.traffic.writes - scene.disk.traffic.writes
      expect writes > 4 * helpers.small.journal_blocks and outcomes.size == 2
      return
    }
  }

  panic("the exchange never finished")
}

test "what a reader has seen after a crash isn't undone by a power cut" {
  set_time_limit(120s)
  scene = new_scene()
  for calls in 0..30 {
    for seed in 0..4 {
      var disk = scene.stop_after(calls, ~u64(calls * 10 + seed)).0
      happened = scene.has_happened(edit disk)
      disk.power_cycle(u64(calls * 10 + seed))
      expect scene.has_happened(edit disk) == happened
    }
  }
}

test "an exchange that has begun is finished, wherever the power fails in the mount" {
  set_time_limit(120s)
  scene = new_scene()
  var begun = copy scene.disk
  with Device = edit begun {
    var volume = Volume.mount()
    _ = volume.begin_exchange(scene.request)
  }

  for calls in 0..1000 {
    var disk = copy begun
    disk.fail_after(calls, ~u64(calls))
    is_done = with Device = edit disk {
      {
        _ = Volume.mount()
        true
      } catch DeviceError(_) {
        false
      }
    }

    disk.power_cycle(u64(calls))
    expect scene.has_happened(edit disk)
    if is_done { return }
  }

  panic("the mount never finished")
}

test "wherever the power fails in an exchange, either copy of the header gives the same files" (
  seed: u64,
) {
  set_time_limit(120s)
  scene = new_scene()
  for calls in 0..1000 {
    (stopped, is_done) = scene.stop_after(calls, ~seed +% u64(calls))
    var crashed = copy stopped
    crashed.power_cycle(seed +% u64(calls))
    for lost in 0..header_count {
      var disk = copy crashed, intact = copy crashed
      with Device = edit disk {
        Device.write(lost, List.filled(block, u8(0)))

        // The power cut may have torn the other copy.
        _ = Page.load((lost + 1) % header_count, block) catch :damaged(_) { continue }
      }

      expect scene.has_happened(edit disk) == scene.has_happened(edit intact)
    }

    if is_done { return }
  }

  panic("the exchange never finished")
}

test "a power cut in a format leaves the old volume, no volume or an empty one" (seed: u64) {
  scene = new_scene()
  for calls in 0..40 {
    var disk = copy scene.disk
    disk.fail_after(calls, ~seed +% u64(calls))
    with Device = edit disk {
      _ = Volume.format(helpers.small) catch DeviceError(_) {}
    }

    disk.power_cycle(seed +% u64(calls))
    with Device = edit disk {
      volume = Volume.mount() catch VolumeError(reason) {
        // A header may be torn. But none is ever behind the journal, or ahead of its pages.
        expect reason is :not_formatted | :damaged("the header")
        continue
      }

      expect volume.files().is_empty() or contents(volume) == scene.before
    }
  }
}

test "a format that's cut off straight after an exchange doesn't leave half of it" {
  var exchanged = SimulatedDisk.new(400, block)
  after = with Device = edit exchanged {
    var volume = fragmented(47)
    _ = volume.exchange(correction(volume, 0, 0, 47 * block))
    contents(volume)
  }

  // The format has erased both headers, and its first flush fails.
  exchanged.fail_after(2)
  with Device = edit exchanged { expect Volume.format(helpers.small) fails DeviceError { .. } }
  for seed in 0..300 {
    var disk = copy exchanged
    disk.power_cycle(u64(seed))
    with Device = edit disk {
      volume = Volume.mount() catch VolumeError(reason) {
        expect reason is :not_formatted | :damaged("the header")
        continue
      }

      expect contents(volume) == after
    }
  }
}
