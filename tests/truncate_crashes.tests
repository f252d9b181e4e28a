// Stops a cut at every write and flush that it makes, and the mount that follows too.
import random
import rangeswap { Volume }
import ../device { Device }
import ../simulated { SimulatedDisk }
import ./calls { Call, read_all }
import ./flaky { FlakyDisk }
import ./helpers {
  any_seed, block, correction, corrections, device_blocks, fill_disk, fragmented, pattern, program,
  scratch, small,
}
import ./scene { interrupt, stop_everywhere }

fn noisy_disk(blocks: Size) -> FlakyDisk {
  FlakyDisk(SimulatedDisk.new(blocks, block), :noisy_power_cuts)
}

test "a file of 2,000 extents is cut or as it was, wherever the power fails" {
  set_time_limit(120s)
  var rng = random.new(1), prepared = noisy_disk(2800)
  bytes = pattern(2000 * block)
  free = with Device = edit prepared {
    var volume = Volume.format(small)
    volume.create(program)
    for at in reverse 0..2000 {
      volume.write(program, at * block, bytes[at * block..][..block])
    }

    expect volume.extents(program).size == 2000
    volume.free_blocks()
  }

  var outcomes = Set<Bool>()
  stop_everywhere(prepared, (edit disk, calls) => {
    var volume = disk.mount()
    scene = interrupt(edit disk, edit volume, :truncate(program, 25_600), calls, any_seed(edit rng))
    expect scene.before[program] == bytes and scene.free == free
    volume = disk.restart(edit rng)
    with Device = edit disk {
      happened = scene.has_happened(edit volume)
      outcomes.add(happened)
      expect volume.free_blocks() == if happened { free + 1900 } else { free }

      volume.truncate(program, 25_600)
      expect volume.read(program, 0, bytes.size) == bytes[..25_600]
      expect volume.free_blocks() == free + 1900
    }

    scene.is_done
  })

  expect outcomes.size == 2
}

// What the cut leaves in the file's last block.
type End = whole_block | some_bytes | only_zeros

type LeadUp = nothing | unfinished_exchange | unfinished_list

// Mounts the volume and goes through the lead-up. The list needs up to ten free blocks.
fn start(lead_up: LeadUp) -> Volume {
  var volume = Volume.mount()
  match lead_up {
    :nothing => {}
    :unfinished_exchange => _ = volume.begin_exchange(correction(volume, 0, 0, 40 * block))
    :unfinished_list => {
      ranges = List<(Size, Size, Size)>.filled_by(4, i => (i * 10 * block, i * 10 * block, 2400))
      _ = volume.begin_exchange_list(corrections(volume, ranges))
    }
  }

  volume
}

test "any cut is whole or absent, wherever the power fails" (end: End, lead_up: LeadUp, seed: u64) {
  set_time_limit(120s)
  var rng = random.new(seed), prepared = noisy_disk(300)
  last = rng.below(40)
  size = last * block + if end is :whole_block { 0 } else { 1 + rng.below(block - 1) }
  with Device = edit prepared {
    var volume = fragmented(40)
    for file in [program, scratch] {
      var bytes = rng.bytes(block)
      if end is :only_zeros { bytes[..size % block].fill(0) }
      volume.write(file, last * block, bytes)
    }

    fill_disk(edit volume, if lead_up is :unfinished_list { 10 } else { 0 })
  }

  stop_everywhere(prepared, (edit disk, calls) => {
    var volume = with Device = edit disk { start(lead_up) }
    scene = interrupt(edit disk, edit volume, :truncate(program, size), calls, any_seed(edit rng))
    volume = disk.restart(edit rng)
    with Device = edit disk {
      _ = scene.has_happened(edit volume)

      // Growing the file shows what's past the cut in its last block.
      volume.truncate(program, size)
      (grow, after) = (Call.write(program, 50 * block, [0]), scene.after())
      grow.make(edit volume)
      expect read_all(volume, scene.data_blocks) == grow.applied(after)
      has_bytes = after[program][last * block..].any(byte => byte != 0)
      expect (device_blocks(volume, program)[last] is not none) == has_bytes
    }

    scene.is_done
  })
}
