// Stops a cut at every write and flush that it makes, and the mount that follows too.
import random { Rng }
import rangeswap { Volume }
import ../device { Device, DeviceError }
import ../simulated { SimulatedDisk }
import ./calls { Call, read_all }
import ./flaky { FlakyDisk }
import ./helpers {
  any_seed, block, correction, corrections, device_blocks, fill_disk, fragmented, pattern, program,
  scratch, small,
}

fn noisy_disk(blocks: Size) -> FlakyDisk {
  FlakyDisk(SimulatedDisk.new(blocks, block), :noisy_power_cuts)
}

// Returns whether the cut succeeded, with the device failing after that many writes and flushes.
fn try_cut(
  edit disk: FlakyDisk,
  edit volume: Volume,
  size: Size,
  calls: Size,
  edit rng: Rng,
) -> Bool {
  disk.fail_after(calls, any_seed(edit rng))
  with Device = edit disk {
    volume.truncate(program, size) catch DeviceError(_) { return false }
  }

  true
}

test "a file of 2,000 extents is cut or as it was, wherever the power fails" {
  set_time_limit(120s)
  var rng = random.new(1), prepared = noisy_disk(2800)
  bytes = pattern(2000 * block)
  free = with Device = edit prepared {
    var volume = Volume.format(small)
    volume.create(program)
    for at in reverse 0..2000 {
      volume.write(program, at * block, bytes[at * block..][..block])
    }

    expect volume.extents(program).size == 2000
    volume.free_blocks()
  }

  var sizes = Set<Int>()
  for calls in 0..5000 {
    var disk = copy prepared
    var volume = with Device = edit disk { Volume.mount() }
    is_done = try_cut(edit disk, edit volume, 25_600, calls, edit rng)
    volume = disk.restart(edit rng)
    with Device = edit disk {
      found = volume.read(program, 0, bytes.size + 1)
      expect found == bytes[..25_600] or (found == bytes and not is_done)
      expect volume.free_blocks() == free + 2000 - found.size / block
      sizes.add(found.size)

      volume.truncate(program, 25_600)
      expect volume.read(program, 0, bytes.size) == bytes[..25_600]
      expect volume.free_blocks() == free + 1900
    }

    if is_done {
      expect sizes.size == 2
      return
    }
  }

  panic("the cut never finished")
}

// What the cut leaves in the file's last block.
type End = whole_block | some_bytes | only_zeros

type LeadUp = nothing | unfinished_exchange | unfinished_list

// Mounts the volume and goes through the lead-up. The list needs up to ten free blocks.
fn start(lead_up: LeadUp) -> Volume {
  var volume = Volume.mount()
  match lead_up {
    :nothing => {}
    :unfinished_exchange => _ = volume.begin_exchange(correction(volume, 0, 0, 40 * block))
    :unfinished_list => {
      ranges = List<(Size, Size, Size)>.filled_by(4, i => (i * 10 * block, i * 10 * block, 2400))
      _ = volume.begin_exchange_list(corrections(volume, ranges))
    }
  }

  volume
}

test "any cut is whole or absent, wherever the power fails" (end: End, lead_up: LeadUp, seed: u64) {
  set_time_limit(120s)
  var rng = random.new(seed), prepared = noisy_disk(300)
  data_blocks = with Device = copy prepared { Volume.format(small).free_blocks() }
  last = rng.below(40)
  size = last * block + if end is :whole_block { 0 } else { 1 + rng.below(block - 1) }
  with Device = edit prepared {
    var volume = fragmented(40)
    for file in [program, scratch] {
      var bytes = rng.bytes(block)
      if end is :only_zeros { bytes[..size % block].fill(0) }
      volume.write(file, last * block, bytes)
    }

    fill_disk(edit volume, if lead_up is :unfinished_list { 10 } else { 0 })
  }

  for calls in 0..1000 {
    var disk = copy prepared
    var volume = with Device = edit disk { start(lead_up) }
    before = with Device = edit disk { read_all(volume, data_blocks) }
    stamp = volume.stamp(program)
    is_done = try_cut(edit disk, edit volume, size, calls, edit rng)
    volume = disk.restart(edit rng)
    with Device = edit disk {
      after = Call.truncate(program, size).applied(before)
      happened = volume.stamp(program) != stamp
      expect happened or not is_done
      expect read_all(volume, data_blocks) == if happened { after } else { before }

      // Growing the file shows what's past the cut in its last block.
      volume.truncate(program, size)
      grow = Call.write(program, 50 * block, [0])
      grow.make(edit volume)
      expect read_all(volume, data_blocks) == grow.applied(after)
      has_bytes = after[program][last * block..].any(byte => byte != 0)
      expect (device_blocks(volume, program)[last] is not none) == has_bytes
    }

    if is_done { return }
  }

  panic("the cut never finished")
}
