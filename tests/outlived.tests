// The disk loses power between a Volume's calls, and the program carries on.
import random
import rangeswap { Exchange, Options, Volume }
import ../device { Device, DeviceError }
import ../simulated { SimulatedDisk }
import ./calls { Files, random_call, read_all }
import ./helpers {
  Contents, block, contents, correction, corrections, program, refusal, scratch, small,
}

test "writes that follow an exchange and a power cut are kept" {
  set_time_limit(120s)
  (write_count, has_failed_mount) = (each(1, 2), each(false, true))
  for seed in 0..1000 {
    with Device = SimulatedDisk.new(1000) {
      var volume = Volume.format()
      for (file, letter) in [(1, "a"), (2, "b")] {
        volume.create(u32(file))
        volume.write(u32(file), 0, letter.repeat(4096))
      }

      target = volume.stamp(1)
      _ = volume.exchange(Exchange { target, target_at: 0, source: 2, source_at: 0, size: 4096 })
      if has_failed_mount {
        Device.fail_after(0)
        expect Volume.mount() fails DeviceError { .. }
      }

      Device.power_cycle(u64(seed))
      volume.write(1, 0, "cccc")
      if write_count == 2 { volume.write(1, 4, "dddd") }

      volume = Volume.mount()
      expect volume.read(1, 0, 4096) == "ccccdddd"[..4 * write_count].pad_end(4096, 'b').bytes
      expect volume.read(2, 0, 4096) == "a".repeat(4096).bytes
    }
  }
}

// No two blocks are the same, and none has a zero.
fn numbered_blocks(letter: Str) -> List<u8> {
  List.filled_by(100, at => "{at}{letter}".pad_end(block, '.')).join("").into_bytes()
}

test "an exchange or a list carries on through a power cut after any step" (seed: u64) {
  set_time_limit(120s)
  before = Contents { program: numbered_blocks("p"), scratch: numbered_blocks("s") }
  var prepared = SimulatedDisk.new(1000, block)
  free = with Device = edit prepared {
    var volume = Volume.format(Options { journal_blocks: 16 })
    for file in [program, scratch] { volume.create(file) }
    for at in 0..100 * block by block {
      volume.write(program, at, before.program[at..at + block])
      volume.write(scratch, at, before.scratch[at..at + block])
    }

    expect volume.extents(program).size == 100 and volume.extents(scratch).size == 100
    volume.free_blocks()
  }

  var after = Contents { program: before.scratch, scratch: before.program }
  after.program[..4].copy_from("cccc")
  for is_list in [false, true] {
    var steps = 0, has_more = true
    while has_more {
      with Device = copy prepared {
        var volume = Volume.mount()
        _ = if is_list {
          ranges: List<(Size, Size, Size)> = [(0, 0, 12_900), (12_900, 12_900, 12_700)]
          volume.begin_exchange_list(corrections(volume, ranges))
        } else {
          volume.begin_exchange(correction(volume, 0, 0, 100 * block))
        }

        for _ in 0..steps { has_more = volume.advance() }
        Device.power_cycle(seed +% u64(steps))
        while volume.advance() {}
        volume.write(program, 0, "cccc")

        volume = Volume.mount()
        expect contents(volume) == after and volume.free_blocks() == free
      }

      steps += 1
    }

    expect steps > 10
  }
}

test "a power cut between any two calls loses nothing, with or without a mount" (seed: u64) {
  set_time_limit(120s)
  var rng = random.new(seed), disk = SimulatedDisk.new(600, block), files = Files()
  var volume = with Device = edit disk { Volume.format(small) }
  data_blocks = volume.free_blocks()
  for _ in 0..60 {
    // A mount that's cut off may shut the Volume out, and then the next one has to get through.
    if rng.below(6) == 0 {
      disk.fail_after(rng.below(1 << rng.below(8)), rng.next())
      with Device = edit disk { volume = Volume.mount() } catch DeviceError(_) {}
      disk.reconnect()
    }

    if rng.below(2) == 0 { disk.power_cycle(rng.next()) }
    call = random_call(volume, files, edit rng)
    with Device = edit disk {
      if refusal(() => call.make(edit volume)) is some(reason) {
        expect reason == :superseded
        volume = Volume.mount()
      } else {
        files = call.applied(files)
      }

      expect read_all(volume, data_blocks) == files
    }

    var restarted = copy disk
    restarted.power_cycle(rng.next())
    with Device = edit restarted { expect read_all(Volume.mount(), data_blocks) == files }
  }
}
