// Makes random calls of every kind on a small disk, with the device failing in any of them, and in
// the mounts that follow. Blocks and journals come in odd sizes.
import random
import rangeswap { Options, Volume, VolumeError }
import ../device { Device, DeviceError }
import ../simulated { SimulatedDisk }
import ./calls { Files, random_call, read_all }
import ./flaky { FlakyDisk }

test "whichever call the device fails in, earlier calls are kept, and no other byte changes" (
  seed: u64,
) {
  set_time_limit(120s)
  var rng = random.new(seed), files = Files()
  block = [256, 257, 343, 344, 520][rng.below(5)]
  var flaky = FlakyDisk(SimulatedDisk.new(100 + rng.below(200), block), :loose_cable)
  options = Options { journal_blocks: 16 + rng.below(20), max_files: 40 }
  var volume = with Device = edit flaky { Volume.format(options) }
  data_blocks = volume.free_blocks()

  for _ in 0..150 {
    call = random_call(volume, files, edit rng)
    if rng.below(3) == 0 { flaky.loosen_cable(edit rng) }
    var has_device_failed = false
    is_done = with Device = edit flaky {
      {
        call.make(edit volume)
        true
      } catch e {
        if e is VolumeError(reason) { expect reason == :no_space }
        has_device_failed = e is DeviceError(_)
        false
      }
    }

    expect has_device_failed == flaky.has_failed
    flaky.reconnect()
    if has_device_failed or rng.below(10) == 0 { volume = flaky.restart(edit rng) }
    found = with Device = edit flaky { read_all(volume, data_blocks) }
    expect if is_done { found == call.applied(files) } else { call.may_leave(files, found, block) }
    files = found
  }
}
