// Keeps every Volume that a device has had, and makes random calls on any of them, between mounts
// and formats that may be cut off.
import random { Rng }
import rangeswap { Volume }
import ../device { Device, DeviceError }
import ../simulated { SimulatedDisk }
import ./calls { Call, Files, random_call, read_all }
import ./helpers { block, refusal, small }

type Opening = mount | format

data World {
  disk: SimulatedDisk,
  data_blocks: Size,
  // What the calls that were reported as done have left in the files.
  files: Files = Files(),
  // The mounts and formats that have been cut off since the newest Volume was opened.
  cut_off: List<Opening> = [],
}

fn World.open(edit self, opening: Opening, edit volumes: List<Volume>) {
  with Device = edit @disk {
    volumes.push(if opening is :mount { Volume.mount() } else { Volume.format(small) })
  }

  if opening is :format { @files.clear() }
  @cut_off.clear()
}

// Returns whether the volume is shut out. If it is, the call has written nothing. If it isn't, it
// reads the right bytes, and a mount after a power cut finds them too.
fn World.is_shut_out(edit self, edit volume: Volume, call: Call, edit rng: Rng) -> Bool {
  before = @disk.traffic
  outcome = with Device = edit @disk { refusal(() => call.make(edit volume)) }
  if outcome is some(reason) {
    expect reason == :superseded
    expect @disk.traffic.writes == before.writes and @disk.traffic.flushes == before.flushes
    with Device = edit @disk { expect volume.read(0, 0, block) fails :superseded }
    return true
  }

  @files = call.applied(@files)
  with Device = edit @disk { expect read_all(volume, @data_blocks) == @files }
  var restarted = copy @disk
  restarted.power_cycle(u64(rng.below(1 << 32)))
  with Device = edit restarted { expect read_all(Volume.mount(), @data_blocks) == @files }
  false
}

test "each Volume is shut out or wholly right, and the newest one isn't shut out" (seed: u64) {
  set_time_limit(120s)
  var rng = random.new(seed), disk = SimulatedDisk.new(600, block), volumes = List<Volume>()
  with Device = edit disk { volumes.push(Volume.format(small)) }
  var world = World { disk, data_blocks: volumes[0].free_blocks() }

  for _ in 0..100 {
    if rng.below(6) == 0 {
      opening: Opening = if rng.below(4) == 0 { :format } else { :mount }
      world.disk.fail_after(rng.below(1 << rng.below(7)), u64(rng.below(1 << 32)))
      world.open(opening, edit volumes) catch DeviceError(_) { world.cut_off.push(opening) }
      world.disk.reconnect()
    }

    newest = volumes.size - 1
    call = random_call(volumes[newest], world.files, edit rng)
    if newest > 0 {
      expect world.is_shut_out(edit volumes[rng.below(newest)], call, edit rng)
    }

    if world.is_shut_out(edit volumes[newest], call, edit rng) {
      expect not world.cut_off.is_empty()

      // A format that's cut off may have left nothing to mount.
      world.open(if world.cut_off.has(:format) { :format } else { :mount }, edit volumes)
    }
  }
}
