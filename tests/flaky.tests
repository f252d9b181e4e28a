// A simulated disk with more ways to fail, and a restart that those can interrupt.
import random { Rng }
import rangeswap { Volume }
import ../device { Device, DeviceError, Geometry }
import ../simulated { SimulatedDisk }
import ./helpers { any_seed }

pub type Trouble =
  // Writes and flushes fail until a power cut, which keeps, loses or tears each unflushed write.
  | power_cuts
  // A tear can't harm a byte that's written over with itself. So these power cuts may also leave
  // noise in any block that hasn't been flushed.
  | noisy_power_cuts
  // Reads fail too, the disk may work again straight after a failure, and the power may stay on.
  | loose_cable

pub type FlakyDisk {
  shape: Geometry,
  trouble: Trouble,
  pub readonly disk: SimulatedDisk,
  unflushed: List<Size> = [],
  reads_left: Size? = none,
  fails_once: Bool = false,
  // Whether a call has failed since it was last reconnected.
  pub readonly has_failed: Bool = false,
}

pub fn FlakyDisk.new(take disk: SimulatedDisk, trouble: Trouble = :power_cuts) -> FlakyDisk {
  shape = with Device = edit disk { Device.geometry() }
  FlakyDisk { shape, trouble, disk }
}

pub FlakyDisk is Device {
  fn geometry(self) -> Geometry { @shape }

  fn read(edit self, block: Size, edit into: [u8]) fails DeviceError {
    if @reads_left == 0 {
      into.fill(0xee)
      @fail_with(DeviceError { reason: "bad sector" })
    }

    if @reads_left is some(left) { @reads_left = left - 1 }
    with Device = edit @disk { Device.read(block, edit into) }
  }

  fn write(edit self, block: Size, bytes: [u8]) fails DeviceError {
    for i in 0..bytes.size / @shape.block_size { @unflushed.push(block + i) }
    with Device = edit @disk { Device.write(block, bytes) } catch e { @fail_with(e) }
  }

  fn flush(edit self) fails DeviceError {
    with Device = edit @disk { Device.flush() } catch e { @fail_with(e) }
    @unflushed.clear()
  }
}

fn FlakyDisk.fail_with(edit self, error: DeviceError) fails DeviceError {
  if @fails_once { @reconnect() }
  @has_failed = true
  fail error
}

pub fn FlakyDisk.fail_after(edit self, calls: Size, seed: u64 = 0) { @disk.fail_after(calls, seed) }

// Has a read, a write or a flush fail soon, either once or from then on.
pub fn FlakyDisk.loosen_cable(edit self, edit rng: Rng) {
  calls = rng.below(1 << rng.below(6))
  @fails_once = rng.below(2) == 0
  if rng.below(4) == 0 { @reads_left = calls } else { @fail_after(calls, any_seed(edit rng)) }
}

pub fn FlakyDisk.reconnect(edit self) {
  @reads_left = none
  @has_failed = false
  @disk.reconnect()
}

pub fn FlakyDisk.power_cycle(edit self, seed: u64) {
  @reconnect()
  @disk.power_cycle(seed)
  if @trouble is :noisy_power_cuts { @leave_noise(~seed) }
  @unflushed.clear()
}

fn FlakyDisk.leave_noise(edit self, seed: u64) {
  var rng = random.new(seed)
  odds = 1 << rng.below(5)
  for at in @unflushed {
    if rng.below(odds) > 0 { continue }
    noise = rng.bytes(@shape.block_size)
    with Device = edit @disk { Device.write(at, noise) }
  }

  with Device = edit @disk { Device.flush() }
}

pub fn FlakyDisk.mount(edit self) -> Volume {
  with Device = edit self { Volume.mount() }
}

// Restarts, and has the disk's trouble stop mounts at random points until one gets through.
pub fn FlakyDisk.restart(edit self, edit rng: Rng) -> Volume {
  for attempt in 0..1000 {
    if @trouble is :loose_cable {
      if rng.below(3) == 0 { @reconnect() } else { @power_cycle(any_seed(edit rng)) }
      if rng.below(2) == 0 { @loosen_cable(edit rng) }
    } else {
      // Later attempts may get further, since finishing a long call takes thousands of writes.
      @power_cycle(any_seed(edit rng))
      @fail_after(rng.below(1 << rng.below(min(9 + attempt, 14))), any_seed(edit rng))
    }

    volume = @mount() catch DeviceError(_) { continue }
    expect not @has_failed
    @reconnect()
    return volume
  }

  panic("the mount never finished")
}
