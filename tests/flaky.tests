// A simulated disk that can also fail to read, and that may work again straight after a failure.
import random { Rng }
import rangeswap { Volume }
import ../device { Device, DeviceError, Geometry }
import ../simulated { SimulatedDisk }

pub type FlakyDisk {
  shape: Geometry,
  disk: SimulatedDisk,
  reads_left: Size? = none,
  fails_once: Bool = false,
  // Whether a call has failed since the last repair.
  pub readonly has_failed: Bool = false,
}

pub fn FlakyDisk.new(shape: Geometry) -> FlakyDisk {
  FlakyDisk { shape, disk: SimulatedDisk.new(shape.blocks, shape.block_size) }
}

pub FlakyDisk is Device {
  fn geometry(self) -> Geometry { @shape }

  fn read(edit self, block: Size, edit into: [u8]) fails DeviceError {
    if @reads_left == 0 {
      into.fill(0xee)
      @fail_with(DeviceError { reason: "bad sector" })
    }

    if @reads_left is some(left) { @reads_left = left - 1 }
    with Device = edit @disk { Device.read(block, edit into) }
  }

  fn write(edit self, block: Size, bytes: [u8]) fails DeviceError {
    with Device = edit @disk { Device.write(block, bytes) } catch e { @fail_with(e) }
  }

  fn flush(edit self) fails DeviceError {
    with Device = edit @disk { Device.flush() } catch e { @fail_with(e) }
  }
}

fn FlakyDisk.fail_with(edit self, error: DeviceError) fails DeviceError {
  if @fails_once { @repair() }
  @has_failed = true
  fail error
}

pub fn FlakyDisk.plan_failure(edit self, edit rng: Rng) {
  calls = rng.below(1 << rng.below(6))
  @fails_once = rng.below(2) == 0
  if rng.below(4) == 0 {
    @reads_left = calls
  } else {
    @disk.fail_after(calls, u64(rng.below(1 << 32)))
  }
}

pub fn FlakyDisk.repair(edit self) {
  @reads_left = none
  @has_failed = false
  @disk.reconnect()
}

// Restarts, with or without a power cut, until a mount gets through.
pub fn FlakyDisk.restart(edit self, edit rng: Rng) -> Volume {
  loop {
    @repair()
    if rng.below(3) > 0 { @disk.power_cycle(u64(rng.below(1 << 32))) }
    if rng.below(2) == 0 { @plan_failure(edit rng) }
    volume = with Device = edit self {
      Volume.mount() catch DeviceError(_) { continue }
    }

    expect not @has_failed
    @repair()
    return volume
  }
}
