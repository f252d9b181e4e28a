// A disk in memory, whose power can be cut at any write or flush.

pub module

import random
import ./device { BlockSize, Device, DeviceError, Geometry }

// A torn write keeps or loses each strip of this many bytes, which is harsher than a real sector.
const strip_size = 16

// The work that a disk has done. Reads and writes are counted in blocks, even if a write fails.
pub data Traffic { reads: Int = 0, writes: Int = 0, flushes: Int = 0 }

// What a block held before a write that hasn't been flushed.
type Overwritten { block: Size, bytes: List<u8> }

// Only blocks that have been written take up memory, and the rest read as zeros.
pub type SimulatedDisk {
  shape: Geometry,
  pub readonly traffic: Traffic = Traffic {},
  contents: Map<Size, List<u8>> = Map(),
  unflushed: List<Overwritten> = [],
  calls_left: Size? = none,
  failure_seed: u64 = 0,
}

pub fn SimulatedDisk.new(blocks: Size, block_size: BlockSize = 4096) -> SimulatedDisk {
  SimulatedDisk { shape: Geometry { block_size, blocks } }
}

// Lets `calls` more writes and flushes succeed. All later ones fail, until `reconnect` or
// `power_cycle`. The seed decides how much of a write that fails is done anyway, which may be none
// of it, all of it, or any part.
pub fn SimulatedDisk.fail_after(edit self, calls: Size, seed: u64 = 0) {
  @calls_left = calls
  @failure_seed = seed
}

// Ends the failures with the power still on, as when only the program has crashed. Unflushed writes
// can be read, and a later power cut can still lose them.
pub fn SimulatedDisk.reconnect(edit self) { @calls_left = none }

// Cuts the power and restores it. The seed decides whether each unflushed write is kept, lost or
// torn.
pub fn SimulatedDisk.power_cycle(edit self, seed: u64) {
  @spoil_writes(0, seed)
  @unflushed.clear()
  @reconnect()
}

// Keeps, loses or tears each unflushed write from that one on.
fn SimulatedDisk.spoil_writes(edit self, first: Size, seed: u64) {
  var rng = random.new(seed)

  // Some seeds harm every write and some very few, so that a long write can outlast an earlier one.
  odds = 2 << rng.below(4)
  for before in reverse @unflushed[first..] {
    edit bytes = @contents.get(before.block) else panic("a block that was written has contents")
    match rng.below(odds) {
      0 => bytes.copy_from(before.bytes)
      1 => tear(edit bytes, before.bytes, edit rng)
      else => {}
    }
  }
}

fn tear(edit bytes: [u8], before: [u8], edit rng: random.Rng) {
  for at in 0..bytes.size by strip_size {
    end = min(at + strip_size, bytes.size)
    if rng.below(2) == 0 { bytes[at..end].copy_from(before[at..end]) }
  }
}

pub SimulatedDisk is Device {
  fn geometry(self) -> Geometry { @shape }

  fn read(edit self, block: Size, edit into: [u8]) fails DeviceError {
    size = @shape.block_size
    for i in 0..@blocks_covered(block, into.size) {
      edit part = into[i * size..(i + 1) * size]
      if @contents.get(block + i) is some(bytes) { part.copy_from(bytes) } else { part.fill(0) }
      @traffic.reads += 1
    }
  }

  fn write(edit self, block: Size, bytes: [u8]) fails DeviceError {
    size = @shape.block_size
    first = @unflushed.size
    for i in 0..@blocks_covered(block, bytes.size) {
      edit held = @contents.get_or_insert_by(block + i, () => List.filled(size, u8(0)))
      before = replace(edit held, copy bytes[i * size..(i + 1) * size])
      @unflushed.push(Overwritten { block: block + i, bytes: before })
      @traffic.writes += 1
    }

    @spend_call() catch e {
      @spoil_writes(first, @failure_seed)
      fail e
    }
  }

  fn flush(edit self) fails DeviceError {
    @spend_call()
    @unflushed.clear()
    @traffic.flushes += 1
  }
}

fn SimulatedDisk.blocks_covered(self, first: Size, byte_count: Size) -> Size {
  require byte_count % @shape.block_size == 0
  require first + byte_count / @shape.block_size <= @shape.blocks

  byte_count / @shape.block_size
}

fn SimulatedDisk.spend_call(edit self) fails DeviceError {
  left = @calls_left else return
  if left == 0 { fail DeviceError { reason: "simulated failure" } }
  @calls_left = left - 1
}
