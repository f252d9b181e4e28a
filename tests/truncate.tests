// What cutting a file short does, and when it's refused.
import rangeswap { Volume, VolumeError }
import ../core/layout { header_count }
import ../device { Device, DeviceError }
import ../simulated { SimulatedDisk, Traffic }
import ./helpers {
  Contents, caption, contents, correction, create_files, device_blocks, fill_disk, pattern, program,
  scratch,
}

const block = 4096

with Device = SimulatedDisk.new(300)

fn with_program(bytes: [u8]) -> Volume {
  var volume = Volume.format()
  volume.create(program)
  volume.write(program, 0, bytes)
  volume
}

fn whole_program(volume: Volume) -> List<u8> { volume.read(program, 0, 1 << 56) }

test "a file that's cut ends there, even after a power cut" (seed: u64) {
  var volume = with_program("The weather is fine. Tonight: rain.")
  free = volume.free_blocks()
  volume.truncate(program, 20)
  for _ in 0..2 {
    expect volume.size(program) == 20 and caption(volume) == "The weather is fine."
    expect volume.read(program, 20, 100).is_empty() and volume.free_blocks() == free
    Device.power_cycle(seed)
    volume = Volume.mount()
  }
}

// The program is five blocks, and its block 3 is a hole.
fn five_blocks(free: Size) -> Volume {
  var volume = with_program("p".repeat(3 * block) + "\0".repeat(block) + "p".repeat(block))
  fill_disk(edit volume, free)
  volume
}

test "a cut on a full disk frees the blocks past it, and leaves the others where they were" {
  var volume = five_blocks(free: 0)
  before = device_blocks(volume, program)
  volume.truncate(program, 8192)
  expect device_blocks(volume, program) == before[..2] and volume.free_blocks() == 2
  expect whole_program(volume) == "p".repeat(8192).bytes

  volume.truncate(program, 0)
  expect volume.files().has(program) and volume.size(program) == 0
  expect volume.extents(program).is_empty() and volume.free_blocks() == 4
}

test "a cut inside a hole leaves a hole" {
  var volume = five_blocks(free: 10)
  before = device_blocks(volume, program)
  volume.truncate(program, 12_388)
  expect whole_program(volume) == ("p".repeat(12_288) + "\0".repeat(100)).bytes
  expect device_blocks(volume, program) == before[..4] and volume.free_blocks() == 11
}

test "a cut inside a block keeps its first bytes, and needs no free block" {
  free = each(10, 0)
  var volume = five_blocks(free)
  before = device_blocks(volume, program)
  volume.truncate(program, 4097)
  expect whole_program(volume) == "p".repeat(4097).bytes
  expect device_blocks(volume, program) == before[..2] and volume.free_blocks() == free + 2
}

test "a cut that's refused, or that's to the size that the file has, writes nothing" {
  var volume = five_blocks(free: 0)
  (stamp, before) = (volume.stamp(program), Device.traffic)
  expect volume.truncate(program, 20_481) fails VolumeError.out_of_range
  expect volume.truncate(7, 0) fails VolumeError.no_such_file
  expect volume.truncate(5000, 1) fails VolumeError.no_such_file
  volume.truncate(program, 20_480)
  expect volume.stamp(program) == stamp
  expect Device.traffic == Traffic { ..before, reads: before.reads + 4 * header_count }

  _ = Volume.mount()
  mounted = Device.traffic
  expect volume.truncate(program, 20_481) fails VolumeError.superseded
  expect volume.truncate(7, 0) fails VolumeError.superseded
  expect volume.truncate(program, 20_480) fails VolumeError.superseded
  expect volume.truncate(program, 1) fails VolumeError.superseded
  expect Device.traffic == Traffic { ..mounted, reads: mounted.reads + 4 * header_count }
}

test "a Volume that needs a mount says so before any other reason" {
  var volume = five_blocks(free: 0)
  Device.fail_after(0)
  expect volume.truncate(program, 1) fails DeviceError { .. }
  Device.reconnect()
  _ = Volume.mount()
  expect volume.truncate(each(program, 7), each(0, 20_481)) fails VolumeError.needs_mount
}

test "a caption is corrected to a shorter one, and the scratch file gives up its block" {
  var volume = Volume.format()
  create_files(edit volume, Contents {
    program: "The weather is fine. Tonight: showers.".bytes,
    scratch: "rain.".bytes,
  })

  _ = volume.exchange(correction(volume, 30, 0, 5))
  volume.truncate(program, 35)
  expect caption(volume) == "The weather is fine. Tonight: rain."
  expect volume.read(scratch, 0, 100) == "showe".bytes

  free = volume.free_blocks()
  volume.truncate(scratch, 0)
  expect volume.free_blocks() == free + 1
}

test "the longest file is cut with little work" {
  var volume = with_program("abc")
  volume.write(program, (1 << 56) - 3, "xyz")
  (free, before) = (volume.free_blocks(), Device.traffic)
  volume.truncate(program, 1 << 55)
  expect volume.size(program) == 1 << 55 and volume.free_blocks() == free + 1
  expect Device.traffic.reads - before.reads == header_count
  expect Device.traffic.writes - before.writes <= 3

  volume.truncate(program, 2)
  expect caption(volume) == "ab"
}

test "the longest file can be cut inside its last block" {
  with Device = SimulatedDisk.new(300, each(256, 257, 4096)) {
    var volume = with_program("")
    volume.write(program, (1 << 56) - 3, "xyz")
    volume.truncate(program, (1 << 56) - 2)
    volume = Volume.mount()
    volume.write(program, (1 << 56) - 1, "!")
    expect volume.read(program, (1 << 56) - 3, 9) == "x\0!".bytes
  }
}

test "bytes that were cut off don't come back when the file grows" {
  size = each(0, 1, 20, block - 1, block, block + 1)
  at = size + each(1, block, 3 * block)
  var volume = with_program(pattern(3 * block))
  volume.truncate(program, size)
  if each(false, true) { volume = Volume.mount() }
  volume.write(program, at, "!")
  expect whole_program(volume) == concat([pattern(size), "\0".repeat(at - size), "!"])
}

test "a last block that's left with only zeros becomes a hole" {
  var volume = with_program("\0\0\0late")
  free = volume.free_blocks()
  volume.truncate(program, 3)
  expect whole_program(volume) == [0, 0, 0]
  expect volume.extents(program).is_empty() and volume.free_blocks() == free + 1
}

test "a correction that was prepared before a cut is refused, and other stamps stay good" {
  var volume = Volume.format()
  create_files(edit volume, Contents { program: pattern(2 * block), scratch: pattern(9, 1) })
  (request, scratch_stamp) = (correction(volume, 0, 0, 5), volume.stamp(scratch))
  volume.truncate(program, each(10, block, 2 * block - 1))
  expect volume.exchange(request) fails VolumeError.changed
  expect volume.stamp(scratch) == scratch_stamp
}

test "only a cut that shortens a file finishes an exchange that has begun" {
  var volume = Volume.format()
  create_files(edit volume, Contents {
    program: pattern(3 * block),
    scratch: pattern(3 * block, 1),
  })

  _ = volume.begin_exchange(correction(volume, 0, 0, 3 * block))
  writes = Device.traffic.writes
  expect volume.truncate(program, 3 * block + 1) fails VolumeError.out_of_range
  volume.truncate(program, 3 * block)
  expect Device.traffic.writes == writes

  volume.truncate(program, block + 1)
  finished = Device.traffic.writes
  expect not volume.advance() and Device.traffic.writes == finished
  expect contents(volume)
    == Contents { program: pattern(block + 1, 1), scratch: pattern(3 * block) }
}
