// What an exchange does, and when it's refused.
import rangeswap { Exchange, Volume, VolumeError }
import ../core/layout { header_count }
import ../device { Device, DeviceError }
import ../simulated { SimulatedDisk, Traffic }
import ./helpers {
  block, contents, correction, corrections, device_blocks, fill_disk, fragmented, pattern, program,
  scratch, small,
}

with Device = SimulatedDisk.new(400, block)

fn holes(volume: Volume) -> List<Bool> {
  (device_blocks(volume, program) + device_blocks(volume, scratch)).map(each => each is none)
}

test "an exchange swaps the ranges, and a second one restores both files" {
  skew = each(0, 1, 255)
  size = each(1, 255, 256, 257, 512, 30 * block, 36 * block + 77 - skew)
  var volume = fragmented(40)
  (before, holes_before, free) = (contents(volume), holes(volume), volume.free_blocks())
  request = correction(volume, 4 * block + skew, block + skew, size)

  stamp = volume.exchange(request)
  expect contents(volume) == before.exchanged(request)
  _ = volume.exchange(Exchange { ..request, target: stamp })
  expect contents(volume) == before
  expect holes(volume) == holes_before and volume.free_blocks() == free
}

test "whole blocks change owners, and only the header and the edges are read" {
  var volume = fragmented(60)
  (in_program, in_scratch) = (device_blocks(volume, program), device_blocks(volume, scratch))
  reads = Device.traffic.reads

  _ = volume.exchange(correction(volume, 3 * block + 9, 9, 50 * block))
  expect device_blocks(volume, program)[4..53] == in_scratch[1..50]
  expect device_blocks(volume, scratch)[1..50] == in_program[4..53]

  // Each of the three edge blocks that isn't a hole is read once for each file.
  expect Device.traffic.reads - reads == header_count + 6
}

test "extents that an exchange has split are joined when it's undone" {
  var volume = Volume.format(small)
  for file in [program, scratch] {
    volume.create(file)
    volume.write(file, 0, pattern(20 * block, file))
  }

  before = (volume.extents(program), volume.extents(scratch))
  for count in [3, 1] {
    _ = volume.exchange(correction(volume, 5 * block, 2 * block, 7 * block))
    expect volume.extents(program).size == count and volume.extents(scratch).size == count
  }

  expect (volume.extents(program), volume.extents(scratch)) == before
}

test "the longest holes are traded at once" {
  size = 1 << 56
  var volume = Volume.format(small)
  volume.create(program, size)
  volume.create(scratch, size)
  volume.write(program, 0, "first")
  volume.write(scratch, size - 4, "last")

  _ = volume.exchange(correction(volume, 1, 1, size - 1))
  expect volume.read(program, 0, 2) == ['f', 0] and volume.read(scratch, 0, 3) == [0, 'i', 'r']
  expect volume.read(program, size - 4, 4) == "last".bytes
  expect volume.extents(scratch).size == 1
}

test "ranges with no whole block needn't line up" {
  var volume = fragmented(10)
  before = contents(volume)
  request = correction(volume, each(1, 130), each(2, 190), 300)
  _ = volume.exchange(request)
  expect contents(volume) == before.exchanged(request)
}

test "an exchange of nothing changes nothing" {
  var volume = fragmented(10)
  request = correction(volume, volume.size(program), 0, 0)
  traffic = Traffic { ..Device.traffic, reads: Device.traffic.reads + header_count }
  expect volume.exchange(request) == request.target and Device.traffic == traffic
}

// Expects that the exchange is refused before anything is written.
fn expect_refusal(edit volume: Volume, request: Exchange, reason: VolumeError) {
  (before, stamp, writes) = (contents(volume), volume.stamp(program), Device.traffic.writes)
  outcome: VolumeError? = {
    _ = volume.exchange(request)
    none
  } catch VolumeError(e) {
    e
  }

  expect outcome == reason
  expect contents(volume) == before and volume.stamp(program) == stamp
  expect Device.traffic.writes == writes
}

type Change = write_elsewhere | write_same_bytes | exchange | use_as_source | create_again

test "a correction is refused once its target has changed, even after a restart" {
  var volume = fragmented(10)
  request = correction(volume, 0, 0, 2 * block)
  match each(Change.all) {
    :write_elsewhere => volume.write(program, 9 * block, "x")
    :write_same_bytes => volume.write(program, 0, volume.read(program, 0, 5))
    :exchange => _ = volume.exchange(request)
    :use_as_source => {
      _ = volume.exchange(Exchange { ..request, target: volume.stamp(scratch), source: program })
    }
    :create_again => {
      volume.remove(program)
      volume.create(program, 10 * block)
    }
  }

  if each(false, true) {
    Device.power_cycle(1)
    volume = Volume.mount()
  }

  expect_refusal(edit volume, request, :changed)
}

test "a stamp stays good through a restart, and changes to other files" {
  var volume = fragmented(10)
  request = correction(volume, 0, 0, 2 * block)
  volume.write(scratch, 0, "corrected")
  volume = Volume.mount()
  _ = volume.exchange(request)
  expect volume.read(program, 0, 9) == "corrected".bytes
}

test "ranges that can't be exchanged are refused" {
  var volume = fragmented(10)
  good = correction(volume, 0, 0, 2 * block)
  expect_refusal(edit volume, Exchange { ..good, source_at: 1 }, :misaligned)
  expect_refusal(edit volume, Exchange { ..good, source: program }, :same_file)
  expect_refusal(edit volume, Exchange { ..good, source: 7 }, :no_such_file)
  expect_refusal(edit volume, Exchange { ..good, size: 10 * block + 78 }, :out_of_range)
  expect_refusal(edit volume, Exchange { ..good, source_at: 9 * block }, :out_of_range)
  expect_refusal(edit volume, Exchange { ..good, target_at: 1 << 56, size: 1 << 56 }, :out_of_range)
}

test "a full volume can trade whole blocks, but has no room to copy edges" {
  var volume = fragmented(40)
  fill_disk(edit volume, free: 0)
  expect volume.free_blocks() == 0
  expect_refusal(edit volume, correction(volume, 1, 1, 30 * block), :no_space)

  before = contents(volume)
  request = correction(volume, block, 0, 39 * block)
  _ = volume.exchange(request)
  expect contents(volume) == before.exchanged(request)
}

test "there's room to undo an exchange that has filled the volume" {
  var volume = fragmented(40)
  fill_disk(edit volume, free: 4)
  before = contents(volume)

  // Both of the scratch file's edges are holes, so this keeps two of the four free blocks.
  request = correction(volume, 3 * block + 9, block + 9, 30 * block)
  stamp = volume.exchange(request)
  expect volume.free_blocks() == 2
  _ = volume.exchange(Exchange { ..request, target: stamp })
  expect contents(volume) == before
}

test "a full volume in which every block is an extent has room for the map" {
  var volume = Volume.format(small)
  blocks = volume.free_blocks() / 2
  for file in [program, scratch] { volume.create(file) }
  for at in 0..blocks {
    for file in [program, scratch] { volume.write(file, at * block, pattern(block, at + file)) }
  }

  expect volume.extents(program).size == blocks and volume.free_blocks() <= 1
  before = contents(volume)
  request = correction(volume, block, 0, (blocks - 1) * block)
  _ = volume.exchange(request)
  expect contents(Volume.mount()) == before.exchanged(request)
}

// Only the header can be read, if that.
type Unreadable { has_header: Bool }

Unreadable is Device {
  forward geometry, write, flush

  fn read(self, first: Size, edit into: [u8]) fails DeviceError {
    if first >= header_count or not @has_header { fail DeviceError { reason: "bad sector" } }
    Device.read(first, edit into)
  }
}

test "an exchange that can't read the header or its edges changes nothing" {
  var volume = fragmented(10)
  before = contents(volume)
  with Device = Unreadable { has_header: each(false, true) } {
    expect volume.exchange(correction(volume, 1, 1, 5 * block)) fails DeviceError { .. }
    list = corrections(volume, [(1, 1, 5), (9, 9, 5 * block)])
    expect volume.exchange_list(list) fails DeviceError { .. }
  }

  expect contents(volume) == before
}
