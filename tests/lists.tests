// What a list of ranges does, and when it's refused.
import rangeswap { ExchangeList, Stamp, Volume, VolumeError }
import ../core/layout { header_count }
import ../device { Device, DeviceError }
import ../simulated { SimulatedDisk, Traffic }
import ./helpers {
  Contents, contents, corrections, create_files, device_blocks, fill_disk, program, refusal,
  scratch,
}

const block = 4096

with Device = SimulatedDisk.new(1000)

fn texts(in_program: Str, in_scratch: Str) -> Contents {
  Contents { program: in_program.bytes, scratch: in_scratch.bytes }
}

test "two captions are corrected together, in either order, and the new stamp undoes it" {
  var volume = Volume.format()
  before = texts("The whether is fine. Tomorow: rain.", "weatherTonight")
  create_files(edit volume, before)
  request = corrections(volume, each([(4, 0, 7), (21, 7, 7)], [(21, 7, 7), (4, 0, 7)]))
  scratch_stamp = volume.stamp(scratch)

  target = volume.exchange_list(request)
  expect contents(volume) == texts("The weather is fine. Tonight: rain.", "whetherTomorow")
  expect target == volume.stamp(program) and volume.stamp(scratch) != scratch_stamp
  expect volume.exchange_list(request) fails VolumeError.changed

  _ = volume.exchange_list(ExchangeList { ..request, target })
  expect contents(volume) == before
}

// Both files are five blocks, and the scratch file's block 3 is a hole.
fn five_blocks() -> Volume {
  var volume = Volume.format()
  in_scratch = "s".repeat(3 * block) + "\0".repeat(block) + "s".repeat(block)
  create_files(edit volume, texts("p".repeat(5 * block), in_scratch))
  volume
}

test "ranges that share a block trade their whole blocks and holes" {
  var volume = five_blocks()
  before = contents(volume)
  (in_program, in_scratch) = (device_blocks(volume, program), device_blocks(volume, scratch))
  request = corrections(volume, [(100, 8292, 8192), (8292, 100, 8092)])

  target = volume.exchange_list(request)
  expect contents(volume) == texts(
    "p".repeat(100) + "s".repeat(3996) + "\0".repeat(4096) + "s".repeat(8192) + "p".repeat(4096),
    "s".repeat(100) + "p".repeat(8092) + "s".repeat(100) + "p".repeat(8192) + "s".repeat(3996),
  )

  expect device_blocks(volume, program)[1] is none
  expect device_blocks(volume, program)[3] == in_scratch[1]
  expect device_blocks(volume, scratch)[3] == in_program[1]
  expect device_blocks(volume, scratch)[1] == in_program[3]

  _ = volume.exchange_list(ExchangeList { ..request, target })
  expect contents(volume) == before and device_blocks(volume, scratch)[3] is none
}

// Expects that both calls are refused, and that neither writes or flushes.
fn expect_refusal(edit volume: Volume, request: ExchangeList, reason: VolumeError) {
  before = Device.traffic
  expect refusal(() => volume.exchange_list(request)) == reason
  expect refusal(() => volume.begin_exchange_list(request)) == reason
  expect Device.traffic == Traffic { ..before, reads: Device.traffic.reads }
}

// The program's stamp from before its last change, and from another volume that's just like it.
fn stale_stamps(edit volume: Volume) -> [Stamp; 2] {
  earlier = volume.stamp(program)
  volume.write(program, 0, "p")
  foreign = with Device = SimulatedDisk.new(1000) {
    var other = five_blocks()
    other.write(program, 0, "p")
    other.stamp(program)
  }

  [earlier, foreign]
}

const bad_lists: List<(List<(Size, Size, Size)>, VolumeError)> = [
  ([(0, 0, 10), (9, 20, 5)], :overlap(0, 1)),
  ([(0, 0, 10), (20, 9, 5)], :overlap(0, 1)),
  ([(0, 0, 10), (0, 0, 10), (4096, 1, 4096), (20480, 0, 1)], :misaligned_at(2)),
  ([(0, 0, 10), (20000, 1, 8192)], :out_of_range_at(1)),
  ([(0, 0, 10), (0, 20481, 0)], :out_of_range_at(1)),
  ([(20000, 1, 8192)], :out_of_range_at(0)),
  ([(0, 1, 4096)], :misaligned_at(0)),
]

test "a list is refused for its stamp, then for its files, and then for its ranges" {
  var volume = five_blocks()
  stale = stale_stamps(edit volume)
  for (ranges, reason) in bad_lists {
    request = corrections(volume, ranges)
    expect_refusal(edit volume, request, reason)
    expect_refusal(edit volume, ExchangeList { ..request, source: program }, :same_file)
    expect_refusal(edit volume, ExchangeList { ..request, source: 7 }, :no_such_file)
    for target in stale {
      expect_refusal(edit volume, ExchangeList { ..request, target }, :changed)
      expect_refusal(edit volume, ExchangeList { ..request, target, source: 7 }, :changed)
      expect_refusal(edit volume, ExchangeList { target, source: scratch, ranges: [] }, :changed)
    }
  }
}

test "a list is refused for space last, and a refusal doesn't finish an earlier list" {
  var volume = five_blocks()
  fill_disk(edit volume, free: 3)
  _ = volume.begin_exchange_list(corrections(volume, [(0, 0, 1), (1, 1, 1)]))
  for (ranges, reason) in bad_lists {
    expect_refusal(edit volume, corrections(volume, ranges), reason)
  }

  expect_refusal(edit volume, corrections(volume, [(0, 0, 1), (4096, 4096, 1)]), :no_space)
}

test "a list with no bytes changes nothing" {
  var volume = five_blocks()
  fill_disk(edit volume, free: 0)
  request = corrections(volume, each([], [(20480, 20480, 0)], [(3, 3, 0), (3, 3, 0)]))
  scratch_stamp = volume.stamp(scratch)
  traffic = Traffic { ..Device.traffic, reads: Device.traffic.reads + header_count }
  expect volume.exchange_list(request) == request.target and Device.traffic == traffic
  expect volume.stamp(program) == request.target and volume.stamp(scratch) == scratch_stamp
}

test "ranges may touch, and one of no bytes overlaps nothing" {
  var volume = five_blocks()
  var expected = contents(volume)
  expected.program[..15].fill('s')
  expected.scratch[..15].fill('p')
  _ = volume.exchange_list(corrections(volume, [(0, 0, 10), (10, 10, 5), (3, 3, 0)]))
  expect contents(volume) == expected
}

test "a list of one range needs only the room that the range does" {
  (range, needed) = each(((4096, 0, 8192), 0), ((1, 1, 9), 2), ((1, 1, 8192), 4))
  var volume = five_blocks()
  fill_disk(edit volume, free: needed)
  request = corrections(volume, each([range], [(5, 5, 0), range]))
  expected = contents(volume).with_ranges_exchanged(request.ranges)
  _ = volume.exchange_list(request)
  expect contents(volume) == expected
}

test "a Volume that needs a mount says so first, and then one that's superseded" {
  var volume = five_blocks(), newer = Volume.mount()
  request = corrections(newer, each([], [(0, 0, 1), (0, 0, 1)], [(0, 0, 1), (1, 1, 1)]))
  expect_refusal(edit volume, request, :superseded)
  expect_refusal(edit volume, ExchangeList { ..request, source: 7 }, :superseded)

  Device.fail_after(0)
  expect newer.exchange_list(corrections(newer, [(0, 0, 1), (1, 1, 1)])) fails DeviceError { .. }
  Device.reconnect()
  expect_refusal(edit newer, request, :needs_mount)
}
