// Corrects 2,000 captions that have pictures between them, with the smallest journal.
import rangeswap { ExchangeList, Options, Volume, VolumeError }
import ../device { Device }
import ../simulated { SimulatedDisk }
import ./helpers {
  Contents, contents, corrections, create_files, device_blocks, fill_disk, pattern, program,
  scratch,
}

const block = 4096
const minutes = 2000
const minute_size = 16_384

// There are 2,010 edges, and 256 bytes for each range make 125 blocks.
const enough = 2010 + 125 + 4

with Device = SimulatedDisk.new(10_500)

fn uncorrected() -> Contents {
  // This is `pattern`, which would take much longer.
  var bytes = pattern(251).repeat((minutes * minute_size).ceil_div(251))
  bytes.truncate(minutes * minute_size)
  Contents { program: bytes, scratch: pattern(20 * minutes, 7) }
}

// Returns a volume with exactly `free` blocks free, and the list of corrections.
fn prepare(free: Size) -> (Volume, ExchangeList) {
  var volume = Volume.format(Options { journal_blocks: 16 })
  create_files(edit volume, uncorrected())
  fill_disk(edit volume, free)
  request = corrections(volume, List.filled_by(minutes, m => (minute_size * m + 100, 20 * m, 20)))
  (volume, request)
}

test "with no free block, the captions are refused" {
  (prepared, request) = prepare(free: 0)
  var volume = prepared
  writes = Device.traffic.writes
  expect volume.exchange_list(request) fails VolumeError.no_space
  expect Device.traffic.writes == writes
}

test "the captions are corrected, and the pictures stay where they are" {
  (prepared, request) = prepare(enough)
  var volume = prepared
  (places, reads) = (device_blocks(volume, program), Device.traffic.reads)

  _ = volume.exchange_list(request)
  expect Device.traffic.reads - reads == 2 + 2010
  expect contents(volume) == uncorrected().with_ranges_exchanged(request.ranges)
  expect volume.free_blocks() == enough
  for at, place in device_blocks(volume, program) { expect (place == places[at]) == (at % 4 > 0) }
}

test "readers see every caption after each step, and no step takes a block or reads one" {
  set_time_limit(120s)
  (prepared, request) = prepare(enough)
  var volume = prepared
  after = uncorrected().with_ranges_exchanged(request.ranges)

  stamp = volume.begin_exchange_list(request)
  extents = (volume.extents(program), volume.extents(scratch))
  var steps = 0, has_more = true
  while has_more {
    expect contents(volume) == after and volume.free_blocks() == enough
    reads = Device.traffic.reads
    has_more = volume.advance()
    expect Device.traffic.reads - reads == 2
    steps += 1
  }

  expect steps > 5 and contents(volume) == after and volume.stamp(program) == stamp
  expect (volume.extents(program), volume.extents(scratch)) == extents
  expect volume.free_blocks() == enough
}

test "there's room to undo the captions before they're finished" {
  (prepared, request) = prepare(enough)
  var volume = prepared
  target = volume.begin_exchange_list(request)
  _ = volume.exchange_list(ExchangeList { ..request, target })
  expect contents(volume) == uncorrected() and volume.free_blocks() == enough
}

test "a mount takes over captions that have been begun" {
  (prepared, request) = prepare(enough)
  var older = prepared
  undo = ExchangeList { ..request, target: older.begin_exchange_list(request) }

  newer = Volume.mount()
  expect older.advance() fails VolumeError.superseded
  expect older.exchange_list(undo) fails VolumeError.superseded
  expect older.begin_exchange_list(undo) fails VolumeError.superseded
  expect contents(newer) == uncorrected().with_ranges_exchanged(request.ranges)
  expect newer.free_blocks() == enough
}

test "a write can have the blocks that unfinished captions hold, and no more" {
  (prepared, request) = prepare(enough)
  var volume = prepared
  _ = volume.begin_exchange_list(request)
  volume.create(2)
  volume.write(2, 0, List.filled(enough * block, u8(2)))
  expect volume.write(2, enough * block, "x") fails VolumeError.no_space

  Device.power_cycle(1)
  expect contents(Volume.mount()) == uncorrected().with_ranges_exchanged(request.ranges)
}
