// Calls that do nothing or stop partway, and devices that change size.
import rangeswap { Exchange, ExchangeList, Options, Range, Volume, VolumeError }
import ../device { Device }
import ../simulated { SimulatedDisk }
import ./helpers { disk_of, refusal }

const block = 4096

with Device = SimulatedDisk.new(1000)

// Formats the device, and puts these texts in files 1, 2 and so on.
fn volume_of(texts: [Str]) -> Volume {
  var volume = Volume.format()
  for i, text in texts {
    volume.create(u32(i + 1))
    volume.write(u32(i + 1), 0, text)
  }

  volume
}

fn caption_and_correction() -> Volume { volume_of(["The whether is fine.", "....weather"]) }

fn three_blocks_each() -> Volume { volume_of(["a".repeat(3 * block), "b".repeat(3 * block)]) }

fn text_of(volume: Volume, file: u32) -> Text { volume.read(file, 0, 1 << 56).utf8_lossy() }

fn exchange_of(volume: Volume, target_at: Size, source_at: Size, size: Size) -> Exchange {
  Exchange { target: volume.stamp(1), target_at, source: 2, source_at, size }
}

fn writes_and_flushes() -> (Int, Int) { (Device.traffic.writes, Device.traffic.flushes) }

test "a write of no bytes doesn't grow its file, but the file has to exist" {
  var volume = volume_of(["The whether is fine."])
  (stamp, before) = (volume.stamp(1), writes_and_flushes())
  volume.write(1, 9000, "")
  expect volume.size(1) == 20 and volume.stamp(1) == stamp
  expect volume.write(7, 0, "") fails VolumeError.no_such_file
  expect writes_and_flushes() == before
}

test "a format that's refused doesn't shut out the Volume in use" {
  var volume = volume_of(["The whether is fine."])
  before = writes_and_flushes()
  expect Volume.format(Options { journal_blocks: 1000 }) fails VolumeError.too_small
  expect writes_and_flushes() == before

  volume.write(1, 4, "weather")
  expect text_of(Volume.mount(), 1) == "The weather is fine."
}

test "an exchange takes whatever the scratch file holds by then" {
  var volume = caption_and_correction()
  request = exchange_of(volume, 4, 4, 7)
  volume.truncate(2, 6)
  volume.write(2, 10, "r")

  _ = volume.exchange(request)
  expect text_of(volume, 1) == "The we\0\0\0\0r is fine." and text_of(volume, 2) == "....whether"
}

test "a write that runs out of room keeps its first transaction, and changes the stamp" {
  var volume = volume_of(["", ""])
  volume.write(2, 0, "y".repeat((volume.free_blocks() - 200) * block))
  stamp = volume.stamp(1)
  expect volume.write(1, 0, "x".repeat(300 * block)) fails VolumeError.no_space
  expect volume.stamp(1) != stamp

  for _ in 0..2 {
    expect text_of(volume, 1) == "x".repeat(598_016) and volume.free_blocks() == 54
    volume = Volume.mount()
  }
}

test "of the calls with no bytes, only a whole exchange finishes the one that has begun" {
  var volume = three_blocks_each()
  _ = volume.begin_exchange(exchange_of(volume, 0, 0, 3 * block))
  volume.create(3)
  nothing = exchange_of(volume, 0, 0, 0)
  no_ranges = ExchangeList { target: nothing.target, source: 2, ranges: [] }

  begun = writes_and_flushes()
  volume.write(1, 0, "")
  expect volume.begin_exchange(nothing) == nothing.target
  expect volume.begin_exchange_list(no_ranges) == nothing.target
  expect writes_and_flushes() == begun

  stamp = if each(true, false) { volume.exchange(nothing) } else { volume.exchange_list(no_ranges) }
  finished = writes_and_flushes()
  expect stamp == nothing.target and finished.0 > begun.0
  expect not volume.advance() and writes_and_flushes() == finished
  expect text_of(volume, 1) == "b".repeat(3 * block) and text_of(volume, 2) == "a".repeat(3 * block)
}

// Returns a disk of that size, with as many of the device's blocks as fit at its front.
fn copy_of_device(blocks: Size) -> SimulatedDisk {
  var image = List.filled(blocks * block, u8(0))
  Device.read(0, edit image[..min(blocks, 1000) * block])
  disk_of(image, block)
}

test "a copy on a larger disk is the same volume, and one on a smaller disk is damaged" {
  original = caption_and_correction()
  request = exchange_of(original, 4, 4, 7)
  with Device = copy_of_device(2000) {
    var volume = Volume.mount()
    expect volume.free_blocks() == original.free_blocks()
    _ = volume.exchange(request)
    expect text_of(volume, 1) == "The weather is fine."
  }

  var smaller = copy_of_device(999)
  before = smaller.traffic
  reason = with Device = edit smaller { refusal(() => Volume.mount()) }
  expect reason?.text() == "the volume is damaged, in the header"
  expect smaller.traffic.writes == before.writes and smaller.traffic.flushes == before.flushes
}

test "one range is refused in its own words, and a list's by its place" {
  var volume = three_blocks_each()
  (size, text, in_list) = each<(Size, Text, VolumeError)>(
    (
      block,
      "the ranges start at different places in a block, so their blocks can't be traded",
      :misaligned_at(1),
    ),
    (
      3 * block,
      "the range goes past the end of the file, or past the largest size",
      :out_of_range_at(1),
    ),
  )

  request = exchange_of(volume, 0, 1, size)
  expect refusal(() => volume.exchange(request))?.text() == text

  ranges: List<Range> = [
    Range { target_at: 0, source_at: 0, size: 0 },
    Range { target_at: 0, source_at: 1, size },
  ]

  list = ExchangeList { target: request.target, source: 2, ranges }
  expect refusal(() => volume.exchange_list(list)) == in_list
}
