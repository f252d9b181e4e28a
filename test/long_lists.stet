// Exchanges long lists of ranges, checks them, and prints what each step cost. The argument, if
// there is one, is how many ranges each list has.
import random
import rangeswap { ExchangeList, FileId, Options, Range, Volume }
import ../device { Device }
import ../simulated { SimulatedDisk }

const program: FileId = 1
const scratch: FileId = 2

fn insist(is_true: Bool, what: Str) {
  if not is_true { panic("it isn't true that {what}") }
}

// Runs the step, and prints its time and its traffic.
fn measure<T: Owned, E>(
  step: Str,
  edit disk: SimulatedDisk,
  action: fn(edit SimulatedDisk) -> T fails E,
) -> T fails E {
  (start, before) = (Clock.monotonic(), disk.traffic)
  answer = action(edit disk)
  (time, after) = (Clock.monotonic() - start, disk.traffic)
  blocks = "{after.reads - before.reads} blocks read, {after.writes - before.writes} written"
  Console.print("  {step}: {time}, {blocks}, {after.flushes - before.flushes} flushes")
  answer
}

// Each range is one byte of a program that's the largest hole, and they're as far apart as can be.
fn far_apart(count: Size) {
  Console.print("{count} bytes, all through a hole of 2^56")
  distance = min(1 << 40, (1 << 56) / count)
  var disk = SimulatedDisk.new(3 * count + 1000, 256)
  var volume = with Device = edit disk { Volume.format(Options { journal_blocks: 16 }) }
  bytes = List.filled_by(count, j => u8(1 + j % 255))
  with Device = edit disk {
    volume.create(program, 1 << 56)
    volume.create(scratch)
    volume.write(scratch, 0, bytes)
  }

  ranges = List.filled_by(count, i => Range {
    target_at: distance * i + 7,
    source_at: count - 1 - i,
    size: 1,
  })

  request = ExchangeList { target: volume.stamp(program), source: scratch, ranges }
  (free, start) = (volume.free_blocks(), Clock.monotonic())
  target = measure("exchange", edit disk, (edit device) => {
    with Device = edit device { volume.exchange_list(request) }
  })

  insist(Clock.monotonic() - start < 200us * count, "50,000 ranges take less than ten seconds")
  insist(volume.extents(scratch).is_empty(), "the scratch file is a hole")
  insist(free - volume.free_blocks() == count - count.ceil_div(256), "only the edges take blocks")
  with Device = edit disk {
    for range in ranges {
      insist(
        volume.read(program, range.target_at, 1) == [bytes[range.source_at]],
        "the bytes are right",
      )
    }

    _ = volume.exchange_list(ExchangeList { ..request, target })
    insist(volume.read(scratch, 0, count) == bytes, "the scratch file is restored")
  }

  insist(
    volume.extents(program).is_empty() and volume.free_blocks() == free,
    "the hole is restored",
  )
}

fn caption(minute: Size, mark: Str) -> Text { "{mark}{minute}".pad_end(20) }

// Each minute of the program is 16 KiB with one caption, and the list is in a random order.
fn captions(minutes: Size) {
  Console.print("{minutes} captions of 20 bytes, 16 KiB apart")
  var disk = SimulatedDisk.new(6 * minutes + 1000), ranges = List<Range>()
  var volume = with Device = edit disk { Volume.format() }
  with Device = edit disk {
    for file in [program, scratch] { volume.create(file) }
    for minute in 0..minutes {
      volume.write(program, 16_384 * minute, caption(minute, "-").pad_end(16_384))
    }

    for minute in 0..minutes {
      volume.write(scratch, 20 * minute, caption(minute, "+"))
      ranges.push(Range { target_at: 16_384 * minute, source_at: 20 * minute, size: 20 })
    }
  }

  var rng = random.new(1)
  rng.shuffle(edit ranges)
  request = ExchangeList { target: volume.stamp(program), source: scratch, ranges }
  (free, writes) = (volume.free_blocks(), disk.traffic.writes)
  target = measure("exchange", edit disk, (edit device) => {
    with Device = edit device { volume.exchange_list(request) }
  })

  insist(disk.traffic.writes - writes < 100 + 2 * minutes, "little but the edges is written")
  measure("check", edit disk, (edit device) => check_captions(edit device, volume, minutes, "+"))
  _ = measure("begin to undo", edit disk, (edit device) => {
    with Device = edit device {
      volume.begin_exchange_list(ExchangeList { ..request, target })
    }
  })

  measure("check", edit disk, (edit device) => check_captions(edit device, volume, minutes, "-"))
  disk.power_cycle(seed: 1)
  volume = measure("mount", edit disk, (edit device) => {
    with Device = edit device { Volume.mount() }
  })

  check_captions(edit disk, volume, minutes, "-")
  insist(volume.free_blocks() == free, "no block is lost")
}

fn check_captions(edit disk: SimulatedDisk, volume: Volume, minutes: Size, mark: Str) {
  with Device = edit disk {
    for minute in 0..minutes {
      found = volume.read(program, 16_384 * minute, 16_384)
      insist(found == caption(minute, mark).pad_end(16_384).bytes, "each minute is right")
    }
  }
}

fn main() {
  count = match Env.args() {
    [] => 50_000
    [text] if text.to_int() is some(n) and n >= 100 => n
    else => panic("the argument is a number of ranges, and at least 100")
  }

  far_apart(count)
  captions(count / 25)
}
