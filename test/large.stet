// Exchanges two large files, checks every block, cuts one short, and prints what each step cost.
// The argument, if there is one, is each file's size in MiB.
import random
import rangeswap { Exchange, FileId, Volume }
import ../device { Device }
import ../simulated { SimulatedDisk, Traffic }

const block = 4096
const program: FileId = 1
const scratch: FileId = 2

// The ranges leave out this many bytes at each end of the files.
const margin = 100

// Writes blocks that say which they are, at their start, middle and end.
fn write_blocks(edit volume: Volume, file: FileId, first: Size, count: Size) {
  var bytes = List.filled(count * block, u8(0))
  for i in 0..count {
    for at in [0, block / 2, block - 8] { bytes.store_le64(i * block + at, label(file, first + i)) }
  }

  volume.write(file, first * block, bytes)
}

fn label(file: FileId, index: Size) -> u64 { u64(2 * index + file) }

// Writes both files in runs of `run` blocks, in a random order, so that each run is an extent.
fn prepare(blocks: Size, run: Size) -> Volume {
  var volume = Volume.format()
  var order = List.filled_by(2 * blocks / run, i => i)
  var rng = random.new(1)
  for file in [program, scratch] { volume.create(file) }
  rng.shuffle(edit order)
  for i in order {
    write_blocks(edit volume, [program, scratch][i % 2], i / 2 * run, run)
  }

  volume
}

fn exchange(edit volume: Volume) {
  size = volume.size(program) - 2 * margin
  target = volume.stamp(program)
  _ = volume.exchange(Exchange {
    target,
    target_at: margin,
    source: scratch,
    source_at: margin,
    size,
  })
}

// Panics unless the file's range has the blocks of `owner`, and its margins are its own.
fn check(volume: Volume, file: FileId, owner: FileId) {
  size = volume.size(file)
  for index in 0..size / block {
    bytes = volume.read(file, index * block, block)
    for at in [0, block / 2, block - 8] {
      expected =
        label(if margin <= index * block + at < size - margin { owner } else { file }, index)
      if bytes.load_le64(at) != expected { panic("block {index} of file {file} is wrong") }
    }
  }
}

fn report(step: Str, start: MonotonicTime, before: Traffic, after: Traffic) {
  blocks = "{after.reads - before.reads} blocks read, {after.writes - before.writes} written"
  Console.print(
    "  {step}: {Clock.monotonic() - start}, {blocks}, {after.flushes - before.flushes} flushes"
  )
}

fn measure(blocks: Size, run: Size) {
  Console.print("Two files of {blocks} blocks, written in runs of {run}")
  var disk = SimulatedDisk.new(3 * blocks + 1000), start = Clock.monotonic(), before = disk.traffic
  var volume = with Device = edit disk { prepare(blocks, run) }
  report("write", start, before, disk.traffic)

  (start, before) = (Clock.monotonic(), disk.traffic)
  with Device = edit disk { exchange(edit volume) }
  report("exchange", start, before, disk.traffic)
  if disk.traffic.reads - before.reads != 10 { panic("only the header and the edges are read") }
  if disk.traffic.writes - before.writes > 100 + blocks / run / 4 { panic("too much was written") }

  disk.power_cycle(seed: 1)
  (start, before) = (Clock.monotonic(), disk.traffic)
  volume = with Device = edit disk { Volume.mount() }
  report("mount", start, before, disk.traffic)

  with Device = edit disk {
    check(volume, program, scratch)
    check(volume, scratch, program)
    exchange(edit volume)
    for file in [program, scratch] { check(volume, file, file) }
  }

  cut("cut off one block", edit disk, edit volume, (blocks - 1) * block)
  cut("cut to one block and a bit", edit disk, edit volume, block + margin)
  with Device = edit disk {
    for file in [program, scratch] { check(volume, file, file) }
  }
}

// Cuts the program to that size, and panics unless the cost follows the extents that go.
fn cut(step: Str, edit disk: SimulatedDisk, edit volume: Volume, size: Size) {
  (extents, free) = (volume.extents(program), volume.free_blocks())
  (start, before) = (Clock.monotonic(), disk.traffic)
  with Device = edit disk { volume.truncate(program, size) }
  report(step, start, before, disk.traffic)

  left = volume.extents(program)
  freed = extents.sum(extent => extent.count) - left.sum(extent => extent.count)
  if volume.free_blocks() != free + freed { panic("the blocks past the cut aren't free") }
  if disk.traffic.reads - before.reads > 3 { panic("only the header and one block are read") }
  if disk.traffic.writes - before.writes > 100 + (extents.size - left.size) / 8 {
    panic("too much was written")
  }
}

fn cut_longest_file() {
  Console.print("A file of 2^56 bytes, which is a hole but for its ends")
  var disk = SimulatedDisk.new(1000)
  var volume = with Device = edit disk { Volume.format() }
  with Device = edit disk {
    volume.create(program)
    volume.write(program, 0, "abc")
    volume.write(program, (1 << 56) - 3, "xyz")
  }

  start = Clock.monotonic()
  cut("cut in half", edit disk, edit volume, 1 << 55)
  if Clock.monotonic() - start >= 1s { panic("the cut has to take under a second") }
}

fn main() {
  mebibytes = match Env.args() {
    [] => 128
    [size] if size.to_int() is some(n) and n > 0 => n
    else => panic("the argument is a size in MiB")
  }

  for run in [256, 1] { measure(mebibytes * 256, run) }
  cut_longest_file()
}
