// Exchanges long lists of whole blocks on devices with large blocks, checks them, and prints
// what each cost. The argument, if there is one, is how many ranges the longest list has.
import random
import rangeswap { ExchangeList, Extent, FileId, Range, Volume }
import ../core/block_map { BlockMap }
import ../core/extent { Span }
import ../core/inodes { Inode, Inodes }
import ../core/journal { Journal }
import ../core/layout { Layout }
import ../core/root { Root }
import ../device { BlockSize, Device, DeviceError, Geometry }

const mebibyte = 1 << 20
const program: FileId = 1
const scratch: FileId = 2

// Keeps just the blocks that are written. Any other has its own number as its label.
type LabeledDisk { shape: Geometry, written: Map<Size, List<u8>> = Map(), writes: Int = 0 }

LabeledDisk is Device {
  fn geometry(self) -> Geometry { @shape }

  fn read(self, block: Size, edit into: [u8]) fails DeviceError {
    size = @shape.block_size
    for i in 0..into.size / size {
      edit part = into[i * size..(i + 1) * size]
      if @written.get(block + i) is some(bytes) {
        part.copy_from(bytes)
      } else {
        part.fill(0)
        part.store_le64(0, u64(block + i))
      }
    }
  }

  fn write(edit self, block: Size, bytes: [u8]) fails DeviceError {
    for i, part in bytes.chunks(@shape.block_size) {
      edit held = @written.get_or_insert(block + i, [])
      held.clear()
      held.extend(part)
      @writes += 1
    }
  }

  fn flush(self) fails DeviceError {}
}

fn insist(is_true: Bool, what: Str) {
  if not is_true { panic("it isn't true that {what}") }
}

// Leaves a volume as it would be if each file had been written in order. Really writing them would
// take far longer than the exchange.
fn format_with_files(files: [FileId], blocks: Size) {
  Geometry { block_size, blocks: device_blocks } = Device.geometry()
  layout = Layout { block_size, blocks: device_blocks, journal_blocks: 64, max_files: 1024 }
  if not layout.has_data_blocks() { panic("the device has room for the files") }
  var inodes = Inodes.new(layout), map = BlockMap.new(layout)
  for file in [program, scratch] {
    inodes.set(file, Inode { size: blocks * block_size, version: 1 })
  }

  for i, file in files {
    invariant map.is_valid() and map.layout == layout

    extent = Extent { file, start: 0, block: layout.first_data_block() + i * blocks, count: blocks }
    if blocks == 0 or extent.block + blocks > layout.blocks { panic("the file fits the device") }
    span = Span { file, start: 0, end: blocks }
    if map.extents(span).size > 0 { panic("each file is written once") }
    map.replace(span, [extent])
  }

  if not map.has_page_for_each_leaf() { panic("two extents take one leaf") }
  root = Root { leaf_count: map.leaf_count() }
  _ = Journal.format(layout, inodes.take_changes() + map.take_changes() + [root.encode(layout)])
}

// Returns the label of each of the file's blocks, with 0 for a hole.
fn labels(volume: Volume, file: FileId) -> List<Int> {
  var found = List.filled(volume.size(file) / volume.block_size(), 0)
  for extent in volume.extents(file) {
    for i in 0..extent.count { found[extent.start + i] = extent.block + i }
  }

  found
}

// Which of the program's ranges each of the scratch file's is paired with.
type Pairing = shuffled | in_order | reversed

// Each range has `width` blocks. `hole` is a file that has no blocks.
data Job {
  block_size: BlockSize,
  ranges: Size,
  width: Size = 1,
  pairing: Pairing = :shuffled,
  hole: FileId? = none,
}

data Cost { time: Duration, writes: Int }

fn Job.run(self) -> Cost {
  blocks = @ranges * @width
  var order = List.filled_by(@ranges, i => i), rng = random.new(1)
  match @pairing {
    :shuffled => rng.shuffle(edit order)
    :in_order => {}
    :reversed => order.reverse()
  }

  size = @width * @block_size
  ranges =
    List.filled_by(@ranges, i => Range { target_at: order[i] * size, source_at: i * size, size })

  var disk = LabeledDisk { shape: Geometry { block_size: @block_size, blocks: 3 * blocks + 1000 } }
  var volume = with Device = edit disk {
    format_with_files([program, scratch].filter(file => file != @hole), blocks)
    Volume.mount()
  }

  (in_program, in_scratch) = (labels(volume, program), labels(volume, scratch))
  (free, writes, start) = (volume.free_blocks(), disk.writes, Clock.monotonic())
  request = ExchangeList { target: volume.stamp(program), source: scratch, ranges }
  _ = with Device = edit disk { volume.exchange_list(request) }
  time = Clock.monotonic() - start
  cost = Cost { time, writes: disk.writes - writes }
  Console.print("{self}: {time}, {cost.writes} blocks written")

  with Device = edit disk {
    volume = Volume.mount()
    (now_in_program, now_in_scratch) = (labels(volume, program), labels(volume, scratch))
    for source in 0..blocks {
      target = order[source / @width] * @width + source % @width
      insist(now_in_program[target] == in_scratch[source], "the program has its partners' blocks")
      insist(now_in_scratch[source] == in_program[target], "the scratch file has its partners'")
    }

    label = Int(volume.read(program, order[0] * size, 8).load_le64(0))
    insist(label == in_scratch[0], "a read finds the partner's label")
    insist(volume.free_blocks() == free, "no block is lost")
  }

  cost
}

fn main() {
  longest = match Env.args() {
    [] => 64_000
    [text] if text.to_int() is some(n) and n >= 64_000 => n
    else => panic("the argument is a number of ranges, and at least 64,000")
  }

  short = Job { block_size: mebibyte, ranges: 16_000 }
  insist(short.run().time < 1s, "16,000 ranges take under a second")
  long = Job { ..short, ranges: longest }
  insist(long.run().time < 10s * longest / 64_000, "64,000 ranges take under ten seconds")

  // No shape of list costs a page for each range, whether it's copied or written.
  for block_size in [65_536, 262_144, mebibyte] {
    for pairing in Pairing.all {
      for (width, hole) in [(1, none), (3, none), (1, some(program)), (1, some(scratch))] {
        job = Job { block_size, ranges: 32_000, width, pairing, hole }
        cost = job.run()
        insist(cost.time < 5s, "32,000 ranges take under five seconds")
        insist(cost.writes < job.ranges / 10, "ten ranges share each block that's written")
      }
    }
  }
}
