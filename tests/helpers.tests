// A pair of files for the tests to exchange.
import random { Rng }
import rangeswap { Exchange, ExchangeList, FileId, Options, Range, Volume, VolumeError }
import ../device { BlockSize, Device, DeviceError }
import ../simulated { SimulatedDisk }

pub const block = 256
pub const program: FileId = 1
pub const scratch: FileId = 20

// This is the smallest journal there is. With these blocks, a transaction trades eight extents of
// each file, and the two files' inodes are on different pages.
pub const small = Options { journal_blocks: 16, max_files: 40 }

pub fn any_seed(edit rng: Rng) -> u64 { u64(rng.below(1 << 32)) }

// Returns bytes that are never zero, and that don't repeat from one block to the next.
pub fn pattern(size: Size, salt: Size = 0) -> List<u8> {
  List.filled_by(size, i => u8(1 + (i + salt) % 251))
}

// Returns a volume whose two files have about `blocks` blocks each, and end inside a block. Their
// extents and holes are short, and don't line up.
pub fn fragmented(blocks: Size) -> Volume {
  var volume = Volume.format(small)
  volume.create(program, blocks * block + 77)
  volume.create(scratch, blocks * block + 200)
  for at in 0..blocks - 1 by 3 { volume.write(program, at * block, pattern(2 * block, at)) }
  for at in 0..blocks by 2 { volume.write(scratch, at * block, pattern(block, 100 + at)) }
  volume
}

// Returns an exchange with the program as it is now.
pub fn correction(volume: Volume, target_at: Size, source_at: Size, size: Size) -> Exchange {
  Exchange { target: volume.stamp(program), target_at, source: scratch, source_at, size }
}

// Returns a list with the program as it is now. Each range is (target_at, source_at, size).
pub fn corrections(volume: Volume, ranges: [(Size, Size, Size)]) -> ExchangeList {
  ExchangeList {
    target: volume.stamp(program),
    source: scratch,
    ranges: ranges.map(((target_at, source_at, size)) => Range { target_at, source_at, size }),
  }
}

// Creates the program and the scratch file, with these bytes.
pub fn create_files(edit volume: Volume, files: Contents) {
  for file in [program, scratch] { volume.create(file) }
  volume.write(program, 0, files.program)
  volume.write(scratch, 0, files.scratch)
}

// Gives file 0 all but `free` of the free blocks.
pub fn fill_disk(edit volume: Volume, free: Size) {
  volume.create(0)
  volume.write(0, 0, pattern((volume.free_blocks() - free) * volume.block_size()))
}

// Returns a disk that holds just this image.
pub fn disk_of(image: [u8], block_size: BlockSize = block) -> SimulatedDisk {
  require image.size % block_size == 0

  var disk = SimulatedDisk.new(image.size / block_size, block_size)
  with Device = edit disk {
    Device.write(0, image)
    Device.flush()
  }

  disk
}

// Formats the device and follows README.md's example, up to just before its exchange.
pub fn example(text: Str = "The whether is fine.") -> (Volume, Exchange) {
  var volume = Volume.format()
  volume.create(program)
  volume.write(program, 0, text)
  request = correction(volume, 4, 4, 7)
  volume.create(scratch)
  volume.write(scratch, 4, "weather")
  (volume, request)
}

pub fn caption(volume: Volume) -> Text { volume.read(program, 0, 100).utf8_lossy() }

// Returns why the call is refused, or none if it succeeds.
pub fn refusal<T>(call: fn() -> T fails DeviceError | VolumeError) -> VolumeError? {
  _ = call() catch VolumeError(reason) { return reason }
  none
}

// Returns whether the call succeeds, or false if the device fails in it.
pub fn gets_through<T>(call: fn() -> T fails DeviceError | VolumeError) -> Bool {
  _ = call() catch DeviceError(_) { return false }
  true
}

pub data Contents { program: List<u8>, scratch: List<u8> }

pub fn contents(volume: Volume) -> Contents {
  Contents {
    program: volume.read(program, 0, volume.size(program)),
    scratch: volume.read(scratch, 0, volume.size(scratch)),
  }
}

// The plain version of an exchange, which copies every byte.
pub fn Contents.exchanged(self, request: Exchange) -> Contents {
  var after = copy self
  for i in 0..request.size {
    after.program[request.target_at + i] = @scratch[request.source_at + i]
    after.scratch[request.source_at + i] = @program[request.target_at + i]
  }

  after
}

// The plain version of a list.
pub fn Contents.with_ranges_exchanged(self, ranges: [Range]) -> Contents {
  var after = copy self
  for range in ranges {
    for i in 0..range.size {
      after.program[range.target_at + i] = @scratch[range.source_at + i]
      after.scratch[range.source_at + i] = @program[range.target_at + i]
    }
  }

  after
}

// Expects each data block to be free, or at one place in one file.
pub fn expect_each_block_once(volume: Volume, data_blocks: Size) {
  var owned = Set<Int>()
  for file in volume.files() {
    for extent in volume.extents(file) {
      for i in 0..extent.count { expect owned.add(extent.block + i) }
    }
  }

  expect owned.size + volume.free_blocks() == data_blocks
}

// Returns the device block behind each of the file's blocks, with none for a hole.
pub fn device_blocks(volume: Volume, file: FileId) -> List<Int?> {
  var blocks = List<Int?>.filled(volume.size(file).ceil_div(volume.block_size()), none)
  for extent in volume.extents(file) {
    for i in 0..extent.count { blocks[extent.start + i] = extent.block + i }
  }

  blocks
}
