// Random calls of every kind, and what each does to plain lists of bytes.
import random { Rng }
import rangeswap { Exchange, ExchangeList, FileId, Volume }
import ./helpers { Contents, expect_each_block_once, pattern }
import ./random_ranges { Sizes }

const file_ids: [FileId; 3] = [0, 1, 39]
const file_blocks = 60

pub type Files = Map<FileId, List<u8>>

pub type Call =
  | create(FileId, Size)
  | remove(FileId)
  | write(FileId, Size, List<u8>)
  | truncate(FileId, Size)
  | exchange(Exchange)
  | begin_exchange(Exchange)
  | begin_exchange_list(ExchangeList)
  | advance

pub fn random_call(volume: Volume, files: Files, edit rng: Rng) -> Call {
  block = volume.block_size()
  file = file_ids[rng.below(3)]
  held = files.get(file) else return :create(file, rng.below(file_blocks * block))
  match rng.below(28) {
    0 => :remove(file)
    1..=3 => :advance
    4..=12 => {
      var bytes = pattern(1 + rng.below([1, 3, 40][rng.below(3)] * block), rng.below(251))
      longest = [0, 2 * block, bytes.size][rng.below(3)]
      for at in rng.below(block)..bytes.size by 3 * block {
        bytes[at..min(at + rng.below(longest + 1), bytes.size)].fill(0)
      }

      :write(file, rng.below(file_blocks * block), bytes)
    }
    13..=17 => {
      source = file_ids[rng.below(3)]
      other = files.get(source) else return :advance
      if source == file { return :advance }
      ranges = Sizes { target: held.size, source: other.size, block }.random_ranges(edit rng)
      :begin_exchange_list(ExchangeList { target: volume.stamp(file), source, ranges })
    }
    18..=20 => {
      size = held.size - rng.below([min(held.size, block), held.size][rng.below(2)] + 1)
      :truncate(file, if rng.below(4) == 0 { size - size % block } else { size })
    }
    else => {
      source = file_ids[rng.below(3)]
      other = files.get(source) else return :advance
      skew = [0, rng.below(block)][rng.below(2)]
      (target_at, source_at) = (rng.below(9) * block + skew, rng.below(9) * block + skew)
      room = min(held.size - target_at, other.size - source_at)
      if source == file or room < 0 { return :advance }
      size = [room, rng.below(room + 1)][rng.below(2)]
      :begin_exchange(Exchange { target: volume.stamp(file), target_at, source, source_at, size })
    }
  }
}

pub fn Call.make(self, edit volume: Volume) {
  match self {
    :create(file, size) => volume.create(file, size)
    :remove(file) => volume.remove(file)
    :write(file, at, bytes) => volume.write(file, at, bytes)
    :truncate(file, size) => volume.truncate(file, size)
    :exchange(request) => _ = volume.exchange(request)
    :begin_exchange(request) => _ = volume.begin_exchange(request)
    :begin_exchange_list(request) => _ = volume.begin_exchange_list(request)
    :advance => _ = volume.advance()
  }
}

// Returns the files as they are after the whole call.
pub fn Call.applied(self, before: Files) -> Files {
  var files = copy before
  match self {
    :create(file, size) => files[file] = List.filled(size, u8(0))
    :remove(file) => _ = files.swap_remove(file)
    :write(file, at, bytes) => {
      edit held = files.get(file) else panic("the file exists")
      held.grow_to(at + bytes.size, 0)
      held[at..at + bytes.size].copy_from(bytes)
    }
    :truncate(file, size) => files[file] = copy before[file][..size]
    :exchange(request) | :begin_exchange(request) => {
      target = before.get(request.target.file) else panic("the file exists")
      var bytes = copy target[request.target_at..][..request.size]
      edit source = files.get(request.source) else panic("the file exists")
      for i in 0..bytes.size { swap(edit bytes[i], edit source[request.source_at + i]) }
      return Call.write(request.target.file, request.target_at, bytes).applied(files)
    }
    :begin_exchange_list(request) => {
      pair = Contents { program: before[request.target.file], scratch: before[request.source] }
      after = pair.with_ranges_exchanged(request.ranges)
      files[request.target.file] = after.program
      files[request.source] = after.scratch
    }
    :advance => {}
  }

  files
}

// A call that fails has done all or nothing, except that a write may have done its first part.
pub fn Call.may_leave(self, before: Files, found: Files, block: Size) -> Bool {
  if found == before or found == @applied(before) { return true }
  :write(file, at, bytes) = self else return false
  for done in block - at % block..bytes.size by block {
    if found == Call.write(file, at, bytes[..done]).applied(before) { return true }
  }

  false
}

// Reads every file, and expects each data block to be free or in one place.
pub fn read_all(volume: Volume, data_blocks: Size) -> Files {
  expect_each_block_once(volume, data_blocks)
  Map.of(volume.files(), file => (file, volume.read(file, 0, volume.size(file))))
}
