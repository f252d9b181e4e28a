// Runs random calls on a volume and on plain lists of bytes, with power cuts in the middle of them.
import random { Rng }
import rangeswap { Exchange, FileId, Stamp, Volume, VolumeError }
import ../device { Device, DeviceError }
import ../simulated { SimulatedDisk }
import ./helpers { block, device_blocks, expect_each_block_once, pattern, small }

const file_ids: [FileId; 3] = [0, 1, 20]
const file_size = 50 * block + 99

with Device = SimulatedDisk.new(400, block)

// `stamps` has every stamp that the file has had, with the current one last.
data ModelFile { bytes: List<u8>, stamps: List<Stamp> }

fn covers_a_block(at: Int, size: Int) -> Bool {
  for start in 0..file_size by block {
    if at <= start and start + block <= at + size { return true }
  }

  false
}

fn create(edit volume: Volume, edit file: ModelFile, id: FileId) {
  volume.create(id, file_size)
  file.bytes = List.filled(file_size, 0)
  note_change(volume, edit file, id)
}

fn note_change(volume: Volume, edit file: ModelFile, id: FileId) {
  expect not file.stamps.has(volume.stamp(id))
  file.stamps.push(volume.stamp(id))
}

// Makes a dozen short writes, some of them of zeros.
fn scribble(edit volume: Volume, edit file: ModelFile, id: FileId, edit rng: Rng) {
  for _ in 0..12 {
    size = 1 + rng.below(3 * block)
    at = rng.below(file_size - size + 1)
    bytes = if rng.below(3) == 0 { List.filled(size, u8(0)) } else { pattern(size, rng.below(251)) }
    volume.write(id, at, bytes)
    file.bytes[at..at + size].copy_from(bytes)
    note_change(volume, edit file, id)
  }
}

// Cuts the file short, and brings it back to its size with a hole.
fn cut_and_grow(edit volume: Volume, edit file: ModelFile, id: FileId, edit rng: Rng) {
  size = rng.below(file_size)
  volume.truncate(id, size)
  note_change(volume, edit file, id)
  volume.write(id, file_size - 1, [0])
  note_change(volume, edit file, id)
  file.bytes[size..].fill(0)
}

// Most of these line up and have a current stamp.
fn random_request(target: ModelFile, source: FileId, edit rng: Rng) -> Exchange {
  target_skew = if rng.below(3) == 0 { 0 } else { rng.below(block) }
  source_skew = if rng.below(5) == 0 { rng.below(block) } else { target_skew }
  target_at = rng.below(10) * block + target_skew
  source_at = rng.below(10) * block + source_skew
  room = file_size - max(target_at, source_at)
  size = [room, room + 1, room - 99, 1 + rng.below(2 * block), 1 + rng.below(room)][rng.below(5)]
  age = if rng.below(8) == 0 { rng.below(target.stamps.size) } else { 0 }
  stamp = target.stamps[target.stamps.size - 1 - age]
  Exchange { target: stamp, target_at, source, source_at, size }
}

fn refusal(request: Exchange, target: ModelFile) -> VolumeError? {
  if request.target != target.stamps.last() { return :changed }
  if max(request.target_at, request.source_at) + request.size > file_size { return :out_of_range }
  needs_trade = covers_a_block(request.target_at, request.size)
    or covers_a_block(request.source_at, request.size)
  if needs_trade and (request.target_at - request.source_at) % block != 0 { return :misaligned }
  none
}

type Outcome = refused(VolumeError) | begun | cut_off

// Begins the exchange and does a few steps, which may leave it unfinished.
fn try_exchange(edit volume: Volume, request: Exchange, steps: Int) -> Outcome {
  _ = volume.begin_exchange(request) catch e {
    return match e {
      VolumeError(reason) => :refused(reason)
      DeviceError(_) => :cut_off
    }
  }

  for _ in 0..steps {
    _ = volume.advance() catch DeviceError(_) { break }
  }

  :begun
}

fn exchange(edit target: ModelFile, edit source: ModelFile, request: Exchange) {
  for i in 0..request.size {
    swap(edit target.bytes[request.target_at + i], edit source.bytes[request.source_at + i])
  }
}

fn expect_agreement(volume: Volume, model: [ModelFile], data_blocks: Size) {
  for i, file in model {
    expect volume.read(file_ids[i], 0, 2 * file_size) == file.bytes
    expect volume.stamp(file_ids[i]) == file.stamps.last()
    for at, place in device_blocks(volume, file_ids[i]) {
      expect (place is none) == file.bytes[at * block..].first_items(block).all(byte => byte == 0)
    }
  }

  expect_each_block_once(volume, data_blocks)
}

test "a volume agrees with plain lists of bytes" (seed: u64) {
  set_time_limit(120s)
  var rng = random.new(seed), volume = Volume.format(small)
  var model = List.filled(3, ModelFile { bytes: [], stamps: [] })
  data_blocks = volume.free_blocks()
  for i, id in file_ids { create(edit volume, edit model[i], id) }

  for _ in 0..40 {
    target = rng.below(3)
    source = (target + 1 + rng.below(2)) % 3
    match rng.below(22) {
      0 => {
        volume.remove(file_ids[target])
        create(edit volume, edit model[target], file_ids[target])
      }
      1..=8 => scribble(edit volume, edit model[target], file_ids[target], edit rng)
      9..=10 => cut_and_grow(edit volume, edit model[target], file_ids[target], edit rng)
      else => {
        request = random_request(model[target], file_ids[source], edit rng)
        is_power_cut = rng.below(2) == 0
        if is_power_cut { Device.fail_after(rng.below(12), u64(rng.below(1000))) }
        outcome = try_exchange(edit volume, request, rng.below(8))
        if is_power_cut {
          Device.power_cycle(u64(rng.below(1000)))
          volume = Volume.mount()
        }

        if refusal(request, model[target]) is some(reason) {
          expect outcome == :refused(reason)
        } else if outcome is :begun or volume.stamp(file_ids[target]) != request.target {
          model.edit_two(target, source, (a, b) => exchange(edit a, edit b, request))
          for i in [target, source] { note_change(volume, edit model[i], file_ids[i]) }
        } else {
          expect outcome is :cut_off
        }
      }
    }

    expect_agreement(volume, model, data_blocks)
  }
}
