// Compares random lists with the plain version, on a disk that's as full as it can be.
import random { Rng }
import rangeswap { ExchangeList, Options, Range, Volume, VolumeError }
import ../device { Device }
import ../simulated { SimulatedDisk }
import ./helpers {
  contents, corrections, device_blocks, fill_disk, pattern, program, refusal, scratch,
}
import ./random_ranges { Sizes }

// Formats the device, and creates two files with holes, and with stretches of zeros in their
// blocks.
fn random_files(edit rng: Rng) -> (Volume, Sizes) {
  var volume = Volume.format(Options { journal_blocks: 16, max_files: 40 })
  block = volume.block_size()
  for file in [program, scratch] {
    size = 1 + rng.below(40 * block)
    volume.create(file, size)
    for _ in 0..rng.below(30) {
      at = rng.below(size)
      volume.write(file, at, pattern(min(1 + rng.below(4 * block), size - at), rng.below(251)))
    }
  }

  (volume, Sizes { target: volume.size(program), source: volume.size(scratch), block })
}

fn places(volume: Volume) -> [List<Int?>; 2] {
  [device_blocks(volume, program), device_blocks(volume, scratch)]
}

// Expects that whole blocks have changed places, and that only edges have new ones.
fn expect_places(volume: Volume, before: [List<Int?>; 2], ranges: [Range], sizes: Sizes) {
  now = places(volume)
  var expected = copy before
  for range in ranges {
    starts = [range.target_at, range.source_at]
    for file, at in starts {
      shift = (starts[1 - file] - at) / sizes.block
      for i, cover in sizes.blocks_of(at, range.size) {
        if cover is :whole { expected[file][i] = before[1 - file][i + shift] }
        if cover is :edge { expected[file][i] = now[file][i] }
      }
    }
  }

  expect now == expected
}

test "a list that has just enough room exchanges its ranges, and there's room to undo it" (
  seed: u64,
) {
  set_time_limit(120s)
  var rng = random.new(seed)
  block = [256, 257, 287, 343, 1024][rng.below(5)]
  var disk = SimulatedDisk.new(400, block)
  (prepared, sizes) = with Device = edit disk { random_files(edit rng) }
  request = ExchangeList { ..corrections(prepared, []), ranges: sizes.random_ranges(edit rng) }

  for free in 0..=sizes.enough_for(request.ranges) {
    with Device = copy disk {
      var volume = Volume.mount()
      fill_disk(edit volume, free)
      (before, places_before) = (contents(volume), places(volume))
      target = volume.begin_exchange_list(request) catch :no_space { continue }

      for _ in 0..rng.below(4) { _ = volume.advance() }
      expect contents(volume) == before.with_ranges_exchanged(request.ranges)
      expect_places(volume, places_before, request.ranges, sizes)

      var ranges = copy request.ranges
      rng.shuffle(edit ranges)
      _ = volume.exchange_list(ExchangeList { ..request, target, ranges })
      expect contents(volume) == before and volume.free_blocks() == free
      for file, blocks in places(volume) {
        expect blocks.map(place => place is none) == places_before[file].map(place => place is none)
      }

      return
    }
  }

  panic("the list was refused with enough free blocks")
}

test "a list is refused just when it breaks a rule, and for the right reason" (seed: u64) {
  var rng = random.new(seed)
  with Device = SimulatedDisk.new(400, 256) {
    (prepared, sizes) = random_files(edit rng)
    var volume = prepared
    for _ in 0..10 {
      var ranges = sizes.random_ranges(edit rng)
      for _ in 0..rng.below(3) {
        ranges.insert(rng.below(ranges.size + 1), sizes.random_range(ranges, edit rng))
      }

      request = ExchangeList { ..corrections(volume, []), ranges }
      reasons = sizes.reasons_to_refuse(ranges)
      outcome = refusal(() => volume.begin_exchange_list(request))
      expect if outcome is some(reason) { reasons.has(reason) } else { reasons.is_empty() }
    }
  }
}
