import random
import ../simulated { SimulatedDisk }

const small = Layout { block_size: 256, blocks: 100, journal_blocks: 16, max_files: 3 }
const first = Header { home: 0, layout: small, first_sequence: 1 }

with Device = SimulatedDisk.new(100, 256)

test "the newest header is the one that's loaded" {
  for sequence in 2..5 {
    header = Header { ..first, home: sequence % header_count, first_sequence: sequence }
    header.save_copy(header.home)
    expect Header.load() == header
  }
}

test "a header that's cut off leaves the old one or the new one, time after time" (seed: u64) {
  var rng = random.new(seed)
  first.save()
  for sequence in 2..40 {
    before = Header.load()
    Device.fail_after(rng.below(4), u64(rng.below(1 << 32)))
    expect Header { ..before, first_sequence: sequence }.save() fails _
    Device.power_cycle(u64(rng.below(1 << 32)))
    after = Header.load()
    expect after.layout == small and [before.first_sequence, sequence].has(after.first_sequence)
  }
}

test "a blank device isn't a volume" { expect Header.load() fails VolumeError.not_formatted }

test "a header that doesn't fit its device is refused" {
  wrong = each(Layout { ..small, blocks: 101 }, Layout { ..small, journal_blocks: 99 })
  Header { ..first, layout: wrong }.save()
  expect Header.load() fails VolumeError.damaged(_)
}
