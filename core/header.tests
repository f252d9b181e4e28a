import ../simulated { SimulatedDisk }

const small = Layout { block_size: 256, blocks: 100, journal_blocks: 16, max_files: 3 }
const first = Header { home: 0, layout: small, first_sequence: 1 }

with Device = SimulatedDisk.new(100, 256)

test "the newest header is the one that's loaded" {
  var header = first
  for sequence in 2..5 {
    header.save()
    expect Header.load() == header
    header = header.next(sequence)
  }
}

test "a header that's cut off leaves the old one or the new one" (seed: u64) {
  second = first.next(2)
  third = second.next(3)
  first.save()
  second.save()
  Device.fail_after(each(0, 1), ~seed)
  expect third.save() fails _
  Device.power_cycle(seed)
  expect [second, third].has(Header.load())
}

test "a blank device isn't a volume" { expect Header.load() fails VolumeError.not_formatted }

test "a header that doesn't fit its device is refused" {
  wrong = each(Layout { ..small, blocks: 101 }, Layout { ..small, journal_blocks: 99 })
  Header { ..first, layout: wrong }.save()
  expect Header.load() fails VolumeError.damaged(_)
}
