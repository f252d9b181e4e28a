// What readers see while an exchange is under way.
import rangeswap { Exchange, ExchangeList, Stamp, Volume, VolumeError }
import tasks
import ../device { Device, DeviceError }
import ../simulated { SimulatedDisk }
import ./helpers {
  Contents, block, contents, correction, corrections, fragmented, program, scratch,
}

with Device = SimulatedDisk.new(400, block)

test "readers see the whole exchange after each of its transactions" {
  var volume = fragmented(120)
  request = correction(volume, 4 * block + 30, 30, 110 * block)
  after = contents(volume).exchanged(request)

  stamp = volume.begin_exchange(request)
  extents = (volume.extents(program), volume.extents(scratch))
  var transactions = 1
  while volume.advance() {
    transactions += 1
    expect contents(volume) == after and volume.stamp(program) == stamp
    expect volume.read(scratch, 50 * block + 1, 999) == after.scratch[50 * block + 1..][..999]
  }

  expect transactions > 5 and contents(volume) == after
  expect (volume.extents(program), volume.extents(scratch)) == extents
}

test "a write into an unfinished exchange lands on top of it" {
  var volume = fragmented(60)
  request = correction(volume, 0, 0, 60 * block)
  var expected = contents(volume).exchanged(request)
  _ = volume.begin_exchange(request)

  volume.write(program, 50 * block + 1, "late")
  expected.program[50 * block + 1..][..4].copy_from("late")
  expect not volume.advance() and contents(volume) == expected
}

test "the scratch file can be removed before the exchange is finished" {
  var volume = fragmented(60)
  request = correction(volume, 0, 0, 60 * block)
  expected = contents(volume).exchanged(request).program
  _ = volume.begin_exchange(request)
  volume.remove(scratch)
  expect volume.read(program, 0, expected.size) == expected
}

test "a reader that's partway through a file is told of an exchange" {
  var volume = fragmented(10)
  stamp = volume.stamp(program)
  expect volume.read_unchanged(stamp, 0, block) == volume.read(program, 0, block)
  _ = volume.exchange(correction(volume, 0, 0, 5 * block))
  expect volume.read_unchanged(stamp, block, block) fails VolumeError.changed
}

// Tasks share a volume through a port. Each call is whole, and other tasks run between calls.
port Station {
  begin(request: Exchange) -> Bool fails DeviceError | VolumeError
  begin_list(request: ExchangeList) -> Bool fails DeviceError | VolumeError
  advance() -> Bool fails DeviceError | VolumeError
  cut(size: Size) -> Bool fails DeviceError | VolumeError
  look() -> Contents fails DeviceError | VolumeError
}

shared type SharedVolume { volume: Volume, disk: SimulatedDisk }

SharedVolume is Station {
  fn begin(edit self, request: Exchange) -> Bool fails DeviceError | VolumeError {
    with Device = edit @disk {
      _ = @volume.begin_exchange(request) catch :changed { return false }
    }

    true
  }

  fn begin_list(edit self, request: ExchangeList) -> Bool fails DeviceError | VolumeError {
    with Device = edit @disk {
      _ = @volume.begin_exchange_list(request) catch :changed { return false }
    }

    true
  }

  fn advance(edit self) -> Bool fails DeviceError | VolumeError {
    with Device = edit @disk { @volume.advance() }
  }

  fn cut(edit self, size: Size) -> Bool fails DeviceError | VolumeError {
    with Device = edit @disk {
      @volume.truncate(program, size) catch :out_of_range { return false }
    }

    true
  }

  fn look(edit self) -> Contents fails DeviceError | VolumeError {
    with Device = edit @disk { contents(@volume) }
  }
}

test "of three editors with one stamp, one wins, and each sees all of that exchange or none" {
  var disk = SimulatedDisk.new(400, block)
  volume = with Device = edit disk { fragmented(60) }
  before = with Device = edit disk { contents(volume) }
  requests = List.filled_by(3, i => correction(volume, i * block + 5, 5, 55 * block))

  with Station = SharedVolume { volume, disk } {
    outcomes = simulate(only: [], () => tasks.map(requests, request => {
      edit_and_watch(() => Station.begin(request))
    }))

    expect outcomes.count(((won, _)) => won) == 1
    winner = outcomes.find_where(((won, _)) => won) else panic("one has won")
    after = before.exchanged(requests[winner])
    for (_, seen) in outcomes {
      expect seen[0] == before or seen[0] == after
      expect seen[1..].all(each => each == after)
    }
  }
}

test "of three editors with lists, one wins, and each sees all of that list or none" {
  var disk = SimulatedDisk.new(400, block)
  volume = with Device = edit disk { fragmented(60) }
  before = with Device = edit disk { contents(volume) }
  requests = List.filled_by(3, i => {
    corrections(volume, [
      (i * block + 5, 5, 25 * block),
      (30 * block + i, 26 * block + i, 9 * block),
    ])
  })

  with Station = SharedVolume { volume, disk } {
    outcomes = simulate(only: [], () => tasks.map(requests, request => {
      edit_and_watch(() => Station.begin_list(request))
    }))

    expect outcomes.count(((won, _)) => won) == 1
    winner = outcomes.find_where(((won, _)) => won) else panic("one has won")
    after = before.with_ranges_exchanged(requests[winner].ranges)
    for (_, seen) in outcomes {
      expect seen[0] == before or seen[0] == after
      expect seen[1..].all(each => each == after)
    }
  }
}

test "three editors cut a file during an exchange, and each sees only whole cuts" {
  var disk = SimulatedDisk.new(400, block)
  var volume = with Device = edit disk { fragmented(60) }
  whole = with Device = edit disk {
    _ = volume.begin_exchange(correction(volume, 5, 5, 55 * block))
    contents(volume)
  }

  sizes: List<Size> = [10 * block + 7, 30 * block, 50 * block + 1]
  cuts = sizes.map(size => Contents { ..whole, program: whole.program[..size] })
  with Station = SharedVolume { volume, disk } {
    outcomes = simulate(only: [], () => tasks.map(sizes, size => {
      edit_and_watch(() => Station.cut(size))
    }))

    expect outcomes[0].0 and Station.look() == cuts[0]
    for i, (_, seen) in outcomes {
      expect seen[0] == whole or cuts.has(seen[0])
      expect seen[1..].all(each => cuts[..i + 1].has(each))
    }
  }
}

// Returns whether the change was accepted, and what the files held before it and after each step.
fn edit_and_watch(begin: fn() -> Bool fails DeviceError | VolumeError) -> (Bool, List<Contents>) {
  var seen: List<Contents> = [Station.look()]
  _ = tasks.sleep(1ms)
  won = begin()
  loop {
    _ = tasks.sleep(1ms)
    seen.push(Station.look())
    if not Station.advance() { return (won, seen) }
  }
}
