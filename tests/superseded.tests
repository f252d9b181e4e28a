// Once a device has been mounted or formatted again, each older Volume of it is shut out.
import rangeswap { Exchange, Options, Stamp, Volume, VolumeError }
import ../device { Device, DeviceError }
import ../simulated { SimulatedDisk }
import ./flaky { FlakyDisk }
import ./helpers {
  block, caption, contents, correction, corrections, example, fragmented, gets_through, pattern,
  program, refusal, scratch,
}
import ./scene { stop_everywhere }

with Device = SimulatedDisk.new(1000)

test "after a viewer has mounted the device, only its Volume can make the exchange" {
  (first, request) = example()
  var older = first, viewer = Volume.mount()
  expect caption(viewer) == "The whether is fine."

  before = Device.traffic
  expect older.exchange(request) fails VolumeError.superseded
  expect Device.traffic.writes == before.writes and Device.traffic.flushes == before.flushes

  _ = viewer.exchange(request)
  Device.power_cycle(1)
  expect caption(Volume.mount()) == "The weather is fine."
}

test "an older Volume is refused in all eleven calls, whatever else is wrong with them" {
  (first, request) = example()
  var older = first, newer = Volume.mount()
  newer.write(program, 4, "outlook")
  newer.create(3)
  newer.write(3, 0, "Private notes here..")

  before = Device.traffic
  for file in [program, 3, 5000] {
    expect older.create(file) fails VolumeError.superseded
    expect older.write(file, 0, "x") fails VolumeError.superseded
    expect older.write(file, 0, "") fails VolumeError.superseded
    expect older.truncate(file, 1) fails VolumeError.superseded
    expect older.remove(file) fails VolumeError.superseded
    expect older.read(file, 0, 100) fails VolumeError.superseded
    expect older.read(file, 0, 0) fails VolumeError.superseded
    expect older.read_unchanged(Stamp { ..request.target, file }, 0, 100) fails :superseded
  }

  for size in [7, 0, 9999] {
    expect older.exchange(Exchange { ..request, size }) fails VolumeError.superseded
    expect older.begin_exchange(Exchange { ..request, size }) fails VolumeError.superseded
    list = corrections(older, [(0, 0, 1), (4, 4, size)])
    expect older.exchange_list(list) fails VolumeError.superseded
    expect older.begin_exchange_list(list) fails VolumeError.superseded
  }

  expect older.advance() fails VolumeError.superseded
  expect Device.traffic.writes == before.writes and Device.traffic.flushes == before.flushes
  expect newer.exchange(request) fails VolumeError.changed
  expect caption(Volume.mount()) == "The outlook is fine."
}

test "a mount takes over an exchange that has begun" with Device = SimulatedDisk.new(6000, block) {
  set_time_limit(120s)
  var older = Volume.format(Options { journal_blocks: 16 })
  for file in [program, scratch] { older.create(file) }
  for at in 0..2000 {
    for file in [program, scratch] { older.write(file, at * block, pattern(block, at + file)) }
  }

  request = correction(older, 0, 0, 2000 * block)
  after = contents(older).exchanged(request)
  _ = older.begin_exchange(request)
  expect older.advance()

  newer = Volume.mount()
  expect older.advance() fails VolumeError.superseded
  expect contents(newer) == after
}

test "every older Volume stays shut out, however often the journal fills" {
  (first, request) = example()
  var older = first, middle = Volume.mount(), newest = Volume.mount()
  for at in 0..=1000 {
    expect older.exchange(request) fails VolumeError.superseded
    expect middle.exchange(request) fails VolumeError.superseded
    newest.write(scratch, at, "x")
  }
}

test "a format shuts out an older Volume, even if the same steps follow it" {
  (first, request) = example()
  var older = first
  _ = example("Ten o clock news now")
  expect older.exchange(request) fails VolumeError.superseded
  expect caption(Volume.mount()) == "Ten o clock news now"
}

test "wherever a mount is stopped, the older Volume's exchange is refused or kept" (seed: u64) {
  var outcomes = Set<VolumeError?>()
  stop_everywhere(FlakyDisk(SimulatedDisk.new(1000)), (edit disk, calls) => {
    (first, request) = with Device = edit disk { example() }
    var older = first
    disk.fail_after(calls, seed +% u64(calls))
    is_mounted = gets_through(() => disk.mount())
    disk.reconnect()
    outcome = with Device = edit disk { refusal(() => older.exchange(request)) }
    outcomes.add(outcome)
    disk.power_cycle(~seed +% u64(calls))
    expected = if outcome is none { "The weather is fine." } else { "The whether is fine." }
    with Device = edit disk { expect caption(Volume.mount()) == expected }
    expect outcome == :superseded or not is_mounted
    is_mounted
  })

  expect outcomes == Set<VolumeError?>.of([none, :superseded])
}

test "a Volume that needs a mount says so first" {
  var older = example().0
  Device.fail_after(0)
  expect older.create(3) fails DeviceError { .. }
  Device.reconnect()
  _ = Volume.mount()
  expect older.create(3) fails VolumeError.needs_mount
  expect older.read(program, 0, 100) fails VolumeError.needs_mount
}

test "the calls that answer from memory don't use the device" {
  (older, request) = example()
  _ = Volume.mount()
  before = Device.traffic
  expect older.stamp(program) == request.target and older.size(program) == 20
  expect older.files() == [program, scratch] and older.extents(program).size == 1
  expect older.free_blocks() > 0 and older.block_size() == 4096
  expect Device.traffic == before
}

fn blocks_read<T>(call: fn() -> T fails DeviceError | VolumeError) -> Int {
  before = Device.traffic.reads
  _ = call()
  Device.traffic.reads - before
}

test "a call reads two more blocks, however much it does"
    with Device = SimulatedDisk.new(600, block) {
  var volume = fragmented(90)
  size = 90 * block
  expect blocks_read(() => volume.create(3)) == 2
  expect blocks_read(() => volume.write(3, 0, pattern(size))) == 2
  expect blocks_read(() => volume.read(3, 0, size)) == 2 + 90
  expect blocks_read(() => volume.read_unchanged(volume.stamp(3), 0, size)) == 2 + 90
  request = correction(volume, 0, 0, size)
  expect blocks_read(() => volume.begin_exchange(request)) == 2
  expect blocks_read(() => volume.advance()) == 2
  next = correction(volume, 0, 0, size)
  expect blocks_read(() => volume.exchange(next)) == 2
  expect blocks_read(() => volume.remove(scratch)) == 2
}
