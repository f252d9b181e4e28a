fn filled(byte: u8) -> List<u8> { List.filled(256, byte) }

fn block_of(edit disk: SimulatedDisk, block: Size) -> List<u8> {
  var bytes = filled(9)
  with Device = edit disk { Device.read(block, edit bytes) }
  bytes
}

// What became of a write of twos over a block of ones.
fn fate(bytes: [u8]) -> Text {
  if not bytes.has(1) { "kept" } else if not bytes.has(2) { "lost" } else { "torn" }
}

test "blocks read back as they were written, and the rest as zeros" {
  var disk = SimulatedDisk.new(1 << 40, 256)
  with Device = edit disk { Device.write(7, filled(1) + filled(2)) }
  expect block_of(edit disk, 6) == filled(0)
  expect block_of(edit disk, 7) == filled(1)
  expect block_of(edit disk, 8) == filled(2)
  expect disk.traffic == Traffic { reads: 3, writes: 2 }
}

test "a power cut keeps what was flushed, and may keep, lose or tear the rest" {
  var outcomes = Set<Text>()
  for seed in 0..40 {
    var disk = SimulatedDisk.new(2, 256)
    with Device = edit disk {
      Device.write(0, filled(1) + filled(1))
      Device.flush()
      Device.write(1, filled(2))
    }

    disk.power_cycle(u64(seed))
    expect block_of(edit disk, 0) == filled(1)
    outcomes.add(fate(block_of(edit disk, 1)))
  }

  expect outcomes.size == 3
}

test "a disk fails from the chosen call until it's reconnected" {
  var disk = SimulatedDisk.new(2, 256)
  disk.fail_after(1)
  with Device = edit disk {
    Device.write(0, filled(1))
    expect Device.flush() fails DeviceError { .. }
    expect Device.write(1, filled(2)) fails DeviceError { .. }
  }

  disk.reconnect()
  with Device = edit disk { Device.flush() }
  expect block_of(edit disk, 0) == filled(1)
}

// Returns a disk of ones, on which a write of twos to blocks 1 and 2 has failed.
fn after_failed_write(seed: Size) -> SimulatedDisk {
  var disk = SimulatedDisk.new(4, 256)
  disk.fail_after(2, u64(seed))
  with Device = edit disk {
    Device.write(0, List.filled(4 * 256, u8(1)))
    Device.flush()
    expect Device.write(1, filled(2) + filled(2)) fails DeviceError { .. }
  }

  disk
}

test "a write that fails may keep, lose or tear each of its blocks, and touches no others" {
  var outcomes = Set<(Text, Text)>()
  for seed in 0..200 {
    var disk = after_failed_write(seed)
    expect block_of(edit disk, 0) == filled(1) and block_of(edit disk, 3) == filled(1)
    outcomes.add((fate(block_of(edit disk, 1)), fate(block_of(edit disk, 2))))
  }

  expect outcomes.size == 9
}

test "a power cut can still undo what a failed write did" {
  var outcomes = Set<(Text, Text)>()
  for seed in 0..40 {
    var disk = after_failed_write(seed)
    before = fate(block_of(edit disk, 1))
    disk.power_cycle(u64(seed + 100))
    outcomes.add((before, fate(block_of(edit disk, 1))))
  }

  expect outcomes.has(("kept", "lost")) and not outcomes.has(("lost", "kept"))
}
