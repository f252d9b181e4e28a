// Devices that the package wrote when a cut logged its data block as it was.
import crc
import gzip
import random
import rangeswap { Stamp, Volume }
import ../device { Device, DeviceError }
import ./calls { read_all }
import ./crc_random_attacks { tear_later_calls }
import ./flaky { FlakyDisk }
import ./helpers { Contents, block, contents, disk_of, pattern, program, scratch }

// The program and the scratch file were written a block at a time, in turn. File 2, of strips that
// a checksum can't see, was then cut seven times, which left its block all through the journal.
const after_cuts: [u8] = embed "after_cuts.img.gz"

// On that device, a list of two ranges that cover both files was begun, and advanced twice.
const halfway_list: [u8] = embed "halfway_list.img.gz"

// On the first device again, such strips were written over the program's second block. A cut to 500
// bytes was logged, and a power cut left noise in that block.
const halfway_cut: [u8] = embed "halfway_cut.img.gz"

// This is what a power cut left in a cut of crc_known_cases.tests' caption. That package couldn't
// mount it.
const locked: [u8] = embed "locked.img.gz"

const data_blocks = 66
const volume_id = 5968802639390239649
const first_contents = Contents { program: pattern(20 * block), scratch: pattern(20 * block, 7) }

test "a volume with cuts in its journal mounts, with its stamps"
    with Device = disk_of(gzip.decompress(after_cuts)) {
  volume = Volume.mount()
  expect contents(volume) == first_contents
  expect volume.stamp(program) == Stamp { volume: volume_id, file: program, version: 41 }
}

test "a volume that was left halfway through a list mounts"
    with Device = disk_of(gzip.decompress(halfway_list)) {
  volume = Volume.mount()
  files = read_all(volume, data_blocks)
  expect files[program] == first_contents.scratch and files[scratch] == first_contents.program
  expect volume.stamp(program) == Stamp { volume: volume_id, file: program, version: 91 }
}

test "a volume that was left halfway through a cut mounts"
    with Device = disk_of(gzip.decompress(halfway_cut)) {
  volume = Volume.mount()
  bytes = read_all(volume, data_blocks)[program]
  expect bytes.size == 500 and bytes[..block] == pattern(block)
  expect bytes[block..496].chunks(16).all(strip => crc.crc32c(~u32(0), strip) == ~u32(0))
  expect volume.stamp(program) == Stamp { volume: volume_id, file: program, version: 91 }
}

test "a volume that a torn data block had locked away mounts"
    with Device = disk_of(gzip.decompress(locked), 4096) {
  bytes = Volume.mount().read(1, 0, 100)
  expect bytes
    == concat(["The weather is fine. Tonight: ra", [0x7e, 0xe6, 0xb8, 0xad], " and more"])
}

test "the bytes that older cuts logged do no harm, even if the first mount is cut off" {
  set_time_limit(120s)
  var disk = disk_of(gzip.decompress([after_cuts, halfway_list, halfway_cut][each(0..3)]))
  files = with Device = copy disk { read_all(Volume.mount(), data_blocks) }
  calls = each(0..30)
  var rng = random.new(calls)
  disk.fail_after(calls, rng.next())
  with Device = edit disk {
    _ = Volume.mount() catch DeviceError(_) {}
  }

  disk.power_cycle(rng.next())
  with Device = copy disk { expect read_all(Volume.mount(), data_blocks) == files }
  tear_later_calls(FlakyDisk(disk), 20, edit rng)
}

test "only the first mount writes over the journal"
    with Device = disk_of(gzip.decompress(after_cuts)) {
  _ = Volume.mount()
  writes = Device.traffic.writes
  _ = Volume.mount()
  expect Device.traffic.writes - writes == 2
}
