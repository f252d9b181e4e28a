// What a list of ranges does.
import rangeswap { ExchangeList, Volume, VolumeError }
import ../device { Device }
import ../simulated { SimulatedDisk }
import ./helpers { Contents, contents, corrections, create_files, device_blocks, program, scratch }

const block = 4096

with Device = SimulatedDisk.new(1000)

fn texts(in_program: Str, in_scratch: Str) -> Contents {
  Contents { program: in_program.bytes, scratch: in_scratch.bytes }
}

test "two captions are corrected together, in either order, and the new stamp undoes it" {
  var volume = Volume.format()
  before = texts("The whether is fine. Tomorow: rain.", "weatherTonight")
  create_files(edit volume, before)
  request = corrections(volume, each([(4, 0, 7), (21, 7, 7)], [(21, 7, 7), (4, 0, 7)]))
  scratch_stamp = volume.stamp(scratch)

  target = volume.exchange_list(request)
  expect contents(volume) == texts("The weather is fine. Tonight: rain.", "whetherTomorow")
  expect target == volume.stamp(program) and volume.stamp(scratch) != scratch_stamp
  expect volume.exchange_list(request) fails VolumeError.changed

  _ = volume.exchange_list(ExchangeList { ..request, target })
  expect contents(volume) == before
}

// Both files are five blocks, and the scratch file's block 3 is a hole.
fn five_blocks() -> Volume {
  var volume = Volume.format()
  in_scratch = "s".repeat(3 * block) + "\0".repeat(block) + "s".repeat(block)
  create_files(edit volume, texts("p".repeat(5 * block), in_scratch))
  volume
}

test "ranges that share a block trade their whole blocks and holes" {
  var volume = five_blocks()
  before = contents(volume)
  (in_program, in_scratch) = (device_blocks(volume, program), device_blocks(volume, scratch))
  request = corrections(volume, [(100, 8292, 8192), (8292, 100, 8092)])

  target = volume.exchange_list(request)
  expect contents(volume) == texts(
    "p".repeat(100) + "s".repeat(3996) + "\0".repeat(4096) + "s".repeat(8192) + "p".repeat(4096),
    "s".repeat(100) + "p".repeat(8092) + "s".repeat(100) + "p".repeat(8192) + "s".repeat(3996),
  )

  expect device_blocks(volume, program)[1] is none
  expect device_blocks(volume, program)[3] == in_scratch[1]
  expect device_blocks(volume, scratch)[3] == in_program[1]
  expect device_blocks(volume, scratch)[1] == in_program[3]

  _ = volume.exchange_list(ExchangeList { ..request, target })
  expect contents(volume) == before and device_blocks(volume, scratch)[3] is none
}
