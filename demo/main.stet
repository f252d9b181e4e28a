// A captioning unit corrects a program file. The power fails partway through, and the correction
// still appears whole.
import rangeswap { Exchange, FileId, Volume, VolumeError }
import ../device { Device }
import ../simulated { SimulatedDisk }

const program: FileId = 1
const scratch: FileId = 2

// Each minute of the program is 16 KiB, and has one caption.
const minute_size = 16 * 1024
const minutes = 2000
const first_caption_at = 5 * 4096 + 100

const typo = "The whether is fine."
const correction = "The weather is fine."

fn write_captions(edit volume: Volume, file: FileId, start: Size, caption: Str) {
  volume.create(file)
  for minute in 0..minutes { volume.write(file, start + minute * minute_size, caption) }
}

fn show(volume: Volume, when: Str) {
  corrected = List
    .filled_by(minutes, minute => {
      volume.read(program, first_caption_at + minute * minute_size, correction.size)
    })
    .count(caption => caption == correction.bytes)
  Console.print("{when}: {corrected} of {minutes} captions are correct")
}

fn main() {
  var disk = SimulatedDisk.new(10_000)
  request = with Device = edit disk {
    var volume = Volume.format()
    write_captions(edit volume, program, first_caption_at, typo)

    // Take the stamp first. The correction goes at the same offset within a block as its target.
    stamp = volume.stamp(program)
    source_at = first_caption_at % volume.block_size()
    write_captions(edit volume, scratch, source_at, correction)
    show(volume, "Prepared")

    size = volume.size(scratch) - source_at
    Exchange { target: stamp, target_at: first_caption_at, source: scratch, source_at, size }
  }

  disk.fail_after(50)
  with Device = edit disk {
    var volume = Volume.mount()
    _ = volume.exchange(request) catch e { Console.print("Interrupted: {e}") }
  }

  disk.power_cycle(seed: 1)
  with Device = edit disk {
    var volume = Volume.mount()
    show(volume, "Restarted")

    // Trying again is safe, since the stamp is out of date if the exchange has happened.
    _ = volume.exchange(request) catch VolumeError.changed { Console.print("Tried again: refused") }

    _ = volume.exchange(Exchange { ..request, target: volume.stamp(program) })
    show(volume, "Undone")
  }
}
