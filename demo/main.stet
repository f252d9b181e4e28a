// A captioning unit corrects captions all through a program file, with pictures between them. The
// power fails partway through, and the corrections still appear together.
import rangeswap { ExchangeList, FileId, Range, Volume, VolumeError }
import ../device { Device }
import ../simulated { SimulatedDisk }

const program: FileId = 1
const scratch: FileId = 2

// Each minute of the program is 16 KiB of picture, with one caption in it.
const minute_size = 16 * 1024
const minutes = 2000
const caption_at = 100

const typo = "The whether is fine."
const correction = "The weather is fine."

fn minute_with(caption: Str, minute: Size) -> List<u8> {
  var bytes = List.filled(minute_size, u8(1 + minute % 255))
  bytes[caption_at..][..caption.size].copy_from(caption)
  bytes
}

fn show(volume: Volume, when: Str) {
  var corrected = 0, intact = 0
  for minute in 0..minutes {
    bytes = volume.read(program, minute * minute_size, minute_size)
    caption = bytes[caption_at..][..correction.size].utf8_lossy()
    if caption == correction { corrected += 1 }
    if bytes == minute_with(caption, minute) { intact += 1 }
  }

  Console.print("{when}: {corrected} captions are correct, and {intact} pictures are intact")
}

fn main() {
  var disk = SimulatedDisk.new(11_000)
  request = with Device = edit disk {
    var volume = Volume.format()
    volume.create(program)
    for minute in 0..minutes {
      volume.write(program, minute * minute_size, minute_with(typo, minute))
    }

    // Take the stamp first. Corrections that are smaller than a block can be packed end to end.
    stamp = volume.stamp(program)
    volume.create(scratch)
    volume.write(scratch, 0, correction.repeat(minutes))
    show(volume, "Prepared")

    ranges = List.filled_by(minutes, minute => Range {
      target_at: minute * minute_size + caption_at,
      source_at: minute * correction.size,
      size: correction.size,
    })

    ExchangeList { target: stamp, source: scratch, ranges }
  }

  // This is after the exchange has happened, and before it's finished.
  disk.fail_after(130)
  with Device = edit disk {
    var volume = Volume.mount()
    _ = volume.exchange_list(request) catch e { Console.print("Interrupted: {e}") }
  }

  disk.power_cycle(seed: 1)
  with Device = edit disk {
    var volume = Volume.mount()
    show(volume, "Restarted")

    // Trying again is safe, since the stamp is out of date if the exchange has happened.
    _ = volume.exchange_list(request) catch VolumeError.changed {
      Console.print("Tried again: refused")
    }

    _ = volume.exchange_list(ExchangeList { ..request, target: volume.stamp(program) })
    show(volume, "Undone")
  }
}
