// A device that the package wrote before it had lists.
import gzip
import rangeswap { ExchangeList, FileId, Range, Stamp, Volume }
import ../core/journal { Journal }
import ../core/root { Root }
import ../device { Device }
import ./helpers { caption, disk_of, program, scratch }

const block = 4096
const scattered_blocks = 2000

// It has the program and the scratch file. Files 2 and 3 were then written a block at a time, in
// turn. Their exchange was begun and advanced once, and a power cut kept every write.
const halfway: [u8] = embed "halfway.img.gz"

const saved_stamp = Stamp { volume: 8501798929542503930, file: program, version: 2 }

fn has_blocks_of(volume: Volume, file: FileId, owner: FileId) -> Bool {
  List.filled_by(scattered_blocks, at => at).all(at => {
    volume.read(file, at * block, block) == List.filled(block, u8(1 + (2 * at + owner) % 251))
  })
}

test "a volume that was left halfway through an exchange mounts, and takes a list with an old stamp" {
  set_time_limit(120s)
  with Device = disk_of(gzip.decompress(halfway), block) {
    root = Root.load(Journal.recover().layout())
    expect root.trade is some(trade) and 0 < trade.first.start < scattered_blocks
  }

  with Device = disk_of(gzip.decompress(halfway), block) {
    var volume = Volume.mount()
    expect has_blocks_of(volume, 2, 3) and has_blocks_of(volume, 3, 2)
    expect volume.stamp(program) == saved_stamp
    expect caption(volume) == "The whether is fine. Tomorow: rain."

    ranges: List<Range> = [
      Range { target_at: 4, source_at: 0, size: 7 },
      Range { target_at: 21, source_at: 7, size: 7 },
    ]

    _ = volume.exchange_list(ExchangeList { target: saved_stamp, source: scratch, ranges })
    expect caption(volume) == "The weather is fine. Tonight: rain."
    expect volume.read(scratch, 0, 100) == "whetherTomorow".bytes
  }
}

test "a volume from before there were cuts takes one" {
  set_time_limit(120s)
  with Device = disk_of(gzip.decompress(halfway), block) {
    var volume = Volume.mount()
    free = volume.free_blocks()
    volume.truncate(program, 20)
    volume.truncate(2, 0)
    Device.power_cycle(1)
    volume = Volume.mount()
    expect caption(volume) == "The whether is fine." and volume.size(2) == 0
    expect has_blocks_of(volume, 3, 2) and volume.free_blocks() == free + scattered_blocks
  }
}
