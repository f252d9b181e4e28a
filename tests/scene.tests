// Stops a call at each of its writes and flushes, and checks what a restart then finds.
import rangeswap { Exchange, ExchangeList, FileId, Stamp, Volume, VolumeError }
import ../core/header { Header }
import ../device { Device, DeviceError }
import ./calls { Call, Files, read_all }
import ./flaky { FlakyDisk }
import ./helpers { gets_through }

// Gives `attempt` a new copy of the disk, and how many writes and flushes to allow. That's none at
// first, and one more each time, until it returns that its call got through.
pub fn stop_everywhere<E>(prepared: FlakyDisk, attempt: fn(edit FlakyDisk, Size) -> Bool fails E)
    fails E {
  for calls in 0..5000 {
    var disk = copy prepared
    if attempt(edit disk, calls) { return }
  }

  panic("the call never got through")
}

// A call, what the volume held just before it, and whether the call returned.
pub data Scene {
  call: Call,
  before: Files,
  stamps: Map<FileId, Stamp>,
  free: Size,
  data_blocks: Size,
  is_done: Bool = false,
}

// Returns the scene of a call that has yet to be made.
pub fn Scene.new(volume: Volume, call: Call) -> Scene {
  layout = Header.load().layout
  data_blocks = layout.blocks - layout.first_data_block()
  Scene {
    call,
    before: read_all(volume, data_blocks),
    stamps: Map.of(volume.files(), file => (file, volume.stamp(file))),
    free: volume.free_blocks(),
    data_blocks,
  }
}

// Makes the call, with the disk failing after that many writes and flushes.
pub fn interrupt(
  edit disk: FlakyDisk,
  edit volume: Volume,
  call: Call,
  calls: Size,
  seed: u64,
) -> Scene {
  disk.fail_after(calls, seed)
  with Device = edit disk {
    scene = Scene(volume, call)
    Scene { ..scene, is_done: gets_through(() => call.make(edit volume)) }
  }
}

// Expects that a volume which has just been mounted has all of the exchange, list or cut, or none
// of it, and returns which. No other file has changed, and every block is accounted for.
pub fn Scene.has_happened(self, edit volume: Volume) -> Bool {
  changed = @changed_files()
  happened = volume.stamp(changed[0]) != @stamps[changed[0]]
  expect happened or not @is_done
  for file, stamp in @stamps {
    expect (volume.stamp(file) != stamp) == (happened and changed.has(file))
  }

  expect not volume.advance()
  expect read_all(volume, @data_blocks) == if happened { @after() } else { @before }
  expect happened or volume.free_blocks() == @free
  happened
}

// Mounts the disk, and does the same.
pub fn Scene.has_happened_on(self, edit disk: FlakyDisk) -> Bool {
  var volume = disk.mount()
  with Device = edit disk { @has_happened(edit volume) }
}

pub fn Scene.after(self) -> Files { @call.applied(@before) }

// Sends the exchange or the list again, and expects it to have been done just once.
pub fn Scene.retry(self, edit volume: Volume, happened: Bool) {
  stamp = @stamps[@changed_files()[0]]
  if happened {
    expect @send(edit volume, stamp) fails VolumeError.changed
  } else {
    _ = @send(edit volume, stamp)
  }

  expect read_all(volume, @data_blocks) == @after()
}

// Sends it once more with the target's new stamp, and expects that to restore everything.
pub fn Scene.undo(self, edit volume: Volume) {
  _ = @send(edit volume, volume.stamp(@changed_files()[0]))
  expect read_all(volume, @data_blocks) == @before and volume.free_blocks() == @free
}

fn Scene.send(self, edit volume: Volume, target: Stamp) -> Stamp {
  match @call {
    :exchange(request) => volume.exchange(Exchange { ..request, target })
    :begin_exchange_list(request) => volume.exchange_list(ExchangeList { ..request, target })
    else => panic("only an exchange or a list is sent again")
  }
}

// The target comes first.
fn Scene.changed_files(self) -> List<FileId> {
  match @call {
    :exchange(request) => [request.target.file, request.source]
    :begin_exchange_list(request) => [request.target.file, request.source]
    :truncate(file, _) => [file]
    else => panic("only an exchange, a list or a cut is checked as whole or absent")
  }
}
