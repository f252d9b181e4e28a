// Stops exchanges of every shape, between random files on a full disk, at every write and flush.
import random { Rng }
import rangeswap { Exchange, FileId, Options, Volume, VolumeError }
import ../device { Device }
import ../simulated { SimulatedDisk }
import ./flaky { FlakyDisk }
import ./helpers {
  Contents, any_seed, block, contents, correction, fill_disk, pattern, program, scratch,
}
import ./scene { Scene, interrupt, stop_everywhere }

const file_blocks = 30

// `fill_disk` gives this file all the blocks that the exchange doesn't need.
const filler: FileId = 0

// Which of the ranges' ends are inside a block. The last two have no whole block.
type Shape = aligned | ragged_head | ragged_tail | ragged_ends | one_block | skewed

// What's going on when the exchange is asked for.
type LeadUp = nothing | unfinished_exchange | finished_exchange

data Setup {
  disk: FlakyDisk,
  lead_up: LeadUp,
  // This many transactions come first, so that the journal fills at a different point.
  padding: Size,
  request: Exchange,
  before: Contents,
  filler_size: Size,
}

// Writes the files in turn, with runs and holes of lengths that differ from one setup to the next.
fn write_files(edit volume: Volume, edit rng: Rng) {
  var runs = List<(FileId, Size, Size)>()
  for file in [program, scratch] {
    volume.create(file, file_blocks * block + rng.below(block))
    longest = [1, 1, 3, file_blocks][rng.below(4)]
    hole_odds = [0, 2, 5, 10][rng.below(4)]
    var at = 0
    while at < file_blocks {
      count = min(1 + rng.below(longest), file_blocks - at)
      if rng.below(10) >= hole_odds { runs.push((file, at, count)) }
      at += count
    }
  }

  rng.shuffle(edit runs)
  for (file, at, count) in runs {
    volume.write(file, at * block, pattern(count * block, rng.below(251)))
  }
}

fn random_request(volume: Volume, shape: Shape, edit rng: Rng) -> Exchange {
  skew = 1 + rng.below(block - 1)
  whole = (1 + rng.below(file_blocks - 6)) * block
  (target_skew, source_skew, size) = match shape {
    :aligned => (0, 0, whole)
    :ragged_head => (skew, skew, block - skew + whole)
    :ragged_tail => (0, 0, whole + skew)
    :ragged_ends => (skew, skew, block - skew + whole + 1 + rng.below(block - 1))
    :one_block => (skew, skew, 1 + rng.below(block - skew))
    :skewed => (skew, 1 + rng.below(block - 1), block)
  }

  correction(volume, rng.below(5) * block + target_skew, rng.below(5) * block + source_skew, size)
}

// Counts the blocks that the range covers in part, and that aren't all zeros.
fn stored_edges(bytes: [u8], at: Size, size: Size) -> Size {
  var count = 0
  for start in at / block * block..at + size by block {
    is_whole = at <= start and start + block <= at + size
    if not is_whole and bytes[start..].first_items(block).any(byte => byte != 0) { count += 1 }
  }

  count
}

// The earlier exchange is of whole blocks, so it needs no room.
fn earlier_request(volume: Volume) -> Exchange {
  correction(volume, block, 0, (file_blocks - 1) * block)
}

// Returns a setup with exactly as many free blocks as its exchange needs, less `shortfall`, or none
// if it needs too few for that.
fn new_setup(shape: Shape, seed: u64, shortfall: Size = 0) -> Setup? {
  var rng = random.new(seed), disk = FlakyDisk(SimulatedDisk.new(140, block))
  lead_up = LeadUp.all[rng.below(LeadUp.all.size)]
  (request, before, filler_size) = with Device = edit disk {
    var volume = Volume.format(Options { journal_blocks: 16 + rng.below(8), max_files: 40 })
    write_files(edit volume, edit rng)
    request = random_request(volume, shape, edit rng)
    var before = contents(volume)
    if lead_up is not :nothing { before = before.exchanged(earlier_request(volume)) }

    after = before.exchanged(request)
    needed = stored_edges(after.program, request.target_at, request.size)
      + stored_edges(after.scratch, request.source_at, request.size)
    spare = try Size.of(needed - shortfall)
    fill_disk(edit volume, spare)
    (request, before, volume.size(filler))
  }

  Setup { disk, lead_up, padding: rng.below(8), request, before, filler_size }
}

// Mounts the volume and goes through the lead-up. Returns the request with its stamp up to date.
fn Setup.start(self) -> (Volume, Exchange) {
  var volume = Volume.mount()
  for file in 0..@padding { volume.create(FileId(2 + file)) }
  match @lead_up {
    :nothing => {}
    :unfinished_exchange => _ = volume.begin_exchange(earlier_request(volume))
    :finished_exchange => _ = volume.exchange(earlier_request(volume))
  }

  expect contents(volume) == @before
  expect volume.read(filler, 0, @filler_size) == pattern(@filler_size)
  request = Exchange { ..@request, target: volume.stamp(program) }
  (volume, request)
}

// Checks a disk on which the exchange was stopped, through a restart with or without a power cut,
// another power cut, a retry and an undo.
fn check(scene: Scene, edit disk: FlakyDisk, edit rng: Rng) {
  if rng.below(4) == 0 { disk.reconnect() } else { disk.power_cycle(any_seed(edit rng)) }
  happened = scene.has_happened_on(edit disk)
  disk.power_cycle(any_seed(edit rng))
  expect scene.has_happened_on(edit disk) == happened

  var volume = disk.mount()
  with Device = edit disk {
    scene.retry(edit volume, happened)
    scene.undo(edit volume)
  }
}

test "on a full disk, any exchange is whole or absent, wherever the device fails" (seed: u64) {
  set_time_limit(120s)
  var rng = random.new(~seed)
  for shape in Shape.all {
    setup = new_setup(shape, seed +% u64(Int(shape))) else panic("there's no shortfall")
    stop_everywhere(setup.disk, (edit disk, calls) => {
      (started, request) = with Device = edit disk { setup.start() }
      var volume = started
      scene = interrupt(edit disk, edit volume, :exchange(request), calls, any_seed(edit rng))
      check(scene, edit disk, edit rng)
      scene.is_done
    })
  }
}

test "an exchange that's one block short of room is refused" (shape: Shape, seed: u64) {
  setup = new_setup(shape, seed, shortfall: 1) else return
  with Device = copy setup.disk {
    (started, request) = setup.start()
    var volume = started
    scene = Scene(volume, :exchange(request))
    expect volume.exchange(request) fails VolumeError.no_space
    volume = Volume.mount()
    expect not scene.has_happened(edit volume)
  }
}
