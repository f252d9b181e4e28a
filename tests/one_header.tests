// A mount or a format that's cut off can spoil either copy of the header, and so can damage. The
// Volume that's in use then carries on with the other.
import random
import rangeswap { Exchange, ExchangeList, FileId, Volume }
import ../core/layout { header_count }
import ../device { Device, DeviceError }
import ../simulated { SimulatedDisk }
import ./helpers { block, contents, correction, corrections, fragmented, pattern }

type Change =
  | create
  | write
  | truncate
  | remove
  | begin_exchange
  | begin_exchange_list
  | advance
  | exchange_nothing

// Makes changes of one kind, which fill the journal, and which leave the program as it is.
fn Change.repeat(self, edit volume: Volume) {
  for file in 2..12 {
    nothing = correction(volume, 0, 0, 0)
    match self {
      :create => volume.create(FileId(20 + file))
      :write => volume.write(2, 0, "x")
      :truncate => volume.truncate(13, (12 - file) * block - file % 2)
      :remove => volume.remove(FileId(file))
      :begin_exchange => {
        _ = volume.begin_exchange(Exchange { ..nothing, target: volume.stamp(2), size: 1 })
      }
      :begin_exchange_list => {
        list = corrections(volume, [(0, 0, 1), (1, 1, 1)])
        _ = volume.begin_exchange_list(ExchangeList { ..list, target: volume.stamp(12) })
      }
      :advance => _ = volume.advance()
      :exchange_nothing => _ = volume.exchange(nothing)
    }
  }
}

test "whichever change fills the journal, a power cut doesn't take the last header" (seed: u64) {
  set_time_limit(120s)
  var rng = random.new(seed), prepared = SimulatedDisk.new(400, block)
  with Device = edit prepared {
    var volume = fragmented(60)
    for file in 2..12 { volume.create(FileId(file), 1) }
    volume.create(12, 2)
    volume.create(13)
    volume.write(13, 0, pattern(11 * block))
  }

  for change in Change.all {
    for lost in 0..header_count {
      for calls in 0..24 {
        var disk = copy prepared
        with Device = edit disk {
          var volume = Volume.mount()
          _ = volume.begin_exchange(correction(volume, 0, 0, 60 * block))
          expected = contents(volume).program
          Device.write(lost, List.filled(block, u8(0)))
          Device.flush()

          Device.fail_after(calls, u64(rng.below(1 << 32)))
          change.repeat(edit volume) catch DeviceError(_) {}
          Device.power_cycle(u64(rng.below(1 << 32)))
          expect contents(Volume.mount()).program == expected
        }
      }
    }
  }
}
