# rangeswap
This package makes a correction appear all at once inside a large file. You prepare the correction
in a scratch file and exchange it into place, and readers see all of it or none of it, even after a
crash. The two files trade their blocks, so only the partial blocks at the edges are copied.

The package is a small file system with a journal, on any block device that you provide. Its files
have numbers and no names. It comes with a simulated disk, whose power you can cut.

## Making a correction
Add the package to your project with `stet add PATH/TO/rangeswap local/rangeswap`. Then put
`may use Random` below its entry in your package.stet, since it draws a random id for each volume
and a secret for each mount.

```stet
import local/rangeswap { Exchange, Volume }
import local/rangeswap/device { Device }
import local/rangeswap/simulated { SimulatedDisk }

const program = 1
const scratch = 2

fn main() {
  with Device = SimulatedDisk.new(blocks: 1000) {
    var volume = Volume.format()
    volume.create(program)
    volume.write(program, 0, "The whether is fine.")

    // Take the target's stamp before you prepare the correction, and put the correction at the same
    // offset within a block as the bytes that it replaces.
    target = volume.stamp(program)
    target_at = 4
    source_at = target_at % volume.block_size()
    volume.create(scratch)
    volume.write(scratch, source_at, "weather")

    _ = volume.exchange(Exchange { target, target_at, source: scratch, source_at, size: 7 })
    Console.print(volume.read(program, 0, 100).utf8_lossy())  // The weather is fine.
  }
}
```
A *stamp* stands for a file as it is now, and stays good through a restart, but only on its own
volume. The exchange is refused as `:changed` if the target has changed since, but the scratch file
isn't checked. Both files get new stamps. The call returns the target's, and the same request with
that stamp undoes the exchange.

A VolumeError means that the exchange was refused, and that nothing has changed. After a
DeviceError, it has either happened or not. Call `Volume.mount()`, and send the same request again.
It can't happen twice, since the first time changes the stamp.

To make several corrections appear together, send a list. Its ranges may come in any order, and may
touch or share a block, but not a byte.

```stet
import local/rangeswap { ExchangeList, Range, Volume }
import local/rangeswap/device { Device }
import local/rangeswap/simulated { SimulatedDisk }

const program = 1
const scratch = 2

fn main() {
  with Device = SimulatedDisk.new(blocks: 1000) {
    var volume = Volume.format()
    volume.create(program)
    volume.write(program, 0, "The whether is fine. Tomorow: rain.")
    target = volume.stamp(program)

    // Corrections that cover no whole block needn't line up, so they can be packed end to end.
    volume.create(scratch)
    volume.write(scratch, 0, "weatherTonight")
    ranges: List<Range> = [
      Range { target_at: 4, source_at: 0, size: 7 },
      Range { target_at: 21, source_at: 7, size: 7 },
    ]

    _ = volume.exchange_list(ExchangeList { target, source: scratch, ranges })
    Console.print(volume.read(program, 0, 100).utf8_lossy())  // The weather is fine. Tonight: rain.
  }
}
```
To see 2,000 captions corrected through a power cut, run `stet run demo/main.stet`.

## What the package relies on you for
- **Have your Device report a power cut that comes during a call.** A read, write or flush of that
  call has to fail. If the disk quietly drops the call's earlier writes and then carries on, a
  change can be lost or the volume damaged. A power cut between calls needs nothing from you.
- **Don't let two programs call at the very same moment.** A call checks only as it starts, so a
  mount or a format that overlaps it can't be caught, and can lose changes or damage the files.
- **Keep stamps away from a copy of their device.** A block-for-block copy counts as the same
  volume, so it can accept them. Any other two volumes have the same id by a chance of about one in
  2^63.
- **Have your Device block, and not wait.** For a file, use `read_exact`, `write_at` and
  `Disk.sync`. The compiler refuses `read_at` and `File.sync` there.

## What's proved
The proofs say which blocks each file of a mounted volume has, and where and when the package
writes. They don't say what's in the blocks, so **the bytes that you read, and all that depends on a
crash or a restart, are only tested.** They also say nothing about a call that panics.

- **An exchange trades its whole blocks.** From the moment that it returns, even if it's only begun,
  each range has its partner's whole blocks and holes. Every block outside the ranges is where it
  was, and no file changes size. Exchanging the same ranges again puts those blocks and holes back.
  An exchange never writes over a block that was in a file.
- **An exchange is refused when it should be.** It never goes ahead with a stamp that's stale or has
  another volume's id, without two files, or with ranges that are out of range, are misaligned or
  overlap. Any other is accepted, unless it lacks the room that's given under Limits, the device
  fails, or the Volume needs a mount or is superseded. A refusal writes nothing, and leaves the
  volume as it was.
- **An exchange can always be finished.** However small the journal or full the disk, each `advance`
  with work to do gets further, unless the device fails, or the Volume needs a mount or is
  superseded. Readers find the same blocks after each step. It doesn't hang or panic unless your
  Device does, short of 2^63 transactions or 2^48 pages of block maps.
- **A cut, which makes a file shorter, leaves the rest alone.** The file's whole blocks before the
  cut stay where they were, those wholly past it become free, and no other file changes. It's never
  refused for lack of room, and a refusal changes nothing.
- **Stamps show changes.** A call that succeeds in writing, exchanging or cutting off a byte gives
  its files new stamps, and a file that keeps its stamp keeps its size and its blocks. While the
  volume stays mounted, a lost stamp never comes back. `read_unchanged` succeeds only with the
  current one.
- **No block is lost or shared.** After a format, a mount or a change that succeeds, each data block
  is free, at one place in one file, or held by a list that's unfinished.
- **Every call on a Volume flushes all that it wrote,** unless it leaves the Volume needing a mount.
  None writes anything until its check of the device's header has passed.

Three things are checked on every call instead, and would panic before anything is committed: that a
write finds the free blocks that were counted for it, that a cut finds a block behind the bytes that
it keeps, and that no two of a list's trades share a block. So are the indexes and arithmetic that
the compiler hasn't proved.

## What's only tested
- The bytes after an exchange, a list, a write or a cut match a version that copies them. That
  includes the edges, and bytes that were cut off never coming back.
- A second exchange restores both files, their holes and the free space, and has room to do so.
- The count of free blocks is right while a list is unfinished.
- Readers see all or nothing, between transactions and from several tasks.
- An exchange, a list or a cut is whole or absent, with no block lost, when the power fails at each
  of its writes and flushes, and again in the mounts that follow. That holds on a full disk, and for
  files whose bytes were chosen to fool the journal's checksums.
- A failure of the device is always reported. Calls that have returned outlast a power cut, and so
  do stamps, whether you mount again or carry on with the same Volume.
- A mount or a format shuts out older Volumes. If it's cut off, each is shut out or still wholly
  right, as long as the block size is the same. A volume that a format has erased can't be mounted.
- Each volume has an id of its own, and keeps it through a restart.
- A mount accepts the volumes that this package wrote, and saved ones from its older versions.
- Either copy of the header is enough. Other damaged metadata is reported as `:damaged` or does no
  harm, except as Limits says, and doesn't make a mount panic.

## Limits
**Size and room**
- A file can have up to 2^56 bytes. A read has to fit in memory, holes included, and so do the block
  maps and all of a list's edges.
- `max_files` costs memory even with no files. A format with 2^26 took 3 GB on the simulated disk.
- Part of the device is set aside for the block maps. That's about 1.4% with 4 KiB blocks, 11% with
  512-byte blocks and 25% with 256.
- An exchange needs up to four free blocks for its edges, and none if it has only whole blocks. A
  list needs up to one for each *edge*, which is a block of either file that some range covers in
  part, plus 256 bytes for each range, rounded up to blocks, plus four. A cut needs none.
- Even a write over old bytes needs free blocks: up to 146 at a time, if they're 4 KiB. A write that
  fails, even as `:no_space`, or that's cut off, may have written its first part.

**Time**
- The cost follows the number of extents and ranges, and not of bytes. That's only measured, by the
  scripts in test/. On the simulated disk, two files of 4 GiB are exchanged in 0.6 ms if each is in
  4,096 runs, and in 120 ms if each block is scattered. A list of 100,000 captions takes 0.6 s.
- Part of a list's cost grows with the block size. A list of 64,000 whole blocks takes 0.2 s with
  blocks of 4 KiB, and 0.9 s with blocks of 1 MiB.

**Damage**
- The promises are about crashes, and not damage. File data has no checksums. One flipped bit in the
  latest transaction may undo it at the next mount, with no error, and bring back its files' stamps.
- One unreadable block of the header or the journal stops a mount, as can one flipped bit in other
  metadata, and nothing repairs it. A read-only device can't be mounted, since a mount writes.
- The promise about bytes that were chosen to do harm covers what files hold. It doesn't cover their
  sizes or where their holes are, which have only a CRC-32C. Any torn block of the journal also
  passes for whole by a chance of one in 2^32.

**Formats that are cut off**
- On a new device, one can leave `:damaged`, and not `:not_formatted`.
- If one changes the block size, the old volume may be partly erased and yet still mount, and an
  older Volume may carry on and give wrong bytes. Format the device again before you use it.

**Older versions of this package**
- An older package may call a sound volume `:damaged` if a crash left it partway through a list or a
  cut. Mount it with this one first.
- Harm that an older package has already done isn't repaired.

## Calls and refusals
| Call | What it does |
|-|-|
| `Volume.format(options)`, `Volume.mount()` | Erases the device, or opens it and finishes what a crash interrupted. |
| `exchange`, `exchange_list` | Exchanges one range, or a list of them. |
| `begin_exchange`, `begin_exchange_list`, `advance` | Does the same a transaction at a time, so that you can serve readers in between. They see the whole exchange from the start. |
| `read`, `read_unchanged` | Reads bytes, with zeros for holes. The second takes a stamp, and fails if the file has changed, so use it to read a file in several calls. |
| `create`, `write`, `remove` | Changes files. A long write isn't atomic. |
| `truncate(file, size)` | Cuts a file short, all at once. It does nothing if the file has that size, and refuses a larger one. |
| `stamp`, `files`, `size`, `extents`, `block_size`, `free_blocks` | Says what's there, from memory. |

A mount or a format shuts out every older Volume of the device for good, so readers and writers have
to share one. An older Volume's calls are refused, except for those in the last row, whose answers
may be out of date.

An exchange is refused for these reasons. A list is checked for its Volume, stamp and files first,
then range by range, then for overlap, and last for room.

| Reason | When |
|-|-|
| `:needs_mount` | The device failed during an earlier change. |
| `:superseded` | The device has been mounted or formatted again since this Volume was opened. |
| `:changed` | The target has changed since its stamp was taken, or the stamp is from another volume. |
| `:no_such_file`, `:same_file` | It doesn't name two files. |
| `:out_of_range` | A range goes past the end of its file. |
| `:misaligned` | The ranges start at different places in a block, and one of them covers a whole block. |
| `:out_of_range_at(i)`, `:misaligned_at(i)` | The same, for the first such range in a list, counted from 0. |
| `:overlap(i, j)` | Those two ranges of a list share a byte of either file. |
| `:no_space` | There are too few free blocks. |

## Working on the package
An exchange rebuilds its edges in free blocks. One transaction then changes both stamps, and records
which blocks are still to be traded. That's the moment when it happens. Later transactions do the
trades, which need no free block, and after a crash the mount carries on from the last one.

The calls are in rangeswap.stet and exchanges.stet, and promises.stet has what every exchange
claims. Each job of a mounted volume has a file in core/store/. tests/scene.tests and
tests/flaky.tests have the tools for crash tests. NOTES.md has the rules that must always hold, and
the finer ones.
