# rangeswap
Exchanges byte ranges between two files by trading their block maps. Prepare a correction in a
scratch file, exchange it into a large file, and readers see all of it or none, even after a crash.
Only partial blocks at the edges are copied. One exchange can have a whole list of ranges.

The package is a small file system with a journal, on any block device that you provide. It comes
with a simulated disk, whose power you can cut, and whose writes can fail partway.

## Using it
Add it to your project with `stet add PATH/TO/rangeswap local/rangeswap`, and put
`may use Random` below its entry in your package.stet, since each volume gets a random id, and each
mount a random secret.

```stet
import local/rangeswap { Exchange, Volume }
import local/rangeswap/device { Device }
import local/rangeswap/simulated { SimulatedDisk }

const program = 1
const scratch = 2

fn main() {
  with Device = SimulatedDisk.new(blocks: 1000) {
    var volume = Volume.format()
    volume.create(program)
    volume.write(program, 0, "The whether is fine.")

    // Take the target's stamp before you prepare the correction, and put the correction at the same
    // offset within a block as the bytes that it replaces.
    target = volume.stamp(program)
    target_at = 4
    source_at = target_at % volume.block_size()
    volume.create(scratch)
    volume.write(scratch, source_at, "weather")

    _ = volume.exchange(Exchange { target, target_at, source: scratch, source_at, size: 7 })
    Console.print(volume.read(program, 0, 100).utf8_lossy())  // The weather is fine.
  }
}
```
To make several corrections appear together, send a list. Import `ExchangeList` and `Range` too.

```stet
volume.create(program)
volume.write(program, 0, "The whether is fine. Tomorow: rain.")
target = volume.stamp(program)

// Corrections that cover no whole block can be packed end to end.
volume.create(scratch)
volume.write(scratch, 0, "weatherTonight")

_ = volume.exchange_list(ExchangeList {
  target,
  source: scratch,
  ranges: [
    Range { target_at: 4, source_at: 0, size: 7 },
    Range { target_at: 21, source_at: 7, size: 7 },
  ],
})

Console.print(volume.read(program, 0, 100).utf8_lossy())  // The weather is fine. Tonight: rain.
```
The ranges may come in any order, and may touch or share a block, but not a byte. Only memory and
free blocks limit a list. It needs at most one free block for each *edge*, which is a block of either
file that some range covers in part, plus 256 bytes for each range, rounded up to blocks, plus four.
A list of one range needs only what `exchange` does. The edges are all in memory while it's begun.

demo/main.stet corrects 2,000 captions, with pictures between them, through a power cut. Build it
with `stet build demo/main.stet -o tmp/demo`, and run tmp/demo.

| Call | What it does |
|-|-|
| `Volume.format(options)`, `Volume.mount()` | Erases the device, or opens it and finishes what a crash interrupted. |
| `exchange(request)` | Exchanges the ranges, and returns the target's new stamp. The same request with that stamp undoes it. |
| `begin_exchange(request)`, `advance()` | Does the same a transaction at a time, so that you can serve readers in between. They see the whole exchange from the start. |
| `exchange_list(request)`, `begin_exchange_list(request)` | Does the same as those for a list of ranges, all at once. `advance` finishes a list too. |
| `stamp(file)` | Stands for the file as it is now. You can save it, and it stays good through a restart, but only on this volume. Every format makes a new volume. |
| `read(file, at, size)` | Reads bytes. Holes read as zeros. |
| `read_unchanged(stamp, at, size)` | Fails if the file has changed. Use it to read a file in several calls. |
| `create`, `write`, `remove` | Changes files, which have numbers and no names. A long write isn't atomic. |
| `truncate(file, size)` | Cuts a file short, all at once, and frees every block that's wholly past the cut. It needs no free block. A cut to the size that the file has does nothing. |
| `files`, `size`, `extents`, `block_size`, `free_blocks` | Says what's there. |

An exchange is refused with one of these VolumeErrors:

| Reason | When |
|-|-|
| `:changed` | The target has changed since its stamp was taken, or the stamp is from another volume. |
| `:misaligned` | The ranges start at different places in a block, and one of them covers a whole block. |
| `:out_of_range` | A range goes past the end of its file. |
| `:out_of_range_at(i)`, `:misaligned_at(i)` | The same, for the first such range in a list, counted from 0. If it's both, it's out of range. |
| `:overlap(i, j)` | Those two ranges of a list share a byte of either file. The lower comes first. |
| `:no_space` | There's no room for the edges, which take up to four free blocks for one range, or for a list's record of its trades. |
| `:same_file`, `:no_such_file` | It doesn't name two files. |
| `:needs_mount` | The device failed during an earlier change. |
| `:superseded` | The device has been mounted or formatted again since this Volume was opened. |

A list is checked for its volume, stamp and files first, then range by range, then for overlap, and
last for space.

After a DeviceError, the exchange has either happened or not. Mount the volume and send the same
request again. It can't happen twice, since the first time changes the stamp.

A cut is refused as `:needs_mount`, `:superseded`, `:no_such_file`, or `:out_of_range` for a size
larger than the file's, in that order. After a DeviceError and a mount, the file is either cut or as
it was, and you can send the call again.

A mount or a format shuts out every older Volume of the device for good, so readers and writers have
to share one. An older Volume's `create`, `write`, `truncate`, `remove`, `read`, `read_unchanged`,
`exchange`, `begin_exchange`, `exchange_list`, `begin_exchange_list` and `advance` are refused as
`:superseded`, which comes before every other reason but `:needs_mount`. To tell, each of them first
reads the header's two blocks. The other calls answer from memory, so on an older Volume they may be
out of date. If the mount or the format is cut off, the older Volume is either shut out or still
wholly right.

Once a format has returned, the volume before it is gone, whatever the two block sizes. A mount with
the old size fails as `:damaged`, and writes nothing. To be sure of that, a format writes zeros over
up to the first MiB of the device. **A format that changes the block size promises less if it's cut
off.** The old volume may then be partly erased and yet still mount, and an older Volume may carry
on and give wrong bytes. So format the device again before you use it, with either size.

If the disk loses power between calls and your program doesn't, the Volume just carries on. No call
leaves anything unflushed, unless it fails with a DeviceError, so each `advance` that has work to do
flushes.

The package relies on you for four things:
- **Have your Device report a power cut that comes during a call.** A read, write or flush of that
  call has to fail. If the disk quietly drops the call's earlier writes and then carries on, a change
  can be lost or the volume damaged.
- **Don't let two programs call at the very same moment.** A call checks only as it starts, so a
  mount or a format that overlaps it can't be caught, and can lose changes or damage the files.
- **Keep stamps away from a copy of their device.** A block-for-block copy counts as the same volume,
  so it can accept them. Any other two volumes have the same id by a chance of about one in 2^63.
- **Have your Device block, and not wait.** For a file, use `read_exact`, `write_at` and `Disk.sync`.
  The compiler refuses `read_at` and `File.sync` there.

## How it works
1. The partial blocks at the edges are rebuilt in free blocks, and flushed.
2. One transaction points both files at those, changes their stamps, and records which whole blocks
   are still to be traded. This is the moment when the exchange happens. From here on, a read of
   those blocks goes through the other file's map.
3. Each later transaction trades up to a page of each file's extents, splitting any that run past
   that stretch, and records what's left. None of them needs a free block. When the journal fills,
   its pages are written home and it starts again.
4. A mount replays the journal, and carries on from the last record.

A list has too many edges for one transaction, so it uses a *staging area*, a part of the block map
that's past the end of any file:
1. Its edges are rebuilt there, after a record of its trades: one for each range's whole blocks, and
   one for each edge and its new block. If a crash stops it here, the mount releases the area.
2. One transaction changes the stamps, and records that all of those trades are still to do. This is
   the moment when the list happens.
3. Later transactions do the trades, and then release the area, which by then has the old edges.

The cost follows the number of extents, and not of bytes. test/large.stet measured these on the
simulated disk, for two files of 4 GiB in 4 KiB blocks, with the default journal of 64 blocks:

| Each file was written in | Time | Blocks read | Blocks written | Flushes |
|-|-:|-:|-:|-:|
| 4,096 scattered runs | 0.6 ms | 10 | 303 | 19 |
| 1,048,576 scattered blocks | 120 ms | 10 | 73,694 | 3,219 |

A list's cost also follows the number of ranges, and not the distance between them.
test/long_lists.stet measured these. The captions are in a random order, in 4 KiB blocks with the
default journal. The bytes are all through a hole of 2^56, in 256-byte blocks with a journal of 16.

| The list | Time | Blocks read | Blocks written | Flushes |
|-|-:|-:|-:|-:|
| 2,000 captions of 20 bytes, 16 KiB apart | 9 ms | 2,012 | 2,384 | 32 |
| 100,000 of those captions | 610 ms | 100,491 | 119,807 | 1,462 |
| 50,000 single bytes | 80 ms | 198 | 122,963 | 19,318 |
| 2,500,000 single bytes | 5.8 s | 9,768 | 6,147,365 | 965,645 |

Part of a list's cost still grows with the block size. A page of the block map is a block, and each
range moves up to a page of extents in memory, in each file. Each edge is a whole block to copy, too.
test/large_blocks.stet measured shuffled ranges of one whole block, which have no edges:

| Ranges | 4 KiB blocks | 1 MiB blocks | Blocks of 1 MiB written |
|-:|-:|-:|-:|
| 16,000 | 0.04 s | 0.15 s | 13 |
| 64,000 | 0.2 s | 0.9 s | 25 |
| 1,000,000 | 5 s | 19 s | 3,756 |

A cut first finishes any exchange that has begun. Then:
1. One transaction has the file's new size and stamp. This is the moment when the cut happens.
2. If the cut is inside a block, the rest of that block is filled with zeros where it is, so that the
   old bytes can't come back when the file grows. That transaction has a copy of the new block, so a
   mount can mend a torn write. The copy is scrambled with a secret, so that nobody can choose bytes
   that fool the journal's checksums. A block that would have only zeros is released instead.
3. The blocks past the cut are released, up to a page of extents in each transaction. Until that's
   done the root page names the file, so that a mount can carry on.

test/large.stet measured these cuts, with the same blocks and journal as its exchanges:

| The cut | Time | Blocks read | Blocks written | Flushes |
|-|-:|-:|-:|-:|
| One block off 4 GiB in 1,048,576 extents | 0.04 ms | 2 | 3 | 1 |
| Nearly all of 4 GiB in 4,096 runs | 0.8 ms | 3 | 142 | 10 |
| Nearly all of 4 GiB in 1,048,576 extents | 680 ms | 3 | 36,398 | 1,666 |
| Half of 2^56 bytes, with one extent | 0.004 ms | 2 | 3 | 1 |

The block maps are kept in memory. Part of the device is set aside for them, so that splitting an
extent never fails. That's about 1.4% with 4 KiB blocks, 11% with 512-byte blocks and 25% with 256.

## Limits
**Size and room**
- A file can have up to 2^56 bytes. A read has to fit in memory, holes included, and so do the block
  maps and all of a list's edges.
- `max_files` costs memory even with no files. A format with 2^26 took 3 GB on the simulated disk.
- Part of the device is set aside for the block maps. That's about 1.4% with 4 KiB blocks, 11% with
  512-byte blocks and 25% with 256.
- Even a write over old bytes needs free blocks: up to 146 at a time, if they're 4 KiB. A write that
  fails, even as `:no_space`, or that's cut off, may have written its first part.

**Damage**
- The promises are about crashes, and not damage. File data has no checksums. One flipped bit in the
  latest transaction may undo it at the next mount, with no error, and bring back its files' stamps.
- One unreadable block of the header or the journal stops a mount, as can one flipped bit in other
  metadata, and nothing repairs it. A read-only device can't be mounted, since a mount writes.
- The promise about bytes that were chosen to do harm covers what files hold. It doesn't cover their
  sizes or where their holes are, which have only a CRC-32C. Any torn block of the journal also passes
  for whole by a chance of one in 2^32.

**Formats that are cut off**
- On a new device, one can leave `:damaged`, and not `:not_formatted`.
- If one changes the block size, the old volume may be partly erased and yet still mount, and an older
  Volume may carry on and give wrong bytes. Format the device again before you use it.

**Older versions of this package**
- An older package may call a sound volume `:damaged` if a crash left it partway through a list or a
  cut. Mount it with this one first.
- Harm that an older package has already done isn't repaired.

## What's proved
The proofs are about a mounted volume's block maps, free space and stamps, and about where and when
it writes. They leave out three things:
- **Bytes and crashes.** They say which blocks a file has, and not what's in them. So **the bytes
  that you read, and all that depends on a crash or a restart, are only tested.** That includes what
  a mount writes to finish a cut.
- **Panics.** They say nothing about a call that panics. Only `advance` is proved not to panic.
- **Cost.** That it follows the number of extents, and not of bytes, is only measured.

**What an exchange does**
- From the moment that an exchange of one range or of a list returns, even if it's only begun, each
  range has its partner's whole blocks and holes, with none of them copied. Every block outside the
  ranges is where it was, and no file changes size. The partial blocks at the edges are only tested.
- Exchanging the same ranges again puts those whole blocks and holes back. That there's room to do
  so is only tested.
- While an exchange is being finished, readers find the same blocks and holes after each step as
  before it.
- An exchange never writes over a block that was in a file, and `advance` reads only the header.

**When an exchange is refused**
- It never goes ahead if its stamp is stale or has another volume's id, if it doesn't name two files,
  or if its ranges are out of range, are misaligned or overlap.
- Any other is accepted, unless there's no room, the device fails, or the Volume needs a mount or
  finds that it's superseded.
- For one range, four free blocks are always enough, and whole blocks need none. For a list, one for
  each edge, 256 bytes for each range and four more are always enough. When fewer will do, as for a
  list of one range, is only tested. So is the count of free blocks while a list is unfinished.
- A list's stamp and files are checked first, then its ranges in order, then overlap, and then
  space. A refusal names the first range that's wrong, or two that really share a byte.
- It's never refused as `:changed` if its stamp is current.
- An exchange that's refused, or that can't read the header, writes nothing to the device, and leaves
  the volume as it was.

**What a cut does**
- When a cut succeeds, the file has the new size, its whole blocks and holes before the cut are where
  they were, and every block that it had wholly past the cut is free. No other file changes.
- Of the blocks that are in files, it writes over only the one that the cut is inside. That this
  block keeps its bytes before the cut, and has zeros after it, is only tested.
- It's refused only as `:needs_mount`, `:superseded`, `:no_such_file` or `:out_of_range`, in that
  order, and never for space. A refusal writes nothing and leaves the volume as it was, and so does a
  cut to the size that the file has.

**Older Volumes**
- No call on a Volume writes to the device, or reads anything but the header, until its check of the
  header has passed. That the check tells an older Volume from the newest is only tested.

**Stamps**
- A call that succeeds in writing, exchanging or cutting off at least one byte gives its files new
  stamps. A file that keeps its stamp through a call keeps its size and its blocks.
- `read_unchanged` succeeds only with the file's current stamp.
- While a volume stays mounted, a stamp that a file has lost never comes back, even if the file is
  removed and created again. Across a restart, that's only tested.
- No call changes a mounted volume's id. That each volume has its own, and keeps it through a
  restart, is only tested.

**Finishing**
- No transaction has more than 15 pages, which is what the smallest journal holds. The block maps
  never outgrow the space that's set aside for them, even halfway through an exchange.
- However small the journal or full the disk, `advance` fails only if the device fails, or the Volume
  needs a mount or finds that it's superseded. Otherwise it gets at least one block further, if any
  are left.
- `advance` doesn't hang or panic, as long as your Device doesn't. The exceptions take 2^63
  transactions, or 2^48 pages of block maps.
- When `exchange`, `exchange_list` or `mount` succeeds, nothing is left for `advance` to do. That a
  mount carries on from the right place is only tested.
- Every call on a Volume ends with all that it wrote flushed, unless it leaves the Volume needing a
  mount. So does a format or a mount that succeeds. That this lets a Volume carry on through a power
  cut is only tested.

**Free space**
- After a format, a mount or a change that succeeds, each data block is either free or at exactly
  one place inside one file that exists, unless an unfinished list holds it. A list that's finished
  holds none. A mount gets there by checking what it loads, and failing with `:damaged`. That it
  accepts every volume that this code wrote is only tested.

## What's only tested
- The bytes after an exchange, against a version that copies them, and that a second exchange
  restores both files, their holes and the free space.
- The same for random lists, on a disk with no block to spare, and that there's room to undo one,
  even while it's unfinished.
- That readers see all or nothing, between transactions and from several tasks.
- That an exchange is whole or absent when the device fails at each of its writes and flushes. The
  write that fails is done in part, and unflushed writes are kept, lost or torn. This runs on random
  files and ranges, with no block to spare, and after an earlier exchange that's finished or
  not. The mount that finishes an exchange is stopped in the same way, on one pair of files.
- That a list is whole or absent, with no block lost, when the power fails at each of its writes and
  flushes, and again at random in the mounts that follow.
- That a cut is whole or absent, with no block lost, when the power fails at each of its writes and
  flushes, and again in the mounts that follow. Unflushed blocks may be left as noise. This runs on a
  full disk, and during an unfinished exchange or list.
- That the same holds for files that are made to fool a CRC-32C when they're torn, and that those do
  no harm in later calls. A torn block of the journal still passes by a chance of one in 2^32.
- That bytes which were cut off don't come back, and that a last block of zeros becomes a hole.
- That a failed read, write or flush is always reported, even if the device then recovers, and that
  the call it stops has done all or nothing, or the first part of a write. This runs on random calls
  of every kind, and on the mounts after them, with blocks of odd sizes.
- That calls which have returned outlast a power cut, that no block is lost in one, and that each
  kind of page reads back as it was saved. The same Volume also carries on through power cuts
  between random calls of every kind.
- That an older Volume is shut out and the newest one isn't, and that after a mount or a format that's
  cut off, it's shut out or wholly right. This runs on random calls of every kind, with one block
  size.
- That after a format with another block size, the old volume can't be mounted and its Volume is shut
  out, even if one of the new volume's files puts the old header back.
- That another volume's stamp is refused, and that a volume from before there were ids still mounts.
  So does one from before there were lists, halfway through an exchange, and it then takes a list
  or a cut. So do ones from before cuts were scrambled, halfway through a list or a cut.
- That either copy of the header is enough for a mount, or for a Volume to carry on, and that a format
  with the same block size that's cut off leaves the old volume, no volume or an empty one.
- That other damaged metadata is reported as `:damaged` or does no harm, and doesn't make a mount
  panic. The exception is damage to the last transactions that were flushed, which looks like a
  crash, and undoes them. File data has no checksums.

## What's checked at run time
- That a write or an edge finds the free blocks that were counted for it. This comes before its
  transaction is committed.
- That a cut finds a block behind the bytes that it keeps, unless they're zeros. This comes before
  the cut is logged.
- That no two of a list's trades share a block. This comes before anything is written.
- Indexes and arithmetic outside `advance`, wherever the compiler hasn't proved them.
