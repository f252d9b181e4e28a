# Reviews

## 2027-01-09, at 5870560
Two bugs, both when the power fails during a cut inside a block. None in exchanges or lists.

### Bug 1: after a power cut, a file that's being cut short gets another file's bytes
The input is files of fixed-size records that each end in their own CRC-32C, as a log's often do.
This test fails:

```stet
import crc
import local/rangeswap { Volume }
import local/rangeswap/device { Device, DeviceError }
import local/rangeswap/simulated { SimulatedDisk }

// 256 records of 16 bytes: 12 of text, and then that text's CRC-32C.
fn records(name: Str) -> List<u8> {
  var bytes = List<u8>()
  for i in 0..256 {
    text = "{name} {i}".pad_end(12)
    bytes.extend(text)
    bytes.put_le32(crc.crc32c(0, text))
  }

  bytes
}

test "a cut keeps its file's bytes" with Device = SimulatedDisk.new(blocks: 1000) {
  var volume = Volume.format()
  volume.create(1)
  volume.write(1, 0, records("news"))
  volume.create(2)
  volume.write(2, 0, records("film"))
  volume = Volume.mount()
  volume.truncate(1, 64)

  volume = Volume.mount()
  Device.fail_after(1, seed: 20)
  expect volume.truncate(2, 64) fails DeviceError { .. }
  Device.power_cycle(20)
  expect Volume.mount().read(2, 0, 64).utf8_lossy() == records("film")[..64].utf8_lossy()
}
```
- **The right answer:** file 2 begins with film 0, film 1, film 2 and film 3, whether it's cut or
  not. A cut loses no byte before the new size, even across a crash (NOTES.md, rules 10 and 11).
- **What it did:** the mount succeeds, and file 2 is 64 bytes: **film 0, news 1, news 2, news 3**.
  There's no error, and each record still passes its own check. Of seeds 0 to 999, 21 go wrong.
- It doesn't take the simulated disk's small strips. With records of 512 bytes, cuts to 2,048, and
  just the second 512-byte sector of the last block written lost, file 2 is film 0, **news 1**,
  film 2, film 3.
- It doesn't take two files or the earlier mounts. Cut one file of 1,024 such records to 12,352,
  8,256 and 4,160, and then to 64 with the same failure and seed. It has records 0, **257, 258 and
  259**, so bytes that were cut off have come back.
- The two-file runs are all right if the records end in a CRC-32 instead.

### Bug 2: after a power cut, a file's bytes can leave the whole volume unmountable
The input is a new volume with the default options on `SimulatedDisk.new(1000)`. Create file 1, and
write "The weather is fine. Tonight: ra", the bytes 7e e6 b8 ad, and " and more", in one call. Then
`fail_after(1, seed: 57)`, `truncate(1, 36)`, which fails, and `power_cycle(57)`.
- **The right answer:** the mount succeeds, and the file is cut or as it was (rule 11), whatever its
  bytes are.
- **What it did:** this mount and the next fail with "the volume is damaged, in block 11", so every
  file is out of reach. Of seeds 0 to 999, 34 go wrong.
- I chose those four bytes for this layout. It's very unlikely by chance, so it matters mainly if
  outsiders supply a file's contents.

### Gaps for the owner to decide
I saw each of these. README.md or NOTES.md names all but the last.
- **One flipped bit can undo a call that has returned.** With one in the latest transaction, a mount
  brought back "whether" after its correction, and a file after its cut to 0, with no error.
- **One flipped bit in other metadata locks away every file,** even in a page of unused inodes. The
  mount fails as `:damaged`, and nothing can repair it. One in a file's data is read with no error.
- **A restored backup can accept a stale stamp.** I copied a device, then mounted each and wrote
  different text. The original's stamp was good on the copy, and left "A brweather line....".
- **The scratch file isn't checked.** After it was cut and grew again, the exchange put zeros in the
  program.
- **A write that fails as `:no_space` may have changed the file.** With 200 blocks free, one of 300
  blocks left its first 146. For an exchange or a cut, a VolumeError means that nothing changed.
- **An older Volume's `size` and `stamp` are out of date with no error.** Its `read` is refused.
- **Reading all of a huge sparse file ends the program,** as out of memory, and isn't refused.
- **`max_files` costs memory even with no files.** A format with 2^26 took 3 GB on the simulated
  disk, and the type allows 2^32. A caller who wants any u32 as a file's number isn't warned.

### What I tried
All of it was from a separate program that imports the package.
- 9 million random calls against plain bytes, with my own device: writes, cuts, removals, exchanges,
  lists and undoing them, finished or not, in blocks of 256 to 1,000 bytes, on small disks that fill,
  and at offsets up to 2^56. Reads, writes and flushes failed, in mounts too, and 3 million power cuts
  lost, tore or scrambled blocks. Bytes, holes, stamps and free space were always right. The files
  held random bytes and zeros, and neither bug showed there.
- Up to 100,000 shuffled ranges, a million empty ones, and 2,000 cuts in a row, with blocks of 256
  bytes to 1 MiB and journals of 16 to 50,000. Nothing took more than two seconds.
- The demo, a device of 2^56 blocks, and a device on a real file, which was then made longer (it
  mounts) and cut short (`:damaged`).

## 2027-01-09, a second look, at f3047b9
Three more bugs, each in an uncommon setup. The code hasn't changed, so bugs 1 and 2 are still open.

### Bug 3: after a mount that a power cut stops, the older Volume loses a write, or the whole volume
The disk loses power after an exchange, and the program doesn't, as can happen with an external or a
network disk. This test fails:

```stet
import local/rangeswap { Exchange, Volume }
import local/rangeswap/device { Device, DeviceError }
import local/rangeswap/simulated { SimulatedDisk }

test "an older Volume is shut out or wholly right" with Device = SimulatedDisk.new(blocks: 1000) {
  var older = Volume.format()
  older.create(1)
  older.write(1, 0, "a".repeat(4096))
  older.create(2)
  older.write(2, 0, "b".repeat(4096))
  target = older.stamp(1)
  _ = older.exchange(Exchange { target, target_at: 0, source: 2, source_at: 0, size: 4096 })

  Device.fail_after(0)
  expect Volume.mount() fails DeviceError { .. }
  Device.power_cycle(0)

  older.write(1, 0, "cccc") catch :superseded { return }
  expect Volume.mount().read(1, 0, 4).utf8_lossy() == "cccc"
}
```
- **The right answer:** the write is refused, or the file begins "cccc". README.md says that if a
  mount is cut off, "the older Volume is either shut out or still wholly right", and NOTES.md's rule 9
  says that a change that any Volume reported as done is never lost.
- **What it did:** the write and the mount succeed, and the file begins **"bbbb"**. With two writes
  in place of the one, both succeed, and the mount fails with **"the volume is damaged, in the
  journal"**, so every file is out of reach. Of seeds 0 to 999, 683 go wrong in each case.
- It doesn't take the second mount. Without the `fail_after` and the mount that fails, it goes wrong
  as often, and then no call has reported an error. README.md lists three things that the package
  relies on you for, and mounting again after a power cut isn't one of them.
- It's right for every seed if the exchange is of 100 bytes, and so has no whole block.

### Bug 4: a format with much smaller blocks leaves the old volume alive, and it destroys the new one
The input is a Device over one array of 100 MiB, as a file is, whose caller chooses the block size.
With blocks of 65,536, format it, and write "old program" in file 1. With blocks of 512, format it
again, and write "new program" and 5 MiB more in file 1. Both formats have the default options. Then
go back to blocks of 65,536, as a program with the old setting would, and mount it.
- **The right answer:** the mount fails and harms nothing. A format "erases the device", and "shuts
  out every older Volume of the device for good" (README.md).
- **What it did:** the mount succeeds, and file 1 reads **"old program"**. After that, a mount with
  blocks of 512 fails with **"the volume is damaged, in the header"**, so the new files are lost.
- On another run, with no mount, the first format's Volume wasn't refused as `:superseded`, and its
  `write` succeeded.
- Going from 1 MiB to 512 does the same. The other ten changes among 512, 4,096, 65,536 and 1 MiB
  were right.

### Bug 5: with blocks of 1 MiB, a long list takes minutes
Files 1 and 2 each have n blocks and no holes, written in order. The list has n ranges of one whole
block, and range i pairs the source's block i with the target's block `order[i]`, for a shuffled
`order`. The Device is in memory, and keeps only the first bytes of each data block. These are the
times of `exchange_list` alone:

| n | 4,000 | 16,000 | 64,000 | 128,000 |
|-|-:|-:|-:|-:|
| 4 KiB blocks | | 0.06 s | 0.25 s | 0.6 s |
| 1 MiB blocks | 0.18 s | 3 s | 41 s | 122 s |

- **The right answer:** seconds at most, since no data is copied. README.md says that the cost
  follows the number of ranges and extents, and not of bytes, and the ticket for lists ruled out "the
  square of their number".
- **What it did:** up to 64,000, four times the ranges took 14 to 16 times as long. The blocks that I
  sampled were right. It takes files of tens of GiB to notice.

### More gaps for the owner to decide
I saw each of these. NOTES.md names the first and the third, and part of the second.
- **A mount that fails can take away the last way to read the files.** With one bit flipped in a page
  of inodes, the Volume in use still read its file. A second mount then failed as `:damaged`, and
  left that Volume `:superseded`.
- **One unreadable block locks away every file.** If reads of either header block fail, so do `read`
  and the mount, though the other copy is whole. An unused block of the journal stops a mount too.
- **A read-only device can't be mounted,** so a write-protected backup can't be read.
- **A new device's format that's cut off can leave `:damaged`,** and not `:not_formatted`. A program
  that formats only after `:not_formatted` then never starts.
- **An older package calls a sound volume `:damaged`** if a crash left it partway through a list or a
  cut that the package doesn't know. It never gave wrong bytes.

### What I tried
All of it was from separate programs that import the package, and I found nothing wrong in these:
- Three earlier versions of the package, from before ids, lists and cuts, stopped by a power cut at
  each write and flush of an exchange and a removal, or of a list. Today's package mounted all 1,525
  devices, with the call whole or absent and no block lost.
- A volume inside another volume's file, and 112,000 cuts of that file, with the power failing during
  or after each, so that the bytes that a cut logs look like the journal's own pages.
- Saving a stamp as JSON, and reading it back.
