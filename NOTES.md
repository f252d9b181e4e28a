# Notes

## Rules that must always hold
1. An exchange gives each range exactly its partner's bytes, whatever the order of a list, and
   changes no other byte of any file, even in a block that ranges share.
2. A reader sees all of an exchange or none of it, in both files, even after a crash. A list of
   ranges is one exchange.
3. Exchanging the same ranges twice restores both files exactly, holes included.
4. Only partial blocks at the edges are copied.
5. A correction lands only on the very file, of the very volume, that it was prepared for, and only
   if that file hasn't changed since. An exchange that's refused changes nothing.
6. An exchange that has begun can always be finished, however small the journal or full the disk,
   and no block is lost or given to two owners, wherever a crash stops it. Only an unfinished list
   may hold blocks that are in neither file.
7. A change that any Volume reported as done is never lost: not to a crash, not to a power cut that
   the same Volume carries on through, and not because the device was mounted again. No Volume reads
   bytes that aren't the file's.
8. Whatever bytes the files hold, even ones chosen to do harm, a crash or a power cut leaves a
   volume that mounts. A cut happens wholly or not at all, and loses no byte before the new size.
9. Once a format has returned, whatever the two block sizes, the volume before it can't be mounted,
   and none of its Volumes can read or change a file's bytes.

## Other rules
Exchanges
- Any change to the target counts: a write or an exchange anywhere in it, even one that leaves the
  same bytes, a cut that shortens it, and removing it and creating it again.
- An exchange of no bytes is checked like any other, and changes no file or stamp.
- An exchange that's undone puts whole blocks back where they were on the device, but an edge's
  bytes may be in a different block. If nothing else has been written, there's room to undo it, even
  while it's unfinished.
- In a list, a range of no bytes overlaps nothing and takes no room. A list with just one range that
  has bytes needs only what an exchange of that range does.
- A range of a list that's both out of range and misaligned is refused as out of range. If several
  pairs of ranges overlap, a refusal may name any one pair, with the lower first.
- The blocks that an unfinished list holds count as free, since any call that needs them finishes
  the list first. So `free_blocks` gives the same count before and after it's finished.

Files
- A block of zeros is always a hole, so writing zeros frees blocks. So does a cut that leaves only
  zeros in the file's last block.
- A write of no bytes does nothing. A read stops at the end of the file.
- A removal is all or nothing.
- A cut of a file that doesn't exist is refused as `:no_such_file`, and one to a larger size as
  `:out_of_range`.
- If a file grows again after a cut, the gap reads as zeros.
- A write, a removal or a cut that shortens a file first finishes any exchange that has begun. A cut
  that's refused, or that's to the size that the file has, leaves it unfinished.

Mounts and formats
- `:needs_mount` comes before every other reason to refuse a call, and `:superseded` comes next. To
  tell whether it's superseded, each call that uses the device first reads the header's two blocks.
- If a call can't read the header, it fails with the DeviceError, whatever else is wrong with it. It
  has changed nothing, and the volume doesn't need a mount.
- A mount that fails may still have shut out the older Volumes.
- A mount with another block size than the volume's fails as `:damaged`, and writes nothing. A
  Volume is refused as `:superseded` whenever its device reports another block size than its own.
- A Volume carries on if one copy of the header is damaged or erased. If both are, it's refused as
  `:superseded`, since that's what a format that's cut off leaves.
- Every format makes a new volume, which accepts no stamp from before it.
- A format writes zeros over up to the first MiB of the device, to erase any older volume's header.
- The first mount of a volume from before cuts were scrambled writes over its journal, once.
- A volume from before stamps named their volume gets its id at its next mount. Stamps that were
  saved before then aren't accepted.
