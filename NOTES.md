# Notes

## Open questions about the spec
- Does "whatever bytes my files hold" cover files' sizes, and where their holes are? No byte of a file
  reaches the journal as it is, but those do, in pages that have only a CRC-32C. Someone who chose
  them, and knew the device's exact history, might make a torn page pass. A stronger checksum would
  slow every call, so there's none.

## Rules that must always hold
1. An exchange gives each range exactly its partner's bytes, whatever the order of a list, and changes
   no other byte of any file, even in a block that ranges share.
2. A reader sees all of an exchange or none of it, in both files, even after a crash. A list of ranges
   is one exchange.
3. Once a call has returned, a crash doesn't undo it. A change that was reported as done is never
   lost to a power cut, even if the program carries on through it with the same Volume.
4. Exchanging the same ranges twice restores both files exactly, holes included.
5. A correction never lands on a target that has changed since it was prepared, and an exchange
   that's refused changes nothing.
6. Only partial blocks at the edges are copied.
7. An exchange that has begun can always be finished, however small the journal or full the disk,
   and no block is lost or given to two owners, wherever a crash stops it. Only an unfinished list
   may hold blocks that are in neither file.
8. A correction lands only on the very file, of the very volume, that it was prepared for.
9. A change that any Volume reported as done is never lost because the device was mounted again, and
   no Volume reads bytes that aren't the file's.
10. A cut loses no byte before the new size.
11. A cut happens wholly or not at all, even across a crash.
12. Whatever bytes the files hold, even ones chosen to do harm, a power cut leaves a volume that
    mounts, and a cut is whole or absent.
13. Once a format has returned, whatever the two block sizes, the volume before it can't be mounted,
    and none of its Volumes can read or change a file's bytes.

## Other rules
- Ranges that start at different places within a block are refused, unless neither covers a whole
  block.
- Both ranges have one size and lie inside their files, so no file changes size.
- Each range of a list follows the rules for one. One of no bytes overlaps nothing, and takes no room:
  a list with just one range that has bytes needs what an exchange of that range does.
- If several pairs of ranges overlap, a refusal may name any one pair.
- The blocks that an unfinished list holds count as free, since any call that needs them finishes the
  list first. So `free_blocks` gives the same count before and after it's finished.
- Any change to the target counts: a write or an exchange anywhere in it, even one that leaves the
  same bytes, a cut that shortens it, and removing it and creating it again. The scratch file isn't
  checked.
- The promise is about crashes, and not damage. One flipped bit in the latest transaction may undo it
  at the next mount, with no error, and its files' old stamps then come back.
- A block of zeros is always a hole, so writing zeros frees blocks. So does a cut that leaves only
  zeros in the file's last block.
- An exchange changes the source's stamp too. One of no bytes is checked as usual, and changes nothing.
- An exchange that's undone puts whole blocks back where they were on the device, but an edge's bytes
  may be in a different block. If nothing else has been written, there's room to undo it, even while
  it's unfinished.
- A write goes to free blocks before it releases the old ones, so even overwriting needs room: up to
  146 blocks at a time, if they're 4 KiB. If it fails or is cut off, its first part may have been
  written. A write of no bytes does nothing.
- A read stops at the end of the file, and has to fit in memory, holes included. A file can have up
  to 2^56 bytes.
- A removal is all or nothing.
- Bytes that were cut off never come back. If the file grows again, the gap reads as zeros.
- A cut that shortens a file first finishes any exchange that has begun, as a write does. One that's
  refused, or that's to the size that the file has, leaves it unfinished.
- A mount writes to the device, and one that fails may still have shut out the older Volumes.
- A mount with another block size than the volume's fails as `:damaged`, and writes nothing. A Volume
  is refused as `:superseded` whenever its device reports another block size than its own.
- A Volume carries on if one copy of the header is damaged or erased. If both are, it's refused as
  `:superseded`, since that's what a format that's cut off leaves.
- If a call can't read the header, it fails with the DeviceError, whatever else is wrong with it. It
  has changed nothing, and the volume doesn't need a mount.
- The first mount of a volume from before cuts were scrambled writes over its journal, once. A package
  from that time calls a volume `:damaged` if a crash left it in the first step of a scrambled cut,
  until this one has mounted it.
- A volume from before stamps named their volume gets its id at its next mount. Stamps that were
  saved before then aren't accepted.
