// A small file system that exchanges byte ranges between two files by trading their block maps.
//
// A volume lives on the Device that's provided around its calls, which has to be the same one each
// time. What a call has done is safe from a power cut once it returns, and the Volume can carry on
// after one.
//
// Only the newest Volume of a device can use it. After another mount or format, an older one's
// calls fail with :superseded, apart from those that answer from memory.

pub module

part exchanges, promises, proofs/rangeswap

import sorted
import ./core/backlog { Backlog }
import ./core/budget { max_edge_patch_blocks, max_edge_patches }
import ./core/division { lines_up }
import ./core/error
import ./core/extent { Link, Span, maps }
import ./core/header { Header, HeaderHome }
import ./core/inodes { Inode }
import ./core/journal { out_of_numbers }
import ./core/layout { Layout, header_count }
import ./core/patch { Patch, is_patched }
import ./core/plan { Plan, any_touches, is_enough, moves_whole_blocks }
import ./core/range { Bounds, is_edge, is_whole_blocks, pairs, ragged_ends, touches, whole_blocks }
import ./core/store { Store, is_all_flushed }
import ./device { BlockSize, Device, DeviceError }

// Files have numbers and no names. The caller chooses one that's less than `max_files`.
pub type FileId = extent.FileId
pub type Extent = extent.Extent
pub type VolumeId = header.VolumeId
pub type FileCount = layout.FileCount
pub type JournalBlocks = layout.JournalBlocks
pub type Range = range.Range
pub type VolumeError = error.VolumeError

// The journal needs at least 16 blocks. A larger one takes fewer flushes, but its size doesn't
// limit what can be exchanged.
pub data Options { journal_blocks: JournalBlocks = 64, max_files: FileCount = 1024 }

// Stands for one state of one file. Every change gives the file a stamp that it has never had, so a
// stamp can be saved and used after a restart. Any other volume takes it as stale.
pub data Stamp { volume: VolumeId, file: FileId, version: Int }

// It's unique because a copy would go on using blocks that the original had given away.
pub unique type Volume { store: Store, needs_mount: Bool = false }
  // Each data block is free, at one place inside one file, or held by an unfinished list.
  claim @needs_mount or @store.is_sound()
  claim @needs_mount or @store.has_no_strays()
  // Until a change has found its header on the device, it writes nothing, and reads nothing else.
  claim every pub method {
    before Device.write(_, _) { has_found_header() }
  }
  claim every pub method {
    before Device.read(block, into) { has_found_header() or (old self).is_header(block, into.size) }
  }
  // The power may fail between calls with nobody the wiser, so it mustn't find anything to lose.
  claim every pub method { @needs_mount or is_all_flushed() }
  // Another volume's stamp never becomes good here.
  claim every pub method {
    @needs_mount or @store.volume_id() == (old @store).volume_id()
  }
  // A file that keeps its stamp keeps its size and its blocks.
  claim every pub method {
    every stamp: Stamp {
      if not @needs_mount and (old self).is_current(stamp) and @is_current(stamp) {
        @has_left_alone(stamp.file, old self)
      }
    }
  }
  // A stamp that has stopped being its file's is spent, and it stays spent.
  claim every pub method {
    every stamp: Stamp {
      if not @needs_mount and ((old self).is_current(stamp) or (old self).is_spent(stamp)) {
        @is_spent(stamp) or ((old self).is_current(stamp) and @is_current(stamp))
      }
    }
  }

// Erases the device, and returns a new, empty volume that fills it.
pub fn Volume.format(options: Options = Options {}) -> Volume fails DeviceError | VolumeError
    uses Device, Random {
  claim if succeeds { is_all_flushed() }

  geometry = Device.geometry()
  layout = Layout {
    block_size: geometry.block_size,
    blocks: geometry.blocks,
    journal_blocks: options.journal_blocks,
    max_files: options.max_files,
  }

  if not layout.has_data_blocks() { fail VolumeError.too_small }
  Volume { store: Store.format(layout) }
}

// Opens the volume on the device, and finishes whatever a crash interrupted.
pub fn Volume.mount() -> Volume fails DeviceError | VolumeError uses Device, Random {
  claim if succeeds { not result.needs_mount and result.store.is_finished() }
  claim if succeeds { is_all_flushed() }

  Volume { store: Store.mount() }
}

// Creates a file of `size` bytes, all of which are a hole.
pub fn Volume.create(edit self, file: FileId, size: Size = 0) fails DeviceError | VolumeError
    uses Device {
  claim if succeeds { is_all_flushed() }

  @prepare_to_change()
  if file >= @store.layout.max_files { fail VolumeError.file_id_too_large }
  if @store.inodes.get(file) is not none { fail VolumeError.file_exists }
  @change((edit store) => store.create(file, size))
}

pub fn Volume.remove(edit self, file: FileId) fails DeviceError | VolumeError uses Device {
  claim if succeeds { is_all_flushed() }

  @prepare_to_change()
  _ = @inode(file)
  @change((edit store) => store.remove(file))
}

// Writes the bytes at that offset, and makes the file longer if it has to. Blocks that are left
// with only zeros become holes.
//
// A long write takes many transactions, so a failure or a crash may leave just the first part of
// it. To change a range all at once, write to a scratch file and exchange it.
pub fn Volume.write(edit self, file: FileId, at: Size, bytes: [u8]) fails DeviceError | VolumeError
    uses Device {
  claim if succeeds and not bytes.is_empty() { @has_restamped(file, old self) }
  claim if succeeds { is_all_flushed() }

  @prepare_to_change()
  size = @size(file)
  if Size.of(at + bytes.size) is none { fail VolumeError.out_of_range }

  spec prepared = self
  var done = 0
  while done < bytes.size {
    // The first piece gives the file a new stamp, and no piece touches another file.
    invariant if done == 0 {
      identical(self, prepared)
    } else {
      @store.has_changed_only([file], old @store)
    }

    invariant @store.inodes.get(file) is some(inode) and inode.size <= max(size, at + done)

    piece = bytes[done..].first_items(@store.max_patch_size(at + done))
    patch = @store.patch(file, at + done, piece)
    if not @store.has_room_for([patch]) { fail VolumeError.no_space }
    done += piece.size
    @write_patch(patch, max(size, at + done))
  }
}

// Cuts the file short, to `size` bytes, and frees every block that's wholly past that. It needs no
// free block. If the file already has that size, this does nothing, and its stamp stays good.
//
// A VolumeError means that it was refused, and nothing has changed. After a DeviceError, the file
// is either cut or as it was. Mount the volume and try it again.
pub fn Volume.truncate(edit self, file: FileId, size: Size) fails DeviceError | VolumeError
    uses Device {
  spec old_size = (old @store).inodes.get(file)?.size

  // It's refused for these reasons, in this order, and never for lack of room.
  claim if old @needs_mount { fails VolumeError.needs_mount }
  claim if is_shut_out() { fails VolumeError.superseded }
  claim if has_found_header() {
    if old_size is some(had) {
      if size > had { fails VolumeError.out_of_range } else { succeeds or fails DeviceError }
    } else {
      fails VolumeError.no_such_file
    }
  }

  claim old @needs_mount or is_shut_out() or has_found_header() or fails DeviceError

  // A refusal changes nothing, and nor does a cut to the size that the file has.
  claim if fails VolumeError or could_not_read_header() or old_size == size {
    Device.write never called and identical(self, old self)
  }

  claim if succeeds {
    not @needs_mount and @store.has_truncated(file, size, old @store)
  }

  claim if succeeds and old_size != size { @has_restamped(file, old self) }
  claim every other: FileId {
    if succeeds and other != file { @has_left_alone(other, old self) }
  }

  // Of all the blocks in files, it writes over only the one that the cut is inside.
  claim before Device.write(block, bytes) {
    (old @store).spares_files(block, bytes.size)
      or (old @store).is_split_block(file, size, block, bytes.size)
  }

  claim if succeeds { is_all_flushed() }

  header_home = @check_newest()
  if size > @size(file) { fail VolumeError.out_of_range }
  if size == @size(file) { return }

  kept_size = size % @store.layout.block_size
  kept = @store.read(file, size - kept_size, kept_size)
  @store.rely_on(header_home)
  @change((edit store) => store.truncate(file, size, kept))
}

// Returns `size` bytes from that offset, or fewer if the file ends first.
pub fn Volume.read(self, file: FileId, at: Size, size: Size) -> List<u8>
    fails DeviceError | VolumeError uses Device {
  claim Device.write never called
  claim before Device.read(block, into) { has_found_header() or @is_header(block, into.size) }
  claim if succeeds { has_found_header() }

  _ = @check_newest()
  @read_within_file(file, at, size)
}

// Reads like `read`, but fails with :changed if the file no longer has this stamp. A reader that
// takes a file in several calls uses this, so that it never gets pieces from both sides of an
// exchange.
pub fn Volume.read_unchanged(self, stamp: Stamp, at: Size, size: Size) -> List<u8>
    fails DeviceError | VolumeError uses Device {
  claim Device.write never called
  claim before Device.read(block, into) { has_found_header() or @is_header(block, into.size) }
  claim if succeeds { has_found_header() and @is_current(stamp) }

  _ = @check_newest()
  if @stamp(stamp.file) != stamp { fail VolumeError.changed }
  @read_within_file(stamp.file, at, size)
}

// Returns the file's block map, in order. The gaps between extents are holes.
pub fn Volume.extents(self, file: FileId) -> List<Extent> fails VolumeError {
  claim every link: Link {
    if succeeds {
      maps(result, link) == (link.file == file and @store.shows(link))
    }
  }

  @store.extents(@store.span_of(file, 0, @size(file)))
}

pub fn Volume.files(self) -> List<FileId> fails VolumeError {
  @check_mounted()
  @store.inodes.files()
}

pub fn Volume.size(self, file: FileId) -> Size fails VolumeError { @inode(file).size }

pub fn Volume.stamp(self, file: FileId) -> Stamp fails VolumeError {
  Stamp { volume: @store.volume_id(), file, version: @inode(file).version }
}

pub fn Volume.block_size(self) -> Size { @store.layout.block_size }

// This counts what an unfinished list holds, since any call that needs those blocks finishes it
// first.
pub fn Volume.free_blocks(self) -> Size fails VolumeError {
  @check_mounted()
  @store.free_blocks()
}

fn Volume.read_within_file(self, file: FileId, at: Size, size: Size) -> List<u8> {
  left = max(@size(file) - at, 0)
  @store.read(file, at, min(size, left))
}

// Does one transaction of a write.
fn Volume.write_patch(edit self, patch: Patch, file_size: Size) {
  proved require not @needs_mount, @store.can_write(patch, file_size)
  claim @needs_mount == fails
  claim if succeeds {
    @store.has_changed_only([patch.span.file], old @store) and is_all_flushed()
  }

  claim if succeeds { @store.inodes.get(patch.span.file)?.size == file_size }

  @change((edit store) => store.write(patch, file_size))
}

fn Volume.check_mounted(self) fails VolumeError {
  if @needs_mount { fail :needs_mount }
}

// Each call that uses the device starts with this, and does it only once, as it reads two blocks.
// It returns where the device has a whole copy of the header.
fn Volume.check_newest(self) -> HeaderHome {
  @check_mounted()
  @store.find_header()
}

// A mount or a format that was cut off may have spoiled either copy of the header.
fn Volume.prepare_to_change(edit self) { @store.rely_on(@check_newest()) }

fn Volume.inode(self, file: FileId) -> Inode fails VolumeError {
  @check_mounted()
  @store.inodes.get(file) else fail :no_such_file
}

// If the device fails during a change, only a mount can tell how much of it was saved. Until then,
// the volume refuses every call, so that nobody reads what may not be there.
fn Volume.change<T: Owned, E>(edit self, action: fn(edit Store) -> T fails E) -> T fails E {
  @needs_mount = true
  answer = action(edit @store)
  @needs_mount = false
  answer
}

// The call has looked at the device, and found that the header there isn't this Volume's.
spec fn is_shut_out() -> Bool { Header.find_on_device failed VolumeError.superseded }

spec fn has_found_header() -> Bool { Header.find_on_device returned _ }

spec fn could_not_read_header() -> Bool { Header.find_on_device failed DeviceError }

// A read of this many bytes, from that block on, is of the header's two copies.
spec fn Volume.is_header(self, block: Int, bytes: Int) -> Bool {
  block == 0 and bytes == header_count * @store.layout.block_size
}

spec fn Volume.is_current(self, stamp: Stamp) -> Bool {
  stamp.volume == @store.volume_id()
    and @store.inodes.get(stamp.file) is some(inode)
    and inode.version == stamp.version
}

// The stamp isn't its file's, and is too old for any later change to give it out.
spec fn Volume.is_spent(self, stamp: Stamp) -> Bool {
  stamp.version < @store.next_version() and not @is_current(stamp)
}

// Every stamp that the file had, up to that earlier time, is spent.
spec fn Volume.has_restamped(self, file: FileId, before: Volume) -> Bool {
  every stamp: Stamp {
    if stamp.file == file and (before.is_current(stamp) or before.is_spent(stamp)) {
      @is_spent(stamp)
    }
  }
}

// The file has the inode that it had, and readers find the same blocks and holes in it.
spec fn Volume.has_left_alone(self, file: FileId, before: Volume) -> Bool {
  @store.inodes.get(file) == before.store.inodes.get(file) and every link: Link {
    link.file != file or @store.shows(link) == before.store.shows(link)
  }
}
