// A small file system that exchanges byte ranges between two files by trading their block maps.
//
// A volume lives on the Device that's provided around its calls, which has to be the same one each
// time. What a call has done is safe from a power cut once it returns, and the Volume can carry on
// after one.
//
// Only the newest Volume of a device can use it. After another mount or format, an older one's
// calls fail with :superseded, apart from those that answer from memory.

pub module

part lists, promises, proofs/rangeswap

import sorted
import ./core/backlog { Backlog }
import ./core/division { lines_up }
import ./core/error
import ./core/extent { Link, Span, maps }
import ./core/header { Header, HeaderHome }
import ./core/inodes { Inode }
import ./core/journal { out_of_numbers }
import ./core/layout { Layout, header_count }
import ./core/patch { Patch, is_patched }
import ./core/plan { Plan, any_touches, is_enough }
import ./core/range { Bounds, is_edge, is_whole_blocks, pairs, ragged_ends, touches, whole_blocks }
import ./core/store { Store, is_all_flushed }
import ./device { BlockSize, Device, DeviceError }

// Files have numbers and no names. The caller chooses one that's less than `max_files`.
pub type FileId = extent.FileId
pub type Extent = extent.Extent
pub type VolumeId = header.VolumeId
pub type FileCount = layout.FileCount
pub type JournalBlocks = layout.JournalBlocks
pub type Range = range.Range
pub type VolumeError = error.VolumeError

// The journal needs at least 16 blocks. A larger one takes fewer flushes, but its size doesn't
// limit what can be exchanged.
pub data Options { journal_blocks: JournalBlocks = 64, max_files: FileCount = 1024 }

// Stands for one state of one file. Every change gives the file a stamp that it has never had, so a
// stamp can be saved and used after a restart. Any other volume takes it as stale.
pub data Stamp { volume: VolumeId, file: FileId, version: Int }

// Two ranges of `size` bytes. The target is named by the stamp that it had when the correction was
// prepared, and the source is the scratch file that holds the correction.
pub data Exchange { target: Stamp, target_at: Size, source: FileId, source_at: Size, size: Size }

// It's unique because a copy would go on using blocks that the original had given away.
pub unique type Volume { store: Store, needs_mount: Bool = false }
  // Each data block is free, at one place inside one file, or held by an unfinished list.
  claim @needs_mount or @store.is_sound()
  claim @needs_mount or @store.has_no_strays()
  // Until a change has found its header on the device, it writes nothing, and reads nothing else.
  claim every pub method {
    before Device.write(_, _) { has_found_header() }
  }
  claim every pub method {
    before Device.read(block, into) { has_found_header() or (old self).is_header(block, into.size) }
  }
  // The power may fail between calls with nobody the wiser, so it mustn't find anything to lose.
  claim every pub method { @needs_mount or is_all_flushed() }
  // Another volume's stamp never becomes good here.
  claim every pub method {
    @needs_mount or @store.volume_id() == (old @store).volume_id()
  }
  // A file that keeps its stamp keeps its size and its blocks.
  claim every pub method {
    every stamp: Stamp {
      if not @needs_mount and (old self).is_current(stamp) and @is_current(stamp) {
        @has_left_alone(stamp.file, old self)
      }
    }
  }
  // A stamp that has stopped being its file's is spent, and it stays spent.
  claim every pub method {
    every stamp: Stamp {
      if not @needs_mount and ((old self).is_current(stamp) or (old self).is_spent(stamp)) {
        @is_spent(stamp) or ((old self).is_current(stamp) and @is_current(stamp))
      }
    }
  }

// Erases the device, and returns a new, empty volume that fills it.
pub fn Volume.format(options: Options = Options {}) -> Volume fails DeviceError | VolumeError
    uses Device, Random {
  claim if succeeds { is_all_flushed() }

  geometry = Device.geometry()
  layout = Layout {
    block_size: geometry.block_size,
    blocks: geometry.blocks,
    journal_blocks: options.journal_blocks,
    max_files: options.max_files,
  }

  if not layout.has_data_blocks() { fail VolumeError.too_small }
  Volume { store: Store.format(layout) }
}

// Opens the volume on the device, and finishes whatever a crash interrupted.
pub fn Volume.mount() -> Volume fails DeviceError | VolumeError uses Device, Random {
  claim if succeeds { not result.needs_mount and result.store.is_finished() }
  claim if succeeds { is_all_flushed() }

  Volume { store: Store.mount() }
}

// Creates a file of `size` bytes, all of which are a hole.
pub fn Volume.create(edit self, file: FileId, size: Size = 0) fails DeviceError | VolumeError
    uses Device {
  claim if succeeds { is_all_flushed() }

  @prepare_to_change()
  if file >= @store.layout.max_files { fail VolumeError.file_id_too_large }
  if @store.inodes.get(file) is not none { fail VolumeError.file_exists }
  @change((edit store) => store.create(file, size))
}

pub fn Volume.remove(edit self, file: FileId) fails DeviceError | VolumeError uses Device {
  claim if succeeds { is_all_flushed() }

  @prepare_to_change()
  _ = @inode(file)
  @change((edit store) => store.remove(file))
}

// Writes the bytes at that offset, and makes the file longer if it has to. Blocks that are left
// with only zeros become holes.
//
// A long write takes many transactions, so a failure or a crash may leave just the first part of
// it. To change a range all at once, write to a scratch file and exchange it.
pub fn Volume.write(edit self, file: FileId, at: Size, bytes: [u8]) fails DeviceError | VolumeError
    uses Device {
  claim if succeeds and not bytes.is_empty() { @has_restamped(file, old self) }
  claim if succeeds { is_all_flushed() }

  @prepare_to_change()
  size = @size(file)
  if Size.of(at + bytes.size) is none { fail VolumeError.out_of_range }

  spec prepared = self
  var done = 0
  while done < bytes.size {
    // The first piece gives the file a new stamp, and no piece touches another file.
    invariant if done == 0 {
      identical(self, prepared)
    } else {
      @store.has_changed_only([file], old @store)
    }

    invariant @store.inodes.get(file) is some(inode) and inode.size <= max(size, at + done)

    piece = bytes[done..].first_items(@store.max_patch_size(at + done))
    patch = @store.patch(file, at + done, piece)
    if not @store.has_room_for([patch]) { fail VolumeError.no_space }
    done += piece.size
    @write_patch(patch, max(size, at + done))
  }
}

// Cuts the file short, to `size` bytes, and frees every block that's wholly past that. It needs no
// free block. If the file already has that size, this does nothing, and its stamp stays good.
//
// A VolumeError means that it was refused, and nothing has changed. After a DeviceError, the file
// is either cut or as it was. Mount the volume and try it again.
pub fn Volume.truncate(edit self, file: FileId, size: Size) fails DeviceError | VolumeError
    uses Device {
  spec old_size = (old @store).inodes.get(file)?.size

  // It's refused for these reasons, in this order, and never for lack of room.
  claim if old @needs_mount { fails VolumeError.needs_mount }
  claim if is_shut_out() { fails VolumeError.superseded }
  claim if has_found_header() {
    if old_size is some(had) {
      if size > had { fails VolumeError.out_of_range } else { succeeds or fails DeviceError }
    } else {
      fails VolumeError.no_such_file
    }
  }

  claim old @needs_mount or is_shut_out() or has_found_header() or fails DeviceError

  // A refusal changes nothing, and nor does a cut to the size that the file has.
  claim if fails VolumeError or could_not_read_header() or old_size == size {
    Device.write never called and identical(self, old self)
  }

  claim if succeeds {
    not @needs_mount and @store.has_truncated(file, size, old @store)
  }

  claim if succeeds and old_size != size { @has_restamped(file, old self) }
  claim every other: FileId {
    if succeeds and other != file { @has_left_alone(other, old self) }
  }

  // Of all the blocks in files, it writes over only the one that the cut is inside.
  claim before Device.write(block, bytes) {
    (old @store).spares_files(block, bytes.size)
      or (old @store).is_split_block(file, size, block, bytes.size)
  }

  claim if succeeds { is_all_flushed() }

  header_home = @check_newest()
  if size > @size(file) { fail VolumeError.out_of_range }
  if size == @size(file) { return }

  kept_size = size % @store.layout.block_size
  kept = @store.read(file, size - kept_size, kept_size)
  @store.rely_on(header_home)
  @change((edit store) => store.truncate(file, size, kept))
}

// Returns `size` bytes from that offset, or fewer if the file ends first.
pub fn Volume.read(self, file: FileId, at: Size, size: Size) -> List<u8>
    fails DeviceError | VolumeError uses Device {
  claim Device.write never called
  claim before Device.read(block, into) { has_found_header() or @is_header(block, into.size) }
  claim if succeeds { has_found_header() }

  _ = @check_newest()
  @read_within_file(file, at, size)
}

// Reads like `read`, but fails with :changed if the file no longer has this stamp. A reader that
// takes a file in several calls uses this, so that it never gets pieces from both sides of an
// exchange.
pub fn Volume.read_unchanged(self, stamp: Stamp, at: Size, size: Size) -> List<u8>
    fails DeviceError | VolumeError uses Device {
  claim Device.write never called
  claim before Device.read(block, into) { has_found_header() or @is_header(block, into.size) }
  claim if succeeds { has_found_header() and @is_current(stamp) }

  _ = @check_newest()
  if @stamp(stamp.file) != stamp { fail VolumeError.changed }
  @read_within_file(stamp.file, at, size)
}

// Gives each range the other's bytes, all at once, and returns the target's new stamp. The same
// exchange with that stamp undoes it.
//
// A VolumeError means that it was refused, and nothing has changed. After a DeviceError, it has
// either happened or not. Mount the volume and try it again, and if it had happened, it's refused
// as :changed.
pub fn Volume.exchange(edit self, request: Exchange) -> Stamp fails DeviceError | VolumeError
    uses Device {
  claim if succeeds { @has_accepted(request.as_list(), result, old self) }
  claim if fails VolumeError(reason) { @has_refused(request.as_list(), reason, old self) }
  claim if fails DeviceError { @has_failed(request.as_list(), old self) }
  claim before Device.write(block, bytes) { (old @store).spares_files(block, bytes.size) }

  // It needs room only for its edges, and leaves nothing for `advance` to do.
  claim if fails VolumeError.no_space { not (old self).has_room_for_any_edges(request) }
  claim if succeeds { @store.is_finished() }

  stamp = @begin_exchange(request)
  @change((edit store) => store.finish_exchange())
  stamp
}

// Does what `exchange` does, as far as anyone can see, but returns after the first transaction.
// Call `advance` to do the rest a little at a time, with reads in between. Otherwise it's done by
// the next write, cut, removal, exchange or mount.
pub fn Volume.begin_exchange(edit self, request: Exchange) -> Stamp fails DeviceError | VolumeError
    uses Device {
  claim if succeeds { @has_accepted(request.as_list(), result, old self) }
  claim if fails VolumeError(reason) { @has_refused(request.as_list(), reason, old self) }
  claim if fails DeviceError { @has_failed(request.as_list(), old self) }
  claim before Device.write(block, bytes) { (old @store).spares_files(block, bytes.size) }

  // It needs room only for its edges.
  claim if fails VolumeError.no_space { not (old self).has_room_for_any_edges(request) }
  claim if succeeds { is_all_flushed() and has_found_header() }

  header_home = @check_newest()
  @begin_one_range(request, header_home)
}

// Does one more transaction of the exchange that has begun. Returns true if there's more to do.
pub fn Volume.advance(edit self) -> Bool fails DeviceError | VolumeError uses Device {
  // Only the device or a newer Volume can stop it, however small the journal or full the disk. The
  // exceptions take 2^63 transactions, and 2^48 leaves.
  claim never panics except [out_of_numbers, sorted.SortedMap.count_one_more]
  claim terminates
  claim old @needs_mount or succeeds or fails DeviceError or fails VolumeError.superseded
  claim if fails VolumeError.superseded { is_shut_out() }
  claim if succeeds {
    not @needs_mount and result == (@store.blocks_to_finish() > 0)
  }

  claim if succeeds {
    @store.blocks_to_finish() <= max((old @store).blocks_to_finish() - 1, 0)
  }

  // It reads only the header and copies no data, and readers can't tell that it has happened.
  claim Device.read.calls.size <= 1
  claim before Device.read(block, into) { (old self).is_header(block, into.size) }
  claim before Device.write(block, bytes) { (old @store).spares_files(block, bytes.size) }
  claim every file: FileId {
    if succeeds { @has_left_alone(file, old self) }
  }

  @prepare_to_change()
  @change((edit store) => store.advance_exchange())
  not @store.is_finished()
}

// Returns the file's block map, in order. The gaps between extents are holes.
pub fn Volume.extents(self, file: FileId) -> List<Extent> fails VolumeError {
  claim every link: Link {
    if succeeds {
      maps(result, link) == (link.file == file and @store.shows(link))
    }
  }

  @store.extents(@store.span_of(file, 0, @size(file)))
}

pub fn Volume.files(self) -> List<FileId> fails VolumeError {
  @check_mounted()
  @store.inodes.files()
}

pub fn Volume.size(self, file: FileId) -> Size fails VolumeError { @inode(file).size }

pub fn Volume.stamp(self, file: FileId) -> Stamp fails VolumeError {
  Stamp { volume: @store.volume_id(), file, version: @inode(file).version }
}

pub fn Volume.block_size(self) -> Size { @store.layout.block_size }

// This counts what an unfinished list holds, since any call that needs those blocks finishes it
// first.
pub fn Volume.free_blocks(self) -> Size fails VolumeError {
  @check_mounted()
  @store.free_blocks()
}

fn Volume.read_within_file(self, file: FileId, at: Size, size: Size) -> List<u8> {
  left = max(@size(file) - at, 0)
  @store.read(file, at, min(size, left))
}

// Does one transaction of a write.
fn Volume.write_patch(edit self, patch: Patch, file_size: Size) {
  proved require not @needs_mount, @store.can_write(patch, file_size)
  claim @needs_mount == fails
  claim if succeeds {
    @store.has_changed_only([patch.span.file], old @store) and is_all_flushed()
  }

  claim if succeeds { @store.inodes.get(patch.span.file)?.size == file_size }

  @change((edit store) => store.write(patch, file_size))
}

// Does the rest of `begin_exchange`, once the header has been found.
fn Volume.begin_one_range(edit self, request: Exchange, header_home: HeaderHome) -> Stamp {
  claim if succeeds or fails DeviceError { (old self).allows(request.as_list()) }
  claim if fails VolumeError.changed { not (old self).is_current(request.target) }
  claim if fails VolumeError(reason) and (old self).allows(request.as_list()) {
    reason is :no_space
  }

  claim if fails VolumeError.no_space { not (old self).has_room_for_any_edges(request) }

  claim if fails VolumeError { @has_done_nothing(old self) }
  claim if fails { @needs_mount or @has_done_nothing(old self) }

  claim before Device.write(block, bytes) { (old @store).spares_files(block, bytes.size) }
  claim if succeeds { is_all_flushed() }
  claim if succeeds { @has_exchanged(request.as_list(), old self) }
  claim if succeeds and request.size > 0 { @has_begun(request.files(), result, old self) }
  claim if succeeds and request.size == 0 {
    result == request.target
      and not @needs_mount
      and @store.has_changed_only([], old @store)
      and Device.write never called
  }

  (files, range) = (request.files(), request.range())
  @check_files(request.target, request.source).check_one(range)
  edges = @edge_patches(files, range)
  if not @store.has_room_for(edges) { fail VolumeError.no_space }

  // This waits until now, since a refusal changes nothing.
  @store.rely_on(header_home)
  if request.size == 0 { return request.target }

  trade = whole_blocks(range, files, @store.layout.block_size)
  proof ranges_are_in_files(self, request.as_list())
  version = @change((edit store) => store.begin_exchange(files, edges, trade))

  // The range's whole blocks have changed places, and only its edges have changed besides.
  prove @has_traded(range, files, old self)
  prove every link: Link {
    touches(range, files, link, @store.layout.block_size)
      or @store.shows(link) == (old @store).shows(link)
  }

  Stamp { ..request.target, version }
}

// Fails unless the stamp is current, and the source is another file.
fn Volume.check_files(self, target: Stamp, source: FileId) -> Bounds fails VolumeError {
  target_size = @size(target.file)
  if @stamp(target.file) != target { fail :changed }
  source_size = @size(source)
  if source == target.file { fail :same_file }
  Bounds { target_size, source_size, block_size: @store.layout.block_size }
}

// Returns each file's partial blocks, with the other file's bytes copied in.
fn Volume.edge_patches(self, files: [FileId; 2], range: Range) -> List<Patch> {
  spec block_size = @store.layout.block_size

  claim if succeeds { result.sum(patch => patch.blocks()) <= 4 }
  claim if succeeds {
    result.size <= 4
      and every patch in result { patch.blocks() <= 2 and files.has(patch.span.file) }
  }

  claim every link: Link {
    if succeeds and is_patched(result, link) {
      is_edge(link.file, link.at, files, [range], block_size)
    }
  }

  claim if succeeds and is_whole_blocks(range, block_size) { result.is_empty() }

  var patches = List<Patch>()
  for Range { target_at, source_at, size } in ragged_ends(range, @store.layout.block_size) {
    if size == 0 { continue }
    patches.push(@store.patch(files[0], target_at, @store.read(files[1], source_at, size)))
    patches.push(@store.patch(files[1], source_at, @store.read(files[0], target_at, size)))
  }

  patches
}

fn Exchange.files(self) -> [FileId; 2] { [@target.file, @source] }

fn Exchange.range(self) -> Range {
  Range { target_at: @target_at, source_at: @source_at, size: @size }
}

fn Volume.check_mounted(self) fails VolumeError {
  if @needs_mount { fail :needs_mount }
}

// Each call that uses the device starts with this, and does it only once, as it reads two blocks.
// It returns where the device has a whole copy of the header.
fn Volume.check_newest(self) -> HeaderHome {
  @check_mounted()
  @store.find_header()
}

// A mount or a format that was cut off may have spoiled either copy of the header.
fn Volume.prepare_to_change(edit self) { @store.rely_on(@check_newest()) }

fn Volume.inode(self, file: FileId) -> Inode fails VolumeError {
  @check_mounted()
  @store.inodes.get(file) else fail :no_such_file
}

// If the device fails during a change, only a mount can tell how much of it was saved. Until then,
// the volume refuses every call, so that nobody reads what may not be there.
fn Volume.change<T: Owned, E>(edit self, action: fn(edit Store) -> T fails E) -> T fails E {
  @needs_mount = true
  answer = action(edit @store)
  @needs_mount = false
  answer
}

// The call has looked at the device, and found that the header there isn't this Volume's.
spec fn is_shut_out() -> Bool { Header.find_on_device failed VolumeError.superseded }

spec fn has_found_header() -> Bool { Header.find_on_device returned _ }

spec fn could_not_read_header() -> Bool { Header.find_on_device failed DeviceError }

// A read of this many bytes, from that block on, is of the header's two copies.
spec fn Volume.is_header(self, block: Int, bytes: Int) -> Bool {
  block == 0 and bytes == header_count * @store.layout.block_size
}

spec fn Volume.is_current(self, stamp: Stamp) -> Bool {
  stamp.volume == @store.volume_id()
    and @store.inodes.get(stamp.file) is some(inode)
    and inode.version == stamp.version
}

// The stamp isn't its file's, and is too old for any later change to give it out.
spec fn Volume.is_spent(self, stamp: Stamp) -> Bool {
  stamp.version < @store.next_version() and not @is_current(stamp)
}

// Every stamp that the file had, up to that earlier time, is spent.
spec fn Volume.has_restamped(self, file: FileId, before: Volume) -> Bool {
  every stamp: Stamp {
    if stamp.file == file and (before.is_current(stamp) or before.is_spent(stamp)) {
      @is_spent(stamp)
    }
  }
}

// The file has the inode that it had, and readers find the same blocks and holes in it.
spec fn Volume.has_left_alone(self, file: FileId, before: Volume) -> Bool {
  @store.inodes.get(file) == before.store.inodes.get(file) and every link: Link {
    link.file != file or @store.shows(link) == before.store.shows(link)
  }
}
