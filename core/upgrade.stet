// Brings a volume that an older package wrote up to date, as part of its mount's checkpoint.
//
// The oldest volumes have no id. And until cuts were scrambled, they left a file's bytes in the
// journal as they were, where a later torn write could make them pass for a page.
part of journal

// Where the journal may have such bytes. A block can be wiped only when no mount needs it, so this
// decides which side of the checkpoint the wipe is on.
type PlainBytes = nowhere | in_unused_blocks | in_a_replayed_block

// `replayed` has the data blocks that the mount found in the journal.
fn Journal.checkpoint_and_upgrade(edit self, replayed: [LoggedBlock]) {
  if @header.id == no_id { @header.id = new_volume_id() }
  match @plain_bytes(replayed) {
    :nowhere => @checkpoint()
    :in_unused_blocks => @wipe_before_checkpoint()
    :in_a_replayed_block => @wipe_after_checkpoint()
  }
}

fn Journal.plain_bytes(self, replayed: [LoggedBlock]) -> PlainBytes {
  if replayed.any(block => block.seed is none) { return :in_a_replayed_block }
  if @header.is_journal_clean { :nowhere } else { :in_unused_blocks }
}

// The checkpoint's own header can then say that the journal is clean, at no extra cost.
fn Journal.wipe_before_checkpoint(edit self) {
  // After a crash, the header that says which blocks are unused may not be safe yet.
  @flush()
  @wipe_unused_blocks()
  @header.is_journal_clean = true
  @checkpoint()
}

// A block that was replayed is needed until the checkpoint is done. That's too late to say in the
// header that the journal is clean, so it's left for the next mount to say.
fn Journal.wipe_after_checkpoint(edit self) {
  @checkpoint()
  @wipe_unused_blocks()
  @flush()
}

// It writes noise, since a file's bytes may have been chosen to make a descriptor when they're torn
// with zeros.
fn Journal.wipe_unused_blocks(self) {
  layout = @header.layout
  var noise = List.filled(layout.journal_blocks * layout.block_size - @logged.size, u8(0))
  scramble(edit noise, Random.bytes(8).load_le64(0))
  if not noise.is_empty() { Device.write(header_count + @used_blocks(), noise) }
}
