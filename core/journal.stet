// A redo log of whole pages. After a crash, each transaction has happened in full or not at all,
// and those that have are the earliest ones.
//
// A transaction is a descriptor, followed by its pages. When the journal is full, a checkpoint
// writes the newest copy of each page to its home, and the journal starts again from its front.
//
// A transaction's last page may be a data block, which can then be written over where it is.
part upgrade

import ../device { Device }
import ./error { VolumeError }
import ./header { Header, HeaderHome, VolumeId, new_volume_id, no_id }
import ./layout { Layout, header_count, max_transaction_pages }
import ./logged_block { LoggedBlock }
import ./page { Page, are_blocks_of, are_pages_of, is_sealed, stored_checksum }
import ./scramble { Secret, scramble }

// A descriptor has its checksum, these three fields, and then each page's home and checksum.
const count_at = 4
const sequence_at = 8
const flushed_before_at = 16
const entries_at = 24
const entry_size = 12

// After those come the other two fields of a LoggedBlock, or zeros if the transaction has none.
const displaced_at = entries_at + max_transaction_pages * entry_size
const seed_at = displaced_at + 4

// The count has this bit if there's a seed. A package from before there were seeds logged a data
// block as it was. It takes such a count for damage, and so doesn't put scrambled bytes in a file.
const has_seed: u32 = 1 << 31

pub type Journal {
  header: Header,
  secret: Secret,
  // The number of the next transaction. No two transactions that survive have the same one.
  pub readonly sequence: Int,
  // Every transaction with a lower number is known to be safe from a power cut.
  flushed_before: Int,
  // The blocks logged since the last checkpoint, and which of them is each home's newest page.
  logged: List<u8> = [],
  newest: Map<Size, Size> = Map(),
}
  claim @header.layout.has_data_blocks() and @sequence >= 0 and @flushed_before >= 0
  claim every home, at in @newest {
    home < @header.layout.first_data_block()
      and (at + 1) * @header.layout.block_size <= @logged.size
  }

// Replaces whatever was on the device with an empty journal and these first pages.
pub fn Journal.format(layout: Layout, take pages: List<Page>) -> Journal {
  proved require layout.has_data_blocks(), are_pages_of(pages, layout)

  // The old headers go first, so that a half-erased volume can't be mounted.
  zeros = List.filled(layout.block_size, u8(0))
  for block in 0..header_count { Device.write(block, zeros) }
  Device.flush()
  end = max(layout.root_page(), layout.blocks_with_old_headers())
  for block in header_count..end { Device.write(block, zeros) }
  for edit page in pages {
    page.seal()
    Device.write(page.home, page.bytes)
  }

  Device.flush()
  header = Header {
    home: 0,
    layout,
    first_sequence: 1,
    id: new_volume_id(),
    is_journal_clean: true,
  }

  header.save()
  Journal.after(header)
}

fn Journal.after(header: Header) -> Journal {
  proved require header.layout.has_data_blocks()

  sequence = header.first_sequence
  Journal { header, secret: Secret.new(), sequence, flushed_before: sequence }
}

// Replays the journal, so that every page is up to date at its home.
pub fn Journal.recover() -> Journal {
  var journal = Journal.after(Header.load())
  replayed = journal.replay()
  journal.checkpoint_and_upgrade(replayed)
  journal
}

// Takes up every whole transaction, and returns the data blocks that it has written again.
fn Journal.replay(edit self) -> List<LoggedBlock> {
  layout = @header.layout
  var blocks = List.filled(layout.journal_blocks * layout.block_size, u8(0))
  Device.read(header_count, edit blocks)

  var replayed = List<LoggedBlock>()
  while @next_transaction(blocks) is some(found) {
    @remember(found)
    block = found.data_block(layout) else continue
    @overwrite(block.restored())
    replayed.push(block)
  }

  if @has_lost_a_transaction(blocks) { fail VolumeError.damaged("the journal") }

  // Transactions after a torn one may still be whole. Skipping their numbers keeps a later replay
  // from taking them for new ones.
  @sequence += layout.journal_blocks
  replayed
}

pub fn Journal.layout(self) -> Layout { @header.layout }

pub fn Journal.volume_id(self) -> VolumeId { @header.id }

pub fn Journal.find_header(self) -> HeaderHome { @header.find_on_device() }

// Has the next checkpoint write that copy of the header last, since it may be the only whole one.
pub fn Journal.rely_on(edit self, home: HeaderHome) { @header.home = home }

// Logs the pages as one transaction. Until the next flush, a power cut may lose it.
pub fn Journal.append(edit self, take pages: List<Page>) {
  require pages.size <= max_transaction_pages
  proved require pages.size <= max_transaction_pages
  proved require are_pages_of(pages, @layout())
  claim before Device.write(block, bytes) { (old self).layout().is_metadata(block, bytes.size) }
  claim @layout() == (old self).layout()
  claim if succeeds { @sequence == old @sequence + 1 }

  @write_transaction(pages)
}

// Logs the pages and a data block's new bytes as one transaction, and writes over that block. If a
// power cut tears it, the mount writes it again.
pub fn Journal.append_and_overwrite(edit self, take pages: List<Page>, block: Page) {
  proved require pages.size < max_transaction_pages, are_pages_of(pages, @layout())
  proved require block.bytes.size == @layout().block_size
  claim before Device.write(home, bytes) {
    (old self).layout().is_metadata(home, bytes.size) or block.is_written_by(home, bytes)
  }

  claim @layout() == (old self).layout()
  claim if succeeds { @sequence == old @sequence + 1 }

  @write_transaction(pages, LoggedBlock.of(block, @secret.seed_for(@sequence)))
  @overwrite(block)

  // The block may be freed and used again, so no later mount may replay this.
  @checkpoint()
}

// Returns how many pages the next transaction can have, and not need a checkpoint first.
pub fn Journal.pages_that_fit(self) -> Int { @header.layout.journal_blocks - @used_blocks() - 1 }

pub fn Journal.flush(edit self) {
  Device.flush()
  @flushed_before = @sequence
}

type Transaction { descriptor: Page, pages: List<Page> }

fn Transaction.data_block(self, layout: Layout) -> LoggedBlock? {
  page = try @pages.last()
  if page.home < layout.first_data_block() { return none }
  bytes = @descriptor.bytes
  is_plain = (bytes.load_le32(count_at) & has_seed) == 0
  seed: u64? = if is_plain { none } else { bytes.load_le64(seed_at) }
  LoggedBlock { page, displaced: bytes.load_le32(displaced_at), seed }
}

fn Journal.write_transaction(edit self, take pages: List<Page>, block: LoggedBlock? = none) {
  proved require pages.size + Int(block is not none) <= max_transaction_pages
  proved require are_blocks_of(pages, @layout())
  proved require block is not some(last) or last.page.bytes.size == @layout().block_size
  claim before Device.write(home, bytes) { (old self).layout().is_metadata(home, bytes.size) }
  claim @layout() == (old self).layout()
  claim if succeeds { @sequence == old @sequence + 1 }

  if block is some(last) { pages.push(last.page) }
  if pages.size > @pages_that_fit() { @checkpoint() }
  for edit page in pages { page.seal() }
  descriptor = @describe(pages, block)
  start = @logged.size
  @remember(Transaction { descriptor, pages })
  Device.write(descriptor.home, @logged[start..])
}

// The block mustn't change before the whole of its transaction is safe.
fn Journal.overwrite(edit self, block: Page) {
  @flush()
  Device.write(block.home, block.bytes)
}

fn Journal.used_blocks(self) -> Size { @logged.size / @header.layout.block_size }

fn Journal.describe(self, pages: [Page], block: LoggedBlock?) -> Page {
  proved require pages.size <= max_transaction_pages, are_blocks_of(pages, @layout())

  var descriptor = Page.blank(header_count + @used_blocks(), @header.layout.block_size)
  flag = if block?.seed is none { 0 } else { has_seed }
  descriptor.bytes.store_le32(count_at, u32(pages.size) | flag)
  descriptor.put(sequence_at, @sequence)
  descriptor.put(flushed_before_at, @flushed_before)
  for i, page in pages {
    descriptor.put(entries_at + i * entry_size, page.home)
    descriptor.bytes.store_le32(entries_at + i * entry_size + 8, stored_checksum(page.bytes))
  }

  if block is some(last) {
    descriptor.bytes.store_le32(displaced_at, last.displaced)
    if last.seed is some(seed) { descriptor.bytes.store_le64(seed_at, seed) }
  }

  descriptor.seal()
  descriptor
}

fn Journal.remember(edit self, transaction: Transaction) {
  proved require are_blocks_of(transaction.pages, @layout())
  claim @logged.size
    == (old @logged).size
      + transaction.descriptor.bytes.size
      + transaction.pages.size * @layout().block_size

  @logged.extend(transaction.descriptor.bytes)
  for page in transaction.pages {
    if page.home < @layout().first_data_block() { @newest[page.home] = @used_blocks() }
    @logged.extend(page.bytes)
  }

  @sequence = @sequence.checked_add(1) else out_of_numbers()
}

// It would take 2^63 transactions to get here.
pub fn out_of_numbers() -> never { panic("the journal has used every transaction number") }

fn Journal.checkpoint(edit self) {
  claim before Device.write(block, bytes) { (old self).layout().is_metadata(block, bytes.size) }

  // A page mustn't reach its home before the whole of its transaction is safe.
  @flush()
  size = @header.layout.block_size
  for home, at in @newest { Device.write(home, @logged[at * size..(at + 1) * size]) }
  Device.flush()

  @header.first_sequence = @sequence
  @header.save()
  @logged.clear()
  @newest.clear()
}

// Returns the transaction that comes next in the journal's blocks, if it's there and whole.
fn Journal.next_transaction(self, blocks: [u8]) -> Transaction? fails VolumeError {
  layout = @header.layout
  start = @used_blocks()
  descriptor = try @sealed_page(blocks, start, header_count + start)
  if descriptor.get(sequence_at) != @sequence { return none }
  count = Int(descriptor.bytes.load_le32(count_at) & ~has_seed)
  if count > max_transaction_pages { fail :damaged("the journal") }

  var pages = List<Page>()
  for i in 0..count {
    entry = entries_at + i * entry_size
    home = descriptor.get(entry)
    end = if i == count - 1 { layout.blocks } else { layout.first_data_block() }
    if not layout.root_page() <= home < end { fail :damaged("the journal") }
    page = try @sealed_page(blocks, start + 1 + i, home)

    // An older copy of the same page is sealed too, so it has to be the one that was described.
    if stored_checksum(page.bytes) != descriptor.bytes.load_le32(entry + 8) { return none }
    pages.push(page)
  }

  Transaction { descriptor, pages }
}

// A power cut can't take a transaction that had been flushed. So if a descriptor says that the one
// where replay stopped had been, then the device has damaged it.
fn Journal.has_lost_a_transaction(self, blocks: [u8]) -> Bool {
  for at in 0..@header.layout.journal_blocks {
    descriptor = @sealed_page(blocks, at, header_count + at) else continue

    // No descriptor says that later ones were flushed, but an older package's torn data block may.
    flushed_before = descriptor.bytes.load_le64(flushed_before_at)
    if @sequence < flushed_before <= descriptor.bytes.load_le64(sequence_at) { return true }
  }

  false
}

fn Journal.sealed_page(self, blocks: [u8], at: Int, home: Size) -> Page? {
  size = @header.layout.block_size
  bytes = try blocks.slice(at * size, (at + 1) * size)
  if is_sealed(bytes, home) { Page { home, bytes } } else { none }
}
