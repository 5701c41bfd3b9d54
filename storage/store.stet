// Keeps a tree and its moves' intent records on a disk. Each change is saved whole or not at all.
//
// The catalog, which is all but the files' contents, is held in memory and saved in the journal.
// Contents only go to free sectors, so nothing refers to them until the change is saved.

import bytes { Bytes }
import uuid { Uuid }
import ../old_disks { RecordV1 }
import ./disk { Disk, Traffic, Unplugged, sector_size, sectors_for }
import ./intent { Ending, Intent, MoveId, Phase, Progress, Receipt, Terms }
import ./journal { Journal }
import ./paths { FolderPath, PathSet, check_separate, overlap }
import ./refusal { Refusal }
import ./room { CatalogCapacity, Room, snapshot_limit_for }
import ./route { Route, path_of }
import ./space { Extent, FreeSpace }
import ./tree { Branches, Contents, Edit, NodeId, Tree }

data Snapshot {
  id: Uuid,
  data_sectors: Size,
  tree: Tree,
  intents: Map<MoveId, Intent>,
  receipts: List<Receipt> = [],
}

Snapshot is Bytes { is_saved = true }

// What a write does to the records of moves.
pub type MoveChange =
  | nothing
  | put(Intent)
  | advance(MoveId, Phase, Progress)  // This leaves out the terms, which can be long.
  | forget(MoveId)                    // A job leaves its receipt in the same write.
  | clear_receipt(MoveId)

pub data Record { edits: List<Edit>, move: MoveChange = :nothing }

Record is Bytes {
  is_saved = true
  version = 2

  fn upgrade(take old: RecordV1) -> Record { old.upgraded() }
}

// A change that's being put together. Dropping it leaves the store as it was.
pub type Draft {
  pub readonly edits: List<Edit> = [],
  next_sector: Size = 0,  // This draft has filled the free sectors before this one.
}

pub fn Draft.new(take edits: List<Edit> = []) -> Draft { Draft { edits } }

pub fn Draft.add(edit self, take change: Edit) { @edits.push(change) }

pub type Store {
  disk: Disk,
  journal: Journal,
  data_sectors: Size,
  space: FreeSpace,
  pub readonly id: Uuid,
  pub readonly tree: Tree,
  pub readonly intents: Map<MoveId, Intent> = Map(),
  pub readonly receipts: List<Receipt> = [],  // These are in the order that their jobs ended.
  // These two follow from the records and the receipts, and are never saved.
  room: Room,
  held: PathSet = PathSet.new(),
}

pub fn Store.format(id: Uuid, capacity: Size, catalog_capacity: CatalogCapacity) -> Store {
  snapshot_limit = snapshot_limit_for(catalog_capacity)
  data_sectors = sectors_for(capacity)
  tree = Tree.new()
  var disk = Disk.new(journal.sectors_needed(snapshot_limit) + data_sectors)
  snapshot = Snapshot { id, data_sectors, tree, intents: Map() }
  journal.format(edit disk, snapshot_limit, bytes.encode(snapshot))
  opened = journal.open(edit disk).journal
  Store {
    disk,
    journal: opened,
    data_sectors,
    space: empty_space(opened, data_sectors),
    id,
    tree,
    room: Room.new(opened.snapshot_limit()),
  }
}

// Plugs the disk in, and replaces all that's in memory with what the disk holds.
pub fn Store.mount(edit self) {
  if @disk.is_plugged_in { @disk.unplug(0) }
  @disk.plug_in()
  opened = journal.open(edit @disk)
  snapshot = bytes.try_decode<Snapshot>(opened.snapshot) else panic("its checksum matched")

  @journal = opened.journal
  @id = snapshot.id
  @data_sectors = snapshot.data_sectors
  @tree = snapshot.tree
  @intents = snapshot.intents
  @receipts = snapshot.receipts
  @room = Room.new(@journal.snapshot_limit())
  @held = PathSet.new()
  for _, intent in @intents { track(intent, edit @room, edit @held) }
  for receipt in @receipts { @room.add_receipt(receipt) }
  @space = empty_space(@journal, @data_sectors)
  @tree.occupy_all(edit @space)
  for saved in opened.records {
    @apply(bytes.try_decode<Record>(saved) else panic("its checksum matched"))
  }

  old_disks.mark_unlisted(edit @intents, opened)
}

pub fn Store.unplug(edit self, seed: Int) { @disk.unplug(seed) }

pub fn Store.unplug_after(edit self, operations: Size, seed: Int) {
  @disk.unplug_after(operations, seed)
}

pub spec fn Store.is_mounted(self) -> Bool { @disk.is_plugged_in }

// What's in memory can be ahead of a disk that was unplugged, so call this before relying on it.
pub fn Store.check_mounted(self) {
  if not @disk.is_plugged_in { fail Unplugged {} }
}

pub fn Store.check_not_held(self, names: [Text]) {
  if @held.overlaps(names) { fail Refusal.held(path_of(names)) }
}

// A move can hold these paths if they overlap neither each other nor those that are held already.
pub fn Store.check_can_hold(self, paths: [FolderPath]) {
  check_separate(paths)
  first = paths.find_where(path => @held.overlaps(path)) else return
  if not paths[first + 1..].any(path => @held.overlaps(path)) {
    fail Refusal.held(path_of(paths[first]))
  }

  // Of several, the refusal names the one that's held by the first move in `pending_moves`. Only
  // the records have that order.
  wanted = PathSet.of(paths)
  for _, intent in @intents {
    intent.each_held(held => {
      if not wanted.overlaps(held) { return }
      named = paths.filter(path => overlap(path, held)).min() else panic("one overlaps it")
      fail Refusal.held(path_of(named))
    })
  }

  panic("each held path is in a record")
}

pub fn Store.check_file_not_held(self, file: Route) {
  @check_not_held(file.names)
  if @intents.any((_, intent) => intent.linked_outside.has(file.node())) {
    fail Refusal.held(path_of(file.names))
  }
}

pub fn Store.traffic(self) -> Traffic { @disk.traffic }

pub fn Store.free_sectors(self) -> Size { @space.sectors }

pub fn Store.phase_of(self, id: MoveId) -> Phase? { @intents.get(id)?.phase }

pub spec fn Store.is_split_by(self, id: MoveId, file: NodeId) -> Bool {
  @intents.get(id) is some(pending) and pending.linked_outside.has(file)
}

// Whether this is the source of a job with these terms, and shows it as unfinished.
pub spec fn Store.has_unfinished(self, terms: Terms) -> Bool {
  terms.is_job
    and @intents.get(terms.id) is some(pending)
    and pending.terms == terms
    and pending.phase is :offered | :withdrawn | :handed_over
}

// Whether a job's record has given way to one receipt, which comes after all the earlier ones.
pub spec fn Store.has_ended(self, was: Store, terms: Terms, ending: Ending) -> Bool {
  not @intents.has(terms.id)
    and @receipts == was.receipts + [Receipt { id: terms.id, folders: terms.folders, ending }]
}

// Whether this is the same volume, with the same records of every move but one.
pub spec fn Store.changed_only(self, was: Store, id: MoveId) -> Bool {
  @id == was.id and every other: MoveId {
    other == id or identical(@intents.get(other), was.intents.get(other))
  }
}

// Whether each record is kept under its own id. That comes from the disk, so it's only tested.
pub spec fn Store.files_records_by_id(self) -> Bool {
  every id, pending in @intents { pending.terms.id == id }
}

// Whether each record is as it was, or was `copying` and is now `swept`, with the same terms.
pub spec fn Store.has_only_swept(self, was: Store) -> Bool {
  every id: MoveId {
    identical(@intents.get(id), was.intents.get(id))
      or (was.phase_of(id) == :copying
        and @phase_of(id) == :swept
        and @intents.get(id)?.terms == was.intents.get(id)?.terms)
  }
}

pub fn Store.read(edit self, contents: Contents) -> List<u8> {
  var buffer = List<u8>()
  buffer.reserve(contents.size)
  for extent in contents.extents {
    size = min(extent.sectors() * sector_size, contents.size - buffer.size)
    @disk.read_into(extent.start, size, edit buffer)
  }

  buffer
}

pub fn Store.read_run(edit self, sector: Size, size: Size) -> List<u8> {
  claim identical(self, Store { ..old self, disk: @disk })
  claim if succeeds { result.size == size }
  claim @traffic().bytes_read - (old self).traffic().bytes_read == if succeeds { size } else { 0 }

  @disk.read(sector, size)
}

// Writes bytes to free sectors, and has the draft append them to a file. The file's size so far has
// to be a whole number of sectors. The catalog isn't asked until the draft is saved, so this is for
// a draft that's still growing, such as a batch. If that's refused, the writing was wasted.
pub fn Store.append_without_room_check(edit self, edit draft: Draft, file: NodeId, contents: [u8]) {
  claim identical(self, Store { ..old self, disk: @disk })
  claim if succeeds {
    draft.edits.size == old draft.edits.size + 1
      and draft.edits.starts_with(old draft.edits)
      and draft.edits[draft.edits.size - 1] is :append(id, more)
      and id == file
      and more.size == contents.size
  }

  extents = @place(edit draft, file, contents.size)
  @fill(extents, contents)
}

// Appends bytes to a file and commits the draft. It asks the catalog for room first, so it writes
// nothing if it's refused.
pub fn Store.append_and_commit_if_room(edit self, take draft: Draft, file: NodeId, contents: [u8]) {
  extents = @place(edit draft, file, contents.size)
  if not @has_room_for(draft.edits, :nothing) { fail Refusal.catalog_full }
  @fill(extents, contents)
  @commit(draft)
}

// Chooses free sectors for some bytes, and has the draft append them to a file.
fn Store.place(self, edit draft: Draft, file: NodeId, size: Size) -> List<Extent> {
  extents = @space.find(draft.next_sector, sectors_for(size)) else fail Refusal.disk_full
  if extents.last() is some(last) { draft.next_sector = last.end }
  draft.add(:append(file, Contents { size, extents }))
  extents
}

fn Store.fill(edit self, extents: [Extent], contents: [u8]) {
  claim if fails { not @is_mounted() }

  var offset = 0
  for extent in extents {
    piece = contents[offset..].first_items(extent.sectors() * sector_size)
    @disk.write(extent.start, piece)
    offset += piece.size
  }
}

pub fn Store.commit(edit self, take draft: Draft) {
  claim identical(@intents, old @intents) and identical(@receipts, old @receipts)
  claim keeps_what_it_avoids(old draft.edits, old @tree, @tree)

  @save(Record { edits: draft.edits })
}

// Whether the hidden nodes that none of the edits names are as they were.
pub spec fn keeps_what_it_avoids(edits: [Edit], was: Tree, now: Tree) -> Bool {
  every hidden: Set<NodeId> {
    if was.hides(hidden) and edits.all(change => change.avoids(hidden)) {
      now.has_kept(was, hidden)
    }
  }
}

// Whether edits that only cut off some hidden branches have changed nothing else.
pub spec fn drops_only_what_it_cuts(edits: [Edit], was: Tree, now: Tree) -> Bool {
  every branches: Branches {
    if was.encloses(branches) and edits.all(change => change.cuts(branches)) {
      now.has_kept_all_but(was, branches)
    }
  }
}

// Saves a move's intent record, in the same write as the draft.
pub fn Store.record(edit self, take intent: Intent, take draft: Draft = Draft.new()) {
  claim @changed_only(old self, intent.terms.id) and identical(@receipts, old @receipts)
  claim if fails Refusal(_) {
    identical(self, old self)
  } else {
    identical(@intents.get(intent.terms.id), some(intent))
      and drops_only_what_it_cuts(old draft.edits, old @tree, @tree)
  }

  @save(Record { edits: draft.edits, move: :put(intent) })
}

// Saves how far a copy has come, in the same write as the draft.
pub fn Store.advance(edit self, id: MoveId, phase: Phase, progress: Progress, take draft: Draft) {
  // The record's weight and the paths that it holds stay the same.
  require @phase_of(id) == :copying and phase is :copying | :complete
  claim @changed_only(old self, id) and identical(@receipts, old @receipts)
  claim if fails Refusal(_) {
    identical(self, old self)
  } else {
    identical(@intents.get(id), some(Intent { ..(old @intents)[id], phase, progress }))
  }

  @save(Record { edits: draft.edits, move: :advance(id, phase, progress) })
}

// Removes a move's intent record, and keeps any receipt, in the same write as the draft.
pub fn Store.forget(edit self, id: MoveId, take draft: Draft = Draft.new()) {
  claim @changed_only(old self, id)
  claim if fails Refusal(_) {
    identical(self, old self)
  } else {
    not @intents.has(id) and @has_receipts_after(:forget(id), old self)
  }

  @save(Record { edits: draft.edits, move: :forget(id) })
}

pub fn Store.clear_receipt(edit self, id: MoveId) {
  claim identical(@intents, old @intents) and keeps_what_it_avoids([], old @tree, @tree)
  claim if fails Refusal(_) { identical(self, old self) } else { @has_cleared(id, old self) }

  if not @receipts.any(receipt => receipt.id == id) { fail Refusal.no_receipt }
  @save(Record { edits: [], move: :clear_receipt(id) })
}

fn Store.save(edit self, record: Record) {
  claim if fails Unplugged(_) { not @is_mounted() }
  claim @id == old @id
  claim if fails Refusal(_) {
    identical(self, old self)
  } else {
    @has_intents_after(record, old self)
      and @has_receipts_after(record.move, old self)
      and keeps_what_it_avoids(record.edits, old @tree, @tree)
      and drops_only_what_it_cuts(record.edits, old @tree, @tree)
  }

  // A change that succeeds has made its deciding write, and no write comes after that one.
  claim if succeeds { journal.write_deciding_sector returned _ }
  claim before Disk.write { journal.write_deciding_sector never returned _ }

  if not @has_room_for(record.edits, record.move) { fail Refusal.catalog_full }

  @apply(record)
  encoded = bytes.encode(record)
  if @journal.has_room_for(encoded) {
    @journal.append(edit @disk, encoded)
  } else {
    snapshot = bytes.encode(@snapshot())
    @journal.restart(edit @disk, snapshot)
  }
}

spec fn Store.has_intents_after(self, record: Record, was: Store) -> Bool {
  match record.move {
    :nothing | :clear_receipt(_) => identical(@intents, was.intents)
    :put(intent) =>
      @changed_only(was, intent.terms.id) and identical(@intents.get(intent.terms.id), some(intent))
    :advance(id, phase, progress) => @changed_only(was, id)
      and was.intents.get(id) is some(earlier)
      and identical(@intents.get(id), some(Intent { ..earlier, phase, progress }))
    :forget(id) => @changed_only(was, id) and not @intents.has(id)
  }
}

spec fn Store.has_receipts_after(self, move: MoveChange, was: Store) -> Bool {
  match move {
    :forget(id) => if was.intents.get(id)?.receipt() is some(receipt) {
      @receipts == was.receipts + [receipt]
    } else {
      identical(@receipts, was.receipts)
    }
    :clear_receipt(id) => @has_cleared(id, was)
    :nothing | :put(_) | :advance(_, _, _) => identical(@receipts, was.receipts)
  }
}

// Whether a receipt with this id is gone, and the others are as they were, in the same order.
pub spec fn Store.has_cleared(self, id: MoveId, was: Store) -> Bool {
  index = was.receipts.find_where(receipt => receipt.id == id) else return false
  @receipts == was.receipts[..index] + was.receipts[index + 1..]
}

fn Store.apply(edit self, record: Record) {
  claim keeps_what_it_avoids(record.edits, old @tree, @tree)
  claim drops_only_what_it_cuts(record.edits, old @tree, @tree)
  claim @has_intents_after(record, old self) and @has_receipts_after(record.move, old self)

  for change in record.edits { @tree.apply(change, edit @space) }

  match record.move {
    :nothing => {}
    :put(intent) => {
      if @intents.get(intent.terms.id) is some(earlier) { untrack(earlier, edit @room, edit @held) }
      track(intent, edit @room, edit @held)
      @intents[intent.terms.id] = intent
    }
    :advance(id, phase, progress) => {
      edit intent = @intents.get(id) else panic("a copy starts with its record")
      intent.phase = phase
      intent.progress = progress
    }
    :forget(id) => if @intents.swap_remove(id) is some(ended) {
      untrack(ended, edit @room, edit @held)
      if ended.receipt() is some(receipt) {
        @room.add_receipt(receipt)
        @receipts.push(receipt)
      }
    }
    :clear_receipt(id) => {
      index = @receipts.find_where(receipt => receipt.id == id) else panic("it was just found")
      @room.remove_receipt(@receipts.remove(index))
    }
  }
}

// Counts a record's weight, and holds its paths.
fn track(intent: Intent, edit room: Room, edit held: PathSet) {
  room.add_intent(intent)
  intent.each_held(path => held.add(path))
}

fn untrack(intent: Intent, edit room: Room, edit held: PathSet) {
  room.remove_intent(intent)
  intent.each_held(path => held.remove(path))
}

fn Store.has_room_for(self, edits: [Edit], move: MoveChange) -> Bool {
  growth = @tree.growth(edits) + @intents_growth(move)
  if move is :put(offer) and offer.phase == :offered {
    @room.fits_offer(@tree, growth, offer)
  } else {
    @room.fits(@tree, growth)
  }
}

fn Store.intents_growth(self, move: MoveChange) -> Int {
  match move {
    :put(intent) => intent.weight() - (@intents.get(intent.terms.id)?.weight() else 0)
    :forget(id) => -(@intents.get(id)?.weight() else 0)
    :nothing | :advance(_, _, _) | :clear_receipt(_) => 0
  }
}

fn Store.snapshot(self) -> Snapshot {
  Snapshot {
    id: @id,
    data_sectors: @data_sectors,
    tree: @tree,
    intents: @intents,
    receipts: @receipts,
  }
}

fn empty_space(opened: Journal, data_sectors: Size) -> FreeSpace {
  FreeSpace.new(opened.end(), opened.end() + data_sectors)
}
