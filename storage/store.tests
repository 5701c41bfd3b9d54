import codec
import ../moving/alone
import ../moving/links
import ../moving/mover
import ./intent { InwardLinks, Pair, Progress, Terms, Way }
import ./route { resolve }
import ./tree { root }

fn small_store() -> Store { Store.format(uuid.max_value, 4096, 1024) }

// Makes or rewrites a file in the root, as `Volume.write_file` does.
fn Store.write_file(edit self, name: Str, contents: [u8]) {
  file = @tree.child(root, name) else @tree.next_id
  edits: List<Edit> = if file == @tree.next_id {
    [:new_file(file), :link(root, name, file)]
  } else {
    [:truncate(file)]
  }

  @append_and_commit_if_room(Draft.new(edits), file, contents)
}

fn Store.remove_file(edit self, name: Str) {
  require @tree.child(root, name) is not none

  @commit(Draft.new([:unlink(root, name)]))
}

fn Store.file_named(edit self, name: Str) -> List<u8>? {
  :file(contents) = @tree.node(try @tree.child(root, name)).body else return none
  @read(contents)
}

test "a file is saved whole or not at all, in a record or in a snapshot" {
  contents = List.filled_by(1500, i => u8.wrap(i))
  var store = small_store()
  for round in 0..12 {
    for operations in 0..7 {
      var interrupted = copy store
      interrupted.unplug_after(operations, round)
      is_saved = {
        interrupted.write_file("page", contents)
        true
      } catch Unplugged(_) {
        false
      }

      interrupted.mount()
      found = interrupted.file_named("page")
      expect found == contents or (found is none and not is_saved)
      expect interrupted.free_sectors() == if found is none { 8 } else { 5 }
    }

    store.write_file("page", contents)
    store.remove_file("page")
  }
}

test "contents that don't fit are refused" {
  var store = small_store()
  expect store.write_file("big", List.filled(4097, u8(1))) fails :disk_full
  store.write_file("exact", List.filled(4096, u8(1)))
  expect store.free_sectors() == 0 and store.file_named("big") is none
}

test "a full catalog refuses new names, and still lets old ones go" {
  var store = small_store(), count = 0
  loop {
    store.write_file("{count}", "") catch :catalog_full { break }
    count += 1
  }

  store.remove_file("0")
  store.write_file("a", "")
  store.mount()
  expect count > 5 and store.tree.nodes.size == Tree.new().nodes.size + count
}

type Huge = Size where (1 << 55) <= it < (1 << 55) + 1000
type Count = Int where 0 <= it < 40

// Numbers take more bytes as they grow, so this uses ids and sectors that no other test reaches.
test "a snapshot is no larger than its weight" (first: Huge, name: Text, files: Count) {
  var store = small_store(), edits = List<Edit>()
  store.data_sectors = first
  store.space = FreeSpace.new(first, first + 1000)
  for index in 0..files {
    id = first + 4 * index
    extents = (try store.space.find(id, 1)) + (try store.space.find(id + 2, 1))
    edits.extend([:new_file(id), :append(id, Contents { size: first, extents })])
    edits.extend([:new_folder(id + 1), :link(id + 1, name, id), :new_symlink(id + 2, name)])
  }

  store.apply(Record { edits })
  expect bytes.encode(store.snapshot()).size <= store.tree.weight
}

fn intent_for(name: Str, phase: Phase) -> Intent {
  id = uuid.max_value
  folder = Pair { from: [name], to: [name, name] }
  Intent { terms: Terms { id, source: id, target: id, folders: [folder] }, phase }
}

test "an intent record is no larger than its weight" (name: Text, phase: Phase, large: Huge) {
  var store = small_store(), intent = intent_for(name, phase)
  intent.progress = Progress { first_node: large, copied: large }
  intent.refusal = :swept
  for index in 0..name.size {
    intent.linked_outside.add(large + index)
    intent.inward_links.add(large + index, Way { folder: large * (index % 2), rest: name })
  }

  size_before = bytes.encode(store.snapshot()).size
  store.intents[intent.terms.id] = intent
  expect bytes.encode(store.snapshot()).size - size_before <= intent.weight()
}

type JobNames = List<Text> where 1 <= it.size <= 30

test "a job's record and its receipt are no larger than their weights" (
  names: JobNames,
  phase: Phase,
  large: Huge,
) {
  var store = small_store(), intent = intent_for("", phase)
  long_name = "n".repeat(each(0, 24, 255, 256, 65_536))
  intent.terms.folders = names.map(name => Pair { from: [name], to: names + [long_name] })
  intent.terms.is_job = true
  intent.progress = Progress { first_node: large, copied: large }
  intent.refusal = :not_a_folder(path_of(intent.terms.folders[0].to))

  size_before = bytes.encode(store.snapshot()).size
  store.apply(Record { edits: [], move: :put(intent) })
  expect bytes.encode(store.snapshot()).size - size_before <= intent.weight()

  store.apply(Record { edits: [], move: :forget(intent.terms.id) })
  expect bytes.encode(store.snapshot()).size - size_before <= store.room.receipts
  expect store.room.incoming + store.room.outgoing == 0
  expect store.room.receipts <= intent.receipt_weight()
}

test "an intent record is saved in the same write as its edits" {
  intent = intent_for("scans", :copying)
  var store = small_store()
  for round in 0..12 {
    draft = Draft.new([:new_folder(10 + round), :link(root, "scans", 10 + round)])
    for operations in 0..5 {
      var interrupted = copy store
      interrupted.unplug_after(operations, round)
      interrupted.record(intent, draft) catch Unplugged(_) {}
      interrupted.mount()
      has_folder = interrupted.tree.child(root, "scans") is not none
      expect interrupted.intents.values() == if has_folder { [intent].list() } else { [] }
    }

    store.record(intent, draft)
    store.mount()
    expect store.phase_of(intent.terms.id) == :copying
    store.forget(intent.terms.id, Draft.new([:unlink(root, "scans")]))
  }
}

// Mounts a disk of this many sectors. Each line has a sector's number and its first bytes in hex,
// and all the rest are zeros. It's a Text so that the test runner doesn't damage it, since a disk
// keeps what was flushed and no caller can supply an image.
pub fn from_image(sectors: Size, image: Text) -> Store {
  var store = small_store()
  store.disk = Disk.new(sectors)
  for line in image.lines() {
    (sector, hex) = line.cut(' ')
    contents = codec.from_hex(hex else panic("it has a space")) else panic("it's hex")
    store.disk.write(sector.to_int() else panic("it's a number"), contents)
  }

  store.disk.flush()
  store.mount()
  store
}

// Two disks of 13 sectors, as release 3 left them. /a holds a page and a link to "/a/page", and is
// moving to /b. The offer is in a snapshot, and the first batch is in a record.
const release_3_desk: [u8] = embed "../tests/old_disks/release-3-desk.hex"
const release_3_usb: [u8] = embed "../tests/old_disks/release-3-usb.hex"

test "a move that release 3 began can be finished" {
  var source = from_image(13, release_3_desk.utf8_lossy())
  var target = from_image(13, release_3_usb.utf8_lossy())
  terms = source.intents.values()[0].terms
  expect target.intents[terms.id].progress.copied == 2
  expect mover.settle(edit source, edit target, terms, 2) == :moved

  source.mount()
  target.mount()
  :file(page) = target.tree.node(resolve(target.tree, "/b/see").node()).body else panic("a file")
  expect target.read(page) == "signed".bytes
  expect source.tree.child(root, "a") is none and source.free_sectors() == 2
}

test "a copy that release 3 began can be swept" {
  var source = from_image(13, release_3_desk.utf8_lossy())
  var target = from_image(13, release_3_usb.utf8_lossy())
  terms = source.intents.values()[0].terms
  alone.sweep(edit target, terms)
  target.mount()
  expect target.free_sectors() == 2
  expect mover.settle(edit source, edit target, terms, 2) == :retreated(:swept)
}

// How earlier releases saved an offer, and the links that it has to rewrite.
pub type OldOffer =
  | listless_record    // Releases 1 and 2 saved no list, in a record
  | listless_snapshot  // or in a snapshot.
  | with_list          // Releases 3 to 5 saved one for their own offers,
  | with_list_lost     // and an empty one for an offer that had none.

data Listless { terms: Terms, phase: Phase, progress: Progress, linked_outside: Set<NodeId> }
data OldList { ways: Map<NodeId, Text>, weight: Size }
data WithList { terms: Terms, phase: Phase, linked_outside: Set<NodeId>, inward_links: OldList }

data ListlessChange { id: MoveId, intent: Listless }
data ListlessRecord { edits: List<Edit>, move: ListlessChange }
data ListlessSnapshot { id: Uuid, data_sectors: Size, tree: Tree, intents: Map<MoveId, Listless> }
data ListingSnapshot { id: Uuid, data_sectors: Size, tree: Tree, intents: Map<MoveId, WithList> }

ListlessRecord is Bytes { is_saved = true }
ListlessSnapshot is Bytes { is_saved = true }
ListingSnapshot is Bytes { is_saved = true }

// Rewrites the journal of a volume that has just made its only offer, and mounts it.
pub fn save_offer_as(edit store: Store, kind: OldOffer) {
  Intent { terms, phase, progress, linked_outside, .. } = store.intents.values()[0]
  (id, data_sectors, tree) = (store.id, store.data_sectors, store.tree)
  listless = Listless { terms, phase, progress, linked_outside }
  snapshot = match kind {
    :listless_record => bytes.encode(ListlessSnapshot { id, data_sectors, tree, intents: Map() })
    :listless_snapshot => {
      intents = Map.of_pairs([(terms.id, listless)])
      bytes.encode(ListlessSnapshot { id, data_sectors, tree, intents })
    }
    :with_list | :with_list_lost => {
      folder = resolve(tree, path_of(terms.folders[0].from))
      found = if kind == :with_list { links.coming_in(tree, [folder]) } else { InwardLinks {} }
      inward_links = OldList { ways: found.rests, weight: found.weight }
      intents = Map.of_pairs([(terms.id, WithList { terms, phase, linked_outside, inward_links })])
      bytes.encode(ListingSnapshot { id, data_sectors, tree, intents })
    }
  }

  store.journal.restart(edit store.disk, snapshot)
  if kind == :listless_record {
    record = ListlessRecord { edits: [], move: ListlessChange { id: terms.id, intent: listless } }
    store.journal.append(edit store.disk, bytes.encode(record))
  }

  store.mount()
}

type Sectors = Int where 0 <= it <= 6
type FileName = Int where 0 <= it < 8
type RoomLeft = Int where -10 <= it <= 130

// The twin has room to spare, so it shows what each write really takes.
// The room can be below zero, as it can once a job is handed over.
test "a write is refused exactly if it would grow the catalog past its capacity" (
  writes: List<(FileName, Sectors, RoomLeft)>,
) {
  var twin = Store.format(uuid.max_value, 64 * sector_size, 8000)
  for (name, sectors, room) in writes {
    contents = List.filled(sectors * sector_size, u8(1))
    var store = copy twin
    weight_before = twin.tree.weight
    twin.write_file("{name}", contents)
    growth = twin.tree.weight - weight_before

    store.tree.weight = store.journal.snapshot_limit() / 2 - room
    if growth <= max(room, 0) {
      expect store.write_file("{name}", contents) succeeds
    } else {
      expect store.write_file("{name}", contents) fails :catalog_full
    }
  }
}
