import ./intent { Progress, Terms }
import ./tree { root }

fn small_store() -> Store { Store.format(uuid.max_value, 4096, 1024) }

fn Store.add_file(edit self, name: Str, contents: [u8]) {
  require @tree.child(root, name) is none

  var draft = Draft.new()
  file = @tree.next_id
  draft.add(:new_file(file))
  draft.add(:link(root, name, file))
  @append(edit draft, file, contents)
  @commit(draft)
}

fn Store.remove_file(edit self, name: Str) {
  require @tree.child(root, name) is not none

  @commit(Draft.new([:unlink(root, name)]))
}

fn Store.file_named(edit self, name: Str) -> List<u8>? {
  :file(contents) = @tree.node(try @tree.child(root, name)).body else return none
  @read(contents)
}

test "a file is saved whole or not at all, in a record or in a snapshot" {
  contents = List.filled_by(1500, i => u8.wrap(i))
  var store = small_store()
  for round in 0..12 {
    for operations in 0..7 {
      var interrupted = copy store
      interrupted.unplug_after(operations, round)
      is_saved = {
        interrupted.add_file("page", contents)
        true
      } catch Unplugged(_) {
        false
      }

      interrupted.mount()
      found = interrupted.file_named("page")
      expect found == contents or (found is none and not is_saved)
      expect interrupted.free_sectors() == if found is none { 8 } else { 5 }
    }

    store.add_file("page", contents)
    store.remove_file("page")
  }
}

test "contents that don't fit are refused" {
  var store = small_store()
  expect store.add_file("big", List.filled(4097, u8(1))) fails :disk_full
  store.add_file("exact", List.filled(4096, u8(1)))
  expect store.free_sectors() == 0 and store.file_named("big") is none
}

test "a full catalog refuses new names, and still lets old ones go" {
  var store = small_store(), count = 0
  loop {
    store.add_file("{count}", "") catch :catalog_full { break }
    count += 1
  }

  store.remove_file("0")
  store.add_file("a", "")
  store.mount()
  expect count > 5 and store.tree.nodes.size == Tree.new().nodes.size + count
}

type Huge = Size where (1 << 55) <= it < (1 << 55) + 1000
type Count = Int where 0 <= it < 40

// Numbers take more bytes as they grow, so this uses ids and sectors that no other test reaches.
test "a snapshot is no larger than its weight" (first: Huge, name: Text, files: Count) {
  var store = small_store(), edits = List<Edit>()
  store.data_sectors = first
  store.space = FreeSpace.new(first, first + 1000)
  for index in 0..files {
    id = first + 4 * index
    extents = (try store.space.find(id, 1)) + (try store.space.find(id + 2, 1))
    edits.extend([:new_file(id), :append(id, Contents { size: first, extents })])
    edits.extend([:new_folder(id + 1), :link(id + 1, name, id), :new_symlink(id + 2, name)])
  }

  store.apply(Record { edits })
  expect bytes.encode(store.snapshot()).size <= store.tree.weight
}

fn intent_for(name: Str, phase: Phase) -> Intent {
  id = uuid.max_value
  Intent { terms: Terms { id, source: id, target: id, from: [name], to: [name, name] }, phase }
}

test "an intent record is no larger than its weight" (name: Text, phase: Phase, large: Huge) {
  var store = small_store(), intent = intent_for(name, phase)
  intent.progress = Progress { first_node: large, copied: large }
  for index in 0..name.size {
    intent.linked_outside.add(large + index)
    intent.inward_links.add(large + index, name)
  }

  size_before = bytes.encode(store.snapshot()).size
  store.intents[intent.terms.id] = intent
  expect bytes.encode(store.snapshot()).size - size_before <= intent.weight()
}

test "an intent record is saved in the same write as its edits" {
  intent = intent_for("scans", :copying)
  var store = small_store()
  for round in 0..12 {
    draft = Draft.new([:new_folder(10 + round), :link(root, "scans", 10 + round)])
    for operations in 0..5 {
      var interrupted = copy store
      interrupted.unplug_after(operations, round)
      interrupted.record(intent, draft) catch Unplugged(_) {}
      interrupted.mount()
      has_folder = interrupted.tree.child(root, "scans") is not none
      expect interrupted.intents.values() == if has_folder { [intent].list() } else { [] }
    }

    store.record(intent, draft)
    store.mount()
    expect store.phase_of(intent.terms.id) == :copying
    store.forget(intent.terms.id, Draft.new([:unlink(root, "scans")]))
  }
}
