// Audits the inside of two volumes after each of many random calls, a few of which are cut short.
// There are so few names that moves, hard links and removals keep running into each other.

import random { Rng }
import ./storage/tree { hidden_root, root }
import ./tests/office { Seen, SeenFile, look_at }

const capacity = 8192

// Returns each node that a folder leads to, with how many names it has there.
fn names_under(tree: Tree, top: NodeId) -> Map<NodeId, Int> {
  var counts = Map<NodeId, Int>(), pending: List<NodeId> = [top]
  while pending.pop() is some(id) {
    :folder(entries) = tree.node(id).body else continue
    for _, child in entries {
      counts.increment(child)
      pending.push(child)
    }
  }

  counts
}

// Expects that every node can be reached, and that only held files are both visible and hidden.
fn Volume.audit_nodes(self) {
  visible = names_under(@store.tree, root)
  hidden = names_under(@store.tree, hidden_root)
  for id, node in @store.tree.nodes {
    expect id < @store.tree.next_id
    expect node.links == (visible.get(id) else 0) + (hidden.get(id) else 0)
    expect (node.links == 0) == (id == root or id == hidden_root)
    if visible.has(id) and hidden.has(id) {
      expect @store.intents.any((_, pending) => pending.linked_outside.has(id))
    }
  }

  expect @store.intents.all((id, pending) => pending.terms.id == id)

  hidden_paths = @list("hidden:").map(entry => "hidden:{entry.name}")
  expect hidden_paths == @pending_moves().filter_map(move => move.hidden_path).sorted()
}

// Expects that no sector is used twice, and that no sector or byte of the catalog has leaked.
fn Volume.audit_space(self) {
  var sectors = Set<Int>(), weight = 64
  for _, node in @store.tree.nodes {
    weight += 64 + match node.body {
      :folder(entries) => entries.keys().sum(name => 20 + name.size)
      :file(contents) => 20 * contents.extents.size
      :symlink(target) => target.size
    }

    :file(contents) = node.body else continue
    expect contents.extents.sum(extent => extent.sectors()) == contents.size.ceil_div(512)
    for extent in contents.extents {
      for sector in extent.start..extent.end {
        expect not sectors.has(sector)
        sectors.add(sector)
      }
    }
  }

  expect @free_bytes() == capacity - 512 * sectors.size and @store.tree.weight == weight
}

// Expects that a volume which stayed mounted has nothing in memory that its disk lacks.
fn Volume.audit_disk(self) {
  var remounted = copy self
  remounted.mount()
  expect remounted.store.tree == @store.tree and remounted.store.intents == @store.intents
  expect remounted.store.receipts == @store.receipts
}

type Papers = Map<Text, Seen>

// Leaves out how many names a file has, since a split file has others outside the folder.
fn papers_at(edit volume: Volume, top: Str) -> Papers? {
  var papers = try look_at(edit volume, top)
  for _, edit seen in papers {
    if edit seen is :file(file) { file.links = 0 }
  }

  papers
}

// `offered` has each move's folder as it was when the move began.
data Day { rng: Rng, volumes: List<Volume>, offered: Map<MoveId, Papers?> = Map() }

// This is what the laws in proved.stet take as given.
fn Day.expect_each_holds_what_its_records_say(edit self) {
  for edit volume in @volumes {
    for move in volume.pending_moves() {
      if move.phase is :offered | :handed_over | :complete {
        expect papers_at(edit volume, move.hidden_path else move.from) == @offered[move.id]
      }

      if move.phase is :copying | :complete { expect volume.slot(move.to).node is none }
    }
  }
}

const paths: List<Text> = ["/a", "/b", "/c", "/a/a", "/a/b", "/a/c", "/b/a", "/b/b", "/a/a/a"]

fn Day.any_path(edit self) -> Text { paths[@rng.below(paths.size)] }

fn Day.use_alone(edit self, index: Size) {
  path = @any_path()
  size = @rng.below(1500)
  edit volume = @volumes[index]
  match @rng.below(12) {
    0..=2 => volume.make_folder(path)
    3..=5 => volume.write_file(path, @rng.bytes(size))
    6..=8 => for existing in paths {
      volume.hard_link(existing, path) catch Refusal(_) {}
    }
    9 => volume.symlink("b", path)
    10 => volume.remove_all(path)
    else => for move in volume.pending_moves() { volume.cancel_move(move.id) }
  }
}

fn Day.start_move(edit self, index: Size) {
  from = paths[@rng.below(4)]
  to = @any_path()
  batch = 1 + @rng.below(4)
  _ = @volumes[index].slot_to_vacate(from)
  papers = papers_at(edit @volumes[index], from)
  @volumes.edit_two(index, 1 - index, (edit source, edit target) => {
    move_folder(edit source, from, edit target, to, batch, :split) catch Unplugged(_) {
      source.mount()
      for move in source.pending_moves() { _ = @offered.get_or_insert(move.id, papers) }
      return
    }

    target.mount()  // It may still be set to unplug, and the check has to read it.
    expect source.slot(from).node is none and papers_at(edit target, to) == papers
  })
}

fn Day.act(edit self) {
  index = @rng.below(2)
  pulled = @rng.below(2)
  operations = @rng.below(24)
  @volumes[pulled].unplug_after(operations, @rng.below(1000))
  {
    match @rng.below(16) {
      0 => @volumes.edit_two(0, 1, (edit one, edit other) => { _ = recover(edit one, edit other) })
      1..=4 => @start_move(index)
      else => @use_alone(index)
    }
  } catch _ {}  // It may be unplugged or refused, and the rules still have to hold.

  @volumes[pulled].mount()
}

test "each volume holds what its records say, and leaks no space" (seed: Int) {
  set_time_limit(120s)

  volumes = List.filled_by(2, _ => Volume.format(capacity, 2500))
  var day = Day { rng: random.new(seed), volumes }
  for _ in 0..100 {
    day.act()
    day.expect_each_holds_what_its_records_say()
    for volume in day.volumes {
      volume.audit_nodes()
      volume.audit_space()
      volume.audit_disk()
    }
  }
}
