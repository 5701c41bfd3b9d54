// Audits the inside of two volumes after each of many random calls, a few of which are cut short.
// There are so few names that moves, hard links and removals keep running into each other.

import random { Rng }
import ./storage/store { OldOffer }
import ./storage/tree { hidden_root, root }
import ./tests/office { Seen, SeenFile, look_at }

const capacity = 8192

// Returns each node that a folder leads to, with how many names it has there.
fn names_under(tree: Tree, top: NodeId) -> Map<NodeId, Int> {
  var counts = Map<NodeId, Int>(), pending: List<NodeId> = [top]
  while pending.pop() is some(id) {
    :folder(entries) = tree.node(id).body else continue
    for _, child in entries {
      counts.increment(child)
      pending.push(child)
    }
  }

  counts
}

// Expects that every node can be reached, and that only held files are both visible and hidden.
fn Volume.audit_nodes(self) {
  visible = names_under(@store.tree, root)
  hidden = names_under(@store.tree, hidden_root)
  for id, node in @store.tree.nodes {
    expect id < @store.tree.next_id
    expect node.links == (visible.get(id) else 0) + (hidden.get(id) else 0)
    expect (node.links == 0) == (id == root or id == hidden_root)
    if visible.has(id) and hidden.has(id) {
      expect @store.intents.any((_, pending) => pending.linked_outside.has(id))
    }
  }

  expect @store.intents.all((id, pending) => pending.terms.id == id)

  var hidden_paths = List<Text>()
  for entry in @list("hidden:") {
    top = "hidden:{entry.name}"
    if @store.intents.any((id, pending) => "{id}" == entry.name and pending.terms.is_job) {
      hidden_paths.append(@list(top).map(folder => "{top}/{folder.name}"))
    } else {
      hidden_paths.push(top)
    }
  }

  expect hidden_paths == @pending_moves().filter_map(move => move.hidden_path).sorted()
}

// Expects that no sector is used twice, and that no sector or byte of the catalog has leaked.
fn Volume.audit_space(self) {
  var sectors = Set<Int>(), weight = 64
  for _, node in @store.tree.nodes {
    weight += 64 + match node.body {
      :folder(entries) => entries.keys().sum(name => 20 + name.size)
      :file(contents) => 20 * contents.extents.size
      :symlink(target) => target.size
    }

    :file(contents) = node.body else continue
    expect contents.extents.sum(extent => extent.sectors()) == contents.size.ceil_div(512)
    for extent in contents.extents {
      for sector in extent.start..extent.end {
        expect not sectors.has(sector)
        sectors.add(sector)
      }
    }
  }

  expect @free_bytes() == capacity - 512 * sectors.size and @store.tree.weight == weight
}

// Expects that a path is held exactly if it overlaps one that an unfinished move needs.
fn Volume.audit_holds(self) {
  held = @pending_moves().filter_map(move => match move.phase {
    :offered => some("{move.from}/")
    :copying | :complete => some("{move.to}/")
    else => none
  })

  for path in paths {
    names = path[1..].split('/').map(name => "{name}")
    if held.any(other => other.starts_with("{path}/") or path.starts_with(other)) {
      expect @store.check_not_held(names) fails :held(_)
    } else {
      expect @store.check_not_held(names) succeeds
    }
  }
}

// Expects that a volume which stayed mounted has nothing in memory that its disk lacks.
fn Volume.audit_disk(self) {
  var remounted = copy self
  remounted.mount()
  expect remounted.store.tree == @store.tree and remounted.store.intents == @store.intents
  expect remounted.store.receipts == @store.receipts
}

type Papers = Map<Text, Seen>

// Leaves out how many names a file has, since a split file has others outside the folder.
fn papers_at(edit volume: Volume, top: Str) -> Papers? {
  var papers = try look_at(edit volume, top)
  for _, edit seen in papers {
    if edit seen is :file(file) { file.links = 0 }
  }

  papers
}

// A job that was recorded, and whose receipt hasn't been cleared. `has_left` says whether its
// folders' nodes were gone from their paths when it stopped being an offer.
data Job { source: Size, nodes: Map<Text, NodeId?>, has_left: Bool? = none }

// Each mix has the calls of the one before it too.
table Mix | choices: Int {
  moves   | 16
  jobs    | 25
  sweeps  | 29
}

// `offered` has each folder as it was when its move began.
data Day {
  rng: Rng,
  volumes: List<Volume>,
  mix: Mix,
  offered: Map<(MoveId, Text), Papers?> = Map(),
  jobs: Map<MoveId, Job> = Map(),
  swept: Set<MoveId> = Set(),
}

// This is what the laws in proved.stet take as given.
fn Day.expect_each_holds_what_its_records_say(edit self) {
  for edit volume in @volumes {
    for move in volume.pending_moves() {
      if move.phase is :offered | :handed_over | :complete {
        expect papers_at(edit volume, move.hidden_path else move.from)
          == @offered[(move.id, move.from)]
      }

      if move.phase is :copying | :complete { expect volume.slot(move.to).node is none }
    }
  }
}

const paths: List<Text> = ["/a", "/b", "/c", "/a/a", "/a/b", "/a/c", "/b/a", "/b/b", "/a/a/a"]

fn Day.any_path(edit self) -> Text { paths[@rng.below(paths.size)] }

fn Day.use_alone(edit self, index: Size) {
  path = @any_path()
  size = @rng.below(1500)
  edit volume = @volumes[index]
  match @rng.below(12) {
    0..=2 => volume.make_folder(path)
    3..=5 => volume.write_file(path, @rng.bytes(size))
    6..=8 => for existing in paths {
      volume.hard_link(existing, path) catch Refusal(_) {}
    }
    9 => volume.symlink("b", path)
    10 => volume.remove_all(path)
    else => for move in volume.pending_moves() { volume.cancel_move(move.id) }
  }
}

fn Day.start_move(edit self, index: Size) {
  from = paths[@rng.below(4)]
  to = @any_path()
  batch = 1 + @rng.below(4)
  _ = @volumes[index].slot_to_vacate(from)
  papers = papers_at(edit @volumes[index], from)
  @volumes.edit_two(index, 1 - index, (edit source, edit target) => {
    move_folder(edit source, from, edit target, to, batch, :split) catch Unplugged(_) {
      source.mount()
      for move in source.pending_moves() {
        _ = @offered.get_or_insert((move.id, move.from), papers)
      }

      return
    }

    target.mount()  // It may still be set to unplug, and the check has to read it.
    expect source.slot(from).node is none and papers_at(edit target, to) == papers
  })
}

fn Volume.node_at(self, path: Str) -> NodeId? {
  @slot(path).node catch _ { none }
}

// This makes the folders and clears their places if it can, or few jobs would be accepted.
fn Day.plan_job(edit self, index: Size) -> List<FolderMove> {
  var from: List<Text> = ["/a", "/b", "/c", "/d", "/a/b"], to = copy from
  @rng.shuffle(edit from)
  @rng.shuffle(edit to)
  folders = List.filled_by(2 + @rng.below(2), at => FolderMove { from: from[at], to: to[at] })
  for edit volume in @volumes { volume.mount() }
  for folder in folders {
    @volumes[index].make_folder(folder.from) catch Refusal(_) {}
    @volumes[1 - index].remove_all(folder.to) catch Refusal(_) {}
  }

  folders
}

fn Day.start_job(edit self, index: Size) {
  folders = @plan_job(index)
  pulled = @rng.below(2)
  operations = @rng.below(16)
  @volumes[pulled].unplug_after(operations, @rng.below(1000))
  batch = 1 + @rng.below(4)

  var before = copy @volumes[index]
  before.mount()
  @volumes.edit_two(index, 1 - index, (edit source, edit target) => {
    _ = move_folders(edit source, folders, edit target, batch, :split) catch _ {}
    source.mount()
    target.mount()
  })

  known = before.ids_shown()
  id = @volumes[index].ids_shown().first_where(shown => not known.has(shown)) else return
  direct = folders.map(folder => path_of(before.slot(folder.from).names()))
  for path in direct { @offered[(id, path)] = papers_at(edit before, path) }
  @jobs[id] = Job { source: index, nodes: Map.of(direct, path => (path, before.node_at(path))) }
}

fn Volume.ids_shown(self) -> List<MoveId> {
  @pending_moves().map(move => move.id) + @receipts().map(receipt => receipt.id)
}

fn Day.clear_a_receipt(edit self, index: Size) {
  edit volume = @volumes[index]
  id = (@rng.choice(volume.receipts()) else return).id
  volume.clear_receipt(id) catch Unplugged(_) { volume.mount() }
  if not volume.ids_shown().has(id) { _ = @jobs.swap_remove(id) }
}

// Rules 9 and 10, even if the sweep is unplugged. Other moves' hidden folders are audited later.
fn Day.sweep(edit self, index: Size) {
  edit volume = @volumes[index]
  var before = copy volume
  before.mount()
  report = some(volume.sweep()) catch Unplugged(_) { none }
  volume.mount()
  expect look_at(edit volume, "/") == look_at(edit before, "/")
  expect volume.receipts() == before.receipts()

  ids = volume.ids_in(:swept).difference(before.ids_in(:swept))
  expect before.ids_in(:copying).has_all(ids)
  @swept.add_all(ids)

  swept = report else return
  expect ids == before.ids_in(:copying) and swept.ids.sorted() == ids.keys().sorted()
  expect swept.freed_bytes == volume.free_bytes() - before.free_bytes()
}

fn Volume.ids_in(self, phase: Phase) -> Set<MoveId> {
  Set.of(@pending_moves().filter(move => move.phase == phase).map(move => move.id))
}

// Only a sweep makes a move swept, and then it never starts again.
fn Day.expect_swept_moves_retreat(self) {
  for volume in @volumes {
    expect @swept.has_all(volume.ids_in(:swept))
    for id in @swept {
      expect volume.store.phase_of(id) is none | some(:offered | :withdrawn | :swept)
    }
  }
}

// Rules 7 and 8.
fn Day.expect_each_job_is_told_truly(edit self) {
  for id, edit job in @jobs {
    source = @volumes[job.source]
    if job.has_left is none and source.store.phase_of(id) != :offered {
      stayed = job.nodes.count((path, node) => source.node_at(path) == node)
      expect stayed == 0 or stayed == job.nodes.size
      job.has_left = stayed == 0
    }

    pending = source.pending_moves().filter(move => move.id == id).map(move => move.from)
    match source.receipts().filter(receipt => receipt.id == id) {
      [] => expect pending == job.nodes.keys()
      [receipt] => {
        expect pending.is_empty() and receipt.folders.map(folder => folder.from) == job.nodes.keys()
        expect job.has_left == (receipt.ending == :moved)
      }
      else => panic("a job has two receipts")
    }
  }

  expect @volumes.all(volume => volume.receipts().all(receipt => @jobs.has(receipt.id)))
}

fn Day.act(edit self) {
  index = @rng.below(2)
  pulled = @rng.below(2)
  operations = @rng.below(24)
  @volumes[pulled].unplug_after(operations, @rng.below(1000))
  {
    match @rng.below(@mix.choices) {
      0 | 22..=24 =>
        @volumes.edit_two(0, 1, (edit one, edit other) => { _ = recover(edit one, edit other) })
      1..=4 => @start_move(index)
      16..=18 => @start_job(index)
      19..=21 => @clear_a_receipt(index)
      25..=28 => @sweep(index)
      else => @use_alone(index)
    }
  } catch _ {}  // It may be unplugged or refused, and the rules still have to hold.

  @volumes[pulled].mount()
}

fn audit_a_day(seed: Int, mix: Mix) {
  volumes = List.filled_by(2, _ => Volume.format(capacity, 2500))
  var day = Day { rng: random.new(seed), volumes, mix }
  for _ in 0..100 {
    day.act()
    day.expect_each_holds_what_its_records_say()
    day.expect_each_job_is_told_truly()
    day.expect_swept_moves_retreat()
    for volume in day.volumes {
      volume.audit_nodes()
      volume.audit_space()
      volume.audit_holds()
      volume.audit_disk()
    }
  }
}

test "each volume holds what its records say, and leaks no space" (seed: Int) {
  set_time_limit(120s)

  audit_a_day(seed, :moves)
}

test "the same holds when jobs are among the moves, and each job is told truly" (seed: Int) {
  set_time_limit(120s)

  audit_a_day(seed, :jobs)
}

test "the same holds when volumes are swept, and a sweep drops just what it reports" (seed: Int) {
  set_time_limit(120s)

  audit_a_day(seed, :sweeps)
}

// Mounts the image of a volume that was formatted to hold 1,024,000 bytes.
pub fn from_image(image: List<u8>) -> Volume fails disk.Unplugged {
  Volume { store: store.from_image(2639, image.utf8_lossy()) }
}

pub fn save_offer_as(edit volume: Volume, kind: OldOffer) fails disk.Unplugged | refusal.Refusal {
  store.save_offer_as(edit volume.store, kind)
}

// Returns the weights of what belongs in a volume's first catalog, and in its second.
pub fn weights_of(volume: Volume) -> (Int, Int) {
  var first = volume.store.tree.weight, second = volume.store.receipts.sum(kept => kept.weight())
  for _, pending in volume.store.intents {
    is_leaving = pending.terms.source == volume.store.id
    if is_leaving { second += pending.weight() } else { first += pending.weight() }
  }

  (first, second)
}
