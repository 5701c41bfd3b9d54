// A simulated volume, and the calls that work on it alone.

part of safemove

pub type CatalogCapacity = room.CatalogCapacity
pub type Traffic = disk.Traffic

// A small file system on a simulated disk. Paths start with "/". A call that changes a volume takes
// effect whole or not at all, and is safe from unplugging once it has returned.
pub type Volume { store: Store }
  // Rule 3, for each call on a lone volume, and any that's added later. `mount` reads all this back
  // from the disk, and claims that it writes nothing. `sweep` claims just what it may drop.
  claim every pub method except [mount, sweep] { keeps_hidden_nodes(old @store.tree, @store.tree) }
  claim every pub method except [mount, cancel_move, sweep] {
    identical(@store.intents, old @store.intents)
  }
  claim every pub method except [mount, clear_receipt] {
    identical(@store.receipts, old @store.receipts)
  }
  // Rule 12. A call that fails without being unplugged was refused. It leaves the disk as it was,
  // with its cache and its traffic.
  claim every pub method {
    if fails and @store.is_mounted() { identical(self, old self) }
  }

spec fn keeps_hidden_nodes(was: Tree, now: Tree) -> Bool {
  every hidden: Set<NodeId> {
    if was.hides(hidden) { now.has_kept(was, hidden) }
  }
}

pub type Kind = folder | file(FileInfo) | symlink(Text)

// Two names on one volume share their contents exactly if they have the same `id`.
pub data FileInfo { id: Size, size: Size, links: Size }

pub data Entry { name: Text, kind: Kind }

// A move that a volume still has a record of. A job has one for each of its folders, in its order.
pub data PendingMove {
  id: MoveId,
  from: Text,
  to: Text,
  phase: Phase,
  // Where `list` and `read_file` can find what this volume keeps hidden, in case the other volume
  // never comes back. While the phase is `copying`, files may be missing or cut short.
  hidden_path: Text?,
}

// What became of a job. Its folders are in the order that they were given.
pub data Receipt { id: MoveId, folders: List<FolderMove>, ending: Ending }

// What a sweep dropped. A job's id is there once.
pub data Swept { ids: List<MoveId>, freed_bytes: Size }

// Makes an empty, mounted volume in memory, with an identity of its own.
//
// `capacity` is the bytes of contents that it can hold, in sectors of 512. `catalog_capacity` is
// the bytes for describing them, of which a file takes about 100 more than its name. It's 64 KiB
// and a 64th of `capacity` unless you say.
pub fn Volume.format(capacity: Size, catalog_capacity: CatalogCapacity? = none) -> Volume
    uses Random {
  id = uuid.v4(Random.bytes(16))
  catalog_bytes = catalog_capacity else (65_536 + capacity / 64)
  formatted = Store.format(id, capacity, catalog_bytes) catch _ {
    panic("a new disk is plugged in")
  }

  Volume { store: formatted }
}

// Pulls the disk out. Calls that need it fail with `Unplugged` until it's mounted again.
pub fn Volume.unplug(edit self) { @store.unplug(0) }

// Pulls the disk out in the middle of a later call, after this many reads, writes and flushes. The
// seed decides which of the sectors that weren't flushed are stored, dropped and garbled.
//
// Mounting a volume that's already mounted calls this off. To interrupt a mount, `unplug` it first.
pub fn Volume.unplug_after(edit self, operations: Size, seed: Int = 0) {
  @store.unplug_after(operations, seed)
}

// Plugs the disk in, and reads the volume back from it. One that was mounted is unplugged first,
// which calls off any `unplug_after`.
pub fn Volume.mount(edit self) fails Unplugged {
  claim never uses disk.Disk.write

  @store.mount()
}

pub fn Volume.traffic(self) -> Traffic { @store.traffic() }

pub fn Volume.free_bytes(self) -> Size fails Unplugged {
  @store.check_mounted()
  @store.free_sectors() * disk.sector_size
}

// Returns what a folder holds, in order of name.
pub fn Volume.list(self, path: Str) -> List<Entry> fails Unplugged | Refusal {
  @store.check_mounted()
  :folder(entries) = @store.tree.node(resolve_to_read(@store.tree, path).node()).body
    else fail Refusal.not_a_folder(path)

  entries.map((name, id) => Entry { name, kind: @kind_of(id) }).sorted_by(entry => entry.name[..])
}

pub fn Volume.read_file(edit self, path: Str) -> List<u8> fails Unplugged | Refusal {
  @store.check_mounted()
  :file(contents) = @store.tree.node(resolve_to_read(@store.tree, path).node()).body
    else fail Refusal.not_a_file(path)

  @store.read(contents)
}

// Creates a file, or replaces the contents of one for all of its hard links. The old contents keep
// their space until the new ones are safe. A symbolic link has to lead to a file that exists.
//
// Contents take room in the catalog for each run of sectors that they're in. So a full catalog lets
// a file be rewritten, unless the new contents need more runs than the old.
pub fn Volume.write_file(edit self, path: Str, contents: [u8]) fails Unplugged | Refusal {
  // A file that a move splits has a visible name, so it isn't among the hidden nodes.
  claim before Store.commit(_, draft) {
    every change in draft.edits {
      if change is :truncate(file) | :append(file, _) {
        file == old @store.tree.next_id
          or every id: MoveId { not (old @store).is_split_by(id, file) }
      }
    }
  }

  var draft = Draft.new(), file = @store.tree.next_id
  if @slot(path).node is none {
    draft.add(:new_file(file))
    draft.add(@free_slot(path).link_to(file))
  } else {
    file = @file_to_change(path)
    draft.add(:truncate(file))
  }

  @store.append_and_commit_if_room(draft, file, contents)
}

pub fn Volume.make_folder(edit self, path: Str) fails Unplugged | Refusal {
  slot = @free_slot(path)
  folder = @store.tree.next_id
  @store.commit(Draft.new([:new_folder(folder), slot.link_to(folder)]))
}

// Gives an existing file another name. The arguments are in the order that `ln` takes them.
pub fn Volume.hard_link(edit self, existing: Str, path: Str) fails Unplugged | Refusal {
  slot = @free_slot(path)
  @store.commit(Draft.new([slot.link_to(@file_to_change(existing))]))
}

// Makes a symbolic link at `path`. Its target can be relative, and needn't exist.
pub fn Volume.symlink(edit self, target: Str, path: Str) fails Unplugged | Refusal {
  slot = @free_slot(path)
  if target.is_empty() { fail Refusal.bad_path(target) }
  link = @store.tree.next_id
  @store.commit(Draft.new([:new_symlink(link, target), slot.link_to(link)]))
}

// Removes a file's name, a symbolic link, or a folder with all that it holds.
pub fn Volume.remove_all(edit self, path: Str) fails Unplugged | Refusal {
  @store.commit(Draft.new([@slot_to_vacate(path).unlink()]))
}

// Returns the moves that are waiting for this volume to meet another.
pub fn Volume.pending_moves(self) -> List<PendingMove> fails Unplugged {
  @store.check_mounted()

  var moves = List<PendingMove>()
  for id, pending in @store.intents {
    for index, folder in pending.terms.folders {
      moves.push(PendingMove {
        id,
        from: path_of(folder.from),
        to: path_of(folder.to),
        phase: pending.phase,
        hidden_path: match pending.phase {
          :handed_over | :copying | :complete => "{hidden_prefix}{pending.terms.hidden_path(index)}"
          :offered | :withdrawn | :published | :swept => none
        },
      })
    }
  }

  moves
}

// Calls off a move, or all of a job, that hasn't been handed over. The source can do this alone,
// and the folders can be changed again at once. The target's copy is discarded at the next
// recovery.
pub fn Volume.cancel_move(edit self, id: MoveId) fails Unplugged | Refusal {
  claim before alone.withdraw { (old @store).phase_of(id) == :offered }
  claim if (old @store).phase_of(id) is not some(:offered | :withdrawn) {
    fails and identical(self, old self)
  }

  // A record is always kept under its own id. That comes from the disk, so it's only tested.
  claim if (old @store.intents).get(id)?.terms.id == id {
    @store.changed_only(old @store, id) and (fails or @store.phase_of(id) == :withdrawn)
  }

  @store.check_mounted()
  pending = @store.intents.get(id) else fail Refusal.cannot_cancel
  match pending.phase {
    :offered => alone.withdraw(edit @store, pending.terms, none)
    :withdrawn => {}
    :handed_over | :copying | :complete | :published | :swept => fail Refusal.cannot_cancel
  }
}

// Drops the incomplete copies that interrupted moves and jobs have left on this volume, and frees
// their destinations. Each stays in `pending_moves` as `swept`, and retreats at the next recovery.
// If this is unplugged, each is swept whole or not at all.
//
// A hidden folder that's whole is kept, since only the other volume knows whether it's needed.
pub fn Volume.sweep(edit self) -> Swept fails Unplugged {
  spec was = old @store

  // Rule 10.
  claim if succeeds {
    result.freed_bytes == 512 * (@store.free_sectors() - was.free_sectors())
  }

  claim if every id: MoveId { was.phase_of(id) != :copying } { identical(self, old self) }

  // Rule 3. Even if it's unplugged, the only records that change are those of incomplete copies.
  claim if was.files_records_by_id() { @store.has_only_swept(was) }

  // Rules 3 and 9. Nothing changes but what's under those copies' hidden names.
  claim if was.files_records_by_id() { drops_only_incomplete_copies(was, @store.tree) }

  // It returns each incomplete copy's id once, and has swept them all.
  claim if succeeds {
    every id: MoveId {
      result.ids.count(swept => swept == id) == (if was.phase_of(id) == :copying { 1 } else { 0 })
    }
  }

  claim if succeeds and was.files_records_by_id() {
    every id in result.ids { @store.phase_of(id) == :swept }
  }

  free_before = @free_bytes()
  ids = @store.intents.keys().filter(id => @store.phase_of(id) == :copying)
  for index, id in ids {
    invariant if was.files_records_by_id() {
      @store.has_only_swept(was) and every done in ids[..index] { @store.phase_of(done) == :swept }
    }

    invariant if was.files_records_by_id() { drops_only_incomplete_copies(was, @store.tree) }

    alone.sweep(edit @store, @store.intents[id].terms)
  }

  Swept { ids, freed_bytes: @free_bytes() - free_before }
}

// Returns the receipts of the jobs that left this volume or retreated to it, in the order that they
// ended.
pub fn Volume.receipts(self) -> List<Receipt> fails Unplugged {
  @store.check_mounted()
  @store.receipts.map(receipt => Receipt {
    id: receipt.id,
    folders: receipt.folders.map(pair => FolderMove {
      from: path_of(pair.from),
      to: path_of(pair.to),
    }),
    ending: receipt.ending,
  })
}

// Removes a job's receipt, and gives back its room.
pub fn Volume.clear_receipt(edit self, id: MoveId) fails Unplugged | Refusal {
  claim if succeeds { @store.has_cleared(id, old @store) }
  claim if not (old @store.receipts).any(receipt => receipt.id == id) {
    fails and identical(self, old self)
  }

  @store.check_mounted()
  @store.clear_receipt(id)
}

spec fn drops_only_incomplete_copies(was: Store, now: Tree) -> Bool {
  every branches: Branches {
    if was.tree.encloses(branches) and every _, pending in was.intents {
      pending.phase != :copying or branches.names.has(pending.terms.hidden_name())
    } {
      now.has_kept_all_but(was.tree, branches)
    }
  }
}

fn Volume.kind_of(self, id: Size) -> Kind {
  node = @store.tree.node(id)
  match node.body {
    :folder(_) => :folder
    :file(contents) => :file(FileInfo { id, size: contents.size, links: node.links })
    :symlink(target) => :symlink(target)
  }
}

fn Volume.slot(self, path: Str) -> Slot {
  @store.check_mounted()
  locate(@store.tree, path)
}

fn Volume.empty_slot(self, path: Str) -> Slot {
  slot = @slot(path)
  if slot.node is not none { fail Refusal.exists(path) }
  slot
}

fn Volume.free_slot(self, path: Str) -> Slot {
  slot = @empty_slot(path)
  @store.check_not_held(slot.names())
  slot
}

fn Volume.slot_to_vacate(self, path: Str) -> Slot {
  slot = @slot(path)
  if slot.node is none { fail Refusal.missing(path) }
  @store.check_not_held(slot.names())
  slot
}

fn Volume.file_to_change(self, path: Str) -> Size {
  file = resolve(@store.tree, path)
  if @kind_of(file.node()) is not :file(_) { fail Refusal.not_a_file(path) }
  @store.check_file_not_held(file)
  file.node()
}
