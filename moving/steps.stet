// What the protocol's steps write, and the manifest that an offer's steps work from. mover.stet
// decides when each is taken, and the step that copies is in copier.stet.

import ../old_disks
import ../storage/intent { Intent, Progress, Terms }
import ../storage/paths { FolderPath }
import ../storage/refusal { Refusal }
import ../storage/route { Slot, path_of, slot_at }
import ../storage/store { Draft, Store }
import ../storage/tree { Edit, NodeId, hidden_root }
import ./manifest { Manifest }

// Returns none if the move is past copying.
pub fn manifest_for(source: Store, target: Store, terms: Terms) -> Manifest? {
  offer = try source.intents.get(terms.id)
  if offer.phase != :offered or target.phase_of(terms.id) == :swept { return none }
  first_node = target.intents.get(terms.id)?.progress.first_node else target.tree.next_id
  manifest_of(source, offer, first_node)
}

fn manifest_of(source: Store, offer: Intent, first_node: NodeId) -> Manifest {
  folders = offer.terms.folders.map(folder => {
    held_slot(source, folder.from).route() else panic("an offered folder can't be removed")
  })

  inward = old_disks.links_to_rewrite(source.tree, folders, offer.inward_links)
  Manifest.of(source.tree, folders, offer.terms, inward, first_node)
}

// Refuses an offer that hasn't been made yet, if the target has no room for its contents now.
pub fn check_fits(source: Store, target: Store, offer: Intent) {
  check_room(target, manifest_of(source, offer, target.tree.next_id))
}

// Records the move on the target, and starts the hidden copy. Anything may have happened there
// since the offer was made.
pub fn accept(edit target: Store, terms: Terms, manifest: Manifest) {
  for folder in terms.folders {
    if slot_at(target.tree, folder.to).node is not none { fail Refusal.exists(path_of(folder.to)) }
  }

  target.check_can_hold(terms.folders.map(folder => folder.to))
  check_room(target, manifest)

  copies = List.filled_by(terms.folders.size, index => NodeId(manifest.first_node + index))
  create = copies.map(id => Edit.new_folder(id))
  var draft = Draft.new(create + terms.hide(copies, manifest.end_node))
  draft.add(:reserve_ids_below(manifest.end_node))

  progress = Progress { first_node: manifest.first_node, copied: 0 }
  target.record(Intent { terms, phase: :copying, progress }, draft)
}

fn check_room(target: Store, manifest: Manifest) {
  if manifest.sectors() > target.free_sectors() { fail Refusal.disk_full }
}

// The decisive write. It hides the originals, and records that the folders are the target's.
pub fn hand_over(edit source: Store, terms: Terms) {
  // Rule 7. One write takes every folder out of its place.
  claim Store.record.calls.size <= 1
  claim before Store.record(_, _, draft) {
    every folder in terms.folders { draft.edits.has(held_slot(old source, folder.from).unlink()) }
  }

  slots = terms.folders.map(folder => held_slot(source, folder.from))
  originals = slots.map(slot => slot.node else panic("an offered folder can't be removed"))
  hide = Draft.new(terms.hide(originals, source.tree.next_id) + slots.map(slot => slot.unlink()))
  offer = source.intents.get(terms.id) else panic("the folder is offered")

  // A split file stays held, or a write to its outside name would change the hidden original.
  source.record(Intent { terms, phase: :handed_over, linked_outside: offer.linked_outside }, hide)
}

pub fn publish(edit target: Store, terms: Terms) {
  // Rule 7. One write puts each copy in its own place.
  claim Store.record.calls.size <= 1
  claim before Store.record(_, _, draft) {
    every index in 0..terms.folders.size {
      draft.edits.get(index) == held_slot(old target, terms.folders[index].to)
        .link_to(progress_of(old target, terms).first_node + index)
    }
  }

  first_node = progress_of(target, terms).first_node
  var show = Draft.new()
  for index, folder in terms.folders {
    show.add(held_slot(target, folder.to).link_to(first_node + index))
  }

  show.add(:unlink(hidden_root, terms.hidden_name()))
  target.record(Intent { terms, phase: :published }, show)
}

pub fn delete_hidden(edit store: Store, terms: Terms) {
  store.forget(terms.id, unlink_hidden(terms))
}

pub fn unlink_hidden(terms: Terms) -> Draft {
  Draft.new([:unlink(hidden_root, terms.hidden_name())])
}

pub fn progress_of(target: Store, terms: Terms) -> Progress {
  target.intents.get(terms.id)?.progress else panic("the target has accepted the move")
}

fn held_slot(store: Store, names: FolderPath) -> Slot {
  slot_at(store.tree, names) catch _ { panic("the folders above a held path can't be removed") }
}
