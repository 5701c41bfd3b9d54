// The record that each of two volumes keeps of a move between them.

import uuid { Uuid }
import ./tree { NodeId, name_weight }

const fixed_weight = 160
const id_weight = 10

pub type MoveId = Uuid

// The names that lead from a volume's root to a folder other than the root, with no symbolic links.
pub type FolderPath = List<Text> where it.size > 0

// What both volumes agree to. `source` and `target` are their ids.
pub data Terms { id: MoveId, source: Uuid, target: Uuid, from: FolderPath, to: FolderPath }

// How far a move has come, as one volume knows it.
pub type Phase =
  // On the source:
  | offered      // The folder is visible here, and can't be changed.
  | withdrawn    // The folder is staying here. The target may still have a copy to discard.
  | handed_over  // The folder is the target's now. The original is kept under a hidden name.
  // On the target:
  | copying      // Part of the folder is here, under a hidden name.
  | complete     // All of it is, and only the source knows whose it is.
  | published    // The folder is visible here. The source may still have the original to delete.

// How much of the folder the target has.
pub data Progress {
  first_node: NodeId = 0,  // The copy's own id. The ids after it are set aside for what it holds.
  copied: Size = 0,        // A position in the folder's manifest.
}

// The symbolic links in a folder that lead into it from outside. Each has the text that goes after
// the folder's new path to make its new target, such as "/signed/order".
pub data InwardLinks {
  ways: Map<NodeId, Text> = Map(),
  weight: Size = 0,  // This is kept as a total, since every change to the volume asks for it.
}

pub fn InwardLinks.add(edit self, link: NodeId, take way: Text) {
  @weight += name_weight(way)
  @ways[link] = way
}

pub data Intent {
  terms: Terms,
  phase: Phase,
  progress: Progress = Progress {},
  // The original's files that have hard links outside it. They're held under those names too, until
  // the original is deleted or the move is withdrawn.
  linked_outside: Set<NodeId> = Set(),
  // Only an offer has these. They're as they were when it was made.
  inward_links: InwardLinks = InwardLinks {},
}

pub spec fn Terms.runs_between(self, source: Uuid, target: Uuid) -> Bool {
  @source == source and @target == target
}

// The folder's name in the hidden root of either volume.
pub fn Terms.hidden_name(self) -> Text { "{@id}" }

// Whether the move needs what's at this path left alone. The source holds the folder while it's
// being copied, and the target holds the place where it will appear.
pub fn Intent.holds(self, names: [Text]) -> Bool {
  match @phase {
    :offered => overlap(names, @terms.from)
    :copying | :complete => overlap(names, @terms.to)
    :withdrawn | :handed_over | :published => false
  }
}

// Whether two paths are the same, or one is inside the other.
fn overlap(one: [Text], other: [Text]) -> Bool {
  one.first_items(other.size) == other.first_items(one.size)
}

// An upper bound on the bytes that this takes in a snapshot. It includes the name that the move has
// yet to give the folder, so that a full catalog can't stop a move that has been copied.
pub fn Intent.weight(self) -> Size {
  name_to_come = match @phase {
    :offered => name_weight(@terms.hidden_name())
    :copying | :complete => name_weight(@terms.to[@terms.to.size - 1])
    :withdrawn | :handed_over | :published => 0
  }

  paths = (@terms.from + @terms.to).sum(name => name_weight(name))
  fixed_weight + paths + id_weight * @linked_outside.size + @inward_links.weight + name_to_come
}
