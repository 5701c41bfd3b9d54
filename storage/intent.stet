// The record that each of two volumes keeps of a move between them, and the receipt that a job
// leaves.

import bytes { Bytes }
import uuid { Uuid }
import ../old_disks { Listing, TermsV1 }
import ./paths { FolderPath }
import ./refusal { Refusal }
import ./route { path_of }
import ./tree { Edit, NodeId, hidden_root, name_weight }

const fixed_weight = 160
const fixed_job_weight = 224
const id_weight = 10

pub type MoveId = Uuid

// A folder on the source, and what it becomes on the target.
pub data Pair { from: FolderPath, to: FolderPath }

pub type Pairs = List<Pair> where it.size > 0

// What both volumes agree to. `source` and `target` are their ids. A single move has one folder.
// A job can have more, and the protocol treats them as one.
pub data Terms { id: MoveId, source: Uuid, target: Uuid, folders: Pairs, is_job: Bool = false }

pub Terms is Bytes {
  version = 2

  fn upgrade(take old: TermsV1) -> Terms { old.upgraded() }
}

// How far a move has come, as one volume knows it.
pub type Phase =
  // On the source:
  | offered      // The folder is visible here, and can't be changed.
  | withdrawn    // The folder is staying here. The target may still have a copy to discard.
  | handed_over  // The folder is the target's now. The original is kept under a hidden name.
  // On the target:
  | copying      // Part of the folder is here, under a hidden name.
  | complete     // All of it is, and only the source knows whose it is.
  | published    // The folder is visible here. The source may still have the original to delete.
  | swept        // The incomplete copy was dropped. The source may not know that yet.

// How much of the folders the target has.
pub data Progress {
  first_node: NodeId = 0,  // The copies have the ids from this one on, starting with the folders.
  copied: Size = 0,        // A position in the move's manifest.
}

// Where a symbolic link leads: one of a move's folders, by its position, and the text that goes
// after that folder's new path, such as "/signed/order".
pub data Way { folder: Size, rest: Text }

// The symbolic links in a move's folders that lead into one of them from outside, and the `Way` of
// each. A way's two halves are in separate maps because that's how they're saved: `rests` is from
// when a move had one folder, and `folders` was added beside it so that those offers still decode.
pub data InwardLinks {
  rests: Map<NodeId, Text> = Map(),
  folders: Map<NodeId, Size> = Map(),  // This leaves out the links that lead into the first folder.
  weight: Size = 0,
  listing: Listing = :unsure,
}

pub InwardLinks is Bytes { rests as "ways" }

pub fn InwardLinks.add(edit self, link: NodeId, take way: Way) {
  @weight += name_weight(way.rest)
  if way.folder > 0 {
    @weight += 2 * id_weight
    @folders[link] = way.folder
  }

  @rests[link] = way.rest
}

// Returns a symbolic link's target on the target volume, or none if it stays as it is.
pub fn InwardLinks.new_target(self, link: NodeId, terms: Terms) -> Text? {
  rest = try @rests.get(link)
  path_of(terms.folders[@folders.get(link) else 0].to) + rest
}

pub data Intent {
  terms: Terms,
  phase: Phase,
  progress: Progress = Progress {},
  // The files that have hard links outside all of the folders. They're held under those names too,
  // until the original is deleted or the move is withdrawn.
  linked_outside: Set<NodeId> = Set(),
  // Only an offer has these. They're as they were when it was made.
  inward_links: InwardLinks = InwardLinks {},
  // Why a move was withdrawn, unless it was canceled. A single move only keeps `swept`.
  refusal: Refusal? = none,
}

pub type RetreatReason = canceled | refused(Refusal)
pub type Ending = moved | retreated(RetreatReason)

pub data Receipt { id: MoveId, folders: Pairs, ending: Ending }

pub fn Intent.is_on_source(self) -> Bool { @phase is :offered | :withdrawn | :handed_over }

// Returns what's left when this record is removed. Only a job's source keeps anything.
pub fn Intent.receipt(self) -> Receipt? {
  if not @terms.is_job { return none }
  ending: Ending = match (@phase, @refusal) {
    (:handed_over, _) => :moved
    (:withdrawn, none) => :retreated(:canceled)
    (:withdrawn, some(refusal)) => :retreated(:refused(refusal))
    (:offered | :copying | :complete | :published | :swept, _) => return none
  }

  Receipt { id: @terms.id, folders: @terms.folders, ending }
}

pub spec fn Terms.runs_between(self, source: Uuid, target: Uuid) -> Bool {
  @source == source and @target == target
}

// The move's name in the hidden root of either volume. A single move gives it to its folder, and a
// job to a folder that holds all of its own, under their positions.
pub fn Terms.hidden_name(self) -> Text { "{@id}" }

// The way from the hidden root to the folder at this position.
pub fn Terms.hidden_path(self, index: Size) -> Text {
  if @is_job { "{@hidden_name()}/{index}" } else { @hidden_name() }
}

// Returns the edits that give each folder its hidden path. A job uses `spare` for a new node.
pub fn Terms.hide(self, folders: [NodeId], spare: NodeId) -> List<Edit> {
  if not @is_job { return [:link(hidden_root, @hidden_name(), folders[0])] }

  var edits: List<Edit> = [:new_folder(spare), :link(hidden_root, @hidden_name(), spare)]
  for index, folder in folders { edits.push(:link(spare, "{index}", folder)) }
  edits
}

// Visits each path that the move needs left alone. The source holds a folder while it's being
// copied, and the target holds the place where it will appear.
pub fn Intent.each_held<E>(self, visit: fn(FolderPath) fails E) fails E {
  match @phase {
    :offered => for folder in @terms.folders { visit(folder.from) }
    :copying | :complete => for folder in @terms.folders { visit(folder.to) }
    :withdrawn | :handed_over | :published | :swept => {}
  }
}

// An upper bound on the bytes that this takes in a snapshot. It includes the names that the move
// has yet to give its folders, so that a full catalog can't stop a move that has been copied.
pub fn Intent.weight(self) -> Size {
  names_to_come = match @phase {
    :offered =>
      @terms.hide(List.filled(@terms.folders.size, 0), 0).sum(change => change.weight_added())
    :copying | :complete => @terms.folders.sum(folder => name_weight(folder.to[folder.to.size - 1]))
    :withdrawn | :handed_over | :published | :swept => 0
  }

  @terms.weight() + id_weight * @linked_outside.size + @inward_links.weight + names_to_come
}

// The room that this record's receipt will take, if it leaves one. That's part of its own weight.
pub fn Intent.receipt_weight(self) -> Size {
  if @terms.is_job and @is_on_source() { job_weight(@terms.folders) } else { 0 }
}

pub fn Receipt.weight(self) -> Size { job_weight(@folders) }

fn Terms.weight(self) -> Size {
  if @is_job { return job_weight(@folders) }
  fixed_weight + (@folders[0].from + @folders[0].to).sum(name => name_weight(name))
}

// A job's paths are weighed closely, so that a long list can still leave a full volume. This has
// room for a refusal too, whose path is a destination or the start of one.
fn job_weight(folders: Pairs) -> Size {
  refusal = folders.map(folder => path_weight(folder.to)).max() else panic("a job has a folder")
  paths = folders.sum(folder => path_weight(folder.from) + path_weight(folder.to))
  fixed_job_weight + paths + refusal
}

// A name is saved with its size, and a path with its count of names.
fn path_weight(names: FolderPath) -> Size { names.sum(name => 3 + name.size + name.size / 256) }
