// All that's done for disks that earlier releases wrote. The releases are numbered as in README.md,
// and this is release 6.
//
//     Release  What changed on the disk
//     1, 2     A move has one folder. Its offer doesn't list the symbolic links to rewrite.
//     3        An offer lists those links.
//     4        A move can have several folders, and a job leaves a receipt.
//     5        A record can be `swept`.
//     6        An offer says whether its links were listed.
//
// An old disk is never converted as a whole. It's read as it is, and saved in today's layout as it
// changes. It gets help at four points, and this file has a section for each.
//
// 1. Decoding. Most new fields have defaults, but `Record` and `Terms` changed their shape in
//    release 4, so theirs are upgraded.
// 2. Mounting. An offer from release 1 or 2 decodes as if it had an empty list of links. It's
//    marked `unlisted`, before a snapshot can save it in today's layout and lose the difference.
// 3. Resuming. The links of an offer with no list go by where they lead now. Releases 3 to 5 didn't
//    do step 2, so an empty list that they saved may have been no list.
// 4. Handing over. Releases 3 to 5 also copied such an offer's links with their old targets. Those
//    are mended before the decisive write.
//
// README.md gives the two cases in which an old move's links can still be wrong.

import bytes { Bytes }
import uuid { Uuid }
import ./moving/links
import ./moving/manifest { Manifest }
import ./storage/intent { Intent, InwardLinks, MoveId, Pair, Phase, Progress, Terms }
import ./storage/journal { Opened }
import ./storage/paths { FolderPath }
import ./storage/route { Route, each_under }
import ./storage/store { Draft, MoveChange, Record, Store }
import ./storage/tree { Edit, NodeId, Tree }

// 1. Decoding

// Version 1 of `Terms` and of `Record` is what releases 1 to 3 saved.
pub data TermsV1 { id: MoveId, source: Uuid, target: Uuid, from: FolderPath, to: FolderPath }
pub TermsV1 is Bytes

pub data RecordV1 { edits: List<Edit>, move: IntentChange? = none }
pub RecordV1 is Bytes

// With no intent, the move is forgotten.
pub data IntentChange { id: MoveId, intent: Intent? }

pub fn TermsV1.upgraded(take self) -> Terms {
  Terms { id: @id, source: @source, target: @target, folders: [Pair { from: @from, to: @to }] }
}

pub fn RecordV1.upgraded(take self) -> Record {
  saved = @move else return Record { edits: @edits }
  move = saved.intent.map(intent => MoveChange.put(intent)) else MoveChange.forget(saved.id)
  Record { edits: @edits, move }
}

// 2. Mounting

// Whether an offer's links were listed when its move began.
pub type Listing =
  | listed    // Release 6 made the offer.
  | unlisted  // Release 1 or 2 did.
  | unsure    // It was saved without this field, and may be from any of releases 1 to 5.

// What releases 1 and 2 saved. These types can't read an intent that has a list of links, and
// today's can't tell an empty list from none, so they're only here to tell the two apart.
data Release2Intent { terms: Terms, phase: Phase, progress: Progress, linked_outside: Set<NodeId> }
data Release2Change { id: MoveId, intent: Release2Intent }

data Release2Record { edits: List<Edit>, move: Release2Change }
Release2Record is Bytes { is_saved = true }

data Release2Snapshot {
  id: Uuid,
  data_sectors: Size,
  tree: Tree,
  intents: Map<MoveId, Release2Intent>,
}

Release2Snapshot is Bytes { is_saved = true }

// Marks the offers that were read from this journal in the layout of releases 1 and 2. The journal
// is only decoded again if an earlier release has left an offer unfinished.
pub fn mark_unlisted(edit intents: Map<MoveId, Intent>, opened: Opened) {
  if not intents.any((_, intent) => is_unsure_offer(intent)) { return }

  var ids =
    Set.of(opened.records.filter_map(saved => bytes.try_decode<Release2Record>(saved)?.move.id))
  if bytes.try_decode<Release2Snapshot>(opened.snapshot) is some(snapshot) {
    ids.extend(snapshot.intents.keys())
  }

  for id, edit intent in intents {
    if is_unsure_offer(intent) and ids.has(id) { intent.inward_links.listing = :unlisted }
  }
}

fn is_unsure_offer(intent: Intent) -> Bool {
  intent.phase == :offered and intent.inward_links.listing == :unsure
}

// 3. Resuming

// Returns the links that an offer has to rewrite. If it has no list, they go by where they lead
// now. That isn't saved, so it needs no room on a full source.
pub fn links_to_rewrite(tree: Tree, folders: [Route], saved: InwardLinks) -> InwardLinks {
  has_list = match saved.listing {
    :listed => true
    :unlisted => false
    :unsure => saved.rests.size > 0 or not folders.any(folder => has_link_that_names(tree, folder))
  }

  if has_list { saved } else { links.coming_in(tree, folders) }
}

// Whether a link under a folder spells out the folder's place. Such a link came in when the move
// began, since all that it passes on the way is held. So any true list would have it.
fn has_link_that_names(tree: Tree, folder: Route) -> Bool {
  var is_found = false
  each_under(tree, folder, found => {
    :symlink(target) = tree.node(found.node()).body else return
    names = target.split('/').map(name => "{name}").filter(name => name is not "" | ".")
    ups = names.find_where(name => name != "..") else return
    depth = if target.starts_with("/") { 0 } else { max(found.names.size - 1 - ups, 0) }
    if depth >= folder.names.size or names[ups..].has("..") { return }
    if names[ups..].starts_with(folder.names[depth..]) { is_found = true }
  })

  is_found
}

// 4. Handing over

// Replaces the links in a complete copy that have wrongly kept their targets. It writes nothing if
// there are none. If it's refused, the move retreats.
pub fn mend_links(source: Store, edit target: Store, manifest: Manifest) {
  var edits = List<Edit>()
  manifest.each_rewritten_link((original, create, link) => {
    :link(folder, name, id) = link else panic("a new node gets a name")
    if target.tree.node(id).body == source.tree.node(original).body {
      edits.extend([:unlink(folder, name), create, link])
    }
  })

  if not edits.is_empty() { target.commit(Draft.new(edits)) }
}
