// Carries out the protocol's steps on two stores.

import ../old_disks
import ../storage/intent { Ending, Intent, MoveId, Phase, Progress, Terms }
import ../storage/paths { FolderPath }
import ../storage/refusal { Refusal }
import ../storage/route { Slot, path_of, slot_at }
import ../storage/store { Draft, Store }
import ../storage/tree { Edit, NodeId, hidden_root }
import ./manifest { Manifest, Run, Task }
import ./protocol { Records, can_follow, next_step }

pub type BatchSectors = Size where it >= 1

pub type Outcome =
  | moved                // The folder is on the target.
  | retreated(Refusal?)  // It's on the source. A single move only remembers the reason `swept`.
  | mismatched           // The volumes' records contradict each other, so nothing was touched.

pub Outcome is Shown {
  fn text(self) -> Text {
    match self {
      :moved => "moved"
      :retreated(none) => "retreated"
      :retreated(some(reason)) => "retreated, because {reason}"
      :mismatched => "left alone, because the volumes' records contradict each other"
    }
  }
}

// Takes a move from wherever it stands to its end.
pub fn settle(
  edit source: Store,
  edit target: Store,
  terms: Terms,
  batch: BatchSectors,
) -> Outcome {
  spec was = records(old source, old target, terms.id)
  claim if succeeds and result is not :mismatched {
    source.phase_of(terms.id) is none and target.phase_of(terms.id) is none
  }

  // `moved` means that the target has shown its copy, and that the source never took it back.
  claim if succeeds and result is :moved and not was.are_absent() {
    has_published(was) and was.source != :withdrawn and withdraw never called
  }

  // `retreated` means that the original was never hidden, and that the copy was never shown.
  claim if succeeds and result is :retreated(_) { has_kept_original(was) }
  claim if fails Refusal(_) { has_kept_original(was) }

  claim source.changed_only(old source, terms.id) and target.changed_only(old target, terms.id)
  claim if next_step(was.source, was.target) == :mismatch {
    succeeds and result is :mismatched and identical((source, target), (old source, old target))
  } else {
    fails or result is not :mismatched
  }

  // Rule 8. However the call ends, a job is still unfinished or has one receipt, which is true.
  spec is_job = (old source).has_unfinished(terms)
  claim if is_job {
    is_still_unfinished(old source, source, terms)
      or has_true_receipt(old source, source, terms, was)
  }

  claim if is_job and succeeds and result is not :mismatched {
    source.has_ended(old source, terms, ending_of(result))
  }

  claim if succeeds and result is :retreated(none) { was.source == :withdrawn }

  // A swept move copies nothing and retreats for that reason. Settling never sweeps one.
  claim if was.target == :swept {
    accept never called and copy_batch never called and hand_over never called
  }

  claim if succeeds and was.source == :offered and was.target == :swept {
    result == :retreated(:swept)
  }

  claim if target.phase_of(terms.id) == :swept { was.target == :swept }

  claim keeps_receipts(old source, source) and keeps_receipts(old target, target)

  manifest = manifest_for(source, target, terms)
  var outcome: Outcome = if source.phase_of(terms.id) == :withdrawn {
    :retreated(source.intents[terms.id].refusal)
  } else {
    :moved
  }

  loop {
    spec now = records(source, target, terms.id)

    decreases work_left(source, target, terms.id, manifest)

    // Records that agree never come to contradict each other.
    invariant if next_step(was.source, was.target) == :mismatch {
      identical((source, target), (old source, old target))
    } else {
      next_step(now.source, now.target) != :mismatch
    }

    invariant source.changed_only(old source, terms.id)
    invariant target.changed_only(old target, terms.id)
    invariant keeps_receipts(old source, source) and keeps_receipts(old target, target)

    // The outcome so far is the one that the records are heading for.
    invariant outcome is not :mismatched
    invariant if outcome is :retreated(_) {
      now.source == :withdrawn or now.are_absent()
    } else {
      now.source != :withdrawn and was.source != :withdrawn and withdraw never called
    }

    invariant if next_step(was.source, was.target) != :mismatch
        and (outcome is :retreated(_) or now.source == :offered) {
      has_kept_original(was)
    }

    invariant if outcome is :moved and (now.target == :published or now.are_absent()) {
      was.are_absent() or has_published(was)
    }

    invariant if is_job {
      source.has_ended(old source, terms, ending_of(outcome))
        or is_still_unfinished(old source, source, terms)
    }

    invariant if is_job and now.source == :withdrawn {
      outcome == :retreated(source.intents[terms.id].refusal)
    }

    invariant if outcome is :retreated(none) { was.source == :withdrawn }
    invariant if is_job and outcome is :moved and now.source is none { has_published(was) }

    invariant if now.target == :swept { was.target == :swept }
    invariant if was.target == :swept {
      accept never called
        and copy_batch never called
        and hand_over never called
        and (now == was or outcome is :retreated(_))
    }

    invariant if was.source == :offered and was.target == :swept {
      now == was or outcome == :retreated(:swept)
    }

    match next_step(source.phase_of(terms.id), target.phase_of(terms.id)) {
      :done => return outcome
      :mismatch => return :mismatched
      else => take_step(edit source, edit target, terms, manifest, batch) catch Refusal(reason) {
        withdraw(edit source, terms, reason)
        outcome = :retreated(reason)
      }
    }
  }
}

// Refuses an offer that hasn't been made yet, if the target has no room for its contents now.
pub fn check_fits(source: Store, target: Store, offer: Intent) {
  check_room(target, manifest_of(source, offer, target.tree.next_id))
}

// Decides that the folder stays where it is. With no refusal, the move is canceled, which the
// source can do alone.
pub fn withdraw(edit source: Store, terms: Terms, take refusal: Refusal?) {
  require source.phase_of(terms.id) == :offered

  // Only a job's offer has set room aside for a reason with a path.
  source.record(Intent {
    terms,
    phase: :withdrawn,
    refusal: if terms.is_job or refusal == :swept { refusal } else { none },
  })
}

// Drops an incomplete copy, which the target can do alone. The move can then only retreat.
pub fn sweep(edit target: Store, terms: Terms) {
  require target.phase_of(terms.id) == :copying

  target.record(Intent { terms, phase: :swept }, unlink_hidden(terms)) catch Refusal(_) {
    panic("a swept record takes less room than the one that it replaces")
  }
}

spec fn records(source: Store, target: Store, id: MoveId) -> Records {
  Records { source: source.phase_of(id), target: target.phase_of(id) }
}

// An upper bound on the writes that a move still needs, whether it finishes or retreats.
spec fn work_left(source: Store, target: Store, id: MoveId, manifest: Manifest?) -> Int {
  units = manifest?.units else 0
  match next_step(source.phase_of(id), target.phase_of(id)) {
    :accept => 6 + units
    :copy_batch => 5 + max(units - copied(target, id), 0)
    :hand_over => 4
    :publish | :withdraw_swept => 3
    :delete_original | :discard_copy => 2
    :forget_on_target => if source.phase_of(id) is none { 1 } else { 2 }
    :forget_on_source => 1
    :done | :mismatch => 0
  }
}

spec fn has_published(was: Records) -> Bool { was.target == :published or publish returned _ }

spec fn has_kept_original(was: Records) -> Bool {
  was.source is some(:offered | :withdrawn)
    and was.target != :published
    and hand_over never returned _
    and publish never called
}

spec fn ending_of(outcome: Outcome) -> Ending {
  :retreated(refusal) = outcome else return :moved
  :retreated(if refusal is some(reason) { :refused(reason) } else { :canceled })
}

spec fn keeps_receipts(was: Store, now: Store) -> Bool { now.receipts.starts_with(was.receipts) }

spec fn is_still_unfinished(was: Store, now: Store, terms: Terms) -> Bool {
  now.has_unfinished(terms) and now.receipts == was.receipts
}

// It says `moved` only if the target has shown its copy, and else the source never handed over.
spec fn has_true_receipt(was: Store, now: Store, terms: Terms, start: Records) -> Bool {
  now.receipts.last() is some(receipt)
    and now.has_ended(was, terms, receipt.ending)
    and if receipt.ending == :moved { has_published(start) } else { has_kept_original(start) }
}

fn take_step(
  edit source: Store,
  edit target: Store,
  terms: Terms,
  manifest: Manifest?,
  batch: BatchSectors,
) {
  // This ties the code to the laws in proved.stet.
  claim can_follow(records(old source, old target, terms.id), records(source, target, terms.id))

  spec was = records(old source, old target, terms.id)
  spec step = next_step(was.source, was.target)
  claim if target.phase_of(terms.id) == :swept { was.target == :swept }
  claim source.changed_only(old source, terms.id) and target.changed_only(old target, terms.id)

  // `settle` works out its outcome from these.
  claim if fails Refusal(_) { records(source, target, terms.id) == was }
  claim if source.phase_of(terms.id) == :withdrawn { was.source == :withdrawn }
  claim withdraw never called
  claim (publish returned _) == (succeeds and step == :publish)
  claim (hand_over returned _) == (succeeds and step == :hand_over)
  claim (publish called) == (step == :publish)
  claim if succeeds and step == :hand_over { source.phase_of(terms.id) == :handed_over }

  // A job's record only goes when its receipt comes, and a retreat keeps its reason until then.
  claim if (old source).has_unfinished(terms) {
    if source.phase_of(terms.id) is not none {
      is_still_unfinished(old source, source, terms)
        and (was.source != :withdrawn or identical(source, old source))
    } else if was.source == :withdrawn {
      source.has_ended(
        old source,
        terms,
        ending_of(:retreated((old source).intents[terms.id].refusal)),
      )
    } else {
      source.has_ended(old source, terms, :moved)
    }
  }

  claim if was.source is none { identical(source, old source) }
  claim keeps_receipts(old source, source) and keeps_receipts(old target, target)

  // A copy starts from the manifest's first unit, and is only complete at its last.
  claim if was.target is none { copied(target, terms.id) == 0 }
  claim before Store.record(_, saved, _) { saved.phase != :complete }
  claim before Store.advance(_, _, phase, saved, _) {
    if phase == :complete { manifest is some(work) and saved.copied == work.units }
  }

  // A step that succeeds has brought the end nearer.
  claim if succeeds and step is not :done | :mismatch {
    work_left(source, target, terms.id, manifest)
      < work_left(old source, old target, terms.id, manifest)
  }

  // Split files are held for as long as the source keeps the original.
  claim every file: NodeId {
    if (old source).is_split_by(terms.id, file) and source.phase_of(terms.id) is not none {
      source.is_split_by(terms.id, file)
    }
  }

  claim before delete_hidden { was.target == :published or was.source == :withdrawn }
  claim before hand_over { (old target).phase_of(terms.id) == :complete }
  claim before publish { (old source).phase_of(terms.id) == :handed_over }

  match next_step(source.phase_of(terms.id), target.phase_of(terms.id)) {
    :accept if manifest is some(work) => accept(edit target, terms, work)
    :copy_batch if manifest is some(work) =>
      copy_batch(edit source, edit target, terms, work, batch)
    :hand_over if manifest is some(work) => {
      old_disks.mend_links(source, edit target, work)
      hand_over(edit source, terms)
    }
    :accept | :copy_batch | :hand_over => panic("an offered folder has a manifest")
    :publish => publish(edit target, terms)
    :delete_original => delete_hidden(edit source, terms)
    :withdraw_swept => fail Refusal.swept  // `settle` withdraws the offer, as after any refusal.
    :discard_copy => delete_hidden(edit target, terms)
    :forget_on_source => source.forget(terms.id)
    :forget_on_target => target.forget(terms.id)
    :done | :mismatch => {}
  }
}

// Returns none if the move is past copying.
fn manifest_for(source: Store, target: Store, terms: Terms) -> Manifest? {
  offer = try source.intents.get(terms.id)
  if offer.phase != :offered or target.phase_of(terms.id) == :swept { return none }
  first_node = target.intents.get(terms.id)?.progress.first_node else target.tree.next_id
  manifest_of(source, offer, first_node)
}

fn manifest_of(source: Store, offer: Intent, first_node: NodeId) -> Manifest {
  folders = offer.terms.folders.map(folder => {
    held_slot(source, folder.from).route() else panic("an offered folder can't be removed")
  })

  inward = old_disks.links_to_rewrite(source.tree, folders, offer.inward_links)
  Manifest.of(source.tree, folders, offer.terms, inward, first_node)
}

// Records the move on the target, and starts the hidden copy. Anything may have happened there
// since the offer was made.
fn accept(edit target: Store, terms: Terms, manifest: Manifest) {
  for folder in terms.folders {
    if slot_at(target.tree, folder.to).node is not none { fail Refusal.exists(path_of(folder.to)) }
  }

  target.check_can_hold(terms.folders.map(folder => folder.to))
  check_room(target, manifest)

  copies = List.filled_by(terms.folders.size, index => NodeId(manifest.first_node + index))
  create = copies.map(id => Edit.new_folder(id))
  var draft = Draft.new(create + terms.hide(copies, manifest.end_node))
  draft.add(:reserve_ids_below(manifest.end_node))

  progress = Progress { first_node: manifest.first_node, copied: 0 }
  target.record(Intent { terms, phase: :copying, progress }, draft)
}

fn check_room(target: Store, manifest: Manifest) {
  if manifest.sectors() > target.free_sectors() { fail Refusal.disk_full }
}

// Copies the next batch, and saves the new position in the same write.
fn copy_batch(
  edit source: Store,
  edit target: Store,
  terms: Terms,
  manifest: Manifest,
  batch: BatchSectors,
) {
  spec start = copied(old target, terms.id)

  // The position only moves past units whose tasks are saved with it, and `complete` is only saved
  // at the end of the manifest.
  claim Store.record never called
  claim before Store.advance(_, _, _, saved, draft) {
    any Manifest.tasks(_, from, to) returned tasks {
      from == start and to == saved.copied and does_all(draft.edits, tasks)
    }
  }

  claim before Store.advance(_, _, saved_phase, saved, _) {
    saved.copied == min(start + batch, manifest.units)
      and (saved_phase == :complete) == (saved.copied == manifest.units)
  }

  claim if succeeds {
    copied(target, terms.id) == min(start + batch, manifest.units)
  }

  // This is the most that an interruption can waste, in names and sectors, and in bytes read.
  claim draft_of.calls.size <= 1
  claim before draft_of(_, _, tasks) {
    start > manifest.units or tasks.sum(task => task.units()) <= batch
  }

  claim if start <= manifest.units {
    source.traffic().bytes_read - (old source).traffic().bytes_read <= 512 * batch
  }

  var progress = copy progress_of(target, terms)
  end = min(progress.copied + batch, manifest.units)
  draft = draft_of(edit source, edit target, manifest.tasks(progress.copied, end))
  progress.copied = end
  phase: Phase = if end == manifest.units { :complete } else { :copying }
  target.advance(terms.id, phase, progress, draft)
}

// Copies the tasks' contents to the target's free sectors, and returns the edits that will use
// them.
fn draft_of(edit source: Store, edit target: Store, take tasks: List<Task>) -> Draft {
  claim if succeeds { does_all(result.edits, old tasks) }
  claim source.traffic().bytes_read - (old source).traffic().bytes_read
    <= 512 * (old tasks).sum(task => task.units())

  // Each file gets the bytes that were just read from its own run of sectors.
  claim before Store.append_without_room_check(_, _, file, contents) {
    last Store.read_run(_, sector, size) returned bytes
      and bytes == contents
      and (old tasks).has(:contents(Run { file, sector, size }))
  }

  var draft = Draft.new()
  for index, task in take tasks {
    invariant source.traffic().bytes_read - (old source).traffic().bytes_read
      <= 512 * (old tasks)[..index].sum(done => done.units())

    match take task {
      :new_node(create, link) => {
        draft.add(create)
        draft.add(link)
      }
      :hard_link(link) => draft.add(link)
      :contents(run) => {
        contents = source.read_run(run.sector, run.size)
        target.append_without_room_check(edit draft, run.file, contents)
      }
    }
  }

  draft
}

spec fn copied(target: Store, id: MoveId) -> Int { target.intents.get(id)?.progress.copied else 0 }

// Whether the edits are those that the tasks call for, in order, and no others.
spec fn does_all(edits: [Edit], tasks: [Task]) -> Bool {
  task = tasks.last() else return edits.is_empty()
  count = if task is :new_node(_, _) { 2 } else { 1 }
  if edits.size < count { return false }
  final = edits[edits.size - 1]
  does_all(edits[..edits.size - count], tasks[..tasks.size - 1]) and match task {
    :new_node(create, link) => edits[edits.size - 2] == create and final == link
    :hard_link(link) => final == link
    :contents(run) => final is :append(file, more) and file == run.file and more.size == run.size
  }
}

// The decisive write. It hides the originals, and records that the folders are the target's.
fn hand_over(edit source: Store, terms: Terms) {
  // Rule 7. One write takes every folder out of its place.
  claim Store.record.calls.size <= 1
  claim before Store.record(_, _, draft) {
    every folder in terms.folders { draft.edits.has(held_slot(old source, folder.from).unlink()) }
  }

  slots = terms.folders.map(folder => held_slot(source, folder.from))
  originals = slots.map(slot => slot.node else panic("an offered folder can't be removed"))
  hide = Draft.new(terms.hide(originals, source.tree.next_id) + slots.map(slot => slot.unlink()))
  offer = source.intents.get(terms.id) else panic("the folder is offered")

  // A split file stays held, or a write to its outside name would change the hidden original.
  source.record(Intent { terms, phase: :handed_over, linked_outside: offer.linked_outside }, hide)
}

fn publish(edit target: Store, terms: Terms) {
  // Rule 7. One write puts each copy in its own place.
  claim Store.record.calls.size <= 1
  claim before Store.record(_, _, draft) {
    every index in 0..terms.folders.size {
      draft.edits.get(index) == held_slot(old target, terms.folders[index].to)
        .link_to(progress_of(old target, terms).first_node + index)
    }
  }

  first_node = progress_of(target, terms).first_node
  var show = Draft.new()
  for index, folder in terms.folders {
    show.add(held_slot(target, folder.to).link_to(first_node + index))
  }

  show.add(:unlink(hidden_root, terms.hidden_name()))
  target.record(Intent { terms, phase: :published }, show)
}

fn delete_hidden(edit store: Store, terms: Terms) { store.forget(terms.id, unlink_hidden(terms)) }

fn unlink_hidden(terms: Terms) -> Draft { Draft.new([:unlink(hidden_root, terms.hidden_name())]) }

fn progress_of(target: Store, terms: Terms) -> Progress {
  target.intents.get(terms.id)?.progress else panic("the target has accepted the move")
}

fn held_slot(store: Store, names: FolderPath) -> Slot {
  slot_at(store.tree, names) catch _ { panic("the folders above a held path can't be removed") }
}
