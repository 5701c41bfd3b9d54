// The terms that the claims in mover.stet and copier.stet are written in. None of this runs.

import ../storage/intent { Ending, MoveId, Terms }
import ../storage/store { Store }
import ../storage/tree { Edit }
import ./manifest { Manifest, Task }
import ./mover { Outcome }
import ./protocol { Records, next_step }
import ./steps { hand_over, publish }

pub spec fn records(source: Store, target: Store, id: MoveId) -> Records {
  Records { source: source.phase_of(id), target: target.phase_of(id) }
}

// An upper bound on the writes that a move still needs, whether it finishes or retreats.
pub spec fn work_left(source: Store, target: Store, id: MoveId, manifest: Manifest?) -> Int {
  units = manifest?.units else 0
  match next_step(source.phase_of(id), target.phase_of(id)) {
    :accept => 6 + units
    :copy_batch => 5 + max(units - copied(target, id), 0)
    :hand_over => 4
    :publish | :withdraw_swept => 3
    :delete_original | :discard_copy => 2
    :forget_on_target => if source.phase_of(id) is none { 1 } else { 2 }
    :forget_on_source => 1
    :done | :mismatch => 0
  }
}

pub spec fn has_published(was: Records) -> Bool { was.target == :published or publish returned _ }

pub spec fn has_kept_original(was: Records) -> Bool {
  was.source is some(:offered | :withdrawn)
    and was.target != :published
    and hand_over never returned _
    and publish never called
}

pub spec fn ending_of(outcome: Outcome) -> Ending {
  :retreated(refusal) = outcome else return :moved
  :retreated(if refusal is some(reason) { :refused(reason) } else { :canceled })
}

pub spec fn keeps_receipts(was: Store, now: Store) -> Bool {
  now.receipts.starts_with(was.receipts)
}

pub spec fn is_still_unfinished(was: Store, now: Store, terms: Terms) -> Bool {
  now.has_unfinished(terms) and now.receipts == was.receipts
}

// It says `moved` only if the target has shown its copy, and else the source never handed over.
pub spec fn has_true_receipt(was: Store, now: Store, terms: Terms, start: Records) -> Bool {
  now.receipts.last() is some(receipt)
    and now.has_ended(was, terms, receipt.ending)
    and if receipt.ending == :moved { has_published(start) } else { has_kept_original(start) }
}

pub spec fn copied(target: Store, id: MoveId) -> Int {
  target.intents.get(id)?.progress.copied else 0
}

// Whether the edits are those that the tasks call for, in order, and no others.
pub spec fn does_all(edits: [Edit], tasks: [Task]) -> Bool {
  task = tasks.last() else return edits.is_empty()
  count = if task is :new_node(_, _) { 2 } else { 1 }
  if edits.size < count { return false }
  final = edits[edits.size - 1]
  does_all(edits[..edits.size - count], tasks[..tasks.size - 1]) and match task {
    :new_node(create, link) => edits[edits.size - 2] == create and final == link
    :hard_link(link) => final == link
    :contents(run) => final is :append(file, more) and file == run.file and more.size == run.size
  }
}
