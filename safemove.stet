// Moves whole folders between two simulated volumes, so that unplugging either never loses a file.
//
// This file has the calls that need both volumes. volume.stet has those that work on one.

pub module

part volume

import uuid
import ./moving/alone
import ./moving/copier
import ./moving/links
import ./moving/mover
import ./moving/steps
import ./storage/disk
import ./storage/intent { Intent, Pair, Terms }
import ./storage/refusal
import ./storage/room
import ./storage/route { Slot, hidden_prefix, locate, path_of, resolve, resolve_to_read }
import ./storage/store { Draft, Store }
import ./storage/tree { Branches, NodeId, Tree }

// The failure of a call that needed a volume which was unplugged. The call may have taken effect.
pub type Unplugged = disk.Unplugged

// The failure of a call that a volume turned down. No file or folder has changed.
pub type Refusal = refusal.Refusal

// The most that's copied between two saves of a move's progress, in sectors of 512 bytes. Each name
// counts as a sector too.
pub type BatchSectors = copier.BatchSectors

pub const default_batch_sectors = 128

// What to do if a file has hard links both inside and outside what moves, since two volumes can't
// share contents. With `split`, the names outside keep the file and those inside get a copy. A name
// in the hidden original of an unfinished move counts as outside too.
pub type OutsideLinks = refuse | split

pub type MoveId = intent.MoveId
pub type Phase = intent.Phase
pub type Outcome = mover.Outcome
pub type Ending = intent.Ending
pub type RetreatReason = intent.RetreatReason

// One of a job's folders. `from` is on the source, and `to` is on the target.
pub data FolderMove { from: Text, to: Text }

// What `recover` did about a move, or about one of a job's folders.
pub data Recovered { id: MoveId, from: Text, to: Text, outcome: Outcome }

// Moves the folder at `from` on the source, so that it becomes `to` on the target. Nothing may be
// at `to` yet, and the folder that will hold it has to exist.
//
// After a `Refusal`, the folder is still on the source. After `Unplugged`, mount the volume again
// and call `recover`.
pub fn move_folder(
  edit source: Volume,
  from: Str,
  edit target: Volume,
  to: Str,
  batch_sectors: BatchSectors = default_batch_sectors,
  outside_links: OutsideLinks = :refuse,
) fails Unplugged | Refusal uses Random {
  claim succeeds == (mover.settle returned :moved)
  claim if succeeds { steps.publish returned _ }
  claim if fails Refusal(_) {
    steps.hand_over never returned _ and steps.publish never called
  }

  // The offer holds every file that was found to have a name outside the folder.
  claim before mover.settle(offering, _, terms, _) {
    holds_split_files(offering, terms, outside_links)
  }

  offer = offer_for(source, [FolderMove { from, to }], target, outside_links, is_job: false)
  carry_out(edit source, edit target, offer, batch_sectors)
}

// Moves several folders as one job, so that they all move or all stay, and returns its id. Each has
// to meet the rules of `move_folder`, and no two folders or destinations may overlap. For links,
// the folders count as one.
//
// Once the source has recorded the job, it's in `pending_moves` or `receipts` until its receipt is
// cleared, even if this call fails. A job that's refused before that changes nothing.
//
// The list takes room for names on the target. So a job can be refused with `catalog_full` where
// one folder that holds the same folders would fit.
pub fn move_folders(
  edit source: Volume,
  folders: [FolderMove],
  edit target: Volume,
  batch_sectors: BatchSectors = default_batch_sectors,
  outside_links: OutsideLinks = :refuse,
) -> MoveId fails Unplugged | Refusal uses Random {
  claim succeeds == (mover.settle returned :moved)
  claim if succeeds { steps.publish returned _ }
  claim if fails Refusal(_) {
    steps.hand_over never returned _ and steps.publish never called
  }

  claim before mover.settle(offering, _, terms, _) {
    holds_split_files(offering, terms, outside_links)
  }

  // A job that's refused before it's recorded changes nothing, and one that succeeds has its
  // receipt.
  claim if fails Refusal(_) and mover.settle never called {
    identical((source, target), (old source, old target))
  }

  claim before mover.settle(offering, _, terms, _) {
    offering.has_unfinished(terms) and terms.folders.size == folders.size
  }

  claim if succeeds {
    any mover.settle(_, _, terms, _) returned _ {
      terms.id == result and source.store.has_ended(old source.store, terms, :moved)
    }
  }

  offer = offer_for(source, folders, target, outside_links, is_job: true)
  steps.check_fits(source.store, target.store, offer)

  id = offer.terms.id
  carry_out(edit source, edit target, offer, batch_sectors)
  id
}

// Finishes or undoes each unfinished move between two volumes, in either direction. It leaves alone
// any move to or from a third volume. If it's interrupted, call it again.
//
// Don't pass an out-of-date copy of a volume. The outcome may not be true of that copy, and the
// real volume may be left `mismatched` for good.
pub fn recover(
  edit one: Volume,
  edit other: Volume,
  batch_sectors: BatchSectors = default_batch_sectors,
) -> List<Recovered> fails Unplugged | Refusal {
  // A move is settled between its own two volumes, in its own direction, and reported as it was
  // settled.
  claim before mover.settle(source, target, terms, _) { terms.runs_between(source.id, target.id) }
  claim if succeeds {
    every move in result { was_settled_as(move) }
  }

  check_pair(one, other)

  var report = List<Recovered>()
  for terms in moves_between(one.store, other.store) {
    outcome = if terms.source == one.store.id {
      mover.settle(edit one.store, edit other.store, terms, batch_sectors)
    } else {
      mover.settle(edit other.store, edit one.store, terms, batch_sectors)
    }

    for folder in terms.folders {
      report.push(Recovered {
        id: terms.id,
        from: path_of(folder.from),
        to: path_of(folder.to),
        outcome,
      })
    }
  }

  report
}

// Checks a new move against both volumes, and returns the record that would start it.
fn offer_for(
  source: Volume,
  folders: [FolderMove],
  target: Volume,
  outside_links: OutsideLinks,
  is_job: Bool,
) -> Intent {
  check_pair(source, target)
  if folders.is_empty() { fail Refusal.no_folders }

  origins =
    folders.map(folder => source.slot(folder.from).route() else fail Refusal.missing(folder.from))
  source.store.check_can_hold(origins.map(origin => origin.names))
  for index, origin in origins {
    if source.kind_of(origin.node()) != :folder { fail Refusal.not_a_folder(folders[index].from) }
  }

  to_split = links.linked_outside(source.store.tree, origins)
  if outside_links == :refuse and to_split.first() is some((_, path)) {
    fail Refusal.linked_outside(path)
  }

  var pairs = List<Pair>()
  for index, folder in folders {
    pairs.push(Pair { from: origins[index].names, to: target.empty_slot(folder.to).names() })
  }

  target.store.check_can_hold(pairs.map(pair => pair.to))

  id = uuid.v4(Random.bytes(16))
  Intent {
    terms: Terms { id, source: source.store.id, target: target.store.id, folders: pairs, is_job },
    phase: :offered,
    linked_outside: Set.of(to_split.map(((file, _)) => file)),
    inward_links: links.coming_in(source.store.tree, origins),
  }
}

fn carry_out(edit source: Volume, edit target: Volume, offer: Intent, batch: BatchSectors) {
  proved require offer.phase == :offered
  claim if succeeds { steps.publish returned _ }

  source.store.record(offer)
  match mover.settle(edit source.store, edit target.store, offer.terms, batch) {
    :moved => {}
    :retreated(some(reason)) => fail reason
    :retreated(none) | :mismatched => panic("only this call has seen the move")
  }
}

spec fn was_settled_as(move: Recovered) -> Bool {
  any mover.settle(_, _, terms, _) returned outcome {
    terms.id == move.id and outcome == move.outcome
  }
}

spec fn holds_split_files(source: Store, terms: Terms, outside_links: OutsideLinks) -> Bool {
  any links.linked_outside(_, _) returned found {
    (outside_links == :split or found.is_empty())
      and every (file, _) in found { source.is_split_by(terms.id, file) }
  }
}

// Moves that have been decided come first, since they free space that the others may need.
fn moves_between(one: Store, other: Store) -> List<Terms> {
  claim every terms in result {
    terms.runs_between(one.id, other.id) or terms.runs_between(other.id, one.id)
  }

  var moves = Map<MoveId, Terms>()
  for terms in recorded_with(one, other) + recorded_with(other, one) {
    invariant every _, known in moves {
      known.runs_between(one.id, other.id) or known.runs_between(other.id, one.id)
    }

    moves[terms.id] = terms
  }

  moves.values().sorted_by(terms => {
    phases = [one.phase_of(terms.id), other.phase_of(terms.id)]
    phases.has(:offered) and not phases.has(:swept)
  })
}

// Returns the terms that a volume has of its moves to and from another. It copies no others, since
// a job's can be long.
fn recorded_with(own: Store, other: Store) -> List<Terms> {
  directions = [(own.id, other.id), (other.id, own.id)]
  own.intents.filter_map((_, pending) => {
    if directions.has((pending.terms.source, pending.terms.target)) { pending.terms } else { none }
  })
}

fn check_pair(one: Volume, other: Volume) {
  one.store.check_mounted()
  other.store.check_mounted()
  if one.store.id == other.store.id { fail Refusal.same_volume }
}
