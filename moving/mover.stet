// Settles a move between two stores, by taking the protocol's steps until none is left.

import ../old_disks
import ../storage/intent { Terms }
import ../storage/refusal { Refusal }
import ../storage/store { Store }
import ../storage/tree { NodeId }
import ./alone { withdraw }
import ./copier { BatchSectors, copy_batch }
import ./manifest { Manifest }
import ./protocol { can_follow, next_step }
import ./specs {
  copied, ending_of, has_kept_original, has_published, has_true_receipt, is_still_unfinished,
  keeps_receipts, records, work_left,
}
import ./steps { accept, delete_hidden, hand_over, manifest_for, publish }

pub type Outcome =
  | moved                // The folder is on the target.
  | retreated(Refusal?)  // It's on the source. A single move only remembers the reason `swept`.
  | mismatched           // The volumes' records contradict each other, so nothing was touched.

pub Outcome is Shown {
  fn text(self) -> Text {
    match self {
      :moved => "moved"
      :retreated(none) => "retreated"
      :retreated(some(reason)) => "retreated, because {reason}"
      :mismatched => "left alone, because the volumes' records contradict each other"
    }
  }
}

// Takes a move from wherever it stands to its end.
pub fn settle(
  edit source: Store,
  edit target: Store,
  terms: Terms,
  batch: BatchSectors,
) -> Outcome {
  spec was = records(old source, old target, terms.id)
  claim if succeeds and result is not :mismatched {
    source.phase_of(terms.id) is none and target.phase_of(terms.id) is none
  }

  // `moved` means that the target has shown its copy, and that the source never took it back.
  claim if succeeds and result is :moved and not was.are_absent() {
    has_published(was) and was.source != :withdrawn and withdraw never called
  }

  // `retreated` means that the original was never hidden, and that the copy was never shown.
  claim if succeeds and result is :retreated(_) { has_kept_original(was) }
  claim if fails Refusal(_) { has_kept_original(was) }

  claim source.changed_only(old source, terms.id) and target.changed_only(old target, terms.id)
  claim if next_step(was.source, was.target) == :mismatch {
    succeeds and result is :mismatched and identical((source, target), (old source, old target))
  } else {
    fails or result is not :mismatched
  }

  // Rule 8. However the call ends, a job is still unfinished or has one receipt, which is true.
  spec is_job = (old source).has_unfinished(terms)
  claim if is_job {
    is_still_unfinished(old source, source, terms)
      or has_true_receipt(old source, source, terms, was)
  }

  claim if is_job and succeeds and result is not :mismatched {
    source.has_ended(old source, terms, ending_of(result))
  }

  claim if succeeds and result is :retreated(none) { was.source == :withdrawn }

  // A swept move copies nothing and retreats for that reason. Settling never sweeps one.
  claim if was.target == :swept {
    accept never called and copy_batch never called and hand_over never called
  }

  claim if succeeds and was.source == :offered and was.target == :swept {
    result == :retreated(:swept)
  }

  claim if target.phase_of(terms.id) == :swept { was.target == :swept }

  claim keeps_receipts(old source, source) and keeps_receipts(old target, target)

  manifest = manifest_for(source, target, terms)
  var outcome: Outcome = if source.phase_of(terms.id) == :withdrawn {
    :retreated(source.intents[terms.id].refusal)
  } else {
    :moved
  }

  loop {
    spec now = records(source, target, terms.id)

    decreases work_left(source, target, terms.id, manifest)

    // Records that agree never come to contradict each other.
    invariant if next_step(was.source, was.target) == :mismatch {
      identical((source, target), (old source, old target))
    } else {
      next_step(now.source, now.target) != :mismatch
    }

    invariant source.changed_only(old source, terms.id)
    invariant target.changed_only(old target, terms.id)
    invariant keeps_receipts(old source, source) and keeps_receipts(old target, target)

    // The outcome so far is the one that the records are heading for.
    invariant outcome is not :mismatched
    invariant if outcome is :retreated(_) {
      now.source == :withdrawn or now.are_absent()
    } else {
      now.source != :withdrawn and was.source != :withdrawn and withdraw never called
    }

    invariant if next_step(was.source, was.target) != :mismatch
        and (outcome is :retreated(_) or now.source == :offered) {
      has_kept_original(was)
    }

    invariant if outcome is :moved and (now.target == :published or now.are_absent()) {
      was.are_absent() or has_published(was)
    }

    invariant if is_job {
      source.has_ended(old source, terms, ending_of(outcome))
        or is_still_unfinished(old source, source, terms)
    }

    invariant if is_job and now.source == :withdrawn {
      outcome == :retreated(source.intents[terms.id].refusal)
    }

    invariant if outcome is :retreated(none) { was.source == :withdrawn }
    invariant if is_job and outcome is :moved and now.source is none { has_published(was) }

    invariant if now.target == :swept { was.target == :swept }
    invariant if was.target == :swept {
      accept never called
        and copy_batch never called
        and hand_over never called
        and (now == was or outcome is :retreated(_))
    }

    invariant if was.source == :offered and was.target == :swept {
      now == was or outcome == :retreated(:swept)
    }

    match next_step(source.phase_of(terms.id), target.phase_of(terms.id)) {
      :done => return outcome
      :mismatch => return :mismatched
      else => take_step(edit source, edit target, terms, manifest, batch) catch Refusal(reason) {
        withdraw(edit source, terms, reason)
        outcome = :retreated(reason)
      }
    }
  }
}

fn take_step(
  edit source: Store,
  edit target: Store,
  terms: Terms,
  manifest: Manifest?,
  batch: BatchSectors,
) {
  // This ties the code to the laws in proved.stet.
  claim can_follow(records(old source, old target, terms.id), records(source, target, terms.id))

  spec was = records(old source, old target, terms.id)
  spec step = next_step(was.source, was.target)
  claim if target.phase_of(terms.id) == :swept { was.target == :swept }
  claim source.changed_only(old source, terms.id) and target.changed_only(old target, terms.id)

  // `settle` works out its outcome from these.
  claim if fails Refusal(_) { records(source, target, terms.id) == was }
  claim if source.phase_of(terms.id) == :withdrawn { was.source == :withdrawn }
  claim withdraw never called
  claim (publish returned _) == (succeeds and step == :publish)
  claim (hand_over returned _) == (succeeds and step == :hand_over)
  claim (publish called) == (step == :publish)
  claim if succeeds and step == :hand_over { source.phase_of(terms.id) == :handed_over }

  // A job's record only goes when its receipt comes, and a retreat keeps its reason until then.
  claim if (old source).has_unfinished(terms) {
    if source.phase_of(terms.id) is not none {
      is_still_unfinished(old source, source, terms)
        and (was.source != :withdrawn or identical(source, old source))
    } else if was.source == :withdrawn {
      source.has_ended(
        old source,
        terms,
        ending_of(:retreated((old source).intents[terms.id].refusal)),
      )
    } else {
      source.has_ended(old source, terms, :moved)
    }
  }

  claim if was.source is none { identical(source, old source) }
  claim keeps_receipts(old source, source) and keeps_receipts(old target, target)

  // A copy starts from the manifest's first unit, and is only complete at its last.
  claim if was.target is none { copied(target, terms.id) == 0 }
  claim before Store.record(_, saved, _) { saved.phase != :complete }
  claim before Store.advance(_, _, phase, saved, _) {
    if phase == :complete { manifest is some(work) and saved.copied == work.units }
  }

  // A step that succeeds has brought the end nearer.
  claim if succeeds and step is not :done | :mismatch {
    work_left(source, target, terms.id, manifest)
      < work_left(old source, old target, terms.id, manifest)
  }

  // Split files are held for as long as the source keeps the original.
  claim every file: NodeId {
    if (old source).is_split_by(terms.id, file) and source.phase_of(terms.id) is not none {
      source.is_split_by(terms.id, file)
    }
  }

  claim before delete_hidden { was.target == :published or was.source == :withdrawn }
  claim before hand_over { (old target).phase_of(terms.id) == :complete }
  claim before publish { (old source).phase_of(terms.id) == :handed_over }

  match next_step(source.phase_of(terms.id), target.phase_of(terms.id)) {
    :accept if manifest is some(work) => accept(edit target, terms, work)
    :copy_batch if manifest is some(work) =>
      copy_batch(edit source, edit target, terms, work, batch)
    :hand_over if manifest is some(work) => {
      old_disks.mend_links(source, edit target, work)
      hand_over(edit source, terms)
    }
    :accept | :copy_batch | :hand_over => panic("an offered folder has a manifest")
    :publish => publish(edit target, terms)
    :delete_original => delete_hidden(edit source, terms)
    :withdraw_swept => fail Refusal.swept  // `settle` withdraws the offer, as after any refusal.
    :discard_copy => delete_hidden(edit target, terms)
    :forget_on_source => source.forget(terms.id)
    :forget_on_target => target.forget(terms.id)
    :done | :mismatch => {}
  }
}
