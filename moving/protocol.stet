// Decides what a move does next, from the two volumes' intent records alone. A new move and a
// recovery both follow this table, and each step changes one record on one volume.
//
//     source    offered ──────────────────────▶ handed_over ─────────────▶ (none)
//     target            copying … ▶ complete ──────────────▶ published ──────────▶ (none)
//
// `hand_over` is the decisive write. Until then the source can withdraw, and after it the move can
// only finish. The target can sweep a copy until it's complete, since the source can't have handed
// over before that. It keeps the record, or the source would offer the folder again.

import ../storage/intent { Phase }

pub type Step =
  | accept
  | copy_batch
  | hand_over
  | publish
  | delete_original
  | withdraw_swept
  | discard_copy
  | forget_on_source
  | forget_on_target
  | done
  | mismatch

pub table next_step(source: Phase?, target: Phase?) -> Step {
  some(:offered)     | none                              => :accept
  some(:offered)     | some(:copying)                    => :copy_batch
  some(:offered)     | some(:complete)                   => :hand_over
  some(:handed_over) | some(:complete)                   => :publish
  some(:handed_over) | some(:published)                  => :delete_original
  none               | some(:published)                  => :forget_on_target
  some(:offered)     | some(:swept)                      => :withdraw_swept
  some(:withdrawn)   | some(:copying) or some(:complete) => :discard_copy
  some(:withdrawn)   | some(:swept)                      => :forget_on_target
  some(:withdrawn)   | none                              => :forget_on_source
  none               | none                              => :done
  // Only an out-of-date copy of a volume gets here. A record that's missing proves nothing then, so
  // it's never a reason to delete.
  _                  | _                                 => :mismatch
}

// The two volumes' records of one move.
pub spec data Records { source: Phase?, target: Phase? }

pub spec fn Records.are_absent(self) -> Bool { @source is none and @target is none }

// Whether one write can take the records from `was` to `now`. It may have been lost, it may be the
// source's withdrawal or the target's sweep, or it's the next step.
pub spec fn can_follow(was: Records, now: Records) -> Bool {
  now == was
    or (was.source == :offered and now == Records { ..was, source: :withdrawn })
    or (was.target == :copying and now == Records { ..was, target: :swept })
    or match next_step(was.source, was.target) {
      :accept => now == Records { ..was, target: :copying }
      :copy_batch => now == Records { ..was, target: :complete }
      :hand_over => now == Records { ..was, source: :handed_over }
      :publish => now == Records { ..was, target: :published }
      :delete_original | :forget_on_source => now == Records { ..was, source: none }
      :discard_copy | :forget_on_target => now == Records { ..was, target: none }
      :withdraw_swept | :done | :mismatch => false
    }
}
