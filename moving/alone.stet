// The two ways that one volume can call a move off without the other.

import ../storage/intent { Intent, Terms }
import ../storage/refusal { Refusal }
import ../storage/store { Store }
import ./steps { unlink_hidden }

// Decides that the folder stays where it is. With no refusal, the move is canceled, which the
// source can do alone.
pub fn withdraw(edit source: Store, terms: Terms, take refusal: Refusal?) {
  require source.phase_of(terms.id) == :offered

  // Only a job's offer has set room aside for a reason with a path.
  source.record(Intent {
    terms,
    phase: :withdrawn,
    refusal: if terms.is_job or refusal == :swept { refusal } else { none },
  })
}

// Drops an incomplete copy, which the target can do alone. The move can then only retreat.
pub fn sweep(edit target: Store, terms: Terms) {
  require target.phase_of(terms.id) == :copying

  target.record(Intent { terms, phase: :swept }, unlink_hidden(terms)) catch Refusal(_) {
    panic("a swept record takes less room than the one that it replaces")
  }
}
