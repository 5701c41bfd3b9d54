// Sums up a volume's intent records as they come and go. A job's record is as long as its list, so
// a change that isn't the job's own shouldn't have to read it. This is never saved.

import ./intent { Intent }
import ./paths { HeldPaths }

pub type Ledger {
  pub readonly incoming_weight: Size = 0,   // The records of moves onto this volume.
  pub readonly outgoing_weight: Size = 0,   // Those of moves off it.
  pub readonly receipts_to_come: Size = 0,  // The part of those that will stay as receipts.
  pub readonly held: HeldPaths = HeldPaths.new(),
}

pub fn Ledger.new() -> Ledger { Ledger {} }

pub fn Ledger.add(edit self, intent: Intent) {
  @weigh(intent, 1)
  intent.each_held(path => @held.add(path))
}

pub fn Ledger.remove(edit self, intent: Intent) {
  @weigh(intent, -1)
  intent.each_held(path => @held.remove(path))
}

fn Ledger.weigh(edit self, intent: Intent, sign: Int) {
  @receipts_to_come += sign * intent.receipt_weight()
  if intent.is_on_source() {
    @outgoing_weight += sign * intent.weight()
  } else {
    @incoming_weight += sign * intent.weight()
  }
}
