// Sums up a volume's intent records as they come and go. A job's record is as long as its list, so
// a change that isn't the job's own shouldn't have to read it. This is never saved.

import ./intent { Intent }

pub type Ledger {
  pub readonly incoming_weight: Size = 0,  // The records of moves onto this volume.
  pub readonly outgoing_weight: Size = 0,  // Those of moves off it.
}

pub fn Ledger.new() -> Ledger { Ledger {} }

pub fn Ledger.add(edit self, intent: Intent) { @count(intent, 1) }

pub fn Ledger.remove(edit self, intent: Intent) { @count(intent, -1) }

fn Ledger.count(edit self, intent: Intent, sign: Int) {
  if intent.is_on_source() {
    @outgoing_weight += sign * intent.weight()
  } else {
    @incoming_weight += sign * intent.weight()
  }
}
