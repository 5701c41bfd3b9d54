// A volume's room for names, which is its room for all but the files' contents.
//
// All of that has to fit in one snapshot. So each thing has a weight, which is the most bytes that
// it can take there, and is worked out beside its type. A snapshot has room for two catalogs:
// - The first is for the tree and the records of moves onto the volume.
// - The second is for receipts and the records of moves off it, so that those can start when the
//   first is full.
//
// A record that overflows the second takes the rest from the first. Receipts never do, counting
// those that unfinished jobs will leave. So they can't stop a move that has begun, either from this
// volume or onto it.

import ./intent { Intent, Receipt }
import ./tree { Tree }

// Anything less has too little room for an empty volume's own records.
pub type CatalogCapacity = Size where it >= 1024

pub fn snapshot_limit_for(catalog_capacity: CatalogCapacity) -> Size { 2 * catalog_capacity }

// The weights of a volume's records and receipts, summed as they come and go. A job's record is as
// long as its list, so a change that isn't the job's own shouldn't have to read it. These are never
// saved. The tree's weight is, so the tree keeps that itself.
pub type Room {
  catalog_size: Int,
  pub readonly incoming: Size = 0,  // The records of moves onto this volume.
  pub readonly outgoing: Size = 0,  // Those of moves off it.
  pub readonly receipts: Size = 0,
  receipts_to_come: Size = 0,  // The part of `outgoing` that will stay as receipts.
}

// A journal rounds its limit up to whole sectors, and the catalogs share what that adds.
pub fn Room.new(snapshot_limit: Int) -> Room { Room { catalog_size: snapshot_limit / 2 } }

// Whether there's room for a change that adds this much weight, unless it makes an offer. One that
// adds none always fits, even if the first catalog is past full.
pub fn Room.fits(self, tree: Tree, growth: Int) -> Bool {
  overflow = max(@second_catalog() - @catalog_size, 0)
  growth <= 0 or @first_catalog(tree) + overflow + growth <= @catalog_size
}

// Whether there's room for a change that adds this much weight by making an offer. It can use
// what's left of both catalogs, but any receipt that it will leave has to fit in the second.
pub fn Room.fits_offer(self, tree: Tree, growth: Int, offer: Intent) -> Bool {
  @first_catalog(tree) + @second_catalog() + growth <= 2 * @catalog_size
    and @receipts + @receipts_to_come + offer.receipt_weight() <= @catalog_size
}

pub fn Room.add_intent(edit self, intent: Intent) { @count_intent(intent, 1) }

pub fn Room.remove_intent(edit self, intent: Intent) { @count_intent(intent, -1) }

pub fn Room.add_receipt(edit self, receipt: Receipt) { @receipts += receipt.weight() }

pub fn Room.remove_receipt(edit self, receipt: Receipt) { @receipts -= receipt.weight() }

fn Room.first_catalog(self, tree: Tree) -> Int { tree.weight + @incoming }

fn Room.second_catalog(self) -> Int { @receipts + @outgoing }

fn Room.count_intent(edit self, intent: Intent, sign: Int) {
  @receipts_to_come += sign * intent.receipt_weight()
  if intent.is_on_source() {
    @outgoing += sign * intent.weight()
  } else {
    @incoming += sign * intent.weight()
  }
}
