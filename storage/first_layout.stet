// Recognizes what the first two releases saved. Their offers have no list of links, and today's
// types read that as an empty list. These types can't read an offer that has one.

import bytes { Bytes }
import uuid { Uuid }
import ./intent { MoveId, Phase, Progress, Terms }
import ./tree { Edit, NodeId, Tree }

data Intent { terms: Terms, phase: Phase, progress: Progress, linked_outside: Set<NodeId> }

data Snapshot { id: Uuid, data_sectors: Size, tree: Tree, intents: Map<MoveId, Intent> }
Snapshot is Bytes { is_saved = true }

data IntentChange { id: MoveId, intent: Intent }

data Record { edits: List<Edit>, move: IntentChange }
Record is Bytes { is_saved = true }

pub fn fits_snapshot(saved: [u8]) -> Bool { bytes.try_decode<Snapshot>(saved) is not none }

// Whether they saved this record, and it has an intent.
pub fn fits_record(saved: [u8]) -> Bool { bytes.try_decode<Record>(saved) is not none }
