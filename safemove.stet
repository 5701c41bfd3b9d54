// Moves whole folders between two simulated volumes, so that unplugging either never loses a file.

pub module

part volume

import uuid
import ./moving/mover
import ./storage/disk
import ./storage/intent { Intent, Terms }
import ./storage/refusal
import ./storage/route { Slot, locate, resolve }
import ./storage/store { Draft, Store }

// The failure of a call that needed a volume which was unplugged. The call may have taken effect.
pub type Unplugged = disk.Unplugged

// The failure of a call that a volume turned down. No file or folder has changed.
pub type Refusal = refusal.Refusal

// The most that's copied between two saves of a move's progress, in sectors of 512 bytes. Each name
// counts as a sector too.
pub type BatchSectors = mover.BatchSectors

pub const default_batch_sectors = 128

// Moves the folder at `from` on the source, so that it becomes `to` on the target. Nothing may be
// at `to` yet, and the folder that will hold it has to exist.
//
// After a `Refusal`, the folder is still on the source.
pub fn move_folder(
  edit source: Volume,
  from: Str,
  edit target: Volume,
  to: Str,
  batch_sectors: BatchSectors = default_batch_sectors,
) fails Unplugged | Refusal uses Random {
  check_pair(source, target)
  origin = source.slot_to_change(from)
  folder = origin.route() else fail Refusal.missing(from)
  if source.kind_of(folder.node()) != :folder { fail Refusal.not_a_folder(from) }

  terms = Terms {
    id: uuid.v4(Random.bytes(16)),
    source: source.store.id,
    target: target.store.id,
    from: origin.names(),
    to: target.free_slot(to).names(),
  }

  source.store.record(Intent { terms, phase: :offered })
  match mover.settle(edit source.store, edit target.store, terms, batch_sectors) {
    :moved => {}
    :retreated(some(reason)) => fail reason
    :retreated(none) | :mismatched => panic("only this call has seen the move")
  }
}

fn check_pair(one: Volume, other: Volume) {
  one.store.check_mounted()
  other.store.check_mounted()
  if one.store.id == other.store.id { fail Refusal.same_volume }
}
