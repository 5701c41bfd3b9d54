// Moves whole folders between two simulated volumes, so that unplugging either never loses a file.

pub module

part volume

import ./storage/disk
import ./storage/refusal

// The failure of a call that needed a volume which was unplugged. The call may have taken effect.
pub type Unplugged = disk.Unplugged

// The failure of a call that a volume turned down. No file or folder has changed.
pub type Refusal = refusal.Refusal
