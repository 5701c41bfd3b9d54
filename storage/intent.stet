// The record that each of two volumes keeps of a move between them.

// How far a move has come, as one volume knows it.
pub type Phase =
  // On the source:
  | offered      // The folder is visible here, and can't be changed.
  | withdrawn    // The folder is staying here. The target may still have a copy to discard.
  | handed_over  // The folder is the target's now. The original is kept under a hidden name.
  // On the target:
  | copying      // Part of the folder is here, under a hidden name.
  | complete     // All of it is, and only the source knows whose it is.
  | published    // The folder is visible here. The source may still have the original to delete.
