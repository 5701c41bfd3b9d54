# Notes

## Open questions
- **What about a file with one hard link inside the folder and another outside?** SPEC.md says that
  files that shared contents still share them, but two volumes can't share. So such a move is
  refused, unless the caller asks to split the file in two.
- **How small is "one small batch"?** It's 128 sectors, or 64 KiB, unless the caller says otherwise.
  A name or a symbolic link counts as one sector however long it is, so a batch of very long ones is
  larger than that: 516 KiB for links of 4 KiB. Saving a batch may also rewrite the target's
  catalog, which isn't counted, and is 6 MB for 200,000 files. Both could be counted, at the cost of
  batches that vary in length and a catalog that's saved in pieces.
- **When should recovery retreat?** SPEC.md asks for resuming too, so a move finishes if it can. It
  retreats only if it was canceled, or the target can't take the folder when its turn comes.
- **Should one move wait for another to make room?** It doesn't. Of the moves that are still being
  copied, those recorded on `recover`'s first volume go first. So a move onto a full disk may retreat
  just before a move off it frees the room, and finish if the arguments are swapped. The alternative
  is to try a refused move again after the others.
- **Should an outcome be kept until it has been reported?** It isn't. If `recover` is unplugged, the
  next call doesn't list the moves that the first one ended, even those that retreated. So an empty
  report doesn't mean that a folder moved: look for it. The alternative is a record that stays until
  the caller clears it.
- **What if the other volume is gone for good?** Rule 3 forbids guessing, so the hidden data keeps its
  space and can be read, but nothing deletes it. A source that hasn't handed over can cancel. On one
  that has, a split file stays held, so to change it, remove its outside name and write it again. A
  target that hasn't shown its copy holds the destination and the folders above it for good. The same
  goes for a `mismatched` move. The alternative is a call that gives up a move on one volume's word,
  which could lose the folder or show it twice.

## Rules that must always hold
1. Unplugging either volume, at any moment, never loses a file.
2. After recovery, my folder is complete and visible on exactly one volume. Before that, I never see
   half of it, and never see it on both.
3. A volume that's mounted alone never discards data whose fate depends on the other.
4. Files that shared contents through hard links still share them after the move, and symbolic links
   within the folder still lead to the same files.
5. Resuming a move copies at most one small batch again.
6. Once a move has finished or retreated, it takes up no space but the folder's own.

## Other rules that a user would notice
- Between the decisive write and the target's next one, the folder is visible on neither volume.
- If the source is unplugged before its intent is saved, the move never began, and recovery reports
  nothing. Call `move_folder` again.
- `move_folder` doesn't resume a move, and refuses a folder that's already moving. Call `recover`.
- A move never replaces or merges with what's at its destination, and the root can't be moved.
- While a folder is being copied, the folders above it can't be removed or moved. The same goes for
  those above its destination, once the target has recorded the move.
- A file that a move splits can't be rewritten or linked to through its outside names, until the
  source has deleted its original or the move is canceled. Those names can still be removed.
- A symbolic link that leads out of the folder, or into it from outside, is left as it is, so it may
  dangle after the move, or lead to another file.
- A symbolic link in a hidden folder is followed like any other, so an absolute one leads to the
  visible files.
- A symbolic link that has to be rewritten becomes an absolute one. It leads where it did when the
  move began, even if a link or a folder that it passed through outside has changed since.
- The target doesn't set room aside. If it's filled while a move is interrupted, the move retreats.
- A folder can be moved off a volume that's full, since its offers have a second `catalog_capacity`
  to themselves. An offer takes room for its paths, its split files and the links that it rewrites.
- A full catalog can't stop a move whose copy is complete.
- Copying a `Volume` value is like taking an image of its disk, and the copy has the same identity.
  If an out-of-date copy's records contradict the other volume's, recovery reports `mismatched` and
  changes nothing.
- A slash after a name that's being made or removed is ignored, even if the name is a file's.
- A path follows at most 40 symbolic links, as on Linux. Names are compared byte for byte.
