# Notes

## Rules that must always hold
A job's folders count as one folder in these.

1. Unplugging either volume, at any moment, never loses a file.
2. After recovery, my folder is complete and visible on exactly one volume. Before that, I never see
   half of it, and never see it on both.
3. A volume that's mounted alone never discards data whose fate depends on the other.
4. Files that shared contents through hard links still share them after the move, and symbolic links
   within the folder, or between a job's folders, still lead to the same files. That holds whichever
   release began the move, but for the cases that README.md gives under "Disks from earlier releases".
5. Resuming a move copies at most one small batch again.
6. Once a move has finished or retreated, it takes up no space but the folder's own. A job also
   takes the room of its receipt, until that's cleared.
7. A job's folders all move or all stay.
8. Once a job is recorded, its source tells me truly what became of it, until I clear the receipt.
   It shows the job either as unfinished or with one receipt, whatever is unplugged.
9. Sweeping changes no visible file and no receipt.
10. The bytes that a sweep reports are exactly what the volume's free space gains.
11. However I fill a volume while its move is unfinished, it still mounts, and the move can still
    finish or retreat.
12. A change to a lone volume that's refused writes nothing to its disk, and keeps nothing.

## Other rules that a user would notice
These are the ones that neither SPEC.md nor README.md gives. What's said of a move goes for a job.

### Moves and recovery
- A move never replaces or merges with what's at its destination, and the root can't be moved.
- `move_folder` doesn't resume a move, and refuses a folder that's already moving. Call `recover`.
- If the source is unplugged before its intent is saved, the move never began, and recovery reports
  nothing. Call `move_folder` again.
- A name or a symbolic link counts as one sector of a batch however long it is, so a batch of links of
  4 KiB is 516 KiB and not the usual 64. Saving a batch may also rewrite the target's catalog, which
  isn't counted, and is 6 MB for 200,000 files.
- While a folder is being copied, the folders above it can't be removed or moved. The same goes for
  those above its destination, from when the target records the move, unless it's swept.
- Between the decisive write and the target's next one, the folder is visible on neither volume.
- Recovery settles the moves that are still being copied last, after any that were swept. Of those,
  the ones recorded on `recover`'s first volume go first, and none waits for another to make room. So
  a move onto a full disk may retreat just before a move off it frees the room, and finish if the
  arguments are swapped.
- If `recover` is unplugged, the next call doesn't list the moves that the first one ended, even
  those that retreated. So an empty report doesn't mean that a folder moved. Look for it, or for a
  job, read its receipt.
- A retreat keeps its first reason, whether it's then canceled or swept. A move that's canceled after
  a sweep, and before the volumes meet, is reported as canceled.
- If the other volume is gone for good, or a move is `mismatched`, the hidden data keeps its space
  and can be read. A source that has handed over keeps a split file held, so to change it, remove its
  outside name and write it again. A target with a complete copy that it hasn't shown holds the
  destination and the folders above it for good.
- A copy of a `Volume` value has the same identity as the original.

### Links and paths
- A file that a move splits can't be rewritten or linked to through its outside names, until the
  source has deleted its original or the move is canceled. Those names can still be removed.
- A symbolic link that leads out of the folder, or into it from outside, is left as it is, so it may
  dangle after the move, or lead to another file.
- A symbolic link that has to be rewritten becomes an absolute one. It leads where it did when the
  move began, even if a link or a folder that it passed through outside has changed since.
- A symbolic link in a hidden folder is followed like any other, so an absolute one leads to the
  visible files.
- A slash after a name that's being made or removed is ignored, even if the name is a file's.
- A path follows at most 40 symbolic links, as on Linux. Names are compared byte for byte.

### Room
- The target doesn't set room aside, and only its room for contents is checked before a job is
  recorded. If its catalog fills up after that, the job retreats and leaves its receipt, and
  `move_folders` fails with the reason.
- A volume has a second `catalog_capacity` for its receipts and its records of moves off it, so a
  folder can be moved off a volume that's full, and the move takes no room from files or incoming
  moves. An offer takes room for its paths, its split files and the links that it rewrites.
  - Whether a move is offered, canceled or handed over, only what doesn't fit there beside the
    receipts takes from the first catalog. A hidden original is in the first.
  - Receipts have to fit there, and a job sets its receipt's room aside as it starts, since even a
    retreat needs one. So they may get a new move off that volume refused, or push an offer into the
    first catalog, but take no other room.
  - At worst, when a job takes all the empty folders of a full catalog, a folder's two paths together
    can be about 50 bytes longer than its name. A longer list is refused with `catalog_full`, and has
    to be given in parts.
- A full catalog can't stop a move whose copy is complete, unless an earlier release copied its links
  wrongly and there's no room to mend them. Rule 4 comes first.
- A full catalog accepts a rewrite whose contents take no more of it than the old ones. Contents take
  20 bytes for each run of sectors, and go in the first free ones, even if a longer run is free. So
  filling an empty file can be refused, and so can a rewrite of the same size that lands in several
  gaps. One of up to 512 bytes always lands in one.

### Jobs
- A destination inside another is refused as `missing`, since the folder above it doesn't exist yet.
- Recovery and `pending_moves` list a job's folders in the job's order. They and the receipt spell
  each path directly, with no symbolic links or dots.
- A job ends on its source when the originals are deleted, or when a retreat has been settled with
  the target. So a canceled job is unfinished until the volumes meet, and so is a mismatched one.
- Receipts are listed in the order that their jobs ended. Clearing takes longer the more there are:
  0.1 s for all of 10,000, and a minute for 200,000.
- Many folders take about the time and the writing that one folder holding them all does. So does
  any other change to either volume while they're unfinished.

### Sweeping
- A sweep drops a copy even if it has no contents yet. A job's copy is incomplete until all of its
  folders are there, and is swept as one.
- After a sweep that's unplugged, the next doesn't return the moves that the first one swept, but
  `pending_moves` shows them.
- A swept move has no hidden path, and its record keeps its room in the catalog until the volumes
  meet. If they never do, that's for good.
- The source doesn't know of the sweep, so it holds its folders until they meet, or it cancels.
