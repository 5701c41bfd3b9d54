# Notes

## Open questions
- **Should a rewrite on a full catalog look for a longer run of sectors?** New contents go in the
  first free sectors, as they always have. If those are in several gaps, they take more of the catalog
  than the old contents did, and are refused even if a longer run is free. I read the rule as being
  about the room that they'd really take. A rewrite of up to 512 bytes never meets this.
- **Is it enough to say where an old move's links can still be wrong?** Rule 4 can't be kept in two
  cases, both of which need one of the three releases before this one to have used the disks. In one,
  the move can't be told from one that those releases began, which has to keep its rule. In the other,
  the wrong links were already handed over. README.md gives both, under "Disks from earlier releases".

## Rules that must always hold
1. Unplugging either volume, at any moment, never loses a file.
2. After recovery, my folder is complete and visible on exactly one volume. Before that, I never see
   half of it, and never see it on both.
3. A volume that's mounted alone never discards data whose fate depends on the other.
4. Files that shared contents through hard links still share them after the move, and symbolic links
   within the folder still lead to the same files, whichever release began it.
5. Resuming a move copies at most one small batch again.
6. Once a move has finished or retreated, it takes up no space but the folder's own. A job also
   takes the room of its receipt, until that's cleared.
7. A job's folders all move or all stay.
8. Links between a job's folders survive as links within one folder do.
9. Once a job is recorded, its source tells me truly what became of it, until I clear the receipt.
   It shows the job either as unfinished or with one receipt, whatever is unplugged.
10. Sweeping changes no visible file and no receipt.
11. The bytes that a sweep reports are exactly what the volume's free space gains.
12. However I fill a volume while its move is unfinished, it still mounts, and the move can still
    finish or retreat.
13. A change to a lone volume that's refused writes nothing to its disk, and keeps nothing.

Rules 1 to 5 hold for a job as if its folders were one.

## Other rules that a user would notice
- A file with hard links both inside and outside the folder gets the move refused, unless the caller
  asks to split it in two.
- A batch is 128 sectors, or 64 KiB, unless the caller says otherwise. A name or a symbolic link
  counts as one sector however long it is, so a batch of links of 4 KiB is 516 KiB. Saving a batch
  may also rewrite the target's catalog, which isn't counted, and is 6 MB for 200,000 files.
- Recovery finishes a move if it can. It retreats only if the move was canceled or swept, or the
  target can't take the folder when its turn comes.
- One move doesn't wait for another to make room. Of those that are still being copied, the ones
  recorded on `recover`'s first volume go first. So a move onto a full disk may retreat just before
  a move off it frees the room, and finish if the arguments are swapped.
- If `recover` is unplugged, the next call doesn't list the moves that the first one ended, even
  those that retreated. So an empty report doesn't mean that a folder moved. Look for it, or for a
  job, read its receipt. A single move leaves none.
- If the other volume is gone for good, or a move is `mismatched`, the hidden data keeps its space
  and can be read. Only an incomplete copy can be deleted, by a sweep. A source that hasn't handed
  over can cancel. On one that has, a split file stays held, so to change it, remove its outside
  name and write it again. A target with a complete copy that it hasn't shown holds the destination
  and the folders above it for good.
- Between the decisive write and the target's next one, the folder is visible on neither volume.
- If the source is unplugged before its intent is saved, the move never began, and recovery reports
  nothing. Call `move_folder` again.
- `move_folder` doesn't resume a move, and refuses a folder that's already moving. Call `recover`.
- A move never replaces or merges with what's at its destination, and the root can't be moved.
- While a folder is being copied, the folders above it can't be removed or moved. The same goes for
  those above its destination, from when the target records the move, unless it's swept.
- A file that a move splits can't be rewritten or linked to through its outside names, until the
  source has deleted its original or the move is canceled. Those names can still be removed.
- A symbolic link that leads out of the folder, or into it from outside, is left as it is, so it may
  dangle after the move, or lead to another file.
- A symbolic link in a hidden folder is followed like any other, so an absolute one leads to the
  visible files.
- A symbolic link that has to be rewritten becomes an absolute one. It leads where it did when the
  move began, even if a link or a folder that it passed through outside has changed since. If an old
  disk doesn't record where that was, it goes by where the link leads when its move is recovered.
- The target doesn't set room aside. If it's filled while a move is interrupted, the move retreats.
- A folder can be moved off a volume that's full, since its offers have a second `catalog_capacity`
  to themselves. An offer takes room for its paths, its split files and the links that it rewrites.
- A move that's offered or canceled leaves its source as much room for files and incoming moves as it
  had. Only what doesn't fit in the second catalog, beside the receipts, takes from the first. The
  record of one that's handed over counts in the same way, and its hidden original is in the first.
- A full catalog can't stop a move whose copy is complete, unless an earlier release copied its links
  wrongly and there's no room to mend them. Rule 4 comes first.
- A full catalog accepts a rewrite whose contents take no more of it than the old ones. Contents take
  20 bytes for each run of sectors, and go in the first free ones. So filling an empty file can be
  refused, and so can a rewrite of the same size that lands in several gaps.
- Copying a `Volume` value is like taking an image of its disk, and the copy has the same identity.
  If an out-of-date copy's records contradict the other volume's, recovery reports `mismatched` and
  changes nothing.
- A slash after a name that's being made or removed is ignored, even if the name is a file's.
- A path follows at most 40 symbolic links, as on Linux. Names are compared byte for byte.

### Jobs
The rules above hold for a job too, with all of its folders as "the folder".
- A job is refused whole, with nothing changed and no receipt, if its list is empty, if a folder or
  a destination breaks a rule of a single move, if two folders or two destinations are the same or
  one is inside the other, or if the contents together don't fit in the target's free space.
- Only the room for contents is checked first. If the target's catalog fills up once the job is
  recorded, it retreats and leaves its receipt, and `move_folders` fails with the reason.
- A job's paths have to fit in the second `catalog_capacity`, since even a retreat needs its receipt.
  At worst, when it takes all the empty folders of a full catalog, a folder's two paths together can
  be about 50 bytes longer than its name. A longer list is refused with `catalog_full`, and has to be
  given in parts.
- A destination inside another is refused as `missing`, since the folder above it doesn't exist yet.
- If the target loses the room or the place for any folder, they all retreat. Canceling the job's id
  calls off all of it.
- Recovery and `pending_moves` give an entry for each folder, in the job's order, with the job's id.
  Those entries and the receipt spell each path directly, with no symbolic links or dots.
- A job ends on its source when the originals are deleted, or when a retreat has been settled with
  the target. So a canceled job is unfinished until the volumes meet, and so is a mismatched one.
- A retreat keeps its first reason. Canceling a job that the target has refused doesn't change it,
  and nor does sweeping it.
- Receipts are listed in the order that their jobs ended. Clearing an id that has none is refused.
  Clearing takes longer the more there are: 0.1 s for all of 10,000, and a minute for 200,000.
- Receipts share the offers' second `catalog_capacity`, and a job sets its receipt's room aside as
  it starts. So they may get a new job or move off that volume refused, or push an offer into the
  first catalog, but take no other room.
- Many folders take about the time and the writing that one folder holding them all does. So does
  any other change to either volume while they're unfinished.

### Sweeping
- Nothing is swept unless I ask. A sweep needs no other volume, and works on one that's full, of
  contents or of names.
- It drops each incomplete copy on the volume, even one that has no contents yet. A job's copy is
  incomplete until all of its folders are there, and is swept as one.
- It drops nothing else. A complete copy and a handed-over original keep their room until the volumes
  meet, and their ids aren't returned.
- It returns each swept id once, and the bytes freed. With nothing to sweep, it writes nothing.
- If it's unplugged, each move is swept whole or not at all. The next sweep doesn't return those that
  the first one swept, but `pending_moves` shows them.
- A swept move's destinations are free at once. It's listed as `swept`, with no hidden path, and its
  record keeps its room in the catalog until the volumes meet. If they never do, that's for good.
- The source doesn't know of the sweep, so it holds its folders until they meet, or it cancels.
- Recovery copies nothing of a swept move, and settles it before those that are still being copied.
  It retreats with the reason `swept`, however often that's unplugged, and a job's receipt says so.
  One that its source had canceled, before or after the sweep, is reported as canceled. One that
  had already begun to retreat is reported as if it hadn't been swept.
