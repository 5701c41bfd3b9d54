# safemove
A Stet package that moves whole folders between two simulated volumes, so that unplugging either one
never loses a file. A move that's interrupted resumes when the volumes meet again, and copies at
most one small batch a second time.

```stet
import office/safemove { Unplugged, Volume }

fn main() {
  var desk = Volume.format(1_000_000), usb = Volume.format(1_000_000)
  desk.make_folder("/today")
  desk.write_file("/today/lease.txt", "signed")

  usb.unplug_after(5)  // Someone pulls it out after five reads, writes and flushes.
  safemove.move_folder(edit desk, "/today", edit usb, "/friday") catch Unplugged(_) { usb.mount() }

  // Do this whenever two volumes meet.
  for move in safemove.recover(edit desk, edit usb) { Console.print("{move.from}: {move.outcome}") }
  Console.print(usb.read_file("/friday/lease.txt").utf8_lossy())
}
```
That prints `/today: moved` and `signed`.

Add the package with `stet add DIR office/safemove`, and grant it `may use Random`, from which it
takes the ids of volumes and moves. For a longer story, build the demo:
`stet build demo/main.stet -o tmp/demo && tmp/demo`.

## The calls
| Call | What it does |
|-|-|
| `move_folder(edit source, from, edit target, to)` | Moves a folder. It also takes `batch_sectors:` and `outside_links:`. |
| `move_folders(edit source, folders, edit target)` | Moves several as one job, with the same options, and returns its id. |
| `recover(edit one, edit other)` | Settles each unfinished move between two volumes, as `moved`, `retreated` or `mismatched`. |
| `volume.pending_moves()` | Lists its unfinished moves, each with a path for reading what it keeps hidden. |
| `volume.cancel_move(id)` | Calls a move or a job off, on its source alone, if it hasn't been handed over. |
| `volume.sweep()` | Drops the incomplete copies on one volume alone, and returns their `ids` and the `freed_bytes`. |
| `volume.receipts()`, `volume.clear_receipt(id)` | List what became of the jobs that ended on this source, and clear one's receipt. |
| `Volume.format(capacity)` | Makes an empty volume in memory. For many small files, give a `catalog_capacity:` too. |
| `unplug()`, `unplug_after(operations, seed)`, `mount()` | Pull the disk out, now or during a later call, and plug it back in. |
| `make_folder`, `write_file`, `hard_link`, `symlink`, `remove_all` | Change a volume, whole or not at all. |
| `list`, `read_file`, `free_bytes`, `traffic` | Read a volume. |

A call fails with a `Refusal`, and then no file has changed, or with `Unplugged`, and then it may
have taken effect. safemove.stet and volume.stet describe each one.

Hard links within the folder still share their contents after a move. Symbolic links within it still
lead to the same files, and are rewritten if they named its old place. A file that also has a hard
link outside the folder stops the move, unless you pass `outside_links: :split`. A name in the hidden
original of an unfinished move still counts as one, until recovery deletes that original.

Copying a `Volume` is like taking an image of its disk, so **don't recover with an out-of-date copy.**
That can report an outcome that isn't true of the copy, and can leave the real volume `mismatched` for
good.

Mounting a volume that's already mounted calls off an `unplug_after`. So to interrupt a mount, call
`unplug()` first, and then `unplug_after`.

## Jobs and receipts
A job's folders all move or all stay, and its source can tell you later which it was.

```stet
folders = [
  FolderMove { from: "/leases", to: "/fri/leases" },
  FolderMove { from: "/invoices", to: "/fri/invoices" },
]

_ = safemove.move_folders(edit desk, folders, edit usb) catch Unplugged(_) { usb.mount() }
_ = safemove.recover(edit desk, edit usb)

for receipt in desk.receipts() {  // This doesn't need the disk.
  match receipt.ending {
    :moved => Console.print("{receipt.folders.size} folders moved")
    :retreated(:canceled) => Console.print("canceled")
    :retreated(:refused(reason)) => Console.print("they stayed, because {reason}")
  }

  desk.clear_receipt(receipt.id)
}
```
A job is refused whole, with no receipt, if its list is empty, if a folder or a destination breaks a
single move's rules, if two folders or two destinations overlap, or if the contents don't fit
together. Once it's recorded, its source shows it in `pending_moves` or in `receipts` until you
clear it, even if the call fails. Receipts take room, so clear them, or in time new jobs are refused
with `catalog_full`. A single move leaves none.

A job's list takes room for names on its target too, until the job ends. So a job can be refused with
`catalog_full` where one folder that holds the same folders would fit.

For links, a job's folders count as one. They can share files and link to each other, wherever each
is going. `recover` and `pending_moves` give an entry for each folder, all with the job's id.

## Sweeping
An interrupted move's hidden copy takes room on the target until the volumes meet. To get that back
without the source, sweep the target. Nothing is swept unless you ask.

```stet
swept = usb.sweep()
Console.print("{swept.ids.size} moves swept, {swept.freed_bytes} bytes freed")
```
A swept move's destinations are free at once, and `pending_moves` lists it as `swept`. Recovery
copies nothing and reports `:retreated(:swept)`. A job's receipt says `:retreated(:refused(:swept))`,
unless the job had already been canceled or refused. The folders are still whole on the source.

Only copies that are incomplete, in the phase `copying`, are swept. A `complete` copy and a
`handed_over` original keep their room, since either may be the last copy of your files, and a volume
alone can't tell.

## How a move works
| Step | Volume | What it saves, in one write |
|-|-|-|
| 1 | source | Its intent, with the links to rewrite. The folder stays visible, but can't be changed. |
| 2 | target | Its intent, and an empty folder under a hidden name. |
| 3 | target | A batch of up to 128 sectors and names, and how far the copy has come. This repeats. |
| 4 | source | **The decisive write:** the folder is the target's, and the original is hidden. |
| 5 | target | The folder's real name. |
| 6 | source | The deletion of the original and of its record, and a job's receipt. |
| 7 | target | The deletion of its record. |

Recovery carries on from whichever step the two records show. Before step 4, a move retreats if it's
canceled or swept, or the target has lost the room or the place for it. After step 4 it can only
finish. A job takes the same steps, each for all of its folders at once.

The disks lose or garble any sectors that weren't flushed when they're unplugged. They keep what was
flushed, so wear and bit rot aren't simulated, and files' contents have no checksums.

bench/main.stet times moves that are unplugged once. A gigabyte in 10,000 scans takes about a
second, and so do 500,000 small files. A job of 200,000 tiny folders takes 2 seconds, where one
folder that holds them takes 0.7, and it writes 4% more. bench/sweep.stet times sweeps, which take a
tenth of a second for 500,000 files. test/long_job.stet checks that an unfinished job of 50,000
folders doesn't slow other changes to its volumes.

## Disks from earlier releases
Disks that earlier releases wrote still open, and their moves can be resumed or swept. An earlier
release may not read a disk once this one has recorded a move on it, or changed it during one.

This is release 6. To tell which release another copy of the package is, look in its saved/ folder
for the file with the highest number. No call says which release wrote a disk, so go by the programs
that have used it.

| Release | Highest file in saved/ | Commit | What it added |
|-|-|-|-|
| 1 | 0001 | c83dd65 | It moves a folder, and recovers the move. |
| 2 | 0001 | 07baa19 | A split file stays held until its original is deleted. Its disks are like release 1's. |
| 3 | 0002 | dcebe84 | A move records where its symbolic links led when it began. |
| 4 | 0003 | 7e33545 | It has `move_folders` and receipts. |
| 5 | 0004 | 22a589a | It has `sweep`. |
| 6 | 0005 or 0006 | | It rewrites the links of moves that release 1 or 2 began. |

Releases 1 and 2 didn't record where a folder's symbolic links led when its move began. So the links
of such a move go by where they lead at recovery. If one passes through a link or a folder outside
that has changed since, it may lead to another file than it first did.

Releases 3 to 5 took such a move to have no links to rewrite. If one of them has used its disks
since, its links can still be wrong in two cases:
- That release may have saved the move again, with an empty list of links. That's noticed if any of
  the links names the folder directly, as "/a/scan" and "../a/scan" do in /a. If they all come in some
  other way, such as through a link outside, they're left as they are.
- It may have copied links with their old targets. Recovery mends those before the decisive write,
  and retreats if the target has no room to. If that release made the decisive write, they stay wrong.

## What's proved
The proofs are about the *catalog* that a volume has in memory: its names, where its files' contents
are, its records of moves and its receipts. To *settle* a move is to take it from where it stands to
its end, as `move_folder`, `move_folders` and `recover` do. These limits apply to every rule below:
- A volume that's unplugged forgets that catalog, and may lose the change that it was saving. What
  it shows after the next mount is only tested, even where a rule says "even if it's unplugged".
- Where a rule says that a step copies, hides or shows something, the step is proved to ask for that
  change. That the catalog then makes it rightly is only tested.
- That a file's bytes reach the disk, aren't overwritten and read back the same is only tested.
- A rule about a call's result doesn't cover a call that panics.

**The protocol**
- Each step of a move changes the two intent records only as the protocol allows, and leaves other
  moves' records alone. The source hands over only when the target's record says that its copy is
  complete, and the target shows its copy only when the source's record says that it has handed over.
- One volume always has the whole folder, and it's never visible on both. When no step is left, it's
  visible on exactly one. A swept move can only retreat. Neither copy is deleted unless the other
  volume's record calls for that, or it's incomplete and is swept. These are proved of a model
  (proved.stet), for any mix of steps, cancellations, sweeps and lost writes. It assumes that each
  volume holds what its record says, and that neither is swapped for an out-of-date copy.
- A move that has a record is reported as `moved` only if the target has shown its copy, and as
  `retreated` only if the source never handed over. Neither leaves a record. It's `mismatched`
  exactly when the records contradict each other, and then neither volume is touched.
- `move_folder` and `move_folders` succeed only if the target has shown its copy. After a `Refusal`,
  the source hasn't handed over.
- `recover` settles a move only between the two volumes that its record names.
- Settling a move takes a bounded number of steps. That each step ends is only tested.
- A move can't be canceled on its target, or once it has been handed over.

**Jobs.** All that's proved of a move holds for a job.
- The decisive write takes every folder in the job's record out of its place, and one write on the
  target gives each copy its place. That the record has the paths that you gave is only tested.
- A job that's refused before it's recorded leaves both volumes as they were. One that succeeds has
  added one receipt, with the id that's returned, and it says `moved`.
- Even if it's unplugged, settling a job leaves it on its source either as unfinished or with exactly
  one new receipt, which has its id and its folders and comes after the earlier ones. That recovery
  works from the same list of folders that the source recorded is only tested.
- That receipt says `moved` only if the target has shown its copy, and `retreated` only if the source
  never handed over. If the settling finishes, the receipt has the same outcome and reason.
- Settling a move or a job never removes or changes a receipt, and no method of `Volume` does but
  `mount` and `clear_receipt`. Clearing removes one receipt, with that id, and keeps the others in
  order. It's refused if there's none.

**The copy.** A move lists its work in units, one for each name and one for each sector.
- The copy starts at the list's first unit, and `complete` is saved only at its last. Each batch
  saves the work of exactly the units that it moves past, together with the new position. The bytes
  that it passes on for each file are those that it read for that file. That the list describes the
  folder, and is the same when a move resumes, is only tested.
- A batch starts at the saved position, has no more units than its limit, and reads no more sectors
  than that from the source. That the limit is the `batch_sectors` that you gave is only tested.

**A volume alone**
- No method of `Volume` but `mount` and `sweep` changes, deletes or reveals a file, folder or link
  that no visible folder leads to. That a move's hidden folder is such a one is only tested.
- None but `mount`, `cancel_move` and `sweep` changes an intent record. Mounting never writes to the
  disk.
- A method of `Volume` that fails and leaves it mounted, as a refusal does, has changed nothing in
  memory and hasn't touched the disk.
- A file that a move splits still has a visible name, but `write_file` won't rewrite it until the
  original is deleted or the move is called off. Finding those files is only tested.

**Sweeping.** The first two of these assume that the catalog files each move's record under that
move's id, which is only tested.
- Even if it's unplugged, a sweep changes no record but from `copying` to `swept`. If it succeeds, it
  has done that to every incomplete copy's record.
- It changes no receipt, and no file, folder or link but those under the incomplete copies' hidden
  names. That nothing visible, and nothing of another move's, is under those is only tested.
- It returns exactly the ids of the incomplete copies, once each. With none, it changes nothing and
  doesn't touch the disk.
- The bytes that it reports are exactly what the free space gains. That a swept copy is really
  deleted, and all of its room comes back, is only tested.
- Settling never sweeps a move, and copies nothing of one that's swept. If the source was still
  offering it and the settling finishes, it retreats with the reason `swept`. That a single move keeps
  this reason through an interrupted recovery is only tested.

**Saving**
- A change that's saved ends with a write of one sector, with a flush before it and another after.

## What's only tested
- That the files on the disks really are as the records say, that the journal reads back what it
  saved, and that recovery finds every unfinished move. The tests unplug each volume at every
  operation of a move, and again at every operation of its recovery. They also run overlapping moves
  at random, and safemove.tests audits both volumes after each call.
- That a valid call is accepted, since refusing every call would meet most of the claims.
- That links survive, within a folder or between a job's, whatever changes around them while the
  move is interrupted, and in each form that an earlier release saved a move in.
- That a folder can't be changed while it's being copied, and that a move gives back its sectors and
  its room in the catalog.
- That a move leaves the hidden folders of other moves alone.
- That a job is refused when it should be, that `receipts` and the reports spell out the records
  rightly, and that a single move leaves no receipt.
- That a move off a volume takes none of its room for names while the second catalog has any, and
  that the volume mounts and the move ends however it's filled.
- That a write is refused for want of names only if it would grow the catalog past its capacity.
- That receipts fit in the catalog, can't stop a move that has begun, and give their room back.
- That a sweep works on a full volume, frees its destinations at once, and saves each move whole or
  not at all when it's unplugged.
- That each interruption loses at most one batch of work, for folders of names, of contents and of
  both, with up to 40 interruptions in a row.

Indexes and sums that the compiler can't prove safe are checked at run time. So is the rule that
the steps after the decisive write are never refused: recovery would panic there, and not retreat.
Likewise, a sweep would panic if the catalog had no room for its smaller record.
