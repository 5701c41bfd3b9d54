# safemove
safemove is a Stet package that moves whole folders between two simulated volumes, so that unplugging
either one never loses a file. Think of an office that moves the day's scans from its desk machine to
a removable disk, which people pull out too soon. A move that's interrupted resumes when the volumes
meet again, and copies at most one small batch a second time. The volumes are kept in memory, so the
package never touches your real files.

## Moving a folder
Make a project and add the package to it, where DIR is the folder that holds this file.

```sh
stet new closing tool empty
cd closing
stet add DIR office/safemove
echo '  may use Random' >> package.stet
```
The last line lets the package use random numbers, from which it takes the ids of volumes and moves.
Then put this in src/main.stet, and run it with `stet run`.

```stet
import office/safemove { Unplugged, Volume }

fn main() {
  var desk = Volume.format(1_000_000), usb = Volume.format(1_000_000)
  desk.make_folder("/today")
  desk.write_file("/today/lease.txt", "signed")

  usb.unplug_after(5)  // Someone pulls it out after five reads, writes and flushes.
  safemove.move_folder(edit desk, "/today", edit usb, "/friday") catch Unplugged(_) { usb.mount() }

  // Do this whenever two volumes meet.
  for move in safemove.recover(edit desk, edit usb) { Console.print("{move.from}: {move.outcome}") }
  Console.print(usb.read_file("/friday/lease.txt").utf8_lossy())
}
```
That prints `/today: moved` and `signed`. The *source* of this move is the desk, and its *target* is
the disk. For a longer story, run `stet run demo/main.stet` in the package's own folder.

## The calls
| Call | What it does |
|-|-|
| `move_folder(edit source, from, edit target, to)` | It moves a folder, and also takes `batch_sectors:` and `outside_links:`. |
| `move_folders(edit source, folders, edit target)` | It moves several as one job, with the same options, and returns its id. |
| `recover(edit one, edit other)` | It settles each unfinished move between two volumes, as `moved`, `retreated` or `mismatched`. |
| `volume.pending_moves()` | It lists its unfinished moves, each with a path for reading what it keeps hidden. |
| `volume.cancel_move(id)` | It calls a move or a job off, on its source alone, if it hasn't been handed over. |
| `volume.sweep()` | It drops the incomplete copies on one volume alone, and returns their `ids` and the `freed_bytes`. |
| `volume.receipts()`, `volume.clear_receipt(id)` | These list what became of the jobs that ended on this source, and clear one's receipt. |
| `Volume.format(capacity)` | It makes an empty volume in memory. For many small files, give a `catalog_capacity:` too. |
| `unplug()`, `unplug_after(operations, seed)`, `mount()` | These pull the disk out, now or during a later call, and plug it back in. |
| `make_folder`, `write_file`, `hard_link`, `symlink`, `remove_all` | These change a volume, whole or not at all. |
| `list`, `read_file`, `free_bytes`, `traffic` | These read a volume. |

A call fails with a `Refusal`, and then no file has changed, or with `Unplugged`, and then it may
have taken effect. safemove.stet describes the calls that need both volumes, and volume.stet those
that work on one.

Hard links within the folder still share their contents after a move. Symbolic links within it still
lead to the same files, and are rewritten if they named its old place. A file that also has a hard
link outside the folder stops the move, unless you pass `outside_links: :split`. A name in the hidden
original of an unfinished move still counts as one, until recovery deletes that original.

A volume keeps its names and its records of moves in a *catalog*, whose room is separate from the room
for files' contents. A call is refused with `catalog_full` if there's no room for its names, and with
`disk_full` if there's none for its contents.

Copying a `Volume` is like taking an image of its disk, so **don't recover with an out-of-date copy.**
That can report an outcome that isn't true of the copy, and can leave the real volume `mismatched` for
good.

Mounting a volume that's already mounted calls off an `unplug_after`. So to interrupt a mount, call
`unplug()` first, and then `unplug_after`.

## Jobs and receipts
A *job* moves several folders at once. They all move or all stay, and the source keeps a *receipt*
that tells you later which it was.

```stet
import office/safemove { FolderMove, Unplugged, Volume }

fn main() {
  var desk = Volume.format(1_000_000), usb = Volume.format(1_000_000)
  for folder in ["/leases", "/invoices"] {
    desk.make_folder(folder)
    desk.write_file("{folder}/scan.pdf", List.filled(100_000, u8(1)))
  }

  usb.make_folder("/fri")
  folders = [
    FolderMove { from: "/leases", to: "/fri/leases" },
    FolderMove { from: "/invoices", to: "/fri/invoices" },
  ]

  usb.unplug_after(10)
  _ = safemove.move_folders(edit desk, folders, edit usb) catch Unplugged(_) { usb.mount() }
  _ = safemove.recover(edit desk, edit usb)

  for receipt in desk.receipts() {  // This doesn't need the disk.
    match receipt.ending {
      :moved => Console.print("{receipt.folders.size} folders moved")
      :retreated(:canceled) => Console.print("canceled")
      :retreated(:refused(reason)) => Console.print("they stayed, because {reason}")
    }

    desk.clear_receipt(receipt.id)
  }
}
```
That prints `2 folders moved`.

A job is refused whole, with no receipt, if its list is empty, if a folder or a destination breaks a
single move's rules, if two folders or two destinations overlap, or if the contents don't fit
together. Once it's recorded, its source shows it in `pending_moves` or in `receipts` until you
clear it, even if the call fails. Receipts take room, so clear them, or in time new jobs are refused
with `catalog_full`. A single move leaves none.

A job's list takes room for names on its target too, until the job ends. So a job can be refused with
`catalog_full` where one folder that holds the same folders would fit.

For links, a job's folders count as one. They can share files and link to each other, wherever each
is going. `recover` and `pending_moves` give an entry for each folder, all with the job's id.

## Sweeping
An interrupted move's hidden copy takes room on the target until the volumes meet. To get that back
without the source, sweep the target. That works even on a volume that's full, of contents or of
names. Nothing is swept unless you ask. To try it, put these lines just before the call of `recover`
in the job above.

```stet
  swept = usb.sweep()
  Console.print("Swept {swept.ids.size}, and freed {swept.freed_bytes} bytes.")
```
It then prints `Swept 1, and freed 65024 bytes.`, and the receipt says that the folders stayed.

A swept move's destinations are free at once, and `pending_moves` lists it as `swept`. Recovery
copies nothing and reports `:retreated(:swept)`. A job's receipt says `:retreated(:refused(:swept))`,
unless the job had already been canceled or refused. The folders are still whole on the source.

Only copies that are incomplete, in the phase `copying`, are swept. A `complete` copy and a
`handed_over` original keep their room, since either may be the last copy of your files, and a volume
alone can't tell.

## How a move works
Each volume keeps an *intent record* of a move until it ends, and one write on the source decides
whose the folder is.

| Step | Volume | What it saves, in one write |
|-|-|-|
| 1 | source | Its intent, with the links to rewrite. The folder stays visible, but can't be changed. |
| 2 | target | Its intent, and an empty folder under a hidden name. |
| 3 | target | A batch of up to 128 sectors and names, and how far the copy has come. This repeats. |
| 4 | source | **The decisive write:** the folder is the target's, and the original is hidden. |
| 5 | target | The folder's real name. |
| 6 | source | The deletion of the original and of its record, and a job's receipt. |
| 7 | target | The deletion of its record. |

Recovery carries on from whichever step the two records show. Before step 4, a move *retreats*,
which leaves the folder on its source, if it's canceled or swept, or the target has lost the room or
the place for it. Otherwise it finishes, and after step 4 it can only finish. A job takes the same
steps, each for all of its folders at once.

The disks lose or garble any sectors that weren't flushed when they're unplugged. They keep what was
flushed, so wear and bit rot aren't simulated, and files' contents have no checksums.

bench/main.stet times moves that are unplugged once. A gigabyte in 10,000 scans takes about a
second, and so do 500,000 small files. A job of 200,000 tiny folders takes 2 seconds, where one
folder that holds them takes 0.7, and it writes 4% more. bench/sweep.stet times sweeps, which take a
tenth of a second for 500,000 files. test/long_job.stet checks that an unfinished job of 50,000
folders doesn't slow other changes to its volumes.

## Disks from earlier releases
Disks that earlier releases wrote still open, and their moves can be resumed or swept. An earlier
release may not read a disk once this one has recorded a move on it, or changed it during one.

This is release 6. The package has no version number, so to tell which release another copy is, search
its .stet files for the words below, from the top. The first that you find gives the release. No call
says which release wrote a disk, so go by the programs that have used it.

| Release | Word to find | Commit | What it added |
|-|-|-|-|
| 6 | `Listing` | This one | It rewrites the links of moves that release 1 or 2 began. |
| 5 | `Volume.sweep` | 22a589a | It sweeps incomplete copies. |
| 4 | `move_folders` | 7e33545 | It has jobs and receipts. |
| 3 | `InwardLinks` | dcebe84 | A move records where its symbolic links led when it began. |
| 2 | `is_split_by` | 07baa19 | A split file can't be rewritten until its original is deleted. |
| 1 | None of those | c83dd65 | It moves a folder, and recovers the move. |

Releases 1 and 2 didn't record where a folder's symbolic links led when its move began. So the links
of such a move go by where they lead at recovery. If one passes through a link or a folder outside
that has changed since, it may lead to another file than it first did.

Releases 3 to 5 took such a move to have no links to rewrite. If one of them has used its disks
since, its links can still be wrong in two cases:
- That release may have saved the move again, with an empty list of links. That's noticed if any of
  the links names the folder directly, as "/a/scan" and "../a/scan" do in /a. If they all come in some
  other way, such as through a link outside, they're left as they are.
- It may have copied links with their old targets. Recovery mends those before the decisive write,
  and retreats if the target has no room to. If that release made the decisive write, they stay wrong.

## What's proved
These are the package's promises. Most are only partly proved, so each says which part is proved and
which is only tested.

- **Unplugging never loses your folder, and after recovery it's visible on exactly one volume.** It's
  proved that a move takes its steps in a safe order, and, of a model of the two volumes, that this
  order keeps the promise. That the disks really hold what the steps saved is only tested.
- **You're told the truth about a move.** It's proved that a recorded move is reported as `moved` only
  once the target has shown its copy, and as `retreated` only if the source never gave the folder up.
  That recovery finds every unfinished move is only tested.
- **A job's folders all move or all stay, and its receipt says which.** It's proved that one write
  decides for all of them, and that settling the job leaves it either unfinished or with one true
  receipt. That the receipt has the paths that you gave, and outlasts unplugging, is only tested.
- **Resuming copies at most one small batch again.** It's proved that each batch is within its limit,
  and starts where the last saved one ended. That the progress outlasts unplugging is only tested.
- **A volume alone never discards what depends on the other.** It's proved that its everyday calls
  leave alone whatever no visible folder leads to, and that a sweep drops only what's under incomplete
  copies. That a move's hidden folder is apart from everything else is only tested.
- **A refused change to one volume changes nothing.** This is proved. That a valid call is accepted is
  only tested.
- **A sweep reports exactly the bytes that it frees.** It's proved that they're what the free space
  gains. That all of a swept copy's room comes back is only tested.
- **Hard links and symbolic links within your folder survive the move.** This is only tested.

To check them yourself, run `stet prove --thorough` and `stet test --thorough --scripts` in the
package's own folder.

### The limits of the proofs
The proofs are about the catalog that a volume has in memory: its names, where its files' contents
are, its records of moves and its receipts. To *settle* a move is to take it from where it stands to
its end, as `move_folder`, `move_folders` and `recover` do. These limits apply to every promise above
and every rule below:
- A volume that's unplugged forgets that catalog, and may lose the change that it was saving. What
  it shows after the next mount is only tested, even where a rule says "even if it's unplugged".
- Where a rule says that a step copies, hides or shows something, the step is proved to ask for that
  change. That the catalog then makes it rightly is only tested.
- That a file's bytes reach the disk, aren't overwritten and read back the same is only tested.
- A rule about a call's result doesn't cover a call that panics.

### The rules that are proved
**The protocol.** These support the promises that your folder is never lost, and that you're told the
truth about it.
- Each step of a move changes the two intent records only as the protocol allows, and leaves other
  moves' records alone. The source hands over only when the target's record says that its copy is
  complete, and the target shows its copy only when the source's record says that it has handed over.
- One volume always has the whole folder, and it's never visible on both. When no step is left, it's
  visible on exactly one. A swept move can only retreat. Neither copy is deleted unless the other
  volume's record calls for that, or it's incomplete and is swept. These are proved of a model
  (proved.stet), for any mix of steps, cancellations, sweeps and lost writes. It assumes that each
  volume holds what its record says, and that neither is swapped for an out-of-date copy.
- A move that has a record is reported as `moved` only if the target has shown its copy, and as
  `retreated` only if the source never handed over. Neither leaves a record. It's `mismatched`
  exactly when the records contradict each other, and then neither volume is touched.
- `move_folder` and `move_folders` succeed only if the target has shown its copy. After a `Refusal`,
  the source hasn't handed over.
- `recover` settles a move only between the two volumes that its record names.
- Settling a move takes a bounded number of steps. That each step ends is only tested.
- A move can't be canceled on its target, or once it has been handed over.

**Jobs.** All that's proved of a move holds for a job. These support the promise that its folders go
together, and that its receipt says where.
- The decisive write takes every folder in the job's record out of its place, and one write on the
  target gives each copy its place. That the record has the paths that you gave is only tested.
- A job that's refused before it's recorded leaves both volumes as they were. One that succeeds has
  added one receipt, with the id that's returned, and it says `moved`.
- Even if it's unplugged, settling a job leaves it on its source either as unfinished or with exactly
  one new receipt, which has its id and its folders and comes after the earlier ones. That recovery
  works from the same list of folders that the source recorded is only tested.
- That receipt says `moved` only if the target has shown its copy, and `retreated` only if the source
  never handed over. If the settling finishes, the receipt has the same outcome and reason.
- Settling a move or a job never removes or changes a receipt, and no method of `Volume` does but
  `mount` and `clear_receipt`. Clearing removes one receipt, with that id, and keeps the others in
  order. It's refused if there's none.

**The copy.** These support the promises that your folder arrives whole, and that resuming repeats
little. A move lists its work in *units*, one for each name and one for each sector.
- The copy starts at the list's first unit, and `complete` is saved only at its last. Each batch
  saves the work of exactly the units that it moves past, together with the new position. The bytes
  that it passes on for each file are those that it read for that file. That the list describes the
  folder, and is the same when a move resumes, is only tested.
- A batch starts at the saved position, has no more units than its limit, and reads no more sectors
  than that from the source. That the limit is the `batch_sectors` that you gave is only tested.

**A volume alone.** These support the promises that it discards nothing that depends on the other, and
that a refusal changes nothing.
- No method of `Volume` but `mount` and `sweep` changes, deletes or reveals a file, folder or link
  that no visible folder leads to. That a move's hidden folder is such a one is only tested.
- None but `mount`, `cancel_move` and `sweep` changes an intent record. Mounting never writes to the
  disk.
- A method of `Volume` that fails and leaves it mounted, as a refusal does, has changed nothing in
  memory and hasn't touched the disk.
- A file that a move splits still has a visible name, but `write_file` won't rewrite it until the
  original is deleted or the move is called off. Finding those files is only tested.

**Sweeping.** These support the promises that a sweep drops only incomplete copies, and reports what
it frees. The first two assume that the catalog files each move's record under that move's id, which
is only tested.
- Even if it's unplugged, a sweep changes no record but from `copying` to `swept`. If it succeeds, it
  has done that to every incomplete copy's record.
- It changes no receipt, and no file, folder or link but those under the incomplete copies' hidden
  names. That nothing visible, and nothing of another move's, is under those is only tested.
- It returns exactly the ids of the incomplete copies, once each. With none, it changes nothing and
  doesn't touch the disk.
- The bytes that it reports are exactly what the free space gains. That a swept copy is really
  deleted, and all of its room comes back, is only tested.
- Settling never sweeps a move, and copies nothing of one that's swept. If the source was still
  offering it and the settling finishes, it retreats with the reason `swept`. That a single move keeps
  this reason through an interrupted recovery is only tested.

**Saving.** This supports every promise about unplugging.
- A change that's saved ends with a write of one sector, with a flush before it and another after.

## What's only tested
Besides what's noted above, the tests check these things, and nothing proves them:
- That the files on the disks really are as the records say, that the journal reads back what it
  saved, and that recovery finds every unfinished move. The tests unplug each volume at every
  operation of a move, and again at every operation of its recovery. They also run overlapping moves
  at random, and safemove.tests audits both volumes after each call.
- That a valid call is accepted, since refusing every call would meet most of the claims.
- That links survive, within a folder or between a job's, whatever changes around them while the
  move is interrupted, and in each form that an earlier release saved a move in.
- That a folder can't be changed while it's being copied, and that a move gives back its sectors and
  its room in the catalog.
- That a move leaves the hidden folders of other moves alone.
- That a job is refused when it should be, that `receipts` and the reports spell out the records
  rightly, and that a single move leaves no receipt.
- That a move off a volume takes none of its room for names while the second catalog has any, and
  that the volume mounts and the move ends however it's filled.
- That a write is refused for want of names only if it would grow the catalog past its capacity.
- That receipts fit in the catalog, can't stop a move that has begun, and give their room back.
- That a sweep works on a full volume, frees its destinations at once, and saves each move whole or
  not at all when it's unplugged.
- That each interruption loses at most one batch of work, for folders of names, of contents and of
  both, with up to 40 interruptions in a row.

Indexes and sums that the compiler can't prove safe are checked at run time. So is the rule that
the steps after the decisive write are never refused: recovery would panic there, and not retreat.
Likewise, a sweep would panic if the catalog had no room for its smaller record.
