# Reviews

## 2027-01-08, at 22a589a
Two bugs, of which neither loses a file or is in the sweep itself.

### What was tried
All of it was through the public calls, from programs that aren't committed.
- 6,000 random runs of 200 calls on three small volumes, with moves, jobs, sweeps, cancellations,
  full catalogs, names of up to 600 bytes and unplugging. Each folder had known contents, a hard link
  and four symbolic links, and was checked after every call. Nothing was lost, doubled or damaged, no
  sector leaked, and nothing panicked. No swept move finished, and each sweep's bytes were exact.
- Odd names and paths, a volume with no capacity, and the smallest and largest batch.
- Sweeping a complete copy, a refused job and a long job, and recovering with a backup of the source.
- Using each volume while a job is unfinished, with up to 200,000 folders, beside a single move of
  one folder that holds them. Running 200,000 jobs and clearing their receipts.

### Bugs
**1. An unfinished job, even a canceled one, takes its source's room for files and for other moves.**

*Input.* Three volumes are each `Volume.format(1_024_000)`. The desk has "/clients/client 0" to
"/clients/client 339", each with a `scan` of 1,000 bytes, which leaves room for 116 more small files.
The disk has /archive.
1. The third volume moves /in, with one file of 300,000 bytes, to the desk. Interrupt that with
   `desk.unplug_after(12)`, and mount the desk.
2. A job takes each "/clients/client N" to "/archive/client N". Interrupt it with
   `usb.unplug_after(12)`, and cancel it on the desk.
3. Call `recover` on the third volume and the desk, and rewrite "/clients/client 0/scan".

*Right answer.* /in moves and the file is rewritten, as they are without step 2. NOTES.md says that a
volume's offers "have a second `catalog_capacity` to themselves", and `cancel_move` says that "the
folders can be changed again at once".

*What it did.* /in retreated with `catalog_full`, and the rewrite was refused with `catalog_full`.
With step 2 alone, the desk has room for no new file, before the cancel or after it, and refuses
`make_folder` too. A sweep doesn't help. The room comes back when the desk meets that disk again,
which may be weeks later, or never.

**2. While a long job is unfinished, every write to either volume is slow.**

*Input.* The job that README.md times: /scans/0 to /scans/199999, each with a file of 2,000 bytes, on
volumes with room to spare. Interrupt it with `usb.unplug_after(50)`, and mount the disk. Then write
100,000 files of 2,000 bytes to /today, which isn't in the job, on each volume.

*Right answer.* It takes about 0.3 s on each, as it does if a single move of /scans was interrupted.
NOTES.md says that "many folders cost about what one folder holding them all does".

*What it did.* It took 148 s on the desk and 117 s on the disk. With 20,000 folders and 20,000 files
it took 2.9 s on each, against 0.05 s.

### For the owner to decide
Each of these was seen. The first two are the open questions in NOTES.md.
- **Should there be a way to drop a complete copy?** Pull the desk in the ticket's case 1 just after
  the copy is complete. The disk looks empty, but a sweep returns no ids and 0, 800,256 bytes stay
  used, /a stays held and the second desk's /b is refused. That's so even if the first desk has
  canceled. It's the ticket's complaint again, but SPEC.md forbids the disk to guess.
- **Which reason should a job that's refused and then swept give?** It's reported as `disk_full`,
  though the sweep returned its id. The ticket says `swept`, unless it was canceled.
- **Should a swept job keep its room for names?** After a job of 340 folders was swept, an empty disk
  had room for 592 small files and not 734. Each swept job takes more, until its desk comes back.
- **Should a backup of the source be able to end a move?** Copy the desk's `Volume` before a move, and
  interrupt the move once the disk shows the folder. Recovery with the backup reports `moved`, though
  the backup shows the folder too. The real desk is then `mismatched` for good, with 800,256 hidden
  bytes that no call can free.
- **Should an absolute link in a hidden folder lead to the visible files?** /a/latest leads to
  /a/scan, and the desk has handed /a over. Reading `latest` by its `hidden_path` fails as missing.
  Once a new /a/scan is written, it returns that file with no warning, so someone who rescues the
  hidden folder gets the wrong scan.
- **Does clearing very many receipts have to be quick?** 200,000 jobs ran in 1.4 s. Clearing their
  receipts in order took 63 s, and the next mount took 9 s. For 10,000, clearing took 0.1 s.

## 2027-01-08, at fa48bb5
One new bug, which needs a disk from one of the first two releases. The code hasn't changed since the
review above, so its two bugs are still open.

### What was tried
It was all from programs that aren't committed, and looks where the review above didn't.
- Disks that each earlier release really wrote (c83dd65, 07baa19, dcebe84 and 7e33545), with a move
  cut short at each of its 43 operations, and resumed by this one. That found the bug.
- 17,649 jobs of one to four folders at mixed depths, among random chains of symbolic links, with
  decoy files on the target. Each was resumed with a random batch if its pull cut it short, and then
  moved back. All 93,300 reads through a link found the right file.
- Both volumes set to unplug in one move, and then each mount unplugged at every operation. All 1,600
  runs ended with the folder whole on one volume, and no sector leaked.
- Batches of 1, 128 and 1,000,000, on up to 200,000 hard links, rewritten links, split files, single
  moves or files on fragmented volumes, and on a folder 2,000 deep. None took over 2.5 s, and 200,000
  folders with 50 pulls took about 5 s.
- Calls on a full catalog, the demo, and README.md's first example from a project that adds the
  package.

### Bugs
**1. A move that one of the first two releases began arrives with broken symbolic links, and is
reported as `moved`.**

*Input.* Use the release at c83dd65 or 07baa19, and two volumes of `Volume.format(1_024_000)`. The desk
has /a/scan, of 300,000 bytes, with the links /a/see to "/a/scan" and /a/up to "../a/scan". The disk has
an unrelated /a/scan. Move /a to /b with `usb.unplug_after(10)`. Then mount both disks with this
release, and call `recover`. No public call carries a disk between releases, so copy its sectors in, as
storage/store.tests does with `old_source`.

*Right answer.* /b/see and /b/up lead to /b/scan, as they do when the old release resumes the same
disks. That's rule 4 in NOTES.md, and README.md says that "disks that earlier releases wrote still
open, and their moves can be resumed".

*What it did.* It reported `moved` and deleted the original. Both links kept their old targets, so
reading either returned the disk's unrelated /a/scan, with no warning. Without that file they'd dangle.
It happened at all 27 points where the move was recorded and its copy wasn't complete, to each such
link that hadn't been copied yet. Contents and hard links were right, and so were the disks from dcebe84
and 7e33545.

### For the owner to decide
Each of these was seen.
- **Should a job fit wherever its folders do?** With the client folders of bug 1 in the review above,
  a 1,024,000-byte disk takes 402 in one move of /clients, but only 300 as a job. A job of 340 starts
  to copy and then retreats with `catalog_full`, though the same 340 move one at a time. NOTES.md says
  that "many folders cost about what one folder holding them all does", which may only mean time.
- **Should a refused write keep its contents in memory?** Fill the catalog of
  `Volume.format(100_000_000)` with small files, and carry on through 1,000 files of 2,000,000 bytes.
  Each is refused with `catalog_full`, yet the program grows from 21 MB to 1.9 GB, and `traffic` counts
  2 GB as written.
- **Should a hidden original count as a hard link outside the folder?** /a/f and /b/f share a file, and
  /a is moved with `:split` and interrupted once it's handed over. /b/f is now the only visible name,
  but moving /b to a third volume is refused with `linked_outside`, and the refusal doesn't mention
  the unfinished move.
- **Should a full catalog refuse a rewrite that needs no more room?** On a volume with no room left for
  a hard link, replacing a one-byte file with another byte was refused with "no room for more names".
- **Should `mount` forget an `unplug_after`?** On a mounted volume, `unplug_after(2)` and then `mount()`
  never unplugs it, then or later. So a caller's test of an interrupted mount passes without testing
  anything, unless it calls `unplug()` first.
