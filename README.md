# safemove
A Stet package that moves whole folders between two simulated volumes, so that unplugging either one
never loses a file. A move that's interrupted resumes when the volumes meet again, and copies at
most one small batch a second time.

```stet
import office/safemove { Unplugged, Volume }

fn main() {
  var desk = Volume.format(1_000_000), usb = Volume.format(1_000_000)
  desk.make_folder("/today")
  desk.write_file("/today/lease.txt", "signed")

  usb.unplug_after(5)  // Someone pulls it out after five reads, writes and flushes.
  safemove.move_folder(edit desk, "/today", edit usb, "/friday") catch Unplugged(_) { usb.mount() }

  // Do this whenever two volumes meet.
  for move in safemove.recover(edit desk, edit usb) { Console.print("{move.from}: {move.outcome}") }
  Console.print(usb.read_file("/friday/lease.txt").utf8_lossy())
}
```
That prints `/today: moved` and `signed`.

Add the package with `stet add DIR office/safemove`, and grant it `may use Random`, from which it
takes the ids of volumes and moves. For a longer story, build the demo:
`stet build demo/main.stet -o tmp/demo && tmp/demo`.

## The calls
| Call | What it does |
|-|-|
| `move_folder(edit source, from, edit target, to)` | Moves a folder. It also takes `batch_sectors:` and `outside_links:`. |
| `recover(edit one, edit other)` | Settles each unfinished move between two volumes, as `moved`, `retreated` or `mismatched`. |
| `volume.pending_moves()` | Lists its unfinished moves, each with a path for reading what it keeps hidden. |
| `volume.cancel_move(id)` | Calls a move off, on its source alone, if it hasn't been handed over. |
| `Volume.format(capacity)` | Makes an empty volume in memory. For many small files, give a `catalog_capacity:` too. |
| `unplug()`, `unplug_after(operations, seed)`, `mount()` | Pull the disk out, now or during a later call, and plug it back in. |
| `make_folder`, `write_file`, `hard_link`, `symlink`, `remove_all` | Change a volume, whole or not at all. |
| `list`, `read_file`, `free_bytes`, `traffic` | Read a volume. |

A call fails with a `Refusal`, and then no file has changed, or with `Unplugged`, and then it may
have taken effect. safemove.stet and volume.stet describe each one.

Hard links within the folder still share their contents after a move. Symbolic links within it still
lead to the same files, and are rewritten if they named its old place. A file that also has a hard
link outside the folder stops the move, unless you pass `outside_links: :split`.

## How a move works
| Step | Volume | What it saves, in one write |
|-|-|-|
| 1 | source | Its intent. The folder stays visible, but can't be changed. |
| 2 | target | Its intent, and an empty folder under a hidden name. |
| 3 | target | A batch of up to 64 KiB, and how far the copy has come. This repeats. |
| 4 | source | **The decisive write:** the folder is the target's, and the original is hidden. |
| 5 | target | The folder's real name. |
| 6 | source | The deletion of the original and of its record. |
| 7 | target | The deletion of its record. |

Recovery carries on from whichever step the two records show. Before step 4, a move retreats if it's
canceled, or the target has lost the room or the place for it. After step 4 it can only finish.

The disks lose or garble any sectors that weren't flushed when they're unplugged. They keep what was
flushed, so wear and bit rot aren't simulated, and files' contents have no checksums.

bench/main.stet times moves that are unplugged once. A gigabyte in 10,000 scans took about 1.4
seconds, and 500,000 small files about 0.8.

## What's proved
- Each step of a move changes the two intent records only as the protocol allows. The source hands
  over only when the target's record says that its copy is complete, and the target shows its copy
  only when the source's record says that it has handed over. A move that's settled as `moved` or
  `retreated` leaves no record on either volume.
- In a model where each volume holds what its record says (proved.stet), however steps, cancellations
  and lost writes are mixed: one volume always has the whole folder, it's never visible on both, and
  when no step is left it's visible on exactly one. Neither copy is deleted unless the other volume's
  record calls for that.
- A move can't be canceled on its target, or once it has been handed over.
- Mounting a volume never writes to its disk.
- The write that saves a change is of one sector, with a flush before it and another after.

## What's only tested
- That the files on the disks really are as the records say, that the journal reads back what it
  saved, and that recovery comes to an end. The tests unplug each volume at every operation of a
  move, and again at every operation of its recovery. They also run overlapping moves among three
  volumes at random.
- That links survive, that resuming copies at most one batch again, that a folder can't be changed
  while it's being copied, and that a move gives back the space that it used.

Indexes and sums that the compiler can't prove safe are checked at run time. So is the rule that
recovery never retreats after the decisive write.
