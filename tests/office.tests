// What the tests of moves share: two volumes, and a way to compare folders.

import random
import safemove { Outcome, Phase, Refusal, Unplugged, Volume, move_folder, recover }

pub const capacity = 32_768
pub const batch_sectors = 4

pub data Office { desk: Volume, usb: Volume }

pub fn scan(seed: Int, size: Size) -> List<u8> {
  var rng = random.new(seed)
  rng.bytes(size)
}

// The desk has /scans/jan, and the removable disk has /archive. Both have a gap in their used
// space, so that a file is split on each, and journals so short that a move takes snapshots.
pub fn Office.new() -> Office {
  var desk = with_gap("/scans", 1000)
  desk.make_folder("/scans/jan")
  desk.make_folder("/scans/jan/empty")
  desk.make_folder("/scans/jan/signed")
  desk.write_file("/scans/jan/lease", scan(1, 5000))
  desk.write_file("/scans/jan/blank", "")
  desk.write_file("/scans/jan/signed/order", scan(2, 1024))
  desk.hard_link("/scans/jan/lease", "/scans/jan/signed/lease")
  desk.symlink("signed/order", "/scans/jan/latest")
  Office { desk, usb: with_gap("/archive", 500) }
}

fn with_gap(folder: Str, gap: Size) -> Volume {
  var volume = Volume.format(capacity, 3000)
  volume.make_folder(folder)
  volume.write_file("/gap", scan(0, gap))
  volume.write_file("/other", "not part of the move")
  volume.remove_all("/gap")
  volume
}

pub fn Office.move(edit self) {
  move_folder(edit @desk, "/scans/jan", edit @usb, "/archive/2027", batch_sectors)
}

pub fn Office.recover(edit self) -> List<Outcome> {
  recover(edit @desk, edit @usb, batch_sectors).map(move => move.outcome)
}

// A recovery as work to interrupt. It has the default batch, which suits large scans.
pub fn recover_both(edit office: Office) { _ = recover(edit office.desk, edit office.usb) }

pub type Pulled = desk | usb

// Runs some work with one volume set to be unplugged, and then mounts each from its disk. Returns
// whether the work was cut short.
pub fn Office.interrupt(
  edit self,
  pulled: Pulled,
  operations: Size,
  seed: Int,
  work: fn(edit Office) fails Unplugged | Refusal,
) -> Bool {
  match pulled {
    :desk => @desk.unplug_after(operations, seed)
    :usb => @usb.unplug_after(operations, seed)
  }

  var is_cut_short = false
  work(edit self) catch Unplugged(_) { is_cut_short = true }
  @desk.mount()
  @usb.mount()
  is_cut_short
}

// Returns the office as it's left by each moment at which a volume can be pulled out of its move.
pub fn Office.interruptions(self, pulled: Pulled, seed: Int) -> List<Office> {
  @interruptions_of(pulled, seed, (edit office) => office.move())
}

pub fn Office.interruptions_of(
  self,
  pulled: Pulled,
  seed: Int,
  work: fn(edit Office) fails Unplugged | Refusal,
) -> List<Office> {
  var found = List<Office>()
  loop {
    var attempt = copy self
    if not attempt.interrupt(pulled, found.size, seed, work) { return found }
    found.push(attempt)
  }
}

pub fn Office.phases(self) -> (Phase?, Phase?) {
  (@desk.pending_moves().first()?.phase, @usb.pending_moves().first()?.phase)
}

// Returns the office at each moment when pulling the disk out of some work leaves these phases.
fn Office.stops_at(
  self,
  desk: Phase?,
  usb: Phase?,
  work: fn(edit Office) fails Unplugged | Refusal,
) -> List<Office> {
  @interruptions_of(:usb, 0, work).filter(office => office.phases() == (desk, usb))
}

pub fn Office.first_stop_at(
  self,
  desk: Phase?,
  usb: Phase?,
  work: fn(edit Office) fails Unplugged | Refusal,
) -> Office {
  @stops_at(desk, usb, work).first() else panic("the work has these phases")
}

// The work is the office's usual move. At its last moment in `copying`, most of it has been copied.
pub fn Office.last_stop_at(self, desk: Phase?, usb: Phase?) -> Office {
  @stops_at(desk, usb, (edit office) => office.move()).last() else panic("a move has these phases")
}

// What a user can see at one path. A file's `first_name` is the first path that shares its
// contents.
pub type Seen = folder | file(SeenFile) | symlink(Text)
pub data SeenFile { contents: List<u8>, first_name: Text, links: Size }

// Returns all that's under a folder, by relative path, or none if there's no such folder.
pub fn look_at(edit volume: Volume, top: Str) -> Map<Text, Seen>? {
  _ = volume.list(top) catch :missing(_) { return none }

  var seen = Map<Text, Seen>(), first_names = Map<Int, Text>(), folders: List<Text> = [""]
  while folders.pop() is some(folder) {
    for entry in volume.list("{top}{folder}") {
      path = "{folder}/{entry.name}"
      seen[path] = match entry.kind {
        :folder => {
          folders.push(path)
          :folder
        }
        :file(info) => :file(SeenFile {
          contents: volume.read_file("{top}{path}"),
          first_name: first_names.get_or_insert(info.id, path),
          links: info.links,
        })
        :symlink(target) => :symlink(target)
      }
    }
  }

  seen
}

// Every path of up to four of these words, both relative and absolute.
pub fn all_targets() -> List<Text> {
  var paths: List<Text> = ["", "/"], longest = copy paths
  for _ in 0..4 {
    longest = longest.flat_map(path => ["..", "a", "b", "in", "out"].map(word => "{path}{word}/"))
    paths.extend(longest)
  }

  paths.map(path => "{path}page")
}
