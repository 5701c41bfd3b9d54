// Rule 3: whatever is done with one volume alone, what it keeps for a move stays as it was.

import safemove { PendingMove, Phase, Refusal, Volume, move_folder }
import ./office { Office, Seen, capacity, look_at, scan }

// Each pair of phases in which a volume keeps something hidden.
const phases_with_hidden_data: List<(Phase, Phase)> = [
  (:offered, :copying),
  (:offered, :complete),
  (:handed_over, :complete),
  (:handed_over, :published),
]

data Kept { moves: List<PendingMove>, hidden: Map<Text, Seen>? }

// Returns what the volume's disk has for its unfinished moves.
fn kept_by(edit volume: Volume) -> Kept {
  volume.mount()
  Kept { moves: volume.pending_moves(), hidden: look_at(edit volume, "hidden:.") }
}

type Call = write | make_folder | link_from | link_at | symlink_at | remove | move_out | move_in

fn make_call(edit volume: Volume, call: Call, path: Str) {
  var stranger = Volume.format(capacity, 3000)
  stranger.make_folder("/box")
  match call {
    :write => volume.write_file(path, "amended")
    :make_folder => volume.make_folder(path)
    :link_from => volume.hard_link(path, "/second name")
    :link_at => volume.hard_link("/other", path)
    :symlink_at => volume.symlink("/other", path)
    :remove => volume.remove_all(path)
    :move_out => move_folder(edit volume, path, edit stranger, "/taken", outside_links: :split)
    :move_in => move_folder(edit stranger, "/box", edit volume, path)
  }
}

test "no call changes a hidden folder, however its path is spelled" {
  (desk_phase, usb_phase) = each(phases_with_hidden_data)
  office = Office.new().last_stop_at(desk_phase, usb_phase)
  var start = each(office.desk, office.usb)
  id = start.pending_moves()[0].id
  start.symlink("hidden:{id}", "/way in")
  start.symlink("../{id}", "/way up")
  before = kept_by(edit start)

  hidden_tops: List<Text> = ["hidden:", "hidden:{id}", "hidden:/{id}", "hidden:../{id}"]
  other_tops: List<Text> = ["{id}", "/{id}", "/../{id}", "/hidden:{id}", "/way in", "/way up"]
  for top in hidden_tops + other_tops {
    for rest in ["", "/", "/blank", "/empty", "/new"] {
      for call in Call.all {
        var volume = copy start
        if hidden_tops.has(top) {
          expect make_call(edit volume, call, "{top}{rest}") fails :bad_path(_)
        } else {
          make_call(edit volume, call, "{top}{rest}") catch _ {}  // Some make an ordinary name.
        }

        expect kept_by(edit volume) == before
      }
    }
  }
}

// Removes all that it's allowed to, and then writes over every free sector. It saves so many
// changes that the journal is restarted from a snapshot.
fn clear_and_overwrite(edit volume: Volume) {
  for entry in volume.list("/") {
    volume.remove_all("/{entry.name}") catch :held(_) {}
  }

  for round in 0..30 {
    volume.write_file("/filler", scan(round, volume.free_bytes()))
    volume.remove_all("/filler")
  }
}

test "a lone volume that's cleared and overwritten keeps all that its move needs" {
  var start = Office.new()
  original = look_at(edit start.desk, "/scans/jan")
  (desk_phase, usb_phase) = each(phases_with_hidden_data)
  var office = start.last_stop_at(desk_phase, usb_phase)
  before = (kept_by(edit office.desk), kept_by(edit office.usb))

  clear_and_overwrite(edit office.desk)
  clear_and_overwrite(edit office.usb)
  expect (kept_by(edit office.desk), kept_by(edit office.usb)) == before
  expect office.recover() == [:moved]

  // Once the folder has appeared, it's the user's to remove.
  arrived = look_at(edit office.usb, "/archive/2027")
  expect arrived == if usb_phase == :published { none } else { original }
}

test "a volume reports where each phase keeps its hidden folder" {
  (desk_phase, usb_phase) = each(phases_with_hidden_data)
  office = Office.new().last_stop_at(desk_phase, usb_phase)
  var volume = each(office.desk, office.usb)
  move = volume.pending_moves()[0]
  expect move.from == "/scans/jan" and move.to == "/archive/2027"
  expect volume.list("hidden:").map(entry => "hidden:{entry.name}").first() == move.hidden_path
}

// Returns the file or the names at a path, or none if it's refused.
fn found_at(edit volume: Volume, path: Str) -> List<u8>? {
  volume.read_file(path) catch Refusal(_) {
    entries = volume.list(path) catch Refusal(_) { return none }
    concat([entries.map(entry => entry.name).join("/")])
  }
}

test "a hidden path reads as it would on a volume that had nothing but the hidden folders" {
  var office = Office.new().last_stop_at(:handed_over, :complete), twin = Volume.format(capacity)
  var whole = Office.new()
  id = office.desk.pending_moves()[0].id
  move_folder(edit whole.desk, "/scans/jan", edit twin, "/{id}")

  words: List<Text> = ["", ".", "..", "{id}", "signed", "lease", "latest", "other"]
  var volume = each(office.desk, office.usb), paths = copy words
  for _ in 0..3 {
    paths = words + paths.flat_map(path => words.map(word => "{path}/{word}"))
  }

  for path in paths {
    expect found_at(edit volume, "hidden:{path}") == found_at(edit twin, "/{path}")
  }
}
