// Three volumes and many overlapping moves, with unplugging, edits, cancellations and sweeps at
// random.
//
// Each parcel is a folder that's moved about, even into other parcels. What it has to arrive with
// is in a subfolder whose name is its own, so it can be found wherever it has got to.

import random { Rng }
import safemove { Volume, move_folder, recover }
import ./office { Seen, SeenFile, look_at }

const capacity = 32_768

type Papers = Map<Text, Seen>
data Place { volume: Size, folder: Text }
data Week { rng: Rng, volumes: List<Volume>, parcels: List<Papers> = [] }

fn Week.new(seed: Int) -> Week {
  volumes = List.filled_by(3, _ => Volume.format(capacity, 4000))
  var week = Week { rng: random.new(seed), volumes }
  for parcel in 0..6 {
    edit volume = week.volumes[parcel % 3]
    volume.make_folder("/start {parcel}")
    week.parcels.push(fill(edit volume, "/start {parcel}/papers {parcel}", edit week.rng))
  }

  week
}

fn fill(edit volume: Volume, top: Str, edit rng: Rng) -> Papers {
  volume.make_folder(top)
  volume.write_file("{top}/cover", "")
  var folders: List<Text> = [top], files: List<Text> = ["{top}/cover"]
  for index in 0..rng.below(9) {
    path = "{folders[rng.below(folders.size)]}/{index}"
    match rng.below(6) {
      0 => {
        volume.make_folder(path)
        folders.push(path)
      }
      1 => volume.symlink("../cover", path)
      2 => volume.hard_link(files[rng.below(files.size)], path)
      else => {
        size = rng.below(2048)
        volume.write_file(path, rng.bytes(size))
        files.push(path)
      }
    }
  }

  look_at(edit volume, top) else panic("the folder was just made")
}

// Returns each place under a folder that has the parcel.
fn Week.search(edit self, volume: Size, top: Str, parcel: Size) -> List<Place> {
  seen = look_at(edit @volumes[volume], top) else panic("the folder exists")
  seen.filter_map((path, _) => {
    Place { volume, folder: "{top}{try path.strip_suffix("/papers {parcel}")}" }
  })
}

fn Week.visible(edit self, parcel: Size) -> List<Place> {
  var places = List<Place>()
  for volume in 0..3 { places.append(@search(volume, "/", parcel)) }
  places
}

fn Week.hidden(edit self, parcel: Size) -> List<Place> {
  var places = List<Place>()
  for volume in 0..3 {
    tops = @volumes[volume].pending_moves().filter_map(move => move.hidden_path)
    for top in tops { places.append(@search(volume, top, parcel)) }
  }

  places
}

fn Week.papers_at(edit self, place: Place, parcel: Size) -> Papers {
  path = "{place.folder}/papers {parcel}"
  look_at(edit @volumes[place.volume], path) else panic("the parcel was found there")
}

// The model of a write: every name that shared the cover's contents has the new ones.
fn amended(papers: Papers, contents: [u8]) -> Papers {
  :file(cover) = papers["/cover"] else panic("every parcel has a cover")
  var changed = copy papers
  for path, seen in papers {
    if seen is :file(file) and file.first_name == cover.first_name {
      changed[path] = :file(SeenFile { ..file, contents })
    }
  }

  changed
}

fn Week.act(edit self) {
  parcel = @rng.below(@parcels.size)
  place = @visible(parcel).first() else Place { volume: @rng.below(3), folder: "/nowhere" }
  other = (place.volume + 1 + @rng.below(2)) % 3
  action = @rng.below(8)
  if action == 0 {
    size = @rng.below(9000)
    contents = @rng.bytes(size)
    @volumes[place.volume].write_file("{place.folder}/papers {parcel}/cover", contents)
    @parcels[parcel] = amended(@parcels[parcel], contents)
    return
  }

  host = @rng.below(@parcels.size)
  to = "{@search(other, "/", host).first()?.folder else ""}/box {@rng.below(4)}"
  batch = 1 + @rng.below(6)
  for index in [place.volume, other] {
    operations = @rng.below(40)
    @volumes[index].unplug_after(operations, @rng.below(1000))
  }

  match action {
    1 => for move in @volumes[other].pending_moves() { @volumes[other].cancel_move(move.id) }
    2..=4 => @volumes.edit_two(place.volume, other, (edit one, edit two) => {
      report = recover(edit one, edit two, batch)
      expect report.all(move => move.outcome != :mismatched)
    })
    else => @volumes.edit_two(place.volume, other, (edit source, edit target) => {
      move_folder(edit source, place.folder, edit target, to, batch)
    })
  }
}

fn Week.expect_nothing_lost(edit self) {
  for parcel in 0..@parcels.size {
    visible = @visible(parcel)
    expect visible.size <= 1

    var has_whole_copy = false
    for place in if visible.is_empty() { @hidden(parcel) } else { visible } {
      if @papers_at(place, parcel) == @parcels[parcel] { has_whole_copy = true }
    }

    expect has_whole_copy
  }
}

fn live_through_a_week(seed: Int, has_sweeps: Bool) {
  var week = Week.new(seed)
  for _ in 0..60 {
    week.act() catch _ {}  // It may be unplugged or refused, and the rules still have to hold.
    for edit volume in week.volumes {
      volume.mount()
      if has_sweeps and week.rng.below(4) == 0 { _ = volume.sweep() }
    }

    week.expect_nothing_lost()
  }

  for index in 0..3 {
    week.volumes.edit_two(index, (index + 1) % 3, (edit one, edit two) => {
      _ = recover(edit one, edit two)
    })
  }

  expect week.volumes.all(volume => volume.pending_moves().is_empty())
  week.expect_nothing_lost()
  for edit volume in week.volumes {
    for entry in volume.list("/") { volume.remove_all("/{entry.name}") }
    expect volume.free_bytes() == capacity and volume.list("hidden:").is_empty()
  }
}

test "no parcel is lost, doubled or damaged in a week of hasty unplugging" (seed: Int) {
  set_time_limit(120s)

  live_through_a_week(seed, has_sweeps: false)
}

test "nor when any of the volumes may be swept at any time" (seed: Int) {
  set_time_limit(120s)

  live_through_a_week(seed, has_sweeps: true)
}
