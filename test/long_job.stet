// Checks that changing a volume takes about as long beside an unfinished job of 50,000 folders as
// beside a single move of the folder that holds them. This is a script since it needs a real clock.

import safemove { FolderMove, Refusal, Unplugged, Volume }

const folder_count = 50_000

type Place = desk | usb

data Office { desk: Volume, usb: Volume }

fn Office.at(self, place: Place) -> edit Volume {
  if place == :desk { @desk } else { @usb }
}

fn interrupted_office(is_job: Bool) -> Office {
  var desk = Volume.format(300_000_000, 50_000_000), usb = Volume.format(300_000_000, 50_000_000)
  page = List.filled(2000, u8(1))
  desk.make_folder("/scans")
  for index in 0..folder_count {
    desk.make_folder("/scans/{index}")
    desk.write_file("/scans/{index}/page", page)
  }

  if is_job { usb.make_folder("/out") }
  usb.unplug_after(50)
  {
    if is_job {
      job = List.filled_by(folder_count, at => FolderMove { from: "/scans/{at}", to: "/out/{at}" })
      _ = safemove.move_folders(edit desk, job, edit usb)
    } else {
      safemove.move_folder(edit desk, "/scans", edit usb, "/out")
    }
  } catch Unplugged(_) {
    usb.mount()
  }

  Office { desk, usb }
}

// Each kind of change that isn't to the job itself, and how many of them are timed.
table Change  | count: Int {
  write       | 50_000
  rewrite     | 1000
  make_folder | 1000
  hard_link   | 1000
  symlink     | 1000
  remove      | 1000
  move_off    | 1000
  job_off     | 1000
  move_onto   | 1000
  recover     | 1000
}

fn make(change: Change, edit volume: Volume, edit third: Volume, path: Str, page: [u8]) {
  if change is :remove | :move_off | :job_off | :recover { volume.make_folder(path) }
  match change {
    :write => volume.write_file(path, page)
    :rewrite => volume.write_file("/today/page", page)
    :make_folder => volume.make_folder(path)
    :hard_link => volume.hard_link("/today/page", path)
    :symlink => volume.symlink("page", path)
    :remove => volume.remove_all(path)
    :move_off => safemove.move_folder(edit volume, path, edit third, path)
    :job_off => {
      folder = FolderMove { from: path, to: path }
      volume.clear_receipt(safemove.move_folders(edit volume, [folder], edit third))
    }
    :move_onto => {
      third.make_folder(path)
      safemove.move_folder(edit third, path, edit volume, path)
    }
    :recover => _ = safemove.recover(edit third, edit volume)
  }
}

// Returns how long the changes took, and leaves the volume as it was.
fn time(change: Change, edit volume: Volume) -> Duration {
  page = List.filled(2000, u8(2))
  var third = Volume.format(0, 1_000_000)
  third.make_folder("/today")
  volume.make_folder("/today")
  volume.write_file("/today/page", page)

  start = Clock.monotonic()
  for index in 0..change.count {
    make(change, edit volume, edit third, "/today/{index}", page)
  }

  elapsed = Clock.monotonic() - start
  volume.remove_all("/today")
  elapsed
}

// The machine may be busy, so this goes by the best of several tries.
fn is_about_as_fast(change: Change, edit beside_job: Volume, edit beside_move: Volume) -> Bool {
  var with_job = 24h, with_move = 24h
  for _ in 0..10 {
    with_job = min(with_job, time(change, edit beside_job))
    with_move = min(with_move, time(change, edit beside_move))
    if with_job <= with_move * 2 or with_job > 10s { break }
  }

  Console.print("  {change}: {with_job} beside the job, {with_move} beside the move")
  with_job <= with_move * 2
}

fn is_held(work: fn() fails Unplugged | Refusal) -> Bool {
  work() catch Refusal.held(_) { return true }
  false
}

fn main() -> u8 {
  var job = interrupted_office(is_job: true), move = interrupted_office(is_job: false)
  if not is_held(() => job.desk.write_file("/scans/49999/new", "")) { panic("it isn't held") }
  if not is_held(() => job.usb.make_folder("/out/49999")) { panic("it isn't held") }

  var is_fast = true
  for place in Place.all {
    Console.print("On the {place}:")
    for change in Change.all {
      if not is_about_as_fast(change, edit job.at(place), edit move.at(place)) { is_fast = false }
    }
  }

  if is_fast { 0 } else { 1 }
}
