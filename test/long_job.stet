// Checks that changing a volume takes about as long beside an unfinished job of 50,000 folders as
// beside a single move of the folder that holds them. This is a script since it needs a real clock.

import safemove { FolderMove, Refusal, Unplugged, Volume }

const folder_count = 50_000

type Place = desk | usb

data Office { desk: Volume, usb: Volume }

fn Office.at(self, place: Place) -> edit Volume {
  if place == :desk { @desk } else { @usb }
}

fn interrupted_office(is_job: Bool) -> Office {
  var desk = Volume.format(300_000_000, 50_000_000), usb = Volume.format(300_000_000, 50_000_000)
  page = List.filled(2000, u8(1))
  desk.make_folder("/scans")
  for index in 0..folder_count {
    desk.make_folder("/scans/{index}")
    desk.write_file("/scans/{index}/page", page)
  }

  if is_job { usb.make_folder("/out") }
  usb.unplug_after(50)
  {
    if is_job {
      job = List.filled_by(folder_count, at => FolderMove { from: "/scans/{at}", to: "/out/{at}" })
      _ = safemove.move_folders(edit desk, job, edit usb)
    } else {
      safemove.move_folder(edit desk, "/scans", edit usb, "/out")
    }
  } catch Unplugged(_) {
    usb.mount()
  }

  Office { desk, usb }
}

// Returns how long the writes took, and leaves the volume as it was.
fn time_writes(edit volume: Volume) -> Duration {
  page = List.filled(2000, u8(2))
  volume.make_folder("/today")
  start = Clock.monotonic()
  for index in 0..50_000 { volume.write_file("/today/{index}", page) }
  elapsed = Clock.monotonic() - start
  volume.remove_all("/today")
  elapsed
}

// The machine may be busy, so this goes by the best of up to five tries.
fn is_about_as_fast(edit beside_job: Volume, edit beside_move: Volume, title: Str) -> Bool {
  var with_job = 24h, with_move = 24h
  for _ in 0..5 {
    with_job = min(with_job, time_writes(edit beside_job))
    with_move = min(with_move, time_writes(edit beside_move))
    if with_job <= with_move * 2 { break }
  }

  Console.print("{title}: {with_job.ms()} ms beside the job, {with_move.ms()} ms beside the move")
  with_job <= with_move * 2
}

fn is_held(work: fn() fails Unplugged | Refusal) -> Bool {
  work() catch Refusal.held(_) { return true }
  false
}

fn main() -> u8 {
  var job = interrupted_office(is_job: true), move = interrupted_office(is_job: false)
  if not is_held(() => job.desk.write_file("/scans/49999/new", "")) { panic("it isn't held") }
  if not is_held(() => job.usb.make_folder("/out/49999")) { panic("it isn't held") }

  var is_fast = true
  for place in Place.all {
    if not is_about_as_fast(edit job.at(place), edit move.at(place), place.name) { is_fast = false }
  }

  if is_fast { 0 } else { 1 }
}
