// Times large moves. Each is unplugged partway and recovered, and what arrives is checked.

import random
import safemove { FolderMove, Outcome, Unplugged, Volume }

data Load { title: Text, folders: Size, files_each: Size, file_size: Size, is_job: Bool = false }

fn main() {
  time(Load { title: "10,000 scans of 100 kB", folders: 100, files_each: 100, file_size: 100_000 })
  time(Load { title: "one file of 1 GB", folders: 1, files_each: 1, file_size: 1_000_000_000 })
  time(Load {
    title: "500,000 notes of 100 bytes",
    folders: 1,
    files_each: 500_000,
    file_size: 100,
  })

  many = Load { title: "200,000 folders in one", folders: 200_000, files_each: 1, file_size: 2000 }
  time(many)
  time(Load { ..many, title: "200,000 folders as a job", is_job: true })
}

fn time(load: Load) {
  files = load.folders * load.files_each
  capacity = files * load.file_size.round_up(512)
  catalog_capacity = 65_536 + 128 * files + 192 * load.folders
  var desk = Volume.format(capacity, catalog_capacity)
  var usb = Volume.format(capacity, catalog_capacity)

  var rng = random.new(1)
  var contents = rng.bytes(load.file_size)
  desk.make_folder("/scans")
  for folder in 0..load.folders { desk.make_folder("/scans/{folder}") }
  for file in 0..files {
    contents.store_le64(0, u64(file))
    desk.write_file(load.path_of(file), contents)
  }

  var job = List<FolderMove>()
  if load.is_job {
    usb.make_folder("/scans")
    job = List.filled_by(load.folders, at => FolderMove { from: "/scans/{at}", to: "/scans/{at}" })
  }

  // A batch takes at least four operations, so this comes no later than halfway.
  usb.unplug_after(2 * capacity / (512 * safemove.default_batch_sectors))
  start = Clock.monotonic()
  {
    if load.is_job {
      _ = safemove.move_folders(edit desk, job, edit usb)
    } else {
      safemove.move_folder(edit desk, "/scans", edit usb, "/scans")
    }
  } catch Unplugged(_) {
    usb.mount()
  }

  outcomes = safemove.recover(edit desk, edit usb).map(move => move.outcome)
  elapsed = Clock.monotonic() - start

  if outcomes != List.filled(max(job.size, 1), Outcome.moved) { panic("the move wasn't recovered") }
  usb.mount()
  for file in 0..files {
    contents.store_le64(0, u64(file))
    if usb.read_file(load.path_of(file)) != contents { panic("a file was damaged") }
  }

  ratio = F64(usb.traffic().bytes_written) / F64(capacity)
  Console.print(
    "{load.title}: {elapsed.ms()} ms, {ratio.to_fixed(3)} sectors written for each moved"
  )
}

fn Load.path_of(self, file: Size) -> Text { "/scans/{file / @files_each}/page {file}.pdf" }
