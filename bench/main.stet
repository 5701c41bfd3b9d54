// Times large moves. Each is unplugged partway and recovered, and what arrives is checked.

import random
import safemove { Unplugged, Volume }

data Load { title: Text, folders: Size, files_each: Size, file_size: Size }

fn main() {
  time(Load { title: "10,000 scans of 100 kB", folders: 100, files_each: 100, file_size: 100_000 })
  time(Load { title: "one file of 1 GB", folders: 1, files_each: 1, file_size: 1_000_000_000 })
  time(Load {
    title: "500,000 notes of 100 bytes",
    folders: 1,
    files_each: 500_000,
    file_size: 100,
  })
}

fn time(load: Load) {
  files = load.folders * load.files_each
  capacity = files * load.file_size.round_up(512)
  catalog_capacity = 65_536 + 128 * files
  var desk = Volume.format(capacity, catalog_capacity)
  var usb = Volume.format(capacity, catalog_capacity)

  var rng = random.new(1)
  var contents = rng.bytes(load.file_size)
  desk.make_folder("/scans")
  for folder in 0..load.folders { desk.make_folder("/scans/{folder}") }
  for file in 0..files {
    contents.store_le64(0, u64(file))
    desk.write_file(load.path_of(file), contents)
  }

  // A batch takes at least four operations, so this comes no later than halfway.
  usb.unplug_after(2 * capacity / (512 * safemove.default_batch_sectors))
  start = Clock.monotonic()
  safemove.move_folder(edit desk, "/scans", edit usb, "/scans") catch Unplugged(_) { usb.mount() }
  outcomes = safemove.recover(edit desk, edit usb).map(move => move.outcome)
  elapsed = Clock.monotonic() - start

  if outcomes != [:moved] { panic("the move wasn't recovered") }
  usb.mount()
  for file in 0..files {
    contents.store_le64(0, u64(file))
    if usb.read_file(load.path_of(file)) != contents { panic("a file was damaged") }
  }

  ratio = F64(usb.traffic().bytes_written) / F64(capacity)
  Console.print(
    "{load.title}: {elapsed.ms()} ms, {ratio.to_fixed(3)} sectors written for each moved"
  )
}

fn Load.path_of(self, file: Size) -> Text { "/scans/{file / @files_each}/page {file}.pdf" }
