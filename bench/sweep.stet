// Times sweeping a disk that was pulled out of each of its moves, just before the copy was
// complete.

import safemove { Unplugged, Volume }

data Load { title: Text, moves: Size, files_each: Size, file_size: Size }

fn main() {
  time(Load { title: "one file of 1 GB", moves: 1, files_each: 1, file_size: 1_000_000_000 })
  time(Load { title: "500,000 notes of 100 bytes", moves: 1, files_each: 500_000, file_size: 100 })
  time(Load { title: "5,000 moves of 100 kB", moves: 5000, files_each: 1, file_size: 100_000 })
}

fn time(load: Load) {
  var usb = load.volume_for(load.moves)
  operations = load.operations_per_move()
  for move in 0..load.moves {
    var desk = load.desk()
    usb.unplug_after(operations - 11, move)  // The last batch and two more saves come after this.
    safemove.move_folder(edit desk, "/scans", edit usb, "/{move}") catch Unplugged(_) {
      usb.mount()
    }
  }

  start = Clock.monotonic()
  swept = usb.sweep()
  elapsed = Clock.monotonic() - start

  usb.mount()
  if swept.ids.size != load.moves or not usb.list("hidden:").is_empty() { panic("a copy was left") }
  Console.print("{load.title}: {elapsed.ms()} ms to free {swept.freed_bytes.with_commas()} bytes")
}

fn Load.volume_for(self, moves: Size) -> Volume {
  files = moves * @files_each
  Volume.format(files * @file_size.round_up(512), 1024 * moves + 128 * files)
}

fn Load.desk(self) -> Volume {
  var desk = @volume_for(1)
  contents = List.filled(@file_size, u8(1))
  desk.make_folder("/scans")
  for file in 0..@files_each { desk.write_file("/scans/{file}", contents) }
  desk
}

fn Load.operations_per_move(self) -> Int {
  var desk = @desk(), usb = @volume_for(1)
  before = usb.traffic().operations
  safemove.move_folder(edit desk, "/scans", edit usb, "/0")
  usb.traffic().operations - before
}
