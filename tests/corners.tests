// Corners of the rules in NOTES.md that are easy to change by accident.

import safemove { Kind, Outcome, Unplugged, Volume, move_folder, recover }
import ./helpers { add_scans, desk_with, endings, large_capacity, names_in, run }
import ./office { Office, scan }

fn kind_at(volume: Volume, folder: Str, name: Str) -> Kind? {
  volume.list(folder).first_where(entry => entry.name == name)?.kind
}

// Starts a move, and pulls its target out after this many operations.
fn start_move(edit source: Volume, from: Str, edit target: Volume, to: Str, operations: Size = 0) {
  target.unplug_after(operations)
  expect move_folder(edit source, from, edit target, to) fails Unplugged {}
  target.mount()
}

test "a resumed job rewrites the links between its folders, and not one from outside" {
  var office = Office {
    desk: desk_with(["/a", "/b", "/c"], 1000),
    usb: Volume.format(large_capacity),
  }

  for (target, path) in [("/c/scan", "/a/see"), ("../b/scan", "/c/see"), ("/c/scan", "/latest")] {
    office.desk.symlink(target, path)
  }

  expect office.interrupt(:usb, 0, 0, (edit both) => {
    _ = run(edit both, [("/a", "/x"), ("/b", "/y"), ("/c", "/z")])
  })

  expect office.recover() == List.filled(3, Outcome.moved)
  expect kind_at(office.usb, "/x", "see") == :symlink("/z/scan")
  expect kind_at(office.usb, "/z", "see") == :symlink("/y/scan")
  expect kind_at(office.desk, "/", "latest") == :symlink("/c/scan")
  expect office.desk.read_file("/latest") fails :missing("/c")
}

test "a job retreats if another desk's move has come to hold one of its places" {
  var office = Office { desk: desk_with(["/a", "/b"], 1000), usb: Volume.format(large_capacity) }
  expect office.interrupt(:usb, 0, 0, (edit both) => {
    _ = run(edit both, [("/a", "/x"), ("/b", "/y")])
  })

  var second = desk_with(["/c"], 300_000)
  start_move(edit second, "/c", edit office.usb, "/y", 12)

  expect office.recover() == List.filled(2, Outcome.retreated(:held("/y")))
  expect endings(office.desk) == [:retreated(:refused(:held("/y")))]
  expect names_in(office.desk, "/") == ["a", "b"]
  expect recover(edit second, edit office.usb).map(move => move.outcome) == [:moved]
  expect names_in(office.usb, "/") == ["y"]
}

test "the moves of the volume that's named first go first, and don't wait for room" {
  var desk = Volume.format(2 * large_capacity), usb = Volume.format(large_capacity)
  add_scans(edit desk, ["/in"], 600_000)
  start_move(edit desk, "/in", edit usb, "/in")
  add_scans(edit usb, ["/out"], 600_000)
  start_move(edit usb, "/out", edit desk, "/out")

  if each(true, false) {
    expect recover(edit desk, edit usb).map(move => (move.from, move.outcome))
      == [("/in", :retreated(:disk_full)), ("/out", :moved)]
  } else {
    expect recover(edit usb, edit desk).map(move => (move.from, move.outcome))
      == [("/out", :moved), ("/in", :moved)]
  }
}

test "a job with several held folders is refused for the one whose move is listed first" {
  var office = Office { desk: Volume.format(large_capacity), usb: Volume.format(large_capacity) }
  for folder in ["/a", "/b"] { office.desk.make_folder(folder) }
  for folder in ["/b", "/a"] {
    start_move(edit office.desk, folder, edit office.usb, folder)
  }

  expect run(edit office, [("/a", "/x"), ("/b", "/y")]) fails :held("/b")
  expect office.desk.receipts().is_empty()
}

test "of several paths inside a held folder, the refusal names the first in sorted order" {
  var office = Office { desk: Volume.format(large_capacity), usb: Volume.format(large_capacity) }
  for folder in ["/a", "/a/p", "/a/q", "/b"] { office.desk.make_folder(folder) }
  start_move(edit office.desk, "/a", edit office.usb, "/a")

  expect run(edit office, [("/b", "/x"), ("/a/q", "/y"), ("/a/p", "/z")]) fails :held("/a/p")
  expect run(edit office, [("/b", "/x"), ("/a/q", "/y")]) fails :held("/a/q")
}

test "an absolute link in a hidden original leads to the visible files" {
  var start = Office { desk: desk_with(["/a"], 1000), usb: Volume.format(large_capacity) }
  start.desk.symlink("scan", "/a/near")
  start.desk.symlink("/a/scan", "/a/whole")
  var office = start.first_stop_at(:handed_over, :complete, (edit both) => {
    move_folder(edit both.desk, "/a", edit both.usb, "/b")
  })

  hidden = try office.desk.pending_moves()[0].hidden_path
  expect office.desk.read_file("{hidden}/near") == scan(0, 1000)
  expect office.desk.read_file("{hidden}/whole") fails :missing("/a")

  add_scans(edit office.desk, ["/a"], 5)
  expect office.desk.read_file("{hidden}/whole") == scan(0, 5)
  expect office.recover() == [:moved] and office.usb.read_file("/b/whole") == scan(0, 1000)
}

test "a full catalog refuses a rewrite that lands in more gaps, though a longer run is free" {
  var volume = Volume.format(large_capacity), links = 0
  for path in ["/p", "/q", "/r"] { volume.write_file(path, "1") }
  volume.write_file("/big", scan(0, 1024))
  for path in ["/p", "/r"] { volume.remove_all(path) }
  loop {
    volume.hard_link("/q", "/h{links}") catch :catalog_full { break }
    links += 1
  }

  before = volume.traffic()
  expect volume.write_file("/big", scan(1, 1024)) fails :catalog_full
  expect volume.traffic() == before and volume.read_file("/big") == scan(0, 1024)
  volume.write_file("/big", scan(1, 512))
  expect volume.read_file("/big") == scan(1, 512)
}

test "a slash after a file's name is ignored when it's made or removed, but not when it's read" {
  var volume = Volume.format(large_capacity)
  volume.write_file("/note/", "hello")
  expect volume.read_file("/note") == "hello".bytes
  expect volume.read_file("/note/") fails :not_a_folder("/note")
  volume.remove_all("/note/")
  expect volume.list("/").is_empty()
}
