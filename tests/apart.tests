// What people do with each volume between an interruption and the recovery.

import safemove { Phase, Volume, move_folder, recover }
import ./office { Office, capacity, look_at, scan }

test "a folder can be read but not changed while it's being copied" {
  var desk = Office.new().last_stop_at(:offered, :copying).desk, spare = Volume.format(capacity)
  desk.symlink("/scans/jan", "/alias")
  expect desk.read_file("/alias/lease") == scan(1, 5000)
  expect desk.write_file("/alias/lease", "") fails :held("/scans/jan/lease")
  expect desk.write_file("/scans/jan/signed/new", "") fails :held(_)
  expect desk.make_folder("/scans/jan/new") fails :held(_)
  expect desk.symlink("lease", "/scans/jan/new") fails :held(_)
  expect desk.hard_link("/other", "/scans/jan/new") fails :held(_)
  expect desk.hard_link("/scans/jan/lease", "/lease") fails :held(_)
  for path in ["/scans", "/scans/jan", "/scans/jan/signed"] {
    expect desk.remove_all(path) fails :held(_)
    expect move_folder(edit desk, path, edit spare, "/again") fails :held(_)
  }

  desk.write_file("/scans/january", "a name that only starts the same")
  desk.remove_all("/alias")
}

test "the target keeps the folder's place" {
  var usb = Office.new().last_stop_at(:offered, each(Phase.copying, :complete)).usb
  var spare = Volume.format(capacity)
  expect usb.list("/archive").is_empty()
  expect usb.make_folder("/archive/2027") fails :held("/archive/2027")
  expect usb.remove_all("/archive") fails :held("/archive")
  expect move_folder(edit usb, "/archive", edit spare, "/archive") fails :held("/archive")
  expect usb.make_folder("/archive") fails :exists("/archive")
  usb.make_folder("/archive/2026")
}

test "a move retreats if its place was taken before the target heard of it" {
  var office = Office.new().last_stop_at(:offered, none)
  original = look_at(edit office.desk, "/scans/jan")
  office.usb.write_file("/archive/2027", "mine")

  outcomes = office.recover()
  expect outcomes == [:retreated(:exists("/archive/2027"))]
  expect "{outcomes[0]}" == "retreated, because /archive/2027 already exists"
  expect look_at(edit office.desk, "/scans/jan") == original
  expect office.usb.read_file("/archive/2027") == "mine".bytes
  office.desk.write_file("/scans/jan/new", "the folder can be changed again")
}

test "a move retreats if another has come to hold its place" {
  first = Office.new().last_stop_at(:offered, none)
  var second = Office { ..Office.new(), usb: first.usb }.last_stop_at(:handed_over, :complete)
  var first_desk = copy first.desk

  expect recover(edit first_desk, edit second.usb)[0].outcome == :retreated(:held("/archive/2027"))
  expect second.recover() == [:moved]
}

test "a move retreats if the target has filled up, and gives its space back" {
  var office = Office.new().last_stop_at(:offered, :copying)
  original = look_at(edit office.desk, "/scans/jan")
  filler = office.usb.free_bytes()
  office.usb.write_file("/filler", scan(0, filler))

  expect office.recover() == [:retreated(:disk_full)]
  expect look_at(edit office.desk, "/scans/jan") == original
  expect office.usb.free_bytes() == capacity - 512 - filler
}

test "a folder that has appeared can be changed, or moved back, before the recovery" {
  var office = Office.new().last_stop_at(:handed_over, :published)
  office.usb.write_file("/archive/2027/lease", "amended")
  move_folder(edit office.usb, "/archive/2027", edit office.desk, "/scans/jan")

  expect office.recover() == [:moved]
  expect office.desk.read_file("/scans/jan/signed/lease") == "amended".bytes
  expect office.usb.list("/archive").is_empty()
}

test "a full catalog can't stop a move that has been copied" {
  var office = Office.new().last_stop_at(each(Phase.offered, :handed_over), :complete)
  for count in 0..200 {
    office.desk.hard_link("/other", "/{count}") catch :catalog_full {}
    office.usb.hard_link("/other", "/{count}") catch :catalog_full {}
  }

  expect office.desk.list("/").size < 200 and office.usb.list("/").size < 200
  expect office.recover() == [:moved]
}

test "the source can cancel a move alone, and the target's copy goes when they meet" {
  var office = Office.new().last_stop_at(:offered, each(none, some(Phase.copying), some(:complete)))
  id = office.desk.pending_moves()[0].id
  for _ in 0..2 { office.desk.cancel_move(id) }
  office.desk.write_file("/scans/jan/lease", "amended")

  expect office.recover() == [:retreated(none)]
  expect office.desk.read_file("/scans/jan/signed/lease") == "amended".bytes
  expect office.usb.list("/archive").is_empty() and office.usb.free_bytes() == capacity - 512
}

test "neither volume can cancel a move that has been handed over" {
  var office = Office.new().last_stop_at(:handed_over, :complete)
  id = office.desk.pending_moves()[0].id
  expect office.desk.cancel_move(id) fails :cannot_cancel
  expect office.usb.cancel_move(id) fails :cannot_cancel
  expect office.recover() == [:moved]
}

test "a canceled move's copy is discarded in time to make room for an earlier move" {
  var office = Office.new()
  office.desk.make_folder("/big")
  office.desk.write_file("/big/page", scan(3, 10 * 512))
  expect office.interrupt(:usb, 0, 0, (edit both) => {
    move_folder(edit both.desk, "/big", edit both.usb, "/big")
  })

  expect office.interrupt(:usb, 20, 0, (edit both) => both.move())
  office.desk.cancel_move(office.usb.pending_moves()[0].id)
  office.usb.write_file("/filler", scan(0, office.usb.free_bytes() - 9 * 512))
  expect office.recover() == [:retreated(none), :moved]
}

test "while the folder is visible on neither volume, each can read all of it alone" {
  var start = Office.new()
  office = start.last_stop_at(:handed_over, :complete)
  var volume = each(office.desk, office.usb)
  hidden = try volume.pending_moves()[0].hidden_path

  expect look_at(edit volume, hidden) == look_at(edit start.desk, "/scans/jan")
  expect volume.remove_all("{hidden}/lease") fails :bad_path(_)
  expect volume.write_file("{hidden}/lease", "") fails :bad_path(_)
  expect volume.hard_link("{hidden}/lease", "/lease") fails :bad_path(_)

  volume.symlink("{hidden}/lease", "/way in")
  expect volume.write_file("/way in", "") fails :missing(_)
}

test "a slash after the hidden prefix doesn't lead to the visible files" {
  var desk = Office.new().last_stop_at(:handed_over, :complete).desk
  id = desk.pending_moves()[0].id
  expect desk.list("hidden:/").map(entry => entry.name) == ["{id}"]
  expect desk.read_file("hidden:/{id}/lease") == scan(1, 5000)
  expect desk.read_file("hidden:/other") fails :missing(_)
}
