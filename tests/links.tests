import safemove { move_folder }
import ./office { Office, scan }

fn with_outside_link() -> Office {
  var office = Office.new()
  office.desk.hard_link("/scans/jan/lease", "/lease")
  office
}

fn move_and_split(edit office: Office) {
  move_folder(edit office.desk, "/scans/jan", edit office.usb, "/jan", outside_links: :split)
}

test "a move that would split a hard link is refused" {
  var office = with_outside_link()
  expect office.move() fails :linked_outside("/scans/jan/lease")
  expect office.phases() == (none, none)
}

test "when a file is split, the names that move still share it" {
  var office = with_outside_link()
  move_and_split(edit office)
  office.usb.write_file("/jan/lease", "amended")
  expect office.usb.read_file("/jan/signed/lease") == "amended".bytes
  expect office.desk.read_file("/lease") == scan(1, 5000)
}

test "a file that's being copied can't be changed through a name outside the folder" {
  var office = with_outside_link()
  expect office.interrupt(:usb, 6, 0, move_and_split)
  expect office.desk.write_file("/lease", "amended") fails :held("/lease")

  expect office.recover() == [:moved]
  office.desk.write_file("/lease", "amended")
  expect office.usb.read_file("/jan/lease") == scan(1, 5000)
}
