import safemove { Phase, Volume, move_folder }
import ./office { Office, Pulled, all_targets, look_at, scan }

fn with_outside_link() -> Office {
  var office = Office.new()
  office.desk.hard_link("/scans/jan/lease", "/lease")
  office
}

fn move_and_split(edit office: Office) {
  move_folder(edit office.desk, "/scans/jan", edit office.usb, "/jan", outside_links: :split)
}

test "a move that would split a hard link is refused" {
  var office = with_outside_link()
  for index in 0..each(0..3) { office.desk.hard_link("/lease", "/lease {index}") }
  expect office.move() fails :linked_outside("/scans/jan/lease")
  expect office.phases() == (none, none)
}

test "when a file is split, the names that move still share it" {
  var office = with_outside_link()
  move_and_split(edit office)
  office.usb.write_file("/jan/lease", "amended")
  expect office.usb.read_file("/jan/signed/lease") == "amended".bytes
  expect office.desk.read_file("/lease") == scan(1, 5000)
}

test "a file that's being copied can't be changed through a name outside the folder" {
  var office = with_outside_link()
  expect office.interrupt(:usb, 6, 0, move_and_split)
  expect office.desk.write_file("/lease", "amended") fails :held("/lease")

  expect office.recover() == [:moved]
  office.desk.write_file("/lease", "amended")
  expect office.usb.read_file("/jan/lease") == scan(1, 5000)
}

// Each of these is a name outside the folder for a different file inside it.
const outside_names: List<Text> = ["/blank", "/lease", "/order"]

test "every split file is held for as long as the source keeps the original" {
  var start = with_outside_link(), held_in = Set<Phase>()
  start.desk.hard_link("/scans/jan/blank", "/blank")
  start.desk.hard_link("/scans/jan/signed/order", "/order")
  start.desk.symlink("order", "/alias")
  original = look_at(edit start.desk, "/scans/jan")

  var moments = start.interruptions_of(each(Pulled.all), 0, move_and_split)
  for edit office in moments {
    if office.desk.pending_moves().first() is some(move) {
      held_in.add(move.phase)
      for path in outside_names + ["/alias"] {
        expect office.desk.write_file(path, "amended") fails :held(_)
      }

      expect look_at(edit office.desk, move.hidden_path else move.from) == original
    }

    _ = office.recover()
    for path in outside_names { office.desk.write_file(path, "amended") }
  }

  expect held_in == Set.of([Phase.offered, :handed_over])
}

test "a split file's outside name can be removed, and used again, at any point in the move" {
  var plain = Office.new()
  original = look_at(edit plain.desk, "/scans/jan")
  var moments = with_outside_link().interruptions_of(:usb, 0, move_and_split)
  for edit office in moments {
    office.desk.remove_all("/lease")
    office.desk.write_file("/lease", "amended")
    if office.desk.pending_moves().first() is some(move) {
      expect look_at(edit office.desk, move.hidden_path else move.from) == original
    }

    _ = office.recover()
    expect look_at(edit office.usb, "/jan") == original
    expect office.desk.read_file("/lease") == "amended".bytes
  }
}

test "canceling a move lets go of its split files" {
  var office = with_outside_link()
  expect office.interrupt(:usb, 6, 0, move_and_split)
  office.desk.cancel_move(office.desk.pending_moves()[0].id)
  office.desk.write_file("/lease", "amended")
  expect office.desk.read_file("/scans/jan/lease") == "amended".bytes
}

// Moves /scans/jan to /archive/2027, with a symbolic link in its subfolder.
fn target_after_move(target: Str) -> Text {
  var office = Office.new()
  office.desk.symlink("scans/jan/signed", "/current")
  office.desk.symlink(target, "/scans/jan/signed/link")
  office.move()
  entries = office.usb.list("/archive/2027/signed")
  :symlink(moved) = entries[1].kind else panic("the link comes between lease and order")
  moved
}

test target_after_move {
  "order"                  => "order"
  "../lease"               => "../lease"
  "/scans/jan"             => "/archive/2027"
  "/scans/jan/latest"      => "/archive/2027/latest"
  "/scans/jan/not yet"     => "/archive/2027/not yet"
  "../../jan/lease"        => "/archive/2027/lease"
  "/current/order"         => "/archive/2027/signed/order"
  "/scans/jan/signed/link" => "/archive/2027/signed/link"
  "/scans/january"         => "/scans/january"
  "/scans/jan/../../other" => "/scans/jan/../../other"
  "../../../other"         => "../../../other"
}

test "every symbolic link that led to a file in the folder still does" {
  var desk = Volume.format(2048, 400_000), usb = Volume.format(2048, 400_000)
  for folder in ["/a", "/a/b"] {
    desk.make_folder(folder)
    desk.write_file("{folder}/page", folder)
  }

  desk.symlink("a/b", "/in")
  desk.symlink("/a", "/a/b/in")
  desk.symlink("..", "/a/out")
  var working = Map<Int, List<u8>>()
  for index, target in all_targets() {
    desk.symlink(target, "/a/{index}")
    working[index] = desk.read_file("/a/{index}") catch :missing(_) { continue }
  }

  usb.make_folder("/x")
  move_folder(edit desk, "/a", edit usb, "/x/y")
  expect working.size > 50
  for index, contents in working { expect usb.read_file("/x/y/{index}") == contents }
}

test "links that came in through a shortcut survive, though it's changed before the recovery" {
  var start = Office.new()
  start.desk.symlink("scans/jan", "/today")
  links: List<Text> = ["first", "signed/last"]
  for link in links { start.desk.symlink("/today/lease", "/scans/jan/{link}") }

  var moments = start.interruptions(:usb, 0)
  for edit office in moments {
    office.desk.remove_all("/today")
    office.desk.symlink("scans/feb", "/today")
    _ = office.recover()
    for link in links {
      expect office.usb.read_file("/archive/2027/{link}") == scan(1, 5000)
    }
  }
}
