import safemove { Refusal, Unplugged, Volume, move_folder, recover }
import ./office { Office, capacity, look_at, scan }

test "a folder arrives whole, and leaves nothing behind" {
  var office = Office.new()
  original = look_at(edit office.desk, "/scans/jan")
  free_with_folder = office.desk.free_bytes()
  move_folder(edit office.desk, "/scans/jan", edit office.usb, "/archive/2027", each(1, 3, 128))

  expect original?.size == 7 and look_at(edit office.usb, "/archive/2027") == original
  expect office.desk.list("/scans").is_empty()
  expect office.desk.free_bytes() == capacity - 512 and office.usb.free_bytes() == free_with_folder
}

test "hard links still share their contents" {
  var office = Office.new()
  office.move()
  office.usb.write_file("/archive/2027/lease", "amended")
  expect office.usb.read_file("/archive/2027/signed/lease") == "amended".bytes
}

test "an empty folder can be moved" {
  var office = Office.new()
  move_folder(edit office.desk, "/scans/jan/empty", edit office.usb, "/empty")
  expect office.usb.list("/empty").is_empty()
  expect office.desk.list("/scans/jan/empty") fails :missing(_)
}

fn refusal_of(from: Str, to: Str) -> Text {
  var office = Office.new()
  before = (office.desk.traffic(), office.usb.traffic())
  move_folder(edit office.desk, from, edit office.usb, to) catch refusal {
    expect (office.desk.traffic(), office.usb.traffic()) == before
    return "{refusal}"
  }

  "moved"
}

test refusal_of {
  "/scans/jan/", "/archive/../jan" => "moved"
  "/scans/feb", "/feb"             => "/scans/feb doesn't exist"
  "/other", "/new"                 => "/other isn't a folder"
  "/scans/jan", "/archive"         => "/archive already exists"
  "/scans/jan", "/a/b"             => "/a doesn't exist"
  "/", "/all"                      => "\"/\" isn't a path that can be used here"
}

test "a move needs two different volumes, both mounted" {
  var office = Office.new(), twin = copy office.desk
  expect move_folder(edit office.desk, "/scans", edit twin, "/again") fails :same_volume

  office.usb.unplug()
  before = office.desk.traffic()
  expect office.move() fails Unplugged {}
  expect office.desk.traffic() == before
}

// What such a volume has in memory may be a change that its disk never got.
test "nothing is decided or reported from an unplugged volume's records" {
  var office = Office.new().last_stop_at(:offered, :complete)
  id = office.desk.pending_moves()[0].id
  office.desk.unplug_after(0)
  expect office.desk.cancel_move(id) fails Unplugged {}

  before = office.usb.traffic()
  expect office.desk.cancel_move(id) fails Unplugged {}
  expect office.desk.pending_moves() fails Unplugged {}
  expect recover(edit office.desk, edit office.usb) fails Unplugged {}
  expect recover(edit office.usb, edit office.desk) fails Unplugged {}
  expect office.usb.traffic() == before

  office.desk.mount()
  expect office.recover() == [:moved]
}

test "the target needs room for shared contents only once" {
  var office = Office.new(), tight = Volume.format(11 * 512), exact = Volume.format(12 * 512)
  expect move_folder(edit office.desk, "/scans/jan", edit tight, "/jan") fails :disk_full
  expect tight.list("/").is_empty()

  move_folder(edit office.desk, "/scans/jan", edit exact, "/jan")
  expect exact.free_bytes() == 0 and exact.read_file("/jan/lease") == scan(1, 5000)
}

test "however little room the target's catalog has, the move finishes or retreats" {
  var office = Office.new(), outcomes = Set<Bool>()
  original = look_at(edit office.desk, "/scans/jan")
  to = "/{"long name ".repeat(20)}"
  for filler in 1..1500 by 19 {
    var desk = copy office.desk, usb = Volume.format(capacity, 2000)
    usb.symlink("x".repeat(filler), "/filler")
    var is_moved = true
    move_folder(edit desk, "/scans/jan", edit usb, to, 2) catch :catalog_full { is_moved = false }

    outcomes.add(is_moved)
    found = (look_at(edit desk, "/scans/jan"), look_at(edit usb, to))
    if is_moved {
      expect found == (none, original)
    } else {
      expect found == (original, none) and usb.free_bytes() == capacity
    }
  }

  expect outcomes.size == 2
}

test "a folder can be moved off a volume that's completely full" {
  var desk = Volume.format(2048, 1024), usb = Volume.format(2048)
  desk.make_folder("/a")
  desk.write_file("/a/page", scan(1, 2048))
  for count in 0..100 {
    desk.make_folder("/a/{count}") catch :catalog_full { break }
  }

  expect desk.make_folder("/b") fails :catalog_full

  original = look_at(edit desk, "/a")
  move_folder(edit desk, "/a", edit usb, "/a")
  expect look_at(edit usb, "/a") == original and desk.free_bytes() == 2048
}

test "a folder of links that have to be rewritten can be moved off a full volume" {
  var desk = Volume.format(512, 8000), usb = Volume.format(512, 100_000), count = 0
  page = "p".repeat(each(1, 255))
  to = "/{"long name ".repeat(20)}"
  desk.make_folder("/a")
  desk.write_file("/a/{page}", "signed")
  loop {
    desk.symlink("/a/{page}", "/a/{count}") catch :catalog_full { break }
    count += 1
  }

  move_folder(edit desk, "/a", edit usb, to)
  expect count > 10
  for index in 0..count { expect usb.read_file("{to}/{index}") == "signed".bytes }
}

test "moves that pile up are refused before their records outgrow the catalog" {
  var desk = Volume.format(0, 1024), usb = Volume.format(0), started = 0
  for index in 0..8 { desk.make_folder("/{index}") }
  for index in 0..8 {
    usb.unplug_after(0)
    move_folder(edit desk, "/{index}", edit usb, "/{index} {"x".repeat(400)}") catch failure {
      if failure is Unplugged(_) { started += 1 } else { expect failure is Refusal(:catalog_full) }
    }

    usb.mount()
  }

  desk.mount()
  expect started == 2 and desk.pending_moves().size == 2
  expect recover(edit desk, edit usb).map(move => move.outcome) == [:moved, :moved]
}

test "a very deep folder with odd names can be moved, even in one batch" {
  var desk = Volume.format(512, 100_000), usb = Volume.format(512, 100_000), path = ""
  for depth in 0..500 {
    path.add("/{["März 2027", "hidden:", "...", " "][depth % 4]}")
    desk.make_folder(path)
  }

  desk.write_file("{path}/page", "at the bottom")
  move_folder(edit desk, "/März 2027", edit usb, "/März 2027", each(1, 1 << 56))
  expect usb.read_file("{path}/page") == "at the bottom".bytes and desk.list("/").is_empty()
}
