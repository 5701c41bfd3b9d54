// Starting a job, and what becomes of its links.

import safemove { Volume, move_folder }
import ./helpers { Job, add_scans, all_bytes, empty_office, friday, friday_office, names_in, run }
import ./office { Office, all_targets, scan }

test "a job's folders all arrive, and leave nothing behind" {
  var office = friday_office()
  _ = run(edit office, friday)

  expect names_in(office.usb, "/") == ["fri", "post"] and office.usb.list("/post").is_empty()
  expect office.usb.read_file("/fri/invoices/scan") == scan(0, 100_000)
  expect office.usb.read_file("/fri/leases/scan") == scan(1, 100_000)
  expect office.desk.list("/").is_empty() and office.desk.free_bytes() == all_bytes
  for volume in [office.desk, office.usb] {
    expect volume.pending_moves().is_empty() and volume.list("hidden:").is_empty()
  }
}

// The desk is larger than the disk, so that it can hold more than will fit there.
fn refusal_of(job: Job) -> Text {
  var office = Office { ..empty_office(), desk: Volume.format(2_000_000) }
  add_scans(edit office.desk, ["/a", "/b"], 600_000)
  for folder in ["/a/sub", "/a b", "/c", "/held"] { office.desk.make_folder(folder) }
  office.desk.symlink("/a", "/short")
  office.usb.make_folder("/old")
  office.usb.symlink("old", "/alias")
  expect office.interrupt(:usb, 3, 0, (edit both) => {
    move_folder(edit both.desk, "/held", edit both.usb, "/held")
  })

  before = (office.desk.traffic(), office.usb.traffic())
  _ = run(edit office, job) catch refusal {
    expect (office.desk.traffic(), office.usb.traffic()) == before
    expect office.desk.receipts().is_empty()
    return "{refusal}"
  }

  "moved"
}

fn overlap(path: Str) -> Text {
  "{path} is listed twice in the job, or is inside another of its paths"
}

expect refusal_of([]) == "a job needs at least one folder"
expect refusal_of([("/a", "/x"), ("/a", "/y")]) == overlap("/a")
expect refusal_of([("/a", "/x"), ("/a/sub", "/y")]) == overlap("/a/sub")
expect refusal_of([("/a/sub", "/x"), ("/a b", "/y"), ("/a/", "/z")]) == overlap("/a/sub")
expect refusal_of([("/a", "/x"), ("/short/sub", "/y")]) == overlap("/a/sub")
expect refusal_of([("/a", "/x"), ("/c", "/./x")]) == overlap("/x")
expect refusal_of([("/a", "/old/x"), ("/c", "/alias/x")]) == overlap("/old/x")
expect refusal_of([("/a", "/x"), ("/c", "/x/y")]) == "/x doesn't exist"
expect refusal_of([("/a", "/x"), ("/c", "/y"), ("/d", "/z")]) == "/d doesn't exist"
expect refusal_of([("/c", "/x"), ("/short", "/y")]) == "/short isn't a folder"
expect refusal_of([("/a", "/x"), ("/c", "/old")]) == "/old already exists"
expect refusal_of([("/a", "/x"), ("/held", "/y")]).starts_with("/held is held")
expect refusal_of([("/a", "/x"), ("/c", "/held")]).starts_with("/held is held")
expect refusal_of([("/a", "/x"), ("/b", "/y")]).contains("no room for more contents")
expect refusal_of([("/a", "/x"), ("/a b", "/x y"), ("/c", "/alias/x")]) == "moved"

const linked: Job = [("/a", "/x"), ("/b", "/old/y")]

fn linked_office() -> Office {
  var office = empty_office()
  add_scans(edit office.desk, ["/a"], 600_000)
  office.desk.make_folder("/b")
  office.desk.hard_link("/a/scan", "/b/copy")
  office.desk.symlink("../a/scan", "/b/see")
  office.desk.symlink("/b", "/a/back")
  office.usb.make_folder("/old")
  office
}

fn expect_links_survived(edit usb: Volume) {
  expect all_bytes - usb.free_bytes() == 600_064
  expect usb.read_file("/old/y/see") == scan(0, 600_000)
  expect names_in(usb, "/x/back") == ["copy", "see"]
  usb.write_file("/x/scan", "amended")
  expect usb.read_file("/old/y/copy") == "amended".bytes
}

test "links between a job's folders survive, and a shared file needs room once" {
  var office = linked_office()
  _ = run(edit office, each(linked, linked.reversed()))
  expect_links_survived(edit office.usb)
}

test "only a name outside all of a job's folders refuses it, or is split off" {
  var office = linked_office()
  office.desk.make_folder("/c")
  office.desk.hard_link("/a/scan", "/c/keep")
  expect run(edit office, linked) fails :linked_outside("/a/scan")

  _ = run(edit office, linked, :split)
  expect office.desk.read_file("/c/keep") == scan(0, 600_000)
  expect_links_survived(edit office.usb)
}

fn target_after_job(target: Str) -> Text {
  var office = linked_office()
  office.desk.symlink("b", "/short")
  office.desk.symlink(target, "/a/z")
  _ = run(edit office, linked)
  :symlink(moved) = office.usb.list("/x")[2].kind else panic("z comes last")
  moved
}

test target_after_job {
  "scan"          => "scan"
  "back/copy"     => "back/copy"
  "../b"          => "/old/y"
  "/b/not yet"    => "/old/y/not yet"
  "/short/copy"   => "/old/y/copy"
  "/a/../b/see"   => "/old/y/see"
  "back/../a"     => "/x"
  "/b/../outside" => "/b/../outside"
}

test "every symbolic link that led to a file in one of a job's folders still does" {
  var office = Office { desk: Volume.format(2048, 1_000_000), usb: Volume.format(2048, 1_000_000) }
  office.desk.make_folder("/a")
  for folder in ["/b", "/a/b"] {
    office.desk.make_folder(folder)
    office.desk.write_file("{folder}/page", folder)
  }

  for (target, path) in [("a/b", "/in"), ("/b", "/a/b/in"), ("../a/b", "/b/in"), ("..", "/b/out")] {
    office.desk.symlink(target, path)
  }

  var working = Map<Text, List<u8>>()
  for index, target in all_targets() {
    for (from, to) in [("/b", "/x"), ("/a/b", "/old/y")] {
      office.desk.symlink(target, "{from}/{index}")
      working["{to}/{index}"] = office.desk.read_file("{from}/{index}") catch :missing(_) {
        continue
      }
    }
  }

  office.usb.make_folder("/old")
  _ = run(edit office, [("/b", "/x"), ("/a/b", "/old/y")])
  expect working.size > 200
  for path, contents in working { expect office.usb.read_file(path) == contents }
}
