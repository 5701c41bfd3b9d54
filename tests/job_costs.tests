// The room that jobs and receipts take, and what a long list costs.

import safemove { Outcome, Refusal, Unplugged, Volume, move_folder, recover }
import ./helpers { Job, endings, fill_catalog, run }
import ./office { Office, Pulled, scan }

fn small_office() -> Office {
  Office { desk: Volume.format(2048, 4000), usb: Volume.format(2048, 1_000_000) }
}

// Runs jobs until one is refused, and returns how many ended.
fn pile_up_receipts(edit office: Office, prefix: Str) -> Int {
  var count = 0
  loop {
    office.desk.make_folder("/next")
    _ = run(edit office, [("/next", "{prefix}{count}")]) catch :catalog_full {
      office.desk.remove_all("/next")
      return count
    }

    count += 1
  }
}

test "one job can take every folder off a volume that's completely full" {
  var office = Office { ..small_office(), desk: Volume.format(2048, each(1024, 100_000)) }
  office.desk.make_folder("/scans")
  office.desk.write_file("/scans/page", scan(0, 2048))
  office.usb.make_folder("/the archive of 2027")
  paths = ["/scans"] + fill_catalog(edit office.desk, "/client ")

  _ = run(edit office, paths.map(path => (path, "/the archive of 2027{path}")))
  office.desk.mount()
  expect office.desk.list("/").is_empty() and endings(office.desk) == [:moved]
}

test "receipts that pile up refuse new jobs, and clearing them gives the room back" {
  var office = small_office()
  count = pile_up_receipts(edit office, "/a")
  office.desk.mount()
  expect count > 10 and office.desk.receipts().size == count
  expect pile_up_receipts(edit office, "/b") == 0

  office.desk.clear_receipt(office.desk.receipts()[0].id)
  expect pile_up_receipts(edit office, "/c") == 1

  for receipt in office.desk.receipts() { office.desk.clear_receipt(receipt.id) }
  expect pile_up_receipts(edit office, "/d") == count
}

test "receipts take no room from files and folders" {
  var office = small_office(), fresh = small_office()
  _ = pile_up_receipts(edit office, "/a")
  expect fill_catalog(edit office.desk, "/") == fill_catalog(edit fresh.desk, "/")
}

test "receipts and a full catalog can't stop a job that has begun from ending" {
  var office = small_office()
  to = "/{"long name ".repeat(50)}"
  for folder in ["/a", "/b"] { office.desk.make_folder(folder) }
  expect office.interrupt(:usb, 0, 0, (edit both) => {
    _ = run(edit both, [("/a", "/a"), ("/b", to)])
  })

  expect pile_up_receipts(edit office, "/done ") > 0
  _ = fill_catalog(edit office.desk, "/")

  is_place_taken = each(false, true)
  if is_place_taken { office.usb.make_folder(to) }
  _ = office.recover()
  office.desk.mount()
  expect endings(office.desk).last()
    == if is_place_taken { :retreated(:refused(:exists(to))) } else { :moved }
}

test "full catalogs can't stop a job that has been copied" {
  var start = Office { ..small_office(), usb: Volume.format(2048, 4000) }
  job: Job = List.filled_by(10, index => ("/{index}", "/{index} {"long name ".repeat(5)}"))
  for (from, _) in job { start.desk.make_folder(from) }

  var moments =
    start.interruptions_of(each(Pulled.all), 0, (edit both) => { _ = run(edit both, job) })
  moments.retain(office => office.phases().1 == :complete)
  expect moments.size > 0
  for edit office in moments {
    _ = fill_catalog(edit office.desk, "/more ")
    _ = fill_catalog(edit office.usb, "/more ")
    expect office.recover() == List.filled(10, Outcome.moved)
  }
}

test "receipts can't stop a move that has begun onto their volume" {
  var office = small_office()
  office.usb.make_folder("/in")
  for index in 0..30 { office.usb.make_folder("/in/{index}") }
  expect office.interrupt(:desk, each(0, 3), 0, (edit both) => {
    move_folder(edit both.usb, "/in", edit both.desk, "/in")
  })

  expect pile_up_receipts(edit office, "/done ") > 10
  expect office.recover() == [:moved] and office.desk.list("/in").size == 30
}

test "a job that the target's catalog can't take fails, and leaves a receipt that says why" {
  var office = Office { ..small_office(), usb: Volume.format(2048, 1024) }
  for folder in ["/a", "/b"] { office.desk.make_folder(folder) }
  _ = fill_catalog(edit office.desk, "/b/")

  expect run(edit office, [("/a", "/a"), ("/b", "/b")]) fails :catalog_full
  expect endings(office.desk) == [:retreated(:refused(:catalog_full))]
  expect office.desk.list("/").size == 2 and office.usb.list("/").is_empty()
}

const folder_count = 2000
const scan_size = 20_000

// /all has the folders, with five scans each.
fn large_office() -> Office {
  capacity = folder_count * 5 * scan_size.round_up(512)
  var desk = Volume.format(capacity), contents = scan(0, scan_size)
  desk.make_folder("/all")
  for folder in 0..folder_count {
    desk.make_folder("/all/{folder}")
    for page in 0..5 {
      contents.store_le64(0, u64(5 * folder + page))
      desk.write_file("/all/{folder}/{page}", contents)
    }
  }

  Office { desk, usb: Volume.format(capacity) }
}

fn large_job() -> Job {
  List.filled_by(folder_count, folder => ("/all/{folder}", "/{folder}"))
}

test "a job of 2,000 folders arrives after 20 pulls, each of which costs at most a batch" {
  set_time_limit(120s)

  var office = large_office()
  read_before = office.desk.traffic().bytes_read
  for pull in 0..20 {
    office.usb.unplug_after(500 + pull, pull)
    if pull == 0 {
      expect run(edit office, large_job()) fails Unplugged {}
    } else {
      expect recover(edit office.desk, edit office.usb) fails Unplugged {}
    }

    office.usb.mount()
  }

  expect recover(edit office.desk, edit office.usb).size == folder_count
  read_again = office.desk.traffic().bytes_read - read_before - 5 * folder_count * scan_size
  expect read_again <= 20 * 65_536 and endings(office.desk) == [:moved]

  var contents = scan(0, scan_size)
  for file in 0..5 * folder_count {
    contents.store_le64(0, u64(file))
    expect office.usb.read_file("/{file / 5}/{file % 5}") == contents
  }
}

fn bytes_written_by(work: fn(edit Office) fails Unplugged | Refusal) -> Int {
  var office = large_office()
  before = office.desk.traffic().bytes_written + office.usb.traffic().bytes_written
  work(edit office)
  office.desk.traffic().bytes_written + office.usb.traffic().bytes_written - before
}

test "a job of 2,000 folders writes about what one folder holding them does" {
  set_time_limit(120s)

  as_job = bytes_written_by((edit both) => { _ = run(edit both, large_job()) })
  as_one =
    bytes_written_by((edit both) => move_folder(edit both.desk, "/all", edit both.usb, "/all"))

  expect as_job <= as_one + as_one / 100
}
