// Helpers that the tests share, for filling volumes and running jobs. office.tests has those for
// interrupting the work and looking at what's left.

import safemove { Ending, FolderMove, MoveId, OutsideLinks, Volume, move_folders }
import ./office { Office, scan }

// What each volume of `empty_office` holds, since its 1,000,000 bytes are rounded up to sectors.
pub const all_bytes = 1_000_448

// This is a whole number of sectors, so a volume holds exactly that.
pub const large_capacity = 1_024_000

pub type Job = List<(Text, Text)>

pub const friday: Job = [
  ("/post", "/post"),
  ("/leases", "/fri/leases"),
  ("/invoices", "/fri/invoices"),
]

pub const a_and_b: Job = [("/a", "/a"), ("/b", "/b")]

pub fn moves_of(job: Job) -> List<FolderMove> { job.map(((from, to)) => FolderMove { from, to }) }

pub fn run(edit office: Office, job: Job, outside_links: OutsideLinks = :refuse) -> MoveId {
  move_folders(edit office.desk, moves_of(job), edit office.usb, outside_links: outside_links)
}

pub fn empty_office() -> Office {
  Office { desk: Volume.format(1_000_000), usb: Volume.format(1_000_000) }
}

pub fn add_scans(edit volume: Volume, folders: [Text], size: Size) {
  for index, folder in folders {
    volume.make_folder(folder)
    volume.write_file("{folder}/scan", scan(index, size))
  }
}

pub fn desk_with(folders: [Text], scan_size: Size) -> Volume {
  var desk = Volume.format(large_capacity)
  add_scans(edit desk, folders, scan_size)
  desk
}

// This is ready for the job `friday`.
pub fn friday_office() -> Office {
  var office = empty_office()
  add_scans(edit office.desk, ["/invoices", "/leases"], 100_000)
  office.desk.make_folder("/post")
  office.usb.make_folder("/fri")
  office
}

// The job `a_and_b` has scans of 400,000 bytes, and the disk was pulled with part of the first.
pub fn interrupted_office() -> Office {
  var office = empty_office()
  add_scans(edit office.desk, ["/a", "/b"], 400_000)
  expect office.interrupt(:usb, 12, 0, (edit both) => { _ = run(edit both, a_and_b) })

  hidden = office.usb.pending_moves()[0].hidden_path else panic("the disk has accepted the job")
  expect 0 < office.usb.read_file("{hidden}/scan").size < 400_000
  office
}

// Makes empty folders until the catalog is full, and returns their paths.
pub fn fill_catalog(edit volume: Volume, prefix: Str) -> List<Text> {
  var paths = List<Text>()
  loop {
    path = "{prefix}{paths.size}"
    volume.make_folder(path) catch :catalog_full { return paths }
    paths.push(path)
  }
}

// Writes one-byte files until the catalog is full, and returns how many. Each holds its number.
pub fn fill_with_files(edit volume: Volume, prefix: Str) -> Size {
  var count = 0
  loop {
    volume.write_file("{prefix}{count}", [u8.wrap(count)]) catch :catalog_full { return count }
    count += 1
  }
}

pub fn names_in(volume: Volume, path: Str) -> List<Text> {
  volume.list(path).map(entry => entry.name)
}

pub fn endings(desk: Volume) -> List<Ending> { desk.receipts().map(receipt => receipt.ending) }
