// The room for names that an unfinished move or job leaves on its source.

import safemove { Outcome, Unplugged, Volume, move_folder, recover }
import ./closing { Job, add_scans, endings, fill_with_files, run }
import ./office { Office, scan }

const capacity = 1_024_000

fn clients_job(count: Size) -> Job {
  List.filled_by(count, index => ("/clients/client {index}", "/archive/client {index}"))
}

fn clients_office(count: Size) -> Office {
  var office = Office { desk: Volume.format(capacity), usb: Volume.format(capacity) }
  office.desk.make_folder("/clients")
  add_scans(edit office.desk, clients_job(count).map(((from, _)) => from), 1000)
  office.usb.make_folder("/archive")
  office
}

fn start(edit office: Office, job: Job, operations: Size) {
  expect office.interrupt(:usb, operations, 0, (edit both) => { _ = run(edit both, job) })
}

fn cancel_offer(edit desk: Volume) {
  if desk.pending_moves().first_where(move => move.phase == :offered) is some(offer) {
    desk.cancel_move(offer.id)
  }
}

test "a canceled job leaves room for a move onto its source, and for changes" {
  var office = clients_office(340), third = Volume.format(capacity)
  add_scans(edit third, ["/in"], 300_000)
  office.desk.unplug_after(12)
  expect move_folder(edit third, "/in", edit office.desk, "/in") fails Unplugged {}
  office.desk.mount()
  start(edit office, clients_job(340), 12)
  cancel_offer(edit office.desk)

  expect recover(edit third, edit office.desk).map(move => move.outcome) == [:moved]
  expect office.desk.read_file("/in/scan") == scan(0, 300_000)
  office.desk.write_file("/clients/client 0/scan", scan(1, 1000))
  office.desk.make_folder("/new")
}

test "as many files fit beside an unfinished job as without it, and the job still ends" {
  var office = clients_office(250), undisturbed = clients_office(250)
  expect fill_with_files(edit undisturbed.desk, "/r") == 287

  is_canceled = each(false, true)
  start(edit office, clients_job(250), 12)
  if is_canceled { cancel_offer(edit office.desk) }
  expect fill_with_files(edit office.desk, "/r") == 287

  office.desk.mount()
  outcome: Outcome = if is_canceled { :retreated(none) } else { :moved }
  expect office.recover() == List.filled(250, outcome)
  expect endings(office.desk) == [if is_canceled { :retreated(:canceled) } else { :moved }]
  for index in 0..287 {
    expect office.desk.read_file("/r{index}") == [u8.wrap(index)]
  }
}

test "a job that overflows the second catalog moves, however its source is filled" {
  var office = Office { desk: Volume.format(capacity), usb: Volume.format(capacity, 1_000_000) }
  job: Job = List.filled_by(100, index => ("/{index}", "/{index.zero_pad(795)}"))
  for (from, _) in job { office.desk.make_folder(from) }

  var undisturbed = copy office
  _ = run(edit undisturbed, job)

  start(edit office, job, 2)
  _ = fill_with_files(edit office.desk, "/r")
  office.desk.mount()
  expect office.recover() == List.filled(100, Outcome.moved)
  expect office.usb.list("/").size == 100 and endings(office.desk) == [:moved]
}
