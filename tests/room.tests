// The room for names that an unfinished move or job leaves on its source.

import random { Rng }
import safemove { Outcome, Unplugged, Volume, move_folder, recover }
import ./helpers { Job, add_scans, endings, fill_catalog, fill_with_files, large_capacity, run }
import ./office { Office, Pulled, scan }

fn clients_job(count: Size) -> Job {
  List.filled_by(count, index => ("/clients/client {index}", "/archive/client {index}"))
}

fn clients_office(count: Size) -> Office {
  var office = Office { desk: Volume.format(large_capacity), usb: Volume.format(large_capacity) }
  office.desk.make_folder("/clients")
  add_scans(edit office.desk, clients_job(count).map(((from, _)) => from), 1000)
  office.usb.make_folder("/archive")
  office
}

fn start(edit office: Office, job: Job, operations: Size) {
  expect office.interrupt(:usb, operations, 0, (edit both) => { _ = run(edit both, job) })
}

fn cancel_offer(edit desk: Volume) {
  if desk.pending_moves().first_where(move => move.phase == :offered) is some(offer) {
    desk.cancel_move(offer.id)
  }
}

test "a canceled job leaves room for a move onto its source, and for changes" {
  var office = clients_office(340), third = Volume.format(large_capacity)
  add_scans(edit third, ["/in"], 300_000)
  office.desk.unplug_after(12)
  expect move_folder(edit third, "/in", edit office.desk, "/in") fails Unplugged {}
  office.desk.mount()
  start(edit office, clients_job(340), 12)
  cancel_offer(edit office.desk)

  expect recover(edit third, edit office.desk).map(move => move.outcome) == [:moved]
  expect office.desk.read_file("/in/scan") == scan(0, 300_000)
  office.desk.write_file("/clients/client 0/scan", scan(1, 1000))
  office.desk.make_folder("/new")
}

test "as many files fit beside an unfinished job as without it, and the job still ends" {
  var office = clients_office(250), undisturbed = clients_office(250)
  expect fill_with_files(edit undisturbed.desk, "/r") == 287

  is_canceled = each(false, true)
  start(edit office, clients_job(250), 12)
  if is_canceled { cancel_offer(edit office.desk) }
  expect fill_with_files(edit office.desk, "/r") == 287

  office.desk.mount()
  outcome: Outcome = if is_canceled { :retreated(none) } else { :moved }
  expect office.recover() == List.filled(250, outcome)
  expect endings(office.desk) == [if is_canceled { :retreated(:canceled) } else { :moved }]
  for index in 0..287 {
    expect office.desk.read_file("/r{index}") == [u8.wrap(index)]
  }
}

test "a job that overflows the second catalog moves, however its source is filled" {
  var office = Office {
    desk: Volume.format(large_capacity),
    usb: Volume.format(large_capacity, 1_000_000),
  }

  job: Job = List.filled_by(100, index => ("/{index}", "/{index.zero_pad(795)}"))
  for (from, _) in job { office.desk.make_folder(from) }

  var undisturbed = copy office
  _ = run(edit undisturbed, job)

  start(edit office, job, 2)
  _ = fill_with_files(edit office.desk, "/r")
  office.desk.mount()
  expect office.recover() == List.filled(100, Outcome.moved)
  expect office.usb.list("/").size == 100 and endings(office.desk) == [:moved]
}

// The journal takes whole sectors, and this size needs no rounding up.
const catalog = 4084

// A link named "?" takes this much, and a byte for each in its target.
const link_weight = 85

fn takes_link(volume: Volume, weight: Size) -> Bool {
  var trial = copy volume
  trial.symlink("x".repeat(weight - link_weight), "/?") catch :catalog_full { return false }

  // That's enough changes for a snapshot of the volume at its fullest.
  for _ in 0..9 {
    trial.remove_all("/?")
    trial.symlink("x".repeat(weight - link_weight), "/?")
  }

  trial.mount()
  true
}

// Only what doesn't fit in the second catalog takes from the first.
fn expect_exact_room(volume: Volume) {
  (first, second) = safemove.weights_of(volume)
  room = catalog - first - max(second - catalog, 0)
  if room > link_weight { expect takes_link(volume, room) }
  expect not takes_link(volume, max(room, link_weight) + 1)
}

fn any_job(edit desk: Volume, edit rng: Rng, step: Size) -> Job {
  longest = [1, 100, 900][rng.below(3)]
  job: Job = List.filled_by(1 + rng.below(4), index => {
    ("/{step} {index}", "/{step} {index} {"x".repeat(rng.below(longest))}")
  })

  for (from, _) in job {
    desk.make_folder(from)
    desk.symlink("{from}/{"y".repeat(rng.below(longest))}", "{from}/link")
  }

  job
}

fn use_desk(edit office: Office, edit rng: Rng, step: Size) {
  pulled = Pulled.all[rng.below(2)]
  operations = rng.below(12)
  match rng.below(10) {
    0..=3 => {
      job = any_job(edit office.desk, edit rng, step)
      _ = office.interrupt(pulled, operations, step, (edit both) => { _ = run(edit both, job) })
    }
    4 | 5 => {
      (from, to) = any_job(edit office.desk, edit rng, step)[0]
      _ = office.interrupt(pulled, operations, step, (edit both) => {
        move_folder(edit both.desk, from, edit both.usb, to)
      })
    }
    6 => {
      (from, to) = any_job(edit office.usb, edit rng, step)[0]
      _ = office.interrupt(pulled, operations, step, (edit both) => {
        move_folder(edit both.usb, from, edit both.desk, to)
      })
    }
    7 => cancel_offer(edit office.desk)
    8 => _ = office.recover()
    else => for entry in office.desk.list("/") {
      office.desk.remove_all("/{entry.name}") catch :held(_) {}
    }
  }
}

test "whatever is unfinished, a volume has exactly the room that it should, and its moves end" (
  seed: Int,
) {
  set_time_limit(120s)

  var rng = random.new(seed)
  var office = Office { desk: Volume.format(0, catalog), usb: Volume.format(0, 40_000) }
  for step in 0..20 {
    use_desk(edit office, edit rng, step) catch :catalog_full {
      office.desk.mount()  // Either may still be set to unplug.
      office.usb.mount()
    }

    expect_exact_room(office.desk)
  }

  _ = fill_catalog(edit office.desk, "/full ")
  office.desk.mount()
  expect not office.recover().has(:mismatched) and office.phases() == (none, none)
  expect_exact_room(office.desk)
}
