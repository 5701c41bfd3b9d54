import safemove { Phase, Volume, recover }
import ./office { Office, Pulled, Seen, batch_sectors, capacity, look_at }

// Between them, these seeds store, drop and garble a write of one sector.
const seeds = 8

fn original_folder() -> Map<Text, Seen>? {
  var office = Office.new()
  look_at(edit office.desk, "/scans/jan")
}

fn expect_whole_or_hidden(edit office: Office, original: Map<Text, Seen>?) {
  found = (look_at(edit office.desk, "/scans/jan"), look_at(edit office.usb, "/archive/2027"))
  expect found == match office.phases() {
    (some(:handed_over), some(:complete)) => (none, none)
    (some(:offered), _) => (original, none)
    (_, some(:published)) => (none, original)
    else => if found.0 is none { (none, original) } else { (original, none) }
  }
}

// The folder takes 12 sectors, and each volume has one more in use.
fn expect_settled(edit office: Office, original: Map<Text, Seen>?, is_moved: Bool) {
  office.desk.mount()
  office.usb.mount()
  found = (look_at(edit office.desk, "/scans/jan"), look_at(edit office.usb, "/archive/2027"))
  used = (capacity - office.desk.free_bytes(), capacity - office.usb.free_bytes())
  expect found == if is_moved { (none, original) } else { (original, none) }
  expect used == if is_moved { (512, 13 * 512) } else { (13 * 512, 512) }
  expect office.phases() == (none, none)
}

test "wherever a move is interrupted, recovery leaves the folder whole on one volume" {
  original = original_folder()
  var has_started = false
  var moments = Office.new().interruptions(each(Pulled.all), each(0..seeds))
  for edit office in moments {
    expect_whole_or_hidden(edit office, original)
    is_pending = office.phases() != (none, none)
    has_started = has_started or is_pending

    expect office.recover() == if is_pending { [:moved] } else { [] }
    expect_settled(edit office, original, has_started)
  }
}

test "the interruptions reach every phase of a move" {
  var reached = Set<(Phase?, Phase?)>()
  for pulled in Pulled.all {
    for office in Office.new().interruptions(pulled, 0) { reached.add(office.phases()) }
  }

  expect reached.size == 7
}

test "a recovery can be interrupted anywhere too" {
  set_time_limit(120s)

  original = original_folder()
  pulled_again = each(Pulled.all)
  for moment, first in Office.new().interruptions(each(Pulled.all), 1) {
    if first.phases() == (none, none) { continue }

    var operations = 0, is_cut_short = true
    while is_cut_short {
      var office = copy first
      is_cut_short = office.interrupt(
        pulled_again,
        operations,
        moment + operations,
        (edit both) => { _ = recover(edit both.usb, edit both.desk, 3) },
      )

      expect_whole_or_hidden(edit office, original)
      _ = office.recover()
      expect_settled(edit office, original, true)
      operations += 1
    }
  }
}

test "resuming reads at most one batch of the source again" {
  start = Office.new()
  var most_repeated = 0
  var moments = start.interruptions(each(Pulled.all), each(0..seeds))
  for edit office in moments {
    // The desk has been mounted once since, so mounting it again shows how much to leave out.
    before_mount = office.desk.traffic().bytes_read
    office.desk.mount()
    mounting = office.desk.traffic().bytes_read - before_mount

    _ = office.recover()
    copied = office.desk.traffic().bytes_read - start.desk.traffic().bytes_read - 2 * mounting
    most_repeated = max(most_repeated, copied - (5000 + 1024))
  }

  expect 0 < most_repeated <= batch_sectors * 512
}

test "a move finishes even if the disk never stays in for more than one batch" {
  var office = Office.new().last_stop_at(:offered, none), sessions = 0
  while office.interrupt(:usb, 6, sessions, (edit both) => { _ = both.recover() }) {
    sessions += 1
    expect sessions < 10
  }

  expect sessions >= 5
  expect_settled(edit office, original_folder(), true)
}

test "a volume that's mounted alone, or meets a stranger, writes nothing" {
  var moments = Office.new().interruptions(each(Pulled.all), 0)
  for edit office in moments {
    before =
      (office.phases(), office.desk.traffic().bytes_written, office.usb.traffic().bytes_written)
    var stranger = Volume.format(0, 1024)
    office.desk.mount()
    office.usb.mount()
    expect recover(edit office.desk, edit stranger).is_empty()
    expect recover(edit stranger, edit office.usb).is_empty()
    expect (
      office.phases(),
      office.desk.traffic().bytes_written,
      office.usb.traffic().bytes_written,
    ) == before
  }
}

test "an out-of-date copy of a volume is no reason to delete anything" {
  backup = Office.new()
  now = backup.last_stop_at(:handed_over, :complete)
  var mixed = each(Office { ..now, usb: backup.usb }, Office { ..now, desk: backup.desk })
  before = (mixed.desk.traffic(), mixed.usb.traffic())
  expect mixed.recover() == [:mismatched]
  expect (mixed.desk.traffic(), mixed.usb.traffic()) == before
}

test "a retreat can be interrupted anywhere" {
  var canceled = Office.new().last_stop_at(:offered, :complete)
  canceled.desk.cancel_move(canceled.desk.pending_moves()[0].id)
  original = original_folder()
  pulled = each(Pulled.all)
  for attempt in 0..5 * seeds {
    var office = copy canceled
    _ = office.interrupt(pulled, attempt / seeds, attempt % seeds, (edit both) => {
      _ = both.recover()
    })

    _ = office.recover()
    expect_settled(edit office, original, false)
  }
}
