// Rules 7 and 8: a job that's unplugged at any moment.

import safemove { Outcome, Receipt, Volume, recover }
import ./helpers { all_bytes, endings, friday, friday_office, moves_of, run }
import ./office { Office, Pulled, look_at, recover_both, scan }

fn run_friday(edit office: Office) { _ = run(edit office, friday) }

// Expects all three folders, whole, or none of them. Returns whether they're there.
fn shows_all(edit volume: Volume, paths: [Text]) -> Bool {
  found = paths.map(path => look_at(edit volume, path))
  if found.all(folder => folder is none) { return false }

  expect found[0]?.size == 0
  expect volume.read_file("{paths[1]}/scan") == leases
  expect volume.read_file("{paths[2]}/scan") == invoices
  true
}

const invoices = scan(0, 100_000)
const leases = scan(1, 100_000)

// Returns whether the desk and the disk show the folders.
fn shown(edit office: Office) -> (Bool, Bool) {
  on_desk = shows_all(edit office.desk, friday.map(((from, _)) => from))
  (on_desk, shows_all(edit office.usb, friday.map(((_, to)) => to)))
}

fn is_recorded(desk: Volume) -> Bool { desk.pending_moves().size + desk.receipts().size > 0 }

fn expect_one_decision(edit office: Office) {
  places = shown(edit office)
  expect places != (true, true)
  if office.desk.pending_moves().is_empty() {
    expect endings(office.desk) == [:moved] and places == (false, true)
  } else {
    expect office.desk.pending_moves().size == 3 and office.desk.receipts().is_empty()
  }
}

fn expect_recovery_finishes(edit office: Office) {
  pending = office.desk.pending_moves().first() else office.usb.pending_moves().first()
  id = pending?.id else office.desk.receipts()[0].id
  report = recover(edit office.usb, edit office.desk)
  expect report.map(move => (move.from, move.to)) == if pending is none { [] } else { friday }
  expect report.all(move => move.id == id and move.outcome == :moved)

  expect shown(edit office) == (false, true) and office.desk.free_bytes() == all_bytes
  expect office.desk.receipts() == [Receipt { id, folders: moves_of(friday), ending: :moved }]
  expect office.phases() == (none, none)
}

test "wherever a job is interrupted, all of it arrives, unless the desk never recorded it" {
  pulled = each(Pulled.all)
  var moments = friday_office().interruptions_of(pulled, each(0..8), run_friday)
  for operations, edit office in moments {
    if is_recorded(office.desk) {
      expect_one_decision(edit office)
      expect_recovery_finishes(edit office)
    } else {
      // The offer takes a flush, a write and a flush.
      expect pulled == :desk and operations < 3
      expect office.recover().is_empty() and shown(edit office) == (true, false)
    }
  }
}

test "a job's recovery can be interrupted anywhere too" {
  set_time_limit(120s)

  pulled_again = each(Pulled.all)
  for seed, first in friday_office().interruptions_of(each(Pulled.all), 1, run_friday) {
    if not is_recorded(first.desk) { continue }

    var moments = first.interruptions_of(pulled_again, seed, recover_both)
    for edit office in moments {
      expect_one_decision(edit office)
      expect_recovery_finishes(edit office)
    }
  }
}

test "just after the decisive write, each volume alone can read all of a job's folders" {
  office = friday_office().first_stop_at(:handed_over, :complete, run_friday)
  var volume = each(office.desk, office.usb)
  expect not shows_all(edit volume, ["/post", "/leases", "/invoices"])
  expect volume.receipts().is_empty()

  pending = volume.pending_moves()
  expect pending.map(move => (move.from, move.to)) == friday
  expect pending.all(move => move.id == pending[0].id)
  expect shows_all(edit volume, pending.filter_map(move => move.hidden_path))
  expect volume.cancel_move(pending[0].id) fails :cannot_cancel
  expect volume.clear_receipt(pending[0].id) fails :no_receipt
}

test "each of a job's hidden folders can be read from the moment that the target accepts it" {
  var office = friday_office()
  expect office.interrupt(:usb, 4, 0, run_friday)
  hidden = office.usb.pending_moves().filter_map(move => move.hidden_path)
  expect hidden.size == 3 and hidden.all(path => office.usb.list(path).is_empty())
}

test "a mismatched job stays unfinished" {
  backup = friday_office()
  now = backup.first_stop_at(:handed_over, :complete, run_friday)
  var office = Office { ..now, usb: backup.usb }
  expect office.recover() == List.filled(3, Outcome.mismatched)
  expect office.desk.pending_moves().size == 3 and office.desk.receipts().is_empty()
}

test "a receipt that's cleared before the target has forgotten its job doesn't come back" {
  var office = friday_office().first_stop_at(none, :published, run_friday)
  office.desk.clear_receipt(office.desk.receipts()[0].id)
  expect office.recover() == List.filled(3, Outcome.moved) and office.desk.receipts().is_empty()
}
