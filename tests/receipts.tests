// Rule 8: what a job's source says became of it.

import safemove { Outcome, Receipt, Unplugged, move_folder, recover }
import ./helpers {
  a_and_b, all_bytes, empty_office, endings, friday, friday_office, interrupted_office, moves_of,
  names_in, run,
}
import ./office { Office, Pulled, recover_both, scan }

test "the source alone keeps a job's receipt until it's cleared" {
  var office = friday_office()
  id = run(edit office, friday)
  expect office.usb.receipts().is_empty()
  expect office.usb.clear_receipt(id) fails :no_receipt

  office.usb.unplug()
  office.desk.mount()
  expect office.desk.receipts() == [Receipt { id, folders: moves_of(friday), ending: :moved }]

  office.desk.clear_receipt(id)
  office.desk.mount()
  expect office.desk.receipts().is_empty()
  expect office.desk.clear_receipt(id) fails :no_receipt
}

test "a job of one folder leaves a receipt, and a single move doesn't" {
  var office = friday_office()
  move_folder(edit office.desk, "/post", edit office.usb, "/post")
  id = run(edit office, [("/leases/", "/fri/../leases")])
  folders = moves_of([("/leases", "/leases")])
  expect office.desk.receipts() == [Receipt { id, folders, ending: :moved }]
}

test "receipts stay in the order that their jobs ended" {
  var office = empty_office()
  for index in 0..5 { office.desk.make_folder("/{index}") }
  expect office.interrupt(:usb, 0, 0, (edit both) => { _ = run(edit both, [("/0", "/0")]) })
  for index in 1..5 { _ = run(edit office, [("/{index}", "/{index}")]) }
  _ = office.recover()

  office.desk.clear_receipt(office.desk.receipts()[1].id)
  office.desk.mount()
  expect office.desk.receipts().map(receipt => receipt.folders[0].from) == ["/1", "/3", "/4", "/0"]
}

test "a receipt is cleared whole or not at all, and isn't read from an unplugged volume" {
  var office = friday_office()
  id = run(edit office, friday)
  before = office.desk.receipts()
  office.desk.unplug_after(each(0..3), each(0..8))
  expect office.desk.clear_receipt(id) fails Unplugged {}
  expect office.desk.receipts() fails Unplugged {}
  expect office.desk.clear_receipt(id) fails Unplugged {}

  office.desk.mount()
  expect office.desk.receipts() == before or office.desk.receipts().is_empty()
}

test "a job holds all of its paths, and canceling it calls off all of it" {
  var office = interrupted_office()
  expect office.desk.write_file("/b/new", "") fails :held("/b/new")
  expect office.usb.make_folder("/b") fails :held("/b")

  id = office.desk.pending_moves()[0].id
  office.desk.cancel_move(id)
  office.desk.write_file("/b/new", "")
  expect office.desk.pending_moves().size == 2 and office.desk.receipts().is_empty()

  report = recover(edit office.desk, edit office.usb)
  expect report.map(move => move.from) == ["/a", "/b"]
  expect report.all(move => move.id == id and move.outcome == :retreated(none))
  expect office.usb.free_bytes() == all_bytes and office.usb.list("hidden:").is_empty()
  expect office.desk.receipts()
    == [Receipt { id, folders: moves_of(a_and_b), ending: :retreated(:canceled) }]
}

test "a job retreats whole from a target that has filled up, and its receipt says so" {
  var start = interrupted_office()
  start.usb.write_file("/filler", scan(9, 500_000))

  var moments = start.interruptions_of(each(Pulled.all), each(0..4), recover_both)
  moments.push(start)
  for edit office in moments {
    expect office.desk.pending_moves().is_empty() == (office.desk.receipts().size == 1)
    expect office.recover().all(outcome => outcome == :retreated(:disk_full))
    expect endings(office.desk) == [:retreated(:refused(:disk_full))]
    expect names_in(office.desk, "/") == ["a", "b"] and names_in(office.usb, "/") == ["filler"]
    expect office.usb.free_bytes() == all_bytes - 500_224
  }
}

test "a job retreats whole if one place is lost, and a late cancel doesn't hide why" {
  var office = friday_office()
  expect office.interrupt(:usb, 0, 0, (edit both) => { _ = run(edit both, friday) })
  office.usb.make_folder("/fri/invoices")
  expect office.interrupt(:desk, 3, 0, (edit both) => { _ = both.recover() })
  office.desk.cancel_move(office.desk.pending_moves()[0].id)

  expect office.recover() == List.filled(3, Outcome.retreated(:exists("/fri/invoices")))
  expect endings(office.desk) == [:retreated(:refused(:exists("/fri/invoices")))]
  expect names_in(office.desk, "/") == ["invoices", "leases", "post"]
  expect names_in(office.usb, "/") == ["fri"]
}
