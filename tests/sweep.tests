// Sweeping up what interrupted moves left on a volume.

import safemove {
  MoveId, PendingMove, Phase, Refusal, Swept, Unplugged, Volume, move_folder, recover,
}
import ./closing { add_scans }
import ./office { Office, Pulled, look_at, scan }

const all_bytes = 1_024_000

fn desk_with(folders: [Text], scan_size: Size) -> Volume {
  var desk = Volume.format(all_bytes)
  add_scans(edit desk, folders, scan_size)
  desk
}

// Returns the office at the first moment when pulling the disk leaves this many more bytes on it.
fn pulled_with(
  start: Office,
  saved: Size,
  work: fn(edit Office) fails Unplugged | Refusal,
) -> Office {
  for office in start.interruptions_of(:usb, 0, work) {
    if start.usb.free_bytes() - office.usb.free_bytes() == saved { return office }
  }

  panic("no batch ends there")
}

fn move_a(edit office: Office) { move_folder(edit office.desk, "/a", edit office.usb, "/a") }

// The disk was pulled with 392,704 bytes of /a's scan of 800,000.
fn half_moved() -> Office {
  start = Office { desk: desk_with(["/a"], 800_000), usb: Volume.format(all_bytes) }
  pulled_with(start, 392_704, move_a)
}

fn first_id(desk: Volume) -> MoveId { desk.pending_moves()[0].id }

fn expect_nothing_to_sweep(edit volume: Volume) {
  before = volume.traffic()
  expect volume.sweep() == Swept { ids: [], freed_bytes: 0 }
  expect volume.traffic() == before
}

test "sweeping a disk makes room for another desk's move" {
  var office = half_moved(), second = desk_with(["/b"], 700_000)
  expect move_folder(edit second, "/b", edit office.usb, "/b") fails :disk_full

  expect office.usb.sweep() == Swept { ids: [first_id(office.desk)], freed_bytes: 392_704 }
  expect office.usb.free_bytes() == all_bytes
  office.usb.mount()
  expect office.usb.free_bytes() == all_bytes

  move_folder(edit second, "/b", edit office.usb, "/b")
  expect office.usb.read_file("/b/scan") == scan(0, 700_000)
}

test "a swept move's place is free at once, and the move retreats when the volumes meet" {
  var office = half_moved()
  id = first_id(office.desk)
  expect office.usb.make_folder("/a") fails :held("/a")

  _ = office.usb.sweep()
  expect office.usb.pending_moves()
    == [PendingMove { id, from: "/a", to: "/a", phase: :swept, hidden_path: none }]
  expect office.usb.list("hidden:").is_empty()
  expect office.usb.cancel_move(id) fails :cannot_cancel
  office.usb.make_folder("/a")

  read_before = office.desk.traffic().bytes_read
  report = recover(edit office.desk, edit office.usb)
  expect report.map(move => (move.id, move.from, move.outcome)) == [(id, "/a", :retreated(:swept))]
  expect "{report[0].outcome}" == "retreated, because the target swept its incomplete copy"
  expect office.desk.traffic().bytes_read == read_before

  expect office.desk.read_file("/a/scan") == scan(0, 800_000)
  office.desk.write_file("/a/scan", "amended")
  expect office.usb.list("/a").is_empty() and office.phases() == (none, none)
}

test "sweeping the source does nothing, and the move still finishes" {
  var office = half_moved()
  expect_nothing_to_sweep(edit office.desk)
  expect office.recover() == [:moved] and office.usb.read_file("/a/scan") == scan(0, 800_000)
}

test "an unplugged volume can't be swept, even of nothing" {
  office = half_moved()
  var volume = each(office.desk, office.usb)
  volume.unplug()
  expect volume.sweep() fails Unplugged {}
}

// Rule 3. The disk can't tell the first two of these apart, nor the desk the second and third.
const phases_with_whole_copies: List<(Phase?, Phase)> = [
  (:offered, :complete),
  (:handed_over, :complete),
  (:handed_over, :published),
  (none, :published),
]

test "a sweep keeps a complete copy, and an original that has been handed over" {
  var start = Office.new()
  (desk_phase, usb_phase) = each(phases_with_whole_copies)
  var office = start.stopped_at(desk_phase, usb_phase)
  expect_nothing_to_sweep(edit office.desk)
  expect_nothing_to_sweep(edit office.usb)

  expect office.recover() == [:moved]
  expect look_at(edit office.usb, "/archive/2027") == look_at(edit start.desk, "/scans/jan")
}

fn sweep_disk(edit office: Office) { _ = office.usb.sweep() }

fn recover_both(edit office: Office) { _ = recover(edit office.desk, edit office.usb) }

test "a sweep that's unplugged is whole or not at all" {
  start = half_moved()
  var moments = List<Office>(), seen = Set<Int>()
  for seed in 0..8 {
    moments.append(start.interruptions_of(:usb, seed, sweep_disk))
  }

  for edit office in moments {
    free = office.usb.free_bytes()
    seen.add(free)
    expect office.recover() == if free == all_bytes { [:retreated(:swept)] } else { [:moved] }

    edit holder = if free == all_bytes { office.desk } else { office.usb }
    expect holder.read_file("/a/scan") == scan(0, 800_000)
  }

  expect seen.keys().sorted() == [631_296, all_bytes]
}

test "a swept move retreats for that reason, however often its recovery is unplugged" {
  set_time_limit(120s)

  var start = half_moved()
  sweep_disk(edit start)
  var moments = start.interruptions_of(each(Pulled.all), each(0..8), recover_both)
  for seed, first in copy moments {
    for pulled in Pulled.all {
      moments.append(first.interruptions_of(pulled, seed, recover_both))
    }
  }

  original = scan(0, 800_000)
  for edit office in moments {
    is_pending = office.phases() != (none, none)
    expect office.recover() == if is_pending { [:retreated(:swept)] } else { [] }
    expect office.desk.read_file("/a/scan") == original and office.phases() == (none, none)
    expect office.usb.list("/").is_empty() and office.usb.free_bytes() == all_bytes
  }
}

test "a swept move retreats in time to let go of a folder that an earlier move needs" {
  var start = Office { desk: desk_with(["/a"], 800_000), usb: desk_with(["/in"], 1000) }
  expect start.interrupt(:desk, 0, 0, (edit both) => {
    move_folder(edit both.usb, "/in", edit both.desk, "/a/in")
  })

  var office = pulled_with(start, 65_024, move_a)
  sweep_disk(edit office)
  report = recover(edit office.usb, edit office.desk)
  expect report.map(move => (move.from, move.outcome))
    == [("/a", :retreated(:swept)), ("/in", :moved)]
}
