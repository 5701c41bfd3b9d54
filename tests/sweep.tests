// Sweeping up what interrupted moves left on a volume.

import safemove {
  Ending, MoveId, Outcome, PendingMove, Phase, Receipt, Refusal, Swept, Unplugged, Volume,
  move_folder, move_folders, recover,
}
import ./helpers {
  a_and_b, desk_with, endings, fill_catalog, large_capacity, moves_of, names_in, run,
}
import ./office { Office, Pulled, look_at, recover_both, scan }

// Returns the office at the first moment when pulling the disk leaves this many more bytes on it.
fn pulled_with(
  start: Office,
  saved: Size,
  work: fn(edit Office) fails Unplugged | Refusal,
) -> Office {
  for office in start.interruptions_of(:usb, 0, work) {
    if start.usb.free_bytes() - office.usb.free_bytes() == saved { return office }
  }

  panic("no batch ends there")
}

fn move_a(edit office: Office) { move_folder(edit office.desk, "/a", edit office.usb, "/a") }

// The disk was pulled with 392,704 bytes of /a's scan of 800,000.
fn half_moved() -> Office {
  start = Office { desk: desk_with(["/a"], 800_000), usb: Volume.format(large_capacity) }
  pulled_with(start, 392_704, move_a)
}

fn first_id(desk: Volume) -> MoveId { desk.pending_moves()[0].id }

fn expect_nothing_to_sweep(edit volume: Volume) {
  before = volume.traffic()
  expect volume.sweep() == Swept { ids: [], freed_bytes: 0 }
  expect volume.traffic() == before
}

test "sweeping a disk makes room for another desk's move" {
  var office = half_moved(), second = desk_with(["/b"], 700_000)
  expect move_folder(edit second, "/b", edit office.usb, "/b") fails :disk_full

  expect office.usb.sweep() == Swept { ids: [first_id(office.desk)], freed_bytes: 392_704 }
  expect office.usb.free_bytes() == large_capacity
  office.usb.mount()
  expect office.usb.free_bytes() == large_capacity

  move_folder(edit second, "/b", edit office.usb, "/b")
  expect office.usb.read_file("/b/scan") == scan(0, 700_000)
}

test "a swept move's place is free at once, and the move retreats when the volumes meet" {
  var office = half_moved()
  id = first_id(office.desk)
  expect office.usb.make_folder("/a") fails :held("/a")

  _ = office.usb.sweep()
  expect office.usb.pending_moves()
    == [PendingMove { id, from: "/a", to: "/a", phase: :swept, hidden_path: none }]
  expect office.usb.list("hidden:").is_empty()
  expect office.usb.cancel_move(id) fails :cannot_cancel
  office.usb.make_folder("/a")

  read_before = office.desk.traffic().bytes_read
  report = recover(edit office.desk, edit office.usb)
  expect report.map(move => (move.id, move.from, move.outcome)) == [(id, "/a", :retreated(:swept))]
  expect "{report[0].outcome}" == "retreated, because the target swept its incomplete copy"
  expect office.desk.traffic().bytes_read == read_before

  expect office.desk.read_file("/a/scan") == scan(0, 800_000)
  office.desk.write_file("/a/scan", "amended")
  expect office.usb.list("/a").is_empty() and office.phases() == (none, none)
}

test "sweeping the source does nothing, and the move still finishes" {
  var office = half_moved()
  expect_nothing_to_sweep(edit office.desk)
  expect office.recover() == [:moved] and office.usb.read_file("/a/scan") == scan(0, 800_000)
}

test "an unplugged volume can't be swept, even of nothing" {
  office = half_moved()
  var volume = each(office.desk, office.usb)
  volume.unplug()
  expect volume.sweep() fails Unplugged {}
}

// Rule 3. The disk can't tell the first two of these apart, nor the desk the second and third.
const phases_with_whole_copies: List<(Phase?, Phase)> = [
  (:offered, :complete),
  (:handed_over, :complete),
  (:handed_over, :published),
  (none, :published),
]

test "a sweep keeps a complete copy, and an original that has been handed over" {
  var start = Office.new()
  (desk_phase, usb_phase) = each(phases_with_whole_copies)
  var office = start.last_stop_at(desk_phase, usb_phase)
  expect_nothing_to_sweep(edit office.desk)
  expect_nothing_to_sweep(edit office.usb)

  expect office.recover() == [:moved]
  expect look_at(edit office.usb, "/archive/2027") == look_at(edit start.desk, "/scans/jan")
}

fn sweep_disk(edit office: Office) { _ = office.usb.sweep() }

test "a sweep that's unplugged is whole or not at all" {
  start = half_moved()
  var moments = List<Office>(), seen = Set<Int>()
  for seed in 0..8 {
    moments.append(start.interruptions_of(:usb, seed, sweep_disk))
  }

  for edit office in moments {
    free = office.usb.free_bytes()
    seen.add(free)
    expect office.recover() == if free == large_capacity { [:retreated(:swept)] } else { [:moved] }

    edit holder = if free == large_capacity { office.desk } else { office.usb }
    expect holder.read_file("/a/scan") == scan(0, 800_000)
  }

  expect seen.keys().sorted() == [631_296, large_capacity]
}

test "a swept move retreats for that reason, however often its recovery is unplugged" {
  set_time_limit(120s)

  var start = half_moved()
  sweep_disk(edit start)
  var moments = start.interruptions_of(each(Pulled.all), each(0..8), recover_both)
  for seed, first in copy moments {
    for pulled in Pulled.all {
      moments.append(first.interruptions_of(pulled, seed, recover_both))
    }
  }

  original = scan(0, 800_000)
  for edit office in moments {
    is_pending = office.phases() != (none, none)
    expect office.recover() == if is_pending { [:retreated(:swept)] } else { [] }
    expect office.desk.read_file("/a/scan") == original and office.phases() == (none, none)
    expect office.usb.list("/").is_empty() and office.usb.free_bytes() == large_capacity
  }
}

test "a swept move retreats in time to let go of a folder that an earlier move needs" {
  var start = Office { desk: desk_with(["/a"], 800_000), usb: desk_with(["/in"], 1000) }
  expect start.interrupt(:desk, 0, 0, (edit both) => {
    move_folder(edit both.usb, "/in", edit both.desk, "/a/in")
  })

  var office = pulled_with(start, 65_024, move_a)
  sweep_disk(edit office)
  report = recover(edit office.usb, edit office.desk)
  expect report.map(move => (move.from, move.outcome))
    == [("/a", :retreated(:swept)), ("/in", :moved)]
}

// The disk was pulled with all of /a's scan and part of /b's.
fn half_done_job() -> Office {
  start = Office { desk: desk_with(["/a", "/b"], 300_000), usb: Volume.format(large_capacity) }
  pulled_with(start, 392_192, (edit both) => { _ = run(edit both, a_and_b) })
}

type Canceled = not_at_all | before_sweep | after_sweep

test "a job is swept as one, and its receipt says so unless it was canceled" {
  var office = half_done_job()
  id = first_id(office.desk)
  canceled = each(Canceled.all)
  if canceled == :before_sweep { office.desk.cancel_move(id) }
  expect office.usb.sweep() == Swept { ids: [id], freed_bytes: 392_192 }
  if canceled == :after_sweep { office.desk.cancel_move(id) }
  expect office.usb.pending_moves().map(move => (move.to, move.phase, move.hidden_path))
    == [("/a", :swept, none), ("/b", :swept, none)]

  outcome: Outcome = if canceled == :not_at_all { :retreated(:swept) } else { :retreated(none) }
  ending: Ending = :retreated(if canceled == :not_at_all { :refused(:swept) } else { :canceled })
  expect recover(edit office.desk, edit office.usb).map(move => (move.from, move.outcome))
    == [("/a", outcome), ("/b", outcome)]
  expect office.desk.receipts() == [Receipt { id, folders: moves_of(a_and_b), ending }]
  expect office.usb.receipts().is_empty()

  _ = run(edit office, a_and_b)
  expect office.usb.read_file("/a/scan") == scan(0, 300_000)
  expect office.usb.read_file("/b/scan") == scan(1, 300_000)
  expect office.desk.list("/").is_empty()
}

test "a swept job gets one receipt, wherever its recovery is unplugged" {
  var start = half_done_job()
  sweep_disk(edit start)
  var moments = start.interruptions_of(each(Pulled.all), each(0..8), recover_both)
  for edit office in moments {
    expect office.desk.pending_moves().is_empty() == (office.desk.receipts().size == 1)
    expect office.recover().all(outcome => outcome == :retreated(:swept))
    expect endings(office.desk) == [:retreated(:refused(:swept))]
    expect names_in(office.desk, "/") == ["a", "b"] and office.phases() == (none, none)
  }
}

test "a job that was refused before it was swept keeps its first reason" {
  var start = half_done_job()
  start.usb.write_file("/filler", scan(9, start.usb.free_bytes()))
  var office = start.first_stop_at(:withdrawn, :copying, recover_both)

  expect office.usb.sweep().freed_bytes == 392_192
  expect office.recover() == List.filled(2, Outcome.retreated(:disk_full))
  expect endings(office.desk) == [:retreated(:refused(:disk_full))]
}

// Two desks have each left 65,024 bytes on a disk that has /old/scan and a receipt of its own.
fn shared_disk() -> (Volume, Set<MoveId>) {
  var usb = desk_with(["/old", "/out"], 100_000), ids = Set<MoveId>()
  var elsewhere = Volume.format(large_capacity)
  _ = move_folders(edit usb, moves_of([("/out", "/out")]), edit elsewhere)
  for path in ["/a", "/b"] {
    office = pulled_with(Office { desk: desk_with([path], 300_000), usb }, 65_024, (edit both) => {
      move_folder(edit both.desk, path, edit both.usb, path)
    })

    ids.add(first_id(office.desk))
    usb = office.usb
  }

  (usb, ids)
}

test "one sweep drops what two desks left, and changes no file or receipt" {
  (start, ids) = shared_disk()
  var usb = copy start
  before = look_at(edit usb, "/")

  swept = usb.sweep()
  expect swept.ids.size == 2 and Set.of(swept.ids) == ids and swept.freed_bytes == 130_048
  expect look_at(edit usb, "/") == before and usb.read_file("/old/scan") == scan(0, 100_000)
  expect usb.receipts() == start.receipts() and usb.receipts().size == 1
  expect usb.free_bytes() == 923_648
  expect_nothing_to_sweep(edit usb)
}

test "a sweep of two moves that's unplugged leaves the rest to the next" {
  var usb = shared_disk().0
  usb.unplug_after(each(0..6), each(0..8))
  expect usb.sweep() fails Unplugged {}

  usb.mount()
  left = usb.pending_moves().filter(move => move.phase == :copying).map(move => move.id)
  expect usb.sweep() == Swept { ids: left, freed_bytes: 65_024 * left.size }
  expect usb.free_bytes() == 923_648
}

test "a volume that's full of names, or of contents too, can be swept" {
  var office = half_moved()
  if each(false, true) {
    office.usb.write_file("/filler", scan(9, office.usb.free_bytes()))
  }

  expect fill_catalog(edit office.usb, "/").size > 100
  before = look_at(edit office.usb, "/")

  expect office.usb.sweep() == Swept { ids: [first_id(office.desk)], freed_bytes: 392_704 }
  office.usb.mount()
  expect look_at(edit office.usb, "/") == before
  expect office.recover() == [:retreated(:swept)]
}

test "a volume that's full of names can be swept while it offers them all as a job" {
  var office = half_moved(), away = Volume.format(0, 1_000_000)
  paths = fill_catalog(edit office.usb, "/")
  away.unplug_after(0)
  job = moves_of(paths.map(path => (path, path)))
  expect move_folders(edit office.usb, job, edit away) fails Unplugged {}

  expect office.usb.sweep() == Swept { ids: [first_id(office.desk)], freed_bytes: 392_704 }
  office.usb.mount()
  expect office.usb.pending_moves().count(move => move.phase == :offered) == paths.size
}

test "wherever a copy was cut short, a sweep gives back all of its room" {
  var start = Office.new(), fresh = Office.new()
  room_for_names = fill_catalog(edit fresh.usb, "/").size
  var moments = start.interruptions(each(Pulled.all), each(0..4))
  moments.retain(office => office.phases().1 == :copying)
  expect moments.any(office => office.usb.free_bytes() == start.usb.free_bytes())

  for edit office in moments {
    freed_bytes = start.usb.free_bytes() - office.usb.free_bytes()
    expect office.usb.sweep() == Swept { ids: [first_id(office.desk)], freed_bytes }
    expect office.recover() == [:retreated(:swept)]
    expect look_at(edit office.desk, "/") == look_at(edit start.desk, "/")
    expect look_at(edit office.usb, "/") == look_at(edit start.usb, "/")
    expect fill_catalog(edit office.usb, "/").size == room_for_names
  }
}

test "an out-of-date copy of the target that's swept is no reason to delete the original" {
  var start = half_moved()
  now = start.first_stop_at(:handed_over, :complete, recover_both)
  var mixed = Office { desk: now.desk, usb: start.usb }
  sweep_disk(edit mixed)

  expect mixed.recover() == [:mismatched]
  hidden = try mixed.desk.pending_moves()[0].hidden_path
  expect mixed.desk.read_file("{hidden}/scan") == scan(0, 800_000)
}
