// Rule 5: resuming a move copies at most one small batch again.

import safemove { Unplugged, Volume, move_folder, recover }
import ./office { Office, Pulled, look_at, scan }

type Shape = names | mixed | one_file
type Batch = Int where 1 <= it <= 5

// The desk has /box. The journals are long enough that no snapshot adds to the traffic.
fn office_with(shape: Shape) -> Office {
  var desk = Volume.format(32_768, 100_000)
  desk.make_folder("/box")
  desk.write_file("/box/first", scan(0, if shape == :one_file { 20_000 } else { 0 }))
  for index in 0..if shape == :one_file { 0 } else { 10 } {
    desk.make_folder("/box/{index}")
    desk.write_file("/box/{index}/page", scan(index, if shape == :mixed { 300 * index } else { 0 }))
    desk.hard_link("/box/{index}/page", "/box/{index}/same")
    desk.symlink("page", "/box/{index}/latest")
  }

  Office { desk, usb: Volume.format(32_768, 100_000) }
}

// How much of the folder a volume has. A unit is a name, or a sector of contents.
data Amount { units: Int = 0, bytes: Int = 0 }

fn amount_on(edit volume: Volume) -> Amount {
  top = volume.pending_moves().first()?.hidden_path else "/box"
  var amount = Amount {}
  for path, seen in look_at(edit volume, top) else Map() {
    amount.units += 1
    if seen is :file(file) and file.first_name == path {
      amount.units += file.contents.size.ceil_div(512)
      amount.bytes += file.contents.size
    }
  }

  amount
}

// Starts the move, or resumes it, unless it has finished.
fn carry_on(edit office: Office, batch: Size) {
  _ = recover(edit office.desk, edit office.usb, batch)
  if office.desk.list("/").is_empty() { return }
  move_folder(edit office.desk, "/box", edit office.usb, "/box", batch)
}

test "the target saves its progress after each batch, even one that's all names" {
  batch = each(2, 5)
  var start = office_with(each(Shape.all)), saved = 0
  total = amount_on(edit start.desk).units
  var moments = start.interruptions_of(:usb, 0, (edit office) => carry_on(edit office, batch))
  for edit office in moments {
    units = amount_on(edit office.usb).units
    expect units == saved or units == min(saved + batch, total)
    saved = units
  }

  expect saved == total
}

type Operations = Int where 0 <= it <= 15
data Pull { pulled: Pulled, operations: Operations, seed: Int }

// Carries on until a volume is pulled out. As in real use, the other one stays mounted, with
// whatever it hadn't flushed. Returns the bytes that were read from the source.
fn session(edit office: Office, pull: Pull, batch: Size) -> Int {
  read_before = office.desk.traffic().bytes_read
  match pull.pulled {
    :desk => office.desk.unplug_after(pull.operations, pull.seed)
    :usb => office.usb.unplug_after(pull.operations, pull.seed)
  }

  carry_on(edit office, batch) catch Unplugged(_) {}
  bytes_read = office.desk.traffic().bytes_read - read_before
  match pull.pulled {
    :desk => office.desk.mount()
    :usb => office.usb.mount()
  }

  bytes_read
}

fn expect_one_batch_lost_to_each(pulls: [Pull], shape: Shape, batch: Size) {
  var office = office_with(shape)
  original = look_at(edit office.desk, "/box")
  var undisturbed = copy office
  carry_on(edit undisturbed, batch)

  for pull in pulls {
    before = amount_on(edit office.usb)
    bytes_read = session(edit office, pull, batch)
    after = amount_on(edit office.usb)
    expect after.units >= before.units
    expect bytes_read - (after.bytes - before.bytes) <= 512 * batch
  }

  carry_on(edit office, batch)
  office.usb.mount()
  expect look_at(edit office.usb, "/box") == original

  // A batch's names are in the one sector that saves it.
  batch_bytes = 512 + if shape == :names { 0 } else { 512 * batch }
  rewritten = office.usb.traffic().bytes_written - undisturbed.usb.traffic().bytes_written
  expect rewritten <= pulls.size * batch_bytes
}

test "no interruption loses more than a batch" (pulls: List<Pull>, shape: Shape, batch: Batch) {
  expect_one_batch_lost_to_each(pulls, shape, batch)
}

test "the work that's lost doesn't grow as the interruptions add up" {
  pulled = each(Pulled.all)
  operations = each(4, 5, 7)
  pulls = List.filled_by(40, seed => Pull { pulled, operations, seed })
  expect_one_batch_lost_to_each(pulls, each(Shape.all), 2)
}

test "a recovery keeps to its batch, whichever volume is named first" {
  var office = office_with(:names)
  expect office.interrupt(:usb, 3, 0, (edit both) => carry_on(edit both, 2))

  is_source_first = each(true, false)
  expect office.interrupt(:usb, 3, 0, (edit both) => {
    _ = if is_source_first {
      recover(edit both.desk, edit both.usb, 7)
    } else {
      recover(edit both.usb, edit both.desk, 7)
    }
  })

  expect amount_on(edit office.usb).units == 7
}

test "a batch is 64 KiB unless the caller says, both in a move and in a recovery" {
  var desk = Volume.format(200_000), usb = Volume.format(200_000)
  desk.make_folder("/box")
  desk.write_file("/box/page", scan(0, 200_000))

  // The target accepts in three operations, and saves a batch in four.
  usb.unplug_after(3 + 4)
  expect move_folder(edit desk, "/box", edit usb, "/box") fails Unplugged {}
  usb.mount()
  expect amount_on(edit usb).units == 128

  usb.unplug_after(4)
  expect recover(edit desk, edit usb) fails Unplugged {}
  usb.mount()
  expect amount_on(edit usb).units == 256
}

test "saving a batch doesn't write the move's paths again" {
  var office = office_with(:one_file)
  before = office.usb.traffic().bytes_written
  move_folder(edit office.desk, "/box", edit office.usb, "/{"x".repeat(5000)}", 1)

  // There are 41 batches, of up to two sectors. The name is saved three times, in ten sectors.
  expect office.usb.traffic().bytes_written - before <= 512 * (2 * 41 + 3 * 10 + 2)
}
