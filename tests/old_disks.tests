// Moves that an earlier release began.

import safemove { from_image }
import ./office { Office, Pulled, look_at }

// The release at 07baa19 wrote these. The desk has /a/scan, and the links /a/see to "/a/scan" and
// /a/up to "../a/scan". The disk has an unrelated /a/scan. /a is moving to /b, and the disk was
// pulled after no operations, or after 10.
const desk_after_0: [u8] = embed "old_disks/desk-after-0.hex"
const usb_after_0: [u8] = embed "old_disks/usb-after-0.hex"
const desk_after_10: [u8] = embed "old_disks/desk-after-10.hex"
const usb_after_10: [u8] = embed "old_disks/usb-after-10.hex"

fn old_office(is_on_both: Bool) -> Office {
  if is_on_both {
    Office { desk: from_image(desk_after_10), usb: from_image(usb_after_10) }
  } else {
    Office { desk: from_image(desk_after_0), usb: from_image(usb_after_0) }
  }
}

fn expect_arrived(edit office: Office) {
  var scan = List.filled(300_000, u8(0))
  for mark in 0..6 { scan[51_200 * mark] = u8(1 + mark) }
  for name in ["scan", "see", "up"] { expect office.usb.read_file("/b/{name}") == scan }
  expect office.usb.read_file("/a/scan") == "other".bytes
  expect look_at(edit office.desk, "/a") is none and office.phases() == (none, none)
}

test "links arrive right when the second release began their move" {
  var office = old_office(each(true, false))
  expect office.recover() == [:moved]
  expect_arrived(edit office)
}

test "they do however often the recovery is unplugged" {
  var office = old_office(each(true, false)), pulls = 0
  pulled = each(Pulled.all)
  while office.interrupt(pulled, pulls, pulls, (edit both) => { _ = both.recover() }) { pulls += 1 }

  expect pulls > 3
  expect_arrived(edit office)
}
