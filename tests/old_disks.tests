// Moves that an earlier release began. old_disks.stet says what each release saved.

import safemove { from_image }
import ./helpers { fill_catalog }
import ./office { Office, Pulled, look_at }

// Release 2 wrote these. The desk has /a/scan, and the links /a/see to "/a/scan" and
// /a/up to "../a/scan". The disk has an unrelated /a/scan. /a is moving to /b, and the disk was
// pulled after no operations, or after 10.
const desk_after_0: [u8] = embed "old_disks/release-2-desk-after-0.hex"
const usb_after_0: [u8] = embed "old_disks/release-2-usb-after-0.hex"
const desk_after_10: [u8] = embed "old_disks/release-2-desk-after-10.hex"
const usb_after_10: [u8] = embed "old_disks/release-2-usb-after-10.hex"

// Release 5 then resumed the second of those, and was pulled once the copy was complete.
const usb_copied_wrongly: [u8] = embed "old_disks/release-5-usb-copied-wrongly.hex"

fn old_office(is_on_both: Bool) -> Office {
  if is_on_both {
    Office { desk: from_image(copy desk_after_10), usb: from_image(copy usb_after_10) }
  } else {
    Office { desk: from_image(copy desk_after_0), usb: from_image(copy usb_after_0) }
  }
}

fn expect_arrived(edit office: Office) {
  var scan = List.filled(300_000, u8(0))
  for mark in 0..6 { scan[51_200 * mark] = u8(1 + mark) }
  for name in ["scan", "see", "up"] { expect office.usb.read_file("/b/{name}") == scan }
  expect office.usb.read_file("/a/scan") == "other".bytes
  expect look_at(edit office.desk, "/a") is none and office.phases() == (none, none)
}

test "links arrive right when release 2 began their move" {
  var office = old_office(each(true, false))
  expect office.recover() == [:moved]
  expect_arrived(edit office)
}

test "they do however often the recovery is unplugged" {
  var office = old_office(each(true, false)), pulls = 0
  pulled = each(Pulled.all)
  while office.interrupt(pulled, pulls, pulls, (edit both) => { _ = both.recover() }) { pulls += 1 }

  expect pulls > 3
  expect_arrived(edit office)
}

test "they do when a full catalog leaves no room to list them" {
  var office = old_office(each(true, false))
  _ = fill_catalog(edit office.desk, "/")
  expect office.recover() == [:moved]
  expect_arrived(edit office)
}

fn wrongly_copied_office() -> Office {
  office = Office { desk: from_image(copy desk_after_10), usb: from_image(copy usb_copied_wrongly) }
  expect office.phases() == (:offered, :complete)
  office
}

test "links that release 5 copied with their old targets are mended" {
  var office = wrongly_copied_office()
  _ = office.interrupt(each(Pulled.all), each(0..10), each(0..3), (edit both) => {
    _ = both.recover()
  })

  _ = office.recover()
  expect_arrived(edit office)
}

test "a move retreats if the target has no room to mend them" {
  var office = wrongly_copied_office()
  original = look_at(edit office.desk, "/a")
  _ = fill_catalog(edit office.usb, "/")
  expect office.recover() == [:retreated(:catalog_full)]
  expect look_at(edit office.desk, "/a") == original and look_at(edit office.usb, "/b") is none
}
