// Closing time: the day's scans go to a removable disk, which someone keeps pulling out too soon.

import safemove { Unplugged, Volume }

const mebibyte = 1 << 20

fn main() {
  var desk = Volume.format(4 * mebibyte), usb = Volume.format(4 * mebibyte)
  desk.make_folder("/today")
  desk.write_file("/today/invoice.pdf", List.filled(200_000, u8(1)))
  desk.write_file("/today/lease.pdf", List.filled(300_000, u8(2)))
  desk.hard_link("/today/lease.pdf", "/today/to sign.pdf")
  desk.symlink("/today/invoice.pdf", "/today/latest")

  Console.print("Moving /today to the removable disk, as /friday.")
  usb.unplug_after(20)
  safemove.move_folder(edit desk, "/today", edit usb, "/friday") catch Unplugged(_) {
    plug_back_in(desk, edit usb)
  }

  usb.unplug_after(14)
  _ = safemove.recover(edit desk, edit usb) catch Unplugged(_) { plug_back_in(desk, edit usb) }

  for move in safemove.recover(edit desk, edit usb) {
    Console.print("Recovered {move.from} -> {move.to}: {move.outcome}")
  }

  Console.print("The desk has {desk.list("/").size} folders left, and /friday has:")
  for entry in usb.list("/friday") {
    Console.print("  {entry.name.pad_end(12)} {describe(entry.kind)}")
  }
}

fn plug_back_in(desk: Volume, edit usb: Volume) {
  Console.print("The disk was pulled out! Once it's mounted again:")
  usb.mount()
  print_status("desk", desk)
  print_status("disk", usb)
}

fn print_status(name: Str, volume: Volume) {
  used = (4 * mebibyte - volume.free_bytes()) / 1024
  visible = volume.list("/").map(entry => entry.name).join(", ")
  for move in volume.pending_moves() {
    Console.print("  {name}: {move.phase.name.pad_end(11)} {used} KiB used, shows [{visible}]")
  }
}

fn describe(kind: safemove.Kind) -> Text {
  match kind {
    :folder => "folder"
    :file(file) => "file {file.id}, {file.size} bytes, {file.links.with_noun("name", "names")}"
    :symlink(target) => "-> {target}"
  }
}
