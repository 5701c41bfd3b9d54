fn sector_of(byte: u8) -> List<u8> { List.filled(sector_size, byte) }

test "what was flushed survives unplugging" (seed: Int) {
  var disk = Disk.new(2)
  disk.write(1, "scan")
  disk.flush()
  disk.write(0, "more")
  disk.unplug(seed)
  expect disk.read(1, 4) fails Unplugged {}

  disk.plug_in()
  expect disk.read(1, 5) == concat(["scan", [u8(0)]])
}

test "each sector that wasn't flushed is stored, dropped or garbled by itself" {
  var fates = Set<(Text, Text)>()
  for seed in 0..200 {
    var disk = Disk.new(2)
    disk.write(0, sector_of(7) + sector_of(7))
    disk.unplug(seed)
    disk.plug_in()
    first = fate_of(disk.read(0, sector_size))
    fates.add((first, fate_of(disk.read(1, sector_size))))
  }

  expect fates.size == 9
}

fn fate_of(sector: [u8]) -> Text {
  if sector == sector_of(7) { return "stored" }
  if sector == sector_of(0) { "dropped" } else { "garbled" }
}

test "a disk can be set to unplug after some operations, once" {
  var disk = Disk.new(1)
  disk.unplug_after(2, 0)
  disk.write(0, "a")
  disk.flush()
  expect disk.read(0, 1) fails Unplugged {}
  expect not disk.is_plugged_in

  disk.plug_in()
  expect disk.read(0, 1) == "a".bytes
  expect disk.traffic == Traffic { operations: 3, bytes_read: 1, bytes_written: sector_size }
}
