// Writing to a volume that has no room for more names.

import safemove { Volume }
import ./helpers { fill_with_files, large_capacity }
import ./office { scan }

// It has the one-byte files /f0, /f1 and so on, and no room even for a hard link.
fn full_volume() -> Volume {
  var volume = Volume.format(large_capacity)
  _ = fill_with_files(edit volume, "/f")
  for index in 0..10 {
    volume.hard_link("/f1", "/h{index}") catch :catalog_full { return volume }
  }

  panic("a file takes less room than ten links")
}

test "a write that's refused for want of names writes nothing" {
  var volume = full_volume()
  before = (volume.traffic(), volume.free_bytes())
  contents = scan(0, 500_000)
  for _ in 0..20 {
    expect volume.write_file("/new", contents) fails :catalog_full
    expect (volume.traffic(), volume.free_bytes()) == before
  }
}

test "a full catalog lets a byte be replaced with another, again and again" {
  var volume = full_volume(), expected = full_volume()
  for round in 0..1000 { volume.write_file("/f0", [u8.wrap(round)]) }

  volume.mount()
  expect volume.read_file("/f0") == [u8.wrap(999)]
  expect volume.list("/") == expected.list("/")
  for entry in volume.list("/")[1..] {
    expect volume.read_file("/{entry.name}") == expected.read_file("/{entry.name}")
  }

  expect volume.write_file("/new", "") fails :catalog_full
}
