// Writing to a volume that has no room for more names.

import safemove { Volume }
import ./closing { fill_with_files }
import ./office { scan }

// It has the one-byte files /f0, /f1 and so on, and no room even for a hard link.
fn full_volume() -> Volume {
  var volume = Volume.format(1_024_000)
  _ = fill_with_files(edit volume, "/f")
  for index in 0..10 {
    volume.hard_link("/f1", "/h{index}") catch :catalog_full { return volume }
  }

  panic("a file takes less room than ten links")
}

test "a write that's refused for want of names writes nothing" {
  var volume = full_volume()
  before = (volume.traffic(), volume.free_bytes())
  contents = scan(0, 500_000)
  for _ in 0..20 {
    expect volume.write_file("/new", contents) fails :catalog_full
    expect (volume.traffic(), volume.free_bytes()) == before
  }
}
