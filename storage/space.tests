test "released sectors join their neighbors" {
  var space = FreeSpace.new(10, 40)
  space.occupy(Extent { start: 10, end: 40 })
  expect space.find(0, 1) is none

  for start in [10, 30, 20] { space.release(Extent { start, end: start + 10 }) }
  expect space.find(0, 30) == [Extent { start: 10, end: 40 }].list()
}

type Few = Int where 0 <= it < 24
type Step = occupy(Few, Few) | release(Few)

test "free space agrees with a plain list of sectors" (steps: List<Step>) {
  var space = FreeSpace.new(0, 24), free = List.filled_by(24, sector => Int(sector))
  for step in steps {
    match step {
      :occupy(first, count) => {
        candidates = free.filter(sector => sector >= first).sorted()
        found = space.find(first, count)
        expect (found is none) == (candidates.size < count)
        extents = found else continue
        sectors =
          extents.flat_map(extent => List.filled_by(extent.sectors(), i => extent.start + i))
        expect sectors == candidates[..count]
        for extent in extents { space.occupy(extent) }
        free.retain(sector => not sectors.has(sector))
      }
      :release(sector) => if not free.has(sector) {
        space.release(Extent { start: sector, end: sector + 1 })
        free.push(sector)
      }
    }

    expect space.sectors == free.size
  }
}
