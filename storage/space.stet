// Keeps track of which sectors are free to hold files' contents. This is never saved, since it can
// be worked out from the files.

import sorted { SortedMap }

// The sectors from `start` up to `end`.
pub data Extent { start: Size, end: Size } where start < end

pub fn Extent.sectors(self) -> Size { @end - @start }

pub type FreeSpace {
  // Maps the end of each run of free sectors to its start. No two runs touch.
  runs: SortedMap<Int, Int> = SortedMap.new(),
  pub readonly sectors: Size = 0,
}

// Returns a space in which the sectors from `start` up to `end` are free.
pub fn FreeSpace.new(start: Size, end: Size) -> FreeSpace {
  var space = FreeSpace {}
  if start < end { space.release(Extent { start, end }) }
  space
}

// Returns the first `count` free sectors from `first` on, or none if there aren't so many. They
// stay free.
pub fn FreeSpace.find(self, first: Size, count: Size) -> List<Extent>? {
  var found = List<Extent>(), needed = count
  for (run_end, run_start) in @runs.iter().greater_than(first).pairs() {
    if needed == 0 { break }
    start = max(run_start, first)
    extent = Extent { start, end: min(run_end, start + needed) }
    needed -= extent.sectors()
    found.push(extent)
  }

  if needed == 0 { found } else { none }
}

// Marks free sectors as used.
pub fn FreeSpace.occupy(edit self, extent: Extent) {
  (run_end, run_start) = @run_reaching(extent.end) else panic("the sectors are free")
  if run_start > extent.start { panic("the sectors are free") }

  if run_start < extent.start { _ = @runs.put(extent.start, run_start) }
  if extent.end < run_end { _ = @runs.put(run_end, extent.end) } else { _ = @runs.remove(run_end) }
  @sectors -= extent.sectors()
}

// Marks used sectors as free, and joins them to the runs on either side.
pub fn FreeSpace.release(edit self, extent: Extent) {
  start = @runs.remove(extent.start) else extent.start
  end = match @run_reaching(extent.end) {
    some((run_end, run_start)) if run_start == extent.end => run_end
    else => extent.end
  }

  _ = @runs.put(end, start)
  @sectors += extent.sectors()
}

// Returns the end and the start of the first run that ends at `end` or later.
fn FreeSpace.run_reaching(self, end: Size) -> (Int, Int)? {
  (run_end, run_start) = try @runs.iter().at_least(end).pairs().first()
  (run_end, run_start)
}
