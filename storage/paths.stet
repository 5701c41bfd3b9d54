// Finds the paths that overlap, without comparing every pair. A job can have thousands.

import ./refusal { Refusal }
import ./route { path_of }

// The names that lead from a volume's root to a folder other than the root, with no symbolic links.
pub type FolderPath = List<Text> where it.size > 0

// Whether two paths are the same, or one is inside the other.
pub fn overlap(one: [Text], other: [Text]) -> Bool {
  one.first_items(other.size) == other.first_items(one.size)
}

// Paths of which no two overlap. They're sorted, which puts all that's inside a path just after it.
pub type SeparatePaths { sorted: List<FolderPath> }

pub fn SeparatePaths.of(paths: [FolderPath]) -> SeparatePaths {
  sorted = paths.sorted()
  for index in 1..sorted.size {
    if overlap(sorted[index - 1], sorted[index]) { fail Refusal.overlap(path_of(sorted[index])) }
  }

  SeparatePaths { sorted }
}

// Returns one of these paths that overlaps another, if any does.
pub fn SeparatePaths.overlapping(self, other: FolderPath) -> FolderPath? {
  next = @sorted.partition_point(path => path < other)
  @sorted[max(next - 1, 0)..].first_items(2).first_where(path => overlap(path, other))
}
