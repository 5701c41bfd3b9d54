// Finds the paths that overlap, without comparing every pair. A job can have thousands.

import ./refusal { Refusal }
import ./route { path_of }

// The names that lead from a volume's root to a folder other than the root, with no symbolic links.
pub type FolderPath = List<Text> where it.size > 0

// Whether two paths are the same, or one is inside the other.
fn overlap(one: [Text], other: [Text]) -> Bool {
  one.first_items(other.size) == other.first_items(one.size)
}

// Paths of which no two overlap. They're sorted, which puts all that's inside a path just after it.
pub type SeparatePaths { sorted: List<FolderPath> }

pub fn SeparatePaths.of(paths: [FolderPath]) -> SeparatePaths {
  sorted = paths.sorted()
  for index in 1..sorted.size {
    if overlap(sorted[index - 1], sorted[index]) { fail Refusal.overlap(path_of(sorted[index])) }
  }

  SeparatePaths { sorted }
}

// Returns one of these paths that overlaps another, if any does.
pub fn SeparatePaths.overlapping(self, other: FolderPath) -> FolderPath? {
  next = @sorted.partition_point(path => path < other)
  @sorted[max(next - 1, 0)..].first_items(2).first_where(path => overlap(path, other))
}

// Paths that come and go, kept as a tree of names. A question takes as long as its own path.
pub type HeldPaths {
  steps: Map<(Int, Text), Step> = Map(),  // The key is the id of the step before, and a name.
  last_id: Int = 0,                       // The root's id is 0.
}

// `paths` counts those that take this step, and `ends` those of them that stop here.
type Step { id: Int, paths: Size = 0, ends: Size = 0 }

pub fn HeldPaths.new() -> HeldPaths { HeldPaths {} }

pub fn HeldPaths.add(edit self, path: FolderPath) {
  var parent = 0
  for depth, name in path {
    @last_id += 1
    edit step = @steps.get_or_insert((parent, name), Step { id: @last_id })
    step.paths += 1
    if depth == path.size - 1 { step.ends += 1 }
    parent = step.id
  }
}

pub fn HeldPaths.remove(edit self, path: FolderPath) {
  var parent = 0
  for depth, name in path {
    key = (parent, name)
    edit step = @steps.get(key) else panic("the path was added")
    step.paths -= 1
    if depth == path.size - 1 { step.ends -= 1 }
    parent = step.id
    if step.paths == 0 { _ = @steps.swap_remove(key) }
  }
}

// Whether any of these paths overlaps another.
pub fn HeldPaths.overlaps(self, other: [Text]) -> Bool {
  if @steps.is_empty() { return false }

  var parent = 0
  for name in other {
    step = @steps.get((parent, name)) else return false
    if step.ends > 0 { return true }
    parent = step.id
  }

  true
}
