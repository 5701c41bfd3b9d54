// Finds the paths that overlap, without comparing every pair. A job can have thousands. Two paths
// overlap if they're the same, or one is inside the other.

import ./refusal { Refusal }
import ./route { path_of }

// The names that lead from a volume's root to a folder other than the root, with no symbolic links.
pub type FolderPath = List<Text> where it.size > 0

pub fn overlap(one: [Text], other: [Text]) -> Bool {
  one.first_items(other.size) == other.first_items(one.size)
}

// Refuses paths that overlap each other. Sorting puts all that's inside a path just after it, and
// is quicker than making a `PathSet` of a list that's nearly in order, as most are.
pub fn check_separate(paths: [FolderPath]) {
  var order = List.filled_by(paths.size, index => index)
  order.sort_with((one, other) => paths[one] < paths[other])
  for at in 1..order.size {
    path = paths[order[at]]
    if overlap(paths[order[at - 1]], path) { fail Refusal.overlap(path_of(path)) }
  }
}

// Paths that come and go, kept as a tree of names. A question takes as long as its own path.
pub type PathSet {
  steps: Map<(Int, Text), Step> = Map(),  // The key is the id of the step before, and a name.
  last_id: Int = 0,                       // The root's id is 0.
}

// `paths` counts those that take this step, and `ends` those of them that stop here.
type Step { id: Int, paths: Size = 0, ends: Size = 0 }

pub fn PathSet.new() -> PathSet { PathSet {} }

pub fn PathSet.of(paths: [FolderPath]) -> PathSet {
  var set = PathSet.new()
  set.steps.reserve(paths.size)
  for path in paths { set.add(path) }
  set
}

pub fn PathSet.add(edit self, path: FolderPath) {
  var parent = 0
  for depth, name in path {
    @last_id += 1
    edit step = @steps.get_or_insert((parent, name), Step { id: @last_id })
    step.paths += 1
    if depth == path.size - 1 { step.ends += 1 }
    parent = step.id
  }
}

pub fn PathSet.remove(edit self, path: FolderPath) {
  var parent = 0
  for depth, name in path {
    key = (parent, name)
    edit step = @steps.get(key) else panic("the path was added")
    step.paths -= 1
    if depth == path.size - 1 { step.ends -= 1 }
    parent = step.id
    if step.paths == 0 { _ = @steps.swap_remove(key) }
  }
}

// Whether any of these paths overlaps another.
pub fn PathSet.overlaps(self, other: [Text]) -> Bool {
  if @steps.is_empty() { return false }

  var parent = 0
  for name in other {
    step = @steps.get((parent, name)) else return false
    if step.ends > 0 { return true }
    parent = step.id
  }

  true
}
