// Finds the paths that overlap, without comparing every pair. A job can have thousands. Two paths
// overlap if they're the same, or one is inside the other.

import ./refusal { Refusal }
import ./route { path_of }

// The names that lead from a volume's root to a folder other than the root, with no symbolic links.
pub type FolderPath = List<Text> where it.size > 0

pub fn overlap(one: [Text], other: [Text]) -> Bool {
  one.first_items(other.size) == other.first_items(one.size)
}

// Paths that come and go, kept as a tree of names. A question takes as long as its own path.
pub type PathSet {
  steps: Map<(Int, Text), Step> = Map(),  // The key is the id of the step before, and a name.
  last_id: Int = 0,                       // The root's id is 0.
}

// `paths` counts those that take this step, and `ends` those of them that stop here.
type Step { id: Int, paths: Size = 0, ends: Size = 0 }

pub fn PathSet.new() -> PathSet { PathSet {} }

// Refuses paths that overlap each other. It names the first, in sorted order, that's inside another
// or is there twice.
pub fn PathSet.of_separate(paths: [FolderPath]) -> PathSet {
  // With the shortest first, each path is added after any that it's inside.
  var order = List.filled_by(paths.size, index => index)
  order.sort_by_int(index => paths[index].size)

  var set = PathSet.new(), inner = List<FolderPath>()
  set.steps.reserve(paths.size)
  for index in order {
    if set.add(paths[index]) { inner.push(paths[index]) }
  }

  if inner.min() is some(path) { fail Refusal.overlap(path_of(path)) }
  set
}

// Returns whether the path was there already, or is inside one that was.
pub fn PathSet.add(edit self, path: FolderPath) -> Bool {
  var parent = 0, is_inner = false
  for depth, name in path {
    @last_id += 1
    edit step = @steps.get_or_insert((parent, name), Step { id: @last_id })
    if step.ends > 0 { is_inner = true }
    step.paths += 1
    if depth == path.size - 1 { step.ends += 1 }
    parent = step.id
  }

  is_inner
}

pub fn PathSet.remove(edit self, path: FolderPath) {
  var parent = 0
  for depth, name in path {
    key = (parent, name)
    edit step = @steps.get(key) else panic("the path was added")
    step.paths -= 1
    if depth == path.size - 1 { step.ends -= 1 }
    parent = step.id
    if step.paths == 0 { _ = @steps.swap_remove(key) }
  }
}

// Whether any of these paths overlaps another.
pub fn PathSet.overlaps(self, other: [Text]) -> Bool {
  if @steps.is_empty() { return false }

  var parent = 0
  for name in other {
    step = @steps.get((parent, name)) else return false
    if step.ends > 0 { return true }
    parent = step.id
  }

  true
}
