import uuid
import ../storage/intent { Terms }
import ../storage/route { resolve }
import ../storage/space { Extent, FreeSpace }
import ../storage/tree { root }

// The folder has one file under two names. Its 1,100 bytes are in sectors 3, 7 and 8.
fn sample() -> Manifest {
  extents: List<Extent> = [Extent { start: 3, end: 4 }, Extent { start: 7, end: 9 }]
  var tree = Tree.new(), space = FreeSpace.new(0, 10)
  tree.apply(:new_folder(10), edit space)
  tree.apply(:link(root, "scans", 10), edit space)
  tree.apply(:new_file(11), edit space)
  tree.apply(:append(11, Contents { size: 1100, extents }), edit space)
  for name in ["b", "a"] { tree.apply(:link(10, name, 11), edit space) }

  id = uuid.max_value
  terms = Terms { id, source: id, target: id, from: ["scans"], to: ["archive"] }
  Manifest.of(tree, resolve(tree, "/scans"), Intent { terms, phase: :offered }, 50)
}

test "a file with two names is copied once" {
  manifest = sample()
  expect manifest.units == 5 and manifest.end_node == 52
  expect manifest.tasks(0, 5) == [
    :new_node(:new_file(51), :link(50, "a", 51)),
    :contents(Run { file: 51, sector: 3, size: 512 }),
    :contents(Run { file: 51, sector: 7, size: 588 }),
    :hard_link(:link(50, "b", 51)),
  ]
}

test "a batch can start and end inside a run of sectors" {
  manifest = sample()
  expect manifest.tasks(2, 3) == [:contents(Run { file: 51, sector: 7, size: 512 })]
  expect manifest.tasks(3, 4) == [:contents(Run { file: 51, sector: 8, size: 76 })]
  expect manifest.tasks(5, 5).is_empty()
}
