import uuid
import ../storage/intent { Pair, Terms }
import ../storage/route { resolve }
import ../storage/space { Extent, FreeSpace }
import ../storage/tree { root }

// The folder has one file under two names. Its 1,100 bytes are in sectors 3, 7 and 8.
fn sample_tree() -> Tree {
  extents: List<Extent> = [Extent { start: 3, end: 4 }, Extent { start: 7, end: 9 }]
  var tree = Tree.new(), space = FreeSpace.new(0, 10)
  tree.apply(:new_folder(10), edit space)
  tree.apply(:link(root, "scans", 10), edit space)
  tree.apply(:new_file(11), edit space)
  tree.apply(:append(11, Contents { size: 1100, extents }), edit space)
  for name in ["b", "a"] { tree.apply(:link(10, name, 11), edit space) }
  tree
}

fn manifest_of(tree: Tree, names: [Text]) -> Manifest {
  id = uuid.max_value
  folders = names.map(name => Pair { from: [name], to: ["archive", name] })
  terms = Terms { id, source: id, target: id, folders, is_job: names.size > 1 }
  routes = names.map(name => resolve(tree, "/{name}"))
  Manifest.of(tree, routes, terms, InwardLinks {}, 50)
}

fn sample() -> Manifest { manifest_of(sample_tree(), ["scans"]) }

test "a file with two names is copied once" {
  manifest = sample()
  expect manifest.units == 5 and manifest.end_node == 52
  expect manifest.tasks(0, 5) == [
    :new_node(:new_file(51), :link(50, "a", 51)),
    :contents(Run { file: 51, sector: 3, size: 512 }),
    :contents(Run { file: 51, sector: 7, size: 588 }),
    :hard_link(:link(50, "b", 51)),
  ]
}

test "a batch can start and end inside a run of sectors" {
  manifest = sample()
  expect manifest.tasks(2, 3) == [:contents(Run { file: 51, sector: 7, size: 512 })]
  expect manifest.tasks(3, 4) == [:contents(Run { file: 51, sector: 8, size: 76 })]
  expect manifest.tasks(5, 5).is_empty()
}

test "a file with names in two folders is copied once, and the folders get the first ids" {
  var tree = sample_tree(), space = FreeSpace.new(0, 0)
  tree.apply(:new_folder(12), edit space)
  tree.apply(:link(root, "post", 12), edit space)
  tree.apply(:link(12, "c", 11), edit space)

  manifest = manifest_of(tree, ["post", "scans"])
  expect manifest.units == 6 and manifest.sectors() == 3 and manifest.end_node == 53
  expect manifest.tasks(0, 1) == [:new_node(:new_file(52), :link(50, "c", 52))]
  expect manifest.tasks(4, 6) == [:hard_link(:link(51, "a", 52)), :hard_link(:link(51, "b", 52))]
}
