fn run_of(start: Size, end: Size) -> Contents {
  Contents { size: (end - start) * 512, extents: [Extent { start, end }] }
}

// Makes a folder with a symbolic link, and a file of five sectors that also has a name outside.
fn sample(edit space: FreeSpace) -> Tree {
  edits: List<Edit> = [
    :new_folder(11),
    :link(root, "scans", 11),
    :new_symlink(12, "page"),
    :link(11, "latest", 12),
    :new_file(13),
    :link(11, "page", 13),
    :link(root, "same", 13),
    :append(13, run_of(0, 2)),
    :append(13, run_of(2, 4)),
    :append(13, run_of(6, 7)),
  ]

  var tree = Tree.new()
  for change in edits {
    limit = tree.weight + change.weight_added()
    tree.apply(change, edit space)
    expect tree.weight <= limit
  }

  tree
}

test "sectors that are appended in a row make one extent" {
  var space = FreeSpace.new(0, 10)
  tree = sample(edit space)
  extents: List<Extent> = [Extent { start: 0, end: 4 }, Extent { start: 6, end: 7 }]
  expect tree.contents(13) == Contents { size: 5 * 512, extents }
}

test "a file keeps its sectors until its last name is gone" {
  var space = FreeSpace.new(0, 10)
  var tree = sample(edit space)
  tree.apply(:unlink(root, "scans"), edit space)
  expect tree.child(root, "same") == 13 and tree.node(13).links == 1 and space.sectors == 5

  tree.apply(:unlink(root, "same"), edit space)
  expect space.sectors == 10
  expect tree == Tree { ..Tree.new(), next_id: 14 }
}

test "a truncated file is credited once, wherever its edit comes" {
  var space = FreeSpace.new(0, 10)
  var tree = sample(edit space), edits: List<Edit> = [:new_folder(14), :link(root, "new", 14)]
  for _ in 0..each(1, 2) { edits.insert(each(0..3), :truncate(13)) }

  expected = tree.weight + tree.growth(edits)
  for change in edits { tree.apply(change, edit space) }
  expect tree.weight == expected
}

test "free space can be worked out from the files" {
  var space = FreeSpace.new(0, 10), rebuilt = FreeSpace.new(0, 10)
  sample(edit space).occupy_all(edit rebuilt)
  expect rebuilt.sectors == 5 and rebuilt.find(0, 5) == space.find(0, 5)
}
