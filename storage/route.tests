import ./space { FreeSpace }

// The tree has the file /a/b/page, and these symbolic links in /a.
const links = [("down", "b"), ("whole", "/a/b/page"), ("up", ".."), ("loop", "loop"), ("dead", "x")]

fn sample() -> Tree {
  var tree = Tree.new(), space = FreeSpace.new(0, 0)
  tree.apply(:new_folder(10), edit space)
  tree.apply(:new_folder(11), edit space)
  tree.apply(:new_file(12), edit space)
  tree.apply(:link(root, "a", 10), edit space)
  tree.apply(:link(10, "b", 11), edit space)
  tree.apply(:link(11, "page", 12), edit space)
  for index, (name, target) in links {
    tree.apply(:new_symlink(20 + index, target), edit space)
    tree.apply(:link(10, name, 20 + index), edit space)
  }

  tree
}

fn resolved(path: Str) -> Text {
  path_of(resolve(sample(), path).names) catch e { "{e}" }
}

test resolved {
  "/"               => "/"
  "/../a//./b/"     => "/a/b"
  "/a/down/page"    => "/a/b/page"
  "/a/whole"        => "/a/b/page"
  "/a/up/a/down/.." => "/a"
  "/a/dead"         => "/a/x doesn't exist"
  "/a/whole/.."     => "/a/b/page isn't a folder"
  "/a/loop"         => "/a/loop leads through too many symbolic links"
  "a/b"             => "\"a/b\" isn't a path that can be used here"
}

test "a slot's own name isn't followed, and needn't exist" {
  expect locate(sample(), "/a/up/a/down").node == 20
  free = locate(sample(), "/a/down/new//")
  expect path_of(free.names()) == "/a/b/new" and free.node is none
  expect locate(sample(), "/a/whole/new") fails :not_a_folder("/a/b/page")
}

test "a slot needs a name, and a path from the root" {
  path = each("", "/", "/a/..", "/a/.", "a", "a/b")
  expect locate(sample(), path) fails :bad_path(_)
}

test "exact names aren't looked up through a symbolic link" {
  expect slot_at(sample(), ["a", "b", "page"]).node == 12
  expect slot_at(sample(), ["a", "down", "page"]) fails :not_a_folder("/a/down")
  expect slot_at(sample(), ["a", "c", "page"]) fails :missing("/a/c")
}

test "a folder is visited in order of name" {
  tree = sample()
  var paths = List<Text>()
  each_under(tree, resolve(tree, "/a"), found => paths.push(path_of(found.names)))
  expect paths == ["/a/b", "/a/b/page", "/a/dead", "/a/down", "/a/loop", "/a/up", "/a/whole"]
}
