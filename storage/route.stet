// Works out where a path leads, following "..", "." and symbolic links as Unix does.

import ./refusal { Refusal }
import ./tree { Edit, NodeId, Tree, root }

// As on Linux, a path that follows more symbolic links than this is taken to be a loop.
const max_links_followed = 40

// The direct way to a node. `nodes` has the root, and then the node that each name leads to.
pub data Route { names: List<Text>, nodes: List<NodeId> } where nodes.size == names.size + 1

// A name in a folder, with the node that has it, if any does.
pub data Slot { folder: Route, name: Text, node: NodeId? }

pub fn Route.at(start: NodeId) -> Route { Route { names: [], nodes: [start] } }

pub fn Route.node(self) -> NodeId { @nodes[@names.size] }

pub fn Slot.names(self) -> List<Text> { @folder.names + [@name] }

pub fn Slot.link_to(self, node: NodeId) -> Edit { :link(@folder.node(), @name, node) }

pub fn Slot.unlink(self) -> Edit { :unlink(@folder.node(), @name) }

pub fn path_of(names: [Text]) -> Text { "/{names.join("/")}" }

// Follows a path to its end, including a symbolic link there.
pub fn resolve(tree: Tree, path: Str) -> Route {
  if not path.starts_with("/") { fail Refusal.bad_path(path) }
  var route = Route.at(root)
  route.follow(tree, path)
  route
}

// Follows a path up to its last name, which needn't exist.
pub fn locate(tree: Tree, path: Str) -> Slot {
  var trimmed: Str = path
  while trimmed.strip_suffix("/") is some(shorter) { trimmed = shorter }
  (folder_path, last) = trimmed.cut_last('/')
  name = last else fail Refusal.bad_path(path)
  if name is "." | ".." { fail Refusal.bad_path(path) }

  folder = resolve(tree, "{folder_path}/") catch :bad_path(_) { fail Refusal.bad_path(path) }
  Slot { folder, name, node: tree.child(folder.node(), name) }
}

// Moves along a path, which starts from here unless it begins with a slash.
pub fn Route.follow(edit self, tree: Tree, path: Str) {
  var pending = List<Str>(), links_followed = 0, next_path: Str? = path
  loop {
    if next_path.take() is some(more) {
      if more.starts_with("/") { self = Route.at(root) }
      pending.extend(more.split('/').list().reversed())
    }

    name = pending.pop() else return
    if tree.node(@node()).body is not :folder(_) { fail Refusal.not_a_folder(path_of(@names)) }
    if name is "" | "." { continue }
    if name == ".." {
      @leave()
      continue
    }

    child = tree.child(@node(), name) else fail Refusal.missing(path_of(@names + [name]))
    if tree.node(child).body is :symlink(target) {
      links_followed += 1
      if links_followed > max_links_followed { fail Refusal.link_loop(path) }
      next_path = target
    } else {
      @enter(name, child)
    }
  }
}

pub fn Route.enter(edit self, name: Str, node: NodeId) {
  @names.push(name)
  @nodes.push(node)
}

// Goes up one folder. A root is its own parent.
pub fn Route.leave(edit self) {
  if @names.pop() is not none { _ = @nodes.pop() }
}
