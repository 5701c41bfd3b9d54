// Works out where a path leads, following "..", "." and symbolic links as Unix does.

import ./refusal { Refusal }
import ./tree { Edit, NodeId, Tree, hidden_root, root }

// As on Linux, a path that follows more symbolic links than this is taken to be a loop.
const max_links_followed = 40

// A path that starts with this, and not with a slash, is under the hidden root.
pub const hidden_prefix = "hidden:"

// The direct way to a node. `nodes` has the root, and then the node that each name leads to.
pub data Route { names: List<Text>, nodes: List<NodeId> } where nodes.size == names.size + 1

// A name in a folder, with the node that has it, if any does.
pub data Slot { folder: Route, name: Text, node: NodeId? }

pub fn Route.at(start: NodeId) -> Route { Route { names: [], nodes: [start] } }

pub fn Route.node(self) -> NodeId { @nodes[@names.size] }

pub spec fn Route.avoids(self, hidden: Set<NodeId>) -> Bool {
  every node in @nodes { not hidden.has(node) }
}

pub fn Slot.names(self) -> List<Text> { @folder.names + [@name] }

// Returns the route to the node that's in the slot.
pub fn Slot.route(self) -> Route? {
  Route { names: @names(), nodes: @folder.nodes + [try @node] }
}

pub fn Slot.link_to(self, node: NodeId) -> Edit { :link(@folder.node(), @name, node) }

pub fn Slot.unlink(self) -> Edit { :unlink(@folder.node(), @name) }

pub fn path_of(names: [Text]) -> Text { "/{names.join("/")}" }

// Follows a path to its end, including a symbolic link there.
pub fn resolve(tree: Tree, path: Str) -> Route {
  claim every hidden: Set<NodeId> {
    if succeeds and tree.hides(hidden) { result.avoids(hidden) }
  }

  if not path.starts_with("/") { fail Refusal.bad_path(path) }
  var route = Route.at(root)
  route.follow(tree, path)
  route
}

// Like `resolve`, but the path may also lead into a hidden folder.
pub fn resolve_to_read(tree: Tree, path: Str) -> Route {
  hidden_path = path.strip_prefix(hidden_prefix) else return resolve(tree, path)
  var route = Route.at(hidden_root)
  route.follow(tree, "./{hidden_path}")  // A slash at the start would lead to the visible root.
  route
}

// Follows a path up to its last name, which needn't exist.
pub fn locate(tree: Tree, path: Str) -> Slot {
  claim every hidden: Set<NodeId> {
    if succeeds and tree.hides(hidden) { result.folder.avoids(hidden) }
  }

  var trimmed: Str = path
  while trimmed.strip_suffix("/") is some(shorter) { trimmed = shorter }
  (folder_path, last) = trimmed.cut_last('/')
  name = last else fail Refusal.bad_path(path)
  if name is "." | ".." { fail Refusal.bad_path(path) }

  folder = resolve(tree, "{folder_path}/") catch :bad_path(_) { fail Refusal.bad_path(path) }
  Slot { folder, name, node: tree.child(folder.node(), name) }
}

// Returns the slot with exactly these names, and follows no symbolic link on the way.
pub fn slot_at(tree: Tree, names: [Text]) -> Slot {
  require names.size > 0

  var folder = Route.at(root)
  for depth, name in names[..names.size - 1] {
    child = tree.child(folder.node(), name) else fail Refusal.missing(path_of(names[..depth + 1]))
    folder.enter(name, child)
    if tree.node(child).body is not :folder(_) { fail Refusal.not_a_folder(path_of(folder.names)) }
  }

  name = names[names.size - 1]
  Slot { folder, name, node: tree.child(folder.node(), name) }
}

// Visits all that's under a folder, at any depth. A folder comes before what it holds, and the
// order depends on nothing but the names.
pub fn each_under(tree: Tree, folder: Route, visit: fn(Route)) {
  var route = copy folder, pending = List<(Size, Str, NodeId)>()
  loop {
    if tree.node(route.node()).body is :folder(entries) {
      first = pending.size
      for name, node in entries { pending.push((route.names.size, name, node)) }
      pending[first..].sort_by(entry => entry.1)
      pending[first..].reverse()
    }

    (depth, name, node) = pending.pop() else return
    while route.names.size > depth { route.leave() }
    route.enter(name, node)
    visit(route)
  }
}

// Moves along a path, which starts from here unless it begins with a slash.
pub fn Route.follow(edit self, tree: Tree, path: Str) {
  claim every hidden: Set<NodeId> {
    if tree.hides(hidden) and (old self).avoids(hidden) { @avoids(hidden) }
  }

  var pending = List<Str>(), links_followed = 0, next_path: Str? = path
  loop {
    if next_path.take() is some(more) {
      if more.starts_with("/") { self = Route.at(root) }
      pending.extend(more.split('/').list().reversed())
    }

    name = pending.pop() else return
    if tree.node(@node()).body is not :folder(_) { fail Refusal.not_a_folder(path_of(@names)) }
    if name is "" | "." { continue }
    if name == ".." {
      @leave()
      continue
    }

    child = tree.child(@node(), name) else fail Refusal.missing(path_of(@names + [name]))
    if tree.node(child).body is :symlink(target) {
      links_followed += 1
      if links_followed > max_links_followed { fail Refusal.link_loop(path) }
      next_path = target
    } else {
      @enter(name, child)
    }
  }
}

pub fn Route.enter(edit self, name: Str, node: NodeId) {
  @names.push(name)
  @nodes.push(node)
}

// Goes up one folder. A root is its own parent.
pub fn Route.leave(edit self) {
  if @names.pop() is not none { _ = @nodes.pop() }
}
