// A volume's folders, files and symbolic links, and the edits that change them.
//
// Each is a node, and a folder gives names to nodes. A file with several names has hard links.

import ./space { Extent, FreeSpace }

pub type NodeId = Size

pub const root: NodeId = 0

// Holds the folders of unfinished moves. Nothing under `root` leads to it.
pub const hidden_root: NodeId = 1

// Where a file's bytes are. Only the last sector can be partly used.
pub data Contents { size: Size = 0, extents: List<Extent> = [] }

pub type Body = folder(Map<Text, NodeId>) | file(Contents) | symlink(Text)

// `links` counts the names that the node has.
pub data Node { body: Body, links: Size = 0 }

pub type Edit =
  | new_folder(NodeId)
  | new_file(NodeId)
  | new_symlink(NodeId, Text)
  | link(NodeId, Text, NodeId)  // The folder, the new name and the node that gets it.
  | unlink(NodeId, Text)  // A node that loses its last name is deleted, with all that it holds.
  | append(NodeId, Contents)
  | truncate(NodeId)
  | reserve_ids_below(NodeId)

// A weight is an upper bound on the bytes that something takes in a snapshot.
const node_weight = 64
const extent_weight = 20

pub fn name_weight(name: Str) -> Size { 20 + name.size }

pub data Tree { nodes: Map<NodeId, Node>, next_id: NodeId, weight: Size }

pub fn Tree.new() -> Tree {
  var tree = Tree { nodes: Map(), next_id: 0, weight: node_weight }
  tree.add(root, :folder(Map()))
  tree.add(hidden_root, :folder(Map()))
  tree
}

pub fn Tree.node(self, id: NodeId) -> edit Node {
  @nodes.get(id) else panic("an id comes from a folder of this tree")
}

// Returns none if there's no such name, or if the node isn't a folder.
pub fn Tree.child(self, folder: NodeId, name: Str) -> NodeId? {
  :folder(entries) = @node(folder).body else return none
  entries.get(name)
}

// Whether these nodes are out of a visible path's reach: `root` isn't one of them, and no other
// folder has a name for one. That's true of the hidden root with all that's only under it.
pub spec fn Tree.hides(self, hidden: Set<NodeId>) -> Bool {
  not hidden.has(root)
    and every id in hidden { id < @next_id }
    and every id, node in @nodes { hidden.has(id) or node.names_none_of(hidden) }
}

spec fn Node.names_none_of(self, hidden: Set<NodeId>) -> Bool {
  :folder(entries) = @body else return true
  every _, child in entries { not hidden.has(child) }
}

// Whether these nodes are still hidden, and each is just as it was.
pub spec fn Tree.has_kept(self, was: Tree, hidden: Set<NodeId>) -> Bool {
  @hides(hidden) and every id in hidden { identical(@nodes.get(id), was.nodes.get(id)) }
}

// Some names in the hidden root, and some nodes.
pub spec data Branches { names: Set<Text>, nodes: Set<NodeId> }

// Whether the branches' nodes include all that their names lead to, at any depth.
pub spec fn Tree.encloses(self, branches: Branches) -> Bool {
  not branches.nodes.has(hidden_root)
    and every name in branches.names {
      if @hidden_entry(name) is some(top) { branches.nodes.has(top) }
    }
    and every id, node in @nodes {
      not branches.nodes.has(id) or node.names_only(branches.nodes)
    }
}

spec fn Tree.hidden_entry(self, name: Text) -> NodeId? {
  :folder(entries) = (try @nodes.get(hidden_root)).body else return none
  entries.get(name)
}

spec fn Node.names_only(self, nodes: Set<NodeId>) -> Bool {
  :folder(entries) = @body else return true
  every _, child in entries { nodes.has(child) }
}

// Whether every node outside the branches is just as it was, and so is each other hidden name.
pub spec fn Tree.has_kept_all_but(self, was: Tree, branches: Branches) -> Bool {
  @encloses(branches)
    and every name: Text {
      branches.names.has(name) or @hidden_entry(name) == was.hidden_entry(name)
    }
    and every id: NodeId {
      id == hidden_root or branches.nodes.has(id) or identical(@nodes.get(id), was.nodes.get(id))
    }
}

pub spec fn Edit.cuts(self, branches: Branches) -> Bool {
  self is :unlink(folder, name) and folder == hidden_root and branches.names.has(name)
}

pub spec fn Edit.avoids(self, hidden: Set<NodeId>) -> Bool {
  match self {
    :new_folder(id) | :new_file(id) | :new_symlink(id, _) => not hidden.has(id)
    :unlink(id, _) | :append(id, _) | :truncate(id) => not hidden.has(id)
    :link(folder, _, id) => not hidden.has(folder) and not hidden.has(id)
    :reserve_ids_below(_) => true
  }
}

// Returns the most weight that this edit can add to any tree. What it frees depends on the tree.
pub fn Edit.weight_added(self) -> Size {
  match self {
    :new_folder(_) | :new_file(_) => node_weight
    :new_symlink(_, target) => node_weight + target.size
    :link(_, name, _) => name_weight(name)
    :append(_, more) => extent_weight * more.extents.size
    :unlink(_, _) | :truncate(_) | :reserve_ids_below(_) => 0
  }
}

// Returns the most that these edits can grow the tree's weight by, which may be less than zero.
pub fn Tree.growth(self, edits: [Edit]) -> Int {
  edits.sum(change => Int(change.weight_added())) - @weight_truncated(edits)
}

// Returns the weight of the contents that these edits truncate, in files that the tree has already.
// An unlink gets no such credit, since finding what it frees would mean walking a folder.
fn Tree.weight_truncated(self, edits: [Edit]) -> Int {
  var extents = 0
  for index, change in edits {
    if change is :truncate(file) and not edits[..index].has(change) {
      extents += @contents(file).extents.size
    }
  }

  extent_weight * extents
}

pub fn Tree.apply(edit self, change: Edit, edit space: FreeSpace) {
  claim every hidden: Set<NodeId> {
    if (old self).hides(hidden) and change.avoids(hidden) { @has_kept(old self, hidden) }
  }

  claim every branches: Branches {
    if (old self).encloses(branches) and change.cuts(branches) {
      @has_kept_all_but(old self, branches)
    }
  }

  match change {
    :new_folder(id) => @add(id, :folder(Map()))
    :new_file(id) => @add(id, :file(Contents {}))
    :new_symlink(id, target) => @add(id, :symlink(target))
    :link(folder, name, id) => @link(folder, name, id)
    :unlink(folder, name) => @unlink(folder, name, edit space)
    :append(id, more) => @append(id, more, edit space)
    :truncate(id) => @release(replace(edit @contents(id), Contents {}), edit space)
    :reserve_ids_below(id) => @next_id = max(@next_id, id)
  }
}

// Marks the sectors of every file as used.
pub fn Tree.occupy_all(self, edit space: FreeSpace) {
  for _, node in @nodes {
    :file(contents) = node.body else continue
    for extent in contents.extents { space.occupy(extent) }
  }
}

fn Tree.entries(self, id: NodeId) -> edit Map<Text, NodeId> {
  if edit @node(id).body is :folder(entries) { entries } else { panic("the node is a folder") }
}

fn Tree.contents(self, id: NodeId) -> edit Contents {
  if edit @node(id).body is :file(contents) { contents } else { panic("the node is a file") }
}

fn Tree.add(edit self, id: NodeId, take body: Body) {
  require not @nodes.has(id)

  @weight += node_weight
  if body is :symlink(target) { @weight += target.size }
  @nodes[id] = Node { body }
  @next_id = max(@next_id, id + 1)
}

fn Tree.link(edit self, folder: NodeId, name: Str, id: NodeId) {
  require @child(folder, name) is none

  @entries(folder)[name] = id
  @node(id).links += 1
  @weight += name_weight(name)
}

fn Tree.unlink(edit self, folder: NodeId, name: Str, edit space: FreeSpace) {
  claim every hidden: Set<NodeId> {
    if (old self).hides(hidden) and not hidden.has(folder) { @has_kept(old self, hidden) }
  }

  claim every branches: Branches {
    if (old self).encloses(branches) and folder == hidden_root and branches.names.has(name) {
      @has_kept_all_but(old self, branches)
    }
  }

  var unlinked: List<NodeId> = [@entries(folder).swap_remove(name) else panic("the name exists")]
  @weight -= name_weight(name)
  while unlinked.pop() is some(id) {
    invariant every hidden: Set<NodeId> {
      if (old self).hides(hidden) and not hidden.has(folder) {
        @has_kept(old self, hidden) and every next in unlinked { not hidden.has(next) }
      }
    }

    invariant every branches: Branches {
      if (old self).encloses(branches) and folder == hidden_root and branches.names.has(name) {
        @has_kept_all_but(old self, branches)
          and every next in unlinked { branches.nodes.has(next) }
      }
    }

    @node(id).links -= 1
    if @node(id).links > 0 { continue }

    node = @nodes.swap_remove(id) else panic("the node was just read")
    @weight -= node_weight
    match node.body {
      :folder(entries) => for inner_name, inner in entries {
        invariant every hidden: Set<NodeId> {
          if (old self).hides(hidden) and not hidden.has(folder) {
            every next in unlinked { not hidden.has(next) }
          }
        }

        invariant every branches: Branches {
          if (old self).encloses(branches) and folder == hidden_root and branches.names.has(name) {
            every next in unlinked { branches.nodes.has(next) }
          }
        }

        @weight -= name_weight(inner_name)
        unlinked.push(inner)
      }
      :file(contents) => @release(contents, edit space)
      :symlink(target) => @weight -= target.size
    }
  }
}

fn Tree.append(edit self, id: NodeId, more: Contents, edit space: FreeSpace) {
  claim every hidden: Set<NodeId> {
    if (old self).hides(hidden) and not hidden.has(id) { @has_kept(old self, hidden) }
  }

  edit contents = @contents(id)
  extents_before = contents.extents.size
  contents.size += more.size
  for extent in more.extents {
    space.occupy(extent)
    if edit contents.extents.last() is some(last) and last.end == extent.start {
      last.end = extent.end
    } else {
      contents.extents.push(extent)
    }
  }

  extents_added = contents.extents.size - extents_before
  @weight += extent_weight * extents_added
}

fn Tree.release(edit self, contents: Contents, edit space: FreeSpace) {
  for extent in contents.extents { space.release(extent) }
  @weight -= extent_weight * contents.extents.size
}
