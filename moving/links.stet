// What a move has to do about links that depend on where their folder is.

import ../storage/route { Route, each_under, path_of }
import ../storage/tree { NodeId, Tree }

type Sighting { first_path: Text, count: Size }

// Returns the files under a folder that also have a hard link outside it, each with a path inside.
pub fn linked_outside(tree: Tree, folder: Route) -> List<(NodeId, Text)> {
  var seen = Map<NodeId, Sighting>()
  each_under(tree, folder, found => {
    if tree.node(found.node()).links == 1 { return }
    seen.get_or_insert(found.node(), Sighting {
      first_path: path_of(found.names),
      count: 0,
    }).count += 1
  })

  seen.filter_map((file, sighting) => {
    if sighting.count < tree.node(file).links { (file, sighting.first_path) } else { none }
  })
}
