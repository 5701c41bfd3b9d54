// What a move has to do about links that depend on where their folder is.

import ../storage/route { Route, each_under, path_of }
import ../storage/tree { NodeId, Tree, root }

type Sighting { first_path: Text, count: Size }

// Returns the files under a folder that also have a hard link outside it, each with a path inside.
pub fn linked_outside(tree: Tree, folder: Route) -> List<(NodeId, Text)> {
  var seen = Map<NodeId, Sighting>()
  each_under(tree, folder, found => {
    if tree.node(found.node()).links == 1 { return }
    seen.get_or_insert(found.node(), Sighting {
      first_path: path_of(found.names),
      count: 0,
    }).count += 1
  })

  seen.filter_map((file, sighting) => {
    if sighting.count < tree.node(file).links { (file, sighting.first_path) } else { none }
  })
}

// Returns what a symbolic link has to say once the folder that holds it has moved to `to`.
//
// A target that stays inside the folder is still right, and one that leads out of it can't be kept
// right. But one that comes in from outside, as an absolute path does, relies on the folder's old
// place. All of that target up to where it last comes in is replaced by the new place.
pub fn retarget(tree: Tree, link: Route, target: Str, folder: Route, to: [Text]) -> Text {
  var position = if target.starts_with("/") { Route.at(root) } else { copy link }
  position.leave()

  var moved: Text = target
  names = target.split('/').map(name => "{name}")
  for index, name in names {
    was_inside = position.passes(folder)
    position.follow(tree, name) catch _ { break }  // The rest of a broken link is kept as it is.
    if position.passes(folder) and not was_inside {
      moved = path_of(to + position.names[folder.names.size..] + names[index + 1..])
    } else if name == ".." and was_inside and not position.passes(folder) {
      moved = target
    }
  }

  moved
}
