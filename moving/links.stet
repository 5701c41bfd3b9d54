// What a move has to do about links that depend on where their folder is.

import ../storage/intent { InwardLinks }
import ../storage/route { Route, each_under, path_of }
import ../storage/tree { NodeId, Tree, root }

type Sighting { first_path: Text, count: Size }

// Returns the files under a folder that also have a hard link outside it, each with a path inside.
pub fn linked_outside(tree: Tree, folder: Route) -> List<(NodeId, Text)> {
  var seen = Map<NodeId, Sighting>()
  each_under(tree, folder, found => {
    if tree.node(found.node()).links == 1 { return }
    seen.get_or_insert(found.node(), Sighting {
      first_path: path_of(found.names),
      count: 0,
    }).count += 1
  })

  seen.filter_map((file, sighting) => {
    if sighting.count < tree.node(file).links { (file, sighting.first_path) } else { none }
  })
}

// Returns the symbolic links under a folder that rely on its place. The answer depends on what's
// outside the folder, which a move doesn't hold, so ask once and save it.
pub fn coming_in(tree: Tree, folder: Route) -> InwardLinks {
  var links = InwardLinks {}
  each_under(tree, folder, found => {
    :symlink(target) = tree.node(found.node()).body else return
    if way_from_top(tree, found, target, folder) is some(way) { links.add(found.node(), way) }
  })

  links
}

// Returns the way from the folder's top to where a symbolic link leads, if the link comes in from
// outside, as an absolute path does. It replaces all of the target up to where it last comes in.
//
// A target that stays inside the folder is still right after a move, and one that leads out of it
// can't be kept right.
fn way_from_top(tree: Tree, link: Route, target: Str, folder: Route) -> Text? {
  var position = if target.starts_with("/") { Route.at(root) } else { copy link }
  position.leave()

  var way: Text? = none
  names = target.split('/').map(name => "{name}")
  for index, name in names {
    was_inside = position.passes(folder)
    position.follow(tree, name) catch _ { break }  // The rest of a broken link is kept as it is.
    if position.passes(folder) and not was_inside {
      steps = position.names[folder.names.size..] + names[index + 1..]
      way = if steps.is_empty() { "" } else { path_of(steps) }
    } else if name == ".." and was_inside and not position.passes(folder) {
      way = none
    }
  }

  way
}
