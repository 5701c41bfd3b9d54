// What a move has to do about links that depend on where its folders are. The folders count as one,
// so "outside" means outside all of them.

import ../storage/intent { InwardLinks, Way }
import ../storage/route { Route, each_under, path_of }
import ../storage/tree { NodeId, Tree, root }

type Sighting { first_path: Text, count: Size }

// Returns the files under the folders that also have a hard link outside, each with a path inside.
pub fn linked_outside(tree: Tree, folders: [Route]) -> List<(NodeId, Text)> {
  var seen = Map<NodeId, Sighting>()
  for folder in folders {
    each_under(tree, folder, found => {
      if tree.node(found.node()).links == 1 { return }
      seen.get_or_insert(found.node(), Sighting {
        first_path: path_of(found.names),
        count: 0,
      }).count += 1
    })
  }

  seen.filter_map((file, sighting) => {
    if sighting.count < tree.node(file).links { (file, sighting.first_path) } else { none }
  })
}

// Returns the symbolic links under the folders that rely on their places. The answer depends on
// what's outside, which a move doesn't hold, so ask once and save it.
pub fn coming_in(tree: Tree, folders: [Route]) -> InwardLinks {
  tops = Tops.of(folders)
  var links = InwardLinks { listing: :listed }
  for folder in folders {
    each_under(tree, folder, found => {
      :symlink(target) = tree.node(found.node()).body else return
      if way_from_top(tree, found, target, tops) is some(way) { links.add(found.node(), way) }
    })
  }

  links
}

// Finds which folder a route is in, without trying each.
type Tops { positions: Map<NodeId, Size>, depths: List<Int> }

fn Tops.of(folders: [Route]) -> Tops {
  var positions = Map<NodeId, Size>()
  for index, folder in folders { positions[folder.node()] = index }
  Tops { positions, depths: Set.of(folders.map(folder => folder.names.size)).keys() }
}

// Returns the position and the depth of the folder that a route ends at, or anywhere under.
fn Tops.around(self, route: Route) -> (Size, Int)? {
  for depth in @depths {
    node = route.nodes.get(depth) else continue
    if @positions.get(node) is some(index) { return (index, depth) }
  }

  none
}

// Returns the way from a folder's top to where a symbolic link leads, if the link comes in from
// outside, as an absolute path does. It replaces all of the target up to where it last comes in.
//
// A target that stays inside is still right after a move, and one that leads out can't be kept
// right. It can only go straight from one folder to another through a link that's rewritten itself.
fn way_from_top(tree: Tree, link: Route, target: Str, tops: Tops) -> Way? {
  var position = if target.starts_with("/") { Route.at(root) } else { copy link }
  position.leave()

  var way: Way? = none
  names = target.split('/').map(name => "{name}")
  for index, name in names {
    was_inside = tops.around(position) is not none
    position.follow(tree, name) catch _ { break }  // The rest of a broken link is kept as it is.
    if tops.around(position) is some((folder, depth)) {
      if was_inside { continue }
      steps = position.names[depth..] + names[index + 1..]
      way = Way { folder, rest: if steps.is_empty() { "" } else { path_of(steps) } }
    } else if name == ".." and was_inside {
      way = none
    }
  }

  way
}
