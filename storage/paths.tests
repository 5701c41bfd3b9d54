// As text, "/a b" would sort between "/a" and "/a/b".
fn short_paths() -> List<FolderPath> {
  words: List<Text> = ["a", "a b", "b"]
  var paths = List<FolderPath>()
  for first in words {
    paths.push([first])
    for second in words { paths.extend([[first, second], [first, second, "a"]]) }
  }

  paths
}

fn is_within(inner: FolderPath, outer: FolderPath) -> Bool {
  "{path_of(inner)}/".starts_with("{path_of(outer)}/")
}

fn clash(one: FolderPath, other: FolderPath) -> Bool {
  is_within(one, other) or is_within(other, one)
}

test "overlaps are found exactly as by comparing every pair" {
  all = short_paths()
  for a in all {
    for b in all {
      for c in all {
        paths: List<FolderPath> = [a, b, c]
        if clash(a, b) or clash(a, c) or clash(b, c) {
          inner = paths.filter(path => paths.count(outer => is_within(path, outer)) > 1)
          expect check_separate(paths) fails :overlap(named) and named == path_of(try inner.min())
          continue
        }

        expect check_separate(paths) succeeds
        separate = PathSet.of(paths)
        for other in all {
          expect separate.overlaps(other) == paths.any(path => clash(path, other))
        }
      }
    }
  }
}

test "two paths overlap exactly if one is within the other" {
  for a in short_paths() {
    for b in short_paths() { expect overlap(a, b) == clash(a, b) }
  }
}

type Pick = Int where 0 <= it < 21

test "held paths agree with a plain list, as they come and go" (calls: List<(Bool, Pick)>) {
  all = short_paths()
  var held = PathSet.new(), model = List<FolderPath>()
  for (is_new, pick) in calls {
    if is_new or model.is_empty() {
      held.add(all[pick])
      model.push(all[pick])
    } else {
      held.remove(model.remove(pick % model.size))
    }

    for other in all {
      expect held.overlaps(other) == model.any(path => clash(path, other))
    }
  }

  for path in model { held.remove(path) }
  expect held.steps.is_empty()
}
