import safemove { Unplugged, Volume }

fn desk() -> Volume {
  var volume = Volume.format(8192, 4096)
  volume.make_folder("/scans")
  volume.write_file("/scans/page", "signed")
  volume
}

test "an unplugged volume answers nothing, and has its files when it's mounted again" {
  var volume = desk()
  volume.unplug()
  expect volume.list("/") fails Unplugged {}
  expect volume.read_file("/scans/page") fails Unplugged {}
  expect volume.make_folder("/scans") fails Unplugged {}
  expect volume.free_bytes() fails Unplugged {}

  volume.mount()
  expect volume.read_file("/scans/page") == "signed".bytes
}

test "hard links and symbolic links lead to the same contents" {
  var volume = desk()
  volume.hard_link("/scans/page", "/hard")
  volume.symlink("scans/page", "/soft")
  volume.write_file("/soft", "stamped")
  volume.remove_all("/scans")

  expect volume.read_file("/hard") == "stamped".bytes
  expect volume.read_file("/soft") fails :missing("/scans")
  expect volume.list("/").map(entry => entry.name) == ["hard", "soft"]
  expect volume.list("/")[1].kind == :symlink("scans/page")
}

test "a path follows 40 symbolic links, and no more" {
  var volume = Volume.format(512)
  volume.write_file("/0", "signed")
  for index in 0..41 { volume.symlink("{index}", "/{index + 1}") }
  expect volume.read_file("/40") == "signed".bytes
  expect volume.read_file("/41") fails :link_loop("/41")
}

test "a call that's refused changes nothing" {
  var volume = desk()
  expect volume.make_folder("/scans") fails :exists("/scans")
  expect volume.make_folder("/a/b") fails :missing("/a")
  expect volume.write_file("/scans", "") fails :not_a_file("/scans")
  expect volume.write_file("/scans/page", List.filled(8000, u8(1))) fails :disk_full
  expect volume.read_file("/scans") fails :not_a_file("/scans")
  expect volume.list("/scans/page") fails :not_a_folder("/scans/page")
  expect volume.hard_link("/scans", "/again") fails :not_a_file("/scans")
  expect volume.symlink("", "/nowhere") fails :bad_path("")
  expect volume.symlink("x".repeat(5000), "/long") fails :catalog_full
  expect volume.remove_all("/") fails :bad_path("/")
  expect volume.remove_all("/other") fails :missing("/other")

  volume.mount()
  expect volume.list("/") == desk().list("/") and volume.free_bytes() == 8192 - 512
  expect volume.read_file("/scans/page") == "signed".bytes
}

type Name = a | b | c
type FileSize = Int where 0 <= it <= 1600
type Call = write(Name, FileSize, u8) | link(Name, Name) | remove(Name)
type Operations = Int where 0 <= it <= 12

// The names that share some contents.
data Shared { names: List<Name>, contents: List<u8> }

fn model_after(model: [Shared], call: Call) -> List<Shared> {
  var files = copy model
  match call {
    :write(name, size, first) => {
      if not files.any(file => file.names.has(name)) {
        files.push(Shared { names: [name], contents: [] })
      }

      for edit file in files {
        if file.names.has(name) { file.contents = counting(size, first) }
      }
    }
    :link(existing, name) => if not files.any(file => file.names.has(name)) {
      for edit file in files {
        if file.names.has(existing) { file.names.push(name) }
      }
    }
    :remove(name) => for edit file in files { file.names.retain(other => other != name) }
  }

  files.filter(file => not file.names.is_empty())
}

fn counting(size: Size, first: u8) -> List<u8> { List.filled_by(size, i => u8((first + i) % 251)) }

fn make_call(edit volume: Volume, call: Call) {
  match call {
    :write(name, size, first) => volume.write_file("/{name.name}", counting(size, first))
    :link(existing, name) => volume.hard_link("/{existing.name}", "/{name.name}")
    :remove(name) => volume.remove_all("/{name.name}")
  }
}

fn agrees(edit volume: Volume, model: [Shared]) -> Bool {
  for file in model {
    for name in file.names {
      contents = volume.read_file("/{name.name}") catch :missing(_) { return false }
      if contents != file.contents { return false }
    }
  }

  volume.list("/").size == model.sum(file => file.names.size)
    and volume.free_bytes() == 8192 - model.sum(file => file.contents.size.round_up(512))
}

test "an interrupted call takes effect whole or not at all" (calls: List<(Call, Operations, Int)>) {
  var volume = Volume.format(8192, 1024), model = List<Shared>()
  for (call, operations, seed) in calls {
    volume.unplug_after(operations, seed)
    var is_interrupted = false
    make_call(edit volume, call) catch failure { is_interrupted = failure is Unplugged(_) }

    volume.mount()
    if is_interrupted and agrees(edit volume, model) { continue }
    model = model_after(model, call)
    expect agrees(edit volume, model)
  }
}
