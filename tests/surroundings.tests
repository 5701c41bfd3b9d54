// What arrives is the folder as it was when its move began, whatever happens around it afterwards.

import random { Rng }
import safemove { Refusal, Unplugged, Volume, move_folder, recover }
import ../storage/store { OldOffer }
import ./helpers { run }
import ./office { Office, Seen, look_at }

// /box is the folder that moves.
const inside: List<Text> = ["/box", "/box/sub"]
const outside_paths: List<Text> = ["/near", "/way", "/near/way", "/near/page"]
const starts: List<Text> = ["", "..", "../..", "/box", "/box/sub", "/near/..", "/way", "/near/way"]
const words: List<Text> = [".", "..", "box", "sub", "way", "0", "page"]

fn any_target(edit rng: Rng) -> Text {
  var target = copy starts[rng.below(starts.size)]
  for _ in 0..1 + rng.below(2) { target.add("/{words[rng.below(words.size)]}") }
  target
}

// Makes or removes something that the folder's links may pass through, or that shares its contents.
fn change_outside(edit desk: Volume, edit rng: Rng) {
  path = outside_paths[rng.below(outside_paths.size)]
  match rng.below(7) {
    0 | 1 => desk.remove_all(path)
    2 => desk.make_folder(path)
    3 => desk.symlink(any_target(edit rng), path)
    4 => desk.symlink(inside[rng.below(inside.size)], path)
    5 => desk.hard_link("/box/shared", path)
    else => desk.write_file(path, "outside")
  }
}

fn rearrange(edit desk: Volume, edit rng: Rng) {
  for _ in 0..8 {
    change_outside(edit desk, edit rng) catch Refusal(_) {}
  }
}

// Returns the paths of the folder's links, from its top.
fn fill(edit desk: Volume, edit rng: Rng, links_each: Size = 10) -> List<Text> {
  var links = List<Text>()
  for folder in inside {
    desk.make_folder(folder)
    desk.write_file("{folder}/page", "the page in {folder}")
    for index in 0..links_each {
      desk.symlink(any_target(edit rng), "{folder}/{index}")
      links.push("{folder}/{index}".trim_prefix("/box"))
    }
  }

  desk.write_file("/box/shared", "may be split")
  links
}

fn move_box(edit office: Office) {
  move_folder(edit office.desk, "/box", edit office.usb, "/shelf/crate", 3, :split)
}

test "nothing that's done around an interrupted move changes what arrives" (seed: Int) {
  set_time_limit(120s)

  var rng = random.new(seed)
  var office = Office { desk: Volume.format(4096, 6000), usb: Volume.format(4096, 6000) }
  office.usb.make_folder("/shelf")
  links = fill(edit office.desk, edit rng)
  rearrange(edit office.desk, edit rng)
  var start = copy office.desk, undisturbed = copy office
  move_box(edit undisturbed)

  var is_cut_short = office.interrupt(:usb, rng.below(12), seed, move_box)
  while is_cut_short {
    rearrange(edit office.desk, edit rng)
    is_cut_short = office.interrupt(:usb, rng.below(12), seed, (edit both) => {
      _ = recover(edit both.desk, edit both.usb, 3)
    })
  }

  expect look_at(edit office.usb, "/shelf/crate") == look_at(edit undisturbed.usb, "/shelf/crate")

  // The two moves could be wrong in the same way, so this also asks where the links led at first.
  for link in links {
    for path in [link, "{link}/page"] {
      contents = start.read_file("/box{path}") catch Refusal(_) { continue }
      if contents.starts_with("the page in /box") {
        expect office.usb.read_file("/shelf/crate{path}") == contents
      }
    }
  }
}

// Returns what would arrive if the unfinished move were called off, and begun again now.
fn arrival_if_begun_now(take office: Office) -> Map<Text, Seen>? {
  office.desk.cancel_move(office.desk.pending_moves()[0].id)
  _ = office.recover()
  move_box(edit office)
  look_at(edit office.usb, "/shelf/crate")
}

test "an old move's links go by where they led if that's saved, and else by where they lead" (
  seed: Int,
) {
  set_time_limit(120s)

  var rng = random.new(seed)
  for offer in OldOffer.all {
    var office = Office { desk: Volume.format(4096, 6000), usb: Volume.format(4096, 6000) }
    office.usb.make_folder("/shelf")

    // With so few, the list is often empty, and a link often comes to lead in only later.
    _ = fill(edit office.desk, edit rng, 1 + rng.below(2))
    office.desk.symlink("/way/page", "/box/by the way")
    if offer == :with_list_lost {
      direct = ["/box", "../box/page", "/./box//sub/0", "../../../box/sub"][rng.below(4)]
      office.desk.symlink(direct, "/box/direct")
    }

    rearrange(edit office.desk, edit rng)
    expect office.interrupt(:usb, rng.below(4), seed, move_box)
    as_begun = arrival_if_begun_now(office)
    safemove.save_offer_as(edit office.desk, offer)

    // This is enough changes for a snapshot, so that this release saves the offer again.
    for _ in 0..rng.below(10) { rearrange(edit office.desk, edit rng) }
    office.desk.mount()
    expected = if offer == :with_list { as_begun } else { arrival_if_begun_now(office) }
    expect office.recover() == [:moved] and look_at(edit office.usb, "/shelf/crate") == expected
  }
}

fn move_both(edit office: Office) {
  _ = run(edit office, [("/bin", "/bin"), ("/box", "/shelf/crate")], :split)
}

test "links between a job's folders survive whatever is done around it" (seed: Int) {
  set_time_limit(120s)

  var rng = random.new(seed)
  var office = Office { desk: Volume.format(4096, 9000), usb: Volume.format(4096, 9000) }
  office.usb.make_folder("/shelf")
  var links = fill(edit office.desk, edit rng).map(link => ("/box{link}", "/shelf/crate{link}"))
  office.desk.make_folder("/bin")
  office.desk.write_file("/bin/page", "the page in /bin")
  office.desk.symlink("../bin", "/box/way")
  for index in 0..20 {
    office.desk.symlink(any_target(edit rng), "/bin/{index}")
    links.push(("/bin/{index}", "/bin/{index}"))
  }

  rearrange(edit office.desk, edit rng)
  var start = copy office.desk
  expect office.interrupt(:usb, rng.below(6), seed, move_both)
  rearrange(edit office.desk, edit rng)
  expect office.recover() == [:moved, :moved]

  for (from, to) in links {
    for rest in ["", "/page"] {
      contents = start.read_file("{from}{rest}") catch Refusal(_) { continue }
      if contents.starts_with("the page in") {
        expect office.usb.read_file("{to}{rest}") == contents
      }
    }
  }
}
