import ./disk { Unplugged }

const test_limit = 4000

fn formatted_disk() -> Disk {
  var disk = Disk.new(sectors_needed(test_limit))
  format(edit disk, test_limit, "first")
  disk
}

fn payloads(opened: Opened) -> List<List<u8>> { [opened.snapshot].list() + opened.records }

test "records read back in order, until a snapshot replaces them" {
  var disk = formatted_disk()
  var journal = open(edit disk).journal
  journal.append(edit disk, "a")
  journal.append(edit disk, "")
  expect payloads(open(edit disk)).map(payload => payload.utf8_lossy()) == ["first", "a", ""]

  // The second snapshot goes in front of the old records, which mustn't come back.
  journal.restart(edit disk, "second")
  journal.restart(edit disk, "first")
  expect payloads(open(edit disk)).map(payload => payload.utf8_lossy()) == ["first"]
}

test "a snapshot can fill its area" {
  var disk = formatted_disk()
  var journal = open(edit disk).journal
  snapshot = List.filled(journal.snapshot_limit(), u8(9))
  journal.restart(edit disk, snapshot)
  expect snapshot.size >= test_limit and not journal.has_room_for("")
  expect open(edit disk).snapshot == snapshot
}

test "an interrupted record isn't completed by the next attempt" {
  for seed in 0..300 {
    var disk = formatted_disk()
    for attempt, start in ["a", "b"] {
      record = concat([start, List.filled(700, u8(1))])
      var journal = open(edit disk).journal
      disk.unplug_after(seed % 4, 2 * seed + attempt)
      expect journal.append(edit disk, record) fails Unplugged {}

      disk.plug_in()
      records = open(edit disk).records
      if records == [record] { break }
      expect records.is_empty()
    }
  }
}

type PayloadSize = Int where 0 <= it <= 2000
type Operations = Int where 0 <= it <= 5
data Attempt { size: PayloadSize, byte: u8, unplug_after: Operations, seed: Int }

test "each frame is saved whole or not at all" (attempts: List<Attempt>) {
  var disk = formatted_disk()
  for attempt in attempts {
    opened = open(edit disk)
    var journal = copy opened.journal
    payload = List.filled(attempt.size, attempt.byte)
    fits = journal.has_room_for(payload)

    disk.unplug_after(attempt.unplug_after, attempt.seed)
    is_saved = {
      if fits { journal.append(edit disk, payload) } else { journal.restart(edit disk, payload) }
      true
    } catch _ {
      false
    }

    disk.unplug(attempt.seed)
    disk.plug_in()
    found = payloads(open(edit disk))
    wanted: List<List<u8>> = if fits { payloads(opened) + [payload] } else { [payload] }
    expect found == wanted or (not is_saved and found == payloads(opened))
  }
}
