// What README.md warns of. Each of these is meant to stay as it is.

import safemove { Unplugged, Volume, move_folder }
import ./helpers { Job, run }
import ./office { Office, capacity, look_at }

test "recovering with an out-of-date source reports moved, and leaves the real one mismatched" {
  start = Office.new()
  var office = start.last_stop_at(:handed_over, :published)
  var mixed = Office { desk: start.desk, usb: office.usb }
  expect mixed.recover() == [:moved] and look_at(edit mixed.desk, "/scans/jan") is not none

  office.usb = mixed.usb
  expect office.recover() == [:mismatched]
}

test "a job can be refused where one folder that holds its folders fits" {
  var office = Office { desk: Volume.format(0), usb: Volume.format(0, 4000) }
  job: Job = List.filled_by(35, index => ("/all/{index}", "/all/{index}"))
  office.desk.make_folder("/all")
  for (from, _) in job { office.desk.make_folder(from) }

  var as_one = copy office
  move_folder(edit as_one.desk, "/all", edit as_one.usb, "/all")
  office.usb.make_folder("/all")
  expect run(edit office, job) fails :catalog_full
}

test "a hidden original counts as a hard link outside a folder" {
  var start = Office.new(), third = Volume.format(capacity)
  start.desk.make_folder("/b")
  start.desk.hard_link("/scans/jan/blank", "/b/blank")
  var office = start.first_stop_at(:handed_over, :complete, (edit both) => {
    move_folder(edit both.desk, "/scans/jan", edit both.usb, "/jan", outside_links: :split)
  })

  expect move_folder(edit office.desk, "/b", edit third, "/b") fails :linked_outside("/b/blank")
  _ = office.recover()
  move_folder(edit office.desk, "/b", edit third, "/b")
}

test "mounting calls off a later unplugging only if the volume was mounted" {
  var volume = Volume.format(capacity)
  volume.unplug_after(2)
  volume.mount()
  volume.write_file("/page", "signed")

  volume.unplug()
  volume.unplug_after(2)
  expect volume.mount() fails Unplugged {}
}
