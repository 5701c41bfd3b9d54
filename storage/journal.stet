// Keeps a snapshot and the records that follow it on a disk, so that each is saved whole or not at
// all.
//
//     sector 0   two areas of the same size                           the rest
//     | label |  | snapshot, record, record… | snapshot, record… |    | not the journal's |
//
// One area is in use. When it's full, a new snapshot starts the other.
//
// The label, a snapshot and a record are each a frame, which starts on a sector of its own:
//
//     | checksum: 8 bytes | sequence number: 8 | payload's size: 8 | payload |
//
// A record's checksum is seeded with that of the frame before it, so what's left in an area from
// earlier can't pass for the next record.

import xxh
import ./disk { Disk, sector_size, sectors_for }

const header_size = 24

pub type Journal {
  area_sectors: Size,
  area_start: Size,
  next_sector: Size,
  last_sequence: u64,
  last_checksum: u64,
}

// What `open` found on a disk.
pub data Opened { journal: Journal, snapshot: List<u8>, records: List<List<u8>> }

type Frame { sequence: u64, checksum: u64, payload: List<u8> }

// Returns how many sectors a journal takes, if it has to hold snapshots of this size.
pub fn sectors_needed(snapshot_limit: Size) -> Size { 1 + 2 * frame_sectors(snapshot_limit) }

// Starts a journal on a blank disk.
pub fn format(edit disk: Disk, snapshot_limit: Size, snapshot: [u8]) {
  require snapshot.size <= snapshot_limit

  _ = write_frame(edit disk, 0, 0, 0, u64(frame_sectors(snapshot_limit)).le_bytes())
  _ = write_frame(edit disk, 1, 0, 0, snapshot)
}

// Reads the newest snapshot, and the records that were saved after it.
pub fn open(edit disk: Disk) -> Opened {
  label = read_frame(edit disk, 0, 1, 0) else panic("a label is never overwritten")
  area_sectors = Size(label.payload.load_le64(0))
  (area_start, snapshot) = newest_snapshot(edit disk, area_sectors)
  var journal = Journal {
    area_sectors,
    area_start,
    next_sector: area_start + frame_sectors(snapshot.payload.size),
    last_sequence: snapshot.sequence,
    last_checksum: snapshot.checksum,
  }

  var records = List<List<u8>>()
  while journal.read_next(edit disk) is some(record) { records.push(record) }
  Opened { journal, snapshot: snapshot.payload, records }
}

// Returns the first sector that isn't the journal's.
pub fn Journal.end(self) -> Size { 1 + 2 * @area_sectors }

pub fn Journal.snapshot_limit(self) -> Int { @area_sectors * sector_size - header_size }

pub fn Journal.has_room_for(self, record: [u8]) -> Bool {
  frame_sectors(record.size) <= @sectors_left()
}

// Saves a record, after all that was written to the disk before it.
pub fn Journal.append(edit self, edit disk: Disk, record: [u8]) {
  require @has_room_for(record)

  checksum = write_frame(edit disk, @next_sector, @last_sequence + 1, @last_checksum, record)
  @move_past(record.size, checksum)
}

// Saves a snapshot in place of all that the journal holds.
pub fn Journal.restart(edit self, edit disk: Disk, snapshot: [u8]) {
  require snapshot.size <= @snapshot_limit()

  @area_start = if @area_start == 1 { 1 + @area_sectors } else { 1 }
  @next_sector = @area_start
  @last_checksum = 0
  @append(edit disk, snapshot)
}

fn Journal.read_next(edit self, edit disk: Disk) -> List<u8>? {
  frame = try read_frame(edit disk, @next_sector, @sectors_left(), @last_checksum)
  @move_past(frame.payload.size, frame.checksum)
  frame.payload
}

fn Journal.move_past(edit self, payload_size: Size, checksum: u64) {
  @next_sector += frame_sectors(payload_size)
  @last_sequence += 1
  @last_checksum = checksum
}

fn Journal.sectors_left(self) -> Int { @area_start + @area_sectors - @next_sector }

fn frame_sectors(payload_size: Size) -> Size { sectors_for(header_size + payload_size) }

// Returns the snapshot with the sector where its area starts.
fn newest_snapshot(edit disk: Disk, area_sectors: Size) -> (Size, Frame) {
  var newest: (Size, Frame)? = none
  for area_start in [1, 1 + area_sectors] {
    frame = read_frame(edit disk, area_start, area_sectors, 0) else continue
    if newest is some((_, other)) and other.sequence > frame.sequence { continue }
    newest = (area_start, frame)
  }

  newest else panic("a snapshot is only overwritten once a newer one is safe")
}

// Writes a frame, and returns its checksum.
//
// The first sector goes last and alone, so that one write decides whether the frame exists. If it
// went with the others, the pieces of two interrupted frames could add up to the older one.
fn write_frame(edit disk: Disk, sector: Size, sequence: u64, seed: u64, payload: [u8]) -> u64 {
  var frame = concat([[u8(0); 8], sequence.le_bytes(), u64(payload.size).le_bytes(), payload])
  checksum = xxh.xxh64(frame[8..], seed)
  frame.store_le64(0, checksum)

  if frame.size > sector_size { disk.write(sector + 1, frame[sector_size..]) }
  write_deciding_sector(edit disk, sector, frame.first_items(sector_size))
  checksum
}

fn write_deciding_sector(edit disk: Disk, sector: Size, contents: [u8]) {
  proved require contents.size <= sector_size
  claim before Disk.write { Disk.flush returned _ }
  claim if succeeds {
    Disk.write returned _ and after Disk.write returned _ { Disk.flush returned _ }
  }

  disk.flush()
  disk.write(sector, contents)
  disk.flush()
}

// Returns none unless a whole frame starts at this sector, and fits in `room` sectors.
fn read_frame(edit disk: Disk, sector: Size, room: Int, seed: u64) -> Frame? {
  if room == 0 { return none }
  size = disk.read(sector, header_size).load_le64(16)
  if size > u64(room * sector_size - header_size) { return none }

  frame = disk.read(sector, header_size + Size(size))
  checksum = frame.load_le64(0)
  if checksum != xxh.xxh64(frame[8..], seed) { return none }
  Frame { sequence: frame.load_le64(8), checksum, payload: frame[header_size..] }
}
