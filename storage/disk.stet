// A simulated disk with a write cache, which can be unplugged between any two operations.
//
// What has been flushed is safe. When the disk is unplugged, each sector that's still in the cache
// is stored, dropped or garbled, whatever happens to the others.

import random

pub const sector_size = 512

pub data Unplugged {}

pub Unplugged is Shown {
  fn text(self) -> Text { "a volume is unplugged" }
}

// What a disk has been asked to do since it was made. Each read, write or flush is one operation.
pub data Traffic { operations: Int = 0, bytes_read: Int = 0, bytes_written: Int = 0 }

// A write that hasn't been flushed. Its bytes are `size` bytes of the cache, from `cache_offset`.
type CachedWrite { disk_offset: Size, cache_offset: Size, size: Size }

// Unplugs the disk once it has done this many more operations.
type Fuse { operations_left: Size, seed: Int }

pub type Disk {
  medium: List<u8>,
  cache: List<u8> = [],
  cached_writes: List<CachedWrite> = [],
  fuse: Fuse? = none,
  pub readonly is_plugged_in: Bool = true,
  pub readonly traffic: Traffic = Traffic {},
}

// Returns how many sectors it takes to hold this many bytes.
pub fn sectors_for(size: Size) -> Size { size.ceil_div(sector_size) }

pub fn Disk.new(sectors: Size) -> Disk {
  Disk { medium: List.filled(sectors * sector_size, u8(0)) }
}

// Appends `size` bytes to the buffer, from the start of a sector. It doesn't see writes that are
// still in the cache.
pub fn Disk.read_into(edit self, sector: Size, size: Size, edit buffer: List<u8>) {
  @start_operation()
  @traffic.bytes_read += size
  buffer.extend(@medium[sector * sector_size..][..size])
}

pub fn Disk.read(edit self, sector: Size, size: Size) -> List<u8> {
  var buffer = List<u8>()
  @read_into(sector, size, edit buffer)
  buffer
}

// Writes whole sectors, and fills the rest of the last one with zeros.
pub fn Disk.write(edit self, sector: Size, contents: [u8]) {
  require (sector + sectors_for(contents.size)) * sector_size <= @medium.size

  @start_operation()
  disk_offset = sector * sector_size
  size = sectors_for(contents.size) * sector_size
  @traffic.bytes_written += size
  @cached_writes.push(CachedWrite { disk_offset, cache_offset: @cache.size, size })
  @cache.extend(contents)
  @cache.grow_by(size - contents.size, 0)
}

// Makes every earlier write safe.
pub fn Disk.flush(edit self) {
  @start_operation()
  for write in @cached_writes {
    cached = @cache[write.cache_offset..][..write.size]
    @medium[write.disk_offset..][..write.size].copy_from(cached)
  }

  @empty_cache()
}

// The seed decides what happens to each sector in the cache.
pub fn Disk.unplug(edit self, seed: Int) {
  var rng = random.new(seed)
  for write in @cached_writes {
    for offset in 0..write.size by sector_size {
      edit sector = @medium[write.disk_offset + offset..][..sector_size]
      match rng.below(4) {
        0 => {}
        1 => sector.copy_from(rng.bytes(sector_size))
        else => sector.copy_from(@cache[write.cache_offset + offset..][..sector_size])
      }
    }
  }

  @empty_cache()
  @fuse = none
  @is_plugged_in = false
}

// Lets this many operations succeed, and unplugs the disk as the next one starts.
pub fn Disk.unplug_after(edit self, operations: Size, seed: Int) {
  @fuse = Fuse { operations_left: operations, seed }
}

pub fn Disk.plug_in(edit self) { @is_plugged_in = true }

fn Disk.start_operation(edit self) {
  if @fuse is some(fuse) and fuse.operations_left == 0 { @unplug(fuse.seed) }
  if not @is_plugged_in { fail Unplugged {} }
  if edit @fuse is some(fuse) { fuse.operations_left -= 1 }
  @traffic.operations += 1
}

fn Disk.empty_cache(edit self) {
  @cache.clear()
  @cached_writes.clear()
}
