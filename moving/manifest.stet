// Lists the work of copying a move's folders, in an order that's the same each time.
//
// The work is counted in units, one for each name and one for each sector of contents. So a single
// number says how far a copy has come, and a batch is a range of units. The folders can't change
// while they're offered, so the manifest is worked out again when a move resumes, and never saved.
// What's outside them can change, but that only bears on the links' new targets, and never on the
// units.

import ../storage/disk { sector_size, sectors_for }
import ../storage/intent { InwardLinks, Terms }
import ../storage/route { Route, each_under }
import ../storage/tree { Contents, Edit, NodeId, Tree }

// Bytes to read from the source, starting at a sector, and append to a file on the target.
pub data Run { file: NodeId, sector: Size, size: Size }

pub type Task =
  | new_node(Edit, Edit)  // Makes a node on the target, and gives it its first name.
  | hard_link(Edit)
  | contents(Run)

pub spec fn Task.units(self) -> Int {
  if self is :contents(run) { (run.size + 511) / 512 } else { 1 }
}

// `start` and `end` are positions, in units.
type Item { start: Size, end: Size, task: Task }
  claim @end - @start == @task.units()

// A symbolic link that gets a new target: its id on the source, and the item that copies it.
type Rewrite { original: NodeId, item: Size }

pub type Manifest {
  items: List<Item> = [],
  rewrites: List<Rewrite> = [],
  pub readonly units: Size = 0,
  pub readonly first_node: NodeId,  // The copies of the folders themselves come first, in order.
  pub readonly end_node: NodeId,    // The copies of what they hold have the rest of the ids.
}
  // Each unit belongs to exactly one item, and the items are in order.
  claim @units == (@items.last()?.end else 0) and (@items.first()?.start else 0) == 0
  claim has_no_gaps(@items)
  claim every i in 0..@items.size {
    every j in 0..i { @items[j].end <= @items[i].start }
  }

spec fn has_no_gaps(items: [Item]) -> Bool {
  every i in 1..items.size { items[i].start == items[i - 1].end }
}

pub fn Manifest.of(
  tree: Tree,
  folders: [Route],
  terms: Terms,
  inward: InwardLinks,
  first_node: NodeId,
) -> Manifest {
  var manifest = Manifest { first_node, end_node: first_node + folders.size }
  var copies = Map<NodeId, NodeId>()
  for index, folder in folders {
    copies[folder.node()] = first_node + index
    manifest.add_folder(tree, folder, terms, inward, edit copies)
  }

  manifest
}

// `copies` has the target's id for each folder and shared file that has been listed.
fn Manifest.add_folder(
  edit self,
  tree: Tree,
  folder: Route,
  terms: Terms,
  inward: InwardLinks,
  edit copies: Map<NodeId, NodeId>,
) {
  each_under(tree, folder, found => {
    depth = found.names.size - 1
    parent = copies.get(found.nodes[depth]) else panic("a folder comes before what it holds")
    if copies.get(found.node()) is some(shared_copy) {
      @add(1, :hard_link(:link(parent, found.names[depth], shared_copy)))
      return
    }

    id = @end_node
    @end_node += 1
    link = Edit.link(parent, found.names[depth], id)
    node = tree.node(found.node())
    if node.links > 1 or node.body is :folder(_) { copies[found.node()] = id }
    match node.body {
      :folder(_) => @add(1, :new_node(:new_folder(id), link))
      :symlink(target) => {
        moved_target = inward.new_target(found.node(), terms) else target
        if moved_target != target {
          @rewrites.push(Rewrite { original: found.node(), item: @items.size })
        }

        @add(1, :new_node(:new_symlink(id, moved_target), link))
      }
      :file(contents) => {
        @add(1, :new_node(:new_file(id), link))
        @add_contents(id, contents)
      }
    }
  })
}

// Visits each symbolic link that gets a new target, with its id on the source and the two edits
// that make and name its copy.
pub fn Manifest.each_rewritten_link(self, visit: fn(NodeId, Edit, Edit)) {
  for rewrite in @rewrites {
    :new_node(create, link) = @items[rewrite.item].task else panic("a link is a new node")
    visit(rewrite.original, create, link)
  }
}

// Returns how many sectors the files' contents take.
pub fn Manifest.sectors(self) -> Int {
  @items.sum(item => if item.task is :contents(run) { sectors_for(run.size) } else { 0 })
}

// Returns the tasks for the units from `start` up to `end`.
pub fn Manifest.tasks(self, start: Size, end: Size) -> List<Task> {
  claim if start <= end <= @units { result.sum(task => task.units()) == end - start }
  claim every item in @items {
    if item.start < end and start < item.end { result.has(item.task_within(start, end)) }
  }

  rest = @items[@items.partition_point(item => item.end <= start)..]
  touched = rest[..rest.partition_point(item => item.start < end)]
  tasks = touched.map(item => item.task_within(start, end))
  proof if start <= end and touched.size > 0 { units_add_up(touched, tasks, start, end) }
  tasks
}

// The parts of neighboring items that are within a range make up one unbroken stretch of it.
proof fn units_add_up(items: [Item], tasks: [Task], start: Int, end: Int) {
  require items.size > 0 and tasks.size == items.size and has_no_gaps(items)
  require every i in 0..items.size {
    start < items[i].end
      and items[i].start < end
      and tasks[i].units() == min(end, items[i].end) - max(start, items[i].start)
  }

  spec last = items.size - 1
  claim tasks.sum(task => task.units()) == min(end, items[last].end) - max(start, items[0].start)

  if last > 0 { units_add_up(items[..last], tasks[..last], start, end) }
}

fn Item.task_within(self, start: Size, end: Size) -> Task {
  spec from = max(start, @start)
  spec to = min(end, @end)
  claim if @task is not :contents(_) { result == @task }

  // The piece is of the same file, and is exactly the bytes that are in those units' sectors.
  claim if @task is :contents(run) and from <= to and from < @end {
    result is :contents(piece)
      and piece.file == run.file
      and piece.sector == run.sector + from - @start
      and piece.size
        == if to == @end { run.size - 512 * (from - @start) } else { 512 * (to - from) }
  }

  claim if @start < end and start < @end and start <= end { result.units() == to - from }

  :contents(run) = @task else return @task
  first_sector = max(start - @start, 0)
  end_byte = min((end - @start) * sector_size, run.size)
  size = end_byte - first_sector * sector_size
  :contents(Run { file: run.file, sector: run.sector + first_sector, size })
}

fn Manifest.add_contents(edit self, file: NodeId, contents: Contents) {
  var left = contents.size
  for extent in contents.extents {
    size = min(extent.sectors() * sector_size, left)
    @add(sectors_for(size), :contents(Run { file, sector: extent.start, size }))
    left -= size
  }
}

fn Manifest.add(edit self, units: Size, take task: Task) {
  proved require units == task.units()

  @items.push(Item { start: @units, end: @units + units, task })
  @units += units
}
