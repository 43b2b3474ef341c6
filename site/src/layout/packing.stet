// Finds which runs of blocks fit a sheet, by trying every `Layout` of them at once.
import ../rules/geometry { Extent, Mm }
import ./layout { Direction, Layout, join, spans }

// The sizes that a run can be packed into, from narrow and tall to wide and short. It leaves out
// any that's too large for the room, or that another beats both ways.
type Shapes = List<Extent>

// `runs[start][count - 1]` has the shapes of `count` blocks from `start`, for each count that fits.
pub type Packing { room: Extent, gap: Mm, runs: List<List<Shapes>> }

pub spec fn Packing.block_count(self) -> Int { @runs.size }

pub fn Packing.new(blocks: [Extent], room: Extent, gap: Mm) -> Packing {
  claim result.block_count() == blocks.size

  var packing = Packing { room, gap, runs: List.filled(blocks.size, List<Shapes>()) }
  for start in reverse 0..blocks.size {
    if not blocks[start].fits_in(room) { continue }
    packing.runs[start].push([blocks[start]])

    // A run can't fit unless it does without its first block.
    longest = if start + 1 < blocks.size { packing.longest_run(start + 1) + 1 } else { 1 }
    for count in 2..=longest {
      shapes = packing.combine(start, start + count)
      if shapes.is_empty() { break }
      packing.runs[start].push(shapes)
    }
  }

  packing
}

// How many blocks fit together, beginning with this one.
pub fn Packing.longest_run(self, start: Int) -> Int { @runs[start].size }

fn Packing.shapes(self, start: Int, end: Int) -> [Extent] { @runs[start][end - start - 1] }

fn Packing.combine(self, start: Int, end: Int) -> Shapes {
  var found = List<Extent>()
  for middle in start + 1..end {
    (firsts, seconds) = (@shapes(start, middle), @shapes(middle, end))

    // Side by side, only a shorter shape for the taller part can help.
    var i = 0, j = 0
    while i < firsts.size and j < seconds.size {
      @offer(edit found, join(:across, firsts[i], seconds[j], @gap))
      if firsts[i].height > seconds[j].height { i += 1 } else { j += 1 }
    }

    // One above the other, only a narrower shape for the wider part can.
    (i, j) = (firsts.size - 1, seconds.size - 1)
    while i >= 0 and j >= 0 {
      @offer(edit found, join(:down, firsts[i], seconds[j], @gap))
      if firsts[i].width > seconds[j].width { i -= 1 } else { j -= 1 }
    }
  }

  found
}

// Adds a shape in its place, unless it's of no use, and drops those that it beats.
fn Packing.offer(self, edit shapes: Shapes, shape: Extent) {
  if not shape.fits_in(@room) { return }
  place = shapes.partition_point(other => other.width < shape.width)
  if place > 0 and shapes[place - 1].fits_in(shape) { return }
  if place < shapes.size and shapes[place].fits_in(shape) { return }
  while place < shapes.size and shape.fits_in(shapes[place]) { _ = shapes.remove(place) }
  shapes.insert(place, shape)
}

// The layout of all the blocks that leaves them the most room to grow, or none if they don't fit.
pub fn Packing.roomiest_layout(self) -> Layout? {
  claim if result is some(layout) { spans(layout, 0, @block_count()) }

  if @runs.is_empty() or @longest_run(0) < @runs.size { return none }
  shape = try @shapes(0, @runs.size).min_by(it => {
    max(it.width.units * @room.height.units, it.height.units * @room.width.units)
  })

  @layout_in(0, @runs.size, shape)
}

// Rows are tried before columns, since that's how people expect to read a sheet.
fn Packing.layout_in(self, start: Int, end: Int, room: Extent) -> Layout {
  claim spans(result, start, end)

  if end == start + 1 { return :block(start) }
  for direction in Direction.all {
    for middle in start + 1..end {
      (first, second) = @parts_in(room, direction, start, middle, end) else continue
      return :cut(direction, @layout_in(start, middle, first), @layout_in(middle, end, second))
    }
  }

  panic("every shape came from some cut")
}

fn Packing.parts_in(
  self,
  room: Extent,
  direction: Direction,
  start: Int,
  middle: Int,
  end: Int,
) -> (Extent, Extent)? {
  for first in @shapes(start, middle) {
    for second in @shapes(middle, end) {
      if join(direction, first, second, @gap).fits_in(room) { return (first, second) }
    }
  }

  none
}
