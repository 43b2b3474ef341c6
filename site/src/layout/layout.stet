// A way to divide a sheet among a run of blocks, by cutting it in two again and again. The earlier
// part of each cut is above the later or to its left, so the sheet reads in figure order.
import ../rules/geometry { Extent, Mm, Rect }

pub type Direction = down | across
pub type Layout = block(index: Int) | cut(direction: Direction, first: Layout, second: Layout)

// Read from first to last, the layout has just the blocks from `start` up to `end`.
pub spec fn spans(layout: Layout, start: Int, end: Int) -> Bool {
  claim if result {
    start < end and start == start_of(layout) and end == end_of(layout)
  }

  match layout {
    :block(index) => index == start and end == start + 1
    :cut(_, first, second) =>
      spans(first, start, end_of(first)) and spans(second, end_of(first), end)
  }
}

spec fn start_of(layout: Layout) -> Int {
  match layout {
    :block(index) => index
    :cut(_, first, _) => start_of(first)
  }
}

spec fn end_of(layout: Layout) -> Int {
  match layout {
    :block(index) => index + 1
    :cut(_, _, second) => end_of(second)
  }
}

// The room that a layout needs in one direction, in tenths of a millimetre.
pub spec fn length(layout: Layout, along: Direction, blocks: [Extent], gap: Mm) -> Int {
  match layout {
    :block(index) => {
      block = blocks.get(index) else return 0
      if along is :down { block.height.units } else { block.width.units }
    }
    :cut(direction, first, second) => {
      (a, b) = (length(first, along, blocks, gap), length(second, along, blocks, gap))
      if direction == along { a + gap.units + b } else { max(a, b) }
    }
  }
}

pub spec fn has_room(layout: Layout, blocks: [Extent], gap: Mm, room: Extent) -> Bool {
  length(layout, :across, blocks, gap) <= room.width.units
    and length(layout, :down, blocks, gap) <= room.height.units
}

// One cell is to the left of the other or above it, with the gap between them.
pub spec fn is_ahead(a: Rect, b: Rect, gap: Mm) -> Bool {
  a.left + a.width + gap <= b.left or a.top + a.height + gap <= b.top
}

// The room that two parts take, with the second after the first.
pub fn join(direction: Direction, first: Extent, second: Extent, gap: Mm) -> Extent {
  match direction {
    :down => Extent {
      width: max(first.width, second.width),
      height: first.height + gap + second.height,
    }
    :across => Extent {
      width: first.width + gap + second.width,
      height: max(first.height, second.height),
    }
  }
}

pub fn Layout.extent(self, blocks: [Extent], gap: Mm) -> Extent {
  claim result.width.units == length(self, :across, blocks, gap)
  claim result.height.units == length(self, :down, blocks, gap)

  match self {
    :block(index) => blocks[index]
    :cut(direction, first, second) =>
      join(direction, first.extent(blocks, gap), second.extent(blocks, gap), gap)
  }
}

// The prover can't look inside recursive code, so this tells it what `depth` returns.
spec fn depth_of(layout: Layout, along: Direction) -> Int {
  claim result >= 1

  :cut(direction, first, second) = layout else return 1
  (a, b) = (depth_of(first, along), depth_of(second, along))
  if direction == along { a + b } else { max(a, b) }
}

// How many blocks lie one after another in this direction.
fn Layout.depth(self, along: Direction) -> Int {
  claim result == depth_of(self, along)

  :cut(direction, first, second) = self else return 1
  (a, b) = (first.depth(along), second.depth(along))
  if direction == along { a + b } else { max(a, b) }
}

// Gives each block a cell of `room`, in order, and shares the spare space out evenly.
pub fn Layout.cells(self, blocks: [Extent], gap: Mm, room: Rect) -> List<Rect> {
  spec start = start_of(self)
  spec end = end_of(self)
  claim if spans(self, start, end)
      and 0 <= start
      and end <= blocks.size
      and gap >= 0.0
      and has_room(self, blocks, gap, room.extent()) {
    result.size == end - start and every at, cell in result {
      room.contains(cell)
        and blocks[start + at].fits_in(cell.extent())
        and every earlier in 0..at { is_ahead(result[earlier], cell, gap) }
    }
  }

  :cut(direction, first, second) = self else return [room]
  (whole, part) = (@extent(blocks, gap), first.extent(blocks, gap))
  (share, shares) = (first.depth(direction), @depth(direction))
  (before, after) = match direction {
    :down => {
      height = part.height + ((room.height - whole.height) * share).div(shares, :down)
      (
        Rect { ..room, height },
        Rect { ..room, top: room.top + height + gap, height: room.height - height - gap },
      )
    }
    :across => {
      width = part.width + ((room.width - whole.width) * share).div(shares, :down)
      (
        Rect { ..room, width },
        Rect { ..room, left: room.left + width + gap, width: room.width - width - gap },
      )
    }
  }

  first.cells(blocks, gap, before) + second.cells(blocks, gap, after)
}
