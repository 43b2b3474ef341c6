// A way to divide a sheet among a run of blocks, by cutting it in two again and again. The earlier
// part of each cut is above the later or to its left, so the sheet reads in figure order.
import ../rules/geometry { Extent, Mm, Rect }

pub type Direction = down | across
pub type Layout = block(index: Int) | cut(direction: Direction, first: Layout, second: Layout)

// The room that two parts take, with the second after the first.
pub fn join(direction: Direction, first: Extent, second: Extent, gap: Mm) -> Extent {
  match direction {
    :down => Extent {
      width: max(first.width, second.width),
      height: first.height + gap + second.height,
    }
    :across => Extent {
      width: first.width + gap + second.width,
      height: max(first.height, second.height),
    }
  }
}

pub fn Layout.extent(self, blocks: [Extent], gap: Mm) -> Extent {
  match self {
    :block(index) => blocks[index]
    :cut(direction, first, second) =>
      join(direction, first.extent(blocks, gap), second.extent(blocks, gap), gap)
  }
}

// How many blocks lie one after another in this direction.
fn Layout.depth(self, along: Direction) -> Int {
  :cut(direction, first, second) = self else return 1
  (a, b) = (first.depth(along), second.depth(along))
  if direction == along { a + b } else { max(a, b) }
}

// Gives each block a cell of `room`, in order, and shares the spare space out evenly.
pub fn Layout.cells(self, blocks: [Extent], gap: Mm, room: Rect) -> List<Rect> {
  :cut(direction, first, second) = self else return [room]
  (whole, part) = (@extent(blocks, gap), first.extent(blocks, gap))
  (share, shares) = (first.depth(direction), @depth(direction))
  (before, after) = match direction {
    :down => {
      height = part.height + ((room.height - whole.height) * share).div(shares, :down)
      (
        Rect { ..room, height },
        Rect { ..room, top: room.top + height + gap, height: room.height - height - gap },
      )
    }
    :across => {
      width = part.width + ((room.width - whole.width) * share).div(shares, :down)
      (
        Rect { ..room, width },
        Rect { ..room, left: room.left + width + gap, width: room.width - width - gap },
      )
    }
  }

  first.cells(blocks, gap, before) + second.cells(blocks, gap, after)
}
