// A slow and obvious packer, for tests to compare the real one with.
import ../rules/brief { Brief }
import ../rules/figure { Figure }
import ../rules/geometry { Extent, Mm }

pub fn fits(blocks: [Extent], room: Extent, gap: Mm) -> Bool {
  every_shape(blocks, gap).any(shape => shape.width <= room.width and shape.height <= room.height)
}

fn every_shape(blocks: [Extent], gap: Mm) -> List<Extent> {
  if blocks.size == 1 { return [blocks[0]] }
  var shapes = List<Extent>()
  for middle in 1..blocks.size {
    seconds = every_shape(blocks[middle..], gap)
    for a in every_shape(blocks[..middle], gap) {
      for b in seconds {
        shapes.push(Extent { width: a.width + gap + b.width, height: max(a.height, b.height) })
        shapes.push(Extent { width: max(a.width, b.width), height: a.height + gap + b.height })
      }
    }
  }

  shapes
}

// Tries every way to divide the figures from `start` on. It's none if no way works.
pub fn fewest_sheets(brief: Brief, start: Int = 0) -> Int? {
  if start == brief.figures.size { return 0 }
  var counts = List<Int>()
  for end in start + 1..=brief.figures.size {
    if can_be_a_sheet(brief, brief.figures[start..end])
        and fewest_sheets(brief, start: end) is some(rest) {
      counts.push(rest + 1)
    }
  }

  counts.min()
}

fn can_be_a_sheet(brief: Brief, run: [Figure]) -> Bool {
  for link in brief.links.filter(it => it.bond is :sheet) {
    here = run.count(figure => link.ids.has(figure.id))
    if 0 < here < brief.figures.count(figure => link.ids.has(figure.id)) { return false }
  }

  // These are the usual limits, and the caption of a figure with one digit.
  blocks = run.map(figure => {
    outline = figure.extent_at(smallest_scale(brief, figure))
    Extent { width: max(outline.width, 19.5), height: outline.height + 8.0 }
  })

  fits(blocks, Extent { width: 170.0, height: 254.0 }, 8.0)
    or run.all(figure => not figure.stays_upright)
      and fits(blocks, Extent { width: 254.0, height: 170.0 }, 8.0)
}

fn smallest_scale(brief: Brief, figure: Figure) -> Int {
  var ids: List<Int> = [figure.id], scale = 1
  for _ in brief.links {
    for link in brief.links {
      present = link.ids.filter(id => brief.figures.any(it => it.id == id))
      if link.bond is :scale and present.any(id => ids.has(id)) { ids.extend(present) }
    }
  }

  while brief.figures.any(it => ids.has(it.id) and it.lettering * scale < 320.0) { scale += 1 }
  scale
}
