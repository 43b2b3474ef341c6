// A slow and obvious packer, for tests to compare the real one with. It works out every size for
// itself, so that a slip in the real code can't change both.
import ../rules/brief { Brief }
import ../rules/drawing_set { DrawingSet }
import ../rules/figure { Figure }
import ../rules/geometry { Extent, Mm, Rect }
import ../rules/office { Format }
import ../rules/sheet { Sheet }

pub fn fits(blocks: [Extent], room: Extent, gap: Mm) -> Bool {
  every_shape(blocks, gap).any(shape => shape.width <= room.width and shape.height <= room.height)
}

fn every_shape(blocks: [Extent], gap: Mm) -> List<Extent> {
  if blocks.size == 1 { return [blocks[0]] }
  var shapes = List<Extent>()
  for middle in 1..blocks.size {
    shapes.append(
      pairs(every_shape(blocks[..middle], gap), every_shape(blocks[middle..], gap), gap)
    )
  }

  shapes
}

fn pairs(firsts: [Extent], seconds: [Extent], gap: Mm) -> List<Extent> {
  var shapes = List<Extent>()
  for a in firsts {
    for b in seconds {
      shapes.push(Extent { width: a.width + gap + b.width, height: max(a.height, b.height) })
      shapes.push(Extent { width: max(a.width, b.width), height: a.height + gap + b.height })
    }
  }

  shapes
}

// The start and end of each run that `fits`. A dozen blocks have too many shapes to list, so this
// drops any that's too large, or that's no lower than a narrower one.
pub fn runs_that_fit(blocks: [Extent], room: Extent, gap: Mm) -> Set<(Int, Int)> {
  var useful = Map<(Int, Int), List<Extent>>()
  for end in 1..=blocks.size {
    for start in reverse 0..end {
      var shapes: List<Extent> = if end == start + 1 { [blocks[start]] } else { [] }
      for middle in start + 1..end {
        if useful.get((start, middle)) is some(firsts)
            and useful.get((middle, end)) is some(seconds) {
          shapes.append(pairs(firsts, seconds, gap))
        }
      }

      var tallest = room.height
      for shape in shapes.sorted_by(it => (it.width, it.height)) {
        if shape.width <= room.width and shape.height <= tallest {
          useful.get_or_insert((start, end), []).push(shape)
          tallest = shape.height - 0.1
        }
      }
    }
  }

  Set.of(useful.keys())
}

// Tries every way to divide the figures that keeps the sheets which are locked in `previous`. It's
// none if no way works.
pub fn fewest_sheets(brief: Brief, previous: DrawingSet = DrawingSet.empty()) -> Int? {
  office = brief.office
  locked = previous.sheets.filter(sheet => sheet.is_locked)
  for sheet in locked {
    if office.format != previous.brief.office.format or is_tight(sheet, office.gap) { return none }
    for placed in sheet.placements {
      now = try brief.figures.first_where(it => it.id == placed.figure.id)
      if printed(now) != printed(placed.figure) or now.stays_upright and sheet.is_sideways {
        return none
      }
    }
  }

  fewest_sheets_with(brief, locked)
}

// The `locked` sheets are taken to be sound, and only their figures' ids and scales are read.
pub fn fewest_sheets_with(brief: Brief, locked: [Sheet]) -> Int? {
  (figures, office) = (brief.figures, brief.office)
  if office.format.caption_height < office.min_lettering
      or Set.of(figures.map(it => it.number)).size < figures.size {
    return none
  }

  var blocks = List<Extent>()
  for figure in figures {
    blocks.push(block(figure, try smallest_scale(brief, figure, locked), office.format))
  }

  Extent { width, height } = room(office.format)
  upright = runs_that_fit(blocks, Extent { width, height }, office.gap)
  sideways = runs_that_fit(blocks, Extent { width: height, height: width }, office.gap)

  // `fewest[end]` is how many sheets the figures before `end` need.
  var fewest: List<Int?> = [0]
  for end in 1..=figures.size {
    var counts = List<Int>()
    for start in reverse 0..end {
      run = figures[start..end]
      has_room = upright.has((start, end))
        or sideways.has((start, end)) and run.all(it => not it.stays_upright)
      ids = run.map(it => it.id)
      is_free = not locked.any(sheet => sheet.placements.any(it => ids.has(it.figure.id)))
      is_locked = locked.any(sheet => sheet.placements.map(it => it.figure.id) == ids)
      if (is_locked or is_free and has_room)
          and not parts_a_link(brief, run)
          and fewest[start] is some(before) {
        counts.push(before + 1)
      }
    }

    fewest.push(counts.min())
  }

  fewest[figures.size]
}

pub fn printed(figure: Figure) -> Figure {
  Figure { ..figure, title: "", kind: :blank, stays_upright: false, fixed_scale: none }
}

fn parts_a_link(brief: Brief, run: [Figure]) -> Bool {
  brief.links.any(link => {
    here = run.count(figure => link.ids.has(figure.id))
    link.bond is :sheet and 0 < here < brief.figures.count(figure => link.ids.has(figure.id))
  })
}

// What's inside the margins, less the sheet's number and 3 mm under it.
pub fn room(format: Format) -> Extent {
  paper = match format.paper {
    :a4 => Extent { width: 210.0, height: 297.0 }
    :letter => Extent { width: 215.9, height: 279.4 }
  }

  Extent {
    width: paper.width - format.left - format.right,
    height: paper.height - format.top - format.bottom - format.caption_height - 3.0,
  }
}

// A figure with its caption 3 mm under it, and the tail of a J or a Q under that.
fn block(figure: Figure, scale: Int, format: Format) -> Extent {
  tenths = 31 + figure.number.text().bytes.sum(it => if it.is_digit() { 8 } else { 10 })
  tail_tenths = if figure.number.letter is 10 | 17 { 3 } else { 0 }
  Extent {
    width: max(
      (figure.width * scale).div(100, :up),
      (format.caption_height * tenths).div(10, :down),
    ),
    height: (figure.height * scale).div(100, :up)
      + 3.0
      + (format.caption_height * (10 + tail_tenths)).div(10, :up),
  }
}

// It's none if the locked sheets and the fixed figures ask for two scales, or for one that's too
// small.
pub fn smallest_scale(brief: Brief, figure: Figure, locked: [Sheet]) -> Int? {
  var ids = Set.of([figure.id])
  for _ in brief.links {
    for link in brief.links {
      present = link.ids.filter(id => brief.figures.any(it => it.id == id))
      if link.bond is :scale and present.any(id => ids.has(id)) {
        for id in present { _ = ids.add(id) }
      }
    }
  }

  linked = brief.figures.filter(it => ids.has(it.id))
  var scale = 1
  while linked.any(it => it.lettering * scale < brief.office.min_lettering * 100) { scale += 1 }

  var asked = List<Int>()
  for member in linked {
    if member.fixed_scale is some(fixed) { asked.push(fixed) }
  }

  for placed in locked.flat_map(sheet => sheet.placements) {
    if ids.has(placed.figure.id) { asked.push(placed.scale) }
  }

  first = asked.first() else return scale
  if first >= scale and asked.all(it => it == first) { first } else { none }
}

// Whether anything of one figure's is closer than the gap to anything of another's.
pub fn is_tight(sheet: Sheet, gap: Mm) -> Bool {
  for later, b in sheet.placements {
    for a in sheet.placements[..later] {
      for one in [a.outline, a.caption] {
        if [b.outline, b.caption].any(other => space_between(one, other) < gap) { return true }
      }
    }
  }

  false
}

pub fn space_between(a: Rect, b: Rect) -> Mm {
  across = max(a.left, b.left) - min(a.left + a.width, b.left + b.width)
  down = max(a.top, b.top) - min(a.top + a.height, b.top + b.height)
  max(across, down)
}
