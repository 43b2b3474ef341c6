// Puts a run of figures on one sheet: which way it stands, how it's divided, and where each goes.
import ../rules/figure { Figure, Scale }
import ../rules/geometry { Extent, Mm, Rect }
import ../rules/office { Format, Office, leading }
import ../rules/promises
import ../rules/sheet { Placement, Sheet }
import ./layout { Layout, has_room, is_ahead, spans }
import ./packing { Packing }

// Offices prefer upright sheets, so one that fits either way is only turned if its lettering then
// grows by this many percent.
const worth_turning = 20

pub data Range { least: Scale, most: Scale }

pub data Design { is_sideways: Bool, layout: Layout }

// The room that each figure takes, with its caption under it.
pub fn blocks(figures: [Figure], scales: [Scale], format: Format) -> List<Extent> {
  List.filled_by(figures.size, index => block(figures[index], scales[index], format))
}

fn block(figure: Figure, scale: Scale, format: Format) -> Extent {
  (outline, caption) = (figure.extent_at(scale), format.caption_extent(figure.number))
  Extent {
    width: max(outline.width, caption.width),
    height: outline.height + leading + caption.height + format.caption_tail(figure.number),
  }
}

pub fn pack(figures: [Figure], scales: [Scale], office: Office, is_sideways: Bool) -> Packing {
  Packing(blocks(figures, scales, office.format), room(office.format, is_sideways), office.gap)
}

// Whether the figures can share a sheet, standing one way or the other.
pub fn fits(figures: [Figure], scales: [Scale], office: Office) -> Bool {
  pack(figures, scales, office, false).longest_run(0) == figures.size
    or may_turn(figures) and pack(figures, scales, office, true).longest_run(0) == figures.size
}

fn may_turn(figures: [Figure]) -> Bool { not figures.any(it => it.stays_upright) }

fn room(format: Format, is_sideways: Bool) -> Extent {
  format.field().extent().turned_if(is_sideways)
}

// The design under which the smallest lettering can be largest. The figures have to fit one way or
// the other at their least scales.
pub fn Design.best(figures: [Figure], ranges: [Range], office: Office) -> Design {
  claim spans(result.layout, 0, figures.size)
  claim if result.is_sideways {
    every figure in figures { not figure.stays_upright }
  }

  upright = most_growth(figures, ranges, office, false)
  sideways = if may_turn(figures) { most_growth(figures, ranges, office, true) } else { none }

  if sideways is some((growth, layout))
      and growth * 100 >= (upright?.0 else 0) * (100 + worth_turning) {
    return Design { is_sideways: true, layout }
  }

  Design { is_sideways: false, layout: upright?.1 else panic("the run fits neither way") }
}

// How far all the figures can grow together, as a percentage of their least scales, and the layout
// that lets them. Each stops at the top of its range.
fn most_growth(
  figures: [Figure],
  ranges: [Range],
  office: Office,
  is_sideways: Bool,
) -> (Int, Layout)? {
  claim if result is some((_, found)) { spans(found, 0, figures.size) }

  var layout = try pack(figures, grown(ranges, 100), office, is_sideways).roomiest_layout()
  var low = 100, high = ranges.map(range => (range.most * 100).ceil_div(range.least)).max() else 100
  while low < high {
    middle = (low + high + 1) / 2
    if pack(figures, grown(ranges, middle), office, is_sideways).roomiest_layout() is some(found) {
      (low, layout) = (middle, found)
    } else {
      high = middle - 1
    }
  }

  (low, layout)
}

fn grown(ranges: [Range], percent: Int) -> List<Scale> {
  ranges.map(range => min(range.least * percent / 100, range.most))
}

pub fn Design.holds(self, figures: [Figure], scales: [Scale], office: Office) -> Bool {
  @layout.extent(blocks(figures, scales, office.format), office.gap)
    .fits_in(room(office.format, @is_sideways))
}

spec fn is_allowed(figure: Figure, scale: Scale, is_sideways: Bool, office: Office) -> Bool {
  figure.lettering * scale >= office.min_lettering * 100
    and office.format.caption_height >= office.min_lettering
    and not (is_sideways and figure.stays_upright)
    and (figure.fixed_scale is none or figure.fixed_scale == scale)
}

pub fn Design.sheet(self, figures: [Figure], scales: [Scale], office: Office) -> Sheet {
  claim result.is_sideways == @is_sideways and result.placements.size == figures.size
  claim every at, placed in result.placements {
    placed.figure == figures[at] and scales.get(at) == placed.scale
  }

  // That the search only asks for such sheets isn't proved, so `arrange` checks what comes out.
  claim if spans(@layout, 0, figures.size)
      and scales.size == figures.size
      and (every at, figure in figures { is_allowed(figure, scales[at], @is_sideways, office) })
      and @holds(figures, scales, office) returns true {
    promises.is_sound(result, office) and promises.reads_plainly(result)
  }

  format = office.format
  Extent { width, height } = room(format, @is_sideways)
  whole = Rect { left: 0.0, top: 0.0, width, height }
  cells = @layout.cells(blocks(figures, scales, format), office.gap, whole)
  placements = List.filled_by(figures.size, index => {
    place(figures[index], scales[index], cells[index], format, @is_sideways)
  })

  Sheet { placements, is_sideways: @is_sideways }
}

// Centres a figure and its caption in their cell.
fn place(figure: Figure, scale: Scale, cell: Rect, format: Format, is_sideways: Bool) -> Placement {
  claim result.figure == figure and result.scale == scale
  claim result.outline.extent() == figure.extent_at(scale).turned_if(is_sideways)
  claim result.caption.extent() == format.caption_extent(figure.number).turned_if(is_sideways)
  claim promises.has_caption_just_under(result, is_sideways)
  claim if block(figure, scale, format).fits_in(cell.extent()) {
    is_in_cell(result.outline, cell, format, is_sideways)
      and is_in_cell(result.caption, cell, format, is_sideways)
  }

  (drawing, label) = (figure.extent_at(scale), format.caption_extent(figure.number))
  top = cell.top + (cell.height - block(figure, scale, format).height).div(2, :down)
  outline = centred(drawing, cell, top)
  caption = centred(label, cell, outline.bottom() + leading)
  Placement {
    figure,
    scale,
    outline: on_paper(outline, format.field(), is_sideways),
    caption: on_paper(caption, format.field(), is_sideways),
  }
}

// The rectangle is measured on the paper, and the cell in the field as it's read.
spec fn is_in_cell(rect: Rect, cell: Rect, format: Format, is_sideways: Bool) -> Bool {
  field = format.field()
  if is_sideways {
    cell.left <= field.bottom() - rect.bottom()
      and field.bottom() - rect.top <= cell.right()
      and cell.top <= rect.left - field.left
      and rect.right() - field.left <= cell.bottom()
  } else {
    cell.left <= rect.left - field.left
      and rect.right() - field.left <= cell.right()
      and cell.top <= rect.top - field.top
      and rect.bottom() - field.top <= cell.bottom()
  }
}

fn centred(extent: Extent, cell: Rect, top: Mm) -> Rect {
  left = cell.left + (cell.width - extent.width).div(2, :down)
  Rect { left, top, width: extent.width, height: extent.height }
}

// Takes a rectangle from the field as it's read to the paper as it's filed.
fn on_paper(rect: Rect, field: Rect, is_sideways: Bool) -> Rect {
  if not is_sideways {
    return Rect { ..rect, left: field.left + rect.left, top: field.top + rect.top }
  }

  Rect {
    left: field.left + rect.top,
    top: field.bottom() - rect.right(),
    width: rect.height,
    height: rect.width,
  }
}
