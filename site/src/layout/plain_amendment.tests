// A slow and obvious amendment, which tries every choice of sheets to keep locked. Like the plain
// model, it works out every size for itself.
import ../rules/brief { Brief }
import ../rules/drawing_set { DrawingSet }
import ../rules/figure { Figure }
import ../rules/geometry { Distance, Mm, Rect }
import ../rules/office { Format }
import ../rules/sheet { Placement, Sheet }
import ./plain_model

// `staying` has each sheet that stays locked, by its old place, with its new placements.
pub data Answer { staying: Map<Size, List<Placement>>, sheet_count: Int }

pub fn best(brief: Brief, previous: DrawingSet) -> Answer? {
  if plain_model.fewest_sheets(brief) is none { return none }
  var able = Map<Size, Sheet>()
  for index, sheet in previous.sheets {
    if sheet.is_locked
        and previous.brief.office.format == brief.office.format
        and in_place(sheet, brief) is some(amended) {
      able[index] = amended
    }
  }

  // Of two choices, the one that has the earliest sheet on which they differ comes first.
  var choices: List<List<Size>> = [[]]
  for index in able.keys() { choices = choices.flat_map(it => [it + [index], it]) }
  for choice in choices.sorted_by(it => -it.size) {
    if plain_model.fewest_sheets_with(brief, choice.map(index => able[index]))
        is some(sheet_count) {
      return Answer {
        staying: Map.of(choice, index => (index, able[index].placements)),
        sheet_count,
      }
    }
  }

  panic("to keep none is to lock nothing")
}

// Links, and figures that come between, are left to the plain model.
fn in_place(sheet: Sheet, brief: Brief) -> Sheet? {
  office = brief.office
  var placements = List<Placement>(), recaptioned = List<Int>()
  for figure in brief.figures {
    was = sheet.placements.first_where(it => it.figure.id == figure.id) else continue
    if figure.width != was.figure.width
        or figure.height != was.figure.height
        or figure.stays_upright and sheet.is_sideways {
      return none
    }

    var placed = Placement { ..was, figure }
    if figure.number != was.figure.number {
      placed.caption = try caption_for(figure, was, sheet, office.format)
      recaptioned.push(figure.id)
    }

    placements.push(placed)
  }

  amended = Sheet { ..sheet, placements }
  if placements.size < sheet.placements.size or plain_model.is_tight(amended, office.gap) {
    return none
  }

  for later, b in placements {
    if recaptioned.has(b.figure.id)
        and not is_inside(inked(b, sheet, office.format)[1], office.format) {
      return none
    }

    for a in placements[..later] {
      (first, second) = (inked(a, sheet, office.format), inked(b, sheet, office.format))
      if (recaptioned.has(a.figure.id) or recaptioned.has(b.figure.id))
            and first.any(
              one => second.any(other => plain_model.space_between(one, other) < office.gap)
            )
          or not is_read_before(a, b, sheet.is_sideways) {
        return none
      }
    }
  }

  amended
}

// It tries each tenth of a millimetre, and takes the nearest to the middle.
fn caption_for(figure: Figure, was: Placement, sheet: Sheet, format: Format) -> Rect? {
  for approved in sheet.approved else [] {
    if (approved.figure.id, approved.figure.number) == (figure.id, figure.number) {
      return approved.caption
    }
  }

  tenths = 31 + figure.number.text().bytes.sum(it => if it.is_digit() { 8 } else { 10 })
  (long, high) = ((format.caption_height * tenths).div(10, :down), format.caption_height)
  (outline, former) = (was.outline, was.caption)
  (middle, former_middle) = if sheet.is_sideways {
    (outline.top * 2 + outline.height, former.top * 2 + former.height)
  } else {
    (outline.left * 2 + outline.width, former.left * 2 + former.width)
  }

  starts = List.filled_by(4000, at => Mm.units(at - 1000))
  nearest =
    try starts.min_by(it => ((it * 2 + long - middle).abs(), (it * 2 + long - former_middle).abs()))
  start = try Distance.of(nearest)
  if sheet.is_sideways {
    Rect { left: outline.left + outline.width + 3.0, top: start, width: high, height: long }
  } else {
    Rect { left: start, top: outline.top + outline.height + 3.0, width: long, height: high }
  }
}

// The outline, and the caption with the tail of a J or a Q.
fn inked(placed: Placement, sheet: Sheet, format: Format) -> List<Rect> {
  var caption = placed.caption
  tail = (format.caption_height * (if placed.figure.number.letter is 10 | 17 { 3 } else { 0 })).div(
    10,
    :up,
  )
  if sheet.is_sideways { caption.width += tail } else { caption.height += tail }
  [placed.outline, caption]
}

fn is_inside(rect: Rect, format: Format) -> Bool {
  room = plain_model.room(format)
  (left, top) = (rect.left - format.left, rect.top - format.top - format.caption_height - 3.0)
  0.0 <= left <= room.width - rect.width and 0.0 <= top <= room.height - rect.height
}

fn is_read_before(a: Placement, b: Placement, is_sideways: Bool) -> Bool {
  pairs = [
    (a.outline, b.outline),
    (a.outline, b.caption),
    (a.caption, b.outline),
    (a.caption, b.caption),
  ]
  pairs.all(((first, second)) => first.left + first.width <= second.left)
    or pairs.all(((first, second)) => {
      if is_sideways {
        second.top + second.height <= first.top
      } else {
        first.top + first.height <= second.top
      }
    })
}
