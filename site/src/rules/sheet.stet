// A sheet, and where its figures are on it.
import ./figure { Figure, Scale }
import ./geometry { Rect }
import ./promises

// Both rectangles are measured from the top left corner of the paper, held upright.
pub data Placement { figure: Figure, scale: Scale, outline: Rect, caption: Rect }

// Offices want all the views on a sheet to stand the same way, so it's the sheet that is sideways.
// The tops of its figures are then at the left.
pub data Sheet {
  placements: List<Placement>,
  is_sideways: Bool = false,
  is_locked: Bool = false,
  // What a locked sheet had when it was last approved, if it has been amended since.
  approved: List<Placement>? = none,
}

pub fn Sheet.figures(self) -> List<Figure> { @placements.map(placed => placed.figure) }

pub fn Sheet.has(self, id: Int) -> Bool { @placements.any(placed => placed.figure.id == id) }

pub fn Sheet.placement_of(self, id: Int) -> read Placement? {
  @placements.first_where(placed => placed.figure.id == id)
}

pub fn Sheet.needs_approval(self) -> Bool {
  claim result == promises.differs_from_approved(self)

  approved = @approved else return false
  @is_locked
    and not @placements.all(now => approved.any(was => is_as_approved(now.figure, was.figure)))
}

fn is_as_approved(now: Figure, was: Figure) -> Bool {
  now.id == was.id
    and now.number == was.number
    and now.artwork == was.artwork
    and now.lettering == was.lettering
}

// Whether the two would print alike, apart from their sheet numbers.
pub fn Sheet.looks_like(self, other: Sheet) -> Bool {
  if @is_sideways != other.is_sideways or @placements.size != other.placements.size { return false }
  for index, a in @placements {
    b = other.placements[index]
    if not a.figure.looks_like(b.figure) or a != Placement { ..b, figure: a.figure } {
      return false
    }
  }

  true
}

pub fn all_placements(sheets: [Sheet]) -> List<Placement> {
  sheets.flat_map(sheet => sheet.placements)
}
