// The sheets that differ between two sets, which are the ones to print and send again.
import ./drawing_set { DrawingSet }
import ./promises
import ./sheet { Sheet }

// `index` is a sheet's place in the later set, and `was` a place in the earlier. Each sheet is
// headed with its number and the total, and `renumbered` says that nothing else differs.
pub type Change =
  | renumbered(index: Size, was: Size)
  | redrawn(index: Size, was: Size)
  | added(index: Size)
  | withdrawn(was: Size)

pub fn Change.index(self) -> Size? {
  match self {
    :renumbered(index, _) | :redrawn(index, _) | :added(index) => index
    :withdrawn(_) => none
  }
}

pub fn changes_between(before: DrawingSet, after: DrawingSet) -> List<Change> {
  claim every index in 0..after.sheets.size {
    result.any(change => change.index() == index)
      == not promises.prints_the_same(before, after, index)
  }

  // An earlier sheet that has no twin is replaced by at most one later sheet, or else withdrawn.
  var unmatched = List<Size>()
  for was, sheet in before.sheets {
    if twin_of(sheet, before, after) is none { unmatched.push(was) }
  }

  var changes = List<Change>()
  for index, _ in after.sheets {
    if not is_unchanged(before, after, index) {
      changes.push(classify(before, after, index, edit unmatched))
    }
  }

  for was in unmatched { changes.push(:withdrawn(was)) }

  changes
}

fn is_unchanged(before: DrawingSet, after: DrawingSet, index: Size) -> Bool {
  require index < after.sheets.size
  claim result == promises.prints_the_same(before, after, index)

  before.brief.office.format == after.brief.office.format
    and before.sheets.size == after.sheets.size
    and before.sheets[index].looks_like(after.sheets[index])
}

fn classify(
  before: DrawingSet,
  after: DrawingSet,
  index: Size,
  edit unmatched: List<Size>,
) -> Change {
  claim result.index() == index

  sheet = after.sheets[index]
  if twin_of(sheet, after, before) is some(twin) { return :renumbered(index, twin) }
  related = unmatched.filter(was => in_common(sheet, before.sheets[was]) > 0)
  closest = related.max_by(was => in_common(sheet, before.sheets[was])) else return :added(index)
  unmatched.retain(was => was != closest)
  :redrawn(index, closest)
}

// Where `other` has a sheet that looks like this one of `home`'s.
fn twin_of(sheet: Sheet, home: DrawingSet, other: DrawingSet) -> Size? {
  if home.brief.office.format != other.brief.office.format { return none }
  other.sheets.find_where(it => it.looks_like(sheet))
}

fn in_common(a: Sheet, b: Sheet) -> Int { a.placements.count(placed => b.has(placed.figure.id)) }
