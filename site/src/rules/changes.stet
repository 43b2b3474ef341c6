// The sheets that differ between two sets, which are the ones to print and send again.
import ./drawing_set { DrawingSet }
import ./figure { Number }
import ./promises
import ./sheet { Sheet }

// `index` is a sheet's place in the later set, and `was` a place in the earlier. Each sheet is
// headed with its number and the total, and `renumbered` says that nothing else differs.
// `recaptioned` says that its figures' numbers do, and at most that heading besides.
pub type Change =
  | renumbered(index: Size, was: Size)
  | recaptioned(index: Size, was: Size)
  | redrawn(index: Size, was: Size)
  | added(index: Size)
  | withdrawn(was: Size)

pub fn Change.index(self) -> Size? {
  match self {
    :renumbered(index, _) | :recaptioned(index, _) | :redrawn(index, _) | :added(index) => index
    :withdrawn(_) => none
  }
}

pub fn changes_between(before: DrawingSet, after: DrawingSet) -> List<Change> {
  claim every index in 0..after.sheets.size {
    result.any(change => change.index() == index) == not promises.is_unchanged(before, after, index)
  }

  // An earlier sheet that has no twin is replaced by at most one later sheet, or else withdrawn.
  var unmatched = List<Size>()
  for was, sheet in before.sheets {
    if twin_of(sheet, before, after) is none { unmatched.push(was) }
  }

  var changes = List<Change>()
  for index, _ in after.sheets {
    if not is_unchanged(before, after, index) {
      changes.push(classify(before, after, index, edit unmatched))
    }
  }

  for was in unmatched { changes.push(:withdrawn(was)) }

  changes
}

fn is_unchanged(before: DrawingSet, after: DrawingSet, index: Size) -> Bool {
  require index < after.sheets.size
  claim result == promises.is_unchanged(before, after, index)

  before.brief.office.format == after.brief.office.format
    and before.sheets.size == after.sheets.size
    and are_twins(before.sheets[index], before, after.sheets[index], after)
}

// A figure that has taken another's number may look just like it, but it's no twin.
fn are_twins(one: Sheet, home: DrawingSet, other: Sheet, other_home: DrawingSet) -> Bool {
  one.looks_like(other)
    and not is_renumbered_in(one, other_home)
    and not is_renumbered_in(other, home)
}

fn is_renumbered_in(sheet: Sheet, set: DrawingSet) -> Bool {
  sheet.placements.any(
    placed => set.brief.figures.any(
      it => it.id == placed.figure.id and it.number != placed.figure.number
    )
  )
}

fn classify(
  before: DrawingSet,
  after: DrawingSet,
  index: Size,
  edit unmatched: List<Size>,
) -> Change {
  claim result.index() == index

  sheet = after.sheets[index]
  if twin_of(sheet, after, before) is some(twin) { return :renumbered(index, twin) }
  related = unmatched.filter(was => in_common(sheet, before.sheets[was]) > 0)
  closest = related.max_by(was => in_common(sheet, before.sheets[was])) else return :added(index)
  unmatched.retain(was => was != closest)
  if before.brief.office.format == after.brief.office.format
      and differs_only_in_numbers(before.sheets[closest], sheet) {
    return :recaptioned(index, closest)
  }

  :redrawn(index, closest)
}

// New numbers may have put the figures in another order.
fn differs_only_in_numbers(was: Sheet, now: Sheet) -> Bool {
  var restored = now
  for edit placed in restored.placements {
    earlier = was.placement_of(placed.figure.id) else return false
    if earlier.figure.number != placed.figure.number {
      (placed.figure.number, placed.caption) = (earlier.figure.number, earlier.caption)
    }
  }

  restored.placements.sort_by(placed => placed.figure.number.rank())
  restored.looks_like(was)
}

// Where `other` has a sheet that looks like this one of `home`'s.
fn twin_of(sheet: Sheet, home: DrawingSet, other: DrawingSet) -> Size? {
  if home.brief.office.format != other.brief.office.format { return none }
  other.sheets.find_where(it => are_twins(sheet, home, it, other))
}

fn in_common(a: Sheet, b: Sheet) -> Int { a.placements.count(placed => b.has(placed.figure.id)) }

pub data Renumbering { was: Number, now: Number }

// The figures that have new numbers, in their present order.
pub fn renumberings(before: DrawingSet, after: DrawingSet) -> List<Renumbering> {
  numbers = Map.of(before.brief.figures, figure => (figure.id, figure.number))
  after.brief.figures
    .map(figure => Renumbering {
      was: numbers.get(figure.id) else figure.number,
      now: figure.number,
    })
    .filter(it => it.was != it.now)
}
