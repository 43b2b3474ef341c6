// Sentences about sheets and how they've changed.
import ./amendment { Reopening, in_general }
import ./changes { Change, changes_between, renumberings }
import ./drawing_set { DrawingSet }
import ./figure { Figure }
import ./sheet { Placement, Sheet }

// As in "FIG. 3" or "FIGS. 3, 4, 4A".
pub fn captions(figures: [Figure]) -> Text {
  numbers = figures.map(figure => figure.number.text()).join(", ")
  if figures.size == 1 { "FIG. {numbers}" } else { "FIGS. {numbers}" }
}

pub fn subject(change: Change) -> Text {
  match change {
    :renumbered(index, _) | :recaptioned(index, _) | :redrawn(index, _) | :added(index) =>
      "Sheet {index + 1}"
    :withdrawn(was) => "Old sheet {was + 1}"
  }
}

pub table verdict(change: Change) -> Literal {
  :renumbered(..)  => "renumbered"
  :recaptioned(..) => "recaptioned"
  :redrawn(..)     => "redrawn"
  :added(_)        => "new"
  :withdrawn(_)    => "withdrawn"
}

pub fn detail(change: Change, before: DrawingSet, after: DrawingSet) -> Text {
  match change {
    :renumbered(index, was) => "{before.heading(was)} is now {after.heading(index)}."
    :added(index) => "Has {captions(after.sheets[index].figures())}."
    :withdrawn(was) => "Had {former_captions(before.sheets[was].figures(), after)}."
    :recaptioned(index, was) | :redrawn(index, was) => {
      var notes = List<Text>()
      if index != was { notes.push("Was sheet {was + 1}.") }
      if before.brief.office.format != after.brief.office.format {
        notes.push("The paper, margins or captions are new.")
      }

      notes.append(differences(before.sheets[was], after.sheets[index], after))
      notes.join(" ")
    }
  }
}

// Names figures of the earlier set, whose numbers may have gone to others since.
fn former_captions(figures: [Figure], after: DrawingSet) -> Text {
  is_reused = figures.any(
    was => after.brief.figures.any(now => now.number == was.number and now.id != was.id)
  )
  if is_reused { "the old {captions(figures)}" } else { captions(figures) }
}

fn differences(was: Sheet, now: Sheet, after: DrawingSet) -> List<Text> {
  var notes = List<Text>()
  gained = now.figures().filter(figure => not was.has(figure.id))
  lost = was.figures().filter(figure => not now.has(figure.id))
  if not gained.is_empty() { notes.push("Gains {captions(gained)}.") }
  if not lost.is_empty() { notes.push("Loses {former_captions(lost, after)}.") }
  if was.is_sideways != now.is_sideways {
    notes.push(if now.is_sideways { "Now sideways." } else { "Now upright." })
  }

  for placed in now.placements {
    earlier = was.placement_of(placed.figure.id) else continue
    notes.append(figure_differences(earlier, placed))
  }

  if notes.is_empty() and not was.looks_like(now) { notes.push("Its figures have moved.") }
  notes
}

fn figure_differences(was: Placement, now: Placement) -> List<Text> {
  var notes = List<Text>()
  name = now.figure.number.caption()
  if was.figure.number != now.figure.number {
    notes.push("{name} was {was.figure.number.caption()}.")
  }

  if not was.figure.looks_like(Figure { ..now.figure, number: was.figure.number }) {
    notes.push("{name} is revised.")
  }

  if was.scale != now.scale { notes.push("{name} goes from {was.scale}% to {now.scale}%.") }
  notes
}

pub const renumbered_heading = "Renumbered figures"

// What has to be corrected in the application's text.
pub fn renumbered_figures(before: DrawingSet, after: DrawingSet) -> List<Text> {
  renumberings(before, after).map(it => "{it.was.caption()} is now {it.now.caption()}")
}

// The whole list, to paste into a message to the attorney.
pub fn report(changes: [Change], before: DrawingSet, after: DrawingSet) -> List<Text> {
  sheets =
    changes.map(change => "{subject(change)}, {verdict(change)}: {detail(change, before, after)}")
  figures = renumbered_figures(before, after)
  if figures.is_empty() { sheets } else { sheets + [renumbered_heading] + figures }
}

// One step's effect in brief, as in "13 sheets, up from 12. Sheets 5, 6 change."
pub fn forecast(before: DrawingSet, after: DrawingSet) -> Text {
  var notes: List<Text> = [sheet_count(before, after)]
  changes = changes_between(before, after)
  redone = changes
    .filter(it => it is not :renumbered(..))
    .filter_map(it => it.index())
    .map(index => "{index + 1}")
  renumbered = changes.count(it => it is :renumbered(..))
  if changes.is_empty() { notes.push("No sheet changes.") }
  if redone.size == 1 { notes.push("Sheet {redone[0]} changes.") }
  if redone.size > 1 { notes.push("Sheets {redone.join(", ")} change.") }
  if renumbered > 0 {
    notes.push("{renumbered.with_noun("other is", "others are")} only renumbered.")
  }

  notes.join(" ")
}

pub fn sheet_count(before: DrawingSet, after: DrawingSet) -> Text {
  (was, now) = (before.sheets.size, after.sheets.size)
  total = now.with_noun("sheet", "sheets")
  if now == was { return "Still {total}." }
  "{total}, {if now > was { "up" } else { "down" }} from {was}."
}

// As in "Sheet 2" or "Sheets 1, 2, 4 to 20". The indexes have to be in order.
pub fn sheet_numbers(indexes: [Size]) -> Text {
  var parts = List<Text>()
  for first in indexes.filter(it => it == 0 or not indexes.has(it - 1)) {
    var last = first
    while indexes.has(Size(last + 1)) { last += 1 }
    parts.push(match last - first {
      0 => "{first + 1}"
      1 => "{first + 1}, {last + 1}"
      else => "{first + 1} to {last + 1}"
    })
  }

  "{if indexes.size == 1 { "Sheet" } else { "Sheets" }} {parts.join(", ")}"
}

expect sheet_numbers([1]) == "Sheet 2"
expect sheet_numbers([0, 1, 3, 5, 6, 7]) == "Sheets 1, 2, 4, 6 to 8"

// Sheets that are reopened for the same kind of cause share a line, so there are never many.
pub fn reopenings(reopened: [Reopening]) -> List<Text> {
  var alike = Map<Text, List<Reopening>>()
  for it in reopened { alike.get_or_insert(in_general(it.cause), []).push(it) }
  alike.map((general, group) => {
    cause: Text = if group is [only] { only.cause.explain() } else { general }
    "{sheet_numbers(group.map(it => it.index))}: {cause}."
  })
}
