// Why a brief can't be arranged, in words that say what to do about it.
import ./figure { Figure, Number, Scale }
import ./geometry { Extent }

pub type Problem =
  | number_taken(Number)
  | small_captions
  // `cause` is the figure whose lettering or fixed scale sets the scale, which may be a linked one.
  | too_large(figure: Figure, scale: Scale, cause: Figure, room: Extent)
  | crowded(first: Number, last: Number, fixed: List<Fixed>)
  // `finest` has the smallest lettering of the figures that share the scale.
  | fixed_too_small(fixed: Fixed, finest: Number, needed: Scale)
  | fixed_differently(one: Fixed, other: Fixed)
  | locked(sheet_index: Int, conflict: Conflict)

// A figure that has a fixed scale.
pub data Fixed { number: Number, scale: Scale }

pub fn Fixed.of(figure: Figure) -> Fixed? {
  Fixed { number: figure.number, scale: try figure.fixed_scale }
}

fn Fixed.text(self) -> Text { "{@number.caption()} is fixed at {@scale}%" }

// Why a redo can't leave a locked sheet just as it prints. An amendment tells the first two apart
// more finely, by the `Cause` in amendment.stet.
pub type Conflict = limits | edited(Number) | clash(Clash)

// What keeps a locked sheet from staying, in a redo and in an amendment alike.
pub type Clash =
  | intruder(Number)
  | shared_sheet(first: Number, last: Number)
  | shared_scale(locked: Number, scale: Scale, other: Number, needed: Scale)
  | two_scales(locked: Number, scale: Scale, other: Number, other_scale: Scale)
  | no_room(locked: Number, scale: Scale, other: Number)
  | rescaled(scale: Scale, fixed: Fixed)
  | linked_to_fixed(locked: Number, scale: Scale, other: Fixed)

pub data Refusal { problems: List<Problem> }

pub fn refuse_if_any(problems: List<Problem>) {
  if not problems.is_empty() { fail Refusal { problems } }
}

pub fn Problem.explain(self) -> Text {
  match self {
    :number_taken(number) => "There is already a {number.caption()}."
    :small_captions => "Captions are lettering too, so they can't be smaller than the minimum."
    :too_large(figure, scale, cause, room) => explain_size(figure, scale, cause, room)
    :crowded(first, last, fixed) => explain_crowding(first, last, fixed)
    :fixed_too_small(fixed, finest, needed) => explain_lettering(fixed, finest, needed)
    :fixed_differently(one, other) => "{one.text()} and {other.text()}, but they share a scale."
    :locked(index, conflict) => "Sheet {index + 1} is locked, and {conflict.explain()}."
  }
}

pub fn Conflict.explain(self) -> Text {
  match self {
    :limits => "these limits would change it"
    :edited(number) => "this would change {number.caption()} on it"
    :clash(clash) => clash.explain()
  }
}

pub fn Clash.explain(self) -> Text {
  match self {
    :intruder(number) => "{number.caption()} would come between two of its figures"
    :shared_sheet(first, last) =>
      "FIGS. {first.text()} to {last.text()} would have to share a sheet"
    :shared_scale(locked, scale, other, needed) => "has {locked.caption()} at {scale}%. That shares a scale with {other.caption()}, which needs {needed}%"
    :two_scales(locked, scale, other, other_scale) => "has {locked.caption()} at {scale}%. That shares a scale with {other.caption()}, which is locked at {other_scale}%"
    :no_room(locked, scale, other) => "has {locked.caption()} at {scale}%. {other.caption()} shares that scale, which is too large for its own sheet"
    :rescaled(scale, fixed) =>
      "{fixed.number.caption()} would go from {scale}% to a fixed {fixed.scale}%"
    :linked_to_fixed(locked, scale, other) => "has {locked.caption()} at {scale}%. That shares a scale with {other.number.caption()}, which is fixed at {other.scale}%"
  }
}

fn explain_size(figure: Figure, scale: Scale, cause: Figure, room: Extent) -> Text {
  why: Text = match (cause.id == figure.id, cause.fixed_scale) {
    (true, none) => "Its lettering needs"
    (true, some(_)) => "Its scale is fixed at"
    (false, none) => "It shares a scale with {cause.number.caption()}, which needs"
    (false, some(_)) => "It shares a scale with {cause.number.caption()}, which is fixed at"
  }

  standing = if figure.stays_upright { "an upright sheet" } else { "a sheet" }
  "{figure.number.caption()} doesn't fit {standing}. {why} {scale}%, making it "
    + "{figure.extent_at(scale).text()}, and there is {room.text()} for a figure and its caption."
}

fn explain_crowding(first: Number, last: Number, fixed: [Fixed]) -> Text {
  proviso: Text = if fixed.is_empty() {
    ""
  } else {
    " while {fixed.map(it => it.text()).join(" and ")}"
  }

  "FIGS. {first.text()} to {last.text()} have to share a sheet, and don't fit on one with readable lettering{proviso}."
}

fn explain_lettering(fixed: Fixed, finest: Number, needed: Scale) -> Text {
  whose: Text = if finest == fixed.number {
    "its lettering"
  } else {
    "it shares that scale with {finest.caption()}, whose lettering"
  }

  "{fixed.text()}, but {whose} needs {needed}% to reach the minimum."
}
