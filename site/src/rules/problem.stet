// Why a brief can't be arranged, in words that say what to do about it.
import ./figure { Figure, Number, Scale }
import ./geometry { Extent }

pub type Problem =
  | number_taken(Number)
  | small_captions
  // `cause` is the figure whose lettering sets the scale, which may be a linked one.
  | too_large(figure: Figure, scale: Scale, cause: Number, room: Extent)
  | crowded(first: Number, last: Number)
  | locked(sheet_index: Int, conflict: Conflict)

// How a brief would disturb a locked sheet.
pub type Conflict =
  | limits
  | edited(Number)
  | intruder(Number)
  | shared_sheet(first: Number, last: Number)
  | shared_scale(locked: Number, scale: Scale, other: Number, needed: Scale)
  | two_scales(locked: Number, scale: Scale, other: Number, other_scale: Scale)
  | no_room(locked: Number, scale: Scale, other: Number)

pub data Refusal { problems: List<Problem> }

pub fn refuse_if_any(problems: List<Problem>) {
  if not problems.is_empty() { fail Refusal { problems } }
}

pub fn Problem.explain(self) -> Text {
  match self {
    :number_taken(number) => "There is already a {number.caption()}."
    :small_captions => "Captions are lettering too, so they can't be smaller than the minimum."
    :too_large(figure, scale, cause, room) => explain_size(figure, scale, cause, room)
    :crowded(first, last) => "FIGS. {first.text()} to {last.text()} have to share a sheet, and don't fit on one with readable lettering."
    :locked(index, conflict) => "Sheet {index + 1} is locked, and {conflict.explain()}."
  }
}

fn Conflict.explain(self) -> Text {
  match self {
    :limits => "these limits would change it"
    :edited(number) => "this would change {number.caption()} on it"
    :intruder(number) => "{number.caption()} would come between two of its figures"
    :shared_sheet(first, last) =>
      "FIGS. {first.text()} to {last.text()} would have to share a sheet"
    :shared_scale(locked, scale, other, needed) => "has {locked.caption()} at {scale}%. That shares a scale with {other.caption()}, which needs {needed}%"
    :two_scales(locked, scale, other, other_scale) => "has {locked.caption()} at {scale}%. That shares a scale with {other.caption()}, which is locked at {other_scale}%"
    :no_room(locked, scale, other) => "has {locked.caption()} at {scale}%. {other.caption()} shares that scale, which is too large for its own sheet"
  }
}

fn explain_size(figure: Figure, scale: Scale, cause: Number, room: Extent) -> Text {
  whose: Text = if cause == figure.number {
    "Its lettering"
  } else {
    "It shares a scale with {cause.caption()}, which"
  }

  standing = if figure.stays_upright { "an upright sheet" } else { "a sheet" }
  "{figure.number.caption()} doesn't fit {standing}. {whose} needs {scale}%, making it "
    + "{figure.extent_at(scale).text()}, and there is {room.text()} for a figure and its caption."
}
