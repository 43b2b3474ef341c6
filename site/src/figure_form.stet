// What has been typed about one figure, and the brief that it leads to.
import ./artwork/png_header { DrawnSize }
import ./job { Job }
import ./rules/brief { Bond, Brief, Link }
import ./rules/editing
import ./rules/figure { Artwork, Figure, FixedScale, Kind, Lettering, Number }
import ./rules/geometry { Extent, Length, Mm, is_near, mm }
import ./rules/links { are_linked }
import ./rules/promises

// Why new artwork has emptied a form's lettering.
pub data Remeasure { old_outline: Text, stated: Extent? }

// All that "Same sheet as" or "Same scale as" shows: the figures' ids, and any text after them.
pub data LinkField { picked: List<Int> = [], typed: Text = "" }

// Text that's just another figure's number counts as picking it. Any other text gives none.
pub fn LinkField.ids(self, own_id: Int?, brief: Brief) -> List<Int>? {
  if @typed.is_blank() { return @picked }
  number = try Number.parse(@typed)
  named = try brief.figures.first_where(it => it.number == number and own_id != it.id)
  if @picked.has(named.id) { @picked } else { @picked + [named.id] }
}

pub table link_label(bond: Bond) -> Str {
  :sheet => "Same sheet as"
  :scale => "Same scale as"
}

// Why a form leads to no brief. It gives the first of these that applies.
pub type Mistake =
  | bad_number
  | unclear_links(List<Bond>)
  | bad_scale
  | stretched(suited_height: Mm)
  | unmeasured

pub fn Mistake.explain(self) -> Text {
  match self {
    :bad_number => "Give it a number from 1 to 999, with or without a letter, such as 7 or 7A."
    :unclear_links(bonds) => {
      fields = bonds.map(bond => "“{link_label(bond)}”").join(" and ")
      "In {fields}, type another figure's number, pick one from the list, or clear the text."
    }
    :bad_scale => "A fixed scale has to be a whole number from 10 to 400. Leave it blank to let the page choose."
    :stretched(height) =>
      "At that width, the artwork needs a height of {mm(height)} mm, to within 1%."
    :unmeasured => "Enter its width, height and lettering, with one decimal place at most, to see where it will go."
  }
}

// `id` is none for a figure that's being added.
pub data FigureForm {
  id: Int? = none,
  number: Text = "",
  renumbers: Bool = false,
  title: Text = "",
  kind: Kind = :mechanism,
  artwork: Artwork? = none,
  width: Length? = none,
  height: Length? = none,
  lettering: Lettering? = none,
  stays_upright: Bool = false,
  // This is kept as it's typed, so that a mistake isn't taken for a blank.
  fixed_scale: Text = "",
  same_sheet: LinkField = LinkField {},
  same_scale: LinkField = LinkField {},
  remeasure: Remeasure? = none,
}

// A new figure most likely follows the last, and has the same lettering.
pub fn FigureForm.next_in(brief: Brief) -> FigureForm {
  last = brief.figures.last() else return FigureForm { number: "1" }
  FigureForm { number: last.number.next_whole()?.text() else "", lettering: last.lettering }
}

pub fn FigureForm.about(figure: Figure, brief: Brief) -> FigureForm {
  FigureForm {
    id: figure.id,
    number: figure.number.text(),
    title: figure.title,
    kind: figure.kind,
    artwork: figure.artwork,
    width: figure.width,
    height: figure.height,
    lettering: figure.lettering,
    stays_upright: figure.stays_upright,
    fixed_scale: if figure.fixed_scale is some(scale) { "{scale}" } else { "" },
    same_sheet: LinkField { picked: links.partners(brief, :sheet, figure.id).map(it => it.id) },
    same_scale: LinkField { picked: links.partners(brief, :scale, figure.id).map(it => it.id) },
  }
}

pub fn FigureForm.attach(edit self, digest: Text, size: DrawnSize) {
  claim @artwork?.digest == digest
  claim if size.outline is some(stated) {
    is_taken_from(@width, stated.width) and is_taken_from(@height, stated.height)
  } else {
    @width == old @width and @height == old @height
  }

  // Lettering that was measured at one size is never taken for the lettering at another.
  spec is_unmeasured = old @width is none and old @height is none
  spec is_same_size = size.outline is some(stated)
    and is_within_a_hundredth(stated.width, old @width)
    and is_within_a_hundredth(stated.height, old @height)
  claim if is_unmeasured or is_same_size {
    @lettering == old @lettering
  } else {
    @lettering is none
  }

  @artwork = size.artwork(digest)
  if @lettering is none and edit @remeasure is some(pending) {
    pending.stated = size.outline
  } else if @outline_text() is some(old_outline) and not @is_about(size.outline) {
    (@lettering, @remeasure) = (none, Remeasure { old_outline, stated: size.outline })
  } else {
    @remeasure = none
  }

  if size.outline is some(stated) {
    (@width, @height) = (Length.of(stated.width), Length.of(stated.height))
  }
}

fn FigureForm.outline_text(self) -> Text? {
  match (@width, @height) {
    (some(width), some(height)) => Extent { width, height }.text()
    (some(width), none) => "{mm(width)} mm wide"
    (none, some(height)) => "{mm(height)} mm high"
    (none, none) => none
  }
}

fn FigureForm.is_about(self, size: Extent?) -> Bool {
  (some(stated), some(width), some(height)) = (size, @width, @height) else return false
  is_near(stated.width, width) and is_near(stated.height, height)
}

// A field is only left blank for a length that it can't hold.
spec fn is_taken_from(field: Length?, stated: Mm) -> Bool {
  if field is some(length) { length == stated } else { stated < 0.1 or stated > 10_000.0 }
}

spec fn is_within_a_hundredth(length: Mm, of: Length?) -> Bool {
  of is some(other) and other.units * 99 <= length.units * 100 <= other.units * 101
}

fn read_scale(typed: Str) -> FixedScale? { FixedScale.of(try typed.trim().parse_digits(10)) }

pub fn FigureForm.has_bad_scale(self) -> Bool {
  not @fixed_scale.is_blank() and read_scale(@fixed_scale) is none
}

// Returns none while something is missing or mistyped.
pub fn FigureForm.figure(self, job: Job) -> Figure? {
  claim if result is some(figure) and figure.fixed_scale is none { @fixed_scale.is_blank() }

  if @has_bad_scale() { return none }
  Figure {
    id: @id else job.unused_id(),
    number: try Number.parse(@number),
    title: @title.trim(),
    kind: @kind,
    artwork: @artwork,
    width: try @width,
    height: try @height,
    lettering: try @lettering,
    stays_upright: @stays_upright,
    fixed_scale: read_scale(@fixed_scale),
  }
}

// The height that suits the artwork at this width, if what's entered is over 1% away from it.
pub fn FigureForm.unstretched_height(self) -> Mm? {
  (try @artwork).unstretched_height(try @width, @height)
}

pub fn FigureForm.taken_number(self, brief: Brief) -> Number? {
  number = try Number.parse(@number)
  if brief.figures.any(it => it.number == number and @id != it.id) { number } else { none }
}

pub fn FigureForm.brief(self, job: Job) -> Brief fails Mistake {
  claim succeeds
    == (@figure(job) is some(figure)
      and promises.suits_its_artwork(figure)
      and is_understood(@same_sheet, figure.id, job.set.brief.figures)
      and is_understood(@same_scale, figure.id, job.set.brief.figures))
  claim if succeeds { result.office == job.set.brief.office }
  claim if succeeds and @figure(job) is some(figure) {
    makes_all_shown(result.links, :sheet, figure.id, @same_sheet, job.set.brief.figures)
      and makes_all_shown(result.links, :scale, figure.id, @same_scale, job.set.brief.figures)
  }

  if Number.parse(@number) is none { fail Mistake.bad_number }
  (same_sheet, same_scale) = @linked_ids(job.set.brief)
  if @has_bad_scale() { fail Mistake.bad_scale }
  if @height is not none and @unstretched_height() is some(height) {
    fail Mistake.stretched(height)
  }

  figure = @figure(job) else fail Mistake.unmeasured

  var brief = job.set.brief
  if @renumbers {
    editing.put_and_renumber(edit brief, figure)
  } else {
    editing.put(edit brief, figure)
  }

  links.set_partners(edit brief, :sheet, figure.id, same_sheet)
  links.set_partners(edit brief, :scale, figure.id, same_scale)
  brief
}

// The figures that it's to share a sheet with, and those that it's to share a scale with.
fn FigureForm.linked_ids(self, brief: Brief) -> (List<Int>, List<Int>) {
  match (@same_sheet.ids(@id, brief), @same_scale.ids(@id, brief)) {
    (some(same_sheet), some(same_scale)) => (same_sheet, same_scale)
    (none, some(_)) => fail Mistake.unclear_links([:sheet])
    (some(_), none) => fail Mistake.unclear_links([:scale])
    (none, none) => fail Mistake.unclear_links([:sheet, :scale])
  }
}

spec fn is_understood(field: LinkField, id: Int, listed: [Figure]) -> Bool {
  field.typed.is_blank()
    or any other in listed { Number.parse(field.typed) == other.number and other.id != id }
}

// A typed number is the one that its figure has in `listed`, before any renumbering.
spec fn makes_all_shown(
  made: [Link],
  bond: Bond,
  id: Int,
  field: LinkField,
  listed: [Figure],
) -> Bool {
  (every other in field.picked { other == id or are_linked(made, bond, id, other) })
    and (field.typed.is_blank() or any other in listed {
      Number.parse(field.typed) == other.number and are_linked(made, bond, id, other.id)
    })
}
