// A figure as the illustrator drew it, and what a scale does to it.
import ./geometry { Extent, Length, Mm, is_near }
import ./promises

pub const max_number = 999

// The number of FIG. 7 has the letter 0, and that of FIG. 7B has the letter 2.
pub data Number { whole: Int, letter: Int = 0 } where 1 <= whole <= max_number and 0 <= letter <= 26

// Figure order is the order of these: 7, 7A, 7B, 8.
pub fn Number.rank(self) -> Int { @whole * 27 + @letter }

pub fn Number.text(self) -> Text {
  if @letter == 0 { "{@whole}" } else { "{@whole}{Char(u8(64 + @letter))}" }
}

pub fn Number.caption(self) -> Text { "FIG. {@text()}" }

pub fn Number.next_whole(self) -> Number? {
  if @whole < max_number { Number { whole: @whole + 1 } } else { none }
}

pub fn Number.next_letter(self) -> Number? {
  if @letter < 26 { Number { whole: @whole, letter: @letter + 1 } } else { none }
}

// Reads "7", "7b" or "Fig. 7B".
pub fn Number.parse(typed: Str) -> Number? {
  upper = typed.trim().upper_ascii()
  text = (upper.strip_prefix("FIG.") else upper.strip_prefix("FIG") else upper).trim()
  last = try text.bytes.last()
  letter = if last is 'A'..='Z' { Int(last) - 64 } else { 0 }
  digits = if letter == 0 { text } else { text.first_bytes(text.size - 1) }
  whole = try digits.parse_digits(10)
  if 1 <= whole <= max_number { Number { whole, letter } } else { none }
}

// The height of a capital letter or a digit.
pub type Lettering = Mm where 0.1 <= it <= 100.0, "Enter 0.1 to 100 mm."

// A whole percentage of the size that a figure was drawn at. The top is what the smallest lettering
// needs in order to reach the largest minimum.
pub type Scale = Int where 1 <= it <= 100_000

// A scale that the illustrator asks for.
pub type FixedScale = Int where 10 <= it <= 400

// What a figure shows, which only decides the sketch that stands in for it.
pub table Kind | label: Str {
  blank        | "Outline only"
  perspective  | "Perspective view"
  mechanism    | "Mechanism"
  section      | "Section"
  exploded     | "Exploded view"
  flowchart    | "Flowchart"
  diagram      | "Block diagram"
  graph        | "Graph"
}

// A picture of the drawing, and its size in square pixels, which gives its shape.
pub data Artwork { digest: Text, across: u32, down: u32 } where across > 0 and down > 0

// The height that suits it at this width, unless `height` is already within 1% of that.
pub fn Artwork.unstretched_height(self, width: Length, height: Length?) -> Mm? {
  wanted = Mm.units((2 * width.units * @down + @across) / (2 * Int(@across)))
  if height is some(given) and is_near(given, wanted) { none } else { wanted }
}

// `width` and `height` are the outline, a box round the whole drawing with its numerals.
pub data Figure {
  key id: Int,
  number: Number,
  title: Text = "",
  kind: Kind = :blank,
  artwork: Artwork? = none,
  width: Length,
  height: Length,
  lettering: Lettering,
  stays_upright: Bool = false,
  fixed_scale: FixedScale? = none,
}

pub fn Figure.name(self) -> Text { "{@number.caption()} {@title}".trim() }

// The height that would suit the figure's artwork, if its own is over 1% away from that.
pub fn Figure.unstretched_height(self) -> Mm? {
  claim (result is none) == promises.suits_its_artwork(self)

  (try @artwork).unstretched_height(@width, @height)
}

// The smallest scale at which the figure's lettering still reaches `minimum`.
pub fn Figure.least_scale(self, minimum: Lettering) -> Scale {
  claim @lettering * result >= minimum * 100
  claim @lettering * (result - 1) < minimum * 100

  (minimum.units * 100).ceil_div(@lettering.units)
}

pub fn Figure.allows(self, scale: Scale) -> Bool { (@fixed_scale else scale) == scale }

// The room that the figure takes, which is rounded up so that the drawing never sticks out of it.
pub fn Figure.extent_at(self, scale: Scale) -> Extent {
  Extent { width: scaled_up(@width, scale), height: scaled_up(@height, scale) }
}

fn scaled_up(length: Length, scale: Scale) -> Mm {
  claim 0 <= result.units * 100 - length.units * scale < 100

  Mm.units((length.units * scale).ceil_div(100))
}

// The height of the smallest lettering on paper, which is rounded down so that it never flatters.
pub fn Figure.lettering_at(self, scale: Scale) -> Mm {
  claim 0 <= @lettering.units * scale - result.units * 100 < 100

  Mm.units(@lettering.units * scale / 100)
}

// Whether the two would print alike at one scale. A title and a sketch are only for the
// illustrator.
pub fn Figure.looks_like(self, other: Figure) -> Bool {
  self == Figure {
    ..other,
    id: @id,
    title: @title,
    kind: @kind,
    stays_upright: @stays_upright,
    fixed_scale: @fixed_scale,
  }
}
