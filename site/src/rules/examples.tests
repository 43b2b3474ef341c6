// Figures for tests.
import ./figure { Figure, FixedScale, Lettering, Number }
import ./geometry { Length }

// The id of FIG. 7 is 7, and that of FIG. 7A is 1007. With the usual lettering, a figure can shrink
// to 50% of its size.
pub fn drawn(label: Str, width: Length, height: Length, lettering: Lettering = 6.4) -> Figure {
  number = Number.parse(label) else panic("not a figure's number")
  Figure { id: number.whole + 1000 * number.letter, number, width, height, lettering }
}

pub fn fixed_at(scale: FixedScale, figure: Figure) -> Figure {
  Figure { ..figure, fixed_scale: scale }
}
