// Figures for tests.
import ./figure { Figure, FixedScale, Lettering, Number }
import ./geometry { Length }

// The id of FIG. 7 is 7, and that of FIG. 7A is 1007. With the usual lettering, a figure can shrink
// to 50% of its size.
pub fn drawn(label: Str, width: Length, height: Length, lettering: Lettering = 6.4) -> Figure {
  number = Number.parse(label) else panic("not a figure's number")
  Figure { id: number.whole + 1000 * number.letter, number, width, height, lettering }
}

// Two of these fill a sheet, at 100%. They could shrink to 80%.
pub fn half(number: Str) -> Figure { drawn(number, 170.0, 115.0, lettering: 4.0) }

// Two of these fill a sheet too, but their lettering is already at the minimum.
pub fn unshrinkable_half(number: Str) -> Figure { Figure { ..half(number), lettering: 3.2 } }

pub fn fixed_at(scale: FixedScale, figure: Figure) -> Figure {
  Figure { ..figure, fixed_scale: scale }
}
