// A pen that draws along a figure's main axis, so that one sketch suits wide and tall outlines. A
// point is how far it is along that axis, and then how far it is to one side.
import math { tau }

pub type Point = (F64, F64)

// A `solid` shape hides what was drawn before it.
pub type Ink = solid | fine | chain

pub data Stroke { ink: Ink, points: List<Point> }

// `start` is where the axis starts, and `marks` are the places that numerals point at.
pub data Pen {
  start: Point,
  length: F64,
  breadth: F64,
  runs_down: Bool,
  strokes: List<Stroke> = [],
  marks: List<Point> = [],
}

pub fn Pen.in_outline(self, point: Point) -> Point {
  (along, aside) = point
  if @runs_down {
    (@start.0 + aside, @start.1 + along)
  } else {
    (@start.0 + along, @start.1 + aside)
  }
}

pub fn Pen.draw(edit self, ink: Ink, points: [Point]) {
  stroke = Stroke { ink, points: points.map(point => @in_outline(point)) }
  @strokes.push(stroke)
}

pub fn Pen.mark(edit self, point: Point) { @marks.push(point) }

pub fn Pen.rectangle(edit self, from: Point, to: Point) {
  @draw(:solid, [from, (to.0, from.1), to, (from.0, to.1)])
}

// Angles are in whole turns.
pub fn orbit(centre: Point, radii: Point, turn: F64) -> Point {
  (centre.0 + radii.0 * (turn * tau).cos(), centre.1 + radii.1 * (turn * tau).sin())
}

pub fn arc(centre: Point, radii: Point, from: F64 = 0.0, to: F64 = 1.0) -> List<Point> {
  List.filled_by(41, step => orbit(centre, radii, from + (to - from) * F64(step) / 40.0))
}

pub fn Pen.circle(edit self, centre: Point, radius: F64, ink: Ink = :solid) {
  @draw(ink, arc(centre, (radius, radius)))
}

// How flat a circle looks in a perspective view.
pub const tilt = 0.3

// A cylinder on the axis, with its face toward the start and its side shaded.
pub fn Pen.drum(edit self, from: F64, to: F64, radius: F64) {
  radii = (radius * tilt, radius)
  @draw(:solid, arc((to, 0.0), radii, from: -0.25, to: 0.25) + [(from, radius), (from, -radius)])
  for turn in [-0.19, -0.16, 0.07, 0.11, 0.14, 0.165, 0.19] {
    @draw(:fine, [orbit((from, 0.0), radii, turn), orbit((to, 0.0), radii, turn)])
  }

  @draw(:solid, arc((from, 0.0), radii))
}

// A rectangle that has been cut through. The lines of neighbouring ones meet.
pub fn Pen.hatch(edit self, from: Point, to: Point) {
  spacing = max(@breadth, @length / 4.0) / 18.0
  var sum = ((from.0 + from.1) / spacing).ceil() * spacing
  while sum < to.0 + to.1 {
    (first, last) = (max(from.0, sum - to.1), min(to.0, sum - from.1))
    @draw(:fine, [(first, sum - first), (last, sum - last)])
    sum += spacing
  }
}

// Two rules that stand for the words in a box.
pub fn Pen.words(edit self, centre: Point, width: F64, spacing: F64) {
  for (half, down) in [(width / 2.0, -spacing / 2.0), (width / 3.0, spacing / 2.0)] {
    (x, y) = @in_outline(centre)
    @strokes.push(Stroke { ink: :fine, points: [(x - half, y + down), (x + half, y + down)] })
  }
}

// How many equal parts the axis has, if each is about this many breadths long, and their length.
pub fn Pen.divide(self, breadths: F64) -> (Int, F64) {
  count = (@length / @breadth / breadths).to_int_clamped(3, 12)
  (count, @length / F64(count))
}
