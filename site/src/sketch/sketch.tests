import ../rules/examples { drawn }
import ../rules/figure { Kind }

fn stays_inside(figure: Figure) -> Bool {
  sketch = Sketch(figure, 100)
  points = sketch.strokes.flat_map(it => it.points) + sketch.numerals.map(it => it.centre)
  points.all(((x, y)) => 0.0 <= x <= float(figure.width) and 0.0 <= y <= float(figure.height))
}

test "a sketch stays inside its outline" (figure: Figure) { expect stays_inside(figure) }

test "the sketch of a sliver stays inside its outline" {
  for kind in Kind.all {
    expect stays_inside(Figure { ..drawn("1", 140.1, 0.7, lettering: 0.1), kind })
    expect stays_inside(Figure { ..drawn("1", 4.8, 1243.2, lettering: 0.1), kind })
  }
}
