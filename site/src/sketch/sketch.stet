// A stand-in for a figure that has no artwork yet. Its lines are made up, but its numerals have
// their true size, so the illustrator can see what a scale does to them.
import random
import ../rules/figure { Figure, Scale }
import ../rules/geometry { float }
import ./pen { Pen, Point, Stroke }
import ./subjects

pub data Numeral { value: Int, centre: Point }

// Points are in millimetres of paper, from the top left corner of the outline.
pub data Sketch { strokes: List<Stroke> = [], numerals: List<Numeral> = [] }

pub fn Sketch.new(figure: Figure, scale: Scale) -> Sketch {
  extent = figure.extent_at(scale)
  (width, height) = (float(extent.width), float(extent.height))
  runs_down = figure.kind is :perspective or height > width and figure.kind is not :graph
  (length, breadth) = if runs_down { (height, width) } else { (width, height) }

  // Numerals go in a band along each side of the axis.
  lettering = float(figure.lettering_at(scale))
  band = lettering * (if runs_down { 2.6 } else { 2.0 })
  if min(length, breadth) < band * 3.0 { return Sketch {} }

  inset = lettering / 4.0
  start = if runs_down { (width / 2.0, inset) } else { (inset, height / 2.0) }
  var pen = Pen { start, length: length - inset * 2.0, breadth: breadth - band * 2.0, runs_down }
  draw_subject(edit pen, figure)
  numerals = call_out(edit pen, band)
  Sketch { strokes: pen.strokes, numerals }
}

fn draw_subject(edit pen: Pen, figure: Figure) {
  var dice = random.new(u64(figure.width.units * 7 + figure.height.units))
  match figure.kind {
    :blank => pen.mark((pen.length / 2.0, 0.0))
    :perspective => subjects.perspective(edit pen, edit dice)
    :mechanism => subjects.mechanism(edit pen, edit dice)
    :section => subjects.section(edit pen, edit dice)
    :exploded => subjects.exploded(edit pen, edit dice)
    :flowchart => subjects.flowchart(edit pen)
    :diagram => subjects.diagram(edit pen, edit dice)
    :graph => subjects.graph(edit pen, edit dice)
  }
}

// Gives each mark a numeral and a curved lead line, on alternate sides.
fn call_out(edit pen: Pen, band: F64) -> List<Numeral> {
  var numerals = List<Numeral>()
  for index, mark in copy pen.marks {
    side = if index % 2 == 0 { -1.0 } else { 1.0 }
    end = (
      (mark.0 - band).clamp(band / 2.0, pen.length - band / 2.0),
      side * (pen.breadth / 2.0 + band * 0.2),
    )
    pen.draw(:fine, List.filled_by(13, step => {
      share = F64(step) / 12.0
      eased = share * share * (3.0 - 2.0 * share)
      (mark.0 + (end.0 - mark.0) * eased, mark.1 + (end.1 - mark.1) * share)
    }))

    centre = pen.in_outline((end.0, end.1 + side * band * 0.42))
    numerals.push(Numeral { value: 10 + 2 * index, centre })
  }

  numerals
}
