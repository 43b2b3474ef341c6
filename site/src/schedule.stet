// A line for each figure, saying where it went and at what size.
import csv
import fields
import ./rules/brief { Bond }
import ./rules/drawing_set { DrawingSet }
import ./rules/geometry { Mm, mm }
import ./rules/links
import ./rules/sheet { Placement }

pub data Line {
  id: Int,
  caption: Text,
  title: Text,
  drawn: Text,
  lettering: Mm,
  sheet: Int,
  is_sideways: Bool,
  is_locked: Bool,
  scale: Int,
  is_fixed: Bool,
  numerals: Mm,
  same_sheet: Text,
  same_scale: Text,
}

pub Line is fields.Fields

pub fn lines(set: DrawingSet) -> List<Line> {
  var found = List<Line>()
  for index, sheet in set.sheets {
    for placed in sheet.placements {
      figure = placed.figure
      found.push(Line {
        id: figure.id,
        caption: figure.number.caption(),
        title: figure.title,
        drawn: figure.extent_at(100).text(),
        lettering: figure.lettering,
        sheet: index + 1,
        is_sideways: sheet.is_sideways,
        is_locked: sheet.is_locked,
        scale: placed.scale,
        is_fixed: figure.fixed_scale is not none,
        numerals: figure.lettering_at(placed.scale),
        same_sheet: partner_numbers(set, :sheet, figure.id),
        same_scale: partner_numbers(set, :scale, figure.id),
      })
    }
  }

  found
}

fn partner_numbers(set: DrawingSet, bond: Bond, id: Int) -> Text {
  links.partners(set.brief, bond, id).map(partner => partner.number.text()).join(", ")
}

// What's needed to set the sheets out in a drawing program. Millimetres are from the top left
// corner of the upright paper.
pub fn placements_csv(set: DrawingSet) -> Text {
  var writer = csv.Writer.for_people(',')
  writer.write_row([
    "Figure", "Title", "Sheet", "Turned left", "Scale %", "Left", "Top", "Width", "Height",
    "Caption left", "Caption top",
  ])
  for index, sheet in set.sheets {
    for placed in sheet.placements {
      Placement { figure, scale, outline, caption } = placed
      turn = if sheet.is_sideways { 90 } else { 0 }
      writer.write_cell(figure.number.caption())
      writer.write_cell(figure.title)
      for number in [Int(index) + 1, turn, scale] { writer.write_cell("{number}") }
      for length in [
        outline.left,
        outline.top,
        outline.width,
        outline.height,
        caption.left,
        caption.top,
      ] {
        writer.write_cell(mm(length))
      }

      writer.end_row()
    }
  }

  // Excel needs this mark in order to read the file as UTF-8.
  "\u{feff}{writer.take_text()}"
}
