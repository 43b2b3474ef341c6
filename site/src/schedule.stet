// A line for each figure, saying where it went and at what size.
import fields
import ./rules/brief { Bond }
import ./rules/drawing_set { DrawingSet }
import ./rules/geometry { Mm }
import ./rules/links

pub data Line {
  id: Int,
  caption: Text,
  title: Text,
  drawn: Text,
  lettering: Mm,
  sheet: Int,
  is_sideways: Bool,
  is_locked: Bool,
  scale: Int,
  numerals: Mm,
  same_sheet: Text,
  same_scale: Text,
}

pub Line is fields.Fields

pub fn lines(set: DrawingSet) -> List<Line> {
  var found = List<Line>()
  for index, sheet in set.sheets {
    for placed in sheet.placements {
      figure = placed.figure
      found.push(Line {
        id: figure.id,
        caption: figure.number.caption(),
        title: figure.title,
        drawn: figure.extent_at(100).text(),
        lettering: figure.lettering,
        sheet: index + 1,
        is_sideways: sheet.is_sideways,
        is_locked: sheet.is_locked,
        scale: placed.scale,
        numerals: figure.lettering_at(placed.scale),
        same_sheet: partner_numbers(set, :sheet, figure.id),
        same_scale: partner_numbers(set, :scale, figure.id),
      })
    }
  }

  found
}

fn partner_numbers(set: DrawingSet, bond: Bond, id: Int) -> Text {
  links.partners(set.brief, bond, id).map(partner => partner.number.text()).join(", ")
}
