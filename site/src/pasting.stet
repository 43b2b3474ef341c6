// Reads a list of figures that was typed, or copied from a spreadsheet.
import extra/data_table/clipboard_text
import ./job { Job }
import ./rules/brief { Brief }
import ./rules/editing
import ./rules/figure { Figure, Lettering, Number }
import ./rules/geometry { Length, Mm, mm }
import ./rules/promises

pub data BadLine { line_number: Int, reason: Text }

// A line whose number the job already has gives that figure new measurements.
pub fn brief_with(job: Job, text: Str) -> Brief fails BadLine {
  claim if succeeds {
    result.links == job.set.brief.links and result.office == job.set.brief.office
  }

  claim if succeeds {
    every figure in result.figures {
      job.set.brief.figures.has(figure) or promises.suits_its_artwork(figure)
    }
  }

  claim if succeeds { keeps_fixed_scales(job.set.brief.figures, result.figures) }

  var brief = job.set.brief, listed = List<Number>()
  for index, cells in rows_of(text) {
    invariant keeps_fixed_scales(job.set.brief.figures, brief.figures)

    if cells.all(cell => cell.is_blank()) { continue }
    if listed.is_empty() and is_heading(cells) {
      check_heading(cells, index + 1)
      continue
    }

    pasted = read_figure(cells, job.unused_id(pending: brief.figures), index + 1)
    if listed.has(pasted.number) {
      fail BadLine { line_number: index + 1, reason: "{pasted.number.caption()} is listed twice" }
    }

    listed.push(pasted.number)
    figure = match brief.figures.first_where(it => it.number == pasted.number) {
      some(existing) => remeasured(existing, pasted)
      none => pasted
    }

    if figure.unstretched_height() is some(height) {
      fail BadLine {
        line_number: index + 1,
        reason: "at that width, the artwork of {figure.number.caption()} needs a height of {mm(height)} mm, to within 1%",
      }
    }

    editing.put(edit brief, figure)
  }

  brief
}

// Each figure is still there, and is fixed or free just as it was.
spec fn keeps_fixed_scales(before: [Figure], after: [Figure]) -> Bool {
  every was in before {
    (any now in after { now.id == was.id })
      and every now in after { now.id != was.id or now.fixed_scale == was.fixed_scale }
  }
}

fn rows_of(text: Str) -> List<List<Text>> {
  if text.has('\t') { spreadsheet_rows(text) } else { typed_rows(text) }
}

fn spreadsheet_rows(text: Str) -> List<List<Text>> {
  rows = clipboard_text.read(text)
  if rows.find_where(cells => cells.any(cell => cell.has('\t'))) is some(index) {
    fail BadLine {
      line_number: index + 1,
      reason: "its quotation mark runs on into other cells, so take that out",
    }
  }

  rows
}

// A title runs to the end of its line. So a comma inside a number would push a measurement into it.
fn typed_rows(text: Str) -> List<List<Text>> {
  var rows = List<List<Text>>()
  for index, line in text.lines() {
    cells: List<Text> = line.split(',').list().map(cell => "{cell}")
    if cells.size > 4 and cells[4].trim().to_float() is not none {
      fail BadLine {
        line_number: index + 1,
        reason: "it has a number too many. Write 84.5 or 1200, with no comma inside",
      }
    }

    rows.push(if cells.size <= 5 { cells } else { cells[..4] + [cells[4..].join(",")] })
  }

  rows
}

fn is_heading(cells: [Text]) -> Bool {
  cells.size >= 4
    and not cells[0].bytes.any(byte => byte.is_digit())
    and cells[1..4].all(cell => read_mm(cell) is none)
}

// The names that the second, third and fourth columns may have. README.md lists them too.
const column_names: List<List<Text>> = [
  ["width", "w", "figure width"],
  ["height", "h", "figure height"],
  [
    "lettering", "lettering height", "letter height", "smallest lettering", "numeral height",
    "text height",
  ],
]

const millimetres: List<Text> = ["mm", "millimetres", "millimeters"]

// The other columns may have any name, but one such as "Figure (inches)" speaks for the whole list.
const other_units: List<Text> = ["cm", "centimet", "inch", "(in)", "[in]", "(pt)", "[pt]"]

fn check_heading(cells: [Text], line_number: Int) {
  is_known = [0, 1, 2].all(at => column_names[at].any(name => is_headed(cells[at + 1], name)))
  if not is_known or cells.any(cell => other_units.any(unit => squeezed(cell).contains(unit))) {
    fail BadLine {
      line_number,
      reason: "the columns have to be number, width, height and lettering, in millimetres",
    }
  }
}

// Whether the cell has just this name, and perhaps a unit as in "(mm)", "/mm" or "in millimetres".
fn is_headed(cell: Str, name: Str) -> Bool {
  text = squeezed(cell)
  rest = text.strip_prefix(squeezed(name)) else return false
  rest.is_empty() or millimetres.flat_map(unit => [unit, "in{unit}"]).any(unit => {
    [unit, "({unit})", "[{unit}]", "/{unit}", ",{unit}", "_{unit}"].has(rest)
  })
}

fn squeezed(text: Str) -> Text { text.lower_ascii().words().list().join("") }

fn read_figure(cells: [Text], id: Int, line_number: Int) -> Figure {
  [number, width, height, lettering, ..] = cells else fail BadLine {
    line_number,
    reason: "it needs a number, a width, a height and a lettering height",
  }

  Figure {
    id,
    number: Number.parse(number) else fail misread(line_number, number, "a number such as 7 or 7A"),
    width: read_length(width) else fail misread(line_number, width, "a width such as 120 or 84.5"),
    height: read_length(height)
      else fail misread(line_number, height, "a height such as 120 or 84.5"),
    lettering: read_lettering(lettering)
      else fail misread(line_number, lettering, "a lettering height such as 3.5"),
    title: cells.get(4)?.trim() else "",
  }
}

fn misread(line_number: Int, cell: Str, wanted: Str) -> BadLine {
  BadLine { line_number, reason: "“{cell.trim()}” isn't {wanted}" }
}

// A comma is only taken as a decimal mark before the last digit, since "1,200" may mean 1200.
fn read_mm(cell: Str) -> Mm? {
  (whole, tenths) = cell.trim().cut(',')
  Mm.read(if tenths is some(digit) and digit.size == 1 { "{whole}.{digit}" } else { cell.trim() })
}

// "1.200" may mean 1200 too, but "120.000" can only be 120.
fn read_length(cell: Str) -> Length? {
  if cell.trim().cut('.') is (whole, some(rest))
      and rest.size == 3
      and Mm.read(whole + rest) is some(larger)
      and Length.of(larger) is not none {
    return none
  }

  Length.of(try read_mm(cell))
}

fn read_lettering(cell: Str) -> Lettering? { Lettering.of(try read_mm(cell)) }

fn remeasured(existing: Figure, pasted: Figure) -> Figure {
  title = if pasted.title.is_empty() { existing.title } else { pasted.title }
  Figure {
    ..existing,
    title,
    width: pasted.width,
    height: pasted.height,
    lettering: pasted.lettering,
  }
}
