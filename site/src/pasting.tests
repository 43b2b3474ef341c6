import random

fn pasted(text: Str) -> Text {
  brief = brief_with(Job(), text) catch bad { return "{bad.line_number}: {bad.reason}" }
  brief.figures.map(it => "{it.name()}/{it.width}/{it.height}/{it.lettering}").join("; ")
}

expect pasted("2, 80, 60.5, 4\n\nFig. 1a, 100, 50, 3.5, Hinge, open\n")
  == "FIG. 1A Hinge, open/100.0/50.0/3.5; FIG. 2/80.0/60.5/4.0"

expect pasted("Figure\tWidth\tHeight\tLettering\r\n1\t80,5\t60\t4\tPin\r\n")
  == "FIG. 1 Pin/80.5/60.0/4.0"

expect pasted("1\t1,200\t60\t4") == "1: “1,200” isn't a width such as 120 or 84.5"
expect pasted("1, 80, 60, 4\n\n1, 80, 60, 4") == "3: FIG. 1 is listed twice"
expect pasted("1, 80, 0, 4") == "1: “0” isn't a height such as 120 or 84.5"
expect pasted("1, 80, 60") == "1: it needs a number, a width, a height and a lettering height"

test "a pasted figure that's already in the job keeps its id and its title" {
  var job = Job()
  job.redo(brief_with(job, "1, 80, 60, 4, Pin"))
  figures = brief_with(job, "2, 10, 10, 4\n1, 90, 60, 4").figures
  expect figures.map(it => "{it.id} {it.name()} {it.width}")
    == ["1 FIG. 1 Pin 90.0", "2 FIG. 2 10.0"]
}

test "a comma inside a number isn't taken for the next cell" {
  expect pasted("1, 80,5, 60, 4")
    == "1: it has a number too many. Write 84.5 or 1200, with no comma inside"
}

test "a point that may mark thousands isn't taken for a decimal one" {
  expect pasted("1\t1.200\t60\t4") == "1: “1.200” isn't a width such as 120 or 84.5"
  expect pasted("1\t120.000\t60.50\t3.500") == "FIG. 1/120.0/60.5/3.5"
}

test "a heading with other columns or units isn't passed over" {
  heading = each("Fig\tHeight\tWidth\tLettering", "Fig\tWidth (cm)\tHeight (cm)\tLettering")
  expect pasted("{heading}\n1\t8\t6\t4")
    == "1: the columns have to be number, width, height and lettering, in millimetres"
}

test "a heading that gives its unit in another column, or in a second row, is refused" {
  expect pasted("Figure (inches), Width, Height, Lettering\n1, 8, 6, 4")
    .starts_with("1: the columns")
  expect pasted("Figure, Width, Height, Lettering\n, in, in, in\n1, 8, 6, 4")
    .starts_with("2: the columns")
}

test "a first line with a mistake isn't taken for a heading" {
  expect pasted("A, 80, 60, 4") == "1: “A” isn't a number such as 7 or 7A"
  expect pasted("1, wide, tall, small") == "1: “wide” isn't a width such as 120 or 84.5"
}

test "the rows between two ditto marks aren't taken for a title" {
  expect pasted("1\t80\t60\t4\t\"\n2\t80\t60\t4\t\"")
    == "1: its quotation mark runs on into other cells, so take that out"
}

// One way in which people's lists differ from the example.
type Habit =
  | plain
  | decimal_commas
  | thousands_commas
  | thousands_points
  | height_first
  | centimetres
  | ditto_marks

fn written(length: Mm, habit: Habit) -> Text {
  (whole, tenths) = (length.units / 10, length.units % 10)
  match habit {
    :decimal_commas => "{whole},{tenths}"
    :thousands_commas => "{whole.with_commas()}.{tenths}"
    :thousands_points => whole.with_commas().replace(",", ".") + ",{tenths}".replace(",0", "")
    :centimetres => "{whole / 10}.{whole % 10}{tenths}"
    else => "{length}"
  }
}

// Each of `sizes` is a width, a height and a lettering height.
fn list_of(sizes: [List<Mm>], separator: Str, habit: Habit) -> Text {
  unit = if habit is :centimetres { "cm" } else { "mm" }
  title = if habit is :ditto_marks { "\"" } else { "Hinge, 90° open" }
  var rows: List<List<Text>> = [["Figure", "Width in {unit}", "Height", "Lettering height"]]
  for index, lengths in sizes {
    rows.push(["{index + 1}"] + lengths.map(length => written(length, habit)) + [title])
  }

  if habit is :height_first {
    for edit row in rows { row.swap(1, 2) }
  }

  rows.map(row => row.join(separator)).join("\n")
}

test "a list is read as it was meant or else refused, and a plain one is read" (seed: u32) {
  var dice = random.new(seed)
  step = [1, 10][dice.below(2)]
  sizes = List.filled_by(3, _ => {
    [2000, 2000, 99].map(most => Mm.units((1 + dice.below(most)) * step))
  })

  for habit in Habit.all {
    for separator in ["\t", ",", ", "] {
      brief = brief_with(Job(), list_of(sizes, separator, habit)) catch _ {
        expect habit is not :plain
        continue
      }

      expect brief.figures.flat_map(it => [it.width, it.height, it.lettering])
        == sizes.flat_map(it => it)
    }
  }
}

// What a spreadsheet's column may hold. Each has its own value, so a mix-up shows.
table Column | value: Str {
  width      | "17"
  height     | "20"
  lettering  | "4"
  other      | "50"
}

fn names_of(column: Column) -> List<Text> {
  match column {
    :width => ["Width", "W", "Figure width"]
    :height => ["Height", "H", "Figure height"]
    :lettering => [
      "Lettering", "Lettering height", "Letter height", "Smallest lettering", "Numeral height",
      "Text height",
    ]
    :other => [
      "Scale", "A", "", "Sheet width", "Line width", "Caption height", "Minimum lettering", "Höhe",
      "Size 2", "Height × width",
    ]
  }
}

const in_mm: List<Text> = [
  "", " (mm)", " [MM]", "/mm", " mm", " in millimetres", "(in millimeters)",
]

const in_others: List<Text> = [
  " (points)",
  " [in]",
  " in",
  " (in/mm)",
  "/cm",
  " m",
  " (µm)",
  " px",
  " %",
  " \u{2033}",
  " (0.1 mm)",
  " in mils",
]

fn one_of(edit dice: random.Rng, texts: [Text]) -> Text { texts[dice.below(texts.size)] }

test "a heading is accepted just if it has width, height and lettering, in millimetres" (
  seed: u32,
) {
  var dice = random.new(seed), heading: List<Text> = ["Figure"], row: List<Text> = ["1"]
  var is_right = true
  for needed in [Column.width, :height, :lettering] {
    column = if dice.chance(0.8) { needed } else { Column.all[dice.below(4)] }
    is_in_mm = dice.chance(0.8)
    name = one_of(edit dice, names_of(column))
    heading.push(name + one_of(edit dice, if is_in_mm { in_mm } else { in_others }))
    row.push(column.value)
    is_right = is_right and column == needed and is_in_mm
  }

  separator = one_of(edit dice, ["\t", ",", ", "])
  expect pasted("{heading.join(separator)}\n{row.join(separator)}")
    == if is_right {
      "FIG. 1/17.0/20.0/4.0"
    } else {
      "1: the columns have to be number, width, height and lettering, in millimetres"
    }
}
