fn pasted(text: Str) -> Text {
  brief = brief_with(Job(), text) catch bad { return "{bad.line_number}: {bad.reason}" }
  brief.figures.map(it => "{it.name()}/{it.width}/{it.height}/{it.lettering}").join("; ")
}

expect pasted("2, 80, 60.5, 4\n\nFig. 1a, 100, 50, 3.5, Hinge, open\n")
  == "FIG. 1A Hinge, open/100.0/50.0/3.5; FIG. 2/80.0/60.5/4.0"

expect pasted("Figure\tWidth\tHeight\tLettering\r\n1\t80,5\t60\t4\tPin\r\n")
  == "FIG. 1 Pin/80.5/60.0/4.0"

expect pasted("1\t1,200\t60\t4") == "1: “1,200” isn't a width such as 120 or 84.5"
expect pasted("1, 80, 60, 4\n\n1, 80, 60, 4") == "3: FIG. 1 is listed twice"
expect pasted("1, 80, 0, 4") == "1: “0” isn't a height such as 120 or 84.5"
expect pasted("1, 80, 60") == "1: it needs a number, a width, a height and a lettering height"

test "a figure that's already there keeps its id and its title" {
  var job = Job()
  job.redo(brief_with(job, "1, 80, 60, 4, Pin"))
  figures = brief_with(job, "2, 10, 10, 4\n1, 90, 60, 4").figures
  expect figures.map(it => "{it.id} {it.name()} {it.width}")
    == ["1 FIG. 1 Pin 90.0", "2 FIG. 2 10.0"]
}

test "a comma inside a number isn't taken for the next cell" {
  expect pasted("1, 80,5, 60, 4")
    == "1: it has a number too many. Write 84.5 or 1200, with no comma inside"
}

test "a point that may mark thousands isn't taken for a decimal one" {
  expect pasted("1\t1.200\t60\t4") == "1: “1.200” isn't a width such as 120 or 84.5"
  expect pasted("1\t120.000\t60.50\t3.500") == "FIG. 1/120.0/60.5/3.5"
}

test "a heading with other columns or units isn't passed over" {
  heading = each("Fig\tHeight\tWidth\tLettering", "Fig\tWidth (cm)\tHeight (cm)\tLettering")
  expect pasted("{heading}\n1\t8\t6\t4")
    == "1: the columns have to be number, width, height and lettering, in millimetres"
}

test "the rows between two ditto marks aren't taken for a title" {
  expect pasted("1\t80\t60\t4\t\"\n2\t80\t60\t4\t\"")
    == "1: its quotation mark runs on into other cells, so take that out"
}
