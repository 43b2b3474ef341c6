fn pasted(text: Str) -> Text {
  brief = brief_with(Job(), text) catch bad { return "{bad.line_number}: {bad.reason}" }
  brief.figures.map(it => "{it.name()}/{it.width}/{it.height}/{it.lettering}").join("; ")
}

expect pasted("2, 80, 60.5, 4\n\nFig. 1a, 100, 50, 3.5, Hinge, open\n")
  == "FIG. 1A Hinge, open/100.0/50.0/3.5; FIG. 2/80.0/60.5/4.0"

expect pasted("Figure\tWidth\tHeight\tLettering\r\n1\t80,5\t60\t4\tPin\r\n")
  == "FIG. 1 Pin/80.5/60.0/4.0"

expect pasted("1\t1,200\t60\t4") == "1: “1,200” isn't a width such as 120 or 84.5"
expect pasted("1, 80, 60, 4\n\n1, 80, 60, 4") == "3: FIG. 1 is listed twice"
expect pasted("1, 80, 0, 4") == "1: “0” isn't a height such as 120 or 84.5"
expect pasted("1, 80, 60") == "1: it needs a number, a width, a height and a lettering height"

test "a figure that's already there keeps its id and its title" {
  var job = Job()
  job.redo(brief_with(job, "1, 80, 60, 4, Pin"))
  figures = brief_with(job, "2, 10, 10, 4\n1, 90, 60, 4").figures
  expect figures.map(it => "{it.id} {it.name()} {it.width}")
    == ["1 FIG. 1 Pin 90.0", "2 FIG. 2 10.0"]
}
