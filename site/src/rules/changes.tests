import ../layout/arrange { arrange }
import ./brief { Brief }
import ./editing
import ./examples { drawn }
import ./figure { Figure, Number }
import ./wording

fn whole(number: Str) -> Figure { drawn(number, 170.0, 240.0, lettering: 3.2) }

// Changes a set that has one figure on each of three sheets. The last has room to spare.
fn report(change: fn(edit Brief)) -> List<Text> {
  var brief = Brief { figures: [whole("1"), whole("2"), drawn("3", 170.0, 200.0)] }
  before = arrange(brief)
  change(edit brief)
  after = arrange(brief)
  wording.report(changes_between(before, after), before, after)
}

test "a title or a sketch isn't printed, so it changes no sheet" {
  expect report(it => it.figures[0].title = "Front view").is_empty()
  expect report(it => it.figures[0].kind = :graph).is_empty()
}

test "a figure that fits in spare room changes one sheet" {
  expect report(it => it.figures.push(drawn("4", 170.0, 70.0, lettering: 3.2)))
    == ["Sheet 3, redrawn: Gains FIG. 4. FIG. 3 goes from 100% to 80%."]
}

test "one more sheet changes the total on all the others" {
  expect report(it => it.figures.insert(1, whole("1A"))) == [
    "Sheet 1, renumbered: 1/3 is now 1/4.",
    "Sheet 2, new: Has FIG. 1A.",
    "Sheet 3, renumbered: 2/3 is now 3/4.",
    "Sheet 4, renumbered: 3/3 is now 4/4.",
  ]
}

test "a sheet that goes is listed as withdrawn" {
  expect report(it => it.figures.retain(figure => figure.id != 2)) == [
    "Sheet 1, renumbered: 1/3 is now 1/2.",
    "Sheet 2, renumbered: 3/3 is now 2/2.",
    "Old sheet 2, withdrawn: Had FIG. 2.",
  ]
}

test "a new caption or drawing lists its sheet, even where nothing moves" {
  expect report(it => it.figures[2].number = Number { whole: 4 })
    == ["Sheet 3, recaptioned: FIG. 4 was FIG. 3.", "Renumbered figures", "FIG. 3 is now FIG. 4"]
  expect report(it => it.figures[2].lettering = 6.5) == ["Sheet 3, redrawn: FIG. 3 is revised."]
}

test "another margin changes every sheet" {
  expect report(it => it.office.format.bottom = 9.9).size == 3
}

test "a figure whose number has gone to another is called the old one" {
  lines = report(it => {
    _ = it.figures.remove(1)
    it.figures[1].number = Number { whole: 2 }
  })

  expect lines[1..] == [
    "Sheet 2, recaptioned: Was sheet 3. FIG. 2 was FIG. 3.",
    "Old sheet 2, withdrawn: Had the old FIG. 2.",
    "Renumbered figures",
    "FIG. 3 is now FIG. 2",
  ]
}

test "a sheet is redrawn if more than its figures' numbers differ" {
  expect report(it => {
    it.figures[2] = Figure { ..it.figures[2], number: Number { whole: 4 }, lettering: 6.5 }
  })
    == [
      "Sheet 3, redrawn: FIG. 4 was FIG. 3. FIG. 4 is revised.",
      "Renumbered figures",
      "FIG. 3 is now FIG. 4",
    ]
}

test "a new figure doesn't pass for the one whose number it took" {
  expect report(it => editing.put_and_renumber(edit it, Figure { ..whole("1"), id: 9 })) == [
    "Sheet 1, new: Has FIG. 1.",
    "Sheet 2, recaptioned: Was sheet 1. FIG. 2 was FIG. 1.",
    "Sheet 3, recaptioned: Was sheet 2. FIG. 3 was FIG. 2.",
    "Sheet 4, recaptioned: Was sheet 3. FIG. 4 was FIG. 3.",
    "Renumbered figures",
    "FIG. 1 is now FIG. 2",
    "FIG. 2 is now FIG. 3",
    "FIG. 3 is now FIG. 4",
  ]
}

test "two figures that look alike don't pass for each other when they trade numbers" {
  expect report(it => (it.figures[0].id, it.figures[1].id) = (2, 1)) == [
    "Sheet 1, recaptioned: Was sheet 2. FIG. 1 was FIG. 2.",
    "Sheet 2, recaptioned: Was sheet 1. FIG. 2 was FIG. 1.",
    "Renumbered figures",
    "FIG. 2 is now FIG. 1",
    "FIG. 1 is now FIG. 2",
  ]
}

test "a figure that's removed and entered again as it was changes no sheet" {
  expect report(it => it.figures[0].id = 9).is_empty()
}
