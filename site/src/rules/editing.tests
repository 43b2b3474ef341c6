import ./examples { drawn }

fn brief_of(numbers: Str) -> Brief {
  Brief { figures: numbers.words().list().map(number => drawn(number, 50.0, 50.0)) }
}

fn numbers_of(figures: [Figure]) -> Text { figures.map(it => it.number.text()).join(" ") }

fn inserted(number: Str, numbers: Str) -> Text {
  var brief = brief_of(numbers)
  put_and_renumber(edit brief, Figure { ..drawn(number, 50.0, 50.0), id: 0 })
  numbers_of(brief.figures)
}

expect inserted("2", "1 2 2A 3 5") == "1 2 3 3A 4 5"
expect inserted("2", "1 2 3A 3B") == "1 2 3 4A 4B"
expect inserted("2A", "2 2A 2B 2D 3") == "2 2A 2B 2C 2D 3"
expect inserted("2", "1 2A 3") == "1 2 2A 3"

// With nowhere to move to, the number stays taken, and the brief is then refused.
expect inserted("999", "999") == "999 999"
expect inserted("2Z", "2Z") == "2Z 2Z"

test "renumbering keeps the figures in their order, and closes every gap" (present: [Bool; 12]) {
  labels = "1 1A 1B 2 2A 2B 3 3A 3B 4 4A 5".words().list()
  var before = Brief {}
  for at, label in labels {
    if present[at] { before.figures.push(drawn(label, 50.0, 50.0)) }
  }

  for label in labels {
    var brief = copy before
    put_and_renumber(edit brief, Figure { ..drawn(label, 50.0, 50.0), id: 0 })
    close_gaps(edit brief)
    by_number = brief.figures.sorted_by(it => (it.number.whole, it.number.letter))
    expect by_number.map(it => it.id).filter(id => id != 0) == before.figures.map(it => it.id)
    expect Set.of(by_number.map(it => it.number)).size == by_number.size
    expect Set.of(by_number.map(it => it.number.whole)).size == by_number.last()?.number.whole
  }
}

test "gaps in the numbers are found and closed" {
  var brief = brief_of("2 5A 5B 6")
  expect gaps(brief) == [1, 3, 4]
  close_gaps(edit brief)
  expect numbers_of(brief.figures) == "1 2A 2B 3"
}

test "links merge, split, and outlive one of their figures" {
  var brief = brief_of("1 2 3 4 5")
  links.join(edit brief, :scale, [1, 2])
  links.join(edit brief, :scale, [3, 4])
  links.set_partners(edit brief, :scale, 5, [2, 3])
  expect numbers_of(links.partners(brief, :scale, 1)) == "2 3 4 5"
  expect links.partners(brief, :sheet, 1).is_empty()

  links.set_partners(edit brief, :scale, 5, [4])
  expect brief.links.map(link => link.ids) == [[1, 2, 3], [4, 5]]

  for id in [1, 5] { remove(edit brief, id) }
  expect brief.links.map(link => link.ids) == [[2, 3]]
}
