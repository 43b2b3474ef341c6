test "a number reads back from its caption" (number: Number) {
  expect Number.parse(number.caption()) == number
}

expect Number.parse(" fig 7b ") == Number { whole: 7, letter: 2 }

test "text that isn't 1 to 999, with at most one letter, isn't a figure's number" {
  expect Number.parse(each("", "A", "0", "1000", "-3", "7AB", "7.5", "7é", "FIG.")) is none
}

test "a lettered figure comes between its neighbours" {
  numbers = ["10", "7Z", "8", "7", "7A"].filter_map(Number.parse)
  expect numbers.sorted_by(it => it.rank()).map(it => it.text()) == ["7", "7A", "7Z", "8", "10"]
}

test "large lettering lets a figure shrink, and small lettering makes it grow" {
  figure = Figure { id: 1, number: Number { whole: 1 }, width: 100.1, height: 50.0, lettering: 6.0 }
  expect figure.least_scale(3.2) == 54
  expect figure.lettering_at(54) == 3.2 and figure.lettering_at(53) == 3.1
  expect figure.extent_at(54) == Extent { width: 54.1, height: 27.0 }
  expect Figure { ..figure, lettering: 2.0 }.least_scale(3.2) == 160
}
