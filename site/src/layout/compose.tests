import ../rules/examples { drawn }

const free = Range { least: 50, most: 100 }

fn is_turned(figure: Figure) -> Bool { Design.best([figure], [free], Office {}).is_sideways }

test "a sheet is turned only when that makes its lettering a fifth larger" {
  expect not is_turned(drawn("1", 100.0, 50.0))
  expect not is_turned(drawn("1", 200.0, 50.0))
  expect is_turned(drawn("1", 210.0, 50.0))
  expect not is_turned(Figure { ..drawn("1", 210.0, 50.0), stays_upright: true })
}

test "an upright figure is centred in the field, above its caption" {
  design = Design { is_sideways: false, layout: :block(0) }
  placed = design.sheet([drawn("1", 200.0, 100.0)], [50], Office {}).placements[0]
  expect placed.outline == Rect { left: 60.0, top: 131.0, width: 100.0, height: 50.0 }
  expect placed.caption == Rect { left: 100.2, top: 184.0, width: 19.5, height: 5.0 }
}

test "on a sideways sheet the tops are at the left, so reading starts from the bottom" {
  design = Design { is_sideways: true, layout: :cut(:across, :block(0), :block(1)) }
  sheet = design.sheet([drawn("1", 123.0, 162.0), drawn("2", 123.0, 162.0)], [100, 100], Office {})
  expect sheet.placements[0].outline == Rect { left: 25.0, top: 164.0, width: 162.0, height: 123.0 }
  expect sheet.placements[1].outline == Rect { left: 25.0, top: 33.0, width: 162.0, height: 123.0 }
  expect sheet.placements[0].caption.left == 190.0
}
