import ../rules/geometry { Rect }
import ./plain_model

type Side = Int where 1 <= it <= 70

const room = Extent { width: 80.0, height: 120.0 }

fn blocks_of(sides: [(Side, Side)]) -> List<Extent> {
  sides.map(((width, height)) => Extent {
    width: Mm.units(width * 10),
    height: Mm.units(height * 10),
  })
}

test "a run fits just when trying every layout says so" (sides: [(Side, Side); 6]) {
  blocks = blocks_of(sides)
  packing = Packing(blocks, room, 5.0)
  for start in 0..blocks.size {
    for end in start + 1..=blocks.size {
      expect (end - start <= packing.longest_run(start))
        == plain_model.fits(blocks[start..end], room, 5.0)
    }
  }
}

test "the model's shortcut finds the same runs as trying every layout, with any gap" (
  sides: [(Side, Side); 6],
  tenths: u8,
) {
  (blocks, gap) = (blocks_of(sides), Mm.units(tenths))
  runs = plain_model.runs_that_fit(blocks, room, gap)
  for start in 0..blocks.size {
    for end in start + 1..=blocks.size {
      expect runs.has((start, end)) == plain_model.fits(blocks[start..end], room, gap)
    }
  }
}

test "two short blocks stack beside a tall one" {
  blocks = blocks_of([(30, 70), (45, 30), (45, 35)])
  tight = Extent { width: 80.0, height: 70.0 }
  layout = Packing(blocks, tight, 5.0).roomiest_layout()
  expect layout == Layout.cut(:across, :block(0), :cut(:down, :block(1), :block(2)))
  expect Packing(blocks, tight, 5.1).roomiest_layout() is none
}

test "spare space is shared evenly" {
  blocks = blocks_of([(70, 10), (70, 20), (70, 50)])
  layout = Packing(blocks, room, 5.0).roomiest_layout() else panic("they fit")
  cells = layout.cells(blocks, 5.0, Rect { left: 0.0, top: 0.0, width: 80.0, height: 120.0 })
  expect cells.map(cell => "{cell.top} to {cell.bottom()}")
    == ["0.0 to 20.0", "25.0 to 55.0", "60.0 to 120.0"]
}
