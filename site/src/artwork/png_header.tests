import ./example_pngs { png_of, png_with, small_png }
import ./png_chunks { chunks_of }

fn header_of(png: [u8]) -> Header? { read_header(try chunks_of(png)) }

expect header_of(small_png()) == Header { across: 3, down: 2, per_metre: (20, 20) }

expect header_of(small_png())?.drawn_size(false)
  == DrawnSize { across: 3, down: 2, outline: Extent { width: 150.0, height: 100.0 } }

test "a resolution of 0 states no size" {
  header = header_of(png_of(3, 2, per_metre: (0, 20)))
  expect header == Header { across: 3, down: 2, per_metre: none }
  expect header?.drawn_size(false) == DrawnSize { across: 3, down: 2, outline: none }
}

test "a fax, at 204 by 98 to the inch, is drawn in square pixels, turned or not" {
  header = header_of(png_of(1728, 1078, per_metre: (8031, 3858)))
  expect header == Header { across: 1728, down: 1078, per_metre: (8031, 3858) }
  expect header?.drawn_size(false)
    == DrawnSize { across: 1728, down: 2244, outline: Extent { width: 215.2, height: 279.4 } }
  expect header?.drawn_size(true)
    == DrawnSize { across: 2244, down: 1728, outline: Extent { width: 279.4, height: 215.2 } }
}

test "a PNG with too many square pixels to count has no header" {
  expect header_of(png_with([], 2, 2, (1, 4_000_000_000))) is none
}

test "no size or resolution makes reading a header panic" (
  across: u32,
  down: u32,
  per_metre: (u32, u32)?,
  is_turned: Bool,
) {
  _ = header_of(png_with([], across, down, per_metre))?.drawn_size(is_turned)
}

test "a PNG that was cut short isn't taken" {
  expect header_of(small_png()[..each(0..small_png().size - 4)]) is none
}
