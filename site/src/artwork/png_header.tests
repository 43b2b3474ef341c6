import ./example_pngs { png_of, png_with, small_png }
import ./png_chunks { chunks_of }

fn header_of(png: [u8]) -> Header? { read_header(try chunks_of(png)) }

expect header_of(small_png())
  == Header { across: 3, down: 2, outline: Extent { width: 150.0, height: 100.0 }, pixels: (3, 2) }

expect header_of(png_of(3, 2, per_metre: (0, 20)))
  == Header { across: 3, down: 2, outline: none, pixels: (3, 2) }

// A fax, at 204 by 98 to the inch.
expect header_of(png_of(1728, 1078, per_metre: (8031, 3858))) == Header {
  across: 1728,
  down: 2244,
  outline: Extent { width: 215.2, height: 279.4 },
  pixels: (1728, 1078),
}

test "no size or resolution makes it panic" (across: u32, down: u32, per_metre: (u32, u32)?) {
  _ = header_of(png_with([], across, down, per_metre))
}

test "a file that was cut short isn't taken" {
  expect header_of(small_png()[..each(0..small_png().size - 4)]) is none
}
