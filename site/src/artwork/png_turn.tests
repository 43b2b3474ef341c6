import ./example_pngs { small_png, tagged }
import ./png_chunks { chunks_of }

test "orientations 5 to 8 turn a picture, and an unknown one is unclear" {
  turns = List.filled_by(10, orientation => {
    png = tagged(small_png(), u16(orientation))
    is_turned(chunks_of(png) else panic("it's whole"))
  })

  expect turns == [false, false, false, false, false, true, true, true, true, none]
}
