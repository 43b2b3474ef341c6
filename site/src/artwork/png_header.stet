// What a PNG file says about its size.
import ../rules/geometry { Extent, Mm }
import ./png_chunks { Chunk, body_of }

// `across` and `down` count square pixels. `outline` is the picture's width and height on paper, if
// the file has a resolution. It may be more or less than a figure can have. `pixels` counts those
// that the file really has, across and down.
pub data Header { across: u32, down: u32, outline: Extent?, pixels: (u32, u32) }
  where across > 0 and down > 0

pub fn Header.turned(self) -> Header {
  Header {
    across: @down,
    down: @across,
    outline: @outline?.turned_if(true),
    pixels: (@pixels.1, @pixels.0),
  }
}

// This is the picture as it's stored, whatever its tags say.
pub fn read_header(chunks: [Chunk]) -> Header? {
  size = try body_of(chunks, "IHDR")
  (across, down) = (try size.be32(0), try size.be32(4))
  if across == 0 or down == 0 { return none }
  pixels = (across, down)
  (x, y) = pixels_per_metre(chunks) else return Header { across, down, outline: none, pixels }
  Header {
    across: try resampled(across, x, max(x, y)),
    down: try resampled(down, y, max(x, y)),
    outline: Extent { width: try length_of(across, x), height: try length_of(down, y) },
    pixels,
  }
}

// Across and down, which differ in some scans and faxes.
fn pixels_per_metre(chunks: [Chunk]) -> (u32, u32)? {
  body = try body_of(chunks, "pHYs")
  (x, y) = (try body.be32(0), try body.be32(4))
  is_in_metres = body.get(8) == 1
  if is_in_metres and x > 0 and y > 0 { (x, y) } else { none }
}

fn resampled(pixels: u32, from: u32, to: u32) -> u32? {
  u32.of((u64(pixels) * to + from / 2) / from)
}

fn length_of(pixels: u32, per_metre: u32) -> Mm? {
  Mm.from_ratio(Int(pixels) * 1000, per_metre, :half_up)
}
