// What a PNG file says about its size.
import ../rules/figure { Artwork }
import ../rules/geometry { Extent, Mm }
import ./png_chunks { Chunk, body_of }

// The picture as its file stores it, whatever its tags say. `across` and `down` count its pixels.
pub type Header { pub readonly across: u32, pub readonly down: u32, per_metre: (u32, u32)? }
  where across > 0 and down > 0

// The picture as it's drawn, after any quarter turn. `across` and `down` count square pixels, and
// so give its shape. `outline` is its size on paper, if the file has a resolution. That may be more
// or less than a figure can have.
pub data DrawnSize { across: u32, down: u32, outline: Extent? } where across > 0 and down > 0

pub fn DrawnSize.artwork(self, digest: Text) -> Artwork {
  Artwork { digest, across: @across, down: @down }
}

pub fn read_header(chunks: [Chunk]) -> Header? {
  size = try body_of(chunks, "IHDR")
  (across, down) = (try size.be32(0), try size.be32(4))
  if across == 0 or down == 0 { return none }
  header = Header { across, down, per_metre: pixels_per_metre(chunks) }
  if header.square_pixels() is none { none } else { header }
}

pub fn Header.drawn_size(self, is_turned: Bool) -> DrawnSize {
  stored = @square_pixels() else panic("read_header has counted them")
  (across, down) = if is_turned { (stored.1, stored.0) } else { stored }
  DrawnSize { across, down, outline: @outline()?.turned_if(is_turned) }
}

// It's none if the two resolutions are so far apart that there are too many to count.
fn Header.square_pixels(self) -> (u32, u32)? {
  (x, y) = @per_metre else return (@across, @down)
  (try resampled(@across, x, max(x, y)), try resampled(@down, y, max(x, y)))
}

fn Header.outline(self) -> Extent? {
  (x, y) = try @per_metre
  Extent { width: try length_of(@across, x), height: try length_of(@down, y) }
}

// Across and down, which differ in some scans and faxes.
fn pixels_per_metre(chunks: [Chunk]) -> (u32, u32)? {
  body = try body_of(chunks, "pHYs")
  (x, y) = (try body.be32(0), try body.be32(4))
  is_in_metres = body.get(8) == 1
  if is_in_metres and x > 0 and y > 0 { (x, y) } else { none }
}

fn resampled(pixels: u32, from: u32, to: u32) -> u32? {
  u32.of((u64(pixels) * to + from / 2) / from)
}

fn length_of(pixels: u32, per_metre: u32) -> Mm? {
  Mm.from_ratio(Int(pixels) * 1000, per_metre, :half_up)
}
