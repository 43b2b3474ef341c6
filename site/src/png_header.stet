// What a PNG file says about its size.
import ./rules/geometry { Extent, Mm }

// `across` and `down` count square pixels. `outline` is the picture's width and height on paper, if
// the file has a resolution. It may be more or less than a figure can have.
pub data Header { across: u32, down: u32, outline: Extent? } where across > 0 and down > 0

pub fn read_header(bytes: [u8]) -> Header? {
  if not bytes.starts_with([0x89, 'P', 'N', 'G']) { return none }
  size = try find_chunk(bytes, "IHDR")
  (across, down) = (try bytes.be32(size), try bytes.be32(size + 4))
  if across == 0 or down == 0 or find_chunk(bytes, "IEND") is none { return none }
  (x, y) = pixels_per_metre(bytes) else return Header { across, down, outline: none }
  Header {
    across: try resampled(across, x, max(x, y)),
    down: try resampled(down, y, max(x, y)),
    outline: Extent { width: try length_of(across, x), height: try length_of(down, y) },
  }
}

// Across and down, which differ in some scans and faxes.
fn pixels_per_metre(bytes: [u8]) -> (u32, u32)? {
  at = try find_chunk(bytes, "pHYs")
  (x, y) = (try bytes.be32(at), try bytes.be32(at + 4))
  is_in_metres = bytes.get(at + 8) == 1
  if is_in_metres and x > 0 and y > 0 { (x, y) } else { none }
}

fn resampled(pixels: u32, from: u32, to: u32) -> u32? {
  u32.of((u64(pixels) * to + from / 2) / from)
}

fn length_of(pixels: u32, per_metre: u32) -> Mm? {
  Mm.from_ratio(Int(pixels) * 1000, per_metre, :half_up)
}

// Where a chunk's data starts. Its length and name come before that, and a checksum after.
fn find_chunk(bytes: [u8], name: Str) -> Int? {
  var at = 8
  loop {
    length = try bytes.be32(at)
    if bytes[at + 4..].starts_with(name) { return at + 8 }
    at += 12 + Int(length)
  }
}
