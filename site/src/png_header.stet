// What a PNG file says about its size.
import ./rules/geometry { Extent, Mm }

// `outline` is the picture's width and height on paper, if the file has a resolution. It may be
// more or less than a figure can have.
pub data Header { across: u32, down: u32, outline: Extent? } where across > 0 and down > 0

pub fn read_header(bytes: [u8]) -> Header? {
  if not bytes.starts_with([0x89, 'P', 'N', 'G']) { return none }
  size = try find_chunk(bytes, "IHDR")
  (across, down) = (try bytes.be32(size), try bytes.be32(size + 4))
  if across == 0 or down == 0 or find_chunk(bytes, "IEND") is none { return none }
  Header { across, down, outline: outline_of(bytes, across, down) }
}

fn outline_of(bytes: [u8], across: u32, down: u32) -> Extent? {
  resolution = try find_chunk(bytes, "pHYs")
  is_in_metres = bytes.get(resolution + 8) == 1
  if not is_in_metres { return none }
  Extent {
    width: try length_of(across, try bytes.be32(resolution)),
    height: try length_of(down, try bytes.be32(resolution + 4)),
  }
}

fn length_of(pixels: u32, per_metre: u32) -> Mm? {
  if per_metre == 0 { return none }
  Mm.from_ratio(Int(pixels) * 1000, per_metre, :half_up)
}

// Where a chunk's data starts. Its length and name come before that, and a checksum after.
fn find_chunk(bytes: [u8], name: Str) -> Int? {
  var at = 8
  loop {
    length = try bytes.be32(at)
    if bytes[at + 4..].starts_with(name) { return at + 8 }
    at += 12 + Int(length)
  }
}
