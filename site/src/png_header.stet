// What a PNG file says about its size.
import crc
import ./exif
import ./rules/geometry { Extent, Mm }

// `across` and `down` count square pixels. `outline` is the picture's width and height on paper, if
// the file has a resolution. It may be more or less than a figure can have. `pixels` counts those
// that the file really has, across and down.
pub data Header { across: u32, down: u32, outline: Extent?, pixels: (u32, u32) }
  where across > 0 and down > 0

pub fn Header.turned(self) -> Header {
  Header {
    across: @down,
    down: @across,
    outline: @outline?.turned_if(true),
    pixels: (@pixels.1, @pixels.0),
  }
}

// This is the picture as it's stored, whatever its tags say.
pub fn read_header(bytes: [u8]) -> Header? {
  if not bytes.starts_with([0x89, 'P', 'N', 'G']) { return none }
  chunks = try chunks_of(bytes)
  size = try body_of(chunks, "IHDR")
  (across, down) = (try size.be32(0), try size.be32(4))
  if across == 0 or down == 0 { return none }
  pixels = (across, down)
  (x, y) = pixels_per_metre(chunks) else return Header { across, down, outline: none, pixels }
  Header {
    across: try resampled(across, x, max(x, y)),
    down: try resampled(down, y, max(x, y)),
    outline: Extent { width: try length_of(across, x), height: try length_of(down, y) },
    pixels,
  }
}

// Across and down, which differ in some scans and faxes.
fn pixels_per_metre(chunks: [Chunk]) -> (u32, u32)? {
  body = try body_of(chunks, "pHYs")
  (x, y) = (try body.be32(0), try body.be32(4))
  is_in_metres = body.get(8) == 1
  if is_in_metres and x > 0 and y > 0 { (x, y) } else { none }
}

fn resampled(pixels: u32, from: u32, to: u32) -> u32? {
  u32.of((u64(pixels) * to + from / 2) / from)
}

fn length_of(pixels: u32, per_metre: u32) -> Mm? {
  Mm.from_ratio(Int(pixels) * 1000, per_metre, :half_up)
}

// Whether a tag has the picture drawn on its side. It's none if browsers may ignore what a tag
// asks for, as Chromium does unless it's in one sound chunk that comes before the picture data.
pub fn is_turned(bytes: [u8]) -> Bool? {
  chunks = try chunks_of(bytes)
  tags = chunks.filter(it => it.name == "eXIf")

  // Some programs copy these bytes from a JPEG, though a PNG shouldn't have them.
  if tags.all(it => exif.orientation(it.body.strip_prefix("Exif\0\0") else it.body) == 1) {
    return false
  }

  [tag] = tags else return none
  is_early = chunks.first_where(it => it.name == "eXIf" or it.name == "IDAT")?.name == tag.name
  is_sound = tag.checksum == crc.crc32(crc.crc32(0, tag.name), tag.body)
  if not is_early or not is_sound or tag.body.starts_with("Exif") { return none }
  (try exif.orientation(tag.body)) >= 5
}

// The compressed pixels, which may be spread over many chunks.
pub fn picture_data(bytes: [u8]) -> List<u8> {
  var packed = List<u8>()
  for chunk in chunks_of(bytes) else [] {
    if chunk.name == "IDAT" { packed.extend(chunk.body) }
  }

  packed
}

data Chunk { name: [u8], body: [u8], checksum: u32 }

// It's none if the file is cut short. A chunk starts with its length, and ends with a checksum.
fn chunks_of(bytes: [u8]) -> List<Chunk>? {
  var chunks = List<Chunk>(), at = 8
  loop {
    end = at + 8 + Int(try bytes.be32(at))
    if end > bytes.size { return none }
    if bytes[at + 4..].starts_with("IEND") { return chunks }
    chunks.push(Chunk {
      name: bytes[at + 4..at + 8],
      body: bytes[at + 8..end],
      checksum: try bytes.be32(end),
    })

    at = end + 4
  }
}

fn body_of(chunks: [Chunk], name: Str) -> [u8]? { chunks.first_where(it => it.name == name)?.body }
