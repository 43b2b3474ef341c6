// PNG files for tests.
import codec
import crc

// Three pixels by two, at 20 to the metre.
pub fn small_png() -> List<u8> {
  text = "iVBORw0KGgoAAAANSUhEUgAAAAMAAAACCAAAAAC4HznGAAAACXBIWXMAAAAUAAAA"
    + "FAFcjIF8AAAAEElEQVR42mNg0AhgSOnZAgAFgAIdxR9S/wAAAABJRU5ErkJggg=="
  codec.from_base64(text) else panic("that's base64")
}

// A black picture, at one bit to the pixel. `per_metre` is its resolution across and down.
pub fn png_of(across: u32, down: u32, per_metre: (u32, u32)? = (10_000, 10_000)) -> List<u8> {
  png_with(packed_zeros((1 + Int(across).ceil_div(8)) * down), across, down, per_metre)
}

// Some of its picture data is overwritten with zeros.
pub fn damaged_png(across: u32, down: u32) -> List<u8> {
  var png = png_of(across, down)
  png[80..280].fill(0)
  png
}

// All white, and 120 × 80 mm. Its palette has no other color.
pub fn white_png() -> List<u8> {
  var png: List<u8> = small_png()[..8]
  add_chunk(edit png, "IHDR", [1200, 800], [1, 3, 0, 0, 0])
  add_chunk(edit png, "PLTE", [], [255, 255, 255])
  add_chunk(edit png, "IDAT", [], packed_zeros(151 * 800))
  add_chunk(edit png, "IEND", [], [])
  png
}

pub fn png_with(packed: [u8], across: u32, down: u32, per_metre: (u32, u32)?) -> List<u8> {
  var png: List<u8> = small_png()[..8]
  add_chunk(edit png, "IHDR", [across, down], [1, 0, 0, 0, 0])
  if per_metre is some((x, y)) { add_chunk(edit png, "pHYs", [x, y], [1]) }
  add_chunk(edit png, "IDAT", [], packed)
  add_chunk(edit png, "IEND", [], [])
  png
}

// In zlib's format, with its fixed codes: one zero, then copies of 258, and then any that are left.
fn packed_zeros(count: Int) -> List<u8> {
  (start, zero, copy_258, end) = ("110", "00110000", "1100010100000", "0000000")
  bits = start + zero + copy_258.repeat((count - 1) / 258) + zero.repeat((count - 1) % 258) + end
  var packed: List<u8> = [0x78, 0x01]
  for eight in bits.bytes.chunks(8) {
    var byte: u8 = 0
    for at, bit in eight { byte |= (bit - '0') << at }
    packed.push(byte)
  }

  packed.put_be32(u32(count % 65_521 * 65_536 + 1))
  packed
}

// Adds an eXIf chunk that has just an orientation, straight after the header.
pub fn tagged(png: [u8], orientation: u16) -> List<u8> {
  var start: List<u8> = png[..33]
  add_chunk(
    edit start,
    "eXIf",
    [0x4d4d_002a, 8, 0x0001_0112, 0x0003_0000, 0x1_0000 + u32(orientation), 0],
    [0, 0],
  )
  start + png[33..]
}

fn add_chunk(edit png: List<u8>, name: Str, numbers: [u32], rest: [u8]) {
  var chunk = concat([name])
  for number in numbers { chunk.put_be32(number) }
  chunk.extend(rest)
  png.put_be32(u32(chunk.size - 4))
  png.extend(chunk)
  png.put_be32(crc.crc32(0, chunk))
}
