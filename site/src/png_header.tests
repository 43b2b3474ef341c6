import codec
import crc

// Three pixels by two, at 20 to the metre.
pub fn small_png() -> List<u8> {
  text = "iVBORw0KGgoAAAANSUhEUgAAAAMAAAACCAAAAAC4HznGAAAACXBIWXMAAAAUAAAA"
    + "FAFcjIF8AAAAEElEQVR42mNg0AhgSOnZAgAFgAIdxR9S/wAAAABJRU5ErkJggg=="
  codec.from_base64(text) else panic("that's base64")
}

// A file with just the chunks that the page reads. `per_metre` is its resolution across and down.
pub fn png_of(across: u32, down: u32, per_metre: (u32, u32)? = (10_000, 10_000)) -> List<u8> {
  var png: List<u8> = small_png()[..8]
  add_chunk(edit png, "IHDR", [across, down], [8, 0, 0, 0, 0])
  if per_metre is some((x, y)) { add_chunk(edit png, "pHYs", [x, y], [1]) }
  add_chunk(edit png, "IEND", [], [])
  png
}

fn add_chunk(edit png: List<u8>, name: Str, numbers: [u32], rest: [u8]) {
  var chunk = concat([name])
  for number in numbers { chunk.put_be32(number) }
  chunk.extend(rest)
  png.put_be32(u32(chunk.size - 4))
  png.extend(chunk)
  png.put_be32(crc.crc32(0, chunk))
}

expect read_header(small_png())
  == Header { across: 3, down: 2, outline: Extent { width: 150.0, height: 100.0 } }

expect read_header(png_of(3, 2, per_metre: (0, 20))) == Header { across: 3, down: 2, outline: none }

// A fax, at 204 by 98 to the inch.
expect read_header(png_of(1728, 1078, per_metre: (8031, 3858)))
  == Header { across: 1728, down: 2244, outline: Extent { width: 215.2, height: 279.4 } }

test "no size or resolution makes it panic" (across: u32, down: u32, per_metre: (u32, u32)?) {
  _ = read_header(png_of(across, down, per_metre: per_metre))
}

test "a file that was cut short isn't taken" {
  expect read_header(small_png()[..each(0..small_png().size - 4)]) is none
}

test "damage never makes it panic" (at: u8, byte: u8) {
  var bytes = small_png()
  bytes[Int(at) % bytes.size] = byte
  _ = read_header(bytes)
}
