import codec

// Three pixels by two, at 20 to the metre.
pub fn small_png() -> List<u8> {
  text = "iVBORw0KGgoAAAANSUhEUgAAAAMAAAACCAAAAAC4HznGAAAACXBIWXMAAAAUAAAA"
    + "FAFcjIF8AAAAEElEQVR42mNg0AhgSOnZAgAFgAIdxR9S/wAAAABJRU5ErkJggg=="
  codec.from_base64(text) else panic("that's base64")
}

expect read_header(small_png()) == Header { across: 3, down: 2, outline: (150.0, 100.0) }

test "a file that was cut short isn't taken" {
  expect read_header(small_png()[..each(0..small_png().size - 4)]) is none
}

test "damage never makes it panic" (at: u8, byte: u8) {
  var bytes = small_png()
  bytes[Int(at) % bytes.size] = byte
  _ = read_header(bytes)
}
