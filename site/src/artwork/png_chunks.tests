import ./example_pngs { small_png, tagged }
import ./png_header { read_header }
import ./png_turn { is_turned }

test "no damage to a PNG makes reading its chunks panic" (at: u8, byte: u8, has_tag: Bool) {
  var bytes = if has_tag { tagged(small_png(), 6) } else { small_png() }
  bytes[Int(at) % bytes.size] = byte
  chunks = chunks_of(bytes) else return
  _ = (read_header(chunks)?.drawn_size(has_tag), is_turned(chunks), picture_data(chunks))
}
