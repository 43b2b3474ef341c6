// Judges a PNG's orientation tags.
import crc
import ./exif
import ./png_chunks { Chunk }

// Whether a tag has the picture drawn on its side. It's none if browsers may ignore what a tag
// asks for, as Chromium does unless it's in one sound chunk that comes before the picture data.
pub fn is_turned(chunks: [Chunk]) -> Bool? {
  tags = chunks.filter(it => it.name == "eXIf")

  // Some programs copy these bytes from a JPEG, though a PNG shouldn't have them.
  if tags.all(it => exif.orientation(it.body.strip_prefix("Exif\0\0") else it.body) == 1) {
    return false
  }

  [tag] = tags else return none
  is_early = chunks.first_where(it => it.name == "eXIf" or it.name == "IDAT")?.name == tag.name
  is_sound = tag.checksum == crc.crc32(crc.crc32(0, tag.name), tag.body)
  if not is_early or not is_sound or tag.body.starts_with("Exif") { return none }
  (try exif.orientation(tag.body)) >= 5
}
