// Reads the tag by which a camera or a photo viewer says how to turn a picture.

// It's drawn as it's stored at 1, mirrored or upside down at 2 to 4, and on its side at 5 to 8.
pub type Orientation = Int where 1 <= it <= 8

const orientation_tag = 0x0112
const short_number = 3

// It's 1 if there's no such tag, and none if that can't be read for certain.
pub fn orientation(tags: [u8]) -> Orientation? {
  if not tags.starts_with("II") and not tags.starts_with("MM") { return 1 }
  start = try long_at(tags, 4)
  var found: Orientation? = none
  for entry in 0..try short_at(tags, start) {
    at = start + 2 + 12 * entry
    if at + 12 > tags.size { return none }
    if short_at(tags, at) != orientation_tag { continue }
    is_one_short = short_at(tags, at + 2) == short_number and long_at(tags, at + 4) == 1
    if found is not none or not is_one_short { return none }

    // Some phones write 0 when they don't know.
    found = try Orientation.of(max(try short_at(tags, at + 8), 1))
  }

  found else 1
}

fn long_at(tags: [u8], at: Int) -> Int? {
  Int(try if tags.starts_with("II") { tags.le32(at) } else { tags.be32(at) })
}

fn short_at(tags: [u8], at: Int) -> Int? {
  Int(try if tags.starts_with("II") { tags.le16(at) } else { tags.be16(at) })
}
