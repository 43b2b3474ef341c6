// Takes a PNG file apart into its chunks.

pub data Chunk { name: [u8], body: [u8], checksum: u32 }

// It's none if the file isn't a PNG, or is cut short. A chunk starts with its length, and ends with
// a checksum.
pub fn chunks_of(bytes: [u8]) -> List<Chunk>? {
  if not bytes.starts_with([0x89, 'P', 'N', 'G']) { return none }
  var chunks = List<Chunk>(), at = 8
  loop {
    end = at + 8 + Int(try bytes.be32(at))
    if end > bytes.size { return none }
    if bytes[at + 4..].starts_with("IEND") { return chunks }
    chunks.push(Chunk {
      name: bytes[at + 4..at + 8],
      body: bytes[at + 8..end],
      checksum: try bytes.be32(end),
    })

    at = end + 4
  }
}

pub fn body_of(chunks: [Chunk], name: Str) -> [u8]? {
  chunks.first_where(it => it.name == name)?.body
}

// The compressed pixels, which may be spread over many chunks.
pub fn picture_data(chunks: [Chunk]) -> List<u8> {
  var packed = List<u8>()
  for chunk in chunks {
    if chunk.name == "IDAT" { packed.extend(chunk.body) }
  }

  packed
}
