// A slow and obvious packer, for tests to compare the real one with.
import ../rules/geometry { Extent, Mm }

pub fn fits(blocks: [Extent], room: Extent, gap: Mm) -> Bool {
  every_shape(blocks, gap).any(shape => shape.width <= room.width and shape.height <= room.height)
}

fn every_shape(blocks: [Extent], gap: Mm) -> List<Extent> {
  if blocks.size == 1 { return [blocks[0]] }
  var shapes = List<Extent>()
  for middle in 1..blocks.size {
    seconds = every_shape(blocks[middle..], gap)
    for a in every_shape(blocks[..middle], gap) {
      for b in seconds {
        shapes.push(Extent { width: a.width + gap + b.width, height: max(a.height, b.height) })
        shapes.push(Extent { width: max(a.width, b.width), height: a.height + gap + b.height })
      }
    }
  }

  shapes
}
