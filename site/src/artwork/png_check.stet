// Finds out whether a PNG will print, and in what shape, by having the browser draw it.
import browser
import ./png_chunks { chunks_of, picture_data }
import ./png_header { DrawnSize, read_header }
import ./png_turn

// A3 at 1200 dpi is just within this.
const max_pixels = 280_000_000

pub table Flaw | reason: Str {
  not_whole    | "That isn't a whole PNG file."
  too_large    | "That picture has over 280 million pixels, so it might print blank. Save it at a lower resolution."
  damaged      | "That PNG is damaged, or this browser can't draw it. Export it again."
  unclear_turn | "That PNG has an orientation tag that browsers may not follow. Save it the right way up, with no tag."
}

// A blank picture leaves the paper white.
pub data Checked { size: DrawnSize, is_turned: Bool, is_blank: Bool }

pub fn check(png: [u8]) -> Checked fails Flaw {
  chunks = chunks_of(png) else fail Flaw.not_whole
  header = read_header(chunks) else fail Flaw.not_whole
  is_turned = png_turn.is_turned(chunks) else fail Flaw.unclear_turn
  if u64(header.across) * header.down > max_pixels { fail Flaw.too_large }
  bitmap = await decode(png, picture_data(chunks)) catch _ { fail Flaw.damaged }
  on_exit(() => bitmap.close())
  is_tall = if is_turned { header.down < header.across } else { header.across < header.down }
  if (bitmap.width < bitmap.height) != is_tall { fail Flaw.unclear_turn }
  Checked { size: header.drawn_size(is_turned), is_turned, is_blank: not has_ink(bitmap) }
}

// An <image> draws what it can of a damaged file, where a bitmap fails. But even a bitmap ignores
// the checksum at the end of the picture data, so that's unpacked by itself first.
fn decode(png: [u8], packed: [u8]) -> ImageBitmap {
  stream = Blob([Uint8Array(packed)]).stream()
  await stream.pipe_through(DecompressionStream(:deflate)).pipe_to(WritableStream())
  await window.create_image_bitmap(Blob([Uint8Array(png)]))
}

const tile = 512

// It looks at full size, since shrinking could lose a thin line.
fn has_ink(bitmap: ImageBitmap) -> Bool {
  pen = OffscreenCanvas(tile, tile).get_context("2d", will_read_frequently: true)
    else panic("a new canvas has a 2D context")
  pen.fill_style = "white"
  pen.fill_rect(0, 0, tile, tile)
  for top in 0..bitmap.height by tile {
    for left in 0..bitmap.width by tile {
      pen.draw_image(bitmap, -left, -top)
      if pen.get_image_data(0, 0, tile, tile).data.list().any(byte => byte != 255) { return true }
    }
  }

  false
}
