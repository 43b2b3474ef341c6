// The receiving office's limits, and the room that they leave on a sheet.
import ./figure { Lettering, Number }
import ./geometry { Extent, Mm, Rect }

pub table Paper | label: Str | width: Mm | height: Mm {
  a4            | "A4"       | 210.0     | 297.0
  letter        | "Letter"   | 215.9     | 279.4
}

// These bounds leave some room for figures on either paper.
pub type Margin = Mm where 0.0 <= it <= 90.0, "Enter 0 to 90 mm."
pub type CaptionHeight = Mm where 1.0 <= it <= 30.0, "Enter 1 to 30 mm."
pub type LargestScale = Int where 10 <= it <= 400, "Enter 10 to 400%."

// The space between a figure and its caption, and under the sheet's number.
pub const leading: Mm = 3.0

// The limits that show on every sheet, whatever figures it has.
pub data Format {
  paper: Paper = :a4,
  top: Margin = 25.0,
  left: Margin = 25.0,
  right: Margin = 15.0,
  bottom: Margin = 10.0,
  caption_height: CaptionHeight = 5.0,
}

// A figure only goes past `largest_scale` if its lettering needs that.
pub data Office {
  format: Format = Format {},
  min_lettering: Lettering = 3.2,
  gap: Margin = 8.0,
  largest_scale: LargestScale = 100,
}

// All that's inside the margins, which offices call the sight.
pub fn Format.sight(self) -> Rect {
  Rect {
    left: @left,
    top: @top,
    width: @paper.width - @left - @right,
    height: @paper.height - @top - @bottom,
  }
}

// The part of the sight that figures may use. The sheet's number may not go in the margin, so it
// takes a strip along the top.
pub fn Format.field(self) -> Rect {
  sight = @sight()
  strip = @caption_height + leading
  Rect { ..sight, top: sight.top + strip, height: sight.height - strip }
}

// A caption is drawn to just this width, so it fits whatever fonts the device has.
pub fn Format.caption_extent(self, number: Number) -> Extent {
  digits = if number.whole < 10 { 1 } else if number.whole < 100 { 2 } else { 3 }
  tenths = 31 + 8 * digits + (if number.letter == 0 { 0 } else { 10 })
  Extent { width: Mm.units(@caption_height.units * tenths / 10), height: @caption_height }
}

// The room that's kept under a caption. A Q hangs below the line, and in some fonts so does a J.
pub fn Format.caption_tail(self, number: Number) -> Mm {
  if u8(64 + number.letter) is 'J' | 'Q' { (@caption_height * 3).div(10, :up) } else { 0.0 }
}

expect Format {}.sight() == Rect { left: 25.0, top: 25.0, width: 170.0, height: 262.0 }
expect Format {}.field() == Rect { left: 25.0, top: 33.0, width: 170.0, height: 254.0 }
expect Format {}.caption_extent(Number { whole: 12, letter: 1 }).text() == "28.5 × 5 mm"
