// Lengths and rectangles. They're exact to a tenth of a millimetre, so no rule rests on a float.

pub type Mm = Decimal(1)

// Ten metres is far more than any drawing, and keeps every sum and product small.
pub type Distance = Mm where 0.0 <= it <= 10_000.0, "Enter 0 to 10,000 mm."
pub type Length = Mm where 0.1 <= it <= 10_000.0, "Enter 0.1 to 10,000 mm."

// Whether a length is within 1% of the one that's wanted.
pub fn is_near(length: Mm, wanted: Mm) -> Bool { (length - wanted).abs() * 100 <= wanted }

pub data Extent { width: Mm, height: Mm }

// In hundredths of a square millimetre.
pub fn Extent.area(self) -> Int { @width.units * @height.units }

pub fn Extent.turned_if(self, is_turned: Bool) -> Extent {
  if is_turned { Extent { width: @height, height: @width } } else { self }
}

pub fn Extent.fits_in(self, room: Extent) -> Bool {
  @width <= room.width and @height <= room.height
}

pub data Rect { left: Distance, top: Distance, width: Distance, height: Distance }

pub fn Rect.right(self) -> Mm { @left + @width }
pub fn Rect.bottom(self) -> Mm { @top + @height }
pub fn Rect.extent(self) -> Extent { Extent { width: @width, height: @height } }

pub fn Rect.contains(self, inner: Rect) -> Bool {
  @left <= inner.left
    and inner.right() <= @right()
    and @top <= inner.top
    and inner.bottom() <= @bottom()
}

// Floats are only for drawing.
pub fn float(length: Mm) -> F64 { F64(length.units) / 10.0 }

pub fn Rect.centre(self) -> (F64, F64) {
  (float(@left + @right()) / 2.0, float(@top + @bottom()) / 2.0)
}

// Writes a length without a needless ".0".
pub fn mm(length: Mm) -> Text {
  if length.units % 10 == 0 { "{length.units / 10}" } else { "{length}" }
}

pub fn Extent.text(self) -> Text { "{mm(@width)} × {mm(@height)} mm" }

expect Extent { width: 120.0, height: 80.5 }.text() == "120 × 80.5 mm"
