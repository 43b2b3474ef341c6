// A sheet as it will print, in millimetres. The line round the sight and the sketches only show on
// a screen.
import ../artwork/pictures
import ../rules/figure { Figure, Scale }
import ../rules/geometry { Extent, Rect, float }
import ../rules/office { Format }
import ../rules/sheet { Placement, Sheet }
import ../sketch/sketch { Sketch }

// Lettering is measured by its capitals, which are this much of the font's size in Arial. The style
// sheet makes any other font match.
const capital_height = 0.716

// Round letters and slashes stick out by up to this much, so text is set that far from a margin.
const overshoot = 0.03

fn font_size(height: F64) -> F64 { height / capital_height }

// A sheet's number is squeezed if it would run into the margins. A digit is about 0.82 times as
// wide as it's high, and the slash is half of that.
fn squeezed_width(heading: Str, format: Format) -> F64? {
  room = float(format.sight().width)
  if (F64(heading.size) - 0.5) * 0.82 * float(format.caption_height) > room { room } else { none }
}

pub view SheetDrawing(sheet: Sheet, format: Format, heading: Str, children: view()) {
  <svg
    class="paper"
    viewBox="0 0 {format.paper.width} {format.paper.height}"
    role="group"
    aria-label="Sheet {heading}"
  >
    <rect width={float(format.paper.width)} height={float(format.paper.height)} fill="white"/>
    <Frame class="sight" at={format.sight()}/>
    <Heading heading={heading} format={format}/>
    for placed in sheet.placements key placed.figure.id {
      <g class="figure">
        <Drawing placed={placed} is_sideways={sheet.is_sideways}/>
        <Caption placed={placed} is_sideways={sheet.is_sideways}/>
      </g>
    }
    children()
  </svg>
}

// A slash is taller than the digits, so the inner svg trims it.
view Heading(heading: Str, format: Format) {
  live sight = format.sight()
  live height = float(format.caption_height) * (1.0 + 2.0 * overshoot)

  <svg
    y={float(@sight.top)}
    width={float(format.paper.width)}
    height={@height}
    viewBox="0 {@sight.top} {format.paper.width} {@height}"
  >
    <text
      class="heading"
      x={@sight.centre().0}
      y={float(@sight.top) + float(format.caption_height) * (1.0 + overshoot)}
      font-size={font_size(float(format.caption_height))}
      textLength={squeezed_width(heading, format)}
      lengthAdjust="spacingAndGlyphs"
    >
      {heading}
    </text>
  </svg>
}

pub view Frame(at: Rect, ...rect) {
  <rect x={float(at.left)} y={float(at.top)} width={float(at.width)} height={float(at.height)} .../>
}

// Artwork fills its outline even if that stretches it, since to fit it inside would shrink its
// lettering.
view Drawing(placed: Placement, is_sideways: Bool) {
  live extent = placed.outline.extent().turned_if(is_sideways)
  live showing = pictures.showing(placed.figure)

  if @showing is not (:drawn(_) | :blank(_)) { <Frame class="outline" at={placed.outline}/> }
  <Standing within={placed.outline} is_sideways={is_sideways}>
    match @showing {
      :drawn(url) | :blank(url) => <image
        href={url}
        width={float(@extent.width)}
        height={float(@extent.height)}
        preserveAspectRatio="none"
      />
      :absent => {
        <StandInSketch figure={placed.figure} scale={placed.scale}/>
        <Notice class="print-only" words="No artwork" room={@extent}/>
      }
      :unloaded => <Notice words="Artwork not loaded" room={@extent}/>
      :unusable | :misshapen => <Notice words="Artwork unusable" room={@extent}/>
    }
  </Standing>
}

view Notice(words: Str, room: Extent, ...text) {
  live size = min(min(float(room.width) / 12.0, float(room.height) / 2.0), 5.0)

  <text x={@size * 0.4} y={@size * 1.4} font-size={@size} ...>{words}</text>
}

view StandInSketch(figure: Figure, scale: Scale) {
  live sketch = Sketch(figure, scale)
  live lettering = float(figure.lettering_at(scale))

  <g class="sketch" aria-hidden="true" font-size={font_size(@lettering)}>
    for index, stroke in @sketch.strokes key index {
      points = stroke.points.map(((x, y)) => "{x.to_fixed(2)},{y.to_fixed(2)}").join(" ")
      if stroke.ink is :solid {
        <polygon points={points}/>
      } else {
        <polyline class.chain={stroke.ink is :chain} points={points}/>
      }
    }
    for numeral in @sketch.numerals key numeral.value {
      <text x={numeral.centre.0} y={numeral.centre.1 + @lettering / 2.0}>"{numeral.value}"</text>
    }
  </g>
}

view Caption(placed: Placement, is_sideways: Bool) {
  live extent = placed.caption.extent().turned_if(is_sideways)

  <Standing within={placed.caption} is_sideways={is_sideways}>
    <text
      class="caption"
      y={float(@extent.height) * (1.0 - overshoot)}
      font-size={font_size(float(@extent.height))}
      textLength={float(@extent.width)}
      lengthAdjust="spacingAndGlyphs"
    >
      {placed.figure.number.caption()}
    </text>
  </Standing>
}

// Draws its children from the corner of a rectangle that's at the top left as the sheet is read.
view Standing(within: Rect, is_sideways: Bool, children: view()) {
  live y = float(if is_sideways { within.bottom() } else { within.top })
  live angle = if is_sideways { -90 } else { 0 }

  <g transform="translate({float(within.left)} {@y}) rotate({@angle})">children()</g>
}
