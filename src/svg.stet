// The pieces of SVG that every page uses. Sizes are in pixels, at 96 to the inch.
import markup
import vectors { vec2 }
import ./terrain { Place }

// An A4 page, with a margin at each side.
const page_width = 794.0
const a4_height = 1123.0
pub const margin = 33.0
pub const content_width = page_width - 2.0 * margin

pub const ink = "#26221e"
pub const faint_ink = "#6b645b"

pub fn number(value: F64) -> Text { "{value.round_to(2)}" }

pub fn points(places: [Place]) -> Text {
  places.map(place => "{number(place.x)},{number(place.y)}").join(" ")
}

// Returns the `d` of a path that's made of these closed outlines.
pub fn outlines(shapes: [List<Place>]) -> Text {
  shapes.map(shape => "M{points(shape)}Z").join(" ")
}

pub type Anchor = start | middle | end

pub data Font { size: F64, color: Str = ink, is_bold: Bool = false, anchor: Anchor = :start }

// The place is on the text's baseline.
pub fn text(at: Place, words: Str, font: Font) -> Html {
  weight = if font.is_bold { "bold" } else { "normal" }
  """
    <text x="{number(at.x)}" y="{number(at.y)}" font-size="{number(font.size)}" fill="{font.color}" font-weight="{weight}" text-anchor="{font.anchor.name}">{words}</text>

    """
}

pub fn line(places: [Place], color: Str, width: F64) -> Html {
  """
    <polyline points="{points(places)}" fill="none" stroke="{color}" stroke-width="{number(width)}"/>

    """
}

pub fn dotted_line(places: [Place], color: Str, width: F64) -> Html {
  """
    <g stroke-dasharray="0.1 3">{line(places, color, width)}</g>

    """
}

// A white disk with a colored edge.
pub fn ring(middle: Place, radius: F64, color: Str, width: F64) -> Html {
  """
    <circle cx="{number(middle.x)}" cy="{number(middle.y)}" r="{number(radius)}" fill="#fff" stroke="{color}" stroke-width="{number(width)}"/>

    """
}

pub fn disk(middle: Place, radius: F64, color: Str) -> Html {
  """
    <circle cx="{number(middle.x)}" cy="{number(middle.y)}" r="{number(radius)}" fill="{color}"/>

    """
}

// Draws the parts with their origin at this place. The role says what they show.
pub fn group(role: Str, at: Place, parts: [Html]) -> Html {
  """
    <g class="{role}" transform="translate({number(at.x)} {number(at.y)})">
    {Html.join(parts)}</g>

    """
}

pub fn heading(title: Str, instructions: Str) -> Html {
  Html.join([
    text(vec2(margin, 52.0), title, Font { size: 22.0, is_bold: true }),
    text(vec2(margin, 72.0), instructions, Font { size: 12.0 }),
  ])
}

// Cells that fill the page's width, a row at a time.
pub data Grid { top: F64, columns: Int, row_height: F64 }

const gutter = 18.0

pub fn Grid.cell_width(self) -> F64 { (content_width + gutter) / F64(@columns) - gutter }

pub fn Grid.corner(self, cell: Size) -> Place {
  left = margin + F64(cell % @columns) * (@cell_width() + gutter)
  vec2(left, @top + F64(cell / @columns) * @row_height)
}

pub fn Grid.bottom(self, cells: Size) -> F64 { @top + F64(cells.ceil_div(@columns)) * @row_height }

// Tells a browser to print the file as one page of this height. A template can't put a style in an
// SVG, but this one is safe, since only a number goes into it.
fn paper_size(millimeters: Int) -> Html {
  markup.any_html("<style>@page \{ size: 210mm {millimeters}mm; margin: 0 }</style>")
}

// Returns a whole file, which is as tall as A4 unless its parts reach lower.
pub fn page(title: Str, parts: [Html], parts_bottom: F64, foot: Str) -> Text {
  height = max(parts_bottom + 40.0, a4_height)
  small_print = Font { size: 8.5, color: faint_ink, anchor: :end }
  footnote = text(vec2(page_width - margin, height - 28.0), foot, small_print)
  millimeters = (height * 210.0 / page_width).round().to_int() else panic("a page has a height")
  file: Html = """
    <svg xmlns="http://www.w3.org/2000/svg" width="210mm" height="{millimeters}mm" viewBox="0 0 {number(page_width)} {number(height)}" font-family="Helvetica, Arial, 'Liberation Sans', sans-serif" stroke-linejoin="round" stroke-linecap="round">
    <title>{title}</title>
    {paper_size(millimeters)}
    <rect width="100%" height="100%" fill="#fff"/>
    {Html.join(parts)}{footnote}</svg>

    """
  file.xml()
}

expect number(3.0) == "3"
expect number(412.07) == "412.07"
expect number(1.0 / 3.0) == "0.33"
