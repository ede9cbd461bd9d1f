// Draws what's on the map, in the map's own pixels.
import markup
import vectors { vec2 }
import ./contours { Contour }
import ./edges
import ./ink { contour_width, finish_radius, finish_width, is_heavy, start_corners }
import ./labels { Label }
import ./route { Route }
import ./svg { Font, number }
import ./terrain { Place, Terrain, level_meters }
import ./tints

pub const paper = "#fcf8ec"
pub const brown = "#a9713a"
pub const dark_brown = "#7d4c1c"

// Contours and their labels need more ink to stand out from the tints.
const brown_on_tint = "#915c28"
const label_on_tint = "#5a3410"

// A contour is left out this many pixels to each side of a label's span.
const label_reach = 3.0

fn contour_lines(contours: [Contour], color: Str) -> Html {
  lines = contours.map(contour => svg.line(contour.points, color, contour_width(contour.level)))
  """
    <g class="contours">
    {Html.join(lines)}</g>
    """
}

fn frame(ground: Terrain) -> Html {
  """
    <rect width="{number(ground.width())}" height="{number(ground.depth())}" fill="none" stroke="{svg.ink}"/>
    """
}

pub fn land(ground: Terrain, contours: [Contour]) -> Html {
  """
    <rect width="{number(ground.width())}" height="{number(ground.depth())}" fill="{paper}"/>
    {contour_lines(contours, brown)}
    {frame(ground)}

    """
}

fn gap_for(height: Label) -> List<Place> {
  (from, to) = (height.span.from, height.span.to)
  side = (to - from).normalize_or_zero().perpendicular() * label_reach
  [from + side, to + side, to - side, from - side]
}

// The land with a tint for each band. A patch of paper under a label would break the tint, so the
// labels' gaps are clipped out of the contours instead.
pub fn tinted_land(ground: Terrain, contours: [Contour], labels: [Label]) -> Html {
  levels = contours.map(contour => contour.level)
  (some(lowest), some(highest)) = (levels.min(), levels.max()) else panic("a map has contours")
  top = highest - lowest + 1
  bands = List.filled_by(top + 1, band => {
    shape = svg.outlines(tints.ground_above(ground, contours, lowest - 1 + band))
    tint(shape, tints.color(band, top))
  })

  unlabeled = svg.outlines([edges.corners(ground)].list() + labels.map(gap_for))
  """
    <g class="tints">
    {bands}</g>
    <clipPath id="unlabeled"><path d="{unlabeled}" clip-rule="evenodd"/></clipPath>
    <g clip-path="url(#unlabeled)">{contour_lines(contours, brown_on_tint)}</g>
    {frame(ground)}

    """
}

fn tint(shape: Str, color: Str) -> Html {
  """
    <path d="{shape}" fill="{color}" fill-rule="evenodd"/>

    """
}

// Writes a contour's height on it, the right way up. On plain land, it first blanks out the
// contour.
pub fn label(height: Label, is_on_tint: Bool) -> Html {
  along = height.span.to - height.span.from
  rightward = if along.x < 0.0 { -along } else { along }
  middle = height.span.from + along / 2.0
  degrees = rightward.y.atan2(rightward.x).to_degrees()
  color = if is_on_tint { label_on_tint } else { dark_brown }
  font = Font { size: 8.5, color, is_bold: is_heavy(height.level), anchor: :middle }
  patch: Html = if is_on_tint {
    ""
  } else {
    """
      <rect x="{number(-along.length() / 2.0)}" y="{number(-label_reach)}" width="{number(along.length())}" height="{number(2.0 * label_reach)}" fill="{paper}"/>
      """
  }

  """
    <g class="label" transform="translate({number(middle.x)} {number(middle.y)}) rotate({number(degrees)})">
    {patch}
    {svg.text(vec2(0.0, 3.0), "{level_meters(height.level)}", font)}</g>

    """
}

// A row of square tints for the legend, with the lightest on the left.
pub fn tint_swatches(count: Int, size: F64) -> Html {
  Html.join(List.filled_by(count, i => {
    square = [vec2(0.0, 0.0), vec2(size, 0.0), vec2(size, size), vec2(0.0, size)].map(
      corner => corner + vec2(F64(i) * size, 0.0)
    )
    tint(svg.outlines([square]), tints.color(i, count - 1))
  }))
}

// Trails have names as well as colors, since sheets are often copied in black and white.
pub table Blaze | title: Str | color: Str {
  fox           | "Fox"      | "#c62f2f"
  hare          | "Hare"     | "#1f63b5"
  ibex          | "Ibex"     | "#1d7a45"
  lynx          | "Lynx"     | "#7d3fa8"
  owl           | "Owl"      | "#30363d"
}

pub fn blaze(trail: Size) -> Blaze { Blaze.all[trail] }

pub fn name_tag(middle: Place, trail: Blaze) -> Html {
  font = Font { size: 10.5, color: "#fff", is_bold: true, anchor: :middle }
  """
    <rect x="{number(middle.x - 17.0)}" y="{number(middle.y - 7.5)}" width="34" height="15" rx="7.5" fill="{trail.color}"/>
    {svg.text(middle + vec2(0.0, 3.7), trail.title, font)}
    """
}

pub fn start_mark(at: Place, way: Place, color: Str) -> Html {
  """
    <polygon points="{svg.points(start_corners(at, way))}" fill="{color}"/>

    """
}

pub fn finish_mark(at: Place, color: Str) -> Html {
  svg.ring(at, finish_radius, color, finish_width)
}

// Marks these crossings. A dot is solid, and smaller than the marks at a trail's ends.
pub fn dots(places: [Place]) -> Html {
  svg.group("dots", vec2(0.0, 0.0), places.map(place => svg.disk(place, 2.5, svg.ink)))
}

pub fn trail(route: Route, color: Str) -> Html {
  Html.join([
    svg.line(route.places(), color, 2.0),
    start_mark(route.start(), route.setting_off(), color),
    finish_mark(route.finish(), color),
  ])
}

// An arrow that points north, with an N at its tip.
pub fn compass(middle: Place, north: Place) -> Html {
  tip = middle + north * 1.5
  barb = north.perpendicular() * 2.2
  font = Font { size: 8.0, color: svg.faint_ink, anchor: :middle }
  Html.join([
    svg.line([middle - north * 8.0, tip], svg.faint_ink, 0.8),
    svg.line([tip - north * 3.5 + barb, tip, tip - north * 3.5 - barb], svg.faint_ink, 0.8),
    svg.text(middle + north * 6.0 + vec2(0.0, 2.8), "N", font),
  ])
}
