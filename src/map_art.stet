// Draws what's on the map, in the map's own pixels.
import markup
import vectors { vec2 }
import ./contours { Contour }
import ./ink { contour_width, finish_radius, finish_width, is_heavy, start_corners }
import ./labels { Label }
import ./route { Route }
import ./svg { Font, number }
import ./terrain { Place, Terrain, level_meters }

pub const paper = "#fcf8ec"
pub const brown = "#a9713a"
pub const dark_brown = "#7d4c1c"

pub fn land(ground: Terrain, contours: [Contour]) -> Html {
  lines = contours.map(contour => svg.line(contour.points, brown, contour_width(contour.level)))
  """
    <rect width="{number(ground.width())}" height="{number(ground.depth())}" fill="{paper}"/>
    <g class="contours">
    {Html.join(lines)}</g>
    <rect width="{number(ground.width())}" height="{number(ground.depth())}" fill="none" stroke="{svg.ink}"/>

    """
}

// Blanks out the contour under the label, and writes its height there, the right way up.
pub fn label(height: Label) -> Html {
  along = height.span.to - height.span.from
  rightward = if along.x < 0.0 { -along } else { along }
  middle = height.span.from + along / 2.0
  degrees = rightward.y.atan2(rightward.x).to_degrees()
  font = Font { size: 8.5, color: dark_brown, is_bold: is_heavy(height.level), anchor: :middle }
  """
    <g class="label" transform="translate({number(middle.x)} {number(middle.y)}) rotate({number(degrees)})">
    <rect x="{number(-along.length() / 2.0)}" y="-3" width="{number(along.length())}" height="6" fill="{paper}"/>
    {svg.text(vec2(0.0, 3.0), "{level_meters(height.level)}", font)}</g>

    """
}

// Trails have names as well as colors, since sheets are often copied in black and white.
pub table Blaze | title: Str | color: Str {
  fox           | "Fox"      | "#c62f2f"
  hare          | "Hare"     | "#1f63b5"
  ibex          | "Ibex"     | "#1d7a45"
  lynx          | "Lynx"     | "#7d3fa8"
  owl           | "Owl"      | "#30363d"
}

pub fn blaze(trail: Size) -> Blaze { Blaze.all[trail] }

pub fn name_tag(middle: Place, trail: Blaze) -> Html {
  font = Font { size: 10.5, color: "#fff", is_bold: true, anchor: :middle }
  """
    <rect x="{number(middle.x - 17.0)}" y="{number(middle.y - 7.5)}" width="34" height="15" rx="7.5" fill="{trail.color}"/>
    {svg.text(middle + vec2(0.0, 3.7), trail.title, font)}
    """
}

pub fn start_mark(at: Place, way: Place, color: Str) -> Html {
  """
    <polygon points="{svg.points(start_corners(at, way))}" fill="{color}"/>

    """
}

pub fn finish_mark(at: Place, color: Str) -> Html {
  svg.ring(at, finish_radius, color, finish_width)
}

// Marks these crossings. A dot is solid, and smaller than the marks at a trail's ends.
pub fn dots(places: [Place]) -> Html {
  svg.group("dots", vec2(0.0, 0.0), places.map(place => svg.disk(place, 2.5, svg.ink)))
}

pub fn trail(route: Route, color: Str) -> Html {
  Html.join([
    svg.line(route.places(), color, 2.0),
    start_mark(route.start(), route.setting_off(), color),
    finish_mark(route.finish(), color),
  ])
}

// An arrow that points north, with an N at its tip.
pub fn compass(middle: Place, north: Place) -> Html {
  tip = middle + north * 1.5
  barb = north.perpendicular() * 2.2
  font = Font { size: 8.0, color: svg.faint_ink, anchor: :middle }
  Html.join([
    svg.line([middle - north * 8.0, tip], svg.faint_ink, 0.8),
    svg.line([tip - north * 3.5 + barb, tip, tip - north * 3.5 - barb], svg.faint_ink, 0.8),
    svg.text(middle + north * 6.0 + vec2(0.0, 2.8), "N", font),
  ])
}
