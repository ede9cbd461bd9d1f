// Draws what's on the map, in the map's own pixels.
import markup
import vectors { vec2 }
import ./contours { Contour }
import ./labels { Label }
import ./svg { Font, number }
import ./terrain { Level, Terrain, level_meters }

pub const paper = "#fcf8ec"
pub const brown = "#a9713a"
pub const dark_brown = "#7d4c1c"

// As on most maps, every fifth contour is heavier.
fn is_heavy(level: Level) -> Bool { level % 5 == 0 }

pub fn contour_width(level: Level) -> F64 {
  if is_heavy(level) { 1.4 } else { 0.7 }
}

pub fn land(ground: Terrain, contours: [Contour]) -> Html {
  lines = contours.map(contour => svg.line(contour.points, brown, contour_width(contour.level)))
  """
    <rect width="{number(ground.width())}" height="{number(ground.depth())}" fill="{paper}"/>
    <g class="contours">
    {Html.join(lines)}</g>
    <rect width="{number(ground.width())}" height="{number(ground.depth())}" fill="none" stroke="{svg.ink}"/>

    """
}

// Blanks out the contour under the label, and writes its height there, the right way up.
pub fn label(height: Label) -> Html {
  along = height.span.to - height.span.from
  rightward = if along.x < 0.0 { -along } else { along }
  middle = height.span.from + along / 2.0
  degrees = rightward.y.atan2(rightward.x).to_degrees()
  font = Font { size: 8.5, color: dark_brown, is_bold: is_heavy(height.level), anchor: :middle }
  """
    <g class="label" transform="translate({number(middle.x)} {number(middle.y)}) rotate({number(degrees)})">
    <rect x="{number(-along.length() / 2.0)}" y="-3" width="{number(along.length())}" height="6" fill="{paper}"/>
    {svg.text(vec2(0.0, 3.0), "{level_meters(height.level)}", font)}</g>

    """
}
