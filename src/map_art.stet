// Draws what's on the map, in the map's own pixels.
import markup
import ./contours { Contour }
import ./svg { number }
import ./terrain { Level, Terrain }

pub const paper = "#fcf8ec"
pub const brown = "#a9713a"

// As on most maps, every fifth contour is heavier.
pub fn contour_width(level: Level) -> F64 {
  if level % 5 == 0 { 1.4 } else { 0.7 }
}

pub fn land(ground: Terrain, contours: [Contour]) -> Html {
  lines = contours.map(contour => svg.line(contour.points, brown, contour_width(contour.level)))
  """
    <rect width="{number(ground.width())}" height="{number(ground.depth())}" fill="{paper}"/>
    <g class="contours">
    {Html.join(lines)}</g>
    <rect width="{number(ground.width())}" height="{number(ground.depth())}" fill="none" stroke="{svg.ink}"/>

    """
}
