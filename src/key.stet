// Draws the answer key. Each trail's piece of the map sits above its profile, with a line from
// every crossing on the one to the same crossing on the other.
import markup
import vectors { vec2 }
import ./chart { Chart, axis_width }
import ./decoy_notes
import ./features { Feature }
import ./labels { Labeling }
import ./lineup
import ./map_art
import ./misreading { Fold }
import ./page_text
import ./puzzle { Puzzle }
import ./route { Route }
import ./svg { Font, number }
import ./terrain { Place, level_meters }
import ./trail { Trail }

const plain_title = "Read the Mountain's Contours: Key"
const explanation = "Each trail is turned to start on the left. A thin line joins each contour crossing to its place on the profile."

// From the top of a trail's panel, in pixels.
const strip_top = 20.0
const strip_height = 116.0
const chart_top = 184.0
const chart_height = 108.0
const panel_height = 320.0

// The band along an inverted stretch, the tag that names its landform, and the room between that
// tag and the middle of the trail.
const band_width = 9.0
const tag_size = vec2(34.0, 11.0)
const tag_room = 5.5

// How a strip shows the map: it's turned until `forward` points right, and `focus` is at `middle`.
data View { focus: Place, forward: Place, scale: F64, middle: Place }

fn View.turn(self, way: Place) -> Place { vec2(way.dot(@forward), @forward.cross(way)) }

fn View.place(self, on_map: Place) -> Place { @middle + @turn(on_map - @focus) * @scale }

fn View.transform(self) -> Text {
  degrees = -@forward.y.atan2(@forward.x).to_degrees()
  "translate({number(@middle.x)} {number(@middle.y)}) rotate({number(degrees)}) "
    + "scale({number(@scale)}) translate({number(-@focus.x)} {number(-@focus.y)})"
}

// Returns the view that fits the whole route in a strip of this size.
fn View.of(route: Route, size: Place) -> View {
  forward = (route.finish() - route.start()).normalize_or_zero()
  unfitted = View { focus: route.start(), forward, scale: 1.0, middle: vec2(0.0, 0.0) }
  var low = unfitted.middle, high = unfitted.middle
  for place in route.places() {
    low = low.min(unfitted.place(place))
    high = high.max(unfitted.place(place))
  }

  fit = (size - 24.0) / (high - low)
  View {
    focus: route.start() + ((low + high) / 2.0).rotate(forward),
    forward,
    scale: min(1.0, min(fit.x, fit.y)).round_to(2),  // as the SVG will have it
    middle: size / 2.0,
  }
}

fn strip(route: Route, view: View, size: Place, color: Str) -> Html {
  compass = map_art.compass(vec2(size.x - 14.0, -11.0), view.turn(vec2(0.0, -1.0)))
  """
    <svg width="{number(size.x)}" height="{number(size.y)}">
    <g class="strip" transform="{view.transform()}"><use href="#land"/>
    {map_art.trail(route, color)}</g>
    </svg>
    <rect width="{number(size.x)}" height="{number(size.y)}" fill="none" stroke="{svg.faint_ink}" stroke-width="0.7"/>
    {compass}
    """
}

// Returns the middle of the tag that names this fold. It goes above the trail, since the links go
// down from there, and as near to the fold's turn as it can.
fn tag_place(route: Route, fold: Fold, view: View, size: Place) -> Place {
  walk = List.filled_by(route.length() + 1, step => view.place(route.place_at(step)))
  reach = tag_size / 2.0 + tag_room
  spots = walk[fold.from..=fold.to].map(place => {
    x = place.x.clamp(reach.x, size.x - reach.x)
    top = walk.filter(below => (below.x - x).abs() <= reach.x).map(below => below.y).min()
      else panic("the tag is over the trail")
    vec2(x, top - reach.y)
  })

  spots.min_by(spot => (spot.y < tag_size.y / 2.0, (spot - walk[fold.turn]).length()))
    else panic("a fold has a turn")
}

// Shades the stretch that a trail's decoys invert, and says what's really there. The contours show
// through the band.
fn fold_mark(
  route: Route,
  fold: Fold,
  feature: Feature,
  view: View,
  size: Place,
  color: Str,
) -> Html {
  stretch = route.stretch(fold.from, fold.to).map(place => view.place(place))
  middle = tag_place(route, fold, view, size)
  corner = middle - tag_size / 2.0
  font = Font { size: 9.0, color, is_bold: true, anchor: :middle }
  """
    <g class="fold">
    <g stroke-opacity="0.3" stroke-linecap="butt">{svg.line(stretch, color, band_width)}</g>
    <rect x="{number(corner.x)}" y="{number(corner.y)}" width="{number(tag_size.x)}" height="{number(tag_size.y)}" rx="2" fill="#fff" stroke="{color}" stroke-width="0.5"/>
    {svg.text(middle + vec2(0.0, 2.6), feature.name, font)}</g>

    """
}

// Joins a crossing on the strip to its place on the chart, and writes its height on the way.
fn link(on_strip: Place, on_chart: Place, meters: Int, color: Str) -> Html {
  below_strip = strip_top + strip_height
  label_top = chart_top - 26.0
  path = [
    on_strip,
    vec2(on_strip.x, below_strip + 3.0),
    vec2(on_chart.x, label_top - 3.0),
    on_chart,
  ]
  height = svg.text(vec2(0.0, 2.8), "{meters}", Font { size: 8.0, color, anchor: :middle })
  """
    <g class="link">
    {svg.line(path, color, 0.5)}<g transform="translate({number(on_chart.x)} {number(label_top + 11.0)}) rotate(-90)">
    <rect x="-10.5" y="-2" width="21" height="4" fill="#fff"/>
    {height}</g>
    {svg.ring(on_strip, 2.2, color, 1.0)}{svg.ring(on_chart, 2.2, color, 1.0)}</g>

    """
}

fn panel(puzzle: Puzzle, index: Size, span: Int, at: Place, width: F64) -> Html {
  trail = puzzle.lineup.trails[index]
  answer = puzzle.lineup.answer(index)
  profile = puzzle.lineup.choices[answer].profile
  blaze = map_art.blaze(index)

  strip_size = vec2(width - axis_width, strip_height)
  strip_corner = vec2(0.0, strip_top)
  chart_corner = vec2(0.0, chart_top)
  view = View.of(trail.route, strip_size)
  plot = Chart.around(profile.bounds(), span, vec2(strip_size.x, chart_height))
  var piece: List<Html> = [strip(trail.route, view, strip_size, blaze.color)]
  if puzzle.lineup.inverted_fold(index) is some(fold) {
    feature = features.of(fold, trail, puzzle.contours)
    piece.push(fold_mark(trail.route, fold, feature, view, strip_size, blaze.color))
  }

  var parts: List<Html> = [
    map_art.name_tag(vec2(17.0, 8.0), blaze),
    svg.text(vec2(40.0, 12.5), "is profile {lineup.letter(answer)}", Font {
      size: 13.0,
      is_bold: true,
    }),
    svg.group("piece", strip_corner, piece),
    svg.group("profile", chart_corner, [plot.draw(profile)]),
  ]
  for i, crossing in trail.crossings {
    on_strip = strip_corner + view.place(crossing.place)
    on_chart = chart_corner + plot.crossing(profile, i)
    parts.push(link(on_strip, on_chart, level_meters(crossing.level), blaze.color))
  }

  svg.group("answer", at + vec2(axis_width, 0.0), parts)
}

pub fn draw(puzzle: Puzzle, labeling: Labeling) -> Text {
  title = page_text.title(plain_title, puzzle.order.difficulty)
  land = map_art.land(puzzle.ground, puzzle.contours)
  var parts: List<Html> = [
    "<defs><g id=\"land\">{land}</g></defs>",
    svg.heading(title, explanation),
  ]

  grid = svg.Grid { top: 88.0, columns: 2, row_height: panel_height }
  span = chart.common_span(puzzle.lineup.choices)
  for i in 0..puzzle.lineup.trails.size {
    parts.push(panel(puzzle, i, span, grid.corner(i), grid.cell_width()))
  }

  (decoys, bottom) =
    decoy_notes.draw(puzzle.lineup, puzzle.contours, grid.bottom(puzzle.lineup.trails.size))
  parts.push(decoys)
  svg.page(title, parts, bottom, foot: page_text.foot(puzzle, labeling))
}
