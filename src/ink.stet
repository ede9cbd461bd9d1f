// How large the contours and the trails' marks are drawn, and whether they stay apart at that size.
import ./contours { Contour }
import ./geometry { Segment, segments }
import ./route { Route }
import ./terrain { Level, Place }

// These are all in pixels.
pub const light_width = 0.7
pub const heavy_width = 1.4
const min_gap = 0.5      // of bare paper between two lines
const bend_length = 4.0  // Two parts of a line that are this near along it are just a bend.
const frame_width = 1.0  // SVG's default, with half of it on the map
pub const finish_radius = 3.6
pub const finish_width = 1.8

// As on most maps, every fifth contour is heavier.
pub const heavy_every = 5

pub fn is_heavy(level: Level) -> Bool { level % heavy_every == 0 }

pub fn contour_width(level: Level) -> F64 {
  if is_heavy(level) { heavy_width } else { light_width }
}

// A contour that's nearer than this to the map's edge seems to run into the frame.
pub fn frame_reach(level: Level) -> F64 { (contour_width(level) + frame_width) / 2.0 + min_gap }

// The corners of a start mark, which is a triangle that points the way.
pub fn start_corners(at: Place, way: Place) -> List<Place> {
  side = way.perpendicular() * 5.0
  [at + way * 6.5, at - way * 4.0 + side, at - way * 4.0 - side]
}

// Whether bare paper shows around the marks at a route's two ends. A reader couldn't tell whether
// the route reaches a contour that ran under one.
pub fn has_clear_marks(route: Route, contours: [Contour]) -> Bool {
  corners = start_corners(route.start(), route.setting_off())
  edges = segments(corners + [corners[0]])
  finish = Segment { from: route.finish(), to: route.finish() }
  contours.all(contour => {
    room = contour_width(contour.level) / 2.0 + min_gap
    segments(contour.points).all(piece => {
      not piece.is_within(finish, finish_radius + finish_width / 2.0 + room)
        and not edges.any(edge => piece.is_within(edge, room))
    })
  })
}

// A straight piece of a contour. `start` and `end` are distances along the contour.
data Stroke { contour: Size, piece: Segment, width: F64, start: F64, end: F64, loop_length: F64? }

fn strokes(contours: [Contour]) -> List<Stroke> {
  var all = List<Stroke>()
  for contour, line in contours {
    pieces = segments(line.points)
    loop_length = if line.is_loop() { pieces.sum(piece => piece.length()) } else { none }
    var start = 0.0
    for piece in pieces {
      end = start + piece.length()
      all.push(Stroke { contour, piece, width: contour_width(line.level), start, end, loop_length })
      start = end
    }
  }

  all
}

fn Stroke.west(self) -> F64 { min(@piece.from.x, @piece.to.x) }
fn Stroke.east(self) -> F64 { max(@piece.from.x, @piece.to.x) }

fn Stroke.shares_bend(self, other: Stroke) -> Bool {
  if @contour != other.contour { return false }
  between = max(@start, other.start) - min(@end, other.end)
  covered = max(@end, other.end) - min(@start, other.start)
  between <= bend_length or (@loop_length is some(length) and length - covered <= bend_length)
}

fn Stroke.crowds(self, other: Stroke) -> Bool {
  @piece.is_within(other.piece, (@width + other.width) / 2.0 + min_gap) and not @shares_bend(other)
}

// Whether bare paper shows between any two contours, and wherever one comes back beside itself.
pub fn stays_apart(contours: [Contour]) -> Bool {
  reach = heavy_width + min_gap
  eastward = strokes(contours).sorted_by(stroke => stroke.west())
  for i, stroke in eastward {
    for other in eastward[i + 1..] {
      if other.west() > stroke.east() + reach { break }
      if stroke.crowds(other) { return false }
    }
  }

  true
}
