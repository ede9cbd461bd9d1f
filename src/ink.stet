// How wide the contours are drawn, and whether they still stay apart at that width.
import ./contours { Contour }
import ./geometry { Segment, segments }
import ./terrain { Level }

// These are all in pixels.
const light_width = 0.7
const heavy_width = 1.4
const min_gap = 0.5      // of bare paper between two lines
const bend_length = 4.0  // Two parts of a line that are this near along it are just a bend.

// As on most maps, every fifth contour is heavier.
pub fn is_heavy(level: Level) -> Bool { level % 5 == 0 }

pub fn contour_width(level: Level) -> F64 {
  if is_heavy(level) { heavy_width } else { light_width }
}

// A straight piece of a contour. `start` and `end` are distances along the contour.
data Stroke { contour: Size, piece: Segment, width: F64, start: F64, end: F64, loop_length: F64? }

fn strokes(contours: [Contour]) -> List<Stroke> {
  var all = List<Stroke>()
  for contour, line in contours {
    pieces = segments(line.points)
    loop_length = if line.is_loop() { pieces.sum(piece => piece.length()) } else { none }
    var start = 0.0
    for piece in pieces {
      end = start + piece.length()
      all.push(Stroke { contour, piece, width: contour_width(line.level), start, end, loop_length })
      start = end
    }
  }

  all
}

fn Stroke.west(self) -> F64 { min(@piece.from.x, @piece.to.x) }
fn Stroke.east(self) -> F64 { max(@piece.from.x, @piece.to.x) }

fn Stroke.shares_bend(self, other: Stroke) -> Bool {
  if @contour != other.contour { return false }
  between = max(@start, other.start) - min(@end, other.end)
  covered = max(@end, other.end) - min(@start, other.start)
  between <= bend_length or (@loop_length is some(length) and length - covered <= bend_length)
}

fn Stroke.crowds(self, other: Stroke) -> Bool {
  @piece.is_within(other.piece, (@width + other.width) / 2.0 + min_gap) and not @shares_bend(other)
}

// Whether bare paper shows between any two contours, and wherever one comes back beside itself.
pub fn stays_apart(contours: [Contour]) -> Bool {
  reach = heavy_width + min_gap
  eastward = strokes(contours).sorted_by(stroke => stroke.west())
  for i, stroke in eastward {
    for other in eastward[i + 1..] {
      if other.west() > stroke.east() + reach { break }
      if stroke.crowds(other) { return false }
    }
  }

  true
}
