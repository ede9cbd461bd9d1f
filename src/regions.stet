// The regions that the contours cut a map into. They're found from the lines alone, as a reader
// sees them, and not from any height.
import ./contours { Contour }
import ./edges
import ./geometry { segments }
import ./terrain { Place, Terrain }

// The regions on a contour's two sides. If it's a loop, `inner` is the one that it surrounds.
pub data Sides { outer: Size, inner: Size }

fn surrounds(outline: [Place], place: Place) -> Bool {
  edges_to_east = segments(outline.list() + [outline[0]]).count(edge => {
    along = edge.to - edge.from
    (edge.from.y > place.y) != (edge.to.y > place.y)
      and place.x < edge.from.x + (place.y - edge.from.y) * along.x / along.y
  })

  edges_to_east % 2 == 1
}

// Whether the contour at this position is a closed ring with no other inside it.
pub fn is_empty_ring(contours: [Contour], ring: Size) -> Bool {
  if not contours[ring].is_loop() { return false }
  for other, contour in contours {
    if other != ring and surrounds(contours[ring].points, contour.points[0]) { return false }
  }

  true
}

// Returns each contour's sides, with the regions numbered from 0.
pub fn sides(ground: Terrain, contours: [Contour]) -> List<Sides> {
  outlines = contours.map(contour => edges.closed(ground, contour))

  // Two places are in one region if they're inside the same outlines.
  var numbers = Map<List<Bool>, Size>(), found = List<Sides>()
  for own, contour in contours {
    on_contour = contour.points[0].mix(contour.points[1], 0.5)  // An end may be on other outlines.
    var is_inside = outlines.map(outline => surrounds(outline, on_contour))
    is_inside[own] = false
    outer = numbers.get_or_insert(is_inside, numbers.size)
    is_inside[own] = true
    inner = numbers.get_or_insert(is_inside, numbers.size)
    found.push(Sides { outer, inner })
  }

  found
}
