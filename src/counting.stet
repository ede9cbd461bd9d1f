// Counts contours from their labels, as a pupil does, to find the labels that a map can't spare.
import ./contours { Contour }
import ./ink { is_heavy }
import ./labels { Label }
import ./regions { Sides }
import ./seen_map { SeenMap }
import ./terrain { Level, Terrain, interval, max_height }
import ./trail { Crossing }

// Band n is the ground from level n up to the next. Each region of a map lies in one band.
type Band = Int

const band_count = max_height / interval + 1

// All that a reader can see of a line.
data Line { sides: Sides, is_heavy: Bool, is_ring: Bool, label: Level? }

// Returns the height that any of these labels gives the line.
fn written_on(map: SeenMap, line: Size, labels: [Label]) -> Level? {
  labels.first_where(label => map.is_on_line(line, label.contour, label.span.from))?.level
}

// Returns the map's lines, with both lists of labels written on them.
fn as_seen(map: SeenMap, labels: [Label], more: [Label] = []) -> List<Line> {
  claim never panics

  List.filled_by(map.lines.size, i => Line {
    sides: map.sides[i],
    is_heavy: is_heavy(map.lines[i].level),
    is_ring: map.lines[i].is_loop(),
    label: written_on(map, i, labels) else written_on(map, i, more),
  })
}

// Whether the line could look as it does with these bands on its sides. A ring is a hilltop.
fn Line.allows(self, outer: Band, inner: Band) -> Bool {
  level = max(outer, inner)
  (inner == outer + 1 or (inner == outer - 1 and not @is_ring))
    and is_heavy(level) == @is_heavy
    and (@label is none or @label == level)
}

// A reading gives each region a band. It fits if that mountain would be printed just like this one.
spec fn fits(lines: [Line], reading: [Band]) -> Bool {
  reading.size == lines.size + 1
    and (every band in reading { 0 <= band < band_count })
    and every line in lines {
      line.sides.outer < reading.size
        and line.sides.inner < reading.size
        and line.allows(reading[line.sides.outer], reading[line.sides.inner])
    }
}

spec fn reads_right(lines: [Line], reading: [Band], crossing: Crossing) -> Bool {
  lines.get(crossing.contour) is some(line)
    and reading.get(line.sides.outer) is some(outer)
    and reading.get(line.sides.inner) is some(inner)
    and max(outer, inner) == crossing.level
}

// Whether every reading that fits gives each crossing its true height, so that nobody has to guess.
spec fn leave_no_doubt(lines: [Line], crossings: [Crossing]) -> Bool {
  every reading: List<Band> {
    if fits(lines, reading) {
      every crossing in crossings { reads_right(lines, reading, crossing) }
    }
  }
}

spec fn covers_readings(possible: [Set<Band>], lines: [Line]) -> Bool {
  possible.size == lines.size + 1 and every reading: List<Band> {
    if fits(lines, reading) {
      every region, band in reading { possible[region].has(band) }
    }
  }
}

fn all_bands() -> Set<Band> {
  claim every band in 0..band_count { result.has(band) }

  var bands = Set<Band>()
  for band in 0..band_count { bands.add(band) }
  bands
}

// Rules out each band on one side of the line that goes with no band on the other.
fn Line.narrow(self, edit outers: Set<Band>, edit inners: Set<Band>) {
  claim every outer in old outers {
    every inner in old inners {
      if @allows(outer, inner) { outers.has(outer) and inners.has(inner) }
    }
  }

  outers.retain(
    outer => [outer - 1, outer + 1].any(inner => inners.has(inner) and @allows(outer, inner))
  )
  inners.retain(
    inner => [inner - 1, inner + 1].any(outer => outers.has(outer) and @allows(outer, inner))
  )
}

// Returns the bands that each region could lie in, for all that the lines show.
fn possible_bands(lines: [Line]) -> List<Set<Band>> {
  claim covers_readings(result, lines)

  var possible = List.filled(lines.size + 1, all_bands())
  loop {
    invariant covers_readings(possible, lines)

    before = possible.sum(bands => bands.size)
    for line in lines {
      invariant covers_readings(possible, lines)

      possible.edit_two(
        line.sides.outer,
        line.sides.inner,
        (outers, inners) => line.narrow(edit outers, edit inners),
      )
    }

    if possible.sum(bands => bands.size) == before { return possible }
  }
}

// Whether the lines leave each crossing no height but its own.
fn can_count(lines: [Line], crossings: [Crossing]) -> Bool {
  claim if result { leave_no_doubt(lines, crossings) }

  possible = possible_bands(lines)
  crossings.all(crossing => {
    line = lines[crossing.contour]
    possible[line.sides.outer].all(outer => possible[line.sides.inner].all(inner => {
      not line.allows(outer, inner) or max(outer, inner) == crossing.level
    }))
  })
}

spec fn heavy_of(labels: [Label]) -> [Label] { labels.filter(label => is_heavy(label.level)) }

spec fn are_among(labels: [Label], given: [Label]) -> Bool {
  every label in labels {
    any one in given { identical(label, one) }
  }
}

// Returns the candidates without the thin labels that the crossings can be counted without. The map
// shows the `fixed` labels too.
fn without_spares(
  map: SeenMap,
  fixed: [Label],
  candidates: [Label],
  crossings: [Crossing],
) -> List<Label> {
  proved require leave_no_doubt(as_seen(map, fixed, candidates), crossings)

  // The proof of `needed_labels` rests on these.
  claim identical(heavy_of(result), heavy_of(candidates)), are_among(result, candidates)
  claim leave_no_doubt(as_seen(map, fixed, result), crossings)

  var kept = candidates.list()
  for i in reverse 0..kept.size {
    // A label only goes if the rest leave no doubt.
    invariant leave_no_doubt(as_seen(map, fixed, kept), crossings)

    if is_heavy(kept[i].level) { continue }
    others = kept[..i].list() + kept[i + 1..].list()
    if can_count(as_seen(map, fixed, others), crossings) { kept = others }
  }

  kept
}

// Returns just enough of the labels that were left off to settle each crossing on this map too. It
// gives up on a crossing that all of them wouldn't settle.
fn labels_to_put_back(
  map: SeenMap,
  kept: [Label],
  left_off: [Label],
  crossings: [Crossing],
) -> List<Label> {
  claim are_among(result, left_off)

  // No crossing is left in doubt that all the labels would settle.
  claim every crossing in crossings {
    if can_count(as_seen(map, kept, left_off), [crossing]) {
      leave_no_doubt(as_seen(map, kept, result), [crossing])
    }
  }

  // A map with no doubt gets no more labels.
  claim if can_count(as_seen(map, kept), crossings) { result.is_empty() }

  if can_count(as_seen(map, kept), crossings) { return [] }
  fully_labeled = as_seen(map, kept, left_off)
  countable = crossings.filter(crossing => can_count(fully_labeled, [crossing]))
  without_spares(map, kept, left_off, countable)
}

// Returns the labels that a map with `--labels heavy` shows. Those are the heavy contours' labels,
// and any thin ones that are needed to count each crossing's height.
pub fn needed_labels(
  ground: Terrain,
  contours: [Contour],
  labels: [Label],
  crossings: [Crossing],
) -> List<Label> {
  proved require every label in labels {
    label.contour < contours.size and label.level == contours[label.contour].level
  }

  proved require every crossing in crossings {
    any label in labels {
      label.contour == crossing.contour and label.level == crossing.level
    }
  }

  // The heavy contours keep all their labels, and no label is added or moved.
  claim identical(heavy_of(result), heavy_of(labels))
  claim are_among(result, labels)

  claim leave_no_doubt(as_seen(seen_map.as_traced(ground, contours), result), crossings)

  // There's no doubt to start with, since every crossed contour has a label.
  heavy_or_crossed = labels.filter(
    label => is_heavy(label.level) or crossings.any(crossing => crossing.contour == label.contour)
  )
  traced = seen_map.as_traced(ground, contours)
  kept = without_spares(traced, [], heavy_or_crossed, crossings)

  // A line that runs into the frame may need more, even on a contour that no trail crosses.
  cut = seen_map.cut_at_frame(ground, contours)
  left_off = labels.filter(label => not is_heavy(label.level) and not kept.has(label))
  cut_crossings = crossings.map(crossing => Crossing {
    ..crossing,
    contour: cut.line_at(crossing.contour, crossing.place),
  })

  put_back = labels_to_put_back(cut, kept, left_off, cut_crossings)
  prove identical(heavy_of(heavy_or_crossed), heavy_of(labels))

  // More labels can only rule out more readings.
  shown = kept.list() + put_back
  prove every reading: List<Band> {
    if fits(as_seen(traced, shown), reading) { fits(as_seen(traced, [], kept), reading) }
  }

  shown
}
