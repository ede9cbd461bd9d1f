// Counts contours from their labels, as a pupil does, to find the labels that a map can't spare.
import ./contours { Contour }
import ./frame { CutMap }
import ./ink { is_heavy }
import ./labels { Label }
import ./regions { Sides }
import ./terrain { Level, interval, max_height }
import ./trail { Crossing }

// Band n is the ground from level n up to the next. Each region of a map lies in one band.
type Band = Int

const band_count = max_height / interval + 1

// All that a reader can see of a contour.
data Line { sides: Sides, is_heavy: Bool, is_ring: Bool, label: Level? }

fn as_seen(contours: [Contour], sides: [Sides], labels: [Label]) -> List<Line> {
  require sides.size == contours.size

  claim never panics

  List.filled_by(contours.size, i => Line {
    sides: sides[i],
    is_heavy: is_heavy(contours[i].level),
    is_ring: contours[i].is_loop(),
    label: labels.first_where(label => label.contour == i)?.level,
  })
}

// Whether the line could look as it does with these bands on its sides. A ring is a hilltop.
fn Line.allows(self, outer: Band, inner: Band) -> Bool {
  level = max(outer, inner)
  (inner == outer + 1 or (inner == outer - 1 and not @is_ring))
    and is_heavy(level) == @is_heavy
    and (@label is none or @label == level)
}

// A reading gives each region a band. It fits if that mountain would be printed just like this one.
spec fn fits(lines: [Line], reading: [Band]) -> Bool {
  reading.size == lines.size + 1
    and (every band in reading { 0 <= band < band_count })
    and every line in lines {
      line.sides.outer < reading.size
        and line.sides.inner < reading.size
        and line.allows(reading[line.sides.outer], reading[line.sides.inner])
    }
}

spec fn reads_right(lines: [Line], reading: [Band], crossing: Crossing) -> Bool {
  lines.get(crossing.contour) is some(line)
    and reading.get(line.sides.outer) is some(outer)
    and reading.get(line.sides.inner) is some(inner)
    and max(outer, inner) == crossing.level
}

// Whether every reading that fits gives each crossing its true height, so that nobody has to guess.
spec fn leave_no_doubt(lines: [Line], crossings: [Crossing]) -> Bool {
  every reading: List<Band> {
    if fits(lines, reading) {
      every crossing in crossings { reads_right(lines, reading, crossing) }
    }
  }
}

spec fn covers_readings(possible: [Set<Band>], lines: [Line]) -> Bool {
  possible.size == lines.size + 1 and every reading: List<Band> {
    if fits(lines, reading) {
      every region, band in reading { possible[region].has(band) }
    }
  }
}

fn all_bands() -> Set<Band> {
  claim every band in 0..band_count { result.has(band) }

  var bands = Set<Band>()
  for band in 0..band_count { bands.add(band) }
  bands
}

// Rules out each band on one side of the line that goes with no band on the other.
fn Line.narrow(self, edit outers: Set<Band>, edit inners: Set<Band>) {
  claim every outer in old outers {
    every inner in old inners {
      if @allows(outer, inner) { outers.has(outer) and inners.has(inner) }
    }
  }

  outers.retain(
    outer => [outer - 1, outer + 1].any(inner => inners.has(inner) and @allows(outer, inner))
  )
  inners.retain(
    inner => [inner - 1, inner + 1].any(outer => outers.has(outer) and @allows(outer, inner))
  )
}

// Returns the bands that each region could lie in, for all that the lines show.
fn possible_bands(lines: [Line]) -> List<Set<Band>> {
  claim covers_readings(result, lines)

  var possible = List.filled(lines.size + 1, all_bands())
  loop {
    invariant covers_readings(possible, lines)

    before = possible.sum(bands => bands.size)
    for line in lines {
      invariant covers_readings(possible, lines)

      possible.edit_two(
        line.sides.outer,
        line.sides.inner,
        (outers, inners) => line.narrow(edit outers, edit inners),
      )
    }

    if possible.sum(bands => bands.size) == before { return possible }
  }
}

// Whether the lines leave each crossing no height but its own.
fn can_count(lines: [Line], crossings: [Crossing]) -> Bool {
  claim if result { leave_no_doubt(lines, crossings) }

  possible = possible_bands(lines)
  crossings.all(crossing => {
    line = lines[crossing.contour]
    possible[line.sides.outer].all(outer => possible[line.sides.inner].all(inner => {
      not line.allows(outer, inner) or max(outer, inner) == crossing.level
    }))
  })
}

// Returns the heavy contours' labels, with any others that are needed to count each crossing's
// height, if each line is followed as it really runs.
fn counting_labels(
  contours: [Contour],
  sides: [Sides],
  labels: [Label],
  crossings: [Crossing],
) -> List<Label> {
  require sides.size == contours.size
  proved require every label in labels {
    label.contour < contours.size and label.level == contours[label.contour].level
  }

  proved require every crossing in crossings {
    any label in labels {
      label.contour == crossing.contour and label.level == crossing.level
    }
  }

  // The heavy contours keep all their labels, and no label is added or moved.
  claim identical(
    result.filter(label => is_heavy(label.level)),
    labels.filter(label => is_heavy(label.level)),
  )
  claim every label in result {
    any given in labels { identical(label, given) }
  }

  claim leave_no_doubt(as_seen(contours, sides, result), crossings)

  var kept = labels.filter(
    label => is_heavy(label.level) or crossings.any(crossing => crossing.contour == label.contour)
  )
  for i in reverse 0..kept.size {
    // Every crossed contour starts with a label, and one only goes if the rest leave no doubt.
    invariant leave_no_doubt(as_seen(contours, sides, kept), crossings)

    if is_heavy(kept[i].level) { continue }
    others = kept[..i].list() + kept[i + 1..].list()
    if can_count(as_seen(contours, sides, others), crossings) { kept = others }
  }

  kept
}

// The lines as a reader sees them who takes each to leave the map wherever it meets the frame. That
// allows every reading that carrying on would, so what it settles is settled either way.
fn as_cut(cut: CutMap, kept: [Label], added: [Label]) -> List<Line> {
  moved = (kept.list() + added.list()).map(label => Label {
    ..label,
    contour: cut.piece_at(label.contour, label.span.from),
  })

  as_seen(cut.pieces, cut.sides, moved)
}

fn on_piece(cut: CutMap, crossing: Crossing) -> Crossing {
  Crossing { ..crossing, contour: cut.piece_at(crossing.contour, crossing.place) }
}

// Returns just enough of the thin labels to add to `kept`, so that each crossing is settled however
// the lines are followed at the frame. It gives up on a crossing that all of them wouldn't settle.
fn frame_labels(cut: CutMap, kept: [Label], thin: [Label], crossings: [Crossing]) -> List<Label> {
  claim every label in result {
    any given in thin { identical(label, given) }
  }

  // No crossing is left in doubt that all the labels would settle.
  claim every crossing in crossings {
    if can_count(as_cut(cut, kept, thin), [crossing]) {
      leave_no_doubt(as_cut(cut, kept, result), [crossing])
    }
  }

  // A map with no doubt at the frame gets no more labels.
  claim if can_count(as_cut(cut, kept, []), crossings) { result.is_empty() }

  if can_count(as_cut(cut, kept, []), crossings) { return [] }
  fully_labeled = as_cut(cut, kept, thin)
  countable = crossings.filter(crossing => can_count(fully_labeled, [crossing]))
  var added = thin.list()
  for i in reverse 0..added.size {
    // They all start on the map, and one only goes if the rest leave no doubt.
    invariant leave_no_doubt(as_cut(cut, kept, added), countable)

    others = added[..i].list() + added[i + 1..].list()
    if can_count(as_cut(cut, kept, others), countable) { added = others }
  }

  added
}

// Returns the labels that a map with `--labels heavy` shows.
pub fn needed_labels(
  contours: [Contour],
  sides: [Sides],
  cut: CutMap,
  labels: [Label],
  crossings: [Crossing],
) -> List<Label> {
  require sides.size == contours.size
  proved require every label in labels {
    label.contour < contours.size and label.level == contours[label.contour].level
  }

  proved require every crossing in crossings {
    any label in labels {
      label.contour == crossing.contour and label.level == crossing.level
    }
  }

  // The heavy contours keep all their labels, and no label is added or moved.
  claim identical(
    result.filter(label => is_heavy(label.level)),
    labels.filter(label => is_heavy(label.level)),
  )
  claim every label in result {
    any given in labels { identical(label, given) }
  }

  claim leave_no_doubt(as_seen(contours, sides, result), crossings)

  kept = counting_labels(contours, sides, labels, crossings)
  thin = labels.filter(label => not is_heavy(label.level))
  kept + frame_labels(cut, kept, thin, crossings.map(crossing => on_piece(cut, crossing)))
}
