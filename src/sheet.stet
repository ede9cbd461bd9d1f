// Draws the practice sheet.
import markup
import math { tau }
import vectors { vec2 }
import ./chart { Chart }
import ./geometry { direction }
import ./ink
import ./labels { Labeling }
import ./lineup
import ./map_art
import ./order { Difficulty }
import ./page_text
import ./profile { Profile }
import ./puzzle { Puzzle }
import ./svg { Font, content_width, margin }
import ./terrain { Place, level_meters, meters_per_pixel }

const plain_title = "Read the Mountain's Contours"
const task = "Which profile belongs to which trail? Follow each trail from its start, and note the contours that it crosses."
const map_top = 84.0
const legend_font = Font { size: 10.0, color: svg.faint_ink }

// Where the parts below the map go, in pixels from the map's bottom left corner.
data Layout {
  legend: Place,
  help_legend: Place? = none,
  heavy_legend: Place,  // This and the next are only drawn with `--labels heavy`.
  ring_legend: Place,
  blanks: Place,
  note_on_heights: Place? = none,
  profiles_top: F64,
}

fn Layout.of(difficulty: Difficulty) -> Layout {
  normal = Layout {
    legend: vec2(0.0, 17.0),
    heavy_legend: vec2(348.0, 17.0),
    ring_legend: vec2(0.0, 29.2),  // high enough to clear a hard sheet's blanks too
    blanks: vec2(0.0, 53.0),
    profiles_top: 76.0,
  }

  match difficulty {
    :normal => normal

    // The help fills the legend's row, so both rules for counting go below it.
    :easy => Layout {
      ..normal,
      help_legend: vec2(348.0, 17.0),
      heavy_legend: vec2(110.0, 30.0),
      ring_legend: vec2(342.0, 30.0),
    }

    // The blanks move up to make room for the note, so that the page is no taller.
    :hard => Layout { ..normal, blanks: vec2(0.0, 44.0), note_on_heights: vec2(0.0, 68.0) }
  }
}

fn map(puzzle: Puzzle, labeling: Labeling) -> Html {
  has_help = puzzle.order.difficulty.has_help
  labels = puzzle.shown_labels(labeling)
  land = if has_help {
    map_art.tinted_land(puzzle.ground, puzzle.contours, labels)
  } else {
    map_art.land(puzzle.ground, puzzle.contours)
  }

  var parts: List<Html> = [land]
  parts += labels.map(label => map_art.label(label, is_on_tint: has_help))
  for i, trail in puzzle.lineup.trails {
    blaze = map_art.blaze(i)
    parts.push(svg.group("trail", vec2(0.0, 0.0), [
      map_art.trail(trail.route, blaze.color),
      map_art.name_tag(trail.route.name_place(), blaze),
    ]))
  }

  if has_help {
    crossings = puzzle.lineup.trails.flat_map(trail => trail.crossings)
    parts.push(map_art.dots(crossings.map(crossing => crossing.place)))
  }

  svg.group("map", vec2(margin, map_top), parts)
}

fn legend(at: Place) -> Html {
  bar_left = content_width - 500.0 / F64(meters_per_pixel)
  bar = [
    vec2(bar_left, -6.0),
    vec2(bar_left, -1.0),
    vec2(content_width, -1.0),
    vec2(content_width, -6.0),
  ]
  svg.group("legend", at, [
    map_art.start_mark(vec2(5.0, -3.5), vec2(1.0, 0.0), svg.ink),
    svg.text(vec2(16.0, 0.0), "start", legend_font),
    map_art.finish_mark(vec2(58.0, -3.5), svg.ink),
    svg.text(vec2(67.0, 0.0), "finish", legend_font),
    svg.line([vec2(110.0, -3.5), vec2(132.0, -3.5)], map_art.brown, 1.0),
    svg.text(
      vec2(138.0, 0.0),
      "contours every {level_meters(1)} m, with heights in meters",
      legend_font,
    ),
    svg.text(vec2(bar_left - 6.0, 0.0), "500 m", Font { ..legend_font, anchor: :end }),
    svg.line(bar, svg.ink, 1.0),
  ])
}

// The part of the legend that only an easy sheet has.
fn help_legend(at: Place) -> Html {
  svg.group("legend", at, [
    map_art.dots([vec2(0.0, -3.5)]),
    svg.text(vec2(8.0, 0.0), "contour crossing", legend_font),
    svg.group("swatches", vec2(98.0, -8.0), [map_art.tint_swatches(5, 9.0)]),
    svg.text(vec2(148.0, 0.0), "darker is higher", legend_font),
  ])
}

// The part of the legend that a pupil needs to count from the heavy contours.
fn heavy_legend(at: Place) -> Html {
  svg.group("legend", at, [
    svg.line([vec2(0.0, -3.5), vec2(22.0, -3.5)], map_art.brown, ink.heavy_width),
    svg.text(
      vec2(28.0, 0.0),
      "heavy contours are {level_meters(ink.heavy_every)} m apart",
      legend_font,
    ),
  ])
}

// The part of the legend that says which way a ring's slope goes. Its sample is an oval, so that
// nobody takes it for the mark at a trail's finish.
fn ring_legend(at: Place) -> Html {
  oval = List.filled_by(25, i => vec2(6.0, -3.5) + vec2(6.0, 3.0) * direction(tau * F64(i) / 24.0))
  svg.group("legend", at, [
    svg.line(oval, map_art.brown, ink.light_width),
    svg.text(vec2(16.0, 0.0), "a closed ring is a hilltop", legend_font),
  ])
}

fn answer_blanks(trail_count: Int, at: Place) -> Html {
  blanks = List.filled_by(trail_count, i => {
    left = content_width * F64(i) / F64(trail_count)
    Html.join([
      map_art.name_tag(vec2(left + 17.0, -4.0), map_art.blaze(i)),
      svg.text(vec2(left + 40.0, 0.0), "is profile", Font { size: 11.0 }),
      svg.line([vec2(left + 89.0, 3.0), vec2(left + 124.0, 3.0)], svg.ink, 0.7),
    ])
  })

  svg.group("blanks", at, blanks)
}

fn note_on_heights(at: Place) -> Html {
  words = "The profiles have no heights, so go by their ups and downs. "
    + "Their lines stand for contours, {level_meters(1)} m apart, and they all share one scale."
  svg.text(at, words, Font { size: 11.0 })
}

// This only gets the profile and its position, so a decoy looks like any other.
fn lettered_chart(
  profile: Profile,
  position: Size,
  span: Int,
  at: Place,
  width: F64,
  difficulty: Difficulty,
) -> Html {
  plot = Chart.in_cell(profile.bounds(), span, width)
  var parts: List<Html> = [
    svg.text(vec2(0.0, -5.0), "{lineup.letter(position)}", Font { size: 14.0, is_bold: true }),
    plot.draw(profile, difficulty.has_heights),
  ]
  if difficulty.has_help { parts.push(plot.dots(profile)) }
  svg.group("profile", at + chart.cell_inset, parts)
}

pub fn draw(puzzle: Puzzle, labeling: Labeling) -> Text {
  difficulty = puzzle.order.difficulty
  title = page_text.title(plain_title, difficulty)
  choices = puzzle.lineup.choices
  layout = Layout.of(difficulty)
  corner = vec2(margin, map_top + puzzle.ground.depth())
  var parts: List<Html> = [
    svg.heading(title, task),
    map(puzzle, labeling),
    map_art.compass(vec2(margin + content_width - 8.0, map_top - 14.0), vec2(0.0, -1.0)),
    legend(corner + layout.legend),
  ]

  if layout.help_legend is some(at) { parts.push(help_legend(corner + at)) }
  if labeling is :heavy {
    parts.push(heavy_legend(corner + layout.heavy_legend))
    parts.push(ring_legend(corner + layout.ring_legend))
  }

  parts.push(answer_blanks(puzzle.lineup.trails.size, corner + layout.blanks))
  if layout.note_on_heights is some(at) { parts.push(note_on_heights(corner + at)) }

  columns = if choices.size <= 6 { 2 } else { 3 }
  grid = svg.Grid { top: corner.y + layout.profiles_top, columns, row_height: chart.cell_height }
  span = chart.common_span(choices)
  for i, choice in choices {
    parts.push(
      lettered_chart(choice.profile, i, span, grid.corner(i), grid.cell_width(), difficulty)
    )
  }

  svg.page(title, parts, grid.bottom(choices.size), foot: page_text.foot(puzzle, labeling))
}
