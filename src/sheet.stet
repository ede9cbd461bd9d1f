// Draws the practice sheet.
import markup
import vectors { vec2 }
import ./map_art
import ./puzzle { Puzzle }
import ./svg { Font, margin }

const title = "Read the Mountain's Contours"
const map_top = 92.0

fn map(puzzle: Puzzle) -> Html {
  var parts: List<Html> = [map_art.land(puzzle.ground, puzzle.contours)]
  parts += puzzle.labels.map(map_art.label)
  for i, trail in puzzle.lineup.trails {
    blaze = map_art.blaze(i)
    parts.push(svg.group("trail", vec2(0.0, 0.0), [
      map_art.trail(trail.route, blaze.color),
      map_art.name_tag(trail.route.name_place(), blaze),
    ]))
  }

  svg.group("map", vec2(margin, map_top), parts)
}

pub fn draw(puzzle: Puzzle) -> Text {
  svg.page(title, map_top + puzzle.ground.depth(), [
    svg.text(vec2(margin, 52.0), title, Font { size: 22.0, is_bold: true }),
    map(puzzle),
  ])
}
