// Draws the practice sheet.
import vectors { vec2 }
import ./contours { Contour }
import ./labels
import ./map_art
import ./svg { Font, margin }
import ./terrain { Terrain }

const title = "Read the Mountain's Contours"
const map_top = 92.0

pub fn draw(ground: Terrain, contours: [Contour]) -> Text {
  svg.page(title, map_top + ground.depth(), [
    svg.text(vec2(margin, 52.0), title, Font { size: 22.0, is_bold: true }),
    svg.group(
      "map",
      vec2(margin, map_top),
      [map_art.land(ground, contours)].list()
        + labels.place(ground, contours, []).map(map_art.label),
    ),
  ])
}
