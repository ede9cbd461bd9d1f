// Draws the part of the key that says what's wrong with each false profile.
import markup
import vectors { vec2 }
import ./chart { Chart }
import ./contours { Contour }
import ./features { Feature }
import ./lineup { Choice, Lineup }
import ./map_art
import ./profile { Profile }
import ./svg { Font, Grid }
import ./terrain { Level, Place }

fn describe(trail: Str, inverted: Feature?, is_reversed: Bool) -> Text {
  feature = inverted else return "{trail} walked backward"
  misread = "a {feature.name} read as a {feature.opposite}"
  if is_reversed { "{trail} backward, {misread}" } else { "{trail} with {misread}" }
}

// A decoy, with the true profile that it was made from.
data Note { position: Size, choice: read Choice, caption: Text, truth: read Profile }

fn Note.bounds(self) -> (Level, Level) {
  (false_low, false_high) = @choice.profile.bounds()
  (true_low, true_high) = @truth.bounds()
  (min(false_low, true_low), max(false_high, true_high))
}

fn Note.draw(self, span: Int, at: Place, width: F64) -> Html {
  blaze = map_art.blaze(@choice.trail)
  plot = Chart.in_cell(@bounds(), span, width)
  svg.group("decoy", at + chart.cell_inset, [
    svg.text(vec2(-20.0, -7.0), "{lineup.letter(@position)}", Font { size: 13.0, is_bold: true }),
    svg.text(vec2(0.0, -7.0), @caption, Font { size: 10.0, color: blaze.color }),
    plot.draw(@choice.profile),
    svg.dotted_line(plot.curve(@truth), blaze.color, 1.5),
  ])
}

// Returns the section, which is empty if there are no decoys, and where it ends on the page.
pub fn draw(offered: Lineup, contours: [Contour], top: F64) -> (Html, F64) {
  var notes = List<Note>()
  for position, choice in offered.choices {
    mistake = choice.mistake else continue
    trail = offered.trails[choice.trail]
    inverted = mistake.inverted.map(fold => features.of(fold, trail, contours))
    caption = describe(map_art.blaze(choice.trail).title, inverted, mistake.is_reversed)
    notes.push(Note { position, choice, caption, truth: trail.profile })
  }

  span = notes.map(note => note.bounds().1 - note.bounds().0).max() else return ("", top)
  var parts: List<Html> = [
    svg.text(vec2(svg.margin, top + 16.0), "The false profiles", Font {
      size: 14.0,
      is_bold: true,
    }),
    svg.text(vec2(svg.margin + 130.0, top + 16.0), "A dotted line shows the true walk.", Font {
      size: 11.0,
    }),
  ]
  grid = Grid { top: top + 26.0, columns: 3, row_height: chart.cell_height }
  for i, note in notes {
    parts.push(note.draw(span, grid.corner(i), grid.cell_width()))
  }

  (Html.join(parts), grid.bottom(notes.size))
}
