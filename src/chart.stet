// Draws a profile against its contour heights. The origin is the plot's top left corner.
import markup
import vectors { vec2 }
import ./ink
import ./lineup { Choice }
import ./map_art
import ./profile { Profile }
import ./route { trail_length }
import ./svg { Font }
import ./terrain { Level, Place, interval, level_meters, meters_per_pixel }

// The room that the heights need to the left of a plot.
pub const axis_width = 27.0

// A lettered profile's cell in a page's grid, and where its plot starts in that. The letter goes
// above the plot, and the distances below it.
pub const cell_height = 160.0
pub const cell_inset = vec2(axis_width, 18.0)
const cell_plot_height = 119.0

// The plot shows `span` intervals, from the level `floor` up.
pub data Chart { size: Place, floor: Level, span: Int }

// All the profiles on a page get this many intervals, so that they're drawn to one scale.
pub fn common_span(choices: [Choice]) -> Int {
  choices.map(choice => choice.profile.bounds()).map(((low, high)) => high - low).max()
    else panic("a puzzle has profiles")
}

// Puts the levels from `low` to `high` in the middle of the plot.
pub fn Chart.around(bounds: (Level, Level), span: Int, size: Place) -> Chart {
  require bounds.1 - bounds.0 <= span

  claim result.floor <= bounds.0 and bounds.1 <= result.floor + result.span

  (low, high) = bounds
  Chart { size, floor: low - (span - (high - low)) / 2, span }
}

pub fn Chart.in_cell(bounds: (Level, Level), span: Int, cell_width: F64) -> Chart {
  Chart.around(bounds, span, vec2(cell_width - axis_width, cell_plot_height))
}

// `step` is in pixels along the trail, and `height` is in centimeters.
pub fn Chart.place(self, step: F64, height: Int) -> Place {
  up = F64(height - @floor * interval) / F64(@span * interval)
  @size * vec2(step / F64(trail_length), 1.0 - up)
}

pub fn Chart.curve(self, profile: Profile) -> List<Place> {
  List.filled_by(profile.heights.size, step => @place(F64(step), profile.heights[step]))
}

// Returns where the curve meets the contour of this crossing.
pub fn Chart.crossing(self, profile: Profile, crossing: Size) -> Place {
  step = profile.steps[crossing]
  line = profile.levels[crossing] * interval
  (before, after) = (profile.heights[step - 1], profile.heights[step])
  @place(F64(step - 1) + F64(line - before) / F64(after - before), line)
}

pub fn Chart.dots(self, profile: Profile) -> Html {
  map_art.dots(List.filled_by(profile.levels.size, crossing => @crossing(profile, crossing)))
}

// Without their heights, the lines are all alike, since a heavier one would give a height away.
fn Chart.height_axis(self, has_heights: Bool) -> Html {
  var parts = List<Html>()
  for level in @floor..=@floor + @span {
    left = @place(0.0, level * interval)
    font = Font { size: 8.0, color: map_art.dark_brown, anchor: :end }
    width = 0.6 * if has_heights { ink.contour_width(level) } else { ink.light_width }
    parts.push(svg.line([left, left + vec2(@size.x, 0.0)], map_art.brown, width))
    if has_heights {
      parts.push(svg.text(left + vec2(-4.0, 2.8), "{level_meters(level)}", font))
    }
  }

  svg.group("heights", vec2(0.0, 0.0), parts)
}

fn Chart.distance_axis(self) -> Html {
  kilometers = F64(trail_length * meters_per_pixel) / 1000.0
  font = Font { size: 8.0, color: svg.faint_ink }
  below = @size.y + 12.0
  middle = @size.x / 2.0
  Html.join([
    svg.line([vec2(0.0, 0.0), vec2(0.0, @size.y), @size], svg.faint_ink, 0.7),
    svg.line([vec2(middle, @size.y), vec2(middle, @size.y + 3.0)], svg.faint_ink, 0.7),
    svg.text(vec2(0.0, below), "start", font),
    svg.text(vec2(middle, below), "{kilometers / 2.0} km", Font { ..font, anchor: :middle }),
    svg.text(vec2(@size.x, below), "finish", Font { ..font, anchor: :end }),
  ])
}

pub fn Chart.draw(self, profile: Profile, has_heights: Bool = true) -> Html {
  curve = @curve(profile)
  ground = curve + [@size, vec2(0.0, @size.y)]
  """
    <polygon points="{svg.points(ground)}" fill="#efe7d0"/>
    {@height_axis(has_heights)}{@distance_axis()}{svg.group("curve", vec2(0.0, 0.0), [svg.line(curve, svg.ink, 1.4)])}
    """
}
