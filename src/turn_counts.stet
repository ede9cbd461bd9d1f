// What a glance at a profile shows, with no look at the map. A decoy has to show the same as its
// true profile does, or a pupil could pick the plainer curve of the two.
import ./terrain { Height }

// A top or a dip is plain to see if the walk comes back from it by more than this, 1 m.
const plain_rise = 100

// It's pointed if the slope changes there by 30 cm a step, which is about 20 degrees on the page.
const pointed_change = 30

// How many tops and dips there are: of any size, plain to see, and both plain and pointed.
pub data TurnCounts { turns: Size, plain: Size, pointed: Size }

// Returns the steps of the tops and dips that the walk nears and leaves by more than `rise`.
fn turns(heights: [Height], rise: Int) -> List<Size> {
  var found = List<Size>(), way = 0, top: Size = 0, dip: Size = 0
  for step, height in heights {
    if height > heights[top] { top = step }
    if height < heights[dip] { dip = step }
    if way >= 0 and heights[top] - height > rise {
      if way > 0 { found.push(top) }
      way = -1
      dip = step
    } else if way <= 0 and height - heights[dip] > rise {
      if way < 0 { found.push(dip) }
      way = 1
      top = step
    }
  }

  found
}

// The slopes are taken over two steps, since a corner can lie between two heights.
fn is_pointed(heights: [Height], step: Size) -> Bool {
  2 <= step < heights.size - 2
    and (heights[step - 2] - 2 * heights[step] + heights[step + 2]).abs() >= 2 * pointed_change
}

pub fn TurnCounts.of(heights: [Height]) -> TurnCounts {
  plain = turns(heights, plain_rise)
  TurnCounts {
    turns: turns(heights, 0).size,
    plain: plain.size,
    pointed: plain.count(step => is_pointed(heights, step)),
  }
}
