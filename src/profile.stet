// A side view of a walk, and the contours that it crosses.
import ./terrain { Height, Level, interval, level_below }
import ./turn_counts { TurnCounts }

// A top, a bottom or an end that's nearer to a contour than this, 4 m, is too close to call on
// paper.
const clearance = 400

// Only a profile whose crossings can be read from a drawing can be made.
pub type Profile {
  pub readonly heights: List<Height>,  // one for each pixel of the walk, and one for its end
  pub readonly levels: List<Level>,    // of the contours that it crosses, in order
  pub readonly steps: List<Size>,      // the index of the height that's just past each crossing
}
  claim @levels == levels_crossed(@heights)
  claim every i in 1..@levels.size { (@levels[i] - @levels[i - 1]).abs() <= 1 }
  claim @steps.size == @levels.size
  claim every i in 1..@steps.size { @steps[i - 1] < @steps[i] }
  claim every i in 0..@steps.size { is_crossed_at(@heights, @steps[i], @levels[i]) }
  claim every i in 0..@heights.size {
    if not is_on_slope(@heights, i) { 400 <= @heights[i] % 2000 <= 1600 }
  }

pub spec fn is_crossed_at(heights: [Height], step: Int, level: Level) -> Bool {
  0 < step < heights.size and (heights[step - 1] < level * 2000) != (heights[step] < level * 2000)
}

// The walk goes straight on up, or straight on down, through this height.
pub spec fn is_on_slope(heights: [Height], i: Int) -> Bool {
  0 < i < heights.size - 1
    and (heights[i - 1] < heights[i] < heights[i + 1]
      or heights[i - 1] > heights[i] > heights[i + 1])
}

pub spec fn levels_crossed(heights: [Height]) -> [Level] {
  if heights.size < 2 { return [] }
  levels_crossed(heights[..heights.size - 1])
    + levels_in_step(heights[heights.size - 2] / 2000, heights[heights.size - 1] / 2000)
}

// `from` and `to` are the levels just below the two ends of a step.
pub spec fn levels_in_step(from: Level, to: Level) -> [Level] {
  if from <= to { range_list(from + 1, to + 1) } else { range_list(to + 1, from + 1).reversed() }
}

// All that's left of a walk's crossings when its heights aren't shown: how far each is above the
// first.
pub spec fn ups_and_downs(levels: [Level]) -> [Int] {
  first = levels.first() else return []
  levels.map(level => level - first)
}

pub proof fn raising_keeps_ups_and_downs(levels: [Level], intervals: Int) {
  claim ups_and_downs(levels.map(level => level + intervals)) == ups_and_downs(levels)
}

// Whether a walk of `length` steps ends, turns or goes level at this step, too near a contour.
pub fn is_close_call(step: Int, length: Int, height_at: fn(Int) -> Height) -> Bool {
  height = height_at(step)
  if clearance <= height % interval <= interval - clearance { return false }
  if step == 0 or step == length { return true }
  (height - height_at(step - 1)).sign() * (height_at(step + 1) - height).sign() != 1
}

fn has_close_call(heights: [Height]) -> Bool {
  for step in 0..heights.size {
    if is_close_call(step, heights.size - 1, i => heights[i]) { return true }
  }

  false
}

// Returns none if there's a close call, or a cliff where one step crosses two contours.
pub fn Profile.of(take heights: List<Height>) -> Profile? {
  claim if result is some(profile) { profile.heights == old heights }

  if heights.is_empty() or has_close_call(heights) { return none }

  var levels = List<Level>(), steps = List<Size>()
  for step in 1..heights.size {
    invariant levels == levels_crossed(heights[..step])
    invariant if levels.last() is some(last) { 0 <= last - level_below(heights[step - 1]) <= 1 }

    from = level_below(heights[step - 1])
    to = level_below(heights[step])
    if (to - from).abs() > 1 { return none }
    if from != to {
      levels.push(max(from, to))
      steps.push(step)
    }
  }

  Profile { heights, levels, steps }
}

// Returns the levels just below and just above the whole walk.
pub fn Profile.bounds(self) -> (Level, Level) {
  lowest = @heights.min() else panic("a profile has a start")
  highest = @heights.max() else panic("a profile has a start")
  (level_below(lowest), level_below(highest) + 1)
}

// Whether the two have as many tops and dips, so that counting them can't show which is true.
pub fn Profile.looks_like(self, other: Profile) -> Bool {
  TurnCounts.of(@heights) == TurnCounts.of(other.heights)
}

// Whether the two cross the same contours in the same order, once one is raised or lowered by any
// number of intervals.
pub fn Profile.has_shape_of(self, other: Profile) -> Bool {
  claim result == (ups_and_downs(@levels) == ups_and_downs(other.levels))

  if @levels.size != other.levels.size { return false }
  for i, level in @levels {
    if level - other.levels[i] != @levels[0] - other.levels[0] { return false }
  }

  true
}

// Whether the two have the same first crossing, and the same last one.
pub fn Profile.has_ends_of(self, other: Profile) -> Bool {
  @levels.first() == other.levels.first() and @levels.last() == other.levels.last()
}
