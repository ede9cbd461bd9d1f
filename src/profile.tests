import ./walks { profile_of, walk }

test "a walk over a hill crosses its top contour twice" {
  hill = profile_of([10, 50, 30])
  expect hill.levels == [1, 2, 2]
  expect hill.steps == [10, 30, 51]
  expect hill.bounds() == (0, 3)
}

expect profile_of([24, 36, 24]).levels.is_empty()

test "a turn or an end within 4 m of a contour is too close to call" {
  near = each(37..=43)
  expect Profile.of(walk([10, near, 10])) is none
  expect Profile.of(walk([70, near, 70])) is none
  expect Profile.of(walk([near, 70])) is none
  expect Profile.of(walk([10, near])) is none
}

expect profile_of([10, 36, 10]).levels == [1, 1]
expect profile_of([10, 44, 10]).levels == [1, 2, 2, 1]

test "a cliff, a stroll along a contour and an empty walk are refused" {
  expect Profile.of([1000, 5000]) is none
  expect Profile.of([1000, 2000, 2000, 3000]) is none
  expect Profile.of([]) is none
}

type Meters = Int where 4 <= it <= 99
type Slip = Int where -399 <= it <= 399

test "reading a profile almost 4 m too high or too low gives the same crossings" (
  turns: [Meters; 4],
  slip: Slip,
) {
  profile = Profile.of(walk(turns)) else return
  var seen = List<Level>()
  for step in 1..profile.heights.size {
    for level in 0..=5 {
      line = level * interval + slip
      if (profile.heights[step - 1] < line) != (profile.heights[step] < line) { seen.push(level) }
    }
  }

  expect seen == profile.levels
}

test "a walk keeps its shape when it's raised or lowered by whole intervals" {
  rise = 20 * each(-5, 0, 1, 9)
  raised = profile_of([110, 150, 130].map(meters => meters + rise))
  expect raised.has_shape_of(profile_of([108, 155, 125]))
  expect not raised.has_shape_of(profile_of([130, 150, 110]))
  expect not raised.has_shape_of(profile_of([110, 150, 110]))
}
