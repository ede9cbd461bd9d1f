import ./walks { profile_of }

test "a profile sits in the middle of its plot, with higher ground nearer the top" {
  chart = Chart.around(profile_of([50, 70]).bounds(), 4, vec2(200.0, 80.0))
  expect chart.floor == 1
  expect chart.place(0.0, 2000) == vec2(0.0, 80.0)
  expect chart.place(400.0, 10_000) == vec2(200.0, 0.0)
}

test "the tallest profile sets the scale" {
  walks = [profile_of([10, 30]), profile_of([50, 130])]
  expect common_span(walks.map(profile => Choice { profile, trail: 0, mistake: none })) == 5
}

test "a crossing is placed between the two steps that straddle it" {
  profile = Profile.of([1000, 1500, 3500, 500]) else panic("it's readable")
  chart = Chart.around(profile.bounds(), 2, vec2(400.0, 80.0))
  expect chart.crossing(profile, 0) == vec2(1.25, 40.0)
  expect chart.crossing(profile, 1) == vec2(2.5, 40.0)
}
