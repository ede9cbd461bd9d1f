import ./walks { profile_of }

test "a profile sits in the middle of its plot, with higher ground nearer the top" {
  chart = Chart.around(profile_of([50, 70]).bounds(), 4, vec2(200.0, 80.0))
  expect chart.floor == 1
  expect chart.place(0.0, 2000) == vec2(0.0, 80.0)
  expect chart.place(400.0, 10_000) == vec2(200.0, 0.0)
}

test "the tallest profile sets the scale" {
  walks = [profile_of([10, 30]), profile_of([50, 130])]
  expect common_span(walks.map(profile => Choice { profile, trail: 0, mistake: none })) == 5
}
