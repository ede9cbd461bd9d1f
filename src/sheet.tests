import ./walks { profile_of }

fn chart_of(meters: [Int], difficulty: Difficulty) -> Text {
  lettered_chart(profile_of(meters), 0, 7, vec2(0.0, 0.0), 230.0, difficulty).text()
}

test "on a hard sheet, a profile is drawn the same however high it lies" {
  rise = 20 * each(1..=10)
  (low, high) = ([10, 90, 45, 70], [10, 90, 45, 70].map(meters => meters + rise))
  expect chart_of(high, :hard) == chart_of(low, :hard)
  expect chart_of(high, :normal) != chart_of(low, :normal)
}

test "only on an easy sheet does a profile have a dot for each crossing" {
  difficulty = each(Difficulty.all)
  expect chart_of([10, 90, 45, 70], difficulty).count("<circle")
    == if difficulty is :easy { 7 } else { 0 }
}
