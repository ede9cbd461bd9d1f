import ./walks { walk }

expect TurnCounts.of(walk([10, 50])) == TurnCounts { turns: 0, plain: 0, pointed: 0 }
expect TurnCounts.of(walk([10, 50, 30, 70])) == TurnCounts { turns: 2, plain: 2, pointed: 2 }

test "a ripple of a meter isn't plain to see" {
  expect TurnCounts.of(walk([10, 30, 29, 50])) == TurnCounts { turns: 2, plain: 0, pointed: 0 }
  expect TurnCounts.of(walk([10, 30, 28, 50])).plain == 2
}

test "a rounded top isn't pointed" {
  dome = List.filled_by(41, step => Height(5000 - 5 * (step - 20).pow(2)))
  expect TurnCounts.of(dome) == TurnCounts { turns: 1, plain: 1, pointed: 0 }
}

type Low = Int where 0 <= it <= 5

test "there's a turn wherever climbing gives way to falling, or falling to climbing" (
  walked: List<Low>,
) {
  var ways = List<Int>()
  for i in 1..walked.size {
    if walked[i] != walked[i - 1] { ways.push((walked[i] - walked[i - 1]).sign()) }
  }

  ways.dedup()
  expect turns(walked.map(height => Height(height)), 0).size == max(ways.size - 1, 0)
}

test "a walk has as many turns from either end" (walked: List<Low>, rise: Low) {
  heights = walked.map(height => Height(height))
  expect turns(heights, rise).size == turns(heights.reversed(), rise).size
}
