import ./contours
import ./misreading { Fold }
import ./terrain { Terrain }
import ./walks { route_through }

const backward = Misreading { is_reversed: true }

// Walks east or west over a ridge at x = 100, which has contours at x = 10, 30 and so on.
fn across_ridge(from: Int, to: Int) -> Trail {
  ridge = Terrain(50, 10, (column, _) => 11_000 - 400 * (column - 25).abs())
  route = route_through([(from, 20), (to, 20)])
  profile = trail.measure(route, ridge) else panic("it's readable")
  Trail.of(route, profile, contours.trace(ridge)) else panic("it's readable")
}

fn lineup_of(from: Int, to: Int) -> Lineup {
  var lineup = Lineup.new(has_heights: true)
  _ = lineup.add_trail(across_ridge(from, to))
  lineup
}

test "a second trail with the same crossings is refused" {
  var lineup = lineup_of(55, 125)
  expect not lineup.add_trail(across_ridge(145, 75))
  expect lineup.add_trail(across_ridge(125, 55))
}

test "with no heights, a trail is refused if it's another one raised" {
  has_heights = each(true, false)
  var lineup = Lineup.new(has_heights)
  expect lineup.add_trail(across_ridge(15, 65))
  expect lineup.add_trail(across_ridge(35, 85)) == has_heights
  expect lineup.add_trail(across_ridge(15, 85))
}

test "with no heights, a decoy is discarded if it's another profile raised" {
  has_heights = each(true, false)
  var lineup = Lineup.new(has_heights)
  expect lineup.add_trail(across_ridge(15, 65)) and lineup.add_trail(across_ridge(115, 165))
  expect lineup.add_decoy(0, backward) == has_heights
}

test "a reversed decoy is discarded if the walk crosses the same contours both ways" {
  var lineup = lineup_of(55, 144)
  expect not lineup.add_decoy(0, backward)
}

test "a decoy is discarded if it only differs between two contours" {
  var lineup = lineup_of(55, 125)
  crest = Fold { landform: :ridge, from: 43, turn: 45, to: 47, rim: 10_800 }
  dented = misreading.decoy(lineup.trails[0].profile, Misreading { inverted: crest })
  expect dented is some(profile) and not lineup.can_tell_apart(profile)
  expect not lineup.add_decoy(0, Misreading { inverted: crest })
}

test "a decoy is discarded if it has more tops and dips than its trail" {
  var lineup = lineup_of(55, 125)
  walked = lineup.trails[0]
  [ridge] = misreading.folds(walked.route, walked.profile) else panic("there's one ridge")
  mistake = misreading.ways_to_invert(ridge)[each(0..3)]
  expect misreading.decoy(walked.profile, mistake) is some(profile)
    and lineup.can_tell_apart(profile)
  expect not lineup.add_decoy(0, mistake)
}

test "a decoy can't match another trail, whichever came first" {
  var trails_first = lineup_of(55, 125), decoy_first = lineup_of(55, 125)
  expect trails_first.add_trail(across_ridge(125, 55))
  expect not trails_first.add_decoy(0, backward)
  expect decoy_first.add_decoy(0, backward)
  expect not decoy_first.add_trail(across_ridge(125, 55))
}

test "the answer follows its profile through a shuffle" (seed: u64) {
  var lineup = lineup_of(55, 125), rng = random.new(seed)
  expect lineup.add_decoy(0, backward)
  lineup.shuffle(edit rng)
  expect lineup.choices[lineup.answer(0)].mistake is none
}

expect letter(0) == 'A' and letter(14) == 'O'
