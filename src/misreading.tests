import ./walks { profile_of, route_through, walk }

fn straight_folds(profile: Profile) -> List<Fold> {
  folds(route_through([(0, 0), (profile.heights.size - 1, 0)]), profile)
}

test "a reversed walk crosses the same contours backward" {
  expect decoy(profile_of([10, 70, 50]), Misreading { is_reversed: true })
    == profile_of([50, 70, 10])
}

test "a valley is misread as a ridge that meets the lines at the same places" {
  truth = profile_of([95, 45, 130])
  [valley] = straight_folds(truth) else panic("there's one valley")
  expect valley == Fold { landform: :valley, from: 5, turn: 50, to: 95, rim: 9000 }
  expect invert(truth.heights, valley) == walk([95, 90, 135, 90, 130])
  misread = decoy(truth, Misreading { inverted: valley }) else panic("it's readable")
  expect misread.levels == [5, 6, 6, 5, 5, 6]
  expect misread.steps == [15, 35, 66, 86, 105, 125]
  expect truth.steps == [16, 36, 65, 85, 105, 125]
}

test "a ridge is misread as a valley" {
  truth = profile_of([45, 70, 25])
  [ridge] = straight_folds(truth) else panic("there's one ridge")
  expect ridge.landform == :ridge
  expect invert(truth.heights, ridge) == walk([45, 50, 30, 50, 25])
  expect decoy(truth, Misreading { inverted: ridge })?.levels == [2, 2, 2]
}

test "an inverted fold has no notches, and keeps the walk's two ends" {
  truth = profile_of([95, 45, 130])
  fold = straight_folds(truth)[0]
  heights = (decoy(truth, Misreading { inverted: fold }) else panic("it's readable")).heights
  expect heights.first() == 9500 and heights.last() == 13_000
  for step in 1..heights.size - 1 {
    bend = heights[step - 1] - 2 * heights[step] + heights[step + 1]
    expect step == fold.turn or bend.abs() <= 25
  }
}

test "a sharp seam makes up for a pointed top that the other seam wipes out" {
  truth = profile_of([25, 52, 25, 95])
  valley = straight_folds(truth)[1]
  expect ways_to_invert(valley).map(mistake => decoy(truth, mistake)?.looks_like(truth) == true)
    == [false, false, true]
}

test "both mistakes can be made at once" {
  truth = profile_of([95, 45, 130])
  both = Misreading { inverted: straight_folds(truth)[0], is_reversed: true }
  expect decoy(truth, both)?.levels == [6, 5, 5, 6, 6, 5]
}

test "a fold stops short of the next landform" {
  found = straight_folds(profile_of([130, 45, 75, 45, 130]))
  expect found.map(fold => (fold.landform.name, fold.rim))
    == [("valley", 7000), ("ridge", 5000), ("valley", 7000)]
}

test "a fold doesn't take in a landform that stays below its rim" {
  found = straight_folds(profile_of([130, 45, 65, 45, 130]))
  expect found.map(fold => (fold.landform.name, fold.rim)) == [("ridge", 5000)]
}

test "a dip between two contours isn't a fold" {
  expect straight_folds(profile_of([75, 65, 75])).is_empty()
}

test "a dip at a bend of the trail isn't a valley" {
  expect folds(route_through([(0, 0), (50, 0), (50, 50)]), profile_of([95, 45, 95])).is_empty()
}

test "no decoy goes below the sea" {
  truth = profile_of([5, 50, 5])
  expect decoy(truth, Misreading { inverted: straight_folds(truth)[0] }) is none
}

// A turn keeps 4 m from the contours, so 92 m and 108 m are as near to the limit as a decoy gets.
test "an inverted decoy is kept at 92 m from its true walk, and discarded at 108 m" {
  (up, depth, is_reversed) = (each(1, -1), each(46, 54), each(false, true))
  truth = profile_of([95, 90 - depth, 210].map(meters => 300 + up * meters))
  mistake = Misreading { inverted: straight_folds(truth)[0], is_reversed }
  expect (decoy(truth, mistake) is none) == (depth == 54)
}

test "exactly 100 m above or below the true walk is allowed" {
  up = each(1, -1)
  expect not strays([20_000, 20_000], [20_000, 20_000 + up * 10_000])
  expect strays([20_000, 20_000], [20_000, 20_000 + up * 10_001])
}

test "a plain reversal may be any distance from its true walk" {
  expect decoy(profile_of([10, 170]), Misreading { is_reversed: true }) == profile_of([170, 10])
}
