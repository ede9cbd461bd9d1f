import ./walks { profile_of, route_through }

fn straight_folds(profile: Profile) -> List<Fold> {
  folds(route_through([(0, 0), (profile.heights.size - 1, 0)]), profile)
}

test "a reversed walk crosses the same contours backward" {
  expect decoy(profile_of([10, 70, 50]), :reversed) == profile_of([50, 70, 10])
}

test "a valley is misread as a ridge that meets the lines at the same places" {
  truth = profile_of([95, 45, 130])
  [valley] = straight_folds(truth) else panic("there's one valley")
  expect valley == Fold { landform: :valley, from: 5, turn: 50, to: 95, rim: 9000 }
  expect decoy(truth, :inverted(valley)) == profile_of([95, 90, 135, 90, 130])
}

test "a ridge is misread as a valley" {
  truth = profile_of([45, 70, 25])
  [ridge] = straight_folds(truth) else panic("there's one ridge")
  expect ridge.landform == :ridge
  expect decoy(truth, :inverted(ridge)) == profile_of([45, 50, 30, 50, 25])
}

test "a fold stops short of the next landform" {
  found = straight_folds(profile_of([130, 45, 75, 45, 130]))
  expect found.map(fold => (fold.landform.name, fold.rim))
    == [("valley", 7000), ("ridge", 5000), ("valley", 7000)]
}

test "a dip between two contours isn't a fold" {
  expect straight_folds(profile_of([75, 65, 75])).is_empty()
}

test "a dip at a bend of the trail isn't a valley" {
  expect folds(route_through([(0, 0), (50, 0), (50, 50)]), profile_of([95, 45, 95])).is_empty()
}

test "no decoy goes below the sea" {
  truth = profile_of([5, 50, 5])
  expect decoy(truth, :inverted(straight_folds(truth)[0])) is none
}
