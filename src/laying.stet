// Lays trails on one mountain, and makes the decoys that their hands call for.
import random { Rng }
import ./contours { Contour }
import ./dealing { Hand }
import ./ink
import ./lineup { Lineup }
import ./misreading { Misreading, is_landform }
import ./profile { Profile }
import ./route { Route }
import ./terrain { Terrain }
import ./trail { Trail }

const routes_to_try = 200_000

// A trail with fewer crossings is dull, and a profile that spans more intervals is cramped.
const min_crossings = 7
const max_span = 9

fn fits_chart(profile: Profile) -> Bool {
  (low, high) = profile.bounds()
  high - low <= max_span
}

// Returns the fair ways to invert the route's landforms, with the widest first.
fn inversions(ground: Terrain, route: Route, profile: Profile) -> List<Misreading> {
  claim every mistake in result {
    mistake.inverted is some(fold) and is_landform(profile.heights, fold)
  }

  misreading.folds(route, profile)
    .filter(fold => fold.is_on_ground(ground, route, profile))
    .sorted_by(fold => fold.from - fold.to)
    .flat_map(misreading.ways_to_invert)
    .filter(mistake => {
      misreading.decoy(profile, mistake) is some(decoy)
        and fits_chart(decoy)
        and decoy.looks_like(profile)
    })
}

// Whether the trail has the landform that this hand inverts, if it inverts one.
fn suits(ground: Terrain, trail: Trail, hand: Hand) -> Bool {
  hand.inverted is none
    or inversions(ground, trail.route, trail.profile)
      .any(mistake => hand.calls_for(mistake, trail.profile))
}

// Tries one zigzag. The cheap tests come first, since few zigzags pass.
fn try_trail(edit rng: Rng, ground: Terrain, contours: [Contour]) -> Trail? {
  course = route.zigzag(edit rng, ground)
  if not course.fits_on(ground) { return none }
  profile = try trail.measure(course, ground)
  if profile.levels.size < min_crossings or not fits_chart(profile) { return none }
  if inversions(ground, course, profile).is_empty() { return none }
  if not ink.has_clear_marks(course, contours) { return none }
  Trail.of(course, profile, contours)
}

// A trail, with the decoys that it's to get.
pub data Dealt { trail: Trail, hand: Hand }

// Gives the first hand to this trail and the rest to trails from the pool, all clear of each other.
fn fit_together(ground: Terrain, trail: Trail, pool: [Trail], hands: [Hand]) -> List<Dealt>? {
  if not suits(ground, trail, hands[0]) { return none }
  if hands.size == 1 { return [Dealt { trail, hand: hands[0] }] }

  apart = pool.filter(other => other.route.stays_clear_of(trail.route))
  for next in apart {
    others = fit_together(ground, next, apart, hands[1..]) else continue
    return others + [Dealt { trail, hand: hands[0] }]
  }

  none
}

// Keeps every good trail until some of them fit together, since one that's laid across the middle
// of the map can leave no room for the rest. Valleys are much rarer than ridges, so they're placed
// first.
pub fn lay_trails(
  edit rng: Rng,
  ground: Terrain,
  contours: [Contour],
  hands: [Hand],
) -> List<Dealt>? {
  rarest_first = hands.sorted_by(hand => (hand.inverted != :valley, hand.inverted is none))
  var pool = List<Trail>()
  for _ in 0..routes_to_try {
    newest = try_trail(edit rng, ground, contours) else continue
    if fit_together(ground, newest, pool, rarest_first) is some(laid) { return laid }
    pool.push(newest)
  }

  none
}

// Adds one of the trail's inversions that this hand calls for, and returns it.
fn add_inversion(edit lineup: Lineup, ground: Terrain, trail: Size, hand: Hand) -> Misreading? {
  for mistake in inversions(ground, lineup.trails[trail].route, lineup.trails[trail].profile) {
    if hand.calls_for(mistake, lineup.trails[trail].profile) and lineup.add_decoy(trail, mistake) {
      return mistake
    }
  }

  none
}

// Adds those of the hand's decoys that are fair.
pub fn add_decoys(edit rng: Rng, edit lineup: Lineup, ground: Terrain, trail: Size, hand: Hand) {
  var forward = Misreading {}
  if hand.inverted is not none {
    inversion = add_inversion(edit lineup, ground, trail, hand) else return

    // If the reversed decoy always came from the true profile, that would be the only one with two
    // look-alikes, and nobody would need the map.
    if rng.chance(0.5) { forward = inversion }
  }

  if hand.has_reversal {
    _ = lineup.add_decoy(trail, Misreading { ..forward, is_reversed: true })
  }
}
