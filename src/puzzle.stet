// Searches for a mountain and trails that make a fair puzzle.
import random { Rng }
import ./check_code { CheckCode }
import ./contours { Contour, are_traced, never_cross_or_touch, skip_no_level }
import ./counting
import ./dealing { Hand }
import ./ink
import ./labels { Label, Labeling }
import ./lineup { Lineup, is_same_ended_decoy }
import ./misreading { Misreading, is_landform }
import ./mountain
import ./order { Order }
import ./profile { Profile }
import ./route { Route }
import ./terrain { Terrain }
import ./trail { Trail }

pub type Puzzle {
  pub readonly order: Order,
  pub readonly ground: Terrain,
  pub readonly contours: List<Contour>,
  pub readonly labels: List<Label>,
  pub readonly lineup: Lineup,
}
  claim @lineup.trails.size == @order.trails
  claim @lineup.choices.size == @order.trails + @order.decoys
  // A hard puzzle can be solved by its ups and downs alone, and no trail by its ends alone.
  claim @lineup.has_heights == (@order.difficulty != :hard)
  claim @order.difficulty != :hard or every trail in 0..@lineup.trails.size {
    any choice in @lineup.choices { is_same_ended_decoy(@lineup.trails, trail, choice) }
  }
  claim never_cross_or_touch(@contours)
  claim are_traced(@ground, @contours), skip_no_level(@ground, @contours)
  // The contours don't touch at the width that they're drawn.
  claim ink.stays_apart(@contours)
  // No label gives a wrong height.
  claim every label in @labels {
    label.contour < @contours.size and label.level == @contours[label.contour].level
  }
  // Every contour that a trail crosses has a label, though a sheet may leave it off.
  claim every trail in @lineup.trails {
    every crossing in trail.crossings {
      any label in @labels {
        label.contour == crossing.contour and label.level == crossing.level
      }
    }
  }

pub fn Puzzle.code(self) -> CheckCode {
  check_code.of(
    @contours,
    @lineup.trails.map(trail => trail.route),
    @lineup.choices.map(choice => choice.profile),
  )
}

// Even with `heavy`, a thin contour keeps a label if a pupil would otherwise have to guess.
pub fn Puzzle.shown_labels(self, labeling: Labeling) -> List<Label> {
  if labeling is :all { return @labels }
  crossings = @lineup.trails.flat_map(trail => trail.crossings)
  counting.needed_labels(@ground, @contours, @labels, crossings)
}

pub type NoPuzzle { seed: u64 }

NoPuzzle is Shown {
  fn text(self) -> LogLine { "seed {@seed} gave no fair puzzle, so try another" }
}

const mountains_to_try = 400
const routes_to_try = 200_000  // on each mountain

// This gives a hard puzzle its own mountain. Otherwise it would sometimes be the seed's normal
// puzzle, whose sheet shows the heights.
const hard_salt: u64 = 0x9e37_79b9_7f4a_7c15

// A trail with fewer crossings is dull, and a profile that spans more intervals is cramped.
const min_crossings = 7
const max_span = 9

fn fits_chart(profile: Profile) -> Bool {
  (low, high) = profile.bounds()
  high - low <= max_span
}

// Returns the fair ways to invert the route's landforms, with the widest first.
fn inversions(ground: Terrain, route: Route, profile: Profile) -> List<Misreading> {
  claim every mistake in result {
    mistake.inverted is some(fold) and is_landform(profile.heights, fold)
  }

  misreading.folds(route, profile)
    .filter(fold => fold.is_on_ground(ground, route, profile))
    .sorted_by(fold => fold.from - fold.to)
    .flat_map(misreading.ways_to_invert)
    .filter(mistake => {
      misreading.decoy(profile, mistake) is some(decoy)
        and fits_chart(decoy)
        and decoy.looks_like(profile)
    })
}

// Whether the trail has the landform that this hand inverts, if it inverts one.
fn suits(ground: Terrain, trail: Trail, hand: Hand) -> Bool {
  hand.inverted is none
    or inversions(ground, trail.route, trail.profile)
      .any(mistake => hand.calls_for(mistake, trail.profile))
}

// Tries one zigzag. The cheap tests come first, since few zigzags pass.
fn try_trail(edit rng: Rng, ground: Terrain, contours: [Contour]) -> Trail? {
  course = route.zigzag(edit rng, ground)
  if not course.fits_on(ground) { return none }
  profile = try trail.measure(course, ground)
  if profile.levels.size < min_crossings or not fits_chart(profile) { return none }
  if inversions(ground, course, profile).is_empty() { return none }
  if not ink.has_clear_marks(course, contours) { return none }
  Trail.of(course, profile, contours)
}

// A trail, with the decoys that it's to get.
data Dealt { trail: Trail, hand: Hand }

// Gives the first hand to this trail and the rest to trails from the pool, all clear of each other.
fn fit_together(ground: Terrain, trail: Trail, pool: [Trail], hands: [Hand]) -> List<Dealt>? {
  if not suits(ground, trail, hands[0]) { return none }
  if hands.size == 1 { return [Dealt { trail, hand: hands[0] }] }

  apart = pool.filter(other => other.route.stays_clear_of(trail.route))
  for next in apart {
    others = fit_together(ground, next, apart, hands[1..]) else continue
    return others + [Dealt { trail, hand: hands[0] }]
  }

  none
}

// Keeps every good trail until some of them fit together, since one that's laid across the middle
// of the map can leave no room for the rest. Valleys are much rarer than ridges, so they're placed
// first.
fn lay_trails(edit rng: Rng, ground: Terrain, contours: [Contour], hands: [Hand]) -> List<Dealt>? {
  rarest_first = hands.sorted_by(hand => (hand.inverted != :valley, hand.inverted is none))
  var pool = List<Trail>()
  for _ in 0..routes_to_try {
    newest = try_trail(edit rng, ground, contours) else continue
    if fit_together(ground, newest, pool, rarest_first) is some(laid) { return laid }
    pool.push(newest)
  }

  none
}

// Adds one of the trail's inversions that this hand calls for, and returns it.
fn add_inversion(edit lineup: Lineup, ground: Terrain, trail: Size, hand: Hand) -> Misreading? {
  for mistake in inversions(ground, lineup.trails[trail].route, lineup.trails[trail].profile) {
    if hand.calls_for(mistake, lineup.trails[trail].profile) and lineup.add_decoy(trail, mistake) {
      return mistake
    }
  }

  none
}

// Adds those of the hand's decoys that are fair.
fn add_decoys(edit rng: Rng, edit lineup: Lineup, ground: Terrain, trail: Size, hand: Hand) {
  var forward = Misreading {}
  if hand.inverted is not none {
    inversion = add_inversion(edit lineup, ground, trail, hand) else return

    // If the reversed decoy always came from the true profile, that would be the only one with two
    // look-alikes, and nobody would need the map.
    if rng.chance(0.5) { forward = inversion }
  }

  if hand.has_reversal {
    _ = lineup.add_decoy(trail, Misreading { ..forward, is_reversed: true })
  }
}

fn shows_heights(labels: [Label], trail: Trail) -> Bool {
  trail.crossings.all(
    crossing => labels.any(
      label => label.contour == crossing.contour and label.level == crossing.level
    )
  )
}

fn try_mountain(edit rng: Rng, order: Order, hands: [Hand]) -> Puzzle? {
  claim if result is some(puzzle) { puzzle.order == order }

  ground = mountain.generate(edit rng)
  lines = contours.trace(ground)

  // A hollow looks just like a hilltop, and real slopes seldom have one. A speck looks like dirt.
  if lines.any(line => line.is_hollow() or line.is_speck()) { return none }
  if not ink.stays_apart(lines) { return none }

  var laid = try lay_trails(edit rng, ground, lines, hands)
  var lineup = Lineup.new(order.difficulty.has_heights)
  rng.shuffle(edit laid)
  for dealt in laid { _ = lineup.add_trail(dealt.trail) }
  if lineup.trails.size != order.trails { return none }
  for trail, dealt in laid { add_decoys(edit rng, edit lineup, ground, trail, dealt.hand) }
  lineup.shuffle(edit rng)
  if lineup.choices.size != order.trails + order.decoys { return none }
  if order.difficulty.keeps_ends and not lineup.has_same_ended_decoys() { return none }

  heights = labels.place(ground, lines, lineup.trails.flat_map(trail => trail.route.footprint()))
  if not lineup.trails.all(trail => shows_heights(heights, trail)) { return none }
  Puzzle { order, ground, contours: lines, labels: heights, lineup }
}

fn search(order: Order) -> Puzzle uses nothing {
  claim if succeeds { result.order == order }

  // The hands get numbers of their own, so that nothing on the map hints at them.
  seed = if order.difficulty is :hard { order.seed ^ hard_salt } else { order.seed }
  var rng = random.new(seed), dealer = random.new(~seed)
  hands = dealing.deal(edit dealer, order.trails, order.decoys, order.difficulty.keeps_ends)
  for _ in 0..mountains_to_try {
    if try_mountain(edit rng, order, hands) is some(puzzle) { return puzzle }
  }

  fail NoPuzzle { seed: order.seed }
}

// The search is never told that a sheet will be easy, so that can't change what it finds.
pub fn make(order: Order) -> Puzzle uses nothing {
  claim if succeeds { result.order == order }

  difficulty = if order.difficulty is :easy { :normal } else { order.difficulty }
  found = search(Order { ..order, difficulty })
  Puzzle { ..found, order }
}

// An easy sheet has the normal sheet's map, trails, profiles and letters, and so its answers.
pub proof fn easy_puzzle_is_the_normal_one(normal: Order, easy: Order) {
  require normal.difficulty is :normal, easy == Order { ..normal, difficulty: :easy }

  claim if make(normal) succeeds {
    make(easy) succeeds and identical(Puzzle { ..make(easy), order: normal }, make(normal))
  }
}
