// Searches for a mountain and trails that make a fair puzzle.
import random { Rng }
import ./contours { Contour, are_traced, never_cross_or_touch, skip_no_level }
import ./ink
import ./labels { Label }
import ./lineup { Lineup }
import ./misreading { Landform, Misreading, is_landform }
import ./mountain
import ./profile { Profile }
import ./route { Route }
import ./terrain { Terrain }
import ./trail { Trail }

// The map has room for five trails, and each trail can be misread in two ways.
pub type TrailCount = Int where 2 <= it <= 5
pub type DecoyCount = Int where 0 <= it <= 10

pub data Order { seed: u64, trails: TrailCount, decoys: DecoyCount } where decoys <= 2 * trails

// The command that makes this puzzle again.
pub fn Order.command(self) -> Text {
  "contours --seed {@seed} --trails {@trails} --decoys {@decoys}"
}

pub type Puzzle {
  pub readonly order: Order,
  pub readonly ground: Terrain,
  pub readonly contours: List<Contour>,
  pub readonly labels: List<Label>,
  pub readonly lineup: Lineup,
}
  claim @lineup.trails.size == @order.trails
  claim @lineup.choices.size == @order.trails + @order.decoys
  claim never_cross_or_touch(@contours)
  claim are_traced(@ground, @contours), skip_no_level(@ground, @contours)
  // The contours don't touch at the width that they're drawn.
  claim ink.stays_apart(@contours)
  // No label gives a wrong height.
  claim every label in @labels {
    label.contour < @contours.size and label.level == @contours[label.contour].level
  }
  // Every contour that a trail crosses has its height written on it.
  claim every trail in @lineup.trails {
    every crossing in trail.crossings {
      any label in @labels {
        label.contour == crossing.contour and label.level == crossing.level
      }
    }
  }

pub type NoPuzzle { seed: u64 }

NoPuzzle is Shown {
  fn text(self) -> LogLine { "seed {@seed} gave no fair puzzle, so try another" }
}

const mountains_to_try = 100
const routes_to_try = 200_000  // on each mountain

// A trail with fewer crossings is dull, and a profile that spans more intervals is cramped.
const min_crossings = 7
const max_span = 9

fn fits_chart(profile: Profile) -> Bool {
  (low, high) = profile.bounds()
  high - low <= max_span
}

// Returns the fair ways to invert the route's landforms, with the widest first.
fn inversions(ground: Terrain, route: Route, profile: Profile) -> List<Misreading> {
  claim every mistake in result {
    mistake.inverted is some(fold) and is_landform(profile.heights, fold)
  }

  misreading.folds(route, profile)
    .filter(fold => fold.is_on_ground(ground, route, profile))
    .sorted_by(fold => fold.from - fold.to)
    .flat_map(misreading.ways_to_invert)
    .filter(mistake => {
      misreading.decoy(profile, mistake) is some(decoy)
        and fits_chart(decoy)
        and decoy.looks_like(profile)
    })
}

fn can_invert(ground: Terrain, trail: Trail, landform: Landform) -> Bool {
  inversions(ground, trail.route, trail.profile).any(mistake => mistake.inverts(landform))
}

// Tries one zigzag. The cheap tests come first, since few zigzags pass.
fn try_trail(edit rng: Rng, ground: Terrain, contours: [Contour]) -> Trail? {
  course = route.zigzag(edit rng, ground)
  if not course.fits_on(ground) { return none }
  profile = try trail.measure(course, ground)
  if profile.levels.size < min_crossings or not fits_chart(profile) { return none }
  if inversions(ground, course, profile).is_empty() { return none }
  if not ink.has_clear_marks(course, contours) { return none }
  Trail.of(course, profile, contours)
}

// Returns `count` trails that stay clear of each other, including the pool's last.
fn fit_together(pool: [Trail], count: Int) -> List<Trail>? {
  last = try pool.last()
  if count == 1 { return [last] }

  apart = pool[..pool.size - 1].filter(other => other.route.stays_clear_of(last.route))
  for size in count - 1..=apart.size {
    if fit_together(apart[..size], count - 1) is some(others) { return others + [last] }
  }

  none
}

// Keeps every good trail until some of them fit together, since one that's laid across the middle
// of the map can leave no room for the rest. Ridges are much commoner than valleys, so it waits for
// a group in which the newest trail crosses a valley.
fn lay_trails(edit rng: Rng, ground: Terrain, contours: [Contour], count: Int) -> List<Trail>? {
  var pool = List<Trail>()
  for _ in 0..routes_to_try {
    pool.push(try_trail(edit rng, ground, contours) else continue)
    if not can_invert(ground, pool[pool.size - 1], :valley) { continue }
    var trails = fit_together(pool, count) else continue
    rng.shuffle(edit trails)
    return trails
  }

  none
}

// An inverted valley lies above the true walk and an inverted ridge below it, so the two take
// turns, or a pupil could always pick the lower curve. Valleys go first.
fn next_landform(lineup: Lineup) -> Landform {
  used = lineup.choices.filter_map(choice => choice.mistake?.inverted?.landform)
  if 2 * used.count(landform => landform == :valley) <= used.size { :valley } else { :ridge }
}

// Adds one of the trail's inversions, of this landform if it can, and returns it.
fn add_inversion(
  edit lineup: Lineup,
  ground: Terrain,
  trail: Size,
  wanted: Landform,
) -> Misreading? {
  mistakes = inversions(ground, lineup.trails[trail].route, lineup.trails[trail].profile)
  for mistake in mistakes.sorted_by(mistake => not mistake.inverts(wanted)) {
    if lineup.add_decoy(trail, mistake) { return mistake }
  }

  none
}

// Gives each trail one decoy before any gets a second, and uses both kinds about equally.
fn deal_decoys(edit rng: Rng, edit lineup: Lineup, ground: Terrain, count: DecoyCount) {
  var trails = List.filled_by(lineup.trails.size, i => i)
  rng.shuffle(edit trails)
  for turn in 0..min(count, trails.size) {
    gets_two = turn + trails.size < count
    if not gets_two and turn % 2 == 1 {
      _ = lineup.add_decoy(trails[turn], Misreading { is_reversed: true })
      continue
    }

    wanted = next_landform(lineup)
    if trails[turn..].find_where(trail => can_invert(ground, lineup.trails[trail], wanted))
        is some(later) {
      trails.swap(turn, turn + later)
    }

    inversion = add_inversion(edit lineup, ground, trails[turn], wanted) else continue
    if gets_two {
      // If the reversed decoy always came from the true profile, that would be the only one with
      // two look-alikes, and nobody would need the map.
      forward = if rng.chance(0.5) { inversion } else { Misreading {} }
      _ = lineup.add_decoy(trails[turn], Misreading { ..forward, is_reversed: true })
    }
  }
}

fn shows_heights(labels: [Label], trail: Trail) -> Bool {
  trail.crossings.all(
    crossing => labels.any(
      label => label.contour == crossing.contour and label.level == crossing.level
    )
  )
}

fn try_mountain(edit rng: Rng, order: Order) -> Puzzle? {
  claim if result is some(puzzle) { puzzle.order == order }

  ground = mountain.generate(edit rng)
  lines = contours.trace(ground)

  // A hollow looks just like a hilltop, and real slopes seldom have one. A speck looks like dirt.
  if lines.any(line => line.is_hollow() or line.is_speck()) { return none }
  if not ink.stays_apart(lines) { return none }

  var lineup = Lineup.new()
  for trail in try lay_trails(edit rng, ground, lines, order.trails) { _ = lineup.add_trail(trail) }
  if lineup.trails.size != order.trails { return none }
  deal_decoys(edit rng, edit lineup, ground, order.decoys)
  lineup.shuffle(edit rng)
  if lineup.choices.size != order.trails + order.decoys { return none }

  has_valley_decoy =
    lineup.choices.any(choice => choice.mistake is some(mistake) and mistake.inverts(:valley))
  if order.decoys > 0 and not has_valley_decoy { return none }

  heights = labels.place(ground, lines, lineup.trails.flat_map(trail => trail.route.footprint()))
  if not lineup.trails.all(trail => shows_heights(heights, trail)) { return none }
  Puzzle { order, ground, contours: lines, labels: heights, lineup }
}

pub fn make(order: Order) -> Puzzle uses nothing {
  claim if succeeds { result.order == order }

  var rng = random.new(order.seed)
  for _ in 0..mountains_to_try {
    if try_mountain(edit rng, order) is some(puzzle) { return puzzle }
  }

  fail NoPuzzle { seed: order.seed }
}
