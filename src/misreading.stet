// The mistakes that beginners make, and the profiles that they lead to.
import ./profile { Profile }
import ./route { Route }
import ./terrain { Height, Terrain, interval, level_below }

// `rise` is 1 if the ground rises on both sides of it, and -1 if it falls.
pub table Landform | rise: Int {
  valley           | 1
  ridge            | -1
}

// The part of a walk that crosses a valley or a ridge. It leaves the height `rim` after the step
// `from`, turns at `turn`, and is back by `to`.
pub data Fold { landform: Landform, from: Size, turn: Size, to: Size, rim: Int }

// One end of a fold, where its mirror image joins the rest of the walk.
pub type Seam = from | to

// A reader may turn a landform upside down, walk from the wrong end, or do both. The landform's
// seams are rounded off, apart from `sharp_seam`.
pub data Misreading { inverted: Fold? = none, sharp_seam: Seam? = none, is_reversed: Bool = false }

pub fn Misreading.inverts(self, landform: Landform) -> Bool { @inverted?.landform == landform }

// The walk really does cross this valley or ridge, and no other one within it. It's beyond the rim
// all the way from one seam to the other, and crosses contours only going in until it turns, and
// only coming out after that.
pub spec fn is_landform(truth: [Height], fold: Fold) -> Bool {
  up = if fold.landform is :valley { 1 } else { -1 }
  fold.from < fold.turn < fold.to < truth.size
    and fold.rim % 2000 == 1000
    and truth[fold.turn] / 2000 != fold.rim / 2000
    and (every i in fold.from..=fold.to {
      (up * truth[i] < up * fold.rim) == (fold.from < i < fold.to)
    })
    and (every i in fold.from..fold.turn { up * (truth[i + 1] / 2000) <= up * (truth[i] / 2000) })
    and (every i in fold.turn..fold.to { up * (truth[i + 1] / 2000) >= up * (truth[i] / 2000) })
}

// What's drawn is the true walk with this mistake in it, and with no other change.
pub spec fn is_misread(truth: [Height], mistake: Misreading, drawn: [Height]) -> Bool {
  forward = if mistake.is_reversed { drawn.reversed() } else { drawn }
  fold = mistake.inverted else return forward == truth
  forward.size == truth.size and every i in 0..truth.size {
    forward[i] == (if fold.from < i < fold.to { 2 * fold.rim - truth[i] } else { truth[i] })
      or (min((i - fold.from).abs(), (i - fold.to).abs()) < 18
        and is_near_rim(truth[i], fold)
        and is_near_rim(forward[i], fold))
  }
}

// Walked in the same direction, what's drawn is nowhere more than 100 m above or below the true
// walk.
pub spec fn stays_near(truth: [Height], mistake: Misreading, drawn: [Height]) -> Bool {
  forward = if mistake.is_reversed { drawn.reversed() } else { drawn }
  forward.size == truth.size
    and every i in 0..truth.size { (forward[i] - truth[i]).abs() <= 10_000 }
}

// The height is between the two contours beside the rim.
pub spec fn is_near_rim(height: Int, fold: Fold) -> Bool { (height - fold.rim).abs() < 1000 }

// A zigzag turns from up to down at its bends even on a flat slope, so a turn only shows a landform
// if it's this many pixels from them.
const bend_distance = 10

// How far a valley has to sink below a contour, or a ridge rise above one, on a straight line: 2 m.
const min_relief = 200

// The most steps on each side of a seam that are rounded off.
const seam_reach = 18

// How far an inverted decoy may be from its true walk: 100 m. The mountains have big ridges and
// small valleys, so past that, the lower curve would nearly always be the false one.
const max_stray = 10_000

// Mirrors the fold about its rim, or returns none if that would go outside the range of heights.
fn invert(heights: [Height], fold: Fold) -> List<Height>? {
  claim if result is some(drawn) {
    drawn.size == heights.size and every i in 0..heights.size {
      drawn[i] == if fold.from < i < fold.to { 2 * fold.rim - heights[i] } else { heights[i] }
    }
  }

  var drawn = List<Height>()
  for i, height in heights {
    drawn.push(if fold.from < i < fold.to { try Height.of(2 * fold.rim - height) } else { height })
  }

  drawn
}

// Returns the dips and rises along a route that may be valleys and ridges: those where it crosses
// one contour twice running.
pub fn folds(route: Route, profile: Profile) -> List<Fold> {
  claim every fold in result { is_landform(profile.heights, fold) }

  var found = List<Fold>()
  for i in 1..profile.levels.size {
    if profile.levels[i - 1] != profile.levels[i] { continue }
    fold = widest_fold(profile, i) else continue
    if route.waypoints.all(bend => (bend.distance - fold.turn).abs() >= bend_distance) {
      found.push(fold)
    }
  }

  found
}

// Returns the position of the walk's first crossing after the fold's turn.
pub fn Fold.crossing_past_turn(self, profile: Profile) -> Size {
  profile.steps.partition_point(step => step <= @turn)
}

// Whether the ground has this landform, so that it isn't just made by the route's bends. A shortcut
// between the crossings on either side of the turn has to stay beyond their contour too.
pub fn Fold.is_on_ground(self, ground: Terrain, route: Route, profile: Profile) -> Bool {
  next = @crossing_past_turn(profile)
  line = profile.levels[next] * interval
  (first, last) = (profile.steps[next - 1], profile.steps[next] - 1)
  (from, to) = (route.place_at(first), route.place_at(last))
  depths = List.filled_by(last - first, step => {
    @landform.rise * (line - ground.height_at(from.mix(to, F64(step) / F64(last - first))))
  })

  depths.all(depth => depth >= 0) and depths.any(depth => depth >= min_relief)
}

// Whether these heights cross contours only upward, if `way` is 1, or only downward, if it's -1.
fn crosses_one_way(heights: [Height], from: Size, to: Size, way: Int) -> Bool {
  require to < heights.size

  claim result == every i in from..to { way * (heights[i + 1] / 2000) >= way * (heights[i] / 2000) }

  for i in from..to {
    if way * level_below(heights[i + 1]) < way * level_below(heights[i]) { return false }
  }

  true
}

// Finds the fold that turns just before this crossing. Its rim is halfway between two contours, so
// when it's inverted it meets a line wherever the true walk does, and only their heights are wrong.
fn widest_fold(profile: Profile, crossing: Size) -> Fold? {
  claim if result is some(fold) { is_landform(profile.heights, fold) }

  heights = profile.heights
  line = profile.levels[crossing] * interval
  first = profile.steps[crossing - 1]
  landform: Landform = if heights[first] < line { :valley } else { :ridge }
  inside = heights[first..profile.steps[crossing]]
  turn = first + (inside.find_min_by(height => landform.rise * height) else panic("steps increase"))

  var widest: Fold? = none, rim = line + landform.rise * interval / 2
  loop {
    widest = fold_with_rim(heights, landform, turn, rim) else break
    rim += landform.rise * interval
  }

  widest
}

// Returns none if the walk doesn't get back to the rim on both sides of the turn, or if it takes in
// another landform on the way.
fn fold_with_rim(heights: [Height], landform: Landform, turn: Size, rim: Int) -> Fold? {
  proved require turn < heights.size, rim.floor_mod(2000) == 1000
  proved require if landform is :valley {
    heights[turn] < rim - 1000
  } else {
    heights[turn] >= rim + 1000
  }

  claim if result is some(fold) { is_landform(heights, fold) }

  from = try heights[..turn].find_last_where(height => landform.rise * (height - rim) >= 0)
  to = turn + try heights[turn..].find_where(height => landform.rise * (height - rim) >= 0)
  if not crosses_one_way(heights, from, turn, -landform.rise) { return none }
  if not crosses_one_way(heights, turn, to, landform.rise) { return none }
  Fold { landform, from, turn, to, rim }
}

// Mirroring leaves a sharp notch at each end of a fold, which would mark the profile as false. This
// replaces one with a parabola, which stays between the two contours beside the rim.
fn round_seam(edit heights: [Height], seam: Size, fold: Fold) {
  claim every i in 0..heights.size {
    heights[i] == (old heights)[i]
      or ((i - seam).abs() < 18
        and is_near_rim((old heights)[i], fold)
        and is_near_rim(heights[i], fold))
  }

  if (heights[seam] - fold.rim).abs() >= interval / 2 { return }
  room = min(min(seam_reach, (fold.turn - seam).abs()), min(seam, heights.size - 1 - seam))
  var reach = 0
  while reach < room
      and (heights[seam - reach - 1] - fold.rim).abs() < interval / 2
      and (heights[seam + reach + 1] - fold.rim).abs() < interval / 2 {
    invariant every i in seam - reach..=seam + reach { is_near_rim(heights[i], fold) }

    reach += 1
  }

  (before, notch, after) = (heights[seam - reach], heights[seam], heights[seam + reach])
  for done in 1..2 * reach {
    heights[seam - reach + done] = parabola(before, notch, after, done, 2 * reach - done)
  }
}

// Returns a height on the curve that sets off from `before` toward `notch`, and bends to `after`.
// It has gone `done` steps, and has `left` to go.
fn parabola(before: Height, notch: Height, after: Height, done: Size, left: Size) -> Height {
  require done + left > 0

  claim min(before, min(notch, after)) <= result <= max(before, max(notch, after))

  sum = left * left * before + 2 * left * done * notch + done * done * after
  sum / ((done + left) * (done + left))
}

// Returns the ways to draw a fold upside down, with the smoothest first. Rounding one seam can wipe
// out a pointed top or dip beside it, and a sharp one at the other seam makes up for that.
pub fn ways_to_invert(fold: Fold) -> List<Misreading> {
  claim every mistake in result { mistake.inverted == fold }

  [
    Misreading { inverted: fold },
    Misreading { inverted: fold, sharp_seam: :from },
    Misreading { inverted: fold, sharp_seam: :to },
  ]
}

fn strays(truth: [Height], drawn: [Height]) -> Bool {
  for step, height in truth {
    if (drawn[step] - height).abs() > max_stray { return true }
  }

  false
}

// Returns the profile that a reader who made this mistake would pick, or none if it would be too
// close to call, or would stray too far from the true walk.
pub fn decoy(truth: Profile, mistake: Misreading) -> Profile? {
  claim if result is some(drawn) { is_misread(truth.heights, mistake, drawn.heights) }
  claim if result is some(drawn) { stays_near(truth.heights, mistake, drawn.heights) }

  var heights = truth.heights
  if mistake.inverted is some(fold) {
    heights = try invert(heights, fold)
    if mistake.sharp_seam != :from { round_seam(edit heights, fold.from, fold) }
    if mistake.sharp_seam != :to { round_seam(edit heights, fold.to, fold) }
    if strays(truth.heights, heights) { return none }
  }

  if mistake.is_reversed { heights.reverse() }
  Profile.of(heights)
}
