// The mistakes that beginners make, and the profiles that they lead to.
import ./profile { Profile }
import ./route { Route }
import ./terrain { Height, interval }

// `rise` is 1 if the ground rises on both sides of it, and -1 if it falls.
pub table Landform | rise: Int | opposite: Str {
  valley           | 1         | "ridge"
  ridge            | -1        | "valley"
}

// The part of a walk that crosses a valley or a ridge. It leaves the height `rim` after the step
// `from`, turns at `turn`, and is back by `to`.
pub data Fold { landform: Landform, from: Size, turn: Size, to: Size, rim: Int }

// One end of a fold, where its mirror image joins the rest of the walk.
pub type Seam = from | to

// A reader may turn a landform upside down, walk from the wrong end, or do both. The landform's
// seams are rounded off, apart from `sharp_seam`.
pub data Misreading { inverted: Fold? = none, sharp_seam: Seam? = none, is_reversed: Bool = false }

pub fn Misreading.inverts(self, landform: Landform) -> Bool { @inverted?.landform == landform }

// A zigzag turns from up to down at its bends even on a flat slope, so a turn only shows a landform
// if it's this many pixels from them.
const bend_distance = 10

// The most steps on each side of a seam that are rounded off.
const seam_reach = 18

// Mirrors the fold about its rim, or returns none if that would go outside the range of heights.
fn invert(heights: [Height], fold: Fold) -> List<Height>? {
  var drawn = List<Height>()
  for i, height in heights {
    drawn.push(if fold.from < i < fold.to { try Height.of(2 * fold.rim - height) } else { height })
  }

  drawn
}

// Returns the valleys and ridges that the map shows along a route: those where it crosses one
// contour twice running.
pub fn folds(route: Route, profile: Profile) -> List<Fold> {
  var found = List<Fold>()
  for i in 1..profile.levels.size {
    if profile.levels[i - 1] != profile.levels[i] { continue }
    fold = widest_fold(profile, i) else continue
    if route.waypoints.all(bend => (bend.distance - fold.turn).abs() >= bend_distance) {
      found.push(fold)
    }
  }

  found
}

// Finds the fold that turns just before this crossing. Its rim is halfway between two contours, so
// when it's inverted it meets a line wherever the true walk does, and only their heights are wrong.
fn widest_fold(profile: Profile, crossing: Size) -> Fold? {
  heights = profile.heights
  line = profile.levels[crossing] * interval
  first = profile.steps[crossing - 1]
  landform: Landform = if heights[first] < line { :valley } else { :ridge }
  inside = heights[first..profile.steps[crossing]]
  turn = first + (inside.find_min_by(height => landform.rise * height) else panic("steps increase"))

  var widest: Fold? = none, depth = 1
  loop {
    rim = line + landform.rise * (depth * interval - interval / 2)
    from = heights[..turn].find_last_where(height => landform.rise * (height - rim) >= 0) else break
    after = heights[turn..].find_where(height => landform.rise * (height - rim) >= 0) else break

    // With more crossings than this, it would take in another landform.
    if profile.steps.count(step => from < step <= turn + after) != 2 * depth { break }
    widest = Fold { landform, from, turn, to: turn + after, rim }
    depth += 1
  }

  widest
}

// Mirroring leaves a sharp notch at each end of a fold, which would mark the profile as false. This
// replaces one with a parabola, which stays between the two contours beside the rim.
fn round_seam(edit heights: [Height], seam: Size, fold: Fold) {
  room = min(min(seam_reach, (fold.turn - seam).abs()), min(seam, heights.size - 1 - seam))
  var reach = 0
  while reach < room
      and (heights[seam - reach - 1] - fold.rim).abs() < interval / 2
      and (heights[seam + reach + 1] - fold.rim).abs() < interval / 2 {
    reach += 1
  }

  (before, notch, after) = (heights[seam - reach], heights[seam], heights[seam + reach])
  for done in 1..2 * reach {
    left = 2 * reach - done
    heights[seam - reach + done] =
      (left * left * before + 2 * left * done * notch + done * done * after) / (4 * reach * reach)
  }
}

// Returns the ways to draw a fold upside down, with the smoothest first. Rounding one seam can wipe
// out a pointed top or dip beside it, and a sharp one at the other seam makes up for that.
pub fn ways_to_invert(fold: Fold) -> List<Misreading> {
  [
    Misreading { inverted: fold },
    Misreading { inverted: fold, sharp_seam: :from },
    Misreading { inverted: fold, sharp_seam: :to },
  ]
}

// Returns the profile that a reader who made this mistake would pick, or none if it would be too
// close to call.
pub fn decoy(truth: Profile, mistake: Misreading) -> Profile? {
  var heights = truth.heights
  if mistake.inverted is some(fold) {
    heights = try invert(heights, fold)
    if mistake.sharp_seam != :from { round_seam(edit heights, fold.from, fold) }
    if mistake.sharp_seam != :to { round_seam(edit heights, fold.to, fold) }
  }

  if mistake.is_reversed { heights.reverse() }
  Profile.of(heights)
}
