import ./geometry
import ./misreading { Landform }

test "a puzzle of every size has its trails, and decoys of both kinds for each" {
  trails = each(2..=5)
  lineup = make(Order { seed: 1, trails, decoys: 2 * trails }).lineup
  for trail in 0..trails {
    mistakes = lineup.choices.filter(choice => choice.trail == trail).map(choice => choice.mistake)
    expect mistakes.size == 3 and mistakes.has(none)
    expect mistakes.any(mistake => mistake?.is_reversed == true)
    expect mistakes.any(mistake => mistake?.is_reversed == false and mistake?.inverted is not none)
  }
}

test "a puzzle can have no decoys" {
  expect make(Order { seed: 1, trails: 2, decoys: 0 }).lineup.choices.size == 2
}

test "trails don't meet, and the map has no hollows" {
  puzzle = make(Order { seed: each(1, 2, 3), trails: 4, decoys: 5 })
  expect not puzzle.contours.any(contour => contour.is_hollow())
  for i, trail in puzzle.lineup.trails {
    for other in puzzle.lineup.trails[..i] {
      for leg in trail.route.legs() {
        expect other.route.legs().all(other_leg => leg.gap(other_leg) > 20.0)
      }
    }
  }
}

test "the first trail's answer turns up in every position" {
  var seen = Set<Int>()
  for seed in 0..16 {
    seen.add(make(Order { seed: u64(seed), trails: 2, decoys: 1 }).lineup.answer(0))
  }

  expect seen.size == 3
}

test "a profile's mirror image doesn't show that it's true" {
  lineup = make(Order { seed: 1, trails: 5, decoys: 10 }).lineup
  reversals =
    lineup.choices.filter_map(choice => choice.mistake).filter(mistake => mistake.is_reversed)
  expect reversals.any(mistake => mistake.inverted is none)
  expect reversals.any(mistake => mistake.inverted is not none)
}

test "of three look-alikes, the true profile is sometimes the lower curve and sometimes the higher" {
  set_time_limit(120s)
  var seen = Set<Landform>()
  for seed in 0..10 {
    choices = make(Order { seed: u64(seed), trails: 4, decoys: 5 }).lineup.choices
    for choice in choices {
      fold = choice.mistake?.inverted else continue
      if choices.count(other => other.trail == choice.trail) == 3 { seen.add(fold.landform) }
    }
  }

  expect seen.size == 2
}

test "a lone decoy mistakes a valley for a ridge on some sheets, and the opposite on the rest" {
  var seen = Set<Landform>()
  for seed in 0..10 {
    choices = make(Order { seed: u64(seed), trails: 2, decoys: 1 }).lineup.choices
    [fold] = choices.filter_map(choice => choice.mistake?.inverted) else panic("it's inverted")
    seen.add(fold.landform)
  }

  expect seen.size == 2
}

test "a default sheet mistakes a valley for a ridge, and a ridge for a valley" {
  lineup = make(Order { seed: each(1, 2, 3, 4, 5), trails: 4, decoys: 5 }).lineup
  for landform in Landform.all {
    expect lineup.choices.any(choice => choice.mistake?.inverted?.landform == landform)
  }
}

test "no decoy plunges far below its true walk" {
  lineup = make(Order { seed: 2, trails: 4, decoys: 5 }).lineup
  for choice in lineup.choices {
    mistake = choice.mistake else continue
    if mistake.inverted is none { continue }
    truth = lineup.trails[choice.trail].profile.heights
    drawn = choice.profile.heights
    forward = if mistake.is_reversed { drawn.reversed() } else { drawn }
    plunge = List.filled_by(truth.size, step => truth[step] - forward[step]).max()
      else panic("it has a start")
    expect plunge <= 10_000
  }
}

test "a puzzle's code follows its profiles' letters, and not its seed or its labels" {
  made = make(Order { seed: 1, trails: 2, decoys: 4 })
  var relettered = made.lineup, rng = random.new(1)
  relettered.shuffle(edit rng)
  expect Puzzle { ..made, lineup: relettered }.code() != made.code()
  expect Puzzle {
    ..made,
    order: Order { ..made.order, seed: 2 },
    labels: made.labels.reversed(),
  }.code() == made.code()
}

test "a mountain whose summit loops touch on the page is passed over" {
  var rng = random.new(1024)
  touching = contours.trace(mountain.generate(edit rng))
  expect not ink.stays_apart(touching)
  expect make(Order { seed: 1024, trails: 4, decoys: 5 }).contours != touching
}

test "no contour runs under the ring at a trail's finish" {
  puzzle = make(Order { seed: 902, trails: 4, decoys: 5 })
  for trail in puzzle.lineup.trails {
    for piece in puzzle.contours.flat_map(contour => geometry.segments(contour.points)) {
      expect piece.distance_to(trail.route.finish()) > 4.5
    }
  }
}

// Returns a walk's crossings, with the first at 0.
fn from_first(levels: [Int]) -> List<Int> { levels.map(level => level - levels[0]) }

test "on a hard sheet, a trail matches one profile by its ups and downs, and more by its ends" {
  set_time_limit(120s)
  (trails, decoys) = each((2, 2), (2, 4), (3, 4), (4, 5))
  lineup = make(Order { seed: each(1, 10), trails, decoys, difficulty: :hard }).lineup
  expect Set.of(lineup.choices.map(choice => from_first(choice.profile.levels))).size
    == trails + decoys
  expect lineup.choices.count(choice => choice.mistake?.is_reversed == true) == decoys - trails
  for index, trail in lineup.trails {
    crossed = trail.crossings.map(crossing => crossing.level)
    expect lineup.choices.count(choice => from_first(choice.profile.levels) == from_first(crossed))
      == 1
    [twin] = lineup.choices.filter(
      choice => choice.trail == index and choice.mistake?.is_reversed == false
    ) else panic("it has one inverted decoy")
    expect twin.profile.levels.first() == crossed.first()
      and twin.profile.levels.last() == crossed.last()
  }
}

test "seed 10's normal puzzle has two profiles that only their heights tell apart" {
  lineup = make(Order { seed: 10, trails: 4, decoys: 5 }).lineup
  (a, h) = (lineup.choices[0].profile, lineup.choices[7].profile)
  expect a.has_shape_of(h) and (a.levels[0] - h.levels[0]).abs() == 9
  expect not lineup.has_same_ended_decoys()
}

test "a seed's easy puzzle is its normal one, and its hard one has another mountain" {
  order = Order { seed: u64(each(0..4)), trails: 2, decoys: 4 }
  normal = make(order)
  expect make(Order { ..order, difficulty: :easy }).code() == normal.code()
  expect make(Order { ..order, difficulty: :hard }).contours != normal.contours
}
