import ./walks { route_through }

test "a puzzle of every size has its trails, and decoys of both kinds for each" {
  trails = each(2..=5)
  lineup = make(Order { seed: 1, trails, decoys: 2 * trails }).lineup
  for trail in 0..trails {
    mistakes = lineup.choices.filter(choice => choice.trail == trail).map(choice => choice.mistake)
    expect mistakes.size == 3 and mistakes.has(none)
    expect mistakes.any(mistake => mistake?.is_reversed == true)
    expect mistakes.any(mistake => mistake?.is_reversed == false and mistake?.inverted is not none)
  }
}

test "a puzzle can have no decoys" {
  expect make(Order { seed: 1, trails: 2, decoys: 0 }).lineup.choices.size == 2
}

test "trails don't meet, and the map has no hollows" {
  puzzle = make(Order { seed: each(1, 2, 3), trails: 4, decoys: 5 })
  expect not puzzle.contours.any(contour => contour.is_hollow())
  for i, trail in puzzle.lineup.trails {
    for other in puzzle.lineup.trails[..i] {
      for leg in trail.route.legs() {
        expect other.route.legs().all(other_leg => leg.gap(other_leg) > 20.0)
      }
    }
  }
}

test "the first trail's answer turns up in every position" {
  var seen = Set<Int>()
  for seed in 0..16 {
    seen.add(make(Order { seed: u64(seed), trails: 2, decoys: 1 }).lineup.answer(0))
  }

  expect seen.size == 3
}

test "a profile's mirror image doesn't show that it's true" {
  lineup = make(Order { seed: 1, trails: 5, decoys: 10 }).lineup
  reversals =
    lineup.choices.filter_map(choice => choice.mistake).filter(mistake => mistake.is_reversed)
  expect reversals.any(mistake => mistake.inverted is none)
  expect reversals.any(mistake => mistake.inverted is not none)
}

test "even a lone decoy mistakes a valley for a ridge" {
  lineup = make(Order { seed: each(1, 2, 3, 4, 5), trails: 2, decoys: 1 }).lineup
  expect lineup.choices.any(choice => choice.mistake?.inverted?.landform == :valley)
}

test "a mountain whose summit loops touch on the page is passed over" {
  var rng = random.new(1024)
  touching = contours.trace(mountain.generate(edit rng))
  expect not ink.stays_apart(touching)
  expect make(Order { seed: 1024, trails: 4, decoys: 5 }).contours != touching
}

test "a rise that's only made by a bend, at the head of a gully, isn't called a ridge" {
  var rng = random.new(27)
  ground = mountain.generate(edit rng)
  course = route_through([
    (167, 400),
    (153, 353),
    (219, 341),
    (212, 293),
    (271, 286),
    (269, 228),
    (321, 212),
    (329, 150),
  ])
  heights = List.filled_by(course.length() + 1, at => ground.height_at(course.place_at(at)))
  profile = Profile.of(heights) else panic("it's readable")
  expect not inversions(course, profile).any(mistake => mistake.inverts(:ridge))
}
