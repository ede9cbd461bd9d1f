// Searches for a mountain and trails that make a fair puzzle. This is a part of puzzle.stet, since
// no other module may build a Puzzle.
part of puzzle

import random { Rng }
import ./dealing { Hand }
import ./laying
import ./mountain
import ./trail { Trail }

pub type NoPuzzle { seed: u64 }

NoPuzzle is Shown {
  fn text(self) -> LogLine { "seed {@seed} gave no fair puzzle, so try another" }
}

const mountains_to_try = 400

// This gives a hard puzzle its own mountain. Otherwise it would sometimes be the seed's normal
// puzzle, whose sheet shows the heights.
const hard_salt: u64 = 0x9e37_79b9_7f4a_7c15

fn shows_heights(labels: [Label], trail: Trail) -> Bool {
  trail.crossings.all(
    crossing => labels.any(
      label => label.contour == crossing.contour and label.level == crossing.level
    )
  )
}

fn try_mountain(edit rng: Rng, order: Order, hands: [Hand]) -> Puzzle? {
  claim if result is some(puzzle) { puzzle.order == order }

  ground = mountain.generate(edit rng)
  lines = contours.trace(ground)

  // A hollow looks just like a hilltop, and real slopes seldom have one. A speck looks like dirt.
  if lines.any(line => line.is_hollow() or line.is_speck()) { return none }
  if not ink.stays_apart(lines) { return none }

  var laid = try laying.lay_trails(edit rng, ground, lines, hands)
  var lineup = Lineup.new(order.difficulty.has_heights)
  rng.shuffle(edit laid)
  for dealt in laid { _ = lineup.add_trail(dealt.trail) }
  if lineup.trails.size != order.trails { return none }
  for trail, dealt in laid {
    laying.add_decoys(edit rng, edit lineup, ground, trail, dealt.hand)
  }

  lineup.shuffle(edit rng)
  if lineup.choices.size != order.trails + order.decoys { return none }
  if order.difficulty.keeps_ends and not lineup.has_same_ended_decoys() { return none }

  heights = labels.place(ground, lines, lineup.trails.flat_map(trail => trail.route.footprint()))
  if not lineup.trails.all(trail => shows_heights(heights, trail)) { return none }
  Puzzle { order, ground, contours: lines, labels: heights, lineup }
}

fn search(order: Order) -> Puzzle uses nothing {
  claim if succeeds { result.order == order }

  // The hands get numbers of their own, so that nothing on the map hints at them.
  seed = if order.difficulty is :hard { order.seed ^ hard_salt } else { order.seed }
  var rng = random.new(seed), dealer = random.new(~seed)
  hands = dealing.deal(edit dealer, order.trails, order.decoys, order.difficulty.keeps_ends)
  for _ in 0..mountains_to_try {
    if try_mountain(edit rng, order, hands) is some(puzzle) { return puzzle }
  }

  fail NoPuzzle { seed: order.seed }
}

// The search is never told that a sheet will be easy, so that can't change what it finds.
pub fn make(order: Order) -> Puzzle uses nothing {
  claim if succeeds { result.order == order }

  difficulty = if order.difficulty is :easy { :normal } else { order.difficulty }
  found = search(Order { ..order, difficulty })
  Puzzle { ..found, order }
}

// An easy sheet has the normal sheet's map, trails, profiles and letters, and so its answers.
pub proof fn easy_puzzle_is_the_normal_one(normal: Order, easy: Order) {
  require normal.difficulty is :normal, easy == Order { ..normal, difficulty: :easy }

  claim if make(normal) succeeds {
    make(easy) succeeds and identical(Puzzle { ..make(easy), order: normal }, make(normal))
  }
}
