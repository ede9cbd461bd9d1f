import ./misreading
import ./walks { profile_of, route_through }

fn Hand.size(self) -> Int {
  (if @inverted is none { 0 } else { 1 }) + (if @has_reversal { 1 } else { 0 })
}

test "each trail gets one decoy before any gets a second, and both landforms are used" (seed: u64) {
  var rng = random.new(seed)
  for trails in 2..=5 {
    for decoys in 0..=2 * trails {
      hands = deal(edit rng, trails, decoys, keeps_ends: false)
      expect hands.size == trails and hands.sum(hand => hand.size()) == decoys
      expect hands.all(hand => hands.all(other => hand.size() - other.size() <= 1))
      valleys = hands.count(hand => hand.inverted == :valley)
      ridges = hands.count(hand => hand.inverted == :ridge)
      expect (valleys - ridges).abs() <= 1 and (valleys + ridges > 0) == (decoys > 0)
    }
  }
}

test "at every size, an inverted decoy is as often a valley as a ridge, with or without a reversal" {
  var rng = random.new(1)
  trails = each(2..=5)
  has_reversal = each(false, true)
  for decoys in 0..=2 * trails {
    landforms = List
      .filled_by(1000, _ => deal(edit rng, trails, decoys, keeps_ends: false))
      .flat_map(hands => hands.filter(hand => hand.has_reversal == has_reversal))
      .filter_map(hand => hand.inverted)
    valleys = landforms.count(landform => landform == :valley)
    expect 44 * landforms.size <= 100 * valleys <= 56 * landforms.size
  }
}

test "on a hard sheet, every trail's landform is inverted in turn, and the rest are reversed" (
  seed: u64,
) {
  var rng = random.new(seed)
  for trails in 2..=5 {
    for decoys in trails..=2 * trails {
      hands = deal(edit rng, trails, decoys, keeps_ends: true)
      expect hands.size == trails
        and hands.all(hand => hand.inverted is not none and hand.keeps_ends)
      expect hands.count(hand => hand.has_reversal) == decoys - trails
      for turn in 1..trails { expect hands[turn].inverted != hands[turn - 1].inverted }
    }
  }
}

test "a hand that keeps the ends won't invert the first crossing or the last" {
  (start, finish) = (each(95, 105), each(95, 105))
  truth = profile_of([start, 45, finish])
  [valley] = misreading.folds(route_through([(0, 0), (999, 0)]), truth) else panic("it has one")
  mistake = Misreading { inverted: valley }
  hand = Hand { inverted: :valley, has_reversal: false }
  expect hand.calls_for(mistake, truth)
  expect not Hand { ..hand, inverted: :ridge }.calls_for(mistake, truth)
  expect Hand { ..hand, keeps_ends: true }.calls_for(mistake, truth)
    == (start > 100 and finish > 100)
}
