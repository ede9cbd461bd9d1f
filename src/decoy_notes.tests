import ./misreading { Fold }

const valley = Fold { landform: :valley, from: 0, turn: 5, to: 10, rim: 1000 }

expect describe("Fox", Misreading { is_reversed: true }) == "Fox walked backward"
expect describe("Fox", Misreading { inverted: valley }) == "Fox with a valley read as a ridge"

expect describe("Owl", Misreading {
  inverted: Fold { ..valley, landform: :ridge },
  is_reversed: true,
}) == "Owl backward, a ridge read as a valley"

test "with no decoys, the section takes no room" {
  (section, bottom) = draw(Lineup.new(), 700.0)
  expect section.text() == "" and bottom == 700.0
}
