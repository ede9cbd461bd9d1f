expect describe("Fox", none, is_reversed: true) == "Fox walked backward"
expect describe("Fox", :valley, is_reversed: false) == "Fox with a valley read as a ridge"
expect describe("Owl", :ridge, is_reversed: true) == "Owl backward, a ridge read as a valley"
expect describe("Owl", :hilltop, is_reversed: false) == "Owl with a hilltop read as a hollow"

test "with no decoys, the section takes no room" {
  (section, bottom) = draw(Lineup.new(has_heights: true), [], 700.0)
  expect section.text() == "" and bottom == 700.0
}
