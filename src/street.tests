expect Street { slope: :uphill, turn: :left, tilt: 0 }.push() == 1
expect Street { slope: :level, turn: :right, tilt: 2 }.push() == -1
expect Street { slope: :downhill, turn: :left, tilt: 2, wind: :right, crowd: :right }.push() == 11
expect Street { slope: :level, turn: :right, tilt: -1, wind: :left, crowd: :right }.push() == -4

expect topics(3) == [:slope, :turn, :tilt]

// If some were never dealt, a drummer could work out more from one clue than they were told.
test "every combination of a crew's clues is dealt" {
  (size, combinations) = each((3, 30), (4, 90), (5, 270))
  var rng = random.new(1), seen = Set<Street>()
  for _ in 0..5000 { seen.add(deal(size, edit rng)) }
  expect seen.size == combinations
}
