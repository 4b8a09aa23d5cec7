import ./phrase { parse }

// The turn throws the tower 5 to the right, and it already leans 1 to the left.
fn sample() -> Stretch {
  Stretch.new(Street { slope: :downhill, turn: :left, tilt: -1 }, [
    Part { place: :carp, topic: :tilt },
    Part { place: :fox, topic: :slope },
    Part { place: :crane, topic: :turn },
  ])
}

test "the lean is the street plus each phrase, toward its drummer's side" {
  var stretch = sample()
  stretch.play(:carp, parse("don doko"))
  stretch.play(:fox, parse("ka"))
  expect stretch.outcome() is none
  stretch.play(:crane, parse("don don ka"))
  expect stretch.outcome()?.lean == 1
}

test "each drummer plays once, in turn" {
  var stretch = sample()
  expect stretch.play(:fox, parse("ka")) fails OutOfTurn {}
  stretch.play(:carp, parse("ka"))
  expect stretch.play(:carp, parse("ka")) fails OutOfTurn {}
  expect stretch.plays.size == 1
}

expect sample().view(:fox)?.clue == Clue.slope(:downhill)
expect sample().view(:hare) is none

expect order_of_play(3, 0) == [:crane, :carp, :fox]
expect order_of_play(4, 6) == [:fox, :hare, :crane, :carp]

expect [-2, -1, 0, 1, 2].map(is_upright) == [false, true, true, true, false]

test "each drummer is told about something different" (size: CrewSize, corner: u8, seed: Int) {
  var rng = random.new(seed)
  stretch = deal(size, corner, edit rng)
  expect stretch.parts.size == size
  expect Set.of(stretch.parts.map(part => part.place)) == Set.of(Place.all[..size])
  expect Set.of(stretch.parts.map(part => part.topic)) == Set.of(Topic.all[..size])
}

// Everyone sees who is told about what, so that mustn't narrow down the street.
test "three drummers are told their topics in every order, on every street" {
  var rng = random.new(1), seen = Set<(List<Topic>, Street)>()
  for _ in 0..5000 {
    stretch = deal(3, 0, edit rng)
    seen.add((stretch.parts.map(part => part.topic), stretch.street))
  }

  expect seen.size == 6 * 30
}

test "a larger crew is told its topics in every order" {
  (size, orders) = each((4, 24), (5, 120))
  var rng = random.new(1), seen = Set<List<Topic>>()
  for _ in 0..2000 {
    seen.add(deal(size, 0, edit rng).parts.map(part => part.topic))
  }

  expect seen.size == orders
}
