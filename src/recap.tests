import ./phrase { parse }
import ./place { Place }
import ./street { Street, Topic }
import ./stretch { Part, Stretch }

fn reveal_after(phrases: [Str]) -> Text {
  street = Street { slope: :downhill, turn: :right, tilt: 1, wind: :left }
  var stretch = Stretch.new(street, [
    Part { place: :crane, topic: :wind },
    Part { place: :carp, topic: :slope },
    Part { place: :fox, topic: :tilt },
    Part { place: :hare, topic: :turn },
  ])
  for at, part in copy stretch.parts { stretch.play(part.place, parse(phrases[at])) }
  text(stretch.outcome() else panic("everyone has played"))
}

expect reveal_after(["ka", "don doko", "ka ka", "don ka"]) == """
  What everybody knew:
    Crane   the wind pushes 2 left            ka                   1 left
    Carp    the street runs downhill          don doko             5 right
    Fox     the tower already leans 1 right   ka ka                2 left
    Hare    the haulers turn right            don ka               4 right
    turn 5 left + tower 1 right + wind 2 left + drums 6 right
    = lean 0

  """

expect reveal_after(["ka", "don doko", "ka ka", "ka"])
  .ends_with("= lean 3 left\nHare could have saved it with a weight of 3 to 5.\n")

expect reveal_after(["don don", "ka", "don don", "don don don don"])
  .ends_with("= lean 5 left\nNo phrase could have saved it: Hare was handed a lean of 17 left.\n")

expect reveal_after(["ka", "don don don doko", "ka ka ka ka", "don"])
  .ends_with("= lean 3 right\nHare could have saved it with a weight of 1.\n")

test "a crew of five is shown the wind and the crowd, each with its own push" {
  street = Street { slope: :uphill, turn: :left, tilt: 0, wind: :right, crowd: :left }
  parts = List.filled_by(5, at => Part { place: Place.all[at], topic: Topic.all[at] })
  var stretch = Stretch.new(street, parts)
  for place in Place.all { stretch.play(place, parse("doko")) }
  expect text(stretch.outcome() else panic("everyone has played")) == """
    What everybody knew:
      Crane   the street runs uphill            doko                 2 left
      Carp    the haulers turn left             doko                 2 right
      Fox     the tower starts straight         doko                 2 left
      Hare    the wind pushes 2 right           doko                 2 right
      Turtle  the crowd shoves 2 left           doko                 2 left
      turn 1 right + tower 0 + wind 2 right + crowd 2 left + drums 2 left
      = lean 1 left

    """
}

test "the hindsight for a drummer on the left counts their weight leftward" {
  street = Street { slope: :downhill, turn: :left, tilt: 2 }
  var stretch = Stretch.new(street, [
    Part { place: :carp, topic: :slope },
    Part { place: :fox, topic: :tilt },
    Part { place: :crane, topic: :turn },
  ])
  stretch.play(:carp, parse("don don ka"))
  stretch.play(:fox, parse("ka"))
  stretch.play(:crane, parse("don"))
  expect hindsight(stretch.outcome() else panic("everyone has played"))
    == "Crane could have saved it with a weight of 12.\n"
}
