import ./phrase { parse }
import ./street { Street }
import ./stretch { Part, Stretch }

fn reveal_after(phrases: [Str]) -> Text {
  street = Street { slope: :downhill, turn: :right, tilt: 1, wind: :left }
  var stretch = Stretch.new(street, [
    Part { place: :crane, topic: :wind },
    Part { place: :carp, topic: :slope },
    Part { place: :fox, topic: :tilt },
    Part { place: :hare, topic: :turn },
  ])
  for at, part in copy stretch.parts { stretch.play(part.place, parse(phrases[at])) }
  text(stretch.outcome() else panic("everyone has played"))
}

expect reveal_after(["ka", "don doko", "ka ka", "don ka"]) == """
  What everybody knew:
    Crane   the wind pushes 2 left            ka                   1 left
    Carp    the street runs downhill          don doko             5 right
    Fox     the tower already leans 1 right   ka ka                2 left
    Hare    the haulers turn right            don ka               4 right
    turn 5 left + tower 1 right + wind 2 left + drums 6 right
    = lean 0

  """

expect reveal_after(["ka", "don doko", "ka ka", "ka"])
  .ends_with("= lean 3 left\nHare could have saved it with a weight of 3 to 5.\n")

expect reveal_after(["don don", "ka", "don don", "don don don don"])
  .ends_with("= lean 5 left\nNo phrase could have saved it: Hare was handed a lean of 17 left.\n")

expect reveal_after(["ka", "don don don doko", "ka ka ka ka", "don"])
  .ends_with("= lean 3 right\nHare could have saved it with a weight of 1.\n")
