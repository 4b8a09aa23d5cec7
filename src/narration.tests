import ./phrase { parse }
import ./place { Side }
import ./street { Street }

fn sample_parts() -> List<Part> {
  [
    Part { place: :crane, topic: :tilt },
    Part { place: :carp, topic: :turn },
    Part { place: :fox, topic: :slope },
  ]
}

fn sample_plays() -> List<Play> {
  [
    Play { place: :crane, phrase: parse("ka doko") },
    Play { place: :carp, phrase: parse("don don ka") },
    Play { place: :fox, phrase: parse("ka") },
  ]
}

expect text(:set_off(Progress { corner: 1, lanterns: 1 }, sample_parts())) == """

  === Eel Market (2 of 8), 1 lantern lit ===
  Grill smoke rolls over the top deck.
    1. Crane  (left)  knows how far the tower already leans
    2. Carp   (right) knows where the haulers will turn
    3. Fox    (left)  knows which way the street slopes

  """

expect played(sample_plays()[..2]).lines()[0]
  == "Carp: DON DON KA  (7 right; drums so far: 4 right)"

expect resting(1, Progress {}) == "Waiting for 2 more to join this float.\n"
expect resting(3, Progress { corner: 8 }) == "> Anyone can type go for another parade.\n"

test "every corner has the crowd's call, and the last has a verdict" {
  corner = each(0..corners)
  (turn, lean, call) = each((Side.right, 0, "UPRIGHT!"), (Side.left, 6, "5 lanterns swung loose"))
  street = Street { slope: :level, turn, tilt: 0 }
  before = Progress { corner }
  outcome = Outcome { street, parts: sample_parts(), plays: sample_plays(), lean }
  shown = text(:turned(outcome, before, before.after_corner(lean)))
  expect shown.contains(call)
  expect shown.contains("You reach the shrine") == (corner == 7)
}

test "a spill in the dark loses nothing" {
  street = Street { slope: :level, turn: :left, tilt: 0 }
  outcome = Outcome { street, parts: sample_parts(), plays: sample_plays(), lean: 6 }
  dark = Progress { lanterns: 0 }
  expect turned(outcome, dark, dark.after_corner(6)).contains("no lanterns left to lose")
}
