import ./phrase { parse }
import ./place { Side }
import ./street { Clue, Street }

fn sample_parts() -> List<Part> {
  [
    Part { place: :crane, topic: :tilt },
    Part { place: :carp, topic: :turn },
    Part { place: :fox, topic: :slope },
  ]
}

fn sample_plays() -> List<Play> {
  [
    Play { place: :crane, phrase: parse("ka doko") },
    Play { place: :carp, phrase: parse("don don ka") },
    Play { place: :fox, phrase: parse("ka") },
  ]
}

expect text(:set_off(Progress { corner: 1, lanterns: 1 }, sample_parts()), 3m) == """

  === Eel Market (2 of 8), 1 lantern lit ===
  Grill smoke rolls over the top deck.
    1. Crane  (left)  knows how far the tower already leans
    2. Carp   (right) knows where the haulers will turn
    3. Fox    (left)  knows which way the street slopes

  """

expect played(sample_plays()[..2]).lines()[0]
  == "Carp: DON DON KA  (7 right; drums so far: 4 right)"

expect resting(1, Progress {}) == "Waiting for 2 more to join this float.\n"
expect resting(3, Progress { corner: 8 }) == "> Anyone can type go for another parade.\n"

test "every corner has the crowd's call, and the last has a verdict" {
  corner = each(0..corners)
  (turn, lean, call) = each((Side.right, 0, "UPRIGHT!"), (Side.left, 6, "5 lanterns swung loose"))
  street = Street { slope: :level, turn, tilt: 0 }
  before = Progress { corner }
  outcome = Outcome { street, parts: sample_parts(), plays: sample_plays(), lean }
  shown = text(:turned(outcome, before, before.after_corner(lean), false), 3m)
  expect shown.contains(call)
  expect shown.contains(cheers[corner]) == (lean == 0)
    and shown.contains(gasps[corner]) == (lean != 0)
  expect shown.contains("You reach the shrine") == (corner == 7)
}

test "a spill in the dark loses nothing" {
  street = Street { slope: :level, turn: :left, tilt: 0 }
  outcome = Outcome { street, parts: sample_parts(), plays: sample_plays(), lean: 6 }
  dark = Progress { lanterns: 0 }
  expect turned(outcome, dark, dark.after_corner(6), false).contains("no lanterns left to lose")
}

test "each drummer is told where they stand, and which way their strokes push" {
  (place, name, spot, side) = each(
    (Place.crane, "Crane", "front left", "left"),
    (Place.carp, "Carp", "front right", "right"),
    (Place.fox, "Fox", "back left", "left"),
    (Place.hare, "Hare", "back right", "right"),
    (Place.turtle, "Turtle", "middle left", "left"),
  )
  expect text(:seated(place), 3m) == "You are {name}, at the {spot} of the float.\n"
  expect text(:joined(place), 3m) == "{name} climbs up to the {spot}.\n"
  expect text(:waiting_for(place), 3m) == "{name} lifts the sticks...\n"

  (heard, call) = each(
    (0, "Your turn, {name}."),
    (1, "Your turn, {name}."),
    (2, "You're last, {name}: balance it!"),
  )
  view = View { place, clue: :tilt(0), parts: sample_parts(), plays: copy sample_plays()[..heard] }
  expect text(:your_turn(view), 3m)
    == "> {call}\n  Play 1 to 4 syllables. They push {side}: ka=1 doko=2 don=3.\n"
      + "  A turn lasts three minutes at most.\n"
}

fn briefing_about(clue: Clue, reminder: [Phrase] = []) -> Text {
  text(:told(View { place: :fox, clue, parts: sample_parts(), plays: [] }, reminder), 3m)
}

expect briefing_about(:tilt(1)) == "Only you know: the tower already leans 1 right.\n\n"

expect briefing_about(:slope(:uphill)).lines() == [
  "Only you know: the street runs uphill.",
  "The turn will throw the tower by 1, but you don't know which way.",
  "",
]

expect briefing_about(:tilt(1), [parse("don ka don"), parse("ka")]).lines() == [
  "Only you know: the tower already leans 1 right.",
  "What we've played for this clue before, newest first:",
  "  don ka don | ka",
  "",
]

expect text(:watching, 3m) == "You're watching this stretch, and will drum in the next.\n\n"
expect text(:moved(:hare, :fox), 3m) == "Hare moves to the back left, and is Fox from now on.\n"

expect text(:resting(4, Progress { corner: 1 }), 3m)
  == "> 4 aboard. Anyone can type go to start down Eel Market.\n"

test "a corner shows the picture, the reveal and the lanterns that it cost" {
  street = Street { slope: :downhill, turn: :right, tilt: -1 }
  outcome = Outcome { street, parts: sample_parts(), plays: sample_plays(), lean: -3 }
  before = Progress { corner: 7, lanterns: 33 }
  expect text(:turned(outcome, before, Progress { corner: 8, lanterns: 31 }, false), 3m) == """

    --- The corner! ---
    {picture.draw(-3, [:crane, :carp, :fox], 31, 2)}What everybody knew:
      Crane   the tower already leans 1 left    ka doko              3 left
      Carp    the haulers turn right            don don ka           7 right
      Fox     the street runs downhill          ka                   1 left
      turn 5 left + tower 1 left + drums 3 right
      = lean 3 left
    No phrase could have saved it: Fox was handed a lean of 2 left.
    SPILL! "Ganbare!" The priest pretends not to have seen.
    2 lanterns swung loose, which leaves 31.

    *** You reach the shrine with 31 of 40 lanterns. ***
    A fine glow, and a few gaps to tell stories about.


    """
}

test "the reveal that begins the book ends with one more line" {
  street = Street { slope: :level, turn: :right, tilt: 0 }
  outcome = Outcome { street, parts: sample_parts(), plays: sample_plays(), lean: 0 }
  after = Progress { corner: 1 }
  plain = text(:turned(outcome, Progress {}, after, false), 3m)
  first = text(:turned(outcome, Progress {}, after, true), 3m)
  expect first
    == plain.trim_suffix("\n")
      + "Your phrase book has begun. Type book to read it, at any time.\n\n"
}

test verdict {
  40 => "Not one lost. Yuragi will teach your drum language to its children."
  39 => "The float blazes like a second moon. The other crews go very quiet."
  32 => "The float blazes like a second moon. The other crews go very quiet."
  20 => "A fine glow, and a few gaps to tell stories about."
  19 => "A brave flicker. The lantern maker sends you his warmest thanks."
  1  => "A brave flicker. The lantern maker sends you his warmest thanks."
  0  => "You arrive in the dark, still drumming. The cheer is the loudest of the night."
}

expect played(sample_plays())
  == "Fox: KA  (1 left; drums so far: 3 right)\n  The crowd leans in to listen.\n"
