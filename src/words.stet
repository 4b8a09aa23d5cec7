// How the game's facts are worded.
import ./phrase { Stroke }
import ./street { Clue, Slope, Topic, shove }

// Words a lean or a push, as in "3 left".
pub fn steps(amount: Int) -> Text {
  if amount < 0 { "{-amount} left" } else if amount > 0 { "{amount} right" } else { "0" }
}

pub fn lanterns(count: Int) -> Text { count.with_noun("lantern", "lanterns") }

const one_to_ten: List<Text> = [
  "one", "two", "three", "four", "five", "six", "seven", "eight", "nine", "ten",
]

// Words the length of a turn, as in "three minutes" or "90 seconds".
pub fn duration(length: Duration) -> Text {
  seconds = length.seconds()
  if seconds % 60 != 0 { return seconds.with_noun("second", "seconds") }
  "{one_to_ten[seconds / 60 - 1]} {if seconds == 60 { "minute" } else { "minutes" }}"
}

pub table topic(about: Topic) -> Str {
  :slope => "which way the street slopes"
  :turn  => "where the haulers will turn"
  :tilt  => "how far the tower already leans"
  :wind  => "how the wind blows"
  :crowd => "where the crowd will shove"
}

// What players call a topic.
pub table topic_name(about: Topic) -> Str {
  :slope => "slope"
  :turn  => "turn"
  :tilt  => "tower"
  :wind  => "wind"
  :crowd => "crowd"
}

pub fn clue(known: Clue) -> Text {
  match known {
    :slope(:level) => "the street is level"
    :slope(slope) => "the street runs {slope.name}"
    :turn(side) => "the haulers turn {side.name}"
    :tilt(0) => "the tower starts straight"
    :tilt(tilt) => "the tower already leans {steps(tilt)}"
    :wind(some(side)) => "the wind pushes {shove} {side.name}"
    :wind(none) => "the air is still"
    :crowd(some(side)) => "the crowd shoves {shove} {side.name}"
    :crowd(none) => "the crowd stands back"
  }
}

// Tells a clue from the others on its topic, in a word or two.
pub fn short_clue(known: Clue) -> Text {
  match known {
    :slope(slope) => slope.name
    :turn(side) => side.name
    :tilt(0) => "straight"
    :tilt(tilt) => steps(tilt)
    :wind(some(side)) | :crowd(some(side)) => "{shove} {side.name}"
    :wind(none) | :crowd(none) => "still"
  }
}

// Explains the two clues that don't give a push by themselves.
pub fn clue_meaning(known: Clue) -> Text? {
  match known {
    :slope(slope) => "The turn will throw the tower by {slope.swing}, but you don't know which way."
    :turn(side) =>
      "That throws the tower {if side is :left { "right" } else { "left" }}: {swings()}."
    :tilt(_) | :wind(_) | :crowd(_) => none
  }
}

pub fn swings() -> Text {
  Slope.all.map(slope => "{slope.swing} if {slope.name}").join(", ")
}

pub fn stroke_weights() -> Text {
  Stroke.all.map(stroke => "{stroke.name}={stroke.weight}").join(" ")
}

expect [-3, 0, 12].map(steps) == ["3 left", "0", "12 right"]
expect clue(:tilt(-2)) == "the tower already leans 2 left"
expect clue(:crowd(:right)) == "the crowd shoves 2 right"

expect clue_meaning(:turn(:left))
  == "That throws the tower right: 1 if uphill, 3 if level, 5 if downhill."
