// The places around the top of the float.

// A lean or a push is a number of steps: negative to the left, and positive to the right.
pub table Side | sign: Int {
  left         | -1
  right        | 1
}

// A crew fills these in order, so it always has drummers on both sides.
pub table Place | title: Str | side: Side | spot: Str {
  crane         | "Crane"    | :left      | "front left"
  carp          | "Carp"     | :right     | "front right"
  fox           | "Fox"      | :left      | "back left"
  hare          | "Hare"     | :right     | "back right"
  turtle        | "Turtle"   | :left      | "middle left"
}

pub const min_crew = 3
pub const max_crew = 5

pub type CrewSize = Int where min_crew <= it <= max_crew
