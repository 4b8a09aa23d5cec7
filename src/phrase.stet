// What a drummer can play, and how much it weighs.
import ./bad_line { BadLine }

pub const max_strokes = 4
pub const max_weight = 12  // A phrase can have any weight from 1 to this.

pub table Stroke | weight: Int {
  ka             | 1
  doko           | 2
  don            | 3
}

// A phrase keeps none of the text that it was typed as, so spacing and spelling can't carry chat.
pub data Phrase { strokes: List<Stroke> } where 1 <= strokes.size <= max_strokes

// Reads syllables in either case, with spaces between them.
pub fn parse(line: Str) -> Phrase fails BadLine {
  var strokes = List<Stroke>()
  for word in line.lower_ascii().words() {
    strokes.push(Stroke.from_name(word) else fail BadLine.unknown_syllable)
  }

  if strokes.is_empty() { fail BadLine.no_strokes }
  if strokes.size > max_strokes { fail BadLine.too_many_strokes }
  Phrase { strokes }
}

pub fn Phrase.weight(self) -> Int {
  // No phrase is free: every warning rocks the float.
  claim 1 <= result <= 12

  @strokes.sum(stroke => stroke.weight)
}

pub fn Phrase.spoken(self) -> Text { @strokes.map(stroke => Text(stroke.name)).join(" ") }
