import ./phrase { parse }
import ./street { Street }
import ./stretch { Part, Play }

// Carp knows the slope, Fox the turn and Crane the tower, and they play in that order.
fn sample_corner(lean: Int, apprenticed: [Place]) -> Outcome {
  Outcome {
    street: Street { slope: :downhill, turn: :left, tilt: 1 },
    parts: [
      Part { place: :carp, topic: :slope },
      Part { place: :fox, topic: :turn },
      Part { place: :crane, topic: :tilt },
    ],
    plays: [
      Play { place: :carp, phrase: parse("don ka") },
      Play { place: :fox, phrase: parse("ka") },
      Play { place: :crane, phrase: parse("doko") },
    ],
    lean,
    apprenticed,
  }
}

fn book_of(entries: [(Clue, Str)]) -> Book {
  var book = Book.new()
  for (clue, spoken) in entries {
    book.enter(clue, Entry { phrase: parse(spoken), place: :crane, was_upright: true })
  }

  book
}

fn spoken(section: Section) -> List<Text> { section.entries.map(entry => entry.phrase.spoken()) }

test "each phrase but the last is entered under its drummer's clue, with how the corner went" {
  (lean, was_upright) = each((-2, false), (-1, true), (1, true), (2, false))
  var book = Book.new()
  book.record(sample_corner(lean, []))
  expect book.summary() == [
    Section {
      clue: :slope(:downhill),
      entries: [Entry { phrase: parse("don ka"), place: :carp, was_upright }],
    },
    Section {
      clue: :turn(:left),
      entries: [Entry { phrase: parse("ka"), place: :fox, was_upright }],
    },
  ]
}

test "an apprentice's ka isn't entered" {
  var book = Book.new()
  book.record(sample_corner(0, [:fox]))
  expect book.summary().map(section => section.clue) == [:slope(:downhill)]
}

test "a clue keeps its latest six entries, repeats included, and the latest three are at hand" {
  played: List<Str> = ["ka", "doko", "don", "ka ka", "don", "don", "ka doko"]
  book = book_of([(Clue.tilt(0), "don don")] + played.map(phrase => (Clue.turn(:left), phrase)))
  expect book.page(:turn).map(spoken) == [["ka doko", "don", "don", "ka ka", "don", "doko"]]
  expect book.summary().map(spoken) == [["ka doko", "don", "don"], ["don don"]]
  expect book.latest_phrases(:turn(:left)) == [parse("ka doko"), parse("don"), parse("don")]
  expect book.page(:slope) == [] and book.latest_phrases(:turn(:right)) == []
}

test "the book's order doesn't depend on what was entered first" {
  clues: List<Clue> = [
    :slope(:uphill),
    :slope(:level),
    :slope(:downhill),
    :turn(:left),
    :turn(:right),
    :tilt(-2),
    :tilt(-1),
    :tilt(0),
    :tilt(1),
    :tilt(2),
    :wind(Side.left),
    :wind(none),
    :wind(Side.right),
    :crowd(Side.left),
    :crowd(none),
    :crowd(Side.right),
  ]
  book = book_of(clues.reversed().map(clue => (clue, "ka")))
  expect book.summary().map(section => section.clue) == clues
}
