import ./phrase { parse }
import ./street { Street }
import ./stretch { Part, Play }

// Carp knows the slope, Fox the turn and Crane the tower, and they play in that order.
fn sample_corner(lean: Int, apprenticed: [Place]) -> Outcome {
  Outcome {
    street: Street { slope: :downhill, turn: :left, tilt: 1 },
    parts: [
      Part { place: :carp, topic: :slope },
      Part { place: :fox, topic: :turn },
      Part { place: :crane, topic: :tilt },
    ],
    plays: [
      Play { place: :carp, phrase: parse("don ka") },
      Play { place: :fox, phrase: parse("ka") },
      Play { place: :crane, phrase: parse("doko") },
    ],
    lean,
    apprenticed,
  }
}

fn book_of(entries: [(Clue, Str)]) -> Book {
  var book = Book.new()
  for (clue, spoken) in entries {
    book.enter(clue, Entry { phrase: parse(spoken), place: :crane, was_upright: true })
  }

  book
}

fn spoken(section: Section) -> List<Text> { section.entries.map(entry => entry.phrase.spoken()) }

fn echo_of(book: Book, topic: Topic, played: Str) -> (Text, List<(Clue, Int)>)? {
  echo = try book.echo(topic, parse(played))
  (echo.opening.spoken(), echo.tallies.map(tally => (tally.clue, tally.count)))
}

test "each phrase but the last is entered under its drummer's clue, with how the corner went" {
  (lean, was_upright) = each((-2, false), (-1, true), (1, true), (2, false))
  var book = Book.new()
  book.record(sample_corner(lean, []))
  expect book.summary() == [
    Section {
      clue: :slope(:downhill),
      entries: [Entry { phrase: parse("don ka"), place: :carp, was_upright }],
    },
    Section {
      clue: :turn(:left),
      entries: [Entry { phrase: parse("ka"), place: :fox, was_upright }],
    },
  ]
}

test "an apprentice's ka isn't entered" {
  var book = Book.new()
  book.record(sample_corner(0, [:fox]))
  expect book.summary().map(section => section.clue) == [:slope(:downhill)]
}

test "a clue keeps its latest six entries, repeats included, and the latest three are at hand" {
  played: List<Str> = ["ka", "doko", "don", "ka ka", "don", "don", "ka doko"]
  book = book_of([(Clue.tilt(0), "don don")] + played.map(phrase => (Clue.turn(:left), phrase)))
  expect book.page(:turn).map(spoken) == [["ka doko", "don", "don", "ka ka", "don", "doko"]]
  expect book.summary().map(spoken) == [["ka doko", "don", "don"], ["don don"]]
  expect book.latest_phrases(:turn(:left)) == [parse("ka doko"), parse("don"), parse("don")]
  expect echo_of(book, :turn, "ka") == ("ka", [(Clue.turn(:left), 2)])
  expect book.page(:slope) == [] and book.latest_phrases(:turn(:right)) == []
}

test "the book's order doesn't depend on what was entered first" {
  clues: List<Clue> = [
    :slope(:uphill),
    :slope(:level),
    :slope(:downhill),
    :turn(:left),
    :turn(:right),
    :tilt(-2),
    :tilt(-1),
    :tilt(0),
    :tilt(1),
    :tilt(2),
    :wind(Side.left),
    :wind(none),
    :wind(Side.right),
    :crowd(Side.left),
    :crowd(none),
    :crowd(Side.right),
  ]
  book = book_of(clues.reversed().map(clue => (clue, "ka")))
  expect book.summary().map(section => section.clue) == clues
}

test "an echo goes by the longest shared opening, in whole syllables, and has the most first" {
  book = book_of([
    (:slope(:level), "don doko"),
    (:slope(:downhill), "don ka"),
    (:slope(:downhill), "don ka don"),
  ])
  expect echo_of(book, :slope, "don don")
    == ("don", [(Clue.slope(:downhill), 2), (Clue.slope(:level), 1)])
  expect echo_of(book, :slope, "don doko ka") == ("don doko", [(Clue.slope(:level), 1)])
  expect echo_of(book, :slope, "don ka") == ("don ka", [(Clue.slope(:downhill), 2)])
  expect echo_of(book, :slope, "doko") is none and echo_of(book, :slope, "ka don") is none
}

test "an echo's ties go in the book's order, and other topics make no difference" {
  book = book_of([(:tilt(-2), "ka don"), (:tilt(1), "ka ka"), (:turn(:left), "ka doko")])
  expect echo_of(book, :tilt, "ka doko") == ("ka", [(Clue.tilt(-2), 1), (Clue.tilt(1), 1)])
}
