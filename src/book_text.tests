import ./book { Book, Entry, Tally }
import ./phrase { parse }
import ./place { Place, Side }
import ./street { Slope, Street }
import ./stretch { Outcome, Part, Play }

fn sample_sections() -> List<Section> {
  [
    Section {
      clue: :slope(:level),
      entries: [Entry { phrase: parse("don doko"), place: :fox, was_upright: true }],
    },
    Section {
      clue: :slope(:downhill),
      entries: [
        Entry { phrase: parse("don ka don"), place: :carp, was_upright: false },
        Entry { phrase: parse("don ka"), place: :turtle, was_upright: true },
      ],
    },
  ]
}

expect summary(sample_sections()).lines() == [
  "Our phrase book, with the newest phrase first:",
  "slope level     don doko",
  "slope downhill  don ka don | don ka",
]

expect page(:slope, sample_sections()).lines() == [
  "Our phrase book on the slope, with the newest phrase first:",
  "slope level     don doko             Fox     upright",
  "slope downhill  don ka don           Carp    spill",
  "                don ka               Turtle  upright",
]

expect summary([]) == "The phrase book is empty. It fills at each corner.\n"
expect page(:tilt, []) == "The phrase book has nothing on the tower yet.\n"

// Every clue has six entries of the longest phrase.
fn full_book() -> Book {
  var book = Book.new()
  for corner in 0..60 {
    street = Street {
      slope: Slope.all[corner % 3],
      turn: Side.all[corner % 2],
      tilt: corner % 5 - 2,
      wind: Side.all.get(corner % 3),
      crowd: Side.all.get(corner % 3),
    }

    parts = List.filled_by(5, at => Part {
      place: Place.all[at],
      topic: Topic.all[(at + corner / 30) % 5],
    })

    plays = Place.all.map(place => Play { place, phrase: parse("doko doko doko doko") })
    book.record(Outcome { street, parts, plays, lean: 0 })
  }

  book
}

fn fits_a_terminal(text: Str) -> Bool { text.lines().all(line => line.size <= 80) }

test "a full book fits on 24 lines of 80 columns, and names every clue" {
  shown = summary(full_book().summary())
  expect shown.lines().size <= 24 and fits_a_terminal(shown)
  expect shown.count("doko doko doko doko") == 16 * 3
  expect shown.lines()[1..].map(line => line[..label_width].trim()) == [
    "slope uphill", "slope level", "slope downhill", "turn  left", "turn  right", "tower 2 left",
    "tower 1 left", "tower straight", "tower 1 right", "tower 2 right", "wind  2 left",
    "wind  still", "wind  2 right", "crowd 2 left", "crowd still", "crowd 2 right",
  ]
}

test "each page of a full book has all of its entries, within 80 columns" {
  (topic, clues) =
    each((Topic.slope, 3), (Topic.turn, 2), (Topic.tilt, 5), (Topic.wind, 3), (Topic.crowd, 3))
  shown = page(topic, full_book().page(topic))
  expect shown.count("doko doko doko doko") == 6 * clues and fits_a_terminal(shown)
}

expect fits_a_terminal(clue_reminder(full_book().latest_phrases(:tilt(0))))

test "a phrase's reminder is worded as history" {
  tallies: List<Tally> = [
    Tally { clue: :slope(:downhill), count: 2 },
    Tally { clue: :slope(:level), count: 1 },
  ]
  expect phrase_reminder(Echo { topic: :slope, opening: parse("don"), tallies }).lines() == [
    "  We've opened with \"don\" before, when the slope was:",
    "    downhill (twice), level (once)",
  ]
}

fn longest_reminder(topic: Topic) -> Text {
  phrase_reminder(
    full_book().echo(topic, parse("doko doko doko doko")) else panic("it's in the book")
  )
}

expect Topic.all.all(topic => fits_a_terminal(longest_reminder(topic)))

expect longest_reminder(:tilt).lines() == [
  "  We've opened with \"doko doko doko doko\" before, when the tower was:",
  "    2 left (6 times), 1 left (6 times), straight (6 times),",
  "    1 right (6 times), 2 right (6 times)",
]
