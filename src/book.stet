// A float's phrase book: what its drummers have played for each clue.
//
// It's only ever given an Outcome, so it knows nothing that a reveal hasn't shown.
import ./phrase { Phrase }
import ./place { Place, Side }
import ./street { Clue, Topic }
import ./stretch { Outcome, is_true_of, is_upright }

const max_entries = 6  // For each clue.
const max_latest = 3

// `place` is where the drummer stood in that stretch.
pub data Entry { phrase: Phrase, place: Place, was_upright: Bool }

// One clue, and some or all of its entries, newest first.
pub data Section { clue: Clue, entries: List<Entry> }

// How a phrase begins, and the clues that the crew has begun that way for. The most come first.
pub data Echo { topic: Topic, opening: Phrase, tallies: List<Tally> }
pub data Tally { clue: Clue, count: Int }

pub type Book { entries: Map<Clue, List<Entry>> = Map() }
  claim every _, entries in @entries { 1 <= entries.size <= 6 }

pub fn Book.new() -> Book {
  claim result.is_empty()

  Book {}
}

pub fn Book.is_empty(self) -> Bool { @entries.is_empty() }

// The newest comes first.
pub fn Book.under(self, clue: Clue) -> [Entry] {
  if @entries.get(clue) is some(entries) { entries } else { [] }
}

// The last phrase of a stretch warns nobody, and an apprentice's means nothing.
pub fn Book.record(edit self, outcome: Outcome) {
  proved require outcome.plays.size == outcome.parts.size >= 1
  proved require outcome.parts.all_distinct(part => part.topic)
  claim @has_recorded(old self, outcome, outcome.plays.size - 1)

  // The book never puts words in anyone's mouth.
  claim every clue: Clue {
    every entry in @under(clue) {
      (old self).under(clue).has(entry) or was_played(entry, clue, outcome)
    }
  }

  for at in 0..outcome.plays.size - 1 {
    invariant @has_recorded(old self, outcome, at)

    play = outcome.plays[at]
    if outcome.apprenticed.has(play.place) { continue }
    entry = Entry { phrase: play.phrase, place: play.place, was_upright: is_upright(outcome.lean) }
    @enter(outcome.street.clue(outcome.parts[at].topic), entry)
  }
}

fn Book.enter(edit self, clue: Clue, take entry: Entry) {
  claim @under(clue) == ([old entry] + (old self).under(clue)).first_items(6)
  claim every other: Clue { other == clue or @under(other) == (old self).under(other) }

  edit entries = @entries.get_or_insert(clue, [])
  entries.insert(0, entry)
  entries.truncate(max_entries)
}

// The newest comes first.
pub fn Book.latest_phrases(self, clue: Clue) -> List<Phrase> {
  @under(clue).first_items(max_latest).map(entry => entry.phrase)
}

// The book's order is that of the topics, and then this.
table clues_on(topic: Topic) -> List<Clue> {
  :slope => [:slope(:uphill), :slope(:level), :slope(:downhill)]
  :turn  => [:turn(:left), :turn(:right)]
  :tilt  => [:tilt(-2), :tilt(-1), :tilt(0), :tilt(1), :tilt(2)]
  :wind  => [:wind(Side.left), :wind(none), :wind(Side.right)]
  :crowd => [:crowd(Side.left), :crowd(none), :crowd(Side.right)]
}

// All of a topic's entries. A clue that has none is left out.
pub fn Book.page(self, topic: Topic) -> List<Section> {
  claim every section in result {
    section.clue.topic() == topic and section.entries == @under(section.clue)
  }

  claim every clue: Clue {
    result.any(section => section.clue == clue)
      == (clue.topic() == topic and not @under(clue).is_empty())
  }

  clues_on(topic)
    .map(clue => Section { clue, entries: @under(clue) })
    .filter(section => not section.entries.is_empty())
}

// The latest entries of each clue that has any.
pub fn Book.summary(self) -> List<Section> {
  claim every section in result { section.entries == @under(section.clue).first_items(3) }

  Topic.all
    .flat_map(topic => @page(topic))
    .map(section => Section { ..section, entries: copy section.entries.first_items(max_latest) })
}

// Goes by the longest opening that `phrase` shares with any entry on the topic, since the end of a
// phrase is often just weight. Returns none if no entry shares even its first stroke.
pub fn Book.echo(self, topic: Topic, phrase: Phrase) -> Echo? {
  claim if result is some(echo) {
    echo.topic == topic
      and phrase.strokes.starts_with(echo.opening.strokes)
      and not echo.tallies.is_empty()
      and every tally in echo.tallies {
        tally.clue.topic() == topic
          and tally.count > 0
          and tally.count == @under(tally.clue)
            .count(entry => entry.phrase.strokes.starts_with(echo.opening.strokes))
      }
  }

  for last in reverse 0..phrase.strokes.size {
    opening = Phrase { strokes: copy phrase.strokes[..last + 1] }
    tallies = clues_on(topic)
      .map(clue => Tally { clue, count: @count_beginning(clue, opening) })
      .filter(tally => tally.count > 0)
    if not tallies.is_empty() {
      return Echo { topic, opening, tallies: tallies.sorted_by(tally => -tally.count) }
    }
  }

  none
}

fn Book.count_beginning(self, clue: Clue, opening: Phrase) -> Int {
  @under(clue).count(entry => entry.phrase.strokes.starts_with(opening.strokes))
}

// Whether the book has gained just what drummers played among a corner's first `count` phrases.
// Each is under the clue that was true of its drummer's topic, where it pushes out any seventh.
pub spec fn Book.has_recorded(self, before: Book, outcome: Outcome, count: Int) -> Bool {
  every clue: Clue {
    if outcome.parts.find_where(part => is_true_of(outcome.street, part.topic, clue)) is some(at)
        and at < count
        and outcome.plays.get(at) is some(play)
        and not outcome.apprenticed.has(play.place) {
      entry = Entry { phrase: play.phrase, place: play.place, was_upright: outcome.lean.abs() <= 1 }
      @under(clue) == ([entry] + before.under(clue)).first_items(6)
    } else {
      @under(clue) == before.under(clue)
    }
  }
}

spec fn was_played(entry: Entry, clue: Clue, outcome: Outcome) -> Bool {
  not outcome.apprenticed.has(entry.place) and any at, play in outcome.plays {
    play.place == entry.place
      and play.phrase == entry.phrase
      and outcome.parts.get(at) is some(part)
      and is_true_of(outcome.street, part.topic, clue)
  }
}
