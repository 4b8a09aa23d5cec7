// How the phrase book is worded.
import ./book { Echo, Section }
import ./phrase { Phrase }
import ./street { Clue, Topic }
import ./words

// Three of the longest phrases just fit beside this.
const label_width = 16

pub const begun: Text = "Your phrase book has begun. Type book to read it, at any time.\n"

pub fn summary(sections: [Section]) -> Text {
  if sections.is_empty() {
    return "The phrase book is empty. It fills at each corner.\n"
  }

  var out = "Our phrase book, with the newest phrase first:\n"
  for section in sections {
    phrases = section.entries.map(entry => entry.phrase)
    out.add("{label(section.clue).pad_end(label_width)}{listed(phrases)}\n")
  }

  out
}

pub fn page(topic: Topic, sections: [Section]) -> Text {
  name = words.topic_name(topic)
  if sections.is_empty() { return "The phrase book has nothing on the {name} yet.\n" }

  var out = "Our phrase book on the {name}, with the newest phrase first:\n"
  for section in sections {
    for at, entry in section.entries {
      heading = if at == 0 { label(section.clue) } else { "" }
      out.add("{heading.pad_end(label_width)}{entry.phrase.spoken().pad_end(20)} ")
      out.add(
        "{entry.place.title.pad_end(7)} {if entry.was_upright { "upright" } else { "spill" }}\n"
      )
    }
  }

  out
}

pub fn clue_reminder(phrases: [Phrase]) -> Text {
  if phrases.is_empty() { return "" }
  "What we've played for this clue before, newest first:\n  {listed(phrases)}\n"
}

// This may mislead, so it only ever speaks of the past. Three clues fit on a line.
pub fn phrase_reminder(echo: Echo) -> Text {
  counted = echo.tallies.map(tally => "{words.short_clue(tally.clue)} ({times(tally.count)})")
  rows = counted.chunks(3).map(row => row.join(", "))
  "  We've opened with \"{echo.opening.spoken()}\" before, when the {words.topic_name(echo.topic)} was:\n"
    + "    {rows.join(",\n    ")}\n"
}

fn times(count: Int) -> Text {
  match count {
    1 => "once"
    2 => "twice"
    else => "{count} times"
  }
}

fn listed(phrases: [Phrase]) -> Text { phrases.map(phrase => phrase.spoken()).join(" | ") }

fn label(clue: Clue) -> Text {
  "{words.topic_name(clue.topic()).pad_end(5)} {words.short_clue(clue)}"
}
