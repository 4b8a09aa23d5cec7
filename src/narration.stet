// Turns each notice into the lines that a drummer reads.
import ./book_text
import ./letter { Notice }
import ./phrase { Phrase, max_strokes }
import ./picture
import ./place { Place, min_crew }
import ./recap
import ./roll_call_text
import ./route { Progress, all_lanterns, corners, legs }
import ./stretch { Outcome, Part, Play, View, drum_push, is_upright }
import ./words { lanterns, steps, stroke_weights }

pub fn text(notice: Notice, turn_length: Duration) -> Text {
  match notice {
    :seated(place) => "You are {place.title}, at the {place.spot} of the float.\n"
    :joined(place) => "{place.title} climbs up to the {place.spot}.\n"
    :left(place) => "{place.title} has climbed down.\n"
    :moved(from, to) => "{from.title} moves to the {to.spot}, and is {to.title} from now on.\n"
    :resting(crew_size, progress) => resting(crew_size, progress)
    :set_off(progress, parts) => set_off(progress, parts)
    :told(view, reminder) => told(view, reminder)
    :watching => "You're watching this stretch, and will drum in the next.\n\n"
    :played(plays, echo) => played(plays) + (echo.map(book_text.phrase_reminder) else "")
    :your_turn(view) => your_turn(view, turn_length)
    :waiting_for(place) => "{place.title} lifts the sticks...\n"
    :turned(outcome, before, after, begins_book) => turned(outcome, before, after, begins_book)
    :book_summary(sections) => book_text.summary(sections)
    :book_page(topic, sections) => book_text.page(topic, sections)
    :roll_call(roll) => roll_call_text.text(roll)
  }
}

fn resting(crew_size: Int, progress: Progress) -> Text {
  if crew_size < min_crew {
    return "Waiting for {min_crew - crew_size} more to join this float.\n"
  }

  if progress.is_finished() { return "> Anyone can type go for another parade.\n" }
  "> {crew_size} aboard. Anyone can type go to start down {legs[progress.corner].name}.\n"
}

fn set_off(progress: Progress, parts: [Part]) -> Text {
  leg = legs[progress.corner]
  var out = "\n=== {leg.name} ({progress.corner + 1} of {corners}), "
  out.add("{lanterns(progress.lanterns)} lit ===\n{leg.sight}\n")
  for at, part in parts {
    side = "({part.place.side.name})".pad_end(7)
    out.add("  {at + 1}. {part.place.title.pad_end(6)} {side} knows {words.topic(part.topic)}\n")
  }

  out
}

fn told(view: View, reminder: [Phrase]) -> Text {
  meaning = words.clue_meaning(view.clue).map(sentence => "{sentence}\n") else ""
  "Only you know: {words.clue(view.clue)}.\n{meaning}{book_text.clue_reminder(reminder)}\n"
}

fn played(plays: [Play]) -> Text {
  play = plays.last() else panic("a notice is only sent for a phrase")
  phrase = play.phrase.spoken().upper_ascii()
  "{play.place.title}: {phrase}  ({steps(play.push())}; drums so far: {steps(drum_push(plays))})\n"
    + crowd_hears(play.phrase.weight())
}

// The crowd only reacts to what everyone has heard, so it gives no clue away.
table crowd_hears(weight: Int) -> Str {
  1       => "  The crowd leans in to listen.\n"
  7..=9   => "  \"Sore! Sore!\" The lanterns jump on their hooks.\n"
  10..=12 => "  The deck groans, and the crowd roars: \"WASSHOI!\"\n"
  else    => ""
}

fn your_turn(view: View, turn_length: Duration) -> Text {
  is_last = view.plays.size + 1 == view.parts.size
  call = if is_last {
    "You're last, {view.place.title}: balance it!"
  } else {
    "Your turn, {view.place.title}."
  }

  "> {call}\n  Play 1 to {max_strokes} syllables. They push {view.place.side.name}: {stroke_weights()}.\n"
    + "  A turn lasts {words.duration(turn_length)} at most.\n"
}

const cheers: List<Text> = [
  "\"Yoi-yasa!\" A grandmother nods, once.",
  "\"Wasshoi! Wasshoi!\" The eel sellers bang their pans.",
  "\"Appare!\" Towels whirl from every window.",
  "\"Yoisho!\" Even the seven cats look up.",
  "\"Sorya!\" Umbrellas pump up and down the alley.",
  "\"Kanpai!\" Somebody opens another barrel.",
  "\"Tamaya!\" Nobody is looking at the fireworks.",
  "\"Banzai!\" The roar shakes needles from the cedars.",
]

const gasps: List<Text> = [
  "\"Abunai!\" Children dive for the fallen candles.",
  "\"Ara ara!\" An eel is grilled ahead of time.",
  "\"Atsui!\" Something hisses in the men's bath.",
  "\"Aaah!\" Lights bob away down the river.",
  "\"Oi oi!\" Every umbrella in the alley snaps open.",
  "\"Mottainai!\" The brewers throw themselves over the barrels.",
  "\"Gooong!\" So much for the sleeping bell.",
  "\"Ganbare!\" The priest pretends not to have seen.",
]

fn turned(outcome: Outcome, before: Progress, after: Progress, begins_book: Bool) -> Text {
  lost = before.lanterns - after.lanterns
  crew = outcome.parts.map(part => part.place)
  var out = "\n--- The corner! ---\n{picture.draw(outcome.lean, crew, after.lanterns, lost)}"
  out.add(recap.text(outcome))
  if is_upright(outcome.lean) {
    out.add("UPRIGHT! {cheers[before.corner]}\n")
  } else {
    out.add("SPILL! {gasps[before.corner]}\n")
    out.add(
      if lost == 0 {
        "There were no lanterns left to lose.\n"
      } else {
        "{lanterns(lost)} swung loose, which leaves {after.lanterns}.\n"
      }
    )
  }

  if after.is_finished() {
    out.add("\n*** You reach the shrine with {after.lanterns} of {all_lanterns} lanterns. ***\n")
    out.add("{verdict(after.lanterns)}\n")
  }

  if begins_book { out.add(book_text.begun) }
  out + "\n"
}

table verdict(lanterns_left: Int) -> Str {
  40      => "Not one lost. Yuragi will teach your drum language to its children."
  32..=39 => "The float blazes like a second moon. The other crews go very quiet."
  20..=31 => "A fine glow, and a few gaps to tell stories about."
  1..=19  => "A brave flicker. The lantern maker sends you his warmest thanks."
  else    => "You arrive in the dark, still drumming. The cheer is the loudest of the night."
}
