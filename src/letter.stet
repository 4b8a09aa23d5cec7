// What a float tells its crew. A letter is one fact, addressed to one player. It holds no text, so
// nothing that's typed can reach the others.
import ./book { Book, Echo, Section }
import ./phrase { Phrase }
import ./place { Place }
import ./roll_call { RollCall }
import ./route { Progress }
import ./street { Topic }
import ./stretch { Outcome, Part, Play, Stretch, View }

pub type DrummerId = distinct Int

pub data Letter { to: DrummerId, notice: Notice }

pub type Notice =
  | seated(Place)
  | joined(Place)
  | left(Place)
  | moved(from: Place, to: Place)
  | resting(crew_size: Int, progress: Progress)
  | set_off(progress: Progress, parts: List<Part>)
  | told(View, reminder: List<Phrase>)
  | watching
  | played(List<Play>, Echo?)  // The last play is the new one.
  | your_turn(View)
  | waiting_for(Place)
  | turned(outcome: Outcome, before: Progress, after: Progress, begins_book: Bool)
  | book_summary(List<Section>)
  | book_page(Topic, List<Section>)
  | roll_call(RollCall)

// The last to play has nobody to warn, and so isn't reminded how the crew has put their clue.
pub fn briefing(stretch: Stretch, book: Book, place: Place) -> Notice {
  claim if Int(place) < stretch.parts.size {
    result is :told(view, reminder)
      and stretch.is_view_of(place, view)
      and if stretch.parts[stretch.parts.size - 1].place == place {
        reminder.is_empty()
      } else {
        reminder == book.under(view.clue).first_items(3).map(entry => entry.phrase)
      }
  } else {
    result is :watching
  }

  view = stretch.view(place) else return :watching
  is_last = stretch.parts.last()?.place == place
  :told(view, if is_last { [] } else { book.latest_phrases(view.clue) })
}

// Tells of the last of `plays`. The stretch's last phrase warns nobody, and so has no echo.
pub fn hearing(parts: [Part], plays: [Play], book: Book) -> Notice {
  proved require 1 <= plays.size <= parts.size
  claim result is :played(heard, echo)
    and heard == plays
    and echo
      == if plays.size < parts.size {
        book.echo(parts[plays.size - 1].topic, plays[plays.size - 1].phrase)
      } else {
        none
      }

  at = plays.size - 1
  is_last = plays.size == parts.size
  :played(plays, if is_last { none } else { book.echo(parts[at].topic, plays[at].phrase) })
}

pub fn prompt(stretch: Stretch, place: Place) -> Notice {
  proved require stretch.plays.size < stretch.parts.size
  claim if stretch.parts.get(stretch.plays.size) is some(next) {
    if next.place == place {
      result is :your_turn(view) and stretch.is_view_of(place, view)
    } else {
      result == :waiting_for(next.place)
    }
  }

  next = stretch.next_to_play() else panic("a float rests once everyone has played")
  if next == place and stretch.view(place) is some(view) {
    :your_turn(view)
  } else {
    :waiting_for(next)
  }
}
