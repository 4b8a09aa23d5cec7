// How a roll call is worded.
import ./place { Place, max_crew }
import ./roll_call { RollCall, Status }

pub fn text(roll: RollCall) -> Text {
  var out = ""
  for at, status in roll.statuses {
    place = Place.all[at]
    name = if place == roll.reader { "{place.title} (you)" } else { Text(place.title) }
    line = "{name.pad_end(13)} {place.spot.pad_end(12)} {doing(status)}"
    out.add("{line.trim_end()}\n")
  }

  out + room(max_crew - roll.statuses.size, roll.is_moving)
}

const turns: List<Text> = ["first", "second", "third", "fourth", "fifth"]

fn doing(status: Status) -> Text {
  match status {
    :waiting => ""
    :would_play(turn) => "plays {turns[turn]}"
    :has_played => "has played"
    :is_playing => "playing now"
    :still_to_play => "still to play"
    :watching => "watching"
  }
}

const free_places: List<Text> = [
  "One place is", "Two places are", "Three places are", "Four places are",
]

fn room(free: Int, is_moving: Bool) -> Text {
  if free == 0 { return "The float is full.\n" }
  caveat = if is_moving { ", unless someone else has joined during this stretch" } else { "" }
  "{free_places[free - 1]} free{caveat}.\n"
}
