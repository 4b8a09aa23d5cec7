// Who stands where on a float, and when they play.
import ./place { CrewSize, Place }
import ./stretch { Part }

pub type Status =
  | waiting                // The float rests, and has too few aboard to set off.
  | would_play(turn: Int)  // The float rests. `turn` counts from 0.
  | has_played
  | is_playing
  | still_to_play
  | watching

// `statuses` is in the order of places, from the first. The places after it are free, except that
// on a moving float they may have watchers.
pub data RollCall { reader: Place, statuses: List<Status>, is_moving: Bool }

// `corner` is the one that the float would set off for.
pub fn at_rest(reader: Place, crew_size: Size, corner: Size) -> RollCall {
  size = CrewSize.of(crew_size)
    else return RollCall { reader, statuses: List.filled(crew_size, :waiting), is_moving: false }
  order = stretch.order_of_play(size, corner)
  statuses = List.filled_by(size, at => Status.would_play(turn_of(Place.all[at], order)))
  RollCall { reader, statuses, is_moving: false }
}

// This isn't told who has come or gone, since a drummer could signal that way. A watcher's own
// place shows that the ones before it are taken.
pub fn on_the_move(reader: Place, parts: [Part], played: Size) -> RollCall {
  order = parts.map(part => part.place)
  statuses = List.filled_by(max(parts.size, Int(reader) + 1), at => {
    if at >= parts.size { return Status.watching }
    turn = turn_of(Place.all[at], order)
    if turn < played { :has_played } else if turn == played { :is_playing } else { :still_to_play }
  })

  RollCall { reader, statuses, is_moving: true }
}

fn turn_of(place: Place, order: [Place]) -> Int {
  order.find(place) else panic("every drummer has a turn")
}
