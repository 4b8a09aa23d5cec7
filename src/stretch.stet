// One stretch of the route: who is told what, whose turn it is, and the lean at the corner.
//
// The street is private to this module. It only gets out as one drummer's View, or as the Outcome
// once everyone has played.
import random { Rng }
import ./phrase { Phrase }
import ./place { CrewSize, Place, Side }
import ./street { Clue, Street, Topic }

// The tower stays upright if it leans no further than this at the corner.
pub const safe_lean = 1

// Everyone knows which topic each drummer is told about, or they couldn't make sense of a phrase.
pub data Part { place: Place, topic: Topic }
pub data Play { place: Place, phrase: Phrase }

// An apprentice plays this for a drummer who has left.
pub const apprentice_phrase: Phrase = Phrase { strokes: [:ka] }

// `parts` is in the order of play. A leaver keeps their part, and no View says that they've gone.
pub type Stretch {
  street: Street,
  pub readonly parts: List<Part>,
  pub readonly plays: List<Play>,
  pub readonly leavers: List<Place> = [],
  // The leavers who hadn't played, in the order of play.
  pub readonly apprenticed: List<Place> = [],
}
  // Each drummer plays once, in turn.
  claim @plays.size <= @parts.size
  claim every at, play in @plays { play.place == @parts[at].place }
  claim is_fair(@street, @parts)
  claim every place in @leavers { Int(place) < @parts.size }

// Each of the first three to five places has one part, and a topic that nobody else has. Nothing
// pushes the tower that nobody is told about.
pub spec fn is_fair(street: Street, parts: [Part]) -> Bool {
  3 <= parts.size <= 5
    and parts.all_distinct(part => part.place)
    and parts.all_distinct(part => part.topic)
    and (every place: Place {
      parts.any(part => part.place == place) == (Int(place) < parts.size)
    })
    and (every topic: Topic {
      parts.any(part => part.topic == topic) == (Int(topic) < parts.size)
    })
    and (parts.size >= 4 or street.wind is none)
    and (parts.size == 5 or street.crowd is none)
}

// Claims in other modules can speak of the street, though their code can't read it.
pub spec fn Stretch.hidden_street(self) -> Street { @street }

pub fn Stretch.new(street: Street, take parts: List<Part>) -> Stretch {
  proved require is_fair(street, parts)

  Stretch { street, parts, plays: [] }
}

// The order of play moves on by one place at each corner, so everyone gets to be last.
pub fn order_of_play(size: CrewSize, corner: Size) -> List<Place> {
  List.filled_by(size, at => Place.all[(corner + at) % size])
}

pub fn deal(size: CrewSize, corner: Size, edit rng: Rng) -> Stretch {
  claim result.parts.size == size and result.plays.is_empty()
  claim every at, part in result.parts { Int(part.place) == (corner + at) % size }

  var topics = street.topics(size)
  rng.shuffle(edit topics)
  order = order_of_play(size, corner)
  parts = List.filled_by(size, at => Part { place: order[at], topic: topics[at] })
  Stretch.new(street.deal(size, edit rng), parts)
}

// All that one drummer knows before the corner.
pub data View { place: Place, clue: Clue, parts: List<Part>, plays: List<Play> }

// Returns none for a place that has no part in this stretch.
pub fn Stretch.view(self, place: Place) -> View? {
  claim (result is not none) == (Int(place) < @parts.size)
  claim if result is some(view) { @is_view_of(place, view) }

  part = try @parts.first_where(part => part.place == place)
  View { place, clue: @street.clue(part.topic), parts: @parts, plays: @plays }
}

// A view has all that's public, and the truth about its drummer's own topic.
pub spec fn Stretch.is_view_of(self, place: Place, view: View) -> Bool {
  view.place == place and view.parts == @parts and view.plays == @plays and any part in @parts {
    part.place == place and is_true_of(@street, part.topic, view.clue)
  }
}

pub spec fn is_true_of(street: Street, topic: Topic, clue: Clue) -> Bool {
  match clue {
    :slope(slope) => topic is :slope and slope == street.slope
    :turn(side) => topic is :turn and side == street.turn
    :tilt(tilt) => topic is :tilt and tilt == street.tilt
    :wind(side) => topic is :wind and side == street.wind
    :crowd(side) => topic is :crowd and side == street.crowd
  }
}

// Two streets look the same to a drummer whose own clue is the same. secrecy.stet shows that for a
// stretch that's waiting for a phrase. This also covers one that everyone has played.
pub proof fn a_view_hides_the_other_clues(a: Stretch, b: Stretch, place: Place) {
  require a.parts == b.parts, a.plays == b.plays
  require every part in a.parts {
    if part.place == place { agree_on(part.topic, a.street, b.street) }
  }

  claim a.view(place) == b.view(place)
}

pub spec fn agree_on(topic: Topic, a: Street, b: Street) -> Bool {
  match topic {
    :slope => a.slope == b.slope
    :turn => a.turn == b.turn
    :tilt => a.tilt == b.tilt
    :wind => a.wind == b.wind
    :crowd => a.crowd == b.crowd
  }
}

// Returns none once everyone has played.
pub fn Stretch.next_to_play(self) -> Place? { @parts.get(@plays.size)?.place }

pub fn Stretch.leave(edit self, place: Place) {
  proved require Int(place) < @parts.size

  @leavers.push(place)
}

pub data OutOfTurn {}

pub fn Stretch.play(edit self, place: Place, take phrase: Phrase) fails OutOfTurn {
  require not @leavers.has(place) or phrase == apprentice_phrase
  claim succeeds == ((old self).next_to_play() == place)
  claim @plays
    == if succeeds { old @plays + [Play { place, phrase: old phrase }] } else { old @plays }
  claim @street == old @street and @parts == old @parts and @leavers == old @leavers
  claim @apprenticed
    == if succeeds and @leavers.has(place) { old @apprenticed + [place] } else { old @apprenticed }

  if @next_to_play() != place { fail OutOfTurn {} }
  @plays.push(Play { place, phrase })
  if @leavers.has(place) { @apprenticed.push(place) }
}

pub fn Play.push(self) -> Int { @place.side.sign * @phrase.weight() }

pub fn drum_push(plays: [Play]) -> Int { plays.sum(play => play.push()) }

pub fn is_upright(lean: Int) -> Bool { -safe_lean <= lean <= safe_lean }

// What everyone is shown after the corner.
pub data Outcome {
  street: Street,
  parts: List<Part>,
  plays: List<Play>,
  lean: Int,
  apprenticed: List<Place> = [],
}

pub fn Stretch.outcome(self) -> Outcome? {
  claim (result is not none) == (@plays.size == @parts.size)
  claim if result is some(outcome) {
    outcome.street == @street
      and outcome.parts == @parts
      and outcome.plays == @plays
      and outcome.apprenticed == @apprenticed
  }

  claim if result is some(outcome) { outcome.lean == lean_by_the_rules(@street, @plays) }

  if @next_to_play() is not none { return none }
  Outcome {
    street: @street,
    parts: @parts,
    plays: @plays,
    lean: @street.push() + drum_push(@plays),
    apprenticed: @apprenticed,
  }
}

// The lean as the players' rules give it. This repeats their numbers on purpose, and calls none of
// the code that it checks.
pub spec fn lean_by_the_rules(street: Street, plays: [Play]) -> Int {
  swing = match street.slope {
    :uphill => 1
    :level => 3
    :downhill => 5
  }

  turn = if street.turn is :left { swing } else { -swing }
  shoves = shove_by_the_rules(street.wind) + shove_by_the_rules(street.crowd)
  turn + street.tilt + shoves + plays.sum(play => push_by_the_rules(play))
}

spec fn shove_by_the_rules(toward: Side?) -> Int {
  match toward {
    some(:left) => -2
    some(:right) => 2
    none => 0
  }
}

spec fn push_by_the_rules(play: Play) -> Int {
  weight = play.phrase.strokes.sum(stroke => match stroke {
    :ka => 1
    :doko => 2
    :don => 3
  })

  if play.place is :carp | :hare { weight } else { -weight }
}
