// One float and its crew, from the first corner to the shrine.
//
// The float rests before each stretch, until a drummer says go. Each change returns the letters
// that tell the crew about it. A Notice holds no text, so nothing that's typed can reach the
// others.
import random
import ./phrase { Phrase }
import ./place { Place, max_crew, min_crew }
import ./route { Progress }
import ./stretch { Outcome, Part, Play, Stretch, View, lean_by_the_rules }

pub type DrummerId = distinct Int

pub type Notice =
  | seated(Place)
  | joined(Place)
  | left(Place)
  | moved(from: Place, to: Place)
  | halted
  | resting(crew_size: Int, progress: Progress)
  | set_off(progress: Progress, parts: List<Part>)
  | told(View)
  | watching
  | played(List<Play>)  // The last of these is the new one.
  | your_turn(View)
  | waiting_for(Place)
  | turned(outcome: Outcome, before: Progress, after: Progress)

pub data Letter { to: DrummerId, notice: Notice }

pub type Refusal = float_is_full | too_few | already_moving | not_moving | out_of_turn

// A drummer's position in `crew` is their Place. `stretch` is none while the float rests.
pub type Parade {
  pub readonly crew: List<DrummerId> = [],
  pub readonly progress: Progress = Progress {},
  stretch: Stretch? = none,
}
  claim @crew.size <= max_crew and @crew.all_distinct(drummer => drummer)
  claim @progress.corner <= 8 and @progress.lanterns <= 40

  // A moving float is short of the shrine, and is waiting for a drummer who's still aboard.
  claim if @stretch is some(stretch) {
    @progress.corner < 8 and stretch.plays.size < stretch.parts.size <= @crew.size
  }

  // Lanterns are only lost at a corner, and only come back for a new parade after the shrine.
  claim every method {
    @progress == old @progress
      or (old @is_at_last_phrase()
        and @progress.corner == old @progress.corner + 1
        and @progress.lanterns <= old @progress.lanterns)
      or (old @progress.corner == 8 and @progress == Progress { corner: 0, lanterns: 40 })
  }

spec fn Parade.is_at_last_phrase(self) -> Bool {
  @stretch is some(stretch) and stretch.plays.size + 1 == stretch.parts.size
}

spec fn Parade.is_turn_of(self, drummer: DrummerId) -> Bool {
  @stretch is some(stretch) and @crew[Int(stretch.parts[stretch.plays.size].place)] == drummer
}

// The phrases of a stretch, once the drummer whose turn it is has played `phrase`.
spec fn plays_with(stretch: Stretch, phrase: Phrase) -> [Play] {
  next = stretch.parts.get(stretch.plays.size) else return stretch.plays
  stretch.plays + [Play { place: next.place, phrase }]
}

// Each step of lean beyond 1 costs a lantern, while there are any.
spec fn lanterns_left(lanterns: Int, lean: Int) -> Int { max(lanterns - max(lean.abs() - 1, 0), 0) }

pub fn Parade.new() -> Parade {
  claim result.crew.is_empty() and result.progress == Progress { corner: 0, lanterns: 40 }

  Parade {}
}

fn Parade.place_of(self, drummer: DrummerId) -> Place {
  Place.all[@crew.find(drummer) else panic("only the crew can act on a float")]
}

// Someone who joins a moving float watches until the corner.
pub fn Parade.join(edit self, drummer: DrummerId) -> List<Letter> fails Refusal {
  require not @crew.has(drummer)
  claim succeeds == ((old @crew).size < 5)
  claim @crew == if succeeds { old @crew + [drummer] } else { old @crew }
  claim @progress == old @progress and @stretch == old @stretch

  if @crew.size >= max_crew { fail Refusal.float_is_full }
  place = Place.all[@crew.size]
  var letters = @tell_all(:joined(place))
  if @stretch is none { letters += @tell_all(:resting(@crew.size + 1, @progress)) }
  @crew.push(drummer)
  letters + @look(drummer)
}

// The last place fills the gap, so both sides keep their drummers. A stretch that loses a drummer
// is dropped, and a new street is dealt for it, so nobody learns two clues by changing places.
pub fn Parade.leave(edit self, drummer: DrummerId) -> List<Letter> {
  claim @progress == old @progress
  claim every other: DrummerId {
    @crew.has(other) == ((old @crew).has(other) and other != drummer)
  }

  place = @place_of(drummer)
  halts = @stretch is some(stretch) and stretch.view(place) is not none
  if halts { @stretch = none }
  _ = @crew.swap_remove(Int(place))

  var letters = @tell_all(:left(place))
  if Int(place) < @crew.size {
    letters += @tell_all(:moved(Place.all[@crew.size], place))
    letters.push(Letter { to: @crew[Int(place)], notice: :seated(place) })
  }

  if halts { letters += @tell_all(:halted) }
  if @stretch is none { letters += @tell_all(:resting(@crew.size, @progress)) }
  letters
}

// Tells a drummer how things stand, as far as they may know.
pub fn Parade.look(self, drummer: DrummerId) -> List<Letter> {
  place = @place_of(drummer)
  var notices: List<Notice> = [:seated(place)]
  if @stretch is some(stretch) {
    notices += [:set_off(@progress, stretch.parts), briefing(stretch, place)]
    for count in 1..=stretch.plays.size { notices.push(:played(copy stretch.plays[..count])) }
    notices.push(prompt(stretch, place))
  } else {
    notices.push(:resting(@crew.size, @progress))
  }

  notices.map(notice => Letter { to: drummer, notice })
}

// `seed` decides the street and who is told about what, so it has to be new each time. A float
// keeps no generator, since a generator's output can predict it, and each reveal publishes that
// output.
pub fn Parade.go(edit self, seed: u64) -> List<Letter> fails Refusal {
  // Three drummers can always go on, however many lanterns they've lost.
  claim succeeds == (old @stretch is none and @crew.size >= 3)
  claim @crew == old @crew
  claim if fails { self == old self }
  claim if succeeds {
    @progress
      == if old @progress.corner == 8 {
        Progress { corner: 0, lanterns: 40 }
      } else {
        old @progress
      }
  }

  claim if succeeds {
    @stretch is some(dealt) and dealt.parts.size == @crew.size and dealt.plays.is_empty()
  }

  if @stretch is not none { fail Refusal.already_moving }
  if @crew.size < min_crew { fail Refusal.too_few }
  if @progress.is_finished() { @progress = Progress {} }

  var rng = random.new(seed)
  dealt = stretch.deal(@crew.size, @progress.corner, edit rng)
  @stretch = dealt
  @tell_all(:set_off(@progress, dealt.parts))
    + @tell_each(place => briefing(dealt, place))
    + @tell_each(place => prompt(dealt, place))
}

pub fn Parade.play(edit self, drummer: DrummerId, take phrase: Phrase) -> List<Letter>
    fails Refusal {
  // No spill throws anyone off, and a phrase that's refused changes nothing.
  claim @crew == old @crew
  claim if fails { @stretch == old @stretch and @progress == old @progress }
  claim succeeds == old @is_turn_of(drummer)

  // The last phrase takes the float round the corner, at the cost that the rules give.
  claim if succeeds and old @stretch is some(was) {
    plays = plays_with(was, old phrase)
    if old @is_at_last_phrase() {
      lean = lean_by_the_rules(was.hidden_street(), plays)
      @stretch is none
        and @progress.corner == old @progress.corner + 1
        and @progress.lanterns == lanterns_left(old @progress.lanterns, lean)
    } else {
      @progress == old @progress
        and @stretch is some(now)
        and now.hidden_street() == was.hidden_street()
        and now.parts == was.parts
        and now.plays == plays
    }
  }

  var stretch = @stretch else fail Refusal.not_moving
  stretch.play(@place_of(drummer), phrase) catch _ { fail Refusal.out_of_turn }
  heard = @tell_all(:played(stretch.plays))
  outcome = stretch.outcome() else {
    @stretch = stretch
    return heard + @tell_each(place => prompt(stretch, place))
  }

  before = @progress
  @progress = before.after_corner(outcome.lean)
  @stretch = none
  heard
    + @tell_all(:turned(outcome, before, @progress))
    + @tell_all(:resting(@crew.size, @progress))
}

fn briefing(stretch: Stretch, place: Place) -> Notice {
  if stretch.view(place) is some(view) { :told(view) } else { :watching }
}

fn prompt(stretch: Stretch, place: Place) -> Notice {
  next = stretch.next_to_play() else panic("a float rests once everyone has played")
  if next == place and stretch.view(place) is some(view) {
    :your_turn(view)
  } else {
    :waiting_for(next)
  }
}

fn Parade.tell_all(self, notice: Notice) -> List<Letter> { @tell_each(_ => notice) }

fn Parade.tell_each(self, notice_for: fn(Place) -> Notice) -> List<Letter> {
  List.filled_by(@crew.size, at => Letter { to: @crew[at], notice: notice_for(Place.all[at]) })
}
