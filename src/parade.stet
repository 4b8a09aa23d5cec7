// One float and its crew, from the first corner to the shrine.
//
// The float rests before each stretch, until a drummer says go. Each change returns the letters
// that tell the crew about it. A Notice holds no text, so nothing that's typed can reach the
// others.
part secrecy

import random
import ./phrase { Phrase }
import ./place { Place, max_crew, min_crew }
import ./route { Progress }
import ./stretch { Outcome, Part, Play, Stretch, View, agree_on, lean_by_the_rules }

pub type DrummerId = distinct Int

pub type Notice =
  | seated(Place)
  | joined(Place)
  | left(Place)
  | moved(from: Place, to: Place)
  | halted
  | resting(crew_size: Int, progress: Progress)
  | set_off(progress: Progress, parts: List<Part>)
  | told(View)
  | watching
  | played(List<Play>)  // The last of these is the new one.
  | your_turn(View)
  | waiting_for(Place)
  | turned(outcome: Outcome, before: Progress, after: Progress)

pub data Letter { to: DrummerId, notice: Notice }

pub type Refusal = float_is_full | too_few | already_moving | not_moving | out_of_turn

// A drummer's position in `crew` is their Place. `stretch` is none while the float rests.
pub type Parade {
  pub readonly crew: List<DrummerId> = [],
  pub readonly progress: Progress = Progress {},
  stretch: Stretch? = none,
}
  claim @crew.size <= max_crew and @crew.all_distinct(drummer => drummer)
  claim @progress.corner <= 8 and @progress.lanterns <= 40

  // A moving float is short of the shrine, and is waiting for a drummer who's still aboard.
  claim if @stretch is some(stretch) {
    @progress.corner < 8 and stretch.plays.size < stretch.parts.size <= @crew.size
  }

  // Lanterns are only lost at a corner, and only come back for a new parade after the shrine.
  claim every method {
    @progress == old @progress
      or (old @is_at_last_phrase()
        and @progress.corner == old @progress.corner + 1
        and @progress.lanterns <= old @progress.lanterns)
      or (old @progress.corner == 8 and @progress == Progress { corner: 0, lanterns: 40 })
  }

  // A stretch that has begun only ends at its corner. Until then it keeps its street, its parts and
  // every phrase that was played.
  claim every method {
    if old @stretch is some(was) {
      if @stretch is some(now) {
        now.hidden_street() == was.hidden_street()
          and now.parts == was.parts
          and was.plays.size <= now.plays.size
          and now.plays[..was.plays.size] == was.plays
      } else {
        old @is_at_last_phrase() and @progress.corner == old @progress.corner + 1
      }
    }
  }

pub fn Parade.new() -> Parade {
  claim result.crew.is_empty() and result.progress == Progress { corner: 0, lanterns: 40 }

  Parade {}
}

fn Parade.place_of(self, drummer: DrummerId) -> Place {
  Place.all[@crew.find(drummer) else panic("only the crew can act on a float")]
}

// The places of those who joined after the float set off.
fn Parade.watchers(self) -> List<Place> {
  if @stretch is some(stretch) { copy Place.all[stretch.parts.size..@crew.size] } else { [] }
}

// Someone who joins a moving float watches, and isn't announced until it rests.
pub fn Parade.join(edit self, drummer: DrummerId) -> List<Letter> fails Refusal {
  require not @crew.has(drummer)
  claim succeeds == ((old @crew).size < 5)
  claim @crew == if succeeds { old @crew + [drummer] } else { old @crew }
  claim @progress == old @progress and @stretch == old @stretch
  claim if succeeds { @disturbs_no_drummer(result) }

  if @crew.size >= max_crew { fail Refusal.float_is_full }
  var letters = List<Letter>()
  if @stretch is none {
    letters += @tell_all(:joined(Place.all[@crew.size]))
    letters += @tell_all(:resting(@crew.size + 1, @progress))
  }

  @crew.push(drummer)
  letters + @look(drummer)
}

// The last place fills the gap, so both sides keep their drummers. A stretch that loses a drummer
// is dropped, and a new street is dealt for it, so nobody learns two clues by changing places.
pub fn Parade.leave(edit self, drummer: DrummerId) -> List<Letter> {
  claim @progress == old @progress
  claim @disturbs_no_drummer(result)
  claim every other: DrummerId {
    @crew.has(other) == ((old @crew).has(other) and other != drummer)
  }

  // Only the loss of someone who has a part halts the float.
  claim if old @stretch is some(was) and not (old @crew)[..was.parts.size].has(drummer) {
    @stretch == was
  } else {
    @stretch is none
  }

  place = @place_of(drummer)
  watchers = @watchers()
  halts = @stretch is some(stretch) and stretch.view(place) is not none
  if halts { @stretch = none }
  _ = @crew.swap_remove(Int(place))

  var reseated = List<Letter>()
  if @crew.get(Int(place)) is some(to) { reseated.push(Letter { to, notice: :seated(place) }) }
  if @stretch is not none { return reseated }  // A watcher leaves as quietly as they came.

  var letters = @announce(watchers) + @tell_all(:left(place))
  if Int(place) < @crew.size {
    letters += @tell_all(:moved(Place.all[@crew.size], place)) + reseated
  }

  if halts { letters += @tell_all(:halted) }
  letters + @tell_all(:resting(@crew.size, @progress))
}

// Tells a drummer how things stand, as far as they may know.
pub fn Parade.look(self, drummer: DrummerId) -> List<Letter> {
  claim every letter in result { letter.to == drummer }
  claim if @crew.find(drummer) is some(at) { @is_account(Place.all[at], result) }

  place = @place_of(drummer)
  var notices: List<Notice> = [:seated(place)]
  if @stretch is some(stretch) {
    notices += [:set_off(@progress, stretch.parts), briefing(stretch, place)]
    notices += List.filled_by(stretch.plays.size, at => Notice.played(copy stretch.plays[..at + 1]))
    notices.push(prompt(stretch, place))
  } else {
    notices.push(:resting(@crew.size, @progress))
  }

  notices.map(notice => Letter { to: drummer, notice })
}

// `seed` decides the street and who is told about what, so it has to be new each time. A float
// keeps no generator, since a generator's output can predict it, and each reveal publishes that
// output.
pub fn Parade.go(edit self, seed: u64) -> List<Letter> fails Refusal {
  // Three drummers can always go on, however many lanterns they've lost.
  claim succeeds == (old @stretch is none and @crew.size >= 3)
  claim @crew == old @crew
  claim if fails { self == old self }
  claim if succeeds and old @progress.corner == 8 {
    @progress.corner == 0 and @progress.lanterns == 40
  } else {
    @progress == old @progress
  }

  claim if succeeds {
    @stretch is some(dealt) and dealt.parts.size == @crew.size and dealt.plays.is_empty()
  }

  // The whole seed goes into the deal.
  claim before random.new(used) { used == seed }
  claim if succeeds { random.new returned _ }

  // Everyone is told the order of play, then their own clue, and then whose turn it is.
  claim if succeeds and @stretch is some(dealt) {
    size = @crew.size
    result.size == 3 * size
      and @is_round(result[..size], _ => :set_off(@progress, dealt.parts))
      and @is_round(result[size..2 * size], place => briefing(dealt, place))
      and @is_round(result[2 * size..], place => prompt(dealt, place))
  }

  if @stretch is not none { fail Refusal.already_moving }
  if @crew.size < min_crew { fail Refusal.too_few }
  if @progress.is_finished() { @progress = Progress {} }

  var rng = random.new(seed)
  dealt = stretch.deal(@crew.size, @progress.corner, edit rng)
  @stretch = dealt
  @tell_all(:set_off(@progress, dealt.parts))
    + @tell_each(place => briefing(dealt, place))
    + @tell_each(place => prompt(dealt, place))
}

pub fn Parade.play(edit self, drummer: DrummerId, take phrase: Phrase) -> List<Letter>
    fails Refusal {
  // No spill throws anyone off, and a phrase that's refused changes nothing.
  claim @crew == old @crew
  claim if fails { @stretch == old @stretch and @progress == old @progress }
  claim succeeds == old @is_turn_of(drummer)

  // The last phrase takes the float round the corner, at the cost that the rules give.
  claim if succeeds and old @stretch is some(was) {
    plays = plays_with(was, old phrase)
    if old @is_at_last_phrase() {
      lean = lean_by_the_rules(was.hidden_street(), plays)
      @stretch is none
        and @progress.corner == old @progress.corner + 1
        and @progress.lanterns == lanterns_left(old @progress.lanterns, lean)
    } else {
      @progress == old @progress
        and @stretch is some(now)
        and now.hidden_street() == was.hidden_street()
        and now.parts == was.parts
        and now.plays == plays
    }
  }

  // Everyone hears the phrase. Then they're told whose turn it is, or all shown the same corner and
  // told of any watchers.
  claim if succeeds and old @stretch is some(was) {
    plays = plays_with(was, old phrase)
    size = @crew.size
    if @stretch is some(now) {
      result.size == 2 * size
        and @is_round(result[..size], _ => :played(now.plays))
        and @is_round(result[size..], place => prompt(now, place))
    } else {
      result.size == (3 + size - was.parts.size) * size
        and result[0].notice is :played(heard)
        and heard == plays
        and result[size].notice is :turned(outcome, _, _)
        and reveals(outcome, was, plays)
        and @is_round(result[..size], _ => :played(heard))
        and @is_round(result[size..2 * size], _ => :turned(outcome, old @progress, @progress))
        and (every letter in result[2 * size..result.size - size] { letter.notice is :joined(_) })
        and @is_round(result[result.size - size..], _ => :resting(size, @progress))
    }
  }

  var stretch = @stretch else fail Refusal.not_moving
  stretch.play(@place_of(drummer), phrase) catch _ { fail Refusal.out_of_turn }
  heard = @tell_all(:played(stretch.plays))
  outcome = stretch.outcome() else {
    @stretch = stretch
    return heard + @tell_each(place => prompt(stretch, place))
  }

  before = @progress
  watchers = @watchers()
  @progress = before.after_corner(outcome.lean)
  @stretch = none
  heard
    + @tell_all(:turned(outcome, before, @progress))
    + @announce(watchers)
    + @tell_all(:resting(@crew.size, @progress))
}

fn briefing(stretch: Stretch, place: Place) -> Notice {
  claim if Int(place) < stretch.parts.size {
    result is :told(view) and stretch.is_view_of(place, view)
  } else {
    result is :watching
  }

  if stretch.view(place) is some(view) { :told(view) } else { :watching }
}

fn prompt(stretch: Stretch, place: Place) -> Notice {
  proved require stretch.plays.size < stretch.parts.size
  claim if stretch.parts.get(stretch.plays.size) is some(next) {
    if next.place == place {
      result is :your_turn(view) and stretch.is_view_of(place, view)
    } else {
      result == :waiting_for(next.place)
    }
  }

  next = stretch.next_to_play() else panic("a float rests once everyone has played")
  if next == place and stretch.view(place) is some(view) {
    :your_turn(view)
  } else {
    :waiting_for(next)
  }
}

fn Parade.announce(self, watchers: [Place]) -> List<Letter> {
  watchers.flat_map(place => @tell_all(:joined(place)))
}

fn Parade.tell_all(self, notice: Notice) -> List<Letter> { @tell_each(_ => notice) }

fn Parade.tell_each(self, notice_for: fn(Place) -> Notice) -> List<Letter> {
  List.filled_by(@crew.size, at => Letter { to: @crew[at], notice: notice_for(Place.all[at]) })
}

// The rest of this file defines the terms that the claims use. None of it runs.

spec fn Parade.is_at_last_phrase(self) -> Bool {
  @stretch is some(stretch) and stretch.plays.size + 1 == stretch.parts.size
}

spec fn Parade.is_turn_of(self, drummer: DrummerId) -> Bool {
  @stretch is some(stretch) and @crew[Int(stretch.parts[stretch.plays.size].place)] == drummer
}

// Anything that a drummer is sent before the corner could be used as a signal. So a move that plays
// no phrase, and leaves the float moving, mustn't send a letter to anyone who has a part.
spec fn Parade.disturbs_no_drummer(self, letters: [Letter]) -> Bool {
  if @stretch is some(stretch) {
    every letter in letters { not @crew[..stretch.parts.size].has(letter.to) }
  }
}

// The phrases of a stretch, once the drummer whose turn it is has played `phrase`.
spec fn plays_with(stretch: Stretch, phrase: Phrase) -> [Play] {
  next = stretch.parts.get(stretch.plays.size) else return stretch.plays
  stretch.plays + [Play { place: next.place, phrase }]
}

// Each step of lean beyond 1 costs a lantern, while there are any.
spec fn lanterns_left(lanterns: Int, lean: Int) -> Int { max(lanterns - max(lean.abs() - 1, 0), 0) }

// On a moving float, an account has the drummer's own clue and every phrase so far.
spec fn Parade.is_account(self, place: Place, letters: [Letter]) -> Bool {
  if @stretch is some(stretch) {
    letters.size == stretch.plays.size + 4
      and letters[0].notice == :seated(place)
      and letters[1].notice == :set_off(@progress, stretch.parts)
      and letters[2].notice == briefing(stretch, place)
      and (every at in 3..letters.size - 1 {
        letters[at].notice is :played(plays) and plays == stretch.plays[..at - 2]
      })
      and letters[letters.size - 1].notice == prompt(stretch, place)
  } else {
    letters.size == 2
      and letters[0].notice == :seated(place)
      and letters[1].notice == :resting(@crew.size, @progress)
  }
}

// One letter for each of the crew, in the order of their places.
spec fn Parade.is_round(self, letters: [Letter], notice_for: fn(Place) -> Notice) -> Bool {
  letters.size == @crew.size and every at, letter in letters {
    letter.to == @crew[at] and letter.notice == notice_for(Place.all[at])
  }
}

spec fn reveals(outcome: Outcome, stretch: Stretch, plays: [Play]) -> Bool {
  outcome.street == stretch.hidden_street()
    and outcome.parts == stretch.parts
    and outcome.plays == plays
    and outcome.lean == lean_by_the_rules(outcome.street, plays)
}
