// One float and its crew, from the first corner to the shrine.
//
// The float rests before each stretch, until a drummer says go. Each change returns the letters
// that tell the crew about it.
part parade_terms, secrecy, book_steers_nothing, go_follows_the_roll

import random
import ./book { Book }
import ./letter { DrummerId, Letter, Notice, briefing, hearing, prompt }
import ./phrase { Phrase }
import ./place { Place, max_crew, min_crew }
import ./roll_call { RollCall }
import ./route { Progress }
import ./street { Topic }
import ./stretch { Outcome, Play, Stretch, agree_on, apprentice_phrase, lean_by_the_rules }

pub type Refusal =
  | float_is_full
  | full_and_moving
  | too_few
  | already_moving
  | not_moving
  | out_of_turn

// A drummer's position in `crew` is their Place. `stretch` is none while the float rests. One who
// leaves mid-stretch stays in `crew`, and is still addressed, until the corner.
pub type Parade {
  pub readonly crew: List<DrummerId> = [],
  pub readonly progress: Progress = Progress {},
  stretch: Stretch? = none,
  book: Frozen<Book>,  // Every move copies its float, and few of them change the book.
}
  claim @crew.size <= max_crew and @crew.all_distinct(drummer => drummer)
  claim @progress.corner <= 8 and @progress.lanterns <= 40

  // A moving float is short of the shrine, and is waiting for a phrase from one of its crew.
  claim if @stretch is some(stretch) {
    @progress.corner < 8 and stretch.plays.size < stretch.parts.size <= @crew.size
  }

  // Lanterns are only lost at a corner, and only come back for a new parade after the shrine.
  claim every method {
    @progress == old @progress
      or (old @is_at_last_phrase()
        and @progress.corner == old @progress.corner + 1
        and @progress.lanterns <= old @progress.lanterns)
      or (old @progress.corner == 8 and @progress == Progress { corner: 0, lanterns: 40 })
  }

  // A stretch that has begun only ends at its corner. Until then it keeps its street, its parts and
  // every phrase that was played.
  claim every method {
    if old @stretch is some(was) {
      if @stretch is some(now) {
        now.hidden_street() == was.hidden_street()
          and now.parts == was.parts
          and was.plays.size <= now.plays.size
          and now.plays[..was.plays.size] == was.plays
      } else {
        old @is_at_last_phrase() and @progress.corner == old @progress.corner + 1
      }
    }
  }

  // An apprentice's phrase is never passed off as a drummer's, nor the other way round.
  claim every method {
    if old @stretch is some(was) and @stretch is some(now) {
      now.apprenticed
        == if now.plays == was.plays { was.apprenticed } else { apprenticed_with(was, now.plays) }
    } else if @stretch is some(dealt) {
      dealt.leavers.is_empty() and dealt.apprenticed.is_empty()
    }
  }

  // Only a corner changes the book.
  claim every method {
    identical(@book, old @book) or (old @is_at_last_phrase() and @stretch is none)
  }

pub fn Parade.new() -> Parade {
  claim result.book.is_empty()
  claim result.crew.is_empty() and result.progress == Progress { corner: 0, lanterns: 40 }

  Parade { book: Frozen.of(Book.new()) }
}

fn Parade.place_of(self, drummer: DrummerId) -> Place {
  Place.all[@crew.find(drummer) else panic("only the crew can act on a float")]
}

pub fn Parade.is_aboard(self, drummer: DrummerId) -> Bool {
  at = @crew.find(drummer) else return false
  not (@stretch is some(stretch) and stretch.leavers.has(Place.all[at]))
}

// Returns none while the float rests.
pub fn Parade.whose_turn(self) -> DrummerId? {
  place = try @stretch?.next_to_play()
  @crew[Int(place)]
}

// The places of those who joined after the float set off.
fn Parade.watchers(self) -> List<Place> {
  if @stretch is some(stretch) { copy Place.all[stretch.parts.size..@crew.size] } else { [] }
}

pub fn Parade.check_room(self) fails Refusal {
  if @crew.size >= max_crew {
    fail if @stretch is none { Refusal.float_is_full } else { Refusal.full_and_moving }
  }
}

// Someone who joins a moving float watches, and isn't announced until it rests.
pub fn Parade.join(edit self, drummer: DrummerId) -> List<Letter> fails Refusal {
  require not @crew.has(drummer)
  claim succeeds == ((old @crew).size < 5)
  claim @crew == if succeeds { old @crew + [drummer] } else { old @crew }
  claim @progress == old @progress and @stretch == old @stretch
  claim if fails { identical(self, old self) }
  claim if succeeds { @disturbs_no_drummer(result) }

  // Nobody is sent to another name while a place is about to come free.
  claim if fails :float_is_full { @crew.all(member => @is_aboard(member)) }

  @check_room()
  var letters = List<Letter>()
  if @stretch is none {
    letters += @tell_all(:joined(Place.all[@crew.size]))
    letters += @tell_all(:resting(@crew.size + 1, @progress))
  }

  @crew.push(drummer)
  letters + @look(drummer)
}

// Someone who has a part keeps their place until the corner, so nobody else can learn its clue.
pub fn Parade.leave(edit self, drummer: DrummerId) -> List<Letter> {
  claim @progress == old @progress
  claim @disturbs_no_drummer(result)
  claim every other: DrummerId {
    @is_aboard(other) == ((old self).is_aboard(other) and other != drummer)
  }

  // Nobody is told that a drummer has gone, and no phrase is played or taken back.
  claim if old @stretch is some(was) and (old @crew)[..was.parts.size].has(drummer) {
    result.is_empty() and @crew == old @crew and @stretch is some(now) and now.plays == was.plays
  } else {
    @stretch == old @stretch and not @crew.has(drummer)
  }

  place = @place_of(drummer)
  if edit @stretch is some(stretch) and Int(place) < stretch.parts.size {
    stretch.leave(place)
    return []
  }

  letters = @vacate(place)
  if @stretch is none { letters + @tell_all(:resting(@crew.size, @progress)) } else { letters }
}

// Tells a drummer how things stand, as far as they may know.
pub fn Parade.look(self, drummer: DrummerId) -> List<Letter> {
  claim every letter in result { letter.to == drummer }
  claim if @crew.find(drummer) is some(at) { @is_account(Place.all[at], result) }

  place = @place_of(drummer)
  var notices: List<Notice> = [:seated(place)]
  if @stretch is some(stretch) {
    notices += [:set_off(@progress, stretch.parts), briefing(stretch, @book.value, place)]
    notices += List.filled_by(
      stretch.plays.size,
      at => hearing(stretch.parts, stretch.plays[..at + 1], @book.value),
    )
    notices.push(prompt(stretch, place))
  } else {
    notices.push(:resting(@crew.size, @progress))
  }

  notices.map(notice => Letter { to: drummer, notice })
}

// Shows a drummer one topic of the phrase book, or else a summary of it all.
pub fn Parade.read_book(self, drummer: DrummerId, topic: Topic?) -> List<Letter> {
  claim result.size == 1 and result[0].to == drummer
  claim match result[0].notice {
    :book_page(about, sections) => topic == about and sections == @book.page(about)
    :book_summary(sections) => topic is none and sections == @book.summary()
    else => false
  }

  notice: Notice = match topic {
    some(about) => :book_page(about, @book.page(about))
    none => :book_summary(@book.summary())
  }

  [Letter { to: drummer, notice }]
}

// Shows a drummer who stands where and when they play, as far as they may know.
pub fn Parade.call_roll(self, drummer: DrummerId) -> List<Letter> {
  claim result.size == 1 and result[0].to == drummer
  claim result[0].notice is :roll_call(roll)
    and @crew.get(Int(roll.reader)) == drummer
    and @is_true_roll(roll)

  place = @place_of(drummer)
  roll = match @stretch {
    some(stretch) => roll_call.on_the_move(place, stretch.parts, stretch.plays.size)
    none => roll_call.at_rest(place, @crew.size, @progress.on_setting_off().corner)
  }

  [Letter { to: drummer, notice: :roll_call(roll) }]
}

// `seed` decides the street and who is told about what, so it has to be new each time. A float
// keeps no generator, since a generator's output can predict it, and each reveal publishes that
// output.
pub fn Parade.go(edit self, seed: u64) -> List<Letter> fails Refusal {
  // Three drummers can always go on, however many lanterns they've lost.
  claim succeeds == (old @stretch is none and @crew.size >= 3)
  claim @crew == old @crew
  claim if fails { identical(self, old self) }
  claim if succeeds and old @progress.corner == 8 {
    @progress.corner == 0 and @progress.lanterns == 40
  } else {
    @progress == old @progress
  }

  claim if succeeds {
    @stretch is some(dealt) and dealt.parts.size == @crew.size and dealt.plays.is_empty()
  }

  // The whole seed goes into the deal.
  claim before random.new(used) { used == seed }
  claim if succeeds { random.new returned _ }

  // Everyone is told the order of play, then their own clue, and then whose turn it is.
  claim if succeeds and @stretch is some(dealt) {
    size = @crew.size
    result.size == 3 * size
      and @is_round(result[..size], _ => :set_off(@progress, dealt.parts))
      and @is_round(result[size..2 * size], place => briefing(dealt, @book.value, place))
      and @is_round(result[2 * size..], place => prompt(dealt, place))
  }

  if @stretch is not none { fail Refusal.already_moving }
  if @crew.size < min_crew { fail Refusal.too_few }
  @progress = @progress.on_setting_off()

  var rng = random.new(seed)
  dealt = stretch.deal(@crew.size, @progress.corner, edit rng)
  @stretch = dealt
  @tell_all(:set_off(@progress, dealt.parts))
    + @tell_each(place => briefing(dealt, @book.value, place))
    + @tell_each(place => prompt(dealt, place))
}

pub fn Parade.play(edit self, drummer: DrummerId, take phrase: Phrase) -> List<Letter>
    fails Refusal {
  // No spill throws anyone off, and a phrase that's refused changes nothing.
  claim every other: DrummerId { @is_aboard(other) == (old self).is_aboard(other) }
  claim if fails { identical(self, old self) }
  claim succeeds == old @is_turn_of(drummer)
  claim if succeeds { @has_taken(old self, old phrase) }
  claim if succeeds { @has_told(old self, old phrase, result) }

  var stretch = @stretch else fail Refusal.not_moving
  stretch.play(@place_of(drummer), phrase) catch _ { fail Refusal.out_of_turn }
  heard = @tell_all(hearing(stretch.parts, stretch.plays, @book.value))
  if stretch.outcome() is some(outcome) { return heard + @turn_corner(outcome, stretch.leavers) }

  @stretch = stretch
  heard + @tell_each(place => prompt(stretch, place))
}

// If it's a leaver's turn, an apprentice plays from their place. Otherwise this returns none. Call
// it after each move until it does.
pub fn Parade.stand_in(edit self) -> List<Letter>? fails nothing {
  claim (result is not none) == old @awaits_apprentice()
  claim if result is none { identical(self, old self) }
  claim every other: DrummerId { @is_aboard(other) == (old self).is_aboard(other) }

  // The float ends up, and the crew is told, just as if the leaver had played a single ka.
  claim if result is not none { @has_taken(old self, Phrase { strokes: [:ka] }) }
  claim if result is some(letters) { @has_told(old self, Phrase { strokes: [:ka] }, letters) }

  leaver = try @whose_turn()
  if @is_aboard(leaver) { return none }
  @play(leaver, apprentice_phrase) catch _ { panic("it's the leaver's turn") }
}

// Pays for any spill, brings the float to rest and shows everyone the corner.
fn Parade.turn_corner(edit self, outcome: Outcome, leavers: [Place]) -> List<Letter> {
  proved require @is_at_last_phrase() and is_complete(outcome)
  proved require @stretch is some(stretch) and stretch.leavers == leavers
  claim @book.has_recorded((old self).book.value, outcome, outcome.plays.size - 1)
  claim @has_shown_corner(old self, outcome, result)

  before = @progress
  watchers = @watchers()
  @progress = before.after_corner(outcome.lean)
  @stretch = none
  begins_book = write_in(edit @book, outcome)
  shown = @tell_all(:turned(outcome, before, @progress, begins_book))
  shown + @reseat(watchers, leavers)
}

// Returns true if these are the book's first entries.
fn write_in(edit book: Frozen<Book>, outcome: Outcome) -> Bool {
  proved require is_complete(outcome)

  was_empty = book.is_empty()
  book.edit_value(pages => pages.record(outcome))
  was_empty and not book.is_empty()
}

// Tells the crew who came and went during the stretch, and how many that leaves aboard.
fn Parade.reseat(edit self, watchers: [Place], leavers: [Place]) -> List<Letter> {
  proved require @stretch is none

  arrivals = watchers.flat_map(place => @tell_all(:joined(place)))
  departures = @see_off(leavers)
  arrivals + departures + @tell_all(:resting(@crew.size, @progress))
}

// Going from the last place to the first means that no leaver is moved into a gap.
fn Parade.see_off(edit self, leavers: [Place]) -> List<Letter> {
  proved require @stretch is none
  claim @stretch is none and @progress == old @progress and are_about_places(result)
  claim identical(@book, old @book) and @crew == crew_without(old @crew, leavers, 0)
  claim if leavers.is_empty() { @crew == old @crew and result.is_empty() }
  claim every other: DrummerId { @crew.has(other) == stays(old @crew, leavers, other, 0) }

  var letters = List<Letter>()
  for at in reverse 0..@crew.size {
    invariant at <= @crew.size and @crew[..at] == (old @crew)[..at]
    invariant every other: DrummerId { @crew.has(other) == stays(old @crew, leavers, other, at) }

    if leavers.has(Place.all[at]) { letters += @vacate(Place.all[at]) }
  }

  letters
}

// The last place fills the gap, so both sides keep their drummers.
fn Parade.vacate(edit self, place: Place) -> List<Letter> {
  proved require if @stretch is some(stretch) { Int(place) >= stretch.parts.size }

  _ = @crew.swap_remove(Int(place))
  var reseated = List<Letter>()
  if @crew.get(Int(place)) is some(to) { reseated.push(Letter { to, notice: :seated(place) }) }
  if @stretch is not none { return reseated }  // A watcher leaves as quietly as they came.

  var letters = @tell_all(:left(place))
  if Int(place) < @crew.size {
    letters += @tell_all(:moved(Place.all[@crew.size], place)) + reseated
  }

  letters
}

fn Parade.tell_all(self, notice: Notice) -> List<Letter> { @tell_each(_ => notice) }

fn Parade.tell_each(self, notice_for: fn(Place) -> Notice) -> List<Letter> {
  List.filled_by(@crew.size, at => Letter { to: @crew[at], notice: notice_for(Place.all[at]) })
}
