// The terms that the parade's claims use. They repeat its rules on purpose, and none of them runs.
part of parade

spec fn Parade.is_at_last_phrase(self) -> Bool {
  @stretch is some(stretch) and stretch.plays.size + 1 == stretch.parts.size
}

spec fn Parade.is_turn_of(self, drummer: DrummerId) -> Bool {
  @stretch is some(stretch) and @crew[Int(stretch.parts[stretch.plays.size].place)] == drummer
}

spec fn Parade.awaits_apprentice(self) -> Bool {
  @stretch is some(stretch) and stretch.leavers.has(stretch.parts[stretch.plays.size].place)
}

// Anything that a drummer is sent before the corner could be used as a signal. So a move that plays
// no phrase, and leaves the float moving, mustn't send a letter to anyone who has a part.
spec fn Parade.disturbs_no_drummer(self, letters: [Letter]) -> Bool {
  if @stretch is some(stretch) {
    every letter in letters { not @crew[..stretch.parts.size].has(letter.to) }
  }
}

// The last phrase takes the float round the corner, at the cost that the rules give.
spec fn Parade.has_taken(self, before: Parade, phrase: Phrase) -> Bool {
  was = before.stretch else return false
  plays = plays_with(was, phrase)
  if before.is_at_last_phrase() {
    lean = lean_by_the_rules(was.hidden_street(), plays)
    @stretch is none
      and @crew == crew_without(before.crew, was.leavers, 0)
      and @progress.corner == before.progress.corner + 1
      and @progress.lanterns == lanterns_left(before.progress.lanterns, lean)
  } else {
    @progress == before.progress
      and @crew == before.crew
      and @stretch is some(now)
      and now.hidden_street() == was.hidden_street()
      and now.parts == was.parts
      and now.plays == plays
      and now.leavers == was.leavers
      and now.apprenticed == apprenticed_with(was, plays)
  }
}

// Everyone hears the phrase. Then they're told whose turn it is, or all shown the same corner.
spec fn Parade.has_told(self, before: Parade, phrase: Phrase, letters: [Letter]) -> Bool {
  was = before.stretch else return false
  plays = plays_with(was, phrase)
  size = before.crew.size
  if @stretch is some(now) {
    letters.size == 2 * size
      and @is_round(letters[..size], _ => hearing(now.parts, now.plays, @book.value))
      and @is_round(letters[size..], place => prompt(now, place))
  } else {
    size < letters.size
      and letters[0].notice is :played(heard, none)
      and heard == plays
      and before.is_round(letters[..size], _ => :played(heard, none))
      and letters[size].notice is :turned(outcome, _, _, _)
      and reveals(outcome, was, plays)
      and @book.has_recorded(before.book.value, outcome, plays.size - 1)
      and @has_shown_corner(before, outcome, letters[size..])
  }
}

// Everyone is shown the outcome. Then they're told of any watchers and leavers, and that they rest.
spec fn Parade.has_shown_corner(self, before: Parade, outcome: Outcome, letters: [Letter]) -> Bool {
  was = before.stretch else return false
  size = before.crew.size
  announced = (1 + size - was.parts.size) * size
  settled = letters.size - @crew.size
  begins_book = before.book.is_empty() and not @book.is_empty()
  announced <= settled
    and (announced == settled or not was.leavers.is_empty())
    and before.is_round(
      letters[..size],
      _ => :turned(outcome, before.progress, @progress, begins_book),
    )
    and (every letter in letters[size..announced] { letter.notice is :joined(_) })
    and are_about_places(letters[announced..settled])
    and @is_round(letters[settled..], _ => :resting(@crew.size, @progress))
}

// The phrases of a stretch, once the drummer whose turn it is has played `phrase`.
spec fn plays_with(stretch: Stretch, phrase: Phrase) -> [Play] {
  next = stretch.parts.get(stretch.plays.size) else return stretch.plays
  stretch.plays + [Play { place: next.place, phrase }]
}

// Each step of lean beyond 1 costs a lantern, while there are any.
spec fn lanterns_left(lanterns: Int, lean: Int) -> Int { max(lanterns - max(lean.abs() - 1, 0), 0) }

// On a moving float, an account has the drummer's own clue and every phrase so far.
spec fn Parade.is_account(self, place: Place, letters: [Letter]) -> Bool {
  if @stretch is some(stretch) {
    letters.size == stretch.plays.size + 4
      and letters[0].notice == :seated(place)
      and letters[1].notice == :set_off(@progress, stretch.parts)
      and letters[2].notice == briefing(stretch, @book.value, place)
      and (every at in 3..letters.size - 1 {
        letters[at].notice == hearing(stretch.parts, stretch.plays[..at - 2], @book.value)
      })
      and letters[letters.size - 1].notice == prompt(stretch, place)
  } else {
    letters.size == 2
      and letters[0].notice == :seated(place)
      and letters[1].notice == :resting(@crew.size, @progress)
  }
}

// At rest, a roll has the whole crew. On a moving float, it has every drummer, and the watchers up
// to its reader.
spec fn Parade.is_true_roll(self, roll: RollCall) -> Bool {
  stretch = @stretch else return not roll.is_moving and roll.statuses.size == @crew.size
  roll.is_moving
    and roll.statuses.size == max(stretch.parts.size, Int(roll.reader) + 1)
    and (every status in roll.statuses[stretch.parts.size..] { status is :watching })
    and every turn, part in stretch.parts {
      match roll.statuses[Int(part.place)] {
        :has_played => turn < stretch.plays.size
        :is_playing => turn == stretch.plays.size
        :still_to_play => turn > stretch.plays.size
        else => false
      }
    }
}

// One letter for each of the crew, in the order of their places.
spec fn Parade.is_round(self, letters: [Letter], notice_for: fn(Place) -> Notice) -> Bool {
  letters.size == @crew.size and every at, letter in letters {
    letter.to == @crew[at] and letter.notice == notice_for(Place.all[at])
  }
}

// Whether a drummer is still in the crew once the leavers from place `from` on have climbed down.
spec fn stays(crew: [DrummerId], leavers: [Place], drummer: DrummerId, from: Int) -> Bool {
  crew.find(drummer) is some(at) and (at < from or not leavers.any(place => Int(place) == at))
}

// The crew in the order of their places, once the leavers from place `from` on have climbed down.
spec fn crew_without(crew: [DrummerId], leavers: [Place], from: Int) -> [DrummerId] {
  decreases crew.size - from

  if from < 0 or from >= crew.size { return crew }
  rest = crew_without(crew, leavers, from + 1)
  if from >= rest.size or not leavers.any(place => Int(place) == from) { return rest }
  (rest[..from] + [rest[rest.size - 1]] + rest[from + 1..])[..rest.size - 1]
}

spec fn are_about_places(letters: [Letter]) -> Bool {
  every letter in letters { letter.notice is :left(_) | :moved(_, _) | :seated(_) }
}

// Every drummer has played, and each had a topic of their own.
spec fn is_complete(outcome: Outcome) -> Bool {
  outcome.plays.size == outcome.parts.size >= 1 and outcome.parts.all_distinct(part => part.topic)
}

spec fn reveals(outcome: Outcome, stretch: Stretch, plays: [Play]) -> Bool {
  outcome.street == stretch.hidden_street()
    and outcome.parts == stretch.parts
    and outcome.plays == plays
    and outcome.lean == lean_by_the_rules(outcome.street, plays)
    and not plays.is_empty()
    and outcome.apprenticed == apprenticed_with(stretch, plays)
}

// Those for whom an apprentice has played, once the last of `plays` has been added to a stretch.
spec fn apprenticed_with(stretch: Stretch, plays: [Play]) -> [Place] {
  if plays.last() is some(last) and stretch.leavers.has(last.place) {
    stretch.apprenticed + [last.place]
  } else {
    stretch.apprenticed
  }
}
