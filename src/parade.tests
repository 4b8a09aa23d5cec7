import ./language
import ./model { Deal, Model }
import ./moves { Move, let_apprentices_play }
import ./phrase { Stroke, parse }
import ./place { CrewSize }
import ./street { Clue }
import ./stretch { View }

// Drummer 0 is the Crane, drummer 1 is the Carp, and so on.
fn crew_of(size: Int) -> Parade {
  var parade = Parade.new()
  for id in 0..size { _ = parade.join(DrummerId(id)) }
  parade
}

// Plays one stretch, in which each drummer goes only by the letter that says it's their turn.
fn Parade.ride(edit self, choose: fn(View) -> Phrase, seed: u64 = 1) {
  var letters = @go(seed)
  while letters.first_where(letter => letter.notice is :your_turn(_)) is some(letter) {
    :your_turn(view) = letter.notice else panic("it was just found")
    letters = @play(letter.to, choose(view))
  }
}

fn notices_to(drummer: DrummerId, letters: [Letter]) -> List<Notice> {
  letters.filter(letter => letter.to == drummer).map(letter => letter.notice)
}

test "a float takes three to five drummers" {
  var pair = crew_of(2), full = crew_of(5)
  expect pair.go(1) fails :too_few
  expect full.join(DrummerId(5)) fails :float_is_full
}

test "a phrase is only taken in its drummer's turn" {
  var parade = crew_of(3)
  expect parade.play(DrummerId(0), parse("don")) fails :not_moving
  _ = parade.go(1)
  expect parade.go(1) fails :already_moving
  expect parade.play(DrummerId(1), parse("don")) fails :out_of_turn
  _ = parade.play(DrummerId(0), parse("don"))
  expect parade.play(DrummerId(0), parse("don")) fails :out_of_turn
}

test "a crew with a language keeps every lantern" (size: CrewSize, seeds: [u64; 8]) {
  var parade = crew_of(size)
  for seed in seeds { parade.ride(language.choose_phrase, seed) }
  expect parade.progress == Progress { corner: 8, lanterns: 40 }
}

test "a crew that spills every lantern still reaches the shrine, and can parade again" {
  var parade = crew_of(3)
  for seed in 0..8 { parade.ride(_ => parse("don don don don"), u64(seed)) }
  expect parade.progress == Progress { corner: 8, lanterns: 0 }
  _ = parade.go(1)
  expect parade.progress == Progress { corner: 0, lanterns: 40 }
}

test "a latecomer watches until the corner, and is then dealt in" {
  var parade = crew_of(3)
  _ = parade.go(1)
  late = DrummerId(3)
  expect parade.join(late).has(Letter { to: late, notice: :watching })
  expect parade.play(late, parse("ka")) fails :out_of_turn
  for id in 0..3 { _ = parade.play(DrummerId(id), parse("ka")) }
  expect parade.go(1).any(letter => letter.to == late and letter.notice is :told(_, _))
}

test "a drummer who leaves keeps their place until the corner, and then the last place fills it" {
  var parade = crew_of(4)
  _ = parade.go(1)
  expect parade.leave(DrummerId(1)) == [] and parade.stand_in() is none
  _ = parade.play(DrummerId(0), parse("don"))

  var stayed = crew_of(4)
  _ = stayed.go(1)
  _ = stayed.play(DrummerId(0), parse("don"))
  expect parade.stand_in() == stayed.play(DrummerId(1), parse("ka"))

  _ = parade.play(DrummerId(2), parse("don"))
  expect notices_to(DrummerId(3), parade.play(DrummerId(3), parse("don"))) is [
    :played(_, _),
    :turned(_, _, _, _),
    :left(:carp),
    :moved(:hare, :carp),
    :seated(:carp),
    :resting(3, _),
  ]
  parade.ride(language.choose_phrase)
  expect parade.progress.corner == 2
}

test "nobody is told when a watcher leaves, and the turn stays where it was" {
  var parade = crew_of(3)
  _ = parade.go(1)
  _ = parade.join(DrummerId(3))
  expect parade.leave(DrummerId(3)) == []
  _ = parade.play(DrummerId(0), parse("ka"))
}

test "a watcher who moves up a place is told so, and nobody else is" {
  var parade = crew_of(3)
  _ = parade.go(1)
  for id in 3..5 { _ = parade.join(DrummerId(id)) }
  expect parade.leave(DrummerId(3)) == [Letter { to: DrummerId(4), notice: :seated(:hare) }]
}

test "the crew is told of a watcher at the corner, before any leaver climbs down" {
  var parade = crew_of(3)
  _ = parade.go(1)
  _ = parade.join(DrummerId(3))
  for id in 0..2 { _ = parade.play(DrummerId(id), parse("ka")) }
  var deserted = copy parade
  expect notices_to(DrummerId(0), parade.play(DrummerId(2), parse("ka")))
    is [:played(_, _), :turned(_, _, _, _), :joined(:hare), :resting(4, _)]

  _ = deserted.leave(DrummerId(2))
  expect notices_to(DrummerId(0), let_apprentices_play(edit deserted)) is [
    :played(_, _),
    :turned(_, _, _, _),
    :joined(:hare),
    :left(:fox),
    :moved(:hare, :fox),
    :resting(3, _),
  ]
}

test "look repeats a drummer's clue and every phrase so far, to that drummer alone" {
  var parade = crew_of(3)
  _ = parade.go(1)
  _ = parade.play(DrummerId(0), parse("don ka"))
  _ = parade.play(DrummerId(1), parse("doko"))
  plays: List<Play> = [
    Play { place: :crane, phrase: parse("don ka") },
    Play { place: :carp, phrase: parse("doko") },
  ]
  view = parade.stretch?.view(:fox) else panic("Fox has a part")
  expect parade.look(DrummerId(2))
    == [
      Notice.seated(:fox),
      :set_off(Progress {}, view.parts),
      :told(view, []),
      :played([plays[0]], none),
      :played(plays, none),
      :your_turn(view),
    ].map(notice => Letter { to: DrummerId(2), notice })
}

test "coming and going doesn't bring a lantern back" {
  var parade = crew_of(3)
  parade.ride(_ => parse("don don don don"))
  spilled = parade.progress
  expect spilled.lanterns < 40
  expect parade.join(DrummerId(3)).has(Letter { to: DrummerId(3), notice: :resting(4, spilled) })
  _ = parade.go(2)
  _ = parade.join(DrummerId(4))
  _ = parade.leave(DrummerId(0))
  expect parade.go(3) fails :already_moving
  expect parade.progress == spilled
}

fn begins_book(letters: [Letter]) -> Bool {
  letters.any(letter => letter.notice is :turned(_, _, _, true))
}

test "the crew is told about the book by the first reveal that puts something in it" {
  var parade = crew_of(3)
  _ = parade.go(1)
  for id in 0..2 { _ = parade.leave(DrummerId(id)) }
  _ = let_apprentices_play(edit parade)
  expect not begins_book(parade.play(DrummerId(2), parse("don"))) and parade.book.is_empty()

  for id in 3..5 { _ = parade.join(DrummerId(id)) }
  for is_first in [true, false] {
    var letters = parade.go(1)
    while parade.whose_turn() is some(drummer) { letters = parade.play(drummer, parse("don")) }
    expect begins_book(letters) == is_first
  }
}

type Drummer = Int where 0 <= it < 6

// Someone who isn't aboard can only join, and a leaver comes back under a new id.
fn Parade.is_open_to(self, drummer: DrummerId, move: Move) -> Bool {
  @is_aboard(drummer) or (move is :come_or_leave and not @crew.has(drummer))
}

// Makes a move, and checks its letters against the clues that drummers were told in this stretch.
fn follow_clues(
  edit parade: Parade,
  edit clues: Map<DrummerId, Clue>,
  drummer: DrummerId,
  move: Move,
) {
  if not parade.is_open_to(drummer, move) { return }
  before = copy parade.crew
  letters = moves.make(edit parade, drummer, move) catch _ { [] }

  // Leavers only climb down after the reveal.
  turned = letters.any(letter => letter.notice is :turned(_, _, _, _))
  crew = if turned { before } else { copy parade.crew }
  for letter in letters {
    expect crew.has(letter.to)
    match letter.notice {
      :told(view, _) | :your_turn(view) => {
        expect crew[Int(view.place)] == letter.to
        expect clues.get_or_insert(letter.to, view.clue) == view.clue
      }
      :turned(outcome, _, _, _) => {
        expect outcome.plays.size == clues.size
        for part in outcome.parts {
          expect clues.get(crew[Int(part.place)]) == outcome.street.clue(part.topic)
        }

        expect parade.crew.all(to => letters.has(Letter { to, notice: letter.notice }))
      }
      else => {}
    }
  }

  if parade.stretch is none { clues.clear() }
}

// After each run of moves, the whole crew tries a phrase, so that the float gets to its corners.
test "whoever comes and goes, each clue reaches one drummer, and the whole crew sees it revealed" (
  size: CrewSize,
  seed: u64,
  rounds: List<(List<(Drummer, Move)>, Phrase)>,
) {
  var parade = crew_of(size), clues = Map<DrummerId, Clue>()
  follow_clues(edit parade, edit clues, DrummerId(0), :go(seed))
  for (run, phrase) in rounds {
    for (id, move) in run { follow_clues(edit parade, edit clues, DrummerId(id), move) }
    for drummer in copy parade.crew {
      follow_clues(edit parade, edit clues, drummer, :play(phrase))
    }
  }
}

// Finds out what a moving float was dealt, by playing a copy of its stretch to the corner.
fn Parade.peek(self) -> Deal {
  var stretch = @stretch else panic("the float should be moving")
  while stretch.next_to_play() is some(place) { stretch.play(place, parse("ka")) }
  outcome = stretch.outcome() else panic("everyone has played")
  Deal { street: outcome.street, topics: outcome.parts.map(part => part.topic) }
}

// Makes one move on both floats, which have to refuse it alike or tell everyone the same.
fn compare(edit parade: Parade, edit model: Model, drummer: DrummerId, move: Move) {
  is_aboard = model.is_aboard(drummer)
  expect parade.is_aboard(drummer) == is_aboard
  if not parade.is_open_to(drummer, move) { return }

  var refusal: Refusal? = none, expected_refusal: Refusal? = none
  letters = moves.make(edit parade, drummer, move) catch e {
    refusal = e
    []
  }

  match move {
    :come_or_leave => if is_aboard { model.leave(drummer) } else { model.join(drummer) }
    :go(_) => model.go(() => parade.peek())
    :play(phrase) => model.play(drummer, phrase)
    :ask(:look) => model.look(drummer)
    :ask(:crew) => model.call_roll(drummer)
    :ask(:book(topic)) => model.read_book(drummer, topic)
  } catch e {
    expected_refusal = e
  }

  expect refusal == expected_refusal
  expect parade.crew == model.crew and parade.progress == model.progress
  expect parade.whose_turn() == model.whose_turn()
  for id in 0..6 {
    expect notices_to(DrummerId(id), letters) == model.take_unread(DrummerId(id))
  }
}

test "a float tells each drummer just what the model does" (
  size: CrewSize,
  run: List<(Drummer, Move)>,
) {
  var parade = Parade.new(), model = Model.new()
  for id in 0..size {
    compare(edit parade, edit model, DrummerId(id), :come_or_leave)
  }

  for (id, move) in run { compare(edit parade, edit model, DrummerId(id), move) }
}

// Generated lists seldom get past the first corner, so here most steps move the parade on.
test "a float agrees with the model over many parades, as drummers come and go" {
  var rng = random.new(each(0..4)), parade = Parade.new(), model = Model.new(), shrines = 0
  for step in 0..1500 {
    anyone = DrummerId(rng.below(6))
    phrase = Phrase { strokes: List.filled_by(rng.between(1, 4), _ => Stroke.all[rng.below(3)]) }
    (drummer, move) = match rng.below(20) {
      0 => (anyone, Move.come_or_leave)
      1..=4 if not model.crew.has(anyone) and model.crew.size < 3 => (anyone, Move.come_or_leave)
      1..=3 => (anyone, Move.ask(:look))
      4..=8 => (anyone, Move.go(rng.next()))
      9..=10 => (anyone, Move.play(phrase))
      else => (model.whose_turn() else anyone, Move.play(phrase))
    }

    corner = model.progress.corner
    compare(edit parade, edit model, drummer, move)
    compare(edit parade, edit model, anyone, :ask(:book(Topic.all.get(step % 6))))
    compare(edit parade, edit model, anyone, :ask(:crew))
    if corner == 7 and model.progress.corner == 8 { shrines += 1 }
  }

  expect shrines >= 5
}
