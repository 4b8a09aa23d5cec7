import random
import ./float { Busy }
import ./moves { Move }
import ./parade { Refusal }
import ./phrase { parse }
import ./route { Progress }
import ./street { Clue, Topic }
import ./stretch

fn empty_town() -> Town { Town { clock: TurnClock.new(3m) } }

test "floats are kept apart" {
  var town = empty_town(), tx = Tx.for_test()
  first = town.join(edit tx, "heron")
  _ = town.take_outbox(first.drummer)

  other = town.join(edit tx, "moon")
  expect town.take_outbox(other.drummer).text.starts_with("You are Crane")
  expect not town.has_output(first.drummer)

  _ = town.join(edit tx, "heron")
  expect town.take_outbox(first.drummer).text.starts_with("Carp climbs up")
}

test "a float goes when its last drummer does, and leaving twice does no harm" {
  var town = empty_town(), tx = Tx.for_test()
  first = town.join(edit tx, "heron")
  second = town.join(edit tx, "heron")
  town.leave(edit tx, first)
  town.leave(edit tx, first)
  expect town.floats.at("heron").parade.crew == [second.drummer]

  town.leave(edit tx, second)
  expect town.floats.is_empty() and town.outboxes.is_empty()
}

test "a moving float is forgotten as soon as everyone has left it, in any order" {
  var town = empty_town(), tx = Tx.for_test()
  var seats = List.filled_by(3, _ => town.join(edit tx, "heron"))
  town.go(edit tx, seats[0], 1)
  seats.push(town.join(edit tx, "heron"))
  while not seats.is_empty() {
    expect town.floats.has("heron")
    town.leave(edit tx, seats.remove(each(0..seats.size)))
  }

  expect town.floats.is_empty() and town.outboxes.is_empty()
  _ = tasks.sleep(3m)
  expect not town.ring_alarm(edit tx)
}

test "a drummer who never reads is cut off" {
  var town = empty_town(), tx = Tx.for_test()
  seat = town.join(edit tx, "heron")
  for _ in 0..1000 { town.answer(edit tx, seat, :look) }
  outbox = town.take_outbox(seat.drummer)
  goodbye = "You fell too far behind the parade.\n"
  expect outbox.is_last and outbox.text.ends_with(goodbye)
  expect outbox.text.size <= max_outbox_size + goodbye.size  // Only the goodbye may go over.
  expect 63 << 10 < outbox.text.size < 65 << 10
}

type Stranger = Int where 0 <= it < 4
type Pause = Int where 0 <= it <= 300  // In milliseconds.
type Regulars = Int where 1 <= it <= 4

// The crew is told the next street's name at each visit, and some names are longer than others.
type CornersTurned = Int where 0 <= it < 8

// Each stranger in `pattern` joins, or leaves if they're aboard. It repeats for long enough to fill
// an outbox.
test "however others come and go, a drummer who reads 1 KB a second is never cut off" (
  regulars: Regulars,
  corners: CornersTurned,
  pattern: [(Stranger, Pause); 5],
) {
  var town = empty_town(), tx = Tx.for_test(), strangers = Map<Stranger, Seat>()
  crew = List.filled_by(4, _ => town.join(edit tx, "heron"))
  for corner in 0..corners {
    town.go(edit tx, crew[0], 1)
    for turn in 0..4 { town.play(edit tx, crew[(corner + turn) % 4], parse("ka")) }
  }

  for seat in crew[regulars..] { town.leave(edit tx, seat) }
  _ = town.take_outbox(crew[0].drummer)

  var reading_until = Clock.monotonic()
  for step in 0..1000 {
    (stranger, pause) = pattern[step % 5]
    _ = tasks.sleep(Duration.from_ms(pause))
    if strangers.swap_remove(stranger) is some(seat) {
      town.leave(edit tx, seat)
    } else {
      strangers.put(stranger, town.join(edit tx, "heron")) catch _ {}
    }

    // As on a connection, the next outbox is only taken once the last has been read. A backlog that
    // stays this small can't be growing toward the 64 KB.
    if Clock.monotonic() >= reading_until {
      outbox = town.take_outbox(crew[0].drummer)
      expect outbox.text.size < 16 << 10
      reading_until = Clock.monotonic() + Duration.from_ms(outbox.text.size)
    }

    expect not town.outboxes.at(crew[0].drummer).is_last
  }
}

type Name = heron | moon
type Player = Int where 0 <= it < 8
type Rebuff = refused(Refusal) | busy

// Returns the seat, or else why there isn't one.
fn Town.try_join(edit self, edit tx: Tx, float: Str) -> (Seat?, Rebuff?) {
  seat = @join(edit tx, float) catch e {
    return match e {
      Refusal(refusal) => (none, Rebuff.refused(refusal))
      Busy(_) => (none, Rebuff.busy)
    }
  }

  (seat, none)
}

fn Town.make_move(edit self, edit tx: Tx, seat: Seat, move: Move) {
  match move {
    :come_or_leave => @leave(edit tx, seat)
    :go(seed) => @go(edit tx, seat, seed)
    :play(phrase) => @play(edit tx, seat, phrase)
    :ask(question) => @answer(edit tx, seat, question)
  } catch _ {}
}

data ModelFloat { parade: Parade, joins: Int = 0 }

// A plain town, in which no time passes. Parade's own claims and tests say what its letters should
// be, and this only works out what each drummer is owed.
type ModelTown { floats: Map<Text, ModelFloat> = Map(), owed: Map<DrummerId, Text> = Map() }

fn ModelTown.rebuff(self, name: Str) -> Rebuff? {
  float = try @floats.get(name)
  if float.parade.crew.size == 5 {
    return :refused(
      if float.parade.whose_turn() is none { :float_is_full } else { :full_and_moving }
    )
  }

  if float.joins == 20 { :busy } else { none }
}

fn ModelTown.join(edit self, seat: Seat) {
  is_new = not @floats.has(seat.float)
  @floats.get_or_insert(seat.float, ModelFloat { parade: Parade.new() }).joins += 1
  @make_move(seat, :come_or_leave)
  if is_new { @owe(seat.drummer, messages.new_float) }
}

fn ModelTown.make_move(edit self, seat: Seat, move: Move) {
  edit float = @floats.get(seat.float) else panic("a seat is on a float")
  letters = moves.make(edit float.parade, seat.drummer, move) catch _ { [] }
  if float.parade.crew.is_empty() { @floats.swap_remove(seat.float) }
  for letter in letters { @owe(letter.to, narration.text(letter.notice, 3m)) }
}

fn ModelTown.owe(edit self, drummer: DrummerId, text: Str) {
  @owed.get_or_insert(drummer, "").add(text)
}

// Returns none if the join is refused, which the town and the model have to agree on.
fn join_both(edit town: Town, edit tx: Tx, edit model: ModelTown, float: Name) -> Seat? {
  (seat, rebuff) = town.try_join(edit tx, float.name)
  expect rebuff == model.rebuff(float.name)
  model.join(try seat)
  seat
}

// Two crews of three set off, and one of them plays a phrase.
fn opening() -> List<(Player, Name, Move)> {
  var run = List<(Player, Name, Move)>()
  for player in 0..6 { run.push((player, Name.all[player % 2], :come_or_leave)) }
  run + [(0, :heron, :go(1)), (1, :moon, :go(2)), (0, :heron, :play(parse("don")))]
}

// A move's name is only used by a player who joins.
test "an outbox has its drummer's letters, in order, and nobody else's" (
  run: List<(Player, Name, Move)>,
) {
  var town = empty_town(), tx = Tx.for_test(), model = ModelTown {}, seats = Map<Player, Seat>()
  for (player, name, move) in opening() + run {
    if seats.get(player) is some(seat) {
      town.make_move(edit tx, seat, move)
      model.make_move(seat, move)
      if move is :come_or_leave { seats.swap_remove(player) }
    } else if move is :come_or_leave
        and join_both(edit town, edit tx, edit model, name) is some(seat) {
      seats[player] = seat
    }

    for _, seat in seats {
      expect town.outboxes.at(seat.drummer).text == (model.owed.get(seat.drummer) else "")
    }

    // Only the player who acted reads, so the others' letters pile up.
    if seats.get(player) is some(seat) {
      expect town.take_outbox(seat.drummer)
        == Outbox { text: model.owed.swap_remove(seat.drummer) else "" }
    }
  }
}

test "whoever joins a float that nobody is aboard is told that it's new, and nobody else ever is" (
  steps: List<(Player, Name, Bool)>,
) {
  var town = empty_town(), tx = Tx.for_test(), seats = Map<Player, Seat>()
  for (player, name, sets_off) in steps {
    var starter: Player? = none
    if seats.swap_remove(player) is some(seat) {
      if sets_off {
        town.go(edit tx, seat, 1) catch _ {}
      }

      town.leave(edit tx, seat)
    } else {
      if not seats.any((_, seat) => seat.float == name.name) { starter = player }
      seats.put(player, town.join(edit tx, name.name)) catch _ {}
    }

    for reader, seat in seats {
      town.answer(edit tx, seat, :look)
      told = town.take_outbox(seat.drummer).text.count("This float is new.")
      expect told == if reader == starter { 1 } else { 0 }
    }
  }
}

// The model keeps the time of every join that each float has taken.
test "a float with room takes a join unless it took 20 in the last five seconds" {
  var town = empty_town(), tx = Tx.for_test(), rng = random.new(each(0..4))
  var seats = List<Seat>(), taken = List<(Text, MonotonicTime)>(), answers = List<Rebuff?>()
  for _ in 0..2000 {
    _ = tasks.sleep(if rng.below(200) == 0 { 4s } else { 25ms * rng.below(3) })
    float = Name.all[rng.below(2)].name
    aboard = seats.count(seat => seat.float == float)
    if rng.below(9) < 4 and seats.find_where(seat => seat.float == float) is some(at) {
      town.leave(edit tx, seats.remove(at))
      if aboard == 1 { taken.retain(join => join.0 != float) }
      continue
    }

    now = Clock.monotonic()
    recent = taken.count(join => join.0 == float and now - join.1 < 5s)
    expected: Rebuff? = if aboard == 5 {
      :refused(:float_is_full)
    } else if recent == 20 {
      :busy
    } else {
      none
    }

    for seat in seats { _ = town.take_outbox(seat.drummer) }
    before = copy town.floats.get(float)?.parade

    (seated, rebuff) = town.try_join(edit tx, float)
    expect rebuff == expected
    answers.push_unique(rebuff)
    if seated is some(seat) {
      seats.push(seat)
      taken.push((float, now))
    } else {
      expect town.floats.get(float)?.parade == before
      expect not seats.any(seat => town.has_output(seat.drummer))
    }

    expect town.outboxes.size() == seats.size
  }

  expect answers.size == 3
}

test "a float keeps its lanterns while anyone is aboard, and starts afresh after that" {
  var town = empty_town(), tx = Tx.for_test()
  seats = List.filled_by(3, _ => town.join(edit tx, "heron"))
  town.go(edit tx, seats[0], 1)
  for at, seat in seats {
    town.play(edit tx, seat, Phrase {
      strokes: if at == 1 { [:ka] } else { [:don, :don, :don, :don] },
    })
  }

  spilled = town.floats.at("heron").parade.progress
  expect spilled.corner == 1 and spilled.lanterns < 40
  latecomer = town.join(edit tx, "heron")
  for seat in seats { town.leave(edit tx, seat) }
  expect town.floats.at("heron").parade.progress == spilled

  town.leave(edit tx, latecomer)
  _ = town.join(edit tx, "heron")
  expect town.floats.at("heron").parade.progress == Progress { corner: 0, lanterns: 40 }
}

test "a drummer who has run out of time can't act on their float, or on the next of its name" {
  var town = empty_town(), tx = Tx.for_test()
  seats = List.filled_by(4, _ => town.join(edit tx, "heron"))
  town.go(edit tx, seats[0], 1)

  // They're the first to play or the last, or they're followed by everyone and a new crew.
  (late, is_forgotten) = each((0, false), (3, false), (0, true))
  for seat in seats[..late] { town.play(edit tx, seat, Phrase { strokes: [:don] }) }
  _ = tasks.sleep(3m)
  expect List.filled_by(3, _ => town.ring_alarm(edit tx)) == [true, true, false]
  if is_forgotten {
    for seat in seats[1..] { town.leave(edit tx, seat) }
    for _ in 0..each(0, 3) { _ = town.join(edit tx, "heron") }
  }

  before = copy town.floats.get("heron")?.parade
  town.play(edit tx, seats[late], Phrase { strokes: [:don] })
  town.go(edit tx, seats[late], 2)
  town.answer(edit tx, seats[late], :look)
  town.answer(edit tx, seats[late], :crew)
  town.answer(edit tx, seats[late], :book(none))
  outbox = town.take_outbox(seats[late].drummer)
  expect outbox.is_last and outbox.text.ends_with(messages.out_of_time)

  town.leave(edit tx, seats[late])
  expect town.floats.get("heron")?.parade == before and not town.outboxes.has(seats[late].drummer)
}

// Starts a stretch of three drummers, with a seed that deals these clues in the order of play.
fn Town.set_off_on(edit self, edit tx: Tx, seat: Seat, clues: [Clue]) {
  corner = @floats.at(seat.float).parade.progress.corner % 8
  for seed in 0..10_000 {
    var rng = random.new(seed)
    dealt = stretch.deal(3, corner, edit rng)
    if dealt.parts.filter_map(part => dealt.view(part.place)?.clue) == clues {
      return @go(edit tx, seat, u64(seed))
    }
  }

  panic("no seed deals those clues")
}

// Empties these outboxes, and returns the reminders that each had, with their lines joined up.
fn Town.take_reminders(edit self, seats: [Seat]) -> List<List<Text>> {
  seats.map(seat => reminders_in(@take_outbox(seat.drummer).text))
}

fn reminders_in(text: Str) -> List<Text> {
  lines = text.lines()
  var found = List<Text>()
  for at, line in lines {
    if line.contains(" before, ") { found.push("{line.trim()} {lines[at + 1].trim()}") }
  }

  found
}

fn for_clue(phrases: Str) -> Text {
  "What we've played for this clue before, newest first: {phrases}"
}

fn for_phrase(opening: Str, topic: Str, clues: Str) -> Text {
  "We've opened with \"{opening}\" before, when the {topic} was: {clues}"
}

fn each_of(count: Size, reminder: Text) -> List<List<Text>> {
  List.filled_by(count, _ => [reminder])
}

// Returns what the book says below its heading, or that it has nothing to show.
fn Town.book_lines(edit self, edit tx: Tx, seat: Seat, topic: Topic? = none) -> List<Text> {
  _ = @take_outbox(seat.drummer)
  @answer(edit tx, seat, :book(topic))
  shown = @take_outbox(seat.drummer).text
  shown.lines().filter(line => not line.starts_with("Our phrase book")).map(line => Text(line))
}

test "a crew fills its book over four stretches, and is reminded of it" {
  var town = empty_town(), tx = Tx.for_test()
  var crew = List.filled_by(3, _ => town.join(edit tx, "heron"))
  [crane, carp, fox] = copy crew else panic("three joined")

  // On Ropemakers' Row, there's nothing to remember until the corner.
  town.set_off_on(edit tx, crane, [:slope(:downhill), :turn(:left), :tilt(1)])
  town.play(edit tx, crane, parse("don ka"))
  town.play(edit tx, carp, parse("doko"))
  expect town.take_reminders(crew) == [[], [], []]
  expect town.book_lines(edit tx, carp) == ["The phrase book is empty. It fills at each corner."]
  town.play(edit tx, fox, parse("don ka"))
  for seat in crew {
    seen = town.take_outbox(seat.drummer).text
    expect seen.contains("= lean 0\n") and seen.count("Type book") == 1 and reminders_in(seen) == []
  }

  expect town.book_lines(edit tx, fox) == ["slope downhill  don ka", "turn  left      doko"]
  expect town.book_lines(edit tx, fox, :tilt) == ["The phrase book has nothing on the tower yet."]

  // In Eel Market, Carp has a clue that's in the book.
  town.set_off_on(edit tx, crane, [:slope(:downhill), :turn(:right), :tilt(0)])
  expect town.take_reminders(crew) == [[], [for_clue("don ka")], []]
  town.play(edit tx, carp, parse("don ka don"))
  expect town.take_reminders(crew) == each_of(3, for_phrase("don ka", "slope", "downhill (once)"))
  town.play(edit tx, fox, parse("ka"))
  town.play(edit tx, crane, parse("don don"))
  spilled = town.take_outbox(crane.drummer).text
  expect spilled.contains("= lean 5 left\n") and not spilled.contains("book")
  expect town.take_reminders(crew) == [[], [], []]
  downhill: List<Text> = [
    "slope downhill  don ka don           Carp    spill",
    "                don ka               Crane   upright",
  ]
  expect town.book_lines(edit tx, crane, :slope) == downhill

  // In Bathhouse Lane, Carp is last, and an apprentice plays for Crane.
  town.set_off_on(edit tx, crane, [:slope(:level), :tilt(-2), :turn(:left)])
  expect town.take_reminders(crew) == [[], [], []]
  town.leave(edit tx, crane)
  town.play(edit tx, fox, parse("don doko"))
  expect town.take_reminders([carp, fox])
    == each_of(2, for_phrase("don", "slope", "downhill (twice)"))
  town.play(edit tx, carp, parse("doko doko"))
  moved = town.take_outbox(fox.drummer).text
  expect moved.contains("= lean 1 left\n") and moved.contains("You are Crane")
  expect reminders_in(moved) == []
  expect town.book_lines(edit tx, carp, :slope)
    == [Text("slope level     don doko             Fox     upright")] + downhill

  // A newcomer has the whole book.
  newcomer = town.join(edit tx, "heron")
  crew = [fox, carp, newcomer]
  expect town.book_lines(edit tx, newcomer) == [
    "slope level     don doko",
    "slope downhill  don ka don | don ka",
    "turn  left      doko",
    "turn  right     ka",
  ]

  // On Seven Cats Bridge, an apprentice's ka gets the same reminder as a drummer's.
  town.set_off_on(edit tx, carp, [:turn(:left), :slope(:uphill), :tilt(0)])
  expect town.take_reminders(crew) == [[for_clue("doko")], [], []]
  if each(true, false) { town.leave(edit tx, fox) } else { town.play(edit tx, fox, parse("ka")) }
  (phrase, second) = each(
    ("don don", for_phrase("don", "slope", "downhill (twice), level (once)")),
    ("don doko ka", for_phrase("don doko", "slope", "level (once)")),
  )
  town.play(edit tx, carp, parse(phrase))
  both: List<Text> = [for_phrase("ka", "turn", "right (once)"), second]
  expect town.take_reminders([carp, newcomer]) == [both, both]
  town.answer(edit tx, newcomer, :look)
  watcher = town.join(edit tx, "heron")
  expect town.take_reminders([carp, newcomer, watcher]) == [[], both, both]
}

test "a book lasts into the next parade, where old entries fade, and look repeats both reminders" {
  var town = empty_town(), tx = Tx.for_test()
  crew = List.filled_by(3, _ => town.join(edit tx, "heron"))

  // The turn's drummer plays last in the first three stretches, and first in the other seven.
  played: List<Str> = ["ka", "ka", "ka", "ka", "doko", "don", "ka ka", "don", "don", "ka doko"]
  for count, phrase in played {
    var clues: List<Clue> = [:turn(:left), :slope(:level), :tilt(0)]
    if count < 3 { clues.reverse() }
    town.set_off_on(edit tx, crew[0], clues)
    for turn in 0..3 {
      town.play(edit tx, crew[(count % 8 + turn) % 3], parse(phrase))
    }
  }

  expect town.book_lines(edit tx, crew[2]).has("turn  left      ka doko | don | don")
  expect town.book_lines(edit tx, crew[2], :turn).map(line => line[16..36].trim())
    == ["ka doko", "don", "don", "ka ka", "don", "doko"]

  town.set_off_on(edit tx, crew[0], [:turn(:left), :slope(:level), :tilt(0)])
  town.play(edit tx, crew[2], parse("ka"))
  both: List<Text> = [for_clue("ka doko | don | don"), for_phrase("ka", "turn", "left (twice)")]
  expect town.take_reminders(crew[2..]) == [both]
  town.answer(edit tx, crew[2], :look)
  expect town.take_reminders(crew[2..]) == [both]
}
