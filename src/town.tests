import ./route { Progress }

fn empty_town() -> Town { Town { clock: TurnClock.new(3m) } }

test "floats are kept apart" {
  var town = empty_town(), tx = Tx.for_test()
  first = town.join(edit tx, "heron")
  _ = town.take_outbox(first.drummer)

  other = town.join(edit tx, "moon")
  expect town.take_outbox(other.drummer).text.starts_with("You are Crane")
  expect not town.has_output(first.drummer)

  _ = town.join(edit tx, "heron")
  expect town.take_outbox(first.drummer).text.starts_with("Carp climbs up")
}

test "a float goes when its last drummer does, and leaving twice does no harm" {
  var town = empty_town(), tx = Tx.for_test()
  first = town.join(edit tx, "heron")
  second = town.join(edit tx, "heron")
  town.leave(edit tx, first)
  town.leave(edit tx, first)
  expect town.floats.at("heron").crew == [second.drummer]

  town.leave(edit tx, second)
  expect town.floats.is_empty() and town.outboxes.is_empty()
}

test "a moving float is forgotten as soon as everyone has left it, in any order" {
  var town = empty_town(), tx = Tx.for_test()
  var seats = List.filled_by(3, _ => town.join(edit tx, "heron"))
  town.go(edit tx, seats[0], 1)
  seats.push(town.join(edit tx, "heron"))
  while not seats.is_empty() {
    expect town.floats.has("heron")
    town.leave(edit tx, seats.remove(each(0..seats.size)))
  }

  expect town.floats.is_empty() and town.outboxes.is_empty()
  _ = tasks.sleep(3m)
  expect not town.ring_alarm(edit tx)
}

test "a drummer who never reads is cut off" {
  var town = empty_town(), tx = Tx.for_test()
  seat = town.join(edit tx, "heron")
  for _ in 0..1000 { town.look(edit tx, seat) }
  outbox = town.take_outbox(seat.drummer)
  expect outbox.is_last and outbox.text.ends_with("You fell too far behind the parade.\n")
  expect outbox.text.size <= max_outbox_size + 36
  expect 63 << 10 < outbox.text.size < 65 << 10
}

type Name = heron | moon
type Player = Int where 0 <= it < 8
type Step = come_or_leave(Name) | go(seed: u64) | look | book(Topic?) | play(Phrase)

// Parade's own claims and tests say what its letters should be. This follows them to the outboxes.
test "an outbox has its drummer's letters, in order, and nobody else's" (
  steps: List<(Player, Step)>,
) {
  var town = empty_town(), tx = Tx.for_test()
  var parades = Map<Text, Parade>(), seats = Map<Player, Seat>(), owed = Map<DrummerId, Text>()
  var opening = List<(Player, Step)>()
  for player in 0..6 { opening.push((player, :come_or_leave(Name.all[player % 2]))) }
  opening += [(0, :go(1)), (1, :go(2)), (0, :play(Phrase { strokes: [:don] }))]

  for (player, step) in opening + steps {
    var letters = List<Letter>()
    if seats.get(player) is some(seat) {
      edit parade = parades.get_or_insert(seat.float, Parade.new())
      match step {
        :come_or_leave(_) => {
          town.leave(edit tx, seat)
          letters = parade.leave(seat.drummer)
          seats.swap_remove(player)
        }
        :go(seed) => {
          town.go(edit tx, seat, seed) catch _ {}
          letters = parade.go(seed) catch _ { [] }
        }
        :look => {
          town.look(edit tx, seat)
          letters = parade.look(seat.drummer)
        }
        :book(topic) => {
          town.read_book(edit tx, seat, topic)
          letters = parade.read_book(seat.drummer, topic)
        }
        :play(phrase) => {
          town.play(edit tx, seat, phrase) catch _ {}
          letters = parade.play(seat.drummer, phrase) catch _ { [] }
        }
      }

      while parade.stand_in() is some(more) { letters += more }
      if parade.crew.is_empty() { parade = Parade.new() }
    } else if step is :come_or_leave(name) {
      edit parade = parades.get_or_insert(name.name, Parade.new())
      if parade.crew.size == 5 {
        expect town.join(edit tx, name.name) fails :float_is_full
      } else {
        seat = town.join(edit tx, name.name)
        letters = parade.join(seat.drummer)
        seats[player] = seat
      }
    }

    // Only the player who acted reads, so the others' letters pile up.
    for letter in letters {
      owed.get_or_insert(letter.to, "").add(narration.text(letter.notice, 3m))
    }

    for _, seat in seats {
      expect town.outboxes.at(seat.drummer).text == (owed.get(seat.drummer) else "")
    }

    if seats.get(player) is some(seat) {
      expect town.take_outbox(seat.drummer)
        == Outbox { text: owed.swap_remove(seat.drummer) else "" }
    }
  }
}

test "a float keeps its lanterns while anyone is aboard, and starts afresh after that" {
  var town = empty_town(), tx = Tx.for_test()
  seats = List.filled_by(3, _ => town.join(edit tx, "heron"))
  town.go(edit tx, seats[0], 1)
  for at, seat in seats {
    town.play(edit tx, seat, Phrase {
      strokes: if at == 1 { [:ka] } else { [:don, :don, :don, :don] },
    })
  }

  spilled = town.floats.at("heron").progress
  expect spilled.corner == 1 and spilled.lanterns < 40
  latecomer = town.join(edit tx, "heron")
  for seat in seats { town.leave(edit tx, seat) }
  expect town.floats.at("heron").progress == spilled

  town.leave(edit tx, latecomer)
  _ = town.join(edit tx, "heron")
  expect town.floats.at("heron").progress == Progress { corner: 0, lanterns: 40 }
}

test "a drummer who has run out of time can't act on their float, or on the next of its name" {
  var town = empty_town(), tx = Tx.for_test()
  seats = List.filled_by(4, _ => town.join(edit tx, "heron"))
  town.go(edit tx, seats[0], 1)

  // They're the first to play or the last, or they're followed by everyone and a new crew.
  (late, is_forgotten) = each((0, false), (3, false), (0, true))
  for seat in seats[..late] { town.play(edit tx, seat, Phrase { strokes: [:don] }) }
  _ = tasks.sleep(3m)
  expect List.filled_by(3, _ => town.ring_alarm(edit tx)) == [true, true, false]
  if is_forgotten {
    for seat in seats[1..] { town.leave(edit tx, seat) }
    for _ in 0..each(0, 3) { _ = town.join(edit tx, "heron") }
  }

  before = copy town.floats.get("heron")
  town.play(edit tx, seats[late], Phrase { strokes: [:don] })
  town.go(edit tx, seats[late], 2)
  town.look(edit tx, seats[late])
  town.read_book(edit tx, seats[late], none)
  outbox = town.take_outbox(seats[late].drummer)
  expect outbox.is_last and outbox.text.ends_with(help.out_of_time)

  town.leave(edit tx, seats[late])
  expect town.floats.get("heron") == before and not town.outboxes.has(seats[late].drummer)
}
