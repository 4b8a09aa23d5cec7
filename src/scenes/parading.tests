// Tests riding from corner to corner: the deal, the phrases and the lean.
import tasks
import server/scenarios { close }
import /src/main { with_server }
import ./client { catch_up, clue_lines, gather, players, receive, send, start_and_collect_clues }
import ./expected

test "three friends drum a stretch, and all see the same corner" with scenarios {
  with_server(() => {
    gather(3)
    expect send("Crane", "go\n").contains("> Your turn, Crane.")
    _ = send("Crane", "DON   ka\n")
    expect receive("Carp").contains("Crane: DON KA  (4 left; drums so far: 4 left)\n> Your turn")
    _ = send("Carp", "don don\n")
    catch_up(3)

    corner = send("Fox", "ka\n")
    expect corner.contains("What everybody knew:")
    expect receive("Crane") == corner and receive("Carp") == corner
  })
}

test "look shows a player the stretch so far, just as they first saw it" with scenarios {
  with_server(() => {
    gather(3)
    _ = send("Crane", "go\ndon ka\n")
    _ = send("Carp", "doko\n")
    seen = receive("Fox")
      .replace("Crane lifts the sticks...\n", "")
      .replace("Carp lifts the sticks...\n", "")
    expect seen.contains("Crane: DON KA") and seen.contains("Carp: DOKO")
    expect send("Fox", "look\n") == "You are Fox, at the back left of the float.\n{seen}"
    expect send("Fox", "join moon\n") == expected.already_aboard
  })
}

// This reads only what players are sent, and works from the rules in README.md.
fn lean_from_clues(briefings: [Text]) -> Int {
  told = clue_lines(briefings.join("")).join(" ")
  swing = if told.contains("uphill") { 1 } else if told.contains("downhill") { 5 } else { 3 }
  pushes = [
    ("turn left", swing),
    ("turn right", -swing),
    ("leans 2 left", -2),
    ("leans 1 left", -1),
    ("leans 1 right", 1),
    ("leans 2 right", 2),
    ("pushes 2 left", -2),
    ("pushes 2 right", 2),
    ("shoves 2 left", -2),
    ("shoves 2 right", 2),
  ]
  pushes.sum(((clue, push)) => if told.contains(clue) { push } else { 0 })
}

test "over a whole parade, each lean shown follows from the clues and phrases" with scenarios {
  with_server(() => {
    size = each(3, 4, 5)
    gather(size)
    phrases = [("ka", 1), ("don doko", 5), ("doko ka ka", 4), ("don don don doko", 11)]
    var lanterns = 40, shown = ""
    for corner in 0..8 {
      first = send("Crane", "go\n")
      briefings = [first] + players[1..size].map(player => receive(player))
      expect briefings.all(text => clue_lines(text).size == 1)

      var lean = lean_from_clues(briefings)
      for turn in 0..size {
        player = players[(corner + turn) % size]
        (phrase, weight) = phrases[(corner + 3 * turn) % 4]
        lean += if player == "Carp" or player == "Hare" { weight } else { -weight }
        shown = send(player, "{phrase}\n")
      }

      side = if lean < 0 { " left" } else if lean > 0 { " right" } else { "" }
      expect shown.contains("= lean {lean.abs()}{side}\n")
      expect shown.contains(if lean.abs() <= 1 { "UPRIGHT!" } else { "SPILL!" })
      lanterns = max(lanterns - max(lean.abs() - 1, 0), 0)
      catch_up(size)
    }

    expect shown.contains("You reach the shrine with {lanterns} of 40 lanterns.")
  })
}

// A crew of three has 30 streets, and 40 fair deals give about 22 different ones. They give 10 or
// fewer less than once in a hundred billion tries.
fn expect_varied_streets(next_street: fn() -> List<Text>) {
  var seen = Set<List<Text>>()
  for _ in 0..40 { seen.add(next_street()) }
  expect seen.size > 10
}

test "each corner has a street of its own, in this parade and the next" with scenarios {
  with_server(() => {
    gather(3)
    var corner = 0
    expect_varied_streets(() => {
      clues = start_and_collect_clues()
      for turn in 0..3 { _ = send(players[(corner + turn) % 3], "ka\n") }
      corner = (corner + 1) % 8
      clues
    })
  })
}

test "a new float doesn't start on the street that the last one of its name did" with scenarios {
  with_server(() => expect_varied_streets(() => {
    gather(3)
    clues = start_and_collect_clues()
    for player in players[..3] { close(player) }
    clues
  }))
}

test "when everyone says go and drums at once, one street is dealt and all hear the same"
    with scenarios {
  with_server(() => {
    gather(3)
    replies = simulate(only: [], () => tasks.map_index(3, i => send(players[i], "go\ndon\n")))
    heard = List.filled_by(3, i => replies[i] + receive(players[i]))
    for text in heard {
      expect clue_lines(text).size == 1 and text.count("Crane: DON") == 1
      expect text.count(": DON") == heard[0].count(": DON")
    }
  })
}

test "the crowd calls out at a heavy phrase, and roars at a heavier one" with scenarios {
  silence = "Carp lifts the sticks..."
  call = `  "Sore! Sore!" The lanterns jump on their hooks.`
  roar = `  The deck groans, and the crowd roars: "WASSHOI!"`
  (phrase, next_line) = each(
    ("don don", silence),
    ("don don ka", call),
    ("don don don", call),
    ("don don don ka", roar),
    ("don don don don", roar),
  )
  with_server(() => {
    gather(3)
    _ = send("Crane", "go\n")
    expect send("Crane", "{phrase}\n").lines()[1] == next_line
  })
}
