// Tests that there's no chat, and that a clue stays secret until the corner.
import server/scenarios { close, write_bytes }
import /src/main { with_server }
import ./client { catch_up, clue_lines, gather, players, receive, send }

test "there is no chat: the crew hears nothing but a phrase in its turn" with scenarios {
  with_server(() => {
    gather(3)
    _ = send("Crane", "go\n")
    catch_up(3)
    long_line = "don ".repeat(5000)
    for line in [
      "left!",
      "don left",
      "ka ka ka ka ka",
      long_line,
      "join left",
      "go",
      "look",
      "crew",
      "crew all",
      "book",
      "book slope",
      "book left",
      "help",
    ] {
      expect send("Crane", "{line}\n") != ""
      expect receive("Carp") == ""
    }

    expect write_bytes("Crane", [0xff, 0, 0x1b, '\n'], 1s).bytes().starts_with("That line isn't")
    expect write_bytes("Crane", [0, 0x1b, '\n'], 1s).bytes().starts_with("A drum can only")
    expect send("Fox", "don\n") == "It isn't your turn. Nobody heard that.\n"
    expect receive("Carp") == ""

    _ = send("Crane", "  dOn\t ka \ndoko\n")
    expect receive("Fox")
      == "Crane: DON KA  (4 left; drums so far: 4 left)\nCarp lifts the sticks...\n"
  })
}

test "a drummer can't signal to the crew by coming and going on a spare connection" with scenarios {
  with_server(() => {
    gather(3)
    _ = send("Crane", "go\n")
    catch_up(3)
    for _ in 0..3 {
      expect send("spare", "join heron\n").contains("You're watching")
      close("spare")
    }

    expect receive("Fox") == ""
  })
}

test "a float's name reaches nobody, however it's typed" with scenarios {
  with_server(() => {
    gather(2)
    _ = receive("Fox")
    aboard = "> 3 aboard. Anyone can type go to start down Ropemakers' Row.\n"
    expect send("Fox", "JOIN   hErOn \n") == "You are Fox, at the back left of the float.\n{aboard}"
    expect receive("Crane") == "Fox climbs up to the back left.\n{aboard}"
  })
}

// Plays a new float up to its last phrase, with a watcher, some refusals and a look by everyone.
// Returns all that each of the four was sent.
fn transcripts_before_the_corner() -> List<Text> {
  gather(3)
  _ = receive("Hare")
  var heard = List.filled(4, Text(""))
  for (at, lines) in [
    (0, "go\n"),
    (2, "don\ngo\n"),
    (0, "don ka\n"),
    (3, "join heron\nka\n"),
    (1, "doko\n"),
  ] {
    heard[at].add(send(players[at], lines))
    for other in 0..4 { heard[other].add(receive(players[other])) }
  }

  for at in 0..4 { heard[at].add(send(players[at], "look\n")) }
  for player in players[..4] { close(player) }
  heard
}

test "before the corner, what a player is sent depends on no clue but their own" with scenarios {
  with_server(() => {
    var first_seen = Map<(Int, Text), Text>(), repeats = 0
    for _ in 0..30 {
      for at, heard in transcripts_before_the_corner() {
        clues = Set.of(clue_lines(heard))
        expect clues.size == if at == 3 { 0 } else { 1 }

        entitled_to = heard.lines().filter(line => line.contains(" knows ") or clues.has(line))
        key = (at, entitled_to.join("\n"))
        if first_seen.has(key) { repeats += 1 }
        expect first_seen.get_or_insert(key, heard) == heard
      }
    }

    // The watcher can only tell 6 deals apart, and each drummer 20.
    expect repeats >= 4 * 30 - 6 - 3 * 20
  })
}
