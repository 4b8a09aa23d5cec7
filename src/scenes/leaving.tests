// Tests quitting and dropped connections, and the apprentices who play for leavers.
import server/scenarios { close, write_bytes }
import /src/main { with_server }
import ./client {
  apprentice_lines, board, catch_up, clue_lines, gather, players, receive, send,
  start_and_collect_clues,
}
import ./expected

test "quit closes the connection and frees the place" with scenarios {
  with_server(() => {
    _ = receive("passer-by")
    expect write_bytes("passer-by", "quit\n", 1s).is_closed()

    gather(3)
    expect write_bytes("Fox", "quit left\nquit\n", 1s).is_closed()
    expect receive("Crane") == "Fox has climbed down.\nWaiting for 1 more to join this float.\n"
  })
}

test "a dropped connection goes unnoticed until the corner, and its player comes back to watch"
    with scenarios {
  with_server(() => {
    gather(3)
    _ = send("Crane", "go\n")
    catch_up(3)
    looks = players[..2].map(player => send(player, "look\n"))
    close("Fox")
    expect receive("Crane") == "" and receive("Carp") == ""
    expect players[..2].map(player => send(player, "look\n")) == looks

    back = board("Fox")
    expect back.starts_with("You are Hare") and back.contains("You're watching")
    expect clue_lines(back) == []

    _ = send("Crane", "ka\n")
    _ = receive("Carp")
    expect send("Carp", "don\n").starts_with("""
      Carp: DON  (3 right; drums so far: 2 right)
      Fox lifts the sticks...
      Fox: KA  (1 left; drums so far: 1 right)
      """)
    expect receive("Fox").ends_with("""
      Hare climbs up to the back right.
      Fox has climbed down.
      Hare moves to the back left, and is Fox from now on.
      You are Fox, at the back left of the float.
      > 3 aboard. Anyone can type go to start down Eel Market.

      """)
    expect send("Fox", "go\n").contains("Eel Market (2 of 8)")
  })
}

// Crane starts a new float, again and again, until it's dealt a street that has these clues.
fn set_off_on(clues: [Str]) {
  loop {
    gather(3)
    dealt = start_and_collect_clues().join(" ")
    if clues.all(clue => dealt.contains(clue)) { return }
    for player in players[..3] { close(player) }
  }
}

test "leaving doesn't dodge a spill" with scenarios {
  with_server(() => {
    set_off_on(["runs downhill", "turn left", "leans 2 right"])
    _ = send("Crane", "don don don don\n")
    _ = send("Carp", "ka\n")
    catch_up(3)
    expect write_bytes("Fox", "quit\n", 1s).is_closed()

    seen = receive("Crane")
    expect receive("Carp") == seen
    expect seen.starts_with("Fox: KA  (1 left; drums so far: 12 left)\n")
    expect seen.contains("= lean 5 left\n") and seen.contains("which leaves 36.\n")
    expect ["runs downhill", "turn left", "leans 2 right"].all(clue => seen.contains(clue))
    expect apprentice_lines(seen) == ["An apprentice played for Fox."]
    expect seen.ends_with("\nFox has climbed down.\nWaiting for 1 more to join this float.\n")

    _ = board("newcomer")
    expect send("Crane", "go\n").contains("Eel Market (2 of 8), 36 lanterns lit")
  })
}

test "a leaver's phrase stands, and is revealed as their own" with scenarios {
  with_server(() => {
    gather(3)
    [told] = clue_lines(send("Crane", "go\ndon\n")) else panic("Crane has one clue")
    clue = told.trim_prefix("Only you know: ").trim_suffix(".")
    catch_up(3)
    _ = send("Crane", "quit\n")
    expect receive("Carp") == "" and receive("Fox") == ""

    _ = send("Carp", "doko doko\n")
    seen = send("Fox", "doko\n")
    expect seen.contains("Fox: DOKO  (2 left; drums so far: 1 left)\n")
    expect seen.contains("  Crane   {clue.pad_end(33)} don     ")
    expect apprentice_lines(seen) == []
    expect seen.ends_with("""

      Crane has climbed down.
      Fox moves to the front left, and is Crane from now on.
      You are Crane, at the front left of the float.
      Waiting for 1 more to join this float.

      """)
  })
}

test "leavers' places stay taken, until they climb down from the last to the first" with scenarios {
  with_server(() => {
    gather(5)
    _ = send("Crane", "go\n")
    catch_up(5)
    _ = send("Crane", "quit\n")
    expect receive("Carp").starts_with("Crane: KA  (1 left; drums so far: 1 left)\n")
    _ = send("Turtle", "quit\n")
    _ = receive("sixth")
    expect send("sixth", "join heron\n") == expected.full_and_moving

    for player in ["Carp", "Fox", "Hare"] { _ = send(player, "don\n") }
    seen = receive("Carp")
    expect seen.contains(
      "Turtle lifts the sticks...\nTurtle: KA  (1 left; drums so far: 1 right)\n"
    )
    expect apprentice_lines(seen)
      == ["An apprentice played for Crane.", "An apprentice played for Turtle."]
    expect seen.ends_with("""

      Turtle has climbed down.
      Crane has climbed down.
      Hare moves to the front left, and is Crane from now on.
      > 3 aboard. Anyone can type go to start down Eel Market.

      """)
    for (player, place) in [("Hare", "Crane"), ("Carp", "Carp"), ("Fox", "Fox")] {
      _ = receive(player)
      expect send(player, "look\n").starts_with("You are {place},")
    }
  })
}

test "a drummer who drops off a full, moving float is told to join again after the corner"
    with scenarios {
  with_server(() => {
    gather(5)
    _ = send("Crane", "go\n")
    catch_up(5)
    _ = receive("sixth")
    expect send("sixth", "join heron\n") == expected.full_and_moving

    close("Hare")
    _ = receive("Hare")
    expect send("Hare", "join heron\n") == expected.full_and_moving
    expect players.all(player => receive(player) == "")

    for player in ["Crane", "Carp", "Fox", "Turtle"] { _ = send(player, "ka\n") }
    expect send("Hare", "join heron\n").starts_with("You are Turtle")
    expect send("sixth", "join heron\n")
      == "That float already has five drummers. Try another name.\n"
  })
}
