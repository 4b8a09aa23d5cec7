// Tests what `crew` shows, and what it hides.
import tasks
import server/scenarios { close }
import /src/main { with_server }
import ./client { board, catch_up, drum_first_stretch, gather, players, receive, send }
import ./expected

// Returns what crew shows a player, once they've read all that came before it.
fn crew_for(player: Str) -> Text {
  _ = receive(player)
  send(player, "crew\n")
}

test "crew follows a float from its first drummer to its second parade" with scenarios {
  with_server(() => {
    _ = board("Crane")
    expect crew_for("Crane") == "Crane (you)   front left\nFour places are free.\n"

    for player in ["Carp", "Fox"] { _ = board(player) }
    catch_up(3)
    expect send("Carp", "CREW\n") == """
      Crane         front left   plays first
      Carp (you)    front right  plays second
      Fox           back left    plays third
      Two places are free.

      """
    expect receive("Crane") == "" and receive("Fox") == ""

    drum_first_stretch()
    expect crew_for("Fox") == """
      Crane         front left   plays third
      Carp          front right  plays first
      Fox (you)     back left    plays second
      Two places are free.

      """
    expect send("Carp", "go\ndon\n").contains("Eel Market")
    expect crew_for("Crane") == """
      Crane (you)   front left   still to play
      Carp          front right  has played
      Fox           back left    playing now
      Two places are free, unless someone else has joined during this stretch.

      """

    _ = board("Hare")
    expect crew_for("Hare") == """
      Crane         front left   still to play
      Carp          front right  has played
      Fox           back left    playing now
      Hare (you)    back right   watching
      One place is free, unless someone else has joined during this stretch.

      """
    for player in ["Fox", "Crane"] { _ = send(player, "ka\n") }
    for player in players[..4] {
      expect crew_for(player).replace("{player} (you)", player.pad_end(player.size + 6)) == """
        Crane         front left   plays third
        Carp          front right  plays fourth
        Fox           back left    plays first
        Hare          back right   plays second
        One place is free.

        """
    }

    _ = board("Turtle")
    expect crew_for("Turtle") == """
      Crane         front left   plays fourth
      Carp          front right  plays fifth
      Fox           back left    plays first
      Hare          back right   plays second
      Turtle (you)  middle left  plays third
      The float is full.

      """
    _ = send("Carp", "quit\n")
    expect crew_for("Turtle") == """
      Crane         front left   plays third
      Carp (you)    front right  plays fourth
      Fox           back left    plays first
      Hare          back right   plays second
      One place is free.

      """

    _ = send("Hare", "quit\n")
    rest: List<Str> = ["Crane", "Turtle", "Fox"]
    for corner in 2..8 {
      _ = send("Crane", "go\n")
      for turn in 0..3 { _ = send(rest[(corner + turn) % 3], "ka\n") }
    }

    expect receive("Fox").contains("You reach the shrine")
    expect crew_for("Crane") == """
      Crane (you)   front left   plays first
      Carp          front right  plays second
      Fox           back left    plays third
      Two places are free.

      """
    parade = send("Crane", "go\n")
    expect ["(1 of 8)", "1. Crane", "2. Carp", "3. Fox"].all(text => parade.contains(text))
  })
}

test "crew needs a float, and takes no other words" with scenarios {
  with_server(() => {
    gather(3)
    _ = receive("passer-by")
    expect send("passer-by", "crew\n") == expected.how_to_join
    for player in ["passer-by", "Carp"] {
      expect send(player, "crew all\n") == expected.unknown_syllable
    }

    expect players[..3].all(player => receive(player) == "")
  })
}

test "nobody can signal through crew by coming, going or leaving mid-stretch" with scenarios {
  with_server(() => {
    gather(3)
    _ = send("Crane", "go\ndon\n")
    drummers = ["Carp", "Fox"].map(player => crew_for(player))
    _ = board("Hare")
    watcher = crew_for("Hare")

    _ = board("spare")
    expect crew_for("spare").ends_with("""
      Hare          back right   watching
      Turtle (you)  middle left  watching
      The float is full.

      """)
    for leaver in ["spare", "Crane", "Hare"] {
      expect ["Carp", "Fox"].map(player => crew_for(player)) == drummers
      expect crew_for("Hare") == watcher
      close(leaver)
    }

    close("Fox")
    expect crew_for("Carp") == drummers[0]
  })
}

test "crew shows an apprentice's ka as a drummer's" with scenarios {
  with_server(() => {
    gather(3)
    _ = send("Crane", "go\n{each("ka", "quit")}\n")
    expect crew_for("Fox").starts_with("""
      Crane         front left   has played
      Carp          front right  playing now
      """)
  })
}

test "whoever types crew as the float sets off is answered in step with the rest" with scenarios {
  with_server(() => {
    gather(3)
    typed: List<Str> = ["crew\ncrew\n", "crew\ncrew\n", "crew\ngo\ncrew\n"]
    replies = simulate(only: [], () => tasks.map_index(3, i => send(players[i], typed[i])))
    for at, reply in replies {
      (before, after) = (reply + receive(players[at])).cut_text("=== Ropemakers' Row")
      rest = after else panic("everyone sees the float set off")
      expect before.count("plays first") + rest.count("playing now") == 2
      expect before.count("{players[at]} (you)") + rest.count("{players[at]} (you)") == 2
    }
  })
}
