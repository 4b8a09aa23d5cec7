// Tests how the server starts and stops. These tests, and those in scenes/, run the real main on a
// simulated network and clock.
import tasks
import server/scenarios { checkpoint, close, run_command, send_sigterm }
import ./scenes/client { board, catch_up, drum_first_stretch, gather, players, receive, send }
import ./scenes/expected

pub fn with_server(scenario: fn()) {
  scenarios.run(main, settings: ["--listen", "127.0.0.1:8090"], scenario)
}

pub fn with_turns_of(seconds: Int, scenario: fn()) {
  scenarios.run(
    main,
    settings: ["--listen", "127.0.0.1:8090", "--turn-seconds", "{seconds}"],
    scenario,
  )
}

pub fn with_listener(options: listener.Options, scenario: fn()) {
  scenarios.run(() => serve(options), settings: ["--listen", "127.0.0.1:8090"], scenario)
}

test "a turn's length has to be a whole number from 1 to 600" with scenarios {
  scenarios.run(main, autostart: false, () => {
    for length in ["0", "601", "soon", "-1", "1.5", "2s", "''", ""] {
      expect run_command("--listen 127.0.0.1:8090 --turn-seconds {length}").exit_code == 2
    }
  })
}

test "anyone aboard can read the book, and nobody else knows that they did" with scenarios {
  with_server(() => {
    gather(3)
    drum_first_stretch()
    book = send("Fox", "book\n")
    expect book.contains("  don ka\n") and book.contains("  doko doko\n") and book.lines().size == 3

    _ = send("Crane", "go\n")
    _ = receive("Hare")
    expect send("Hare", "book\n") == expected.how_to_join
      and send("Hare", "book turn\n") == expected.how_to_join
    expect send("Hare", "book left\n") == expected.five_topics + expected.how_to_join
    expect send("Hare", "join heron\n").contains("You're watching")
    catch_up(3)

    for player in players[..4] {
      expect send(player, "book\n") == book
      tower = send(player, "book tower\n")
      expect tower.contains("on the tower") and send(player, "BOOK Tower\n") == tower
      expect send(player, "book left\nbook slope turn\n") == expected.five_topics.repeat(2)
      expect players[..4].all(other => receive(other) == "")
    }
  })
}

test "a book is its own float's, and goes when the last of the crew does" with scenarios {
  with_server(() => {
    gather(3)
    drum_first_stretch()
    book = send("Fox", "book\n")
    for player in ["stranger", "latecomer", "newcomer"] { _ = receive(player) }
    expect send("stranger", "join moon\nbook\n").ends_with(expected.empty_book)

    _ = send("latecomer", "join heron\n")
    for player in players[..3] { close(player) }
    _ = receive("latecomer")
    expect book != expected.empty_book and send("latecomer", "book\n") == book

    close("latecomer")
    expect send("newcomer", "join heron\nbook\n").ends_with(expected.empty_book)
  })
}

test "whoever reads the book as the corner is turned sees no entry before its reveal"
    with scenarios {
  with_server(() => {
    gather(3)
    _ = send("Crane", "go\ndon ka\n")
    _ = send("Carp", "doko doko\n")
    catch_up(3)
    typed: List<Str> = ["book\nbook\n", "book\nbook\n", "book\ndon\nbook\n"]
    replies = simulate(only: [], () => tasks.map_index(3, i => send(players[i], typed[i])))
    for at, reply in replies {
      (before, after) = (reply + receive(players[at])).cut_text("What everybody knew:")
      rest = after else panic("everyone sees the reveal")
      expect before.count(expected.empty_book) + rest.count("Our phrase book") == 2
    }
  })
}

// Returns what crew shows a player, once they've read all that came before it.
fn crew_for(player: Str) -> Text {
  _ = receive(player)
  send(player, "crew\n")
}

test "crew follows a float from its first drummer to its second parade" with scenarios {
  with_server(() => {
    _ = board("Crane")
    expect crew_for("Crane") == "Crane (you)   front left\nFour places are free.\n"

    for player in ["Carp", "Fox"] { _ = board(player) }
    catch_up(3)
    expect send("Carp", "CREW\n") == """
      Crane         front left   plays first
      Carp (you)    front right  plays second
      Fox           back left    plays third
      Two places are free.

      """
    expect receive("Crane") == "" and receive("Fox") == ""

    drum_first_stretch()
    expect crew_for("Fox") == """
      Crane         front left   plays third
      Carp          front right  plays first
      Fox (you)     back left    plays second
      Two places are free.

      """
    expect send("Carp", "go\ndon\n").contains("Eel Market")
    expect crew_for("Crane") == """
      Crane (you)   front left   still to play
      Carp          front right  has played
      Fox           back left    playing now
      Two places are free, unless someone else has joined during this stretch.

      """

    _ = board("Hare")
    expect crew_for("Hare") == """
      Crane         front left   still to play
      Carp          front right  has played
      Fox           back left    playing now
      Hare (you)    back right   watching
      One place is free, unless someone else has joined during this stretch.

      """
    for player in ["Fox", "Crane"] { _ = send(player, "ka\n") }
    for player in players[..4] {
      expect crew_for(player).replace("{player} (you)", player.pad_end(player.size + 6)) == """
        Crane         front left   plays third
        Carp          front right  plays fourth
        Fox           back left    plays first
        Hare          back right   plays second
        One place is free.

        """
    }

    _ = board("Turtle")
    expect crew_for("Turtle") == """
      Crane         front left   plays fourth
      Carp          front right  plays fifth
      Fox           back left    plays first
      Hare          back right   plays second
      Turtle (you)  middle left  plays third
      The float is full.

      """
    _ = send("Carp", "quit\n")
    expect crew_for("Turtle") == """
      Crane         front left   plays third
      Carp (you)    front right  plays fourth
      Fox           back left    plays first
      Hare          back right   plays second
      One place is free.

      """

    _ = send("Hare", "quit\n")
    rest: List<Str> = ["Crane", "Turtle", "Fox"]
    for corner in 2..8 {
      _ = send("Crane", "go\n")
      for turn in 0..3 { _ = send(rest[(corner + turn) % 3], "ka\n") }
    }

    expect receive("Fox").contains("You reach the shrine")
    expect crew_for("Crane") == """
      Crane (you)   front left   plays first
      Carp          front right  plays second
      Fox           back left    plays third
      Two places are free.

      """
    parade = send("Crane", "go\n")
    expect ["(1 of 8)", "1. Crane", "2. Carp", "3. Fox"].all(text => parade.contains(text))
  })
}

test "crew needs a float, and takes no other words" with scenarios {
  with_server(() => {
    gather(3)
    _ = receive("passer-by")
    expect send("passer-by", "crew\n") == expected.how_to_join
    for player in ["passer-by", "Carp"] {
      expect send(player, "crew all\n")
        == "A drum can only say don, doko and ka. Nobody heard that. Try help.\n"
    }

    expect players[..3].all(player => receive(player) == "")
  })
}

test "nobody can signal through crew by coming, going or leaving mid-stretch" with scenarios {
  with_server(() => {
    gather(3)
    _ = send("Crane", "go\ndon\n")
    drummers = ["Carp", "Fox"].map(player => crew_for(player))
    _ = board("Hare")
    watcher = crew_for("Hare")

    _ = board("spare")
    expect crew_for("spare").ends_with("""
      Hare          back right   watching
      Turtle (you)  middle left  watching
      The float is full.

      """)
    for leaver in ["spare", "Crane", "Hare"] {
      expect ["Carp", "Fox"].map(player => crew_for(player)) == drummers
      expect crew_for("Hare") == watcher
      close(leaver)
    }

    close("Fox")
    expect crew_for("Carp") == drummers[0]
  })
}

test "crew shows an apprentice's ka as a drummer's" with scenarios {
  with_server(() => {
    gather(3)
    _ = send("Crane", "go\n{each("ka", "quit")}\n")
    expect crew_for("Fox").starts_with("""
      Crane         front left   has played
      Carp          front right  playing now
      """)
  })
}

test "whoever types crew as the float sets off is answered in step with the rest" with scenarios {
  with_server(() => {
    gather(3)
    typed: List<Str> = ["crew\ncrew\n", "crew\ncrew\n", "crew\ngo\ncrew\n"]
    replies = simulate(only: [], () => tasks.map_index(3, i => send(players[i], typed[i])))
    for at, reply in replies {
      (before, after) = (reply + receive(players[at])).cut_text("=== Ropemakers' Row")
      rest = after else panic("everyone sees the float set off")
      expect before.count("plays first") + rest.count("playing now") == 2
      expect before.count("{players[at]} (you)") + rest.count("{players[at]} (you)") == 2
    }
  })
}

test "a shutdown doesn't wait for an idle client" with scenarios {
  with_server(() => {
    gather(3)
    since = checkpoint()
    send_sigterm()
    expect since.exit_codes() == [0]
    elapsed_ms = checkpoint().at - since.at
    expect elapsed_ms < 1000
  })
}
