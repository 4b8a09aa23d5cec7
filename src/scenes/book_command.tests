// Tests reading the phrase book.
import tasks
import server/scenarios { close }
import /src/main { with_server }
import ./client { catch_up, drum_first_stretch, gather, players, receive, send }
import ./expected

test "anyone aboard can read the book, and nobody else knows that they did" with scenarios {
  with_server(() => {
    gather(3)
    drum_first_stretch()
    book = send("Fox", "book\n")
    expect book.contains("  don ka\n") and book.contains("  doko doko\n") and book.lines().size == 3

    _ = send("Crane", "go\n")
    _ = receive("Hare")
    expect send("Hare", "book\n") == expected.how_to_join
      and send("Hare", "book turn\n") == expected.how_to_join
    expect send("Hare", "book left\n") == expected.five_topics + expected.how_to_join
    expect send("Hare", "join heron\n").contains("You're watching")
    catch_up(3)

    for player in players[..4] {
      expect send(player, "book\n") == book
      tower = send(player, "book tower\n")
      expect tower.contains("on the tower") and send(player, "BOOK Tower\n") == tower
      expect send(player, "book left\nbook slope turn\n") == expected.five_topics.repeat(2)
      expect players[..4].all(other => receive(other) == "")
    }
  })
}

test "a book is its own float's, and goes when the last of the crew does" with scenarios {
  with_server(() => {
    gather(3)
    drum_first_stretch()
    book = send("Fox", "book\n")
    for player in ["stranger", "latecomer", "newcomer"] { _ = receive(player) }
    expect send("stranger", "join moon\nbook\n").ends_with(expected.empty_book)

    _ = send("latecomer", "join heron\n")
    for player in players[..3] { close(player) }
    _ = receive("latecomer")
    expect book != expected.empty_book and send("latecomer", "book\n") == book

    close("latecomer")
    expect send("newcomer", "join heron\nbook\n").ends_with(expected.empty_book)
  })
}

test "whoever reads the book as the corner is turned sees no entry before its reveal"
    with scenarios {
  with_server(() => {
    gather(3)
    _ = send("Crane", "go\ndon ka\n")
    _ = send("Carp", "doko doko\n")
    catch_up(3)
    typed: List<Str> = ["book\nbook\n", "book\nbook\n", "book\ndon\nbook\n"]
    replies = simulate(only: [], () => tasks.map_index(3, i => send(players[i], typed[i])))
    for at, reply in replies {
      (before, after) = (reply + receive(players[at])).cut_text("What everybody knew:")
      rest = after else panic("everyone sees the reveal")
      expect before.count(expected.empty_book) + rest.count("Our phrase book") == 2
    }
  })
}
