// Tests getting onto a float, and which names are the same float.
import tasks
import server/scenarios { write_bytes }
import /src/main { with_server }
import ./client { catch_up, gather, players, receive, send }
import ./expected

test "a player needs a float to play, and a sixth has to find another" with scenarios {
  with_server(() => {
    gather(5)
    _ = receive("sixth")
    expect send("sixth", "don\n").starts_with("> Type join")
    expect send("sixth", "join\n").starts_with("> Type join")
    expect send("sixth", "help\n").contains("ka=1 doko=2 don=3")
    expect send("sixth", "join HERON\n").starts_with("That float already has five")
    expect send("sixth", "join moon\n").starts_with("You are Crane")
    expect write_bytes("sixth", "quit\n", 1s).is_closed()
  })
}

// With `only: []` there are no faults, and just the order of the server's tasks changes.
test "six who join at once fill five different places" with scenarios {
  with_server(() => {
    for i in 0..6 { _ = receive("player-{i}") }
    replies = simulate(only: [], () => tasks.map_index(6, i => send("player-{i}", "join heron\n")))
    for player in players {
      expect replies.count(reply => reply.starts_with("You are {player}")) == 1
    }

    expect replies.count(reply => reply.starts_with("That float already has five")) == 1
  })
}

test "a stray space or tab in a name doesn't split the crew" with scenarios {
  with_server(() => {
    for (player, name, place) in [
      ("first", "night heron", "Crane"),
      ("second", "Night  Heron", "Carp"),
      ("third", "night\theron", "Fox"),
      ("stranger", "nightheron", "Crane"),
    ] {
      _ = receive(player)
      expect send(player, "join {name}\n").starts_with("You are {place},")
    }
  })
}

test "a name is the same however its ß or its accent is typed, and two can't set off"
    with scenarios {
  (first, second) = each(("straße", "STRASSE"), ("caf\u{e9}", "cafe\u{301}"))
  with_server(() => {
    catch_up(2)
    expect send("Crane", "join {first}\n").starts_with("You are Crane")
    expect send("Carp", "join {second}\n").starts_with("You are Carp")
    expect receive("Crane").starts_with("Carp climbs up")

    expect send("Crane", "go\n") == "The haulers won't pull until there are three drummers.\n"
    expect receive("Carp") == ""
  })
}

test "a friend whose name only looks the same is told that their float is new" with scenarios {
  with_server(() => {
    for player in ["first", "second", "curly"] { _ = receive(player) }
    alone =
      "You are Crane, at the front left of the float.\nWaiting for 2 more to join this float.\n"
    expect send("first", "join cat's\n") == alone + expected.new_float
    expect send("first", "look\n") == alone
    expect send("second", "join CAT'S\n")
      == "You are Carp, at the front right of the float.\nWaiting for 1 more to join this float.\n"
    expect send("curly", "join cat’s\n") == alone + expected.new_float

    _ = send("first", "quit\n")
    expect receive("second")
      == "Crane has climbed down.\nCarp moves to the front left, and is Crane from now on.\n{alone}"
    expect send("second", "look\n") == alone
  })
}

test "a name with a stray arrow key in it is refused, and seats nobody" with scenarios {
  with_server(() => {
    _ = receive("Crane")
    expect send("Crane", "join heron\u{1b}[D\n")
      == "That name has a control character, perhaps from an arrow key. Type it again.\n"
    expect send("Crane", "join heron\n").ends_with(expected.new_float)
    expect send("Crane", "join heron\u{1b}[D\n") == expected.already_aboard
  })
}

test "strangers whose terminals don't send UTF-8 aren't put on one float" with scenarios {
  with_server(() => {
    for player in ["festival", "heron"] { _ = receive(player) }

    // These are 祭 and 鷺 in Shift JIS.
    _ = write_bytes("festival", concat(["join ", [0x8d, 0xd5], "\n"]), 1s)
    reply = write_bytes("heron", concat(["join ", [0x8d, 0xeb], "\n"]), 1s).bytes().utf8_lossy()
    expect receive("festival") == ""

    expect reply == "That line isn't UTF-8, so nobody heard it. Try again in plain letters.\n"
    expect send("festival", "join 祭\n").starts_with("You are Crane")
    expect send("heron", "join 鷺\n").starts_with("You are Crane")
  })
}
