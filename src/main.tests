// Tests how the server starts and stops. These tests, and those in scenes/, run the real main on a
// simulated network and clock.
import tasks
import server/scenarios {
  checkpoint, close, run_command, send_sigterm, wait, write_bytes, write_bytes_until,
}
import ./scenes/client {
  Stall, Typing, apprentice_lines, board, catch_up, drum_first_stretch, gather, now_ms, players,
  receive, send, visit,
}
import ./scenes/expected

pub fn with_server(scenario: fn()) {
  scenarios.run(main, settings: ["--listen", "127.0.0.1:8090"], scenario)
}

pub fn with_turns_of(seconds: Int, scenario: fn()) {
  scenarios.run(
    main,
    settings: ["--listen", "127.0.0.1:8090", "--turn-seconds", "{seconds}"],
    scenario,
  )
}

pub fn with_listener(options: listener.Options, scenario: fn()) {
  scenarios.run(() => serve(options), settings: ["--listen", "127.0.0.1:8090"], scenario)
}

test "a silent drummer doesn't stop the float for over three minutes" with scenarios {
  with_server(() => {
    gather(3)
    _ = send("Crane", "go\ndon\n")
    _ = receive("Fox")
    wait(3m)
    expect receive("Fox").starts_with("Carp: KA  (1 right; drums so far: 2 left)\n")
    last = write_bytes("Carp", "", 1s)
    expect last.is_closed() and last.bytes().ends_with(expected.hurry + expected.out_of_time)

    close("Carp")
    expect board("Carp").contains("You're watching")
  })
}

test "a phrase that arrives as time runs out is played, or else the apprentice's is"
    with scenarios {
  with_server(() => {
    early = each(-20ms, -1ms, 0ms, 1ms, 20ms)
    gather(3)
    _ = send("Crane", "go\n")
    catch_up(3)
    began = now_ms()
    _ = send("Crane", "ka\n")
    _ = receive("Fox")
    wait(3m - early - Duration.from_ms(now_ms() - began))
    _ = simulate(only: [], () => write_bytes("Carp", "don\nlook\ngo\n", 1s))
    heard = receive("Fox")
    expect heard.count("Carp: DON ") + heard.count("Carp: KA ") == 1
    expect heard.count("You're last, Fox") == 1 and not heard.contains("\nFox: ")
    if early.abs() == 20ms { expect heard.contains("Carp: DON ") == (early > 0ms) }
  })
}

// A scene's read returns about 150 ms after the last of a reply has arrived.
fn is_on_time(elapsed_ms: Int, due_ms: Int) -> Bool { due_ms <= elapsed_ms < due_ms + 200 }

// Returns all that a player is sent until `text` arrives, and the time when it does.
fn listen_for(player: Str, text: Str) -> (Text, Int) {
  heard = write_bytes_until(player, "", 10m, reply => reply.bytes().contains(text)).bytes()
  expect heard.contains(text)
  (heard.utf8_lossy(), now_ms())
}

type Turn = Int where 0 <= it < 3

test "whatever anyone does, a turn without a phrase ends three minutes after it began" (
  turn: Turn,
  stalls: [Stall; 7],
  stops_reading: Bool,
) with scenarios {
  with_server(() => {
    gather(3)
    _ = send("Crane", "go\n")
    for player in players[..turn] {
      wait(170s)
      _ = send(player, "don\n")
    }

    began = now_ms()
    staller = players[turn]
    crewmate = players[(turn + 1) % 3]
    for stall in stalls {
      wait(23s)
      stall.act_out(staller, crewmate)
    }

    // This asks for more than the network holds, so the server's send has to wait.
    if stops_reading {
      _ = write_bytes_until(staller, "help\n".repeat(400), 1s, _ => true)
    }

    (_, ended) = listen_for(crewmate, "{staller}: KA ")
    expect (ended - began - 180_000).abs() < 200
  })
}

test "a drummer who keeps typing is warned alone, and the next gets a whole turn" with scenarios {
  with_turns_of(2, () => {
    gather(3)
    _ = receive("watcher")
    began = now_ms()
    _ = send("Crane", "go\n")
    expect send("watcher", "join heron\n").contains("You're watching")
    close("watcher")

    var warned_at = List<Int>()
    while now_ms() - began < 1800 {
      for line in ["look\n", "help\n", "left\n"] {
        reply = send("Crane", line)
        for _ in 0..reply.count(expected.hurry) { warned_at.push(now_ms() - began) }
      }
    }

    expect warned_at.size == 1 and is_on_time(warned_at[0], 1500)
    (heard, ended) = listen_for("Carp", "Crane: KA ")
    expect is_on_time(ended - began, 2000) and not heard.contains(expected.hurry)
    last = write_bytes("Crane", "", 1s)
    expect last.is_closed() and last.bytes().utf8_lossy() == expected.out_of_time

    wait(1500ms - Duration.from_ms(now_ms() - ended))
    expect send("Carp", "don\n").contains("Carp: DON  (3 right; drums so far: 2 right)")
    expect not receive("Fox").contains(expected.hurry)
  })
}

test "a drummer whose line never ends is told why and disconnected, on time" with scenarios {
  with_turns_of(2, () => {
    gather(3)
    began = now_ms()
    _ = send("Crane", "go\n")
    expect send("Crane", "x".repeat(each(300, 50_000))) == ""
    (_, ended) = listen_for("Carp", "Crane: KA ")
    expect is_on_time(ended - began, 2000)
    last = write_bytes("Crane", "", 1s)
    expect last.is_closed() and last.bytes().utf8_lossy() == expected.hurry + expected.out_of_time
  })
}

fn expect_to_be_told_of_turns(length: Str) {
  gather(3)
  _ = receive("passer-by")
  for (player, line) in [("passer-by", "help\n"), ("Carp", "help\n"), ("Crane", "go\n")] {
    expect send(player, line).contains("A turn lasts {length} at most.")
  }
}

test "the prompt and help give a turn as three minutes" with scenarios {
  with_server(() => expect_to_be_told_of_turns("three minutes"))
}

test "the prompt and help give the length of turn that was set" with scenarios {
  (seconds, length) = each((1, "1 second"), (600, "ten minutes"))
  with_turns_of(seconds, () => expect_to_be_told_of_turns(length))
}

test "a turn's length has to be a whole number from 1 to 600" with scenarios {
  scenarios.run(main, autostart: false, () => {
    for length in ["0", "601", "soon", "-1", "1.5", "2s", "''", ""] {
      expect run_command("--listen 127.0.0.1:8090 --turn-seconds {length}").exit_code == 2
    }
  })
}

test "a resting float has no clock, and a crew who all stall leave it to their watcher"
    with scenarios {
  with_turns_of(1, () => {
    gather(3)
    _ = receive("watcher")
    wait(3s)
    expect players[..3].all(player => receive(player) == "")

    began = now_ms()
    _ = send("Crane", "go\n")
    expect send("watcher", "join heron\n").starts_with("You are Hare")
    (seen, ended) = listen_for("watcher", "Waiting for 2 more")
    expect is_on_time(ended - began, 3000)
    expect seen.count(": KA ") == 3 and seen.contains("Fox: KA  (1 left; drums so far: 1 left)\n")
    expect apprentice_lines(seen).size == 3
    expect seen.ends_with(
      "You are Crane, at the front left of the float.\nWaiting for 2 more to join this float.\n"
    )

    lanterns = seen.cut_text("which leaves ").1?.cut('.').0 else "40"
    for player in ["second", "third"] { _ = board(player) }

    expect send("watcher", "go\n").contains("Eel Market (2 of 8), {lanterns} lanterns lit")
  })
}

test "a player can think for most of an hour" with scenarios {
  with_server(() => {
    gather(3)
    wait(59m)
    expect send("Crane", "go\n").contains("Your turn")
    wait(2m)
    expect receive("Carp").ends_with(expected.quiet_for_an_hour)
  })
}

test "hearing the crew doesn't count as typing" with scenarios {
  with_server(() => {
    gather(3)
    wait(59m)
    for player in ["Crane", "Fox"] { _ = send(player, "look\n") }
    _ = send("Crane", "go\n")
    wait(2m)
    expect receive("Carp").ends_with(expected.quiet_for_an_hour)
    _ = send("Crane", "ka\n")
    expect send("Fox", "ka\n").contains("\nCarp has climbed down.\n")
  })
}

test "the hour without typing also runs in the middle of a long line" with scenarios {
  with_server(() => {
    gather(3)
    _ = send("Carp", "x".repeat(300))
    wait(59m)
    _ = send("Crane", "quit\n")
    expect not write_bytes("Carp", "", 1s).is_closed()
    wait(2m)
    expect receive("Carp").ends_with(expected.quiet_for_an_hour)
  })
}

// Each visit sends the crew about 180 bytes, and a float takes four a second. Fox reads none of it,
// and the network holds 64 KB.
fn visit_while_fox_ignores_it(dozens: Int) {
  for _ in 0..dozens {
    began = now_ms()
    for visits in 0..12 {
      wait(Duration.from_ms(max(began + 250 * visits - now_ms(), 0)))
      expect visit().contains("You are Hare")
    }

    for player in ["Crane", "Carp"] { expect receive(player).count("Hare has climbed down") == 12 }
  }
}

// Visits take a minute and a half to fill an outbox, so the next test's rule would act first.
test "a drummer who falls 64 KB behind holds nobody up, and is told why they're cut off"
    with scenarios {
  with_listener(listener.Options { ..talk.options, write_timeout: 2m }, () => {
    gather(3)
    wait(5s)
    visit_while_fox_ignores_it(62)
    last = write_bytes("Fox", "", 1s)
    expect last.bytes().ends_with("You fell too far behind the parade.\n") and last.is_closed()
    expect receive("Crane").starts_with("Fox has climbed down.\n")
  })
}

test "a drummer who takes no output for a minute loses their place" with scenarios {
  with_server(() => {
    gather(3)
    wait(5s)
    visit_while_fox_ignores_it(35)
    wait(1m)
    expect receive("Crane").starts_with("Fox has climbed down.\n")
  })
}

test "a stranger who joins and quits as fast as they can doesn't throw the crew off"
    with scenarios {
  with_server(() => {
    gather(3)
    drum_first_stretch()
    before = players[..3].map(player => send(player, "look\nbook\n"))
    wait(6s)

    replies = tasks.map_index(1000, i => {
      _ = tasks.sleep(3ms * i)
      visit("stranger-{i}")
    })

    expect visit(float: "moon").contains("You are Crane")
    seen = players[..3].map(player => receive(player))
    expect seen.count(text => text.contains("too far behind")) == 0
    expect replies.count(reply => reply.contains("You are Hare")) == 20
    expect replies.count(reply => reply.ends_with(expected.how_to_join + expected.busy)) == 980
    one_visit = """
      Hare climbs up to the back right.
      > 4 aboard. Anyone can type go to start down Eel Market.
      Hare has climbed down.
      > 3 aboard. Anyone can type go to start down Eel Market.

      """
    expect seen.all(text => text == one_visit.repeat(20))
    expect players[..3].map(player => send(player, "look\nbook\n")) == before
  })
}

test "a busy float takes a join again five seconds after its first, however often it's asked"
    with scenarios {
  with_server(() => {
    for player in players[..2] { _ = receive(player) }
    began = now_ms()
    _ = send("Crane", "join heron\n")
    for _ in 0..19 { expect visit().contains("You are Carp") }
    _ = receive("Crane")

    var reply = expected.busy
    while reply == expected.busy { reply = send("Carp", "join heron\n") }
    expect reply.starts_with("You are Carp") and 5000 <= now_ms() - began < 5300
    expect receive("Crane")
      == "Carp climbs up to the front right.\nWaiting for 1 more to join this float.\n"
  })
}

test "visitors don't throw off a drummer who is reading, but is partway through a long line"
    with scenarios {
  with_server(() => {
    gather(1)
    _ = send("Crane", "x".repeat(300))
    for _ in 0..25 {
      wait(5s)
      for _ in 0..20 { _ = visit() }
      expect not receive("Crane").contains("too far behind")
    }
  })
}

fn with_room_for(size: Int, scenario: fn()) {
  with_listener(listener.Options { ..talk.options, max_connections: size }, scenario)
}

test "callers who never join a float don't keep a friend out of a full town" with scenarios {
  with_room_for(9, () => {
    gather(3)
    for i in 0..6 { _ = send("caller-{i}", ["\n", "help\n", "crew\n"][i % 3]) }
    wait(6s)
    expect receive("Hare").starts_with("KEEP THE FLOAT UPRIGHT")
    expect send("Hare", "join heron\n").starts_with("You are Hare")

    ended =
      List.filled_by(6, i => write_bytes("caller-{i}", "", 1s)).filter(last => last.is_closed())
    expect ended.size == 1 and ended[0].bytes().utf8_lossy() == expected.gave_way
  })
}

// Joining would change whether a caller is aboard.
type Loitering = Typing where it is not :join

data Caller { is_aboard: Bool, typing: Loitering, keeps_it_up: Bool }

fn Caller.should_give_way(self) -> Bool {
  not @is_aboard and (@typing is :silence or not @keeps_it_up)
}

test "in a full town, just those who are quiet and not aboard give way, one to each newcomer" (
  callers: [Caller; 3],
) with scenarios {
  with_room_for(3, () => {
    for at, caller in callers {
      _ = send("caller-{at}", if caller.is_aboard { "join float {at}\n" } else { "" })
    }

    for round in 0..4 {
      tasks.each_index(3, at => {
        caller = callers[at]
        if round == 0 or caller.keeps_it_up { _ = send("caller-{at}", caller.typing.typed) }
      })

      wait(2s)
    }

    for i in 0..callers.count(caller => caller.should_give_way()) {
      expect send("newcomer-{i}", "join heron\n").contains("You are {players[i]}")
    }

    expect receive("one too many") == expected.town_is_full
    for at, caller in callers {
      last = write_bytes("caller-{at}", "", 100ms)
      expect last.is_closed() == caller.should_give_way()
      expect last.bytes().utf8_lossy()
        == if caller.should_give_way() { expected.gave_way } else { "" }
    }
  })
}

test "nobody who has typed gives way within five seconds" with scenarios {
  with_room_for(1, () => {
    _ = send("caller", "\n")
    wait(4500ms)
    expect receive("early") == expected.town_is_full
    wait(1s)
    expect receive("late").starts_with("KEEP THE FLOAT UPRIGHT")
  })
}

test "while there's room, a caller who hasn't joined has an hour" with scenarios {
  with_room_for(2, () => {
    _ = send("caller", each("", "\n", "jo"))
    wait(59m)
    expect visit().contains("You are Crane") and receive("caller") == ""
    wait(2m)
    expect receive("caller") == expected.quiet_for_an_hour
  })
}

test "anyone aboard can read the book, and nobody else knows that they did" with scenarios {
  with_server(() => {
    gather(3)
    drum_first_stretch()
    book = send("Fox", "book\n")
    expect book.contains("  don ka\n") and book.contains("  doko doko\n") and book.lines().size == 3

    _ = send("Crane", "go\n")
    _ = receive("Hare")
    expect send("Hare", "book\n") == expected.how_to_join
      and send("Hare", "book turn\n") == expected.how_to_join
    expect send("Hare", "book left\n") == expected.five_topics + expected.how_to_join
    expect send("Hare", "join heron\n").contains("You're watching")
    catch_up(3)

    for player in players[..4] {
      expect send(player, "book\n") == book
      tower = send(player, "book tower\n")
      expect tower.contains("on the tower") and send(player, "BOOK Tower\n") == tower
      expect send(player, "book left\nbook slope turn\n") == expected.five_topics.repeat(2)
      expect players[..4].all(other => receive(other) == "")
    }
  })
}

test "a book is its own float's, and goes when the last of the crew does" with scenarios {
  with_server(() => {
    gather(3)
    drum_first_stretch()
    book = send("Fox", "book\n")
    for player in ["stranger", "latecomer", "newcomer"] { _ = receive(player) }
    expect send("stranger", "join moon\nbook\n").ends_with(expected.empty_book)

    _ = send("latecomer", "join heron\n")
    for player in players[..3] { close(player) }
    _ = receive("latecomer")
    expect book != expected.empty_book and send("latecomer", "book\n") == book

    close("latecomer")
    expect send("newcomer", "join heron\nbook\n").ends_with(expected.empty_book)
  })
}

test "typing book or crew doesn't make a turn longer" with scenarios {
  (typed, answer) = each(("book\n", expected.empty_book), ("crew\n", Text("playing now")))
  with_turns_of(2, () => {
    gather(3)
    began = now_ms()
    _ = send("Crane", "go\n")
    while now_ms() - began < 1800 { expect send("Crane", typed).contains(answer) }
    (_, ended) = listen_for("Carp", "Crane: KA ")
    expect is_on_time(ended - began, 2000) and write_bytes("Crane", "", 1s).is_closed()
  })
}

test "whoever reads the book as the corner is turned sees no entry before its reveal"
    with scenarios {
  with_server(() => {
    gather(3)
    _ = send("Crane", "go\ndon ka\n")
    _ = send("Carp", "doko doko\n")
    catch_up(3)
    typed: List<Str> = ["book\nbook\n", "book\nbook\n", "book\ndon\nbook\n"]
    replies = simulate(only: [], () => tasks.map_index(3, i => send(players[i], typed[i])))
    for at, reply in replies {
      (before, after) = (reply + receive(players[at])).cut_text("What everybody knew:")
      rest = after else panic("everyone sees the reveal")
      expect before.count(expected.empty_book) + rest.count("Our phrase book") == 2
    }
  })
}

// Returns what crew shows a player, once they've read all that came before it.
fn crew_for(player: Str) -> Text {
  _ = receive(player)
  send(player, "crew\n")
}

test "crew follows a float from its first drummer to its second parade" with scenarios {
  with_server(() => {
    _ = board("Crane")
    expect crew_for("Crane") == "Crane (you)   front left\nFour places are free.\n"

    for player in ["Carp", "Fox"] { _ = board(player) }
    catch_up(3)
    expect send("Carp", "CREW\n") == """
      Crane         front left   plays first
      Carp (you)    front right  plays second
      Fox           back left    plays third
      Two places are free.

      """
    expect receive("Crane") == "" and receive("Fox") == ""

    drum_first_stretch()
    expect crew_for("Fox") == """
      Crane         front left   plays third
      Carp          front right  plays first
      Fox (you)     back left    plays second
      Two places are free.

      """
    expect send("Carp", "go\ndon\n").contains("Eel Market")
    expect crew_for("Crane") == """
      Crane (you)   front left   still to play
      Carp          front right  has played
      Fox           back left    playing now
      Two places are free, unless someone else has joined during this stretch.

      """

    _ = board("Hare")
    expect crew_for("Hare") == """
      Crane         front left   still to play
      Carp          front right  has played
      Fox           back left    playing now
      Hare (you)    back right   watching
      One place is free, unless someone else has joined during this stretch.

      """
    for player in ["Fox", "Crane"] { _ = send(player, "ka\n") }
    for player in players[..4] {
      expect crew_for(player).replace("{player} (you)", player.pad_end(player.size + 6)) == """
        Crane         front left   plays third
        Carp          front right  plays fourth
        Fox           back left    plays first
        Hare          back right   plays second
        One place is free.

        """
    }

    _ = board("Turtle")
    expect crew_for("Turtle") == """
      Crane         front left   plays fourth
      Carp          front right  plays fifth
      Fox           back left    plays first
      Hare          back right   plays second
      Turtle (you)  middle left  plays third
      The float is full.

      """
    _ = send("Carp", "quit\n")
    expect crew_for("Turtle") == """
      Crane         front left   plays third
      Carp (you)    front right  plays fourth
      Fox           back left    plays first
      Hare          back right   plays second
      One place is free.

      """

    _ = send("Hare", "quit\n")
    rest: List<Str> = ["Crane", "Turtle", "Fox"]
    for corner in 2..8 {
      _ = send("Crane", "go\n")
      for turn in 0..3 { _ = send(rest[(corner + turn) % 3], "ka\n") }
    }

    expect receive("Fox").contains("You reach the shrine")
    expect crew_for("Crane") == """
      Crane (you)   front left   plays first
      Carp          front right  plays second
      Fox           back left    plays third
      Two places are free.

      """
    parade = send("Crane", "go\n")
    expect ["(1 of 8)", "1. Crane", "2. Carp", "3. Fox"].all(text => parade.contains(text))
  })
}

test "crew needs a float, and takes no other words" with scenarios {
  with_server(() => {
    gather(3)
    _ = receive("passer-by")
    expect send("passer-by", "crew\n") == expected.how_to_join
    for player in ["passer-by", "Carp"] {
      expect send(player, "crew all\n")
        == "A drum can only say don, doko and ka. Nobody heard that. Try help.\n"
    }

    expect players[..3].all(player => receive(player) == "")
  })
}

test "nobody can signal through crew by coming, going or leaving mid-stretch" with scenarios {
  with_server(() => {
    gather(3)
    _ = send("Crane", "go\ndon\n")
    drummers = ["Carp", "Fox"].map(player => crew_for(player))
    _ = board("Hare")
    watcher = crew_for("Hare")

    _ = board("spare")
    expect crew_for("spare").ends_with("""
      Hare          back right   watching
      Turtle (you)  middle left  watching
      The float is full.

      """)
    for leaver in ["spare", "Crane", "Hare"] {
      expect ["Carp", "Fox"].map(player => crew_for(player)) == drummers
      expect crew_for("Hare") == watcher
      close(leaver)
    }

    close("Fox")
    expect crew_for("Carp") == drummers[0]
  })
}

test "crew shows an apprentice's ka as a drummer's" with scenarios {
  with_server(() => {
    gather(3)
    _ = send("Crane", "go\n{each("ka", "quit")}\n")
    expect crew_for("Fox").starts_with("""
      Crane         front left   has played
      Carp          front right  playing now
      """)
  })
}

test "whoever types crew as the float sets off is answered in step with the rest" with scenarios {
  with_server(() => {
    gather(3)
    typed: List<Str> = ["crew\ncrew\n", "crew\ncrew\n", "crew\ngo\ncrew\n"]
    replies = simulate(only: [], () => tasks.map_index(3, i => send(players[i], typed[i])))
    for at, reply in replies {
      (before, after) = (reply + receive(players[at])).cut_text("=== Ropemakers' Row")
      rest = after else panic("everyone sees the float set off")
      expect before.count("plays first") + rest.count("playing now") == 2
      expect before.count("{players[at]} (you)") + rest.count("{players[at]} (you)") == 2
    }
  })
}

test "a shutdown doesn't wait for an idle client" with scenarios {
  with_server(() => {
    gather(3)
    since = checkpoint()
    send_sigterm()
    expect since.exit_codes() == [0]
    elapsed_ms = checkpoint().at - since.at
    expect elapsed_ms < 1000
  })
}
