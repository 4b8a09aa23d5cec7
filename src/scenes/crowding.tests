// Tests slow readers, busy floats and a full town.
import tasks
import server/listener
import server/scenarios { wait, write_bytes }
import /src/main { with_listener, with_server }
import /src/talk
import ./client { Typing, drum_first_stretch, gather, now_ms, players, receive, send, visit }
import ./expected

// Each visit sends the crew about 180 bytes, and a float takes four a second. Fox reads none of it,
// and the network holds 64 KB.
fn visit_while_fox_ignores_it(dozens: Int) {
  for _ in 0..dozens {
    began = now_ms()
    for visits in 0..12 {
      wait(Duration.from_ms(max(began + 250 * visits - now_ms(), 0)))
      expect visit().contains("You are Hare")
    }

    for player in ["Crane", "Carp"] { expect receive(player).count("Hare has climbed down") == 12 }
  }
}

// Visits take a minute and a half to fill an outbox, so the next test's rule would act first.
test "a drummer who falls 64 KB behind holds nobody up, and is told why they're cut off"
    with scenarios {
  with_listener(listener.Options { ..talk.options, write_timeout: 2m }, () => {
    gather(3)
    wait(5s)
    visit_while_fox_ignores_it(62)
    last = write_bytes("Fox", "", 1s)
    expect last.bytes().ends_with("You fell too far behind the parade.\n") and last.is_closed()
    expect receive("Crane").starts_with("Fox has climbed down.\n")
  })
}

test "a drummer who takes no output for a minute loses their place" with scenarios {
  with_server(() => {
    gather(3)
    wait(5s)
    visit_while_fox_ignores_it(35)
    wait(1m)
    expect receive("Crane").starts_with("Fox has climbed down.\n")
  })
}

test "a stranger who joins and quits as fast as they can doesn't throw the crew off"
    with scenarios {
  with_server(() => {
    gather(3)
    drum_first_stretch()
    before = players[..3].map(player => send(player, "look\nbook\n"))
    wait(6s)

    replies = tasks.map_index(1000, i => {
      _ = tasks.sleep(3ms * i)
      visit("stranger-{i}")
    })

    expect visit(float: "moon").contains("You are Crane")
    seen = players[..3].map(player => receive(player))
    expect seen.count(text => text.contains("too far behind")) == 0
    expect replies.count(reply => reply.contains("You are Hare")) == 20
    expect replies.count(reply => reply.ends_with(expected.how_to_join + expected.busy)) == 980
    one_visit = """
      Hare climbs up to the back right.
      > 4 aboard. Anyone can type go to start down Eel Market.
      Hare has climbed down.
      > 3 aboard. Anyone can type go to start down Eel Market.

      """
    expect seen.all(text => text == one_visit.repeat(20))
    expect players[..3].map(player => send(player, "look\nbook\n")) == before
  })
}

test "a busy float takes a join again five seconds after its first, however often it's asked"
    with scenarios {
  with_server(() => {
    for player in players[..2] { _ = receive(player) }
    began = now_ms()
    _ = send("Crane", "join heron\n")
    for _ in 0..19 { expect visit().contains("You are Carp") }
    _ = receive("Crane")

    var reply = expected.busy
    while reply == expected.busy { reply = send("Carp", "join heron\n") }
    expect reply.starts_with("You are Carp") and 5000 <= now_ms() - began < 5300
    expect receive("Crane")
      == "Carp climbs up to the front right.\nWaiting for 1 more to join this float.\n"
  })
}

test "visitors don't throw off a drummer who is reading, but is partway through a long line"
    with scenarios {
  with_server(() => {
    gather(1)
    _ = send("Crane", "x".repeat(300))
    for _ in 0..25 {
      wait(5s)
      for _ in 0..20 { _ = visit() }
      expect not receive("Crane").contains("too far behind")
    }
  })
}

fn with_room_for(size: Int, scenario: fn()) {
  with_listener(listener.Options { ..talk.options, max_connections: size }, scenario)
}

test "callers who never join a float don't keep a friend out of a full town" with scenarios {
  with_room_for(9, () => {
    gather(3)
    for i in 0..6 { _ = send("caller-{i}", ["\n", "help\n", "crew\n"][i % 3]) }
    wait(6s)
    expect receive("Hare").starts_with("KEEP THE FLOAT UPRIGHT")
    expect send("Hare", "join heron\n").starts_with("You are Hare")

    ended =
      List.filled_by(6, i => write_bytes("caller-{i}", "", 1s)).filter(last => last.is_closed())
    expect ended.size == 1 and ended[0].bytes().utf8_lossy() == expected.gave_way
  })
}

// Joining would change whether a caller is aboard.
type Loitering = Typing where it is not :join

data Caller { is_aboard: Bool, typing: Loitering, keeps_it_up: Bool }

fn Caller.should_give_way(self) -> Bool {
  not @is_aboard and (@typing is :silence or not @keeps_it_up)
}

test "in a full town, just those who are quiet and not aboard give way, one to each newcomer" (
  callers: [Caller; 3],
) with scenarios {
  with_room_for(3, () => {
    for at, caller in callers {
      _ = send("caller-{at}", if caller.is_aboard { "join float {at}\n" } else { "" })
    }

    for round in 0..4 {
      tasks.each_index(3, at => {
        caller = callers[at]
        if round == 0 or caller.keeps_it_up { _ = send("caller-{at}", caller.typing.typed) }
      })

      wait(2s)
    }

    for i in 0..callers.count(caller => caller.should_give_way()) {
      expect send("newcomer-{i}", "join heron\n").contains("You are {players[i]}")
    }

    expect receive("one too many") == expected.town_is_full
    for at, caller in callers {
      last = write_bytes("caller-{at}", "", 100ms)
      expect last.is_closed() == caller.should_give_way()
      expect last.bytes().utf8_lossy()
        == if caller.should_give_way() { expected.gave_way } else { "" }
    }
  })
}

test "nobody who has typed gives way within five seconds" with scenarios {
  with_room_for(1, () => {
    _ = send("caller", "\n")
    wait(4500ms)
    expect receive("early") == expected.town_is_full
    wait(1s)
    expect receive("late").starts_with("KEEP THE FLOAT UPRIGHT")
  })
}

test "while there's room, a caller who hasn't joined has an hour" with scenarios {
  with_room_for(2, () => {
    _ = send("caller", each("", "\n", "jo"))
    wait(59m)
    expect visit().contains("You are Crane") and receive("caller") == ""
    wait(2m)
    expect receive("caller") == expected.quiet_for_an_hour
  })
}
