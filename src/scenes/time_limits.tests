// Tests the limit on a turn, and the hour that a player may go without typing.
import server/scenarios { close, wait, write_bytes, write_bytes_until }
import /src/main { with_server, with_turns_of }
import ./client { Stall, apprentice_lines, board, catch_up, gather, now_ms, players, receive, send }
import ./expected

// A scene's read returns about 150 ms after the last of a reply has arrived.
fn is_on_time(elapsed_ms: Int, due_ms: Int) -> Bool { due_ms <= elapsed_ms < due_ms + 200 }

// Returns all that a player is sent until `text` arrives, and the time when it does.
fn listen_for(player: Str, text: Str) -> (Text, Int) {
  heard = write_bytes_until(player, "", 10m, reply => reply.bytes().contains(text)).bytes()
  expect heard.contains(text)
  (heard.utf8_lossy(), now_ms())
}

test "a silent drummer doesn't stop the float for over three minutes" with scenarios {
  with_server(() => {
    gather(3)
    _ = send("Crane", "go\ndon\n")
    _ = receive("Fox")
    wait(3m)
    expect receive("Fox").starts_with("Carp: KA  (1 right; drums so far: 2 left)\n")
    last = write_bytes("Carp", "", 1s)
    expect last.is_closed() and last.bytes().ends_with(expected.hurry + expected.out_of_time)

    close("Carp")
    expect board("Carp").contains("You're watching")
  })
}

test "a phrase that arrives as time runs out is played, or else the apprentice's is"
    with scenarios {
  with_server(() => {
    early = each(-20ms, -1ms, 0ms, 1ms, 20ms)
    gather(3)
    _ = send("Crane", "go\n")
    catch_up(3)
    began = now_ms()
    _ = send("Crane", "ka\n")
    _ = receive("Fox")
    wait(3m - early - Duration.from_ms(now_ms() - began))
    _ = simulate(only: [], () => write_bytes("Carp", "don\nlook\ngo\n", 1s))
    heard = receive("Fox")
    expect heard.count("Carp: DON ") + heard.count("Carp: KA ") == 1
    expect heard.count("You're last, Fox") == 1 and not heard.contains("\nFox: ")
    if early.abs() == 20ms { expect heard.contains("Carp: DON ") == (early > 0ms) }
  })
}

type Turn = Int where 0 <= it < 3

test "whatever anyone does, a turn without a phrase ends three minutes after it began" (
  turn: Turn,
  stalls: [Stall; 7],
  stops_reading: Bool,
) with scenarios {
  with_server(() => {
    gather(3)
    _ = send("Crane", "go\n")
    for player in players[..turn] {
      wait(170s)
      _ = send(player, "don\n")
    }

    began = now_ms()
    staller = players[turn]
    crewmate = players[(turn + 1) % 3]
    for stall in stalls {
      wait(23s)
      stall.act_out(staller, crewmate)
    }

    // This asks for more than the network holds, so the server's send has to wait.
    if stops_reading {
      _ = write_bytes_until(staller, "help\n".repeat(400), 1s, _ => true)
    }

    (_, ended) = listen_for(crewmate, "{staller}: KA ")
    expect (ended - began - 180_000).abs() < 200
  })
}

test "a drummer who keeps typing is warned alone, and the next gets a whole turn" with scenarios {
  with_turns_of(2, () => {
    gather(3)
    _ = receive("watcher")
    began = now_ms()
    _ = send("Crane", "go\n")
    expect send("watcher", "join heron\n").contains("You're watching")
    close("watcher")

    var warned_at = List<Int>()
    while now_ms() - began < 1800 {
      for line in ["look\n", "help\n", "left\n"] {
        reply = send("Crane", line)
        for _ in 0..reply.count(expected.hurry) { warned_at.push(now_ms() - began) }
      }
    }

    expect warned_at.size == 1 and is_on_time(warned_at[0], 1500)
    (heard, ended) = listen_for("Carp", "Crane: KA ")
    expect is_on_time(ended - began, 2000) and not heard.contains(expected.hurry)
    last = write_bytes("Crane", "", 1s)
    expect last.is_closed() and last.bytes().utf8_lossy() == expected.out_of_time

    wait(1500ms - Duration.from_ms(now_ms() - ended))
    expect send("Carp", "don\n").contains("Carp: DON  (3 right; drums so far: 2 right)")
    expect not receive("Fox").contains(expected.hurry)
  })
}

test "a drummer whose line never ends is told why and disconnected, on time" with scenarios {
  with_turns_of(2, () => {
    gather(3)
    began = now_ms()
    _ = send("Crane", "go\n")
    expect send("Crane", "x".repeat(each(300, 50_000))) == ""
    (_, ended) = listen_for("Carp", "Crane: KA ")
    expect is_on_time(ended - began, 2000)
    last = write_bytes("Crane", "", 1s)
    expect last.is_closed() and last.bytes().utf8_lossy() == expected.hurry + expected.out_of_time
  })
}

test "typing book or crew doesn't make a turn longer" with scenarios {
  (typed, answer) = each(("book\n", expected.empty_book), ("crew\n", Text("playing now")))
  with_turns_of(2, () => {
    gather(3)
    began = now_ms()
    _ = send("Crane", "go\n")
    while now_ms() - began < 1800 { expect send("Crane", typed).contains(answer) }
    (_, ended) = listen_for("Carp", "Crane: KA ")
    expect is_on_time(ended - began, 2000) and write_bytes("Crane", "", 1s).is_closed()
  })
}

fn expect_to_be_told_of_turns(length: Str) {
  gather(3)
  _ = receive("passer-by")
  for (player, line) in [("passer-by", "help\n"), ("Carp", "help\n"), ("Crane", "go\n")] {
    expect send(player, line).contains("A turn lasts {length} at most.")
  }
}

test "the prompt and help give a turn as three minutes" with scenarios {
  with_server(() => expect_to_be_told_of_turns("three minutes"))
}

test "the prompt and help give the length of turn that was set" with scenarios {
  (seconds, length) = each((1, "1 second"), (600, "ten minutes"))
  with_turns_of(seconds, () => expect_to_be_told_of_turns(length))
}

test "a resting float has no clock, and a crew who all stall leave it to their watcher"
    with scenarios {
  with_turns_of(1, () => {
    gather(3)
    _ = receive("watcher")
    wait(3s)
    expect players[..3].all(player => receive(player) == "")

    began = now_ms()
    _ = send("Crane", "go\n")
    expect send("watcher", "join heron\n").starts_with("You are Hare")
    (seen, ended) = listen_for("watcher", "Waiting for 2 more")
    expect is_on_time(ended - began, 3000)
    expect seen.count(": KA ") == 3 and seen.contains("Fox: KA  (1 left; drums so far: 1 left)\n")
    expect apprentice_lines(seen).size == 3
    expect seen.ends_with(
      "You are Crane, at the front left of the float.\nWaiting for 2 more to join this float.\n"
    )

    lanterns = seen.cut_text("which leaves ").1?.cut('.').0 else "40"
    for player in ["second", "third"] { _ = board(player) }

    expect send("watcher", "go\n").contains("Eel Market (2 of 8), {lanterns} lanterns lit")
  })
}

test "a player can think for most of an hour" with scenarios {
  with_server(() => {
    gather(3)
    wait(59m)
    expect send("Crane", "go\n").contains("Your turn")
    wait(2m)
    expect receive("Carp").ends_with(expected.quiet_for_an_hour)
  })
}

test "hearing the crew doesn't count as typing" with scenarios {
  with_server(() => {
    gather(3)
    wait(59m)
    for player in ["Crane", "Fox"] { _ = send(player, "look\n") }
    _ = send("Crane", "go\n")
    wait(2m)
    expect receive("Carp").ends_with(expected.quiet_for_an_hour)
    _ = send("Crane", "ka\n")
    expect send("Fox", "ka\n").contains("\nCarp has climbed down.\n")
  })
}

test "the hour without typing also runs in the middle of a long line" with scenarios {
  with_server(() => {
    gather(3)
    _ = send("Carp", "x".repeat(300))
    wait(59m)
    _ = send("Crane", "quit\n")
    expect not write_bytes("Carp", "", 1s).is_closed()
    wait(2m)
    expect receive("Carp").ends_with(expected.quiet_for_an_hour)
  })
}
