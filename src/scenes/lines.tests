// Tests how the bytes that a player sends are read as lines.
import server/scenarios { close, write_bytes }
import /src/main { with_server }
import ./client { Stall, apprentice_lines, catch_up, gather, players, receive, send, visit }
import ./expected

test "a line can have 256 bytes and no more, aboard or not" with scenarios {
  with_server(() => {
    gather(2)
    _ = receive("Fox")
    expect send("Fox", "{"join heron".pad_end(257)}\n") == expected.too_long
    expect send("Fox", "{"join heron".pad_end(256)}\r\n").starts_with("You are Fox")

    _ = send("Crane", "go\n")
    catch_up(3)
    expect send("Crane", "{"ka".pad_start(257)}\n") == expected.too_long
    expect send("Crane", "{"don".pad_start(256)}\n").starts_with("Crane: DON ")
  })
}

test "no part of a long line is taken as a phrase, however it's split" with scenarios {
  with_server(() => {
    gather(3)
    _ = send("Crane", "go\n")
    expect send("Crane", " ".repeat(each(258, 600))) == ""
    expect send("Crane", "{each("", "don", "don\r", "don".pad_start(300))}\ndoko\n")
      .starts_with("{expected.too_long}Crane: DOKO ")
  })
}

test "a full-width or no-break space counts as a space" with scenarios {
  with_server(() => {
    for (player, blank) in [("Crane", " "), ("Carp", "\u{3000}"), ("Fox", "\u{a0}")] {
      _ = receive(player)
      expect send(player, "join{blank}\n") == expected.how_to_join
      expect send(player, "join{blank}night{blank}heron\n").starts_with("You are {player},")
    }

    _ = send("Crane", "go\n")
    catch_up(3)
    heard = [send("Crane", "don\u{3000}ka\n"), receive("Carp"), receive("Fox")]
    expect heard.all(text => text.starts_with("Crane: DON KA  (4 left;"))
    expect send("Crane", "book\u{3000}turn\n") == "The phrase book has nothing on the turn yet.\n"
    expect send("Crane", "\u{3000}\n") == ""
  })
}

test "telnet's option requests are ignored at the start of a line, and nowhere else"
    with scenarios {
  with_server(() => {
    for player in players[..3] { _ = receive(player) }
    requests: List<u8> = [
      0xff, 0xfb, 0x1f, 0xff, 0xfb, 0x20, 0xff, 0xfb, 0x18, 0xff, 0xfd, 0x01, 0xff, 0xfd, 0x03,
    ]
    for line in ["join heron\r\n", "look\r\n"] {
      expect write_bytes("Crane", concat([requests, line]), 1s).bytes().starts_with("You are Crane")
    }

    expect write_bytes("Carp", requests, 1s).bytes().is_empty()
    expect send("Carp", "join heron\n").starts_with("You are Carp")
    for line in [concat(["join caf", [0xe9], "\n"]), concat(["join he", requests[12..], "ron\n"])] {
      expect write_bytes("Fox", line, 1s).bytes().starts_with("That line isn't UTF-8")
    }
  })
}

test "an option that's a CR or an LF doesn't end its line, aboard or not" with scenarios {
  with_server(() => {
    _ = receive("Crane")
    request: List<u8> = [0xff, 0xfd, each('\r', '\n')]
    for line in ["join heron\n", "look\n"] {
      expect write_bytes("Crane", concat([request, "\n"]), 1s).bytes().is_empty()
      expect write_bytes("Crane", concat([request, line]), 1s).bytes().starts_with("You are Crane")
    }
  })
}

test "whatever a drummer has typed, or is partway through, their output isn't held back" (
  stalls: [Stall; 4],
) with scenarios {
  with_server(() => {
    gather(2)
    for stall in stalls {
      stall.act_out("Crane", "Carp")
      catch_up(2)
      _ = visit()
      expect receive("Crane").contains("Fox has climbed down.")
    }
  })
}

test "half a line waits for its end while output goes by, and is never played without one"
    with scenarios {
  with_server(() => {
    gather(3)
    _ = send("Crane", "go\n")
    catch_up(3)
    expect send("Carp", "do") == ""
    _ = send("Crane", "ka\n")
    prompt = receive("Carp")
    expect prompt.starts_with("Crane: KA ") and prompt.contains("> Your turn, Carp.")

    _ = receive("Fox")
    heard = [send("Carp", "ko ka\n"), receive("Crane"), receive("Fox")]
    expect heard.all(text => text.starts_with("Carp: DOKO KA  (3 right; drums so far: 2 right)\n"))

    expect send("Fox", "don") == ""
    close("Fox")
    for player in ["Crane", "Carp"] {
      seen = receive(player)
      expect seen.starts_with("Fox: KA  (1 left; drums so far: 1 right)\n")
      expect apprentice_lines(seen) == ["An apprentice played for Fox."]
    }
  })
}

test "a bad phrase is refused for what's wrong with it, even out of turn" with scenarios {
  with_server(() => {
    gather(3)
    _ = send("Crane", "go\n")
    catch_up(3)
    expect send("Fox", "ka ka ka ka ka left\n") == expected.unknown_syllable
    expect send("Fox", "don don don don don don\n")
      == "A phrase has 1 to 4 syllables. Nobody heard that.\n"
  })
}
