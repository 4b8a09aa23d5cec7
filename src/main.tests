// These tests run the real main on a simulated network and clock.
import server/scenarios { checkpoint, send_sigterm, write_bytes }

fn with_server(scenario: fn()) {
  scenarios.run(main, settings: ["--listen", "127.0.0.1:8090"], scenario)
}

// Sends text on the named connection, which stays open, and returns what arrives within a second.
fn send(connection: Str, text: Str) -> Text {
  write_bytes(connection, text, 1s).bytes().utf8_lossy()
}

fn receive(connection: Str) -> Text { send(connection, "") }

const players: List<Text> = ["Crane", "Carp", "Fox", "Hare", "Turtle"]

// Seats the first `size` players, each on a connection named for their place, and reads their
// output.
fn gather(size: Int) {
  for player in players[..size] {
    expect receive(player).starts_with("KEEP THE FLOAT UPRIGHT")
    expect send(player, "join heron\r\n").starts_with("You are {player}")
  }

  catch_up(size)
}

fn catch_up(size: Int) {
  for player in players[..size] { _ = receive(player) }
}

test "three friends drum a stretch, and all see the same corner" with scenarios {
  with_server(() => {
    gather(3)
    expect send("Crane", "go\n").contains("> Your turn, Crane.")
    _ = send("Crane", "DON   ka\n")
    expect receive("Carp").contains("Crane: DON KA  (4 left; drums so far: 4 left)\n> Your turn")
    _ = send("Carp", "don don\n")
    catch_up(3)

    corner = send("Fox", "ka\n")
    expect corner.contains("What everybody knew:")
    expect receive("Crane") == corner and receive("Carp") == corner
  })
}

test "a player needs a float to play, and a sixth has to find another" with scenarios {
  with_server(() => {
    gather(5)
    _ = receive("sixth")
    expect send("sixth", "don\n").starts_with("> Type join")
    expect send("sixth", "join\n").starts_with("> Type join")
    expect send("sixth", "help\n").contains("ka=1 doko=2 don=3")
    expect send("sixth", "join HERON\n").starts_with("That float already has five")
    expect send("sixth", "join moon\n").starts_with("You are Crane")
    expect write_bytes("sixth", "quit\n", 1s).is_closed()
  })
}

test "a shutdown doesn't wait for an idle client" with scenarios {
  with_server(() => {
    gather(3)
    since = checkpoint()
    send_sigterm()
    expect since.exit_codes() == [0]
    elapsed_ms = checkpoint().at - since.at
    expect elapsed_ms < 1000
  })
}
