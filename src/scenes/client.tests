// What the players in a scene do, and how they read what they're sent.
import server/scenarios { checkpoint, close, write_bytes, write_bytes_until }

pub const players: List<Text> = ["Crane", "Carp", "Fox", "Hare", "Turtle"]

// Sends text on the named connection, which stays open, and returns what arrives within a second.
pub fn send(connection: Str, text: Str) -> Text {
  write_bytes(connection, text, 1s).bytes().utf8_lossy()
}

pub fn receive(connection: Str) -> Text { send(connection, "") }

pub fn catch_up(size: Int) {
  for player in players[..size] { _ = receive(player) }
}

// Connects a player and seats them on the float "heron". Returns what they're told as they join.
pub fn board(player: Str) -> Text {
  expect receive(player).starts_with("KEEP THE FLOAT UPRIGHT")
  told = send(player, "join heron\r\n")
  expect told.starts_with("You are ")
  told
}

// Seats the first `size` players, each on a connection named for their place, and reads their
// output.
pub fn gather(size: Int) {
  for player in players[..size] { expect board(player).starts_with("You are {player}") }
  catch_up(size)
}

// A stranger connects, joins and quits. Returns all that they were sent.
pub fn visit(stranger: Str = "stranger", float: Str = "heron") -> Text {
  reply = write_bytes_until(stranger, "join {float}\nquit\n", 1s, reply => reply.is_closed())
  close(stranger)
  reply.bytes().utf8_lossy()
}

// Returns the three clues of the stretch that Crane starts, in an order that doesn't depend on who
// was told what.
pub fn start_and_collect_clues() -> List<Text> {
  briefings = [send("Crane", "go\n"), receive("Carp"), receive("Fox")]
  clues = clue_lines(briefings.join(""))
  expect clues.size == 3
  clues.sorted()
}

// Drums the first stretch of a crew of three, and reads their output.
pub fn drum_first_stretch() {
  _ = send("Crane", "go\ndon ka\n")
  _ = send("Carp", "doko doko\n")
  _ = send("Fox", "don don\n")
  catch_up(3)
}

pub fn clue_lines(seen: Str) -> List<Text> {
  seen.lines().filter(line => line.contains("Only you know")).map(line => Text(line))
}

pub fn apprentice_lines(seen: Str) -> List<Str> {
  seen.lines().filter(line => line.contains("apprentice played"))
}

pub fn now_ms() -> Int { checkpoint().at }

// What a player can send without playing a phrase or leaving.
pub table Typing | typed: Text {
  silence        | ""
  blank_line     | "\n"
  look           | "look\n"
  crew           | "crew\n"
  book           | "book\n"
  help           | "help\n"
  go             | "go\n"
  join           | "join heron\n"
  no_name        | "join\n"
  not_a_phrase   | "left\n"
  long_phrase    | "ka ka ka ka ka\n"
  half_a_line    | "x"
  endless_line   | "x".repeat(300)
}

pub type Bystander = nobody | watcher | crewmate

// What a drummer types, and who else acts just after.
pub data Stall { typing: Typing, bystander: Bystander }

pub fn Stall.act_out(self, staller: Str, crewmate: Str) {
  _ = send(staller, @typing.typed)
  match @bystander {
    :nobody => {}
    :watcher => {
      _ = send("watcher", "join heron\n")
      close("watcher")
    }
    :crewmate => _ = send(crewmate, "look\ngo\ndon\n")
  }
}
