// Tries the built server over real sockets: many full crews parade at once, beside a player who
// floods it and never reads.
import tasks
import server/listener { Connection }
import ./built_server { read_line, with_connection }

const crews = 40

fn main() {
  server = built_server.start()

  flooder = built_server.connect()
  flooder.add("join flood\n{"x".repeat(4 << 20)}\n{"help\n".repeat(10_000)}".bytes)

  endings = tasks.map_index(crews * 5, player => with_connection(connection => {
    score = parade(edit connection, "crew {player / 5}")
    (score, read_book(edit connection))
  }))

  for crew in endings.chunks(5) {
    if not crew.all(ending => ending == crew[0]) {
      panic("a crew disagrees on its score or its book")
    }
  }

  built_server.stop(server)
}

// Plays from the first corner to the shrine, and returns the line that gives the score.
fn parade(edit connection: Connection, float: Str) -> Text {
  connection.send("join {float}\n")
  var is_leader = false, corners = 0
  loop {
    line = read_line(edit connection)
    if line.starts_with("You are Crane") { is_leader = true }
    if is_leader and line.starts_with("> 5 aboard") { connection.send("go\n") }
    if line.starts_with("> Your turn") or line.starts_with("> You're last") {
      connection.send("crew\n")
    }

    // A drummer only plays once crew agrees that it's their turn.
    if line.contains("(you)") {
      if not line.ends_with("playing now") { panic("crew disagrees with the prompt") }
      connection.send("don ka\n")
    }

    if line == "What everybody knew:" { corners += 1 }
    if line.contains("You reach the shrine") {
      if corners != 8 { panic("a corner wasn't revealed") }
      return line
    }
  }
}

// Returns the lines that have phrases, from the summary and from every topic's page.
fn read_book(edit connection: Connection) -> List<Text> {
  connection.send("book\nbook slope\nbook turn\nbook tower\nbook wind\nbook crowd\nbook end\n")
  var phrases = List<Text>()
  loop {
    line = read_line(edit connection)
    if line.starts_with("Type book by itself") { break }
    if line.contains("don ka") { phrases.push(line) }
  }

  if phrases.is_empty() { panic("a whole parade left the book empty") }
  phrases
}
