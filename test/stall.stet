// Tries the turn clock on the built server, in real time. On many floats at once, nobody plays, and
// every other drummer is in the middle of a long line.
import tasks
import server/listener { Connection }
import ./built_server { read_line, with_connection }

const crews = 40

fn main() {
  server = built_server.start(["--turn-seconds", "1"])

  tasks.each_index(crews * 5, player => with_connection(connection => {
    stall(edit connection, "crew {player / 5}", if player % 2 == 0 { 0 } else { 100 << 10 })
  }))

  built_server.stop(server)
}

// Sets off, sends the start of a line, and then only reads, until the server hangs up.
fn stall(edit connection: Connection, float: Str, line_size: Size) {
  connection.send("join {float}\n")
  var is_leader = false, warnings = 0
  loop {
    line = read_line(edit connection)
    if line.starts_with("You are Crane") { is_leader = true }
    if is_leader and line.starts_with("> 5 aboard") { connection.send("go\n") }
    if line.starts_with("Only you know") { connection.send("x".repeat(line_size)) }
    if line.starts_with("> Only a quarter") { warnings += 1 }
    if line.starts_with("Your time ran out") { break }
  }

  if warnings != 1 { panic("a drummer wasn't warned just once") }
  _ = read_line(edit connection) catch :closed { return }
  panic("a drummer was sent more after their time ran out")
}
