// Tries the turn clock on the built server, in real time. On many floats at once, nobody plays, and
// every other drummer is in the middle of a long line. It's given PROGRAM and PORT, as run.stet is.
import exec
import net
import settings
import tasks
import server/listener { Connection }

const crews = 40

fn main() {
  program = Env.get("PROGRAM") else panic("PROGRAM isn't set")
  port = settings.port("PORT") else panic("PORT isn't set")
  command = exec.any_program(program, ["--listen", "127.0.0.1:{port}", "--turn-seconds", "1"])
  :started(server) = exec.start(command, exec.Start { output: :pipe, error: :inherit })
    else panic("the server didn't start")
  if Exec.stream(server, :output)?.next() is none { panic("the server didn't start") }

  tasks.each_index(crews * 5, player => {
    socket = net.connect("127.0.0.1", port)
    var connection = listener.wrap_outgoing(socket.id(), 30s)
    stall(edit connection, "crew {player / 5}", if player % 2 == 0 { 0 } else { 100 << 10 })
  })

  if exec.stop(server, :term, 10s) is not :exited(0) { panic("the server didn't stop cleanly") }
}

// Sets off, sends the start of a line, and then only reads, until the server hangs up.
fn stall(edit connection: Connection, float: Str, line_size: Size) {
  connection.send("join {float}\n")
  var is_leader = false, warnings = 0
  loop {
    line = connection.read_line(80).utf8_lossy()  // Every line has to fit a terminal.
    if line.starts_with("You are Crane") { is_leader = true }
    if is_leader and line.starts_with("> 5 aboard") { connection.send("go\n") }
    if line.starts_with("Only you know") { connection.send("x".repeat(line_size)) }
    if line.starts_with("> Only a quarter") { warnings += 1 }
    if line.starts_with("Your time ran out") { break }
  }

  if warnings != 1 { panic("a drummer wasn't warned just once") }
  _ = connection.read_line(80) catch :closed { return }
  panic("a drummer was sent more after their time ran out")
}
