// Tries the limit on joins on the built server: a stranger joins and quits as fast as they can,
// while a drummer waits. It's given PROGRAM and PORT, as run.stet is.
import exec
import net
import settings
import server/listener { Connection }

const visits = 2000

fn main() {
  program = Env.get("PROGRAM") else panic("PROGRAM isn't set")
  port = settings.port("PORT") else panic("PORT isn't set")
  command = exec.any_program(program, ["--listen", "127.0.0.1:{port}"])
  :started(server) = exec.start(command, exec.Start { output: :pipe, error: :inherit })
    else panic("the server didn't start")
  if Exec.stream(server, :output)?.next() is none { panic("the server didn't start") }

  began = Clock.monotonic()
  socket = net.connect("127.0.0.1", port)
  var crane = listener.wrap_outgoing(socket.id(), 30s)
  crane.send("join heron\n")
  while not crane.read_line(80).starts_with("You are Crane") {}

  var taken = 0
  for _ in 0..visits {
    spare = net.connect("127.0.0.1", port)
    var stranger = listener.wrap_outgoing(spare.id(), 30s)
    told = say_and_quit(edit stranger, "join heron")
    is_taken = told.contains("You are Carp")
    if is_taken == told.contains("That float is busy") { panic("a join wasn't taken or refused") }
    if is_taken { taken += 1 }
  }

  windows = 1 + (Clock.monotonic() - began).seconds() / 5
  if not (20 <= 1 + taken <= 20 * windows) {
    panic("the float didn't take 20 joins in five seconds")
  }

  seen = say_and_quit(edit crane, "look")
  if seen.count("Carp climbs up") != taken or not seen.contains("You are Crane") {
    panic("Crane didn't stay aboard, and see just the joins that were taken")
  }

  if exec.stop(server, :term, 10s) is not :exited(0) { panic("the server didn't stop cleanly") }
}

// Returns all that arrives until the server hangs up.
fn say_and_quit(edit connection: Connection, typed: Str) -> Text {
  connection.send("{typed}\nquit\n")
  var heard = ""
  loop {
    line = connection.read_line(80) catch :closed { return heard }
    heard.add("{line.utf8_lossy()}\n")
  }
}
