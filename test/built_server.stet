// Starts, reaches and stops the built server, for the scripts beside this file. Each of them is
// given the program's path in PROGRAM, and a free port in PORT.
import exec
import net
import settings
import server/listener { Connection }

// Returns once the server is listening.
pub fn start(flags: [Text] = []) -> exec.Child {
  program = Env.get("PROGRAM") else panic("PROGRAM isn't set")
  command = exec.any_program(program, ["--listen", "127.0.0.1:{port()}"] + flags)
  :started(server) = exec.start(command, exec.Start { output: :pipe, error: :inherit })
    else panic("the server didn't start")
  if Exec.stream(server, :output)?.next() is none { panic("the server didn't start") }
  server
}

pub fn stop(take server: exec.Child) {
  if exec.stop(server, :term, 10s) is not :exited(0) { panic("the server didn't stop cleanly") }
}

pub fn connect() -> net.Conn { net.connect("127.0.0.1", port()) }

// The connection is closed when `talk` returns.
pub fn with_connection<R, E>(talk: fn(edit Connection) -> R fails E) -> R {
  socket = connect()
  var connection = listener.wrap_outgoing(socket.id(), 30s)
  talk(edit connection)
}

// Fails if the line wouldn't fit a terminal.
pub fn read_line(edit connection: Connection) -> Text { connection.read_line(80).utf8_lossy() }

fn port() -> net.Port { settings.port("PORT") else panic("PORT isn't set") }
