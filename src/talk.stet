// Handles one connection: it reads each line, and sends the reply.
import net
import tasks
import server/listener
import ./phrase

const max_line_size = 256

pub const options: listener.Options = listener.Options {
  shutdown_timeout: 4s,
  limits: tasks.Limits { cpu: :per_slice(10s), memory: 1 << 20 },
}

pub fn handle_connection(edit connection: listener.Connection) {
  loop {
    connection.mark_idle()
    line = connection.read_line(max_line_size).utf8_lossy()
    played = phrase.parse(line) catch _ { return connection.send("That isn't a phrase.\n") }
    connection.send("{played.spoken()} weighs {played.weight()}.\n")
  }
}

// The listener calls this whenever a connection ends, unless handle_connection returned normally.
pub fn send_goodbye(socket: net.Conn, reason: listener.EndReason) {
  match reason {
    :full => _ = Net.write(socket, "The town is full. Try again later.\n")
    :draining | :idle | :too_long | :stopped(_) | :closed | :aborted => {}
  }
}
