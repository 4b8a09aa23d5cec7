// Handles one connection. Only this task writes to its socket, so a slow reader delays nobody else.
import net
import shared_state
import tasks
import server/listener { Connection }
import ./command { Command }
import ./help
import ./town { Seat, Shared }

const max_line_size = 256

pub const options: listener.Options = listener.Options {
  idle_timeout: 1h,  // Players wait for their friends, and think.
  shutdown_timeout: 4s,
  files_per_connection: 0,
  memory_per_connection: 160 << 10,  // One full outbox being sent, and another waiting.
  limits: tasks.Limits { cpu: :per_slice(10s), memory: 1 << 20 },
}

// However the connection ends, even in a panic, its Rider is dropped, and that frees the place.
unique type Rider { seat: Seat } cleanup leave(seat)

fn leave(seat: Seat) {
  shared_state.change(Shared, (town, tx) => town.leave(edit tx, seat))
}

pub fn handle_connection(edit connection: Connection) {
  connection.send(help.welcome)
  if board(edit connection) is some(rider) { ride(edit connection, rider.seat) }
}

// Returns none if the player quits without joining a float.
fn board(edit connection: Connection) -> Rider? {
  loop {
    connection.mark_idle()
    line = connection.read_line(max_line_size) catch :too_long {
      connection.skip_line()
      connection.send(help.too_long)
      continue
    }

    match understand(edit connection, line) {
      :join("") | :go | :play(_) | :look | :crew | :book(_) => connection.send(help.how_to_join)
      :unknown_topic => connection.send(help.unknown_topic + help.how_to_join)
      :join(float) => {
        seat = shared_state.change(Shared, (town, tx) => town.join(edit tx, float)) catch e {
          connection.send(help.refused(e))
          continue
        }

        return Rider { seat }
      }
      :help => connection.send(rules())
      :quit => return none
      :nothing => {}
    }
  }
}

fn ride(edit connection: Connection, seat: Seat) {
  var is_in_long_line = false
  loop {
    outbox = shared_state.change(Shared, (town, _) => town.take_outbox(seat.drummer))
    connection.send(outbox.text)
    if outbox.is_last { return }

    connection.mark_idle()
    arrived = read_line_or_wake(edit connection, seat) catch :too_long {
      connection.skip(connection.buffered().find_or_end('\n'))
      is_in_long_line = true
      continue
    }

    line = arrived else continue
    if is_in_long_line {
      connection.send(help.too_long)
      is_in_long_line = false
      continue
    }

    typed = understand(edit connection, line)
    if typed is :quit { return }
    connection.send(obey(typed, seat) catch e { help.refused(e) })
  }
}

// Returns what to tell this player, apart from the letters that the command puts in the outboxes.
fn obey(typed: Command, seat: Seat) -> Text {
  // Nobody can work a street out from the time, or from anything else that they know.
  claim before town.Town.go(_, _, _, seed) {
    last Random.bytes(8) returned drawn and seed == drawn.load_le64(0)
  }

  match typed {
    :go => {
      seed = Random.bytes(8).load_le64(0)
      shared_state.change(Shared, (town, tx) => town.go(edit tx, seat, seed))
    }
    :play(phrase) => shared_state.change(Shared, (town, tx) => town.play(edit tx, seat, phrase))
    :look => shared_state.change(Shared, (town, tx) => town.look(edit tx, seat))
    :crew => shared_state.change(Shared, (town, tx) => town.call_roll(edit tx, seat))
    :book(topic) => shared_state.change(Shared, (town, tx) => town.read_book(edit tx, seat, topic))
    :unknown_topic => return help.unknown_topic
    :join(_) => return "You're already on a float.\n"
    :help => return rules()
    :quit | :nothing => {}
  }

  ""
}

fn rules() -> Text {
  help.rules(shared_state.read(Shared, town => town.turn_length()))
}

// Returns none if there's output to send first.
fn read_line_or_wake(edit connection: Connection, seat: Seat) -> List<u8>? {
  connection.read_line_or(
    max_line_size,
    town.output_added_for(seat.drummer),
    () => shared_state.read(Shared, town => town.has_output(seat.drummer)),
  )
}

// People make typos, so a bad line is explained, and the connection stays open.
fn understand(edit connection: Connection, line: [u8]) -> Command {
  // Replacing the bytes that can't be read would make different floats' names the same.
  text = line.utf8() else {
    connection.send(help.not_utf8)
    return :nothing
  }

  command.parse(text) catch problem {
    connection.send(help.bad_phrase(problem))
    :nothing
  }
}

// The listener calls this whenever a connection ends, unless handle_connection returned normally.
pub fn send_goodbye(socket: net.Conn, reason: listener.EndReason) {
  match reason {
    :full => _ = Net.write(socket, "The town is full. Try again later.\n")
    :draining => _ = Net.write(socket, "The festival is over for tonight.\n")
    :idle => _ = Net.write(socket, "You've been quiet for an hour, and are helped down.\n")
    :too_long | :stopped(_) | :closed | :aborted => {}
  }
}
