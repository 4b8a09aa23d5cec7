// Handles one connection. Only this task writes to its socket, so a slow reader delays nobody else.
// People make typos, so a bad line is explained, and the connection stays open.
import net
import shared_state
import tasks
import server/listener { Connection }
import ./command { Command }
import ./float { Busy }
import ./line_reader { LineReader, Piece, max_line_size }
import ./messages
import ./parade { Refusal }
import ./town { Seat, Shared }

pub const options: listener.Options = listener.Options {
  idle_timeout: 1h,            // Players wait for their friends, and think.
  evict_when_full: :any_idle,  // Until they join a float.
  shutdown_timeout: 4s,
  files_per_connection: 0,
  memory_per_connection: 160 << 10,  // One full outbox being sent, and another waiting.
  limits: tasks.Limits { cpu: :per_slice(10s), memory: 1 << 20 },
}

// However the connection ends, even in a panic, its Rider is dropped, and that frees the place.
unique type Rider { seat: Seat } cleanup leave(seat)

fn leave(seat: Seat) {
  shared_state.change(Shared, (town, tx) => town.leave(edit tx, seat))
}

pub fn handle_connection(edit connection: Connection) {
  connection.send(messages.welcome)

  // send_goodbye can't tell a caller who gives way from one who has been quiet for an hour.
  boarded = board(edit connection) catch :full { return connection.send(messages.gave_way) }
  rider = boarded else return
  connection.evict_when_full = :never
  ride(edit connection, rider.seat)
}

// Returns none if the player quits without joining a float.
fn board(edit connection: Connection) -> Rider? {
  var reader = LineReader.new()
  loop {
    // The listener counts a caller as quiet until their input is taken, so don't wait for a line.
    connection.mark_idle()
    piece = read_piece(edit connection)
    typed = command.parse(reader.add(piece) else continue) catch problem {
      connection.send(messages.bad_line(problem, is_aboard: false))
      continue
    }

    match typed {
      :join("") | :go | :play(_) | :ask(_) => connection.send(messages.how_to_join)
      :join(float) => {
        seat = shared_state.change(Shared, (town, tx) => town.join(edit tx, float)) catch e {
          match e {
            Refusal(refusal) => connection.send(messages.refused(refusal))
            Busy(_) => connection.send(messages.busy)
          }

          continue
        }

        return Rider { seat }
      }
      :help => connection.send(rules())
      :quit => return none
      :nothing => {}
    }
  }
}

fn ride(edit connection: Connection, seat: Seat) {
  var reader = LineReader.new()
  loop {
    outbox = shared_state.change(Shared, (town, _) => town.take_outbox(seat.drummer))
    connection.send(outbox.text)
    if outbox.is_last { return }

    connection.mark_idle()
    piece = read_piece_or_wake(edit connection, seat) else continue
    typed = command.parse(reader.add(piece) else continue) catch problem {
      connection.send(messages.bad_line(problem, is_aboard: true))
      continue
    }

    if typed is :quit { return }
    connection.send(obey(typed, seat) catch e { messages.refused(e) })
  }
}

// Returns what to tell this player, apart from the letters that the command puts in the outboxes.
fn obey(typed: Command, seat: Seat) -> Text {
  // Nobody can work a street out from the time, or from anything else that they know.
  claim before town.Town.go(_, _, _, seed) {
    last Random.bytes(8) returned drawn and seed == drawn.load_le64(0)
  }

  match typed {
    :go => {
      seed = Random.bytes(8).load_le64(0)
      shared_state.change(Shared, (town, tx) => town.go(edit tx, seat, seed))
    }
    :play(phrase) => shared_state.change(Shared, (town, tx) => town.play(edit tx, seat, phrase))
    :ask(question) =>
      shared_state.change(Shared, (town, tx) => town.answer(edit tx, seat, question))
    :join(_) => return messages.already_aboard
    :help => return rules()
    :quit | :nothing => {}
  }

  ""
}

fn rules() -> Text {
  messages.rules(shared_state.read(Shared, town => town.turn_length()))
}

// Waits for input, and takes what has arrived, up to and including the first LF.
fn read_piece(edit connection: Connection) -> Piece {
  if connection.buffered().is_empty() { connection.fill_buffer() }
  var bytes = connection.read_some(connection.buffered().find_or_end('\n') + 1)
  if not bytes.ends_with("\n") { return Piece { bytes, ending: none } }
  _ = bytes.pop()
  Piece { bytes, ending: :lf }
}

// Returns none if there's output to send first.
//
// This waits for a whole line, and not just for input, because the listener then counts the hour
// from what was last typed, lets other tasks run during a burst of lines, and lets a line be
// finished at a shutdown. A line that's too long is taken as it arrives.
fn read_piece_or_wake(edit connection: Connection, seat: Seat) -> Piece? {
  line = connection.read_line_or(
    max_line_size,
    town.output_added_for(seat.drummer),
    () => shared_state.read(Shared, town => town.has_output(seat.drummer)),
  ) catch :too_long {
    return read_piece(edit connection)
  }

  Piece { bytes: try line, ending: if connection.had_crlf { :crlf } else { :lf } }
}

// The listener calls this whenever a connection ends, unless handle_connection returned normally.
pub fn send_goodbye(socket: net.Conn, reason: listener.EndReason) {
  match reason {
    :full => _ = Net.write(socket, messages.town_is_full)
    :draining => _ = Net.write(socket, messages.festival_is_over)
    :idle => _ = Net.write(socket, messages.quiet_for_an_hour)
    :too_long | :stopped(_) | :closed | :aborted => {}
  }
}
