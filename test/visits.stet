// Tries the limit on joins on the built server: a stranger joins and quits as fast as they can,
// while a drummer waits.
import server/listener { Connection }
import ./built_server { read_line, with_connection }

const visits = 2000

fn main() {
  server = built_server.start()
  with_connection(crane => wait_through_visits(edit crane))
  built_server.stop(server)
}

fn wait_through_visits(edit crane: Connection) {
  began = Clock.monotonic()
  crane.send("join heron\n")
  while not read_line(edit crane).starts_with("You are Crane") {}

  var taken = 0
  for _ in 0..visits {
    told = with_connection(stranger => say_and_quit(edit stranger, "join heron"))
    is_taken = told.contains("You are Carp")
    if is_taken == told.contains("That float is busy") { panic("a join wasn't taken or refused") }
    if is_taken { taken += 1 }
  }

  windows = 1 + (Clock.monotonic() - began).seconds() / 5
  if not (20 <= 1 + taken <= 20 * windows) {
    panic("the float didn't take 20 joins in five seconds")
  }

  seen = say_and_quit(edit crane, "look")
  if seen.count("Carp climbs up") != taken or not seen.contains("You are Crane") {
    panic("Crane didn't stay aboard, and see just the joins that were taken")
  }
}

// Returns all that arrives until the server hangs up.
fn say_and_quit(edit connection: Connection, typed: Str) -> Text {
  connection.send("{typed}\nquit\n")
  var heard = ""
  loop {
    line = read_line(edit connection) catch :closed { return heard }
    heard.add("{line}\n")
  }
}
