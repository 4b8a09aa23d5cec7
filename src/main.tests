// Tests how the server starts and stops. These tests, and those in scenes/, run the real main on a
// simulated network and clock.
import tasks
import server/scenarios { checkpoint, run_command, send_sigterm, write_bytes }
import ./scenes/client { board, catch_up, gather, receive, send }
import ./scenes/expected

pub fn with_server(scenario: fn()) {
  scenarios.run(main, settings: ["--listen", "127.0.0.1:8090"], scenario)
}

pub fn with_turns_of(seconds: Int, scenario: fn()) {
  scenarios.run(
    main,
    settings: ["--listen", "127.0.0.1:8090", "--turn-seconds", "{seconds}"],
    scenario,
  )
}

pub fn with_listener(options: listener.Options, scenario: fn()) {
  scenarios.run(() => serve(options), settings: ["--listen", "127.0.0.1:8090"], scenario)
}

test "the server has to be told where to listen" with scenarios {
  scenarios.run(main, autostart: false, () => {
    ran = run_command(each("", "--listen nonsense"))
    expect ran.exit_code == 2 and ran.stderr.contains("--listen")
  })
}

test "a second server can't start on the first one's port" with scenarios {
  with_server(() => {
    ran = run_command("--listen 127.0.0.1:8090")
    expect ran.exit_code == 1 and not (ran.stdout + ran.stderr).contains("listening on")
  })
}

test "a turn's length has to be a whole number from 1 to 600" with scenarios {
  scenarios.run(main, autostart: false, () => {
    for length in ["0", "601", "soon", "-1", "1.5", "2s", "''", ""] {
      expect run_command("--listen 127.0.0.1:8090 --turn-seconds {length}").exit_code == 2
    }
  })
}

test "a shutdown doesn't wait for an idle client" with scenarios {
  with_server(() => {
    gather(3)
    since = checkpoint()
    send_sigterm()
    expect since.exit_codes() == [0]
    elapsed_ms = checkpoint().at - since.at
    expect elapsed_ms < 1000
  })
}

test "a shutdown says goodbye to drummers, watchers and callers who haven't joined" with scenarios {
  with_server(() => {
    gather(3)
    _ = send("Crane", "go\n")
    expect board("Hare").contains("You're watching")
    _ = receive("passer-by")
    catch_up(3)

    send_sigterm()
    for caller in ["Crane", "Carp", "Fox", "Hare", "passer-by"] {
      last = write_bytes(caller, "", 1s)
      expect last.is_closed() and last.bytes().utf8_lossy() == expected.festival_is_over
    }
  })
}

test "a shutdown lets a drummer finish the line that they've begun" with scenarios {
  with_server(() => {
    gather(3)
    look = send("Crane", "look\nlo")
    (_, heard) = tasks.all(send_sigterm, () => {
      _ = tasks.sleep(500ms)
      send("Crane", "ok\n")
    })

    expect heard == look + expected.festival_is_over
  })
}
