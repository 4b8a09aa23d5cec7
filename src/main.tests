// Tests how the server starts and stops. These tests, and those in scenes/, run the real main on a
// simulated network and clock.
import server/scenarios { checkpoint, run_command, send_sigterm }
import ./scenes/client { gather }

pub fn with_server(scenario: fn()) {
  scenarios.run(main, settings: ["--listen", "127.0.0.1:8090"], scenario)
}

pub fn with_turns_of(seconds: Int, scenario: fn()) {
  scenarios.run(
    main,
    settings: ["--listen", "127.0.0.1:8090", "--turn-seconds", "{seconds}"],
    scenario,
  )
}

pub fn with_listener(options: listener.Options, scenario: fn()) {
  scenarios.run(() => serve(options), settings: ["--listen", "127.0.0.1:8090"], scenario)
}

test "a turn's length has to be a whole number from 1 to 600" with scenarios {
  scenarios.run(main, autostart: false, () => {
    for length in ["0", "601", "soon", "-1", "1.5", "2s", "''", ""] {
      expect run_command("--listen 127.0.0.1:8090 --turn-seconds {length}").exit_code == 2
    }
  })
}

test "a shutdown doesn't wait for an idle client" with scenarios {
  with_server(() => {
    gather(3)
    since = checkpoint()
    send_sigterm()
    expect since.exit_codes() == [0]
    elapsed_ms = checkpoint().at - since.at
    expect elapsed_ms < 1000
  })
}
