// Runs the real main on a simulated network, disk and clock, and tests how it starts and stops. The
// tests of what it does in between are in scenes/.
import server/scenarios { checkpoint, send_sigterm, start, write_file }
import ./scenes/client { send }
import ./scenes/people { roles, sign_in, tokens_file }

with scenarios

pub fn with_server(scenario: fn()) { with_server_on([], scenario) }

// Starts the server on a disk that already has these files.
pub fn with_server_on(stored: [(Str, [u8])], scenario: fn()) {
  tokens = tokens_file(roles)
  scenarios.run(
    main,
    settings: ["--listen", "127.0.0.1:8090", "--tokens", "tokens"],
    files: [("tokens", tokens.bytes)] + stored,
    () => {
      for (person, _) in roles { sign_in(person) }
      scenario()
    },
  )
}

test "the server doesn't start with a tokens file that can't be used" {
  with_server(() => {
    send_sigterm()
    write_file("tokens", "beto 1\n")
    since = checkpoint()
    start([])
    expect since.exit_codes() == [2]
  })
}

test "a shutdown doesn't wait for an idle client" {
  with_server(() => {
    expect send("rosa", "INFO h") == "ERR missing"
    since = checkpoint()
    send_sigterm()
    expect since.exit_codes() == [0]
    expect checkpoint().at - since.at < 1000
  })
}
