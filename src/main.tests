// These tests run the real main on a simulated network, disk and clock.
import server/scenarios { checkpoint, power_loss, send_sigterm, start, write_bytes }

with scenarios

fn with_server(scenario: fn()) {
  scenarios.run(main, settings: ["--listen", "127.0.0.1:8090"], scenario)
}

// Sends a line on the named connection, which stays open. Returns the reply, which is empty if
// there wasn't one.
fn send(connection: Str, line: Str) -> Text {
  write_bytes(connection, "{line}\n", 10s).bytes().utf8_lossy().trim_end()
}

// ## Recordings

test "a recording is cut into pieces of one second, and survives a power failure" {
  with_server(() => {
    expect send("a", "CREATE audiencia-ñ 4 10 quechua spanish") == "OK 3"
    expect send("a", "CREATE even 4 8 quechua spanish") == "OK 2"
    power_loss()
    start([])
    expect send("b", "INFO audiencia-ñ") == "OK 4 10 3 quechua spanish"
    expect send("b", "INFO other") == "ERR missing"
  })
}

test "CREATE can be repeated, but can't replace a recording" {
  with_server(() => {
    for _ in 0..2 { expect send("a", "CREATE h 4 10 quechua spanish") == "OK 3" }
    expect send("a", "CREATE h 4 11 quechua spanish") == "ERR exists"
  })
}

// ## Connections

test "a malformed line closes the connection, and the lines after it aren't run" {
  line = each(
    "HELLO",
    "",
    "INFO",
    "INFO  h",
    "CREATE h 4 10",
    "CREATE h 0 10 quechua",
    "CREATE h 192001 10 quechua",
    "CREATE h 4 0 quechua",
    "CREATE h 4 -1 quechua",
    "CREATE h 4 99999999999999999999 quechua",
    "CREATE h 4 10 quechua quechua",
    "CREATE h 4 10 a b c d e f g h i j k l m n o p q",
    "INFO {"h".repeat(129)}",
    "INFO {"h".repeat(5_000)}",
  )
  with_server(() => {
    reply = write_bytes("a", "{line}\nCREATE h 4 10 quechua\n", 10s)
    expect reply.bytes() == "ERR bad\n"
    expect reply.is_closed()
    expect send("b", "INFO h") == "ERR missing"
  })
}

test "a shutdown doesn't wait for an idle client" {
  with_server(() => {
    expect send("a", "INFO h") == "ERR missing"
    since = checkpoint()
    send_sigterm()
    expect since.exit_codes() == [0]
    expect checkpoint().at - since.at < 1000
  })
}
