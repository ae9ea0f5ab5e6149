// These tests run the real main on a simulated network, disk and clock.
import server/scenarios { checkpoint, power_loss, send_sigterm, start, write_bytes }

with scenarios

fn with_server(scenario: fn()) {
  scenarios.run(main, settings: ["--listen", "127.0.0.1:8090"], scenario)
}

// Sends a line on the named connection, which stays open. The reply is empty if there wasn't one.
fn send(connection: Str, line: Str) -> Text {
  write_bytes(connection, "{line}\n", 10s).bytes().utf8_lossy().trim_end()
}

test "the wiring survives a power cut" {
  with_server(() => {
    expect send("before", "CIRCUIT left 1000") == "OK"
    expect send("before", "\r\n  circuit  LEFT 1200\r") == "OK"
    power_loss()
    start([])
    expect send("after", "RIG") == "LIST 1\nCIRCUIT left 1200"
  })
}

test "a mistake in a command is explained, but a line that isn't one closes the connection" {
  with_server(() => {
    expect send("a", "CIRCUIT left") == "ERR usage: CIRCUIT name watts"
    expect send("a", "CIRCUIT left 0") == "ERR bad_watts: watts are a whole number from 1 to 100000"

    reply = write_bytes("a", "EHLO\nCIRCUIT left 1000\n", 1s)
    expect reply.bytes() == "ERR unknown: that isn't a command\n"
    expect reply.is_closed()
    expect send("b", "RIG") == "LIST 0"
    expect send("b", "x".repeat(9_000)) == "ERR too_long: a line may have 8192 bytes"
  })
}

test "a shutdown doesn't wait for an idle client" {
  with_server(() => {
    expect send("a", "RIG") == "LIST 0"
    since = checkpoint()
    send_sigterm()
    expect since.exit_codes() == [0]
    expect checkpoint().at - since.at < 1000
  })
}
