// These tests run the real main on a simulated network, disk and clock.
import server/scenarios { checkpoint, power_loss, send_sigterm, start, wait, write_bytes }

with scenarios

fn with_server(scenario: fn()) {
  scenarios.run(main, settings: ["--listen", "127.0.0.1:8090"], scenario)
}

// Sends a line on the named connection, which stays open. The reply is empty if there wasn't one.
fn send(connection: Str, line: Str) -> Text {
  write_bytes(connection, "{line}\n", 10s).bytes().utf8_lossy().trim_end()
}

fn receive(connection: Str) -> Text {
  write_bytes(connection, "", 1s).bytes().utf8_lossy().trim_end()
}

// Sends lines together, none of which may be refused.
fn prepare(lines: [Str]) {
  replies = send("designer", lines.join("\n"))
  expect replies.lines().size == lines.size and not replies.contains("ERR")
}

// The circuit can feed one of its two lamps, and the second cue crossfades between them.
fn record_crossfade() {
  prepare(["CIRCUIT left 1000", "PATCH 1-2 left 1000"])
  prepare(["RECORD 1 1=100", "TRACK", "RECORD 2 1=0 2=100", "TRACK"])
}

test "the wiring survives a power cut" {
  with_server(() => {
    expect send("before", "CIRCUIT left 1000") == "OK"
    expect send("before", "\r\n  circuit  LEFT 1200\r") == "OK"
    power_loss()
    start([])
    expect send("after", "RIG") == "LIST 1\nCIRCUIT left 1200"
  })
}

test "a mistake in a command is explained, but a line that isn't one closes the connection" {
  with_server(() => {
    expect send("a", "CIRCUIT left") == "ERR usage: CIRCUIT name watts"
    expect send("a", "CIRCUIT left 0") == "ERR bad_watts: watts are a whole number from 1 to 100000"

    reply = write_bytes("a", "EHLO\nCIRCUIT left 1000\n", 1s)
    expect reply.bytes() == "ERR unknown: that isn't a command\n"
    expect reply.is_closed()
    expect send("b", "RIG") == "LIST 0"
    expect send("b", "x".repeat(9_000)) == "ERR too_long: a line may have 8192 bytes"
  })
}

test "a shutdown doesn't wait for an idle client, or one that watches" {
  with_server(() => {
    expect send("dimmers", "WATCH") == "LEVELS out"
    expect send("a", "RIG") == "LIST 0"
    since = checkpoint()
    send_sigterm()
    expect since.exit_codes() == [0]
    expect checkpoint().at - since.at < 1000
  })
}

test "a watcher is sent every step of a fade, until it sends a line" {
  with_server(() => {
    record_crossfade()
    expect send("dimmers", "WATCH") == "LEVELS out 1=0 2=0"
    expect send("operator", "GO") == "OK 1 1=100 2=0"
    wait(4s)
    expect receive("dimmers") == List.filled_by(101, level => "LEVELS 1 1={level} 2=0").join("\n")

    expect send("dimmers", "STATUS") == "STATUS rehearsal blind"
    prepare(["OUT"])
    expect receive("dimmers") == ""
  })
}

test "a watcher sees one client's live edit, and nothing of another's blind one" {
  with_server(() => {
    record_crossfade()
    prepare(["JUMP 1", "LIVE"])
    expect send("dimmers", "WATCH") == "LEVELS 1 1=100 2=0"
    expect send("assistant", "SET 1 1=20\nTRACK").ends_with("\nOK")
    expect receive("dimmers") == ""
    prepare(["SET 1 2=30", "ONLY"])
    expect receive("dimmers") == "LEVELS 1 1=20 2=30"
  })
}
