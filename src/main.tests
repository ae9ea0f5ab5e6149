// A scene runs the real main on a simulated network, disk and clock. Most are in scenes/, and share
// these helpers.
import server/scenarios {
  checkpoint, move_clock, power_loss, send_sigterm, set_disk_fault, start, wait, write_bytes,
}
import /test/shows

with scenarios

pub fn with_server(scenario: fn()) {
  scenarios.run(main, settings: ["--listen", "127.0.0.1:8090"], scenario)
}

// Sends a line on the named connection, which stays open. The reply is empty if there wasn't one.
pub fn send(connection: Str, line: Str) -> Text {
  write_bytes(connection, "{line}\n", 10s).bytes().utf8_lossy().trim_end()
}

pub fn receive(connection: Str) -> Text {
  write_bytes(connection, "", 1s).bytes().utf8_lossy().trim_end()
}

// Sends lines together, none of which may be refused.
pub fn prepare(lines: [Text]) {
  replies = send("designer", lines.join("\n"))
  expect replies.lines().size == lines.size and not replies.contains("ERR")
}

// The console comes back on a disk that works.
pub fn restart_after_power_cut() {
  set_disk_fault(:ok)
  power_loss()
  start([])
}

// Returns the reply to a move that the operator makes while the designer's change is being saved.
// The disk stays slow, and the designer's reply is left to be received.
pub fn move_while_saving(move: Str, change: Str) -> Text {
  set_disk_fault(:slow(2s))
  _ = write_bytes("designer", "{change}\n", 0s)
  wait(100ms)
  send("operator", move)
}

// ## Starting, stopping and the clock

test "a shutdown doesn't wait for an idle client, or one that watches" {
  with_server(() => {
    expect send("dimmers", "WATCH") == "LEVELS out"
    expect send("a", "RIG") == "LIST 0"
    since = checkpoint()
    send_sigterm()
    expect since.exit_codes() == [0]
    expect checkpoint().at - since.at < 1000
  })
}

test "a console that can't listen says why, and exits" {
  with_server(() => {
    second = scenarios.run_command("--listen 127.0.0.1:8090 --data other")
    expect second.exit_code == 1 and second.stderr.contains("can't listen on port 8090")
  })
}

test "setting the machine's clock doesn't disturb a fade" {
  with_server(() => {
    prepare(shows.crossfade)
    prepare(["GO"])
    move_clock(-1h)
    wait(3s)
    expect send("operator", "LEVELS") == "LEVELS 1 1=100 2=0"
  })
}
