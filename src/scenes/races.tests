// Clients that act at the same time.
import tasks
import server/scenarios { wait, write_bytes }
import /src/main { prepare, receive, restart_after_power_cut, send, with_server }
import /test/shows

with scenarios

// Sends each line at the same time, on the connection that's named with it.
fn race(lines: [(Str, Str)]) -> List<Text> {
  simulate(only: [], () => tasks.map(lines, ((connection, line)) => send(connection, line)))
}

test "an edit that overloads can't slip in as a performance begins" {
  with_server(() => {
    prepare(shows.crossfade)
    replies = race([("designer", "TIME 2 1 4"), ("operator", "PERFORM")])
    overload = "ERR overload: circuit left peaks at 1750 W of 1000 W, 1 s into cue 2"
    expect replies == ["OK", overload] or replies == [overload, "OK"]
  })
}

test "of two live edits that don't fit together, one is refused" {
  with_server(() => {
    prepare(shows.crossfade)
    prepare(["RECORD 0.5", "TRACK", "LIVE", "SET 0.5 1=60"])
    expect send("assistant", "LIVE\nSET 0.5 2=60").starts_with("OK\nASK")
    replies = race([("designer", "ONLY"), ("assistant", "ONLY")])
    expect replies.sorted()
      == ["ERR overload: circuit left peaks at 1200 W of 1000 W, 0 s into cue 0.5", "OK"]
    expect send("operator", "LEVELS")
      == if replies[0] == "OK" { "LEVELS 0.5 1=60 2=0" } else { "LEVELS 0.5 1=0 2=60" }
  })
}

test "of an AT and another move that don't fit together, one is refused" {
  (rival, levels) = each(("AT 2=40", "1 1=60 2=40 3=0"), ("GO", "2 1=60 2=40 3=0"))
  with_server(() => {
    prepare(shows.spare_lamp)
    prepare(["JUMP 1"])
    replies = race([("a", "AT 3=10"), ("b", rival)])
    (refused, accepted) = (replies.sorted()[0], replies.sorted()[1])
    expect refused.starts_with("ERR overload: circuit a peaks at 1100 W of 1000 W")
    expect accepted == if replies[1] == accepted { "OK {levels}" } else { "OK 1 1=60 2=0 3=10" }
    wait(3s)
    expect send("reader", "LEVELS") == "LEVELS {accepted.trim_prefix("OK ")}"
  })
}

test "two edits at once are both saved" {
  with_server(() => {
    prepare(shows.crossfade)
    expect race([("a", "TIME 1 1 1"), ("b", "TIME 2 2 2")]) == ["OK", "OK"]
    restart_after_power_cut()
    expect send("after", "CUES") == "LIST 2\nCUE 1 up 1 down 1 1=100\nCUE 2 up 2 down 2 1=0 2=100"
  })
}

test "two GOs at once fire two cues" {
  with_server(() => {
    prepare(shows.crossfade)
    expect race([("a", "GO"), ("b", "GO")]).sorted() == ["OK 1 1=100 2=0", "OK 2 1=0 2=100"]
  })
}

test "clients that ask for reports at once each get their own" {
  with_server(() => {
    prepare(shows.crossfade)
    fits = "LIST 1\nFITS circuit left peaks at 1000 W of 1000 W, 3 s into cue 1"
    expect race([("a", "CHECK"), ("b", "LOOK 9"), ("c", "LOOK 2"), ("d", "CHECK"), ("e", "GO")])
      == [fits, "ERR no_cue: there's no such cue", "LOOK 2 1=0 2=100", fits, "OK 1 1=100 2=0"]
  })
}

// The list is over the 64 KB that the simulated network holds.
test "a client that stops reading CUES holds nobody up, and gets the show as it was" {
  with_server(() => {
    prepare(["CIRCUIT left 1000", "PATCH 1-512 left 1"])
    for cue in 1..=24 { prepare(["RECORD {cue} 1-512=100", "TRACK"]) }

    sheet = send("reader", "CUES")
    expect sheet.lines().size == 25
    beginning = write_bytes("reader", "CUES\n", 0s).bytes().utf8_lossy()
    wait(1s)
    expect beginning.size < 10_000
    prepare(["DELETE 24", "TRACK", "SET 23 1=5", "ONLY", "LOOK 23", "OUT"])
    expect beginning + receive("reader") == sheet
  })
}
