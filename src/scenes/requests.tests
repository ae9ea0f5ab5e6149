// How a connection's lines are read and answered.
import server/scenarios { close, set_disk_fault, wait, write_bytes, write_bytes_until }
import /src/main { prepare, receive, send, with_server }
import /test/shows

with scenarios

// ## Numbers and levels

test "a cue's number or a time with an exponent or a sign is refused, and changes nothing" {
  with_server(() => {
    prepare(shows.first_show)
    prepare(["REHEARSE"])
    show = send("reader", "CUES\nLEVELS")
    for line in ["RECORD 1e2", "LOOK 1E0", "JUMP +1"] {
      expect send("designer", line) == "ERR bad_cue: a cue's number is from 0.01 to 9999.99"
    }

    for line in ["TIME 2 1e1 1e1", "TIME 2 1 -0", "FOLLOW 2 1e-1", "JUMP 1 +2", "AT 1=50 IN 1e1"] {
      expect send("designer", line)
        == "ERR bad_time: a time is from 0 to 3600 seconds, with up to three decimals"
    }

    expect send("reader", "CUES\nLEVELS") == show
  })
}

test "a number may begin or end with its point, and have spare zeros" {
  with_server(() => {
    prepare(shows.first_show)
    prepare(["REHEARSE"])
    expect send("designer", "TIME 02 .5 5.") == "OK"
    expect send("designer", "CUES").ends_with("\nCUE 2 up 0.5 down 5 1=0 2=100")
    expect send("designer", "JUMP 1.000") == "OK 1 1=100 2=0"
  })
}

test "AT doesn't offer keep when it refuses a level, but RECORD and SET do" {
  with_server(() => {
    prepare(shows.spare_lamp)
    prepare(["PERFORM"])
    for line in ["AT 1=keep", "AT 1=101", "AT 1", "AT 1=", "AT 1=5 2=full IN 2"] {
      expect send("operator", line)
        == "ERR bad_level: a lamp is held as in 7=50, at a whole number from 0 to 100"
    }

    prepare(["REHEARSE"])
    for line in ["SET 1 1=101", "RECORD 4 1"] {
      expect send("operator", line)
        == "ERR bad_level: a lamp is set as in 7=50, to a whole number from 0 to 100 or to keep"
    }
  })
}

// ## Typos

test "a mistake in a command is explained, but a line that isn't one closes a new connection" {
  with_server(() => {
    expect send("a", "CIRCUIT left") == "ERR usage: CIRCUIT name watts"
    expect send("a", "CIRCUIT left 0") == "ERR bad_watts: watts are a whole number from 1 to 100000"

    reply = write_bytes("a", "EHLO\nCIRCUIT left 1000\n", 1s)
    expect reply.bytes() == "ERR unknown: that isn't a command\n"
    expect reply.is_closed()
    expect send("b", "RIG") == "LIST 0"
    expect send("b", "x".repeat(9_000)) == "ERR too_long: a line may have 8192 bytes"
  })
}

const unknown = "ERR unknown: that isn't a command"

test "a typo leaves the operator connected, live, and with the question still open" {
  with_server(() => {
    prepare(["CIRCUIT a 1000", "PATCH 1-2 a 1000", "LIVE", "RECORD 1 1=40"])
    expect send("designer", "TRAKC") == unknown
    expect send("designer", "TRACK") == "OK"
    expect send("designer", "LEVELS") == "LEVELS 1 1=40 2=0"
  })
}

test "a line that isn't a command closes a watcher, and a connection that's only been refused" {
  with_server(() => {
    prepare(shows.crossfade)
    prepare(["JUMP 1"])
    to_stranger = write_bytes("stranger", "GO 1\nHELLO\nOUT\n", 1s)
    expect to_stranger.bytes() == "ERR usage: GO\n{unknown}\n" and to_stranger.is_closed()

    expect send("dimmers", "WATCH") == "LEVELS 1 1=100 2=0"
    to_watcher = write_bytes("dimmers", "x\n", 1s)
    expect to_watcher.bytes() == "{unknown}\n" and to_watcher.is_closed()
  })
}

table Remark | line: Str | reply: Str {
  accepted   | "LEVELS"  | "LEVELS out\n"
  misused    | "GO 1"    | "ERR usage: GO\n"
  refused    | "GO"      | "ERR end_of_show: there's no next cue\n"
  watch      | "WATCH"   | "LEVELS out\n"
  empty      | " "       | ""
  typo       | "GOO"     | "ERR unknown: that isn't a command\n"
}

test "whatever was said before, a typo closes only a stranger or a watcher" (
  remarks: [Remark; 6],
  is_batch: Bool,
) {
  var said = List<Remark>(), should_close = false
  for remark in remarks[..] + [Remark.typo] {
    is_stranger = not said.any(earlier => earlier.reply.starts_with("LEVELS"))
    is_watching = said.last_where(earlier => earlier is not :empty) is some(:watch)
    said.push(remark)
    should_close = remark is :typo and (is_stranger or is_watching)
    if should_close { break }
  }

  lines: List<Text> = said.map(remark => "{remark.line}\n")
  packets: List<Text> = if is_batch { [lines.join("")] } else { lines }
  with_server(() => {
    replies = packets.map(packet => write_bytes("a", packet, 1s))
    expect replies.map(reply => reply.bytes().utf8_lossy()).join("")
      == said.map(remark => remark.reply).join("")
    expect replies.find_where(reply => reply.is_closed())
      == if should_close { some(replies.size - 1) } else { none }
  })
}

// ## Batches

test "a batch of requests is answered in order" {
  with_server(() => {
    prepare(shows.crossfade)
    expect send("designer", "STATUS\nCHECK\nTIME 2 1 4\nCHECK\nLOOK 1\nCUES\nLEVELS") == """
      STATUS rehearsal blind
      LIST 1
      FITS circuit left peaks at 1000 W of 1000 W, 3 s into cue 1
      OK
      LIST 1
      OVER circuit left peaks at 1750 W of 1000 W, 1 s into cue 2
      LOOK 1 1=100 2=0
      LIST 2
      CUE 1 up 3 down 3 1=100
      CUE 2 up 1 down 4 1=0 2=100
      LEVELS out 1=0 2=0
      """
  })
}

test "a move's reply doesn't wait for a retime that's sent right after it" {
  with_server(() => {
    prepare(shows.first_show)
    set_disk_fault(:slow(3s))
    expect write_bytes("operator", "GO\nTIME 2 5 5\n", 500ms).bytes() == "OK 1 1=100 2=0\n"
    wait(3s)
    expect receive("operator") == "OK"
  })
}

type Kind = move | change | other

table Ask  | kind: Kind | line: Str     | reply: Str {
  blackout | :move      | "OUT"         | "OK out 1=0 2=0"
  jump     | :move      | "JUMP 1"      | "OK 1 1=100 2=0"
  refused  | :move      | "JUMP 9"      | "ERR no_cue: there's no such cue"
  retime   | :change    | "TIME 2 5 5"  | "OK"
  rewire   | :change    | "SUPPLY 2000" | "OK"
  view     | :other     | "BLIND"       | "OK"
  report   | :other     | "LOOK 2"      | "LOOK 2 1=0 2=100"
}

// Returns all that arrives in that time.
fn listen(connection: Str, bytes: Str, time: Duration) -> Text {
  write_bytes_until(connection, bytes, time, _ => false).bytes().utf8_lossy()
}

test "in any batch, a move's reply waits only for the changes that come before it" (
  asks: [Ask; 5],
) {
  // Each change ends in a digit of its own, since one that's repeated has nothing to save.
  var batch = ""
  for at, ask in asks {
    batch.add(if ask.kind is :change { "{ask.line}{at}\n" } else { "{ask.line}\n" })
  }

  with_server(() => {
    prepare(shows.crossfade)
    set_disk_fault(:slow(3s), optional: true)
    var heard = listen("a", batch, 500ms), expected = ""
    for ask in asks {
      expected.add("{ask.reply}\n")
      if ask.kind is :change { heard.add(listen("a", "", 3s)) }
      if ask.kind is :move { expect heard.starts_with(expected) }
    }

    expect heard == expected
  })
}

test "a batch of edits is carried out though its client hangs up without reading" {
  with_server(() => {
    prepare(shows.crossfade)
    set_disk_fault(:slow(3s))
    _ = write_bytes("a", "TIME 1 1 1\nTIME 1 2 2\nTIME 1 4 4\nTIME 2 5 5\nJUMP 1\nJUMP 2\n", 0s)
    close("a")
    wait(20s)
    expect send("reader", "CUES\nLEVELS")
      == "LIST 2\nCUE 1 up 4 down 4 1=100\nCUE 2 up 5 down 5 1=0 2=100\nLEVELS 2 1=0 2=100"
  })
}
