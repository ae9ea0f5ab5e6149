// Connections that have sent WATCH.
import server/scenarios { wait, write_bytes }
import /src/main { prepare, receive, send, with_server }
import /test/shows

with scenarios

// ## What a watcher is sent

test "a watcher is sent every step of a fade, until it sends a line" {
  with_server(() => {
    prepare(shows.crossfade)
    expect send("dimmers", "WATCH") == "LEVELS out 1=0 2=0"
    expect send("operator", "GO") == "OK 1 1=100 2=0"
    wait(4s)
    expect receive("dimmers") == List.filled_by(101, level => "LEVELS 1 1={level} 2=0").join("\n")

    expect send("dimmers", "STATUS") == "STATUS rehearsal blind"
    prepare(["OUT"])
    expect receive("dimmers") == ""
  })
}

test "a watcher sees one client's live edit, and nothing of another's blind one" {
  with_server(() => {
    prepare(shows.crossfade)
    prepare(["JUMP 1", "LIVE"])
    expect send("dimmers", "WATCH") == "LEVELS 1 1=100 2=0"
    expect send("assistant", "SET 1 1=20\nTRACK").ends_with("\nOK")
    expect receive("dimmers") == ""
    prepare(["SET 1 2=30", "ONLY"])
    expect receive("dimmers") == "LEVELS 1 1=20 2=30"
  })
}

// As this fade begins, neither the cue on stage nor any level is different.
test "a watcher is sent a timed jump to the cue that's already on stage" {
  with_server(() => {
    prepare(shows.crossfade)
    prepare(["JUMP 1", "SET 1 1=97", "TRACK"])
    expect send("dimmers", "WATCH") == "LEVELS 1 1=100 2=0"
    expect send("operator", "JUMP 1 2") == "OK 1 1=97 2=0"
    wait(3s)
    expect receive("dimmers") == "LEVELS 1 1=99 2=0\nLEVELS 1 1=98 2=0\nLEVELS 1 1=97 2=0"
  })
}

// ## What a watcher may send

test "a watcher that has sent only part of a line is still sent the blackout" {
  (first, second) = each(("WATCH\n", "STA"), ("WATCH\nSTA", ""), ("WATCH\nS", "TA"))
  with_server(() => {
    prepare(shows.crossfade)
    prepare(["JUMP 1"])
    expect write_bytes("dimmers", first, 1s).bytes() == "LEVELS 1 1=100 2=0\n"
    expect write_bytes("dimmers", second, 1s).bytes() == ""
    prepare(["OUT"])
    expect receive("dimmers") == "LEVELS out 1=0 2=0"
    expect send("dimmers", "TUS") == "STATUS rehearsal blind"
  })
}

test "a watcher that sends empty lines is still sent the blackout" {
  with_server(() => {
    prepare(shows.crossfade)
    prepare(["JUMP 1"])
    expect send("dimmers", "WATCH") == "LEVELS 1 1=100 2=0"
    expect write_bytes("dimmers", "\n".repeat(10_000) + "  \r\n", 1s).bytes() == ""
    prepare(["OUT"])
    expect receive("dimmers") == "LEVELS out 1=0 2=0"

    expect send("dimmers", "\nSTATUS") == "STATUS rehearsal blind"
    prepare(["JUMP 1"])
    expect receive("dimmers") == ""
  })
}

test "a watcher that keeps its connection alive with empty lines can still fall silent" {
  with_server(() => {
    prepare(shows.crossfade)
    expect send("dimmers", "WATCH") == "LEVELS out 1=0 2=0"
    for _ in 0..5 { expect write_bytes("dimmers", "\n\r", 30s).bytes() == "" }

    expect send("dimmers", "") == ""
    wait(5h)
    expect send("operator", "JUMP 1") == "OK 1 1=100 2=0"
    expect receive("dimmers") == "LEVELS 1 1=100 2=0"
  })
}

test "a watcher that keeps its connection alive with spaces is still sent a still scene's end" {
  with_server(() => {
    prepare(shows.first_show)
    expect send("dimmers", "WATCH") == "LEVELS out 1=0 2=0"
    expect write_bytes("dimmers", " ", 72s).bytes() == ""
    prepare(["JUMP 1"])
    expect receive("dimmers") == "LEVELS 1 1=100 2=0"
    expect write_bytes("dimmers", " ".repeat(10_000), 1s).bytes() == ""
    prepare(["JUMP 2"])
    expect receive("dimmers") == "LEVELS 2 1=0 2=100"
    expect send("dimmers", "STATUS") == "STATUS performance blind"
  })
}

test "a watcher that's halfway through the longest line's ending is still sent the blackout" {
  with_server(() => {
    prepare(shows.crossfade)
    prepare(["JUMP 1"])
    expect send("dimmers", "WATCH") == "LEVELS 1 1=100 2=0"
    expect write_bytes("dimmers", "STATUS".pad_end(8_192) + "\r", 1s).bytes() == ""
    prepare(["OUT"])
    expect receive("dimmers") == "LEVELS out 1=0 2=0"
    expect send("dimmers", "") == "STATUS rehearsal blind"
  })
}

table Gap | bytes: Str {
  lf      | "\n"
  crlf    | "\r\n"
  cr      | "\r"
  space   | " "
  tab     | "\t"
  feed    | "\u{c}"
}

data Filler { gap: Gap, ends_packet: Bool }

test "whatever white space a watcher sends, however it's split, only a request ends the levels" (
  before: [Filler; 5],
  after: [Filler; 3],
) {
  var packets: List<Text> = [""]
  for (request, fillers) in [("WATCH\n", before[..]), ("STATUS", after[..])] {
    packets[packets.size - 1].add(request)
    for filler in fillers {
      packets[packets.size - 1].add(filler.gap.bytes)
      if filler.ends_packet { packets.push("") }
    }
  }

  packets[packets.size - 1].add("\n")
  with_server(() => {
    prepare(shows.crossfade)
    var written = "", heard = "", expected = "LEVELS out 1=0 2=0\n"
    for at, packet in packets {
      written.add(packet)
      heard.add(write_bytes("dimmers", packet, 1s).bytes().utf8_lossy())
      look = send("operator", "JUMP {at % 2 + 1}").trim_prefix("OK ")
      has_asked = written.cut_last('\n').0.contains("STATUS")
      if not has_asked { expected.add("LEVELS {look}\n") }
      heard.add(write_bytes("dimmers", "", 1s).bytes().utf8_lossy())
      expect heard == expected + if has_asked { "STATUS rehearsal blind\n" } else { "" }
    }
  })
}

table Amount    | count: Size {
  one           | 1
  over_a_line   | 8_193
  over_a_buffer | 70_000
}

table Pause       | time: Duration {
  moment          | 1s
  over_a_minute   | 72s
  over_four_hours | 5h
}

data KeepAlive { gap: Gap, amount: Amount, pause: Pause }

test "no amount of white space, and no pause in it, closes a watcher or shortens its next line" (
  keep_alives: [KeepAlive; 3],
) {
  with_server(() => {
    prepare(shows.crossfade)
    expect send("dimmers", "WATCH") == "LEVELS out 1=0 2=0"
    for at, keep_alive in keep_alives {
      spaces = keep_alive.gap.bytes.repeat(keep_alive.amount.count)
      expect write_bytes("dimmers", spaces, 1s).bytes() == ""
      wait(keep_alive.pause.time, jumps: 10)
      look = send("operator {at}", "JUMP {at % 2 + 1}").trim_prefix("OK ")
      expect receive("dimmers") == "LEVELS {look}"
    }

    expect send("dimmers", " " + "STATUS".pad_end(8_192)) == "STATUS rehearsal blind"
  })
}

test "a watcher's line is limited like any other, once it has more than white space" {
  line =
    each("", " ".repeat(9_000)) + "x" + each("x", " ").repeat(each(8_192, 9_000)) + each("", "\n")
  with_server(() => {
    expect send("dimmers", "WATCH") == "LEVELS out"
    reply = write_bytes("dimmers", line, 1s)
    expect reply.bytes() == "ERR too_long: a line may have 8192 bytes\n"
    expect reply.is_closed()
  })
}

test "a watcher has a minute to finish a line, from the first byte that isn't white space" {
  with_server(() => {
    expect send("dimmers", "WATCH") == "LEVELS out"
    expect not write_bytes("dimmers", " ", 50s).is_closed()
    expect not write_bytes("dimmers", each("STA", " STA"), 55s).is_closed()
    expect write_bytes("dimmers", " ", 10s).is_closed()
  })
}

test "white space begins a line like any other byte on a connection that isn't watching" {
  (spaces, time) = each((" ", 61s), (" ".repeat(8_194), 1s))
  with_server(() => {
    expect send("a", each("LEVELS", "WATCH\nLEVELS")).starts_with("LEVELS out")
    expect write_bytes("a", spaces, time).is_closed()
  })
}
