// These tests run the real main on a simulated network, disk and clock.
import tasks
import server/scenarios {
  checkpoint, close, move_clock, set_disk_fault, power_loss, send_sigterm, start, wait, write_bytes,
  write_bytes_until,
}
import /test/shows

with scenarios

fn with_server(scenario: fn()) {
  scenarios.run(main, settings: ["--listen", "127.0.0.1:8090"], scenario)
}

// Sends a line on the named connection, which stays open. The reply is empty if there wasn't one.
fn send(connection: Str, line: Str) -> Text {
  write_bytes(connection, "{line}\n", 10s).bytes().utf8_lossy().trim_end()
}

fn receive(connection: Str) -> Text {
  write_bytes(connection, "", 1s).bytes().utf8_lossy().trim_end()
}

// Sends lines together, none of which may be refused.
fn prepare(lines: [Text]) {
  replies = send("designer", lines.join("\n"))
  expect replies.lines().size == lines.size and not replies.contains("ERR")
}

// The console comes back on a disk that works.
fn restart_after_power_cut() {
  set_disk_fault(:ok)
  power_loss()
  start([])
}

// Returns the reply to a move that the operator makes while the designer's change is being saved.
// The disk stays slow, and the designer's reply is left to be received.
fn move_while_saving(move: Str, change: Str) -> Text {
  set_disk_fault(:slow(2s))
  _ = write_bytes("designer", "{change}\n", 0s)
  wait(100ms)
  send("operator", move)
}

test "the wiring survives a power cut" {
  with_server(() => {
    expect send("before", "CIRCUIT left 1000") == "OK"
    expect send("before", "\r\n  circuit  LEFT 1200\r") == "OK"
    restart_after_power_cut()
    expect send("after", "RIG") == "LIST 1\nCIRCUIT left 1200"
  })
}

test "a mistake in a command is explained, but a line that isn't one closes a new connection" {
  with_server(() => {
    expect send("a", "CIRCUIT left") == "ERR usage: CIRCUIT name watts"
    expect send("a", "CIRCUIT left 0") == "ERR bad_watts: watts are a whole number from 1 to 100000"

    reply = write_bytes("a", "EHLO\nCIRCUIT left 1000\n", 1s)
    expect reply.bytes() == "ERR unknown: that isn't a command\n"
    expect reply.is_closed()
    expect send("b", "RIG") == "LIST 0"
    expect send("b", "x".repeat(9_000)) == "ERR too_long: a line may have 8192 bytes"
  })
}

test "a cue's number or a time with an exponent or a sign is refused, and changes nothing" {
  with_server(() => {
    prepare(shows.first_show)
    prepare(["REHEARSE"])
    show = send("reader", "CUES\nLEVELS")
    for line in ["RECORD 1e2", "LOOK 1E0", "JUMP +1"] {
      expect send("designer", line) == "ERR bad_cue: a cue's number is from 0.01 to 9999.99"
    }

    for line in ["TIME 2 1e1 1e1", "TIME 2 1 -0", "FOLLOW 2 1e-1", "JUMP 1 +2", "AT 1=50 IN 1e1"] {
      expect send("designer", line)
        == "ERR bad_time: a time is from 0 to 3600 seconds, with up to three decimals"
    }

    expect send("reader", "CUES\nLEVELS") == show
  })
}

test "a number may begin or end with its point, and have spare zeros" {
  with_server(() => {
    prepare(shows.first_show)
    prepare(["REHEARSE"])
    expect send("designer", "TIME 02 .5 5.") == "OK"
    expect send("designer", "CUES").ends_with("\nCUE 2 up 0.5 down 5 1=0 2=100")
    expect send("designer", "JUMP 1.000") == "OK 1 1=100 2=0"
  })
}

const unknown = "ERR unknown: that isn't a command"

test "a typo leaves the operator connected, live, and with the question still open" {
  with_server(() => {
    prepare(["CIRCUIT a 1000", "PATCH 1-2 a 1000", "LIVE", "RECORD 1 1=40"])
    expect send("designer", "TRAKC") == unknown
    expect send("designer", "TRACK") == "OK"
    expect send("designer", "LEVELS") == "LEVELS 1 1=40 2=0"
  })
}

test "a line that isn't a command closes a watcher, and a connection that's only been refused" {
  with_server(() => {
    prepare(shows.crossfade)
    prepare(["JUMP 1"])
    to_stranger = write_bytes("stranger", "GO 1\nHELLO\nOUT\n", 1s)
    expect to_stranger.bytes() == "ERR usage: GO\n{unknown}\n" and to_stranger.is_closed()

    expect send("dimmers", "WATCH") == "LEVELS 1 1=100 2=0"
    to_watcher = write_bytes("dimmers", "x\n", 1s)
    expect to_watcher.bytes() == "{unknown}\n" and to_watcher.is_closed()
  })
}

table Remark | line: Str | reply: Str {
  accepted   | "LEVELS"  | "LEVELS out\n"
  misused    | "GO 1"    | "ERR usage: GO\n"
  refused    | "GO"      | "ERR end_of_show: there's no next cue\n"
  watch      | "WATCH"   | "LEVELS out\n"
  empty      | " "       | ""
  typo       | "GOO"     | "ERR unknown: that isn't a command\n"
}

test "whatever was said before, a typo closes only a stranger or a watcher" (
  remarks: [Remark; 6],
  is_batch: Bool,
) {
  var said = List<Remark>(), should_close = false
  for remark in remarks[..] + [Remark.typo] {
    is_stranger = not said.any(earlier => earlier.reply.starts_with("LEVELS"))
    is_watching = said.last_where(earlier => earlier is not :empty) is some(:watch)
    said.push(remark)
    should_close = remark is :typo and (is_stranger or is_watching)
    if should_close { break }
  }

  lines: List<Text> = said.map(remark => "{remark.line}\n")
  packets: List<Text> = if is_batch { [lines.join("")] } else { lines }
  with_server(() => {
    replies = packets.map(packet => write_bytes("a", packet, 1s))
    expect replies.map(reply => reply.bytes().utf8_lossy()).join("")
      == said.map(remark => remark.reply).join("")
    expect replies.find_where(reply => reply.is_closed())
      == if should_close { some(replies.size - 1) } else { none }
  })
}

test "a shutdown doesn't wait for an idle client, or one that watches" {
  with_server(() => {
    expect send("dimmers", "WATCH") == "LEVELS out"
    expect send("a", "RIG") == "LIST 0"
    since = checkpoint()
    send_sigterm()
    expect since.exit_codes() == [0]
    expect checkpoint().at - since.at < 1000
  })
}

test "a console that can't listen says why, and exits" {
  with_server(() => {
    second = scenarios.run_command("--listen 127.0.0.1:8090 --data other")
    expect second.exit_code == 1 and second.stderr.contains("can't listen on port 8090")
  })
}

test "a batch of requests is answered in order" {
  with_server(() => {
    prepare(shows.crossfade)
    expect send("designer", "STATUS\nCHECK\nTIME 2 1 4\nCHECK\nLOOK 1\nCUES\nLEVELS") == """
      STATUS rehearsal blind
      LIST 1
      FITS circuit left peaks at 1000 W of 1000 W, 3 s into cue 1
      OK
      LIST 1
      OVER circuit left peaks at 1750 W of 1000 W, 1 s into cue 2
      LOOK 1 1=100 2=0
      LIST 2
      CUE 1 up 3 down 3 1=100
      CUE 2 up 1 down 4 1=0 2=100
      LEVELS out 1=0 2=0
      """
  })
}

test "a watcher is sent every step of a fade, until it sends a line" {
  with_server(() => {
    prepare(shows.crossfade)
    expect send("dimmers", "WATCH") == "LEVELS out 1=0 2=0"
    expect send("operator", "GO") == "OK 1 1=100 2=0"
    wait(4s)
    expect receive("dimmers") == List.filled_by(101, level => "LEVELS 1 1={level} 2=0").join("\n")

    expect send("dimmers", "STATUS") == "STATUS rehearsal blind"
    prepare(["OUT"])
    expect receive("dimmers") == ""
  })
}

test "a watcher that has sent only part of a line is still sent the blackout" {
  (first, second) = each(("WATCH\n", "STA"), ("WATCH\nSTA", ""), ("WATCH\nS", "TA"))
  with_server(() => {
    prepare(shows.crossfade)
    prepare(["JUMP 1"])
    expect write_bytes("dimmers", first, 1s).bytes() == "LEVELS 1 1=100 2=0\n"
    expect write_bytes("dimmers", second, 1s).bytes() == ""
    prepare(["OUT"])
    expect receive("dimmers") == "LEVELS out 1=0 2=0"
    expect send("dimmers", "TUS") == "STATUS rehearsal blind"
  })
}

test "a watcher that sends empty lines is still sent the blackout" {
  with_server(() => {
    prepare(shows.crossfade)
    prepare(["JUMP 1"])
    expect send("dimmers", "WATCH") == "LEVELS 1 1=100 2=0"
    expect write_bytes("dimmers", "\n".repeat(10_000) + "  \r\n", 1s).bytes() == ""
    prepare(["OUT"])
    expect receive("dimmers") == "LEVELS out 1=0 2=0"

    expect send("dimmers", "\nSTATUS") == "STATUS rehearsal blind"
    prepare(["JUMP 1"])
    expect receive("dimmers") == ""
  })
}

test "a watcher that keeps its connection alive with empty lines can still fall silent" {
  with_server(() => {
    prepare(shows.crossfade)
    expect send("dimmers", "WATCH") == "LEVELS out 1=0 2=0"
    for _ in 0..5 { expect write_bytes("dimmers", "\n\r", 30s).bytes() == "" }

    expect send("dimmers", "") == ""
    wait(5h)
    expect send("operator", "JUMP 1") == "OK 1 1=100 2=0"
    expect receive("dimmers") == "LEVELS 1 1=100 2=0"
  })
}

test "a watcher that keeps its connection alive with spaces is still sent a still scene's end" {
  with_server(() => {
    prepare(shows.first_show)
    expect send("dimmers", "WATCH") == "LEVELS out 1=0 2=0"
    expect write_bytes("dimmers", " ", 72s).bytes() == ""
    prepare(["JUMP 1"])
    expect receive("dimmers") == "LEVELS 1 1=100 2=0"
    expect write_bytes("dimmers", " ".repeat(10_000), 1s).bytes() == ""
    prepare(["JUMP 2"])
    expect receive("dimmers") == "LEVELS 2 1=0 2=100"
    expect send("dimmers", "STATUS") == "STATUS performance blind"
  })
}

test "a watcher that's halfway through the longest line's ending is still sent the blackout" {
  with_server(() => {
    prepare(shows.crossfade)
    prepare(["JUMP 1"])
    expect send("dimmers", "WATCH") == "LEVELS 1 1=100 2=0"
    expect write_bytes("dimmers", "STATUS".pad_end(8_192) + "\r", 1s).bytes() == ""
    prepare(["OUT"])
    expect receive("dimmers") == "LEVELS out 1=0 2=0"
    expect send("dimmers", "") == "STATUS rehearsal blind"
  })
}

table Gap | bytes: Str {
  lf      | "\n"
  crlf    | "\r\n"
  cr      | "\r"
  space   | " "
  tab     | "\t"
  feed    | "\u{c}"
}

data Filler { gap: Gap, ends_packet: Bool }

test "whatever white space a watcher sends, however it's split, only a request ends the levels" (
  before: [Filler; 5],
  after: [Filler; 3],
) {
  var packets: List<Text> = [""]
  for (request, fillers) in [("WATCH\n", before[..]), ("STATUS", after[..])] {
    packets[packets.size - 1].add(request)
    for filler in fillers {
      packets[packets.size - 1].add(filler.gap.bytes)
      if filler.ends_packet { packets.push("") }
    }
  }

  packets[packets.size - 1].add("\n")
  with_server(() => {
    prepare(shows.crossfade)
    var written = "", heard = "", expected = "LEVELS out 1=0 2=0\n"
    for at, packet in packets {
      written.add(packet)
      heard.add(write_bytes("dimmers", packet, 1s).bytes().utf8_lossy())
      look = send("operator", "JUMP {at % 2 + 1}").trim_prefix("OK ")
      has_asked = written.cut_last('\n').0.contains("STATUS")
      if not has_asked { expected.add("LEVELS {look}\n") }
      heard.add(write_bytes("dimmers", "", 1s).bytes().utf8_lossy())
      expect heard == expected + if has_asked { "STATUS rehearsal blind\n" } else { "" }
    }
  })
}

table Amount    | count: Size {
  one           | 1
  over_a_line   | 8_193
  over_a_buffer | 70_000
}

table Pause       | time: Duration {
  moment          | 1s
  over_a_minute   | 72s
  over_four_hours | 5h
}

data KeepAlive { gap: Gap, amount: Amount, pause: Pause }

test "no amount of white space, and no pause in it, closes a watcher or shortens its next line" (
  keep_alives: [KeepAlive; 3],
) {
  with_server(() => {
    prepare(shows.crossfade)
    expect send("dimmers", "WATCH") == "LEVELS out 1=0 2=0"
    for at, keep_alive in keep_alives {
      spaces = keep_alive.gap.bytes.repeat(keep_alive.amount.count)
      expect write_bytes("dimmers", spaces, 1s).bytes() == ""
      wait(keep_alive.pause.time, jumps: 10)
      look = send("operator {at}", "JUMP {at % 2 + 1}").trim_prefix("OK ")
      expect receive("dimmers") == "LEVELS {look}"
    }

    expect send("dimmers", " " + "STATUS".pad_end(8_192)) == "STATUS rehearsal blind"
  })
}

test "a watcher's line is limited like any other, once it has more than white space" {
  line =
    each("", " ".repeat(9_000)) + "x" + each("x", " ").repeat(each(8_192, 9_000)) + each("", "\n")
  with_server(() => {
    expect send("dimmers", "WATCH") == "LEVELS out"
    reply = write_bytes("dimmers", line, 1s)
    expect reply.bytes() == "ERR too_long: a line may have 8192 bytes\n"
    expect reply.is_closed()
  })
}

test "a watcher has a minute to finish a line, from the first byte that isn't white space" {
  with_server(() => {
    expect send("dimmers", "WATCH") == "LEVELS out"
    expect not write_bytes("dimmers", " ", 50s).is_closed()
    expect not write_bytes("dimmers", each("STA", " STA"), 55s).is_closed()
    expect write_bytes("dimmers", " ", 10s).is_closed()
  })
}

test "white space begins a line like any other byte on a connection that isn't watching" {
  (spaces, time) = each((" ", 61s), (" ".repeat(8_194), 1s))
  with_server(() => {
    expect send("a", each("LEVELS", "WATCH\nLEVELS")).starts_with("LEVELS out")
    expect write_bytes("a", spaces, time).is_closed()
  })
}

test "a watcher sees one client's live edit, and nothing of another's blind one" {
  with_server(() => {
    prepare(shows.crossfade)
    prepare(["JUMP 1", "LIVE"])
    expect send("dimmers", "WATCH") == "LEVELS 1 1=100 2=0"
    expect send("assistant", "SET 1 1=20\nTRACK").ends_with("\nOK")
    expect receive("dimmers") == ""
    prepare(["SET 1 2=30", "ONLY"])
    expect receive("dimmers") == "LEVELS 1 1=20 2=30"
  })
}

// As this fade begins, neither the cue on stage nor any level is different.
test "a watcher is sent a timed jump to the cue that's already on stage" {
  with_server(() => {
    prepare(shows.crossfade)
    prepare(["JUMP 1", "SET 1 1=97", "TRACK"])
    expect send("dimmers", "WATCH") == "LEVELS 1 1=100 2=0"
    expect send("operator", "JUMP 1 2") == "OK 1 1=97 2=0"
    wait(3s)
    expect receive("dimmers") == "LEVELS 1 1=99 2=0\nLEVELS 1 1=98 2=0\nLEVELS 1 1=97 2=0"
  })
}

// ## Holds

test "holds reach a watcher and outlast their connection, but not a restart" {
  with_server(() => {
    prepare(shows.spare_lamp)
    prepare(["JUMP 1"])
    expect send("dimmers", "WATCH") == "LEVELS 1 1=60 2=0 3=0"
    expect send("operator", "AT 2-3=10 3=30") == "OK 1 1=60 2=10 3=30"
    expect receive("dimmers") == "LEVELS 1 1=60 2=10 3=30"
    expect send("operator", "AT IN 2") == "ERR usage: AT lamps=level ... [IN seconds]"
    expect write_bytes("operator", "x".repeat(9_000), 1s).is_closed()
    expect send("newcomer", "HELD") == "HELD 2=10 3=30"

    prepare(["TIME 1 1 1"])  // This saves the show while the lamps are held.
    restart_after_power_cut()
    expect send("after", "HELD") == "HELD"
  })
}

test "AT doesn't offer keep when it refuses a level, but RECORD and SET do" {
  with_server(() => {
    prepare(shows.spare_lamp)
    prepare(["PERFORM"])
    for line in ["AT 1=keep", "AT 1=101", "AT 1", "AT 1=", "AT 1=5 2=full IN 2"] {
      expect send("operator", line)
        == "ERR bad_level: a lamp is held as in 7=50, at a whole number from 0 to 100"
    }

    prepare(["REHEARSE"])
    for line in ["SET 1 1=101", "RECORD 4 1"] {
      expect send("operator", line)
        == "ERR bad_level: a lamp is set as in 7=50, to a whole number from 0 to 100 or to keep"
    }
  })
}

test "a watcher is sent every step of an AT's fade, and of a cue's once its lamp is released" {
  with_server(() => {
    prepare(shows.spare_lamp)
    prepare(["TIME 1 4 4"])
    expect send("dimmers", "WATCH") == "LEVELS out 1=0 2=0 3=0"
    expect send("operator", "AT 1=100 IN 3") == "OK out 1=100 2=0 3=0"
    wait(4s)
    expect receive("dimmers")
      == List.filled_by(100, step => "LEVELS out 1={step + 1} 2=0 3=0").join("\n")

    pressed = checkpoint().at
    expect send("operator", "GO") == "OK 1 1=100 2=0 3=0"

    // The cue has the lamp at 30 from 2,000 to 2,066 ms, and sending takes some of that time.
    wait(Duration.from_ms(pressed + 2_033 - checkpoint().at))
    expect send("operator", "RELEASE 1-2") == "OK 1 1=60 2=0 3=0"
    wait(3s)
    levels = [100] + List.filled_by(31, step => 30 + step)
    expect receive("dimmers") == levels.map(level => "LEVELS 1 1={level} 2=0 3=0").join("\n")
  })
}

test "a cue that's recorded in mid-fade has the levels that it was asked at, after a power cut too" {
  with_server(() => {
    prepare(shows.spare_lamp)
    prepare(["JUMP 1", "AT 3=10 IN 1000"])
    wait(550s)
    expect send("designer", "RECORD 4 STAGE 1=5")
      == "ERR usage: RECORD cue [lamps=level ...], or RECORD cue STAGE"
    prepare(["RECORD 4 STAGE"])
    wait(500s)
    expect send("assistant", "SET 1 1=50\nTRACK").ends_with("\nOK")
    prepare(["TRACK"])
    restart_after_power_cut()
    expect send("after", "LOOK 4") == "LOOK 4 1=60 2=0 3=5"
  })
}

// ## Failures

test "after a power cut the stage is dark, and the performance can be picked up by a jump" {
  with_server(() => {
    prepare(shows.crossfade)
    prepare(["TIME 2 5 1", "FOLLOW 2 9", "PERFORM", "GO"])
    sheet = send("before", "CUES")
    restart_after_power_cut()
    expect send("after", "CUES") == sheet
    expect send("after", "STATUS") == "STATUS performance blind"
    expect send("after", "LEVELS") == "LEVELS out 1=0 2=0"
    expect send("after", "JUMP 2") == "OK 2 1=0 2=100"
  })
}

test "a retime in a performance is saved, and the performance goes on" {
  with_server(() => {
    prepare(shows.spare_lamp)
    prepare(["CIRCUIT a 3000", "PERFORM"])
    expect send("before", "TIME 2 8 1\nFOLLOW 3 2.5") == "OK\nOK"
    expect send("before", "DELETE 2")
      == "ERR performing: only TIME and FOLLOW can edit the show until REHEARSE"
    expected = """
      LIST 3
      CUE 1 up 3 down 3 1=60
      CUE 2 up 8 down 1 2=40
      CUE 3 up 3 down 3 follow 2.5 1=0
      STATUS performance blind
      """
    expect send("before", "CUES\nSTATUS") == expected
    restart_after_power_cut()
    expect send("after", "CUES\nSTATUS") == expected
  })
}

test "what's been deleted stays deleted after a power cut" {
  with_server(() => {
    prepare(shows.crossfade)
    prepare(["CIRCUIT spare 500", "DELETE 1", "ONLY", "UNPATCH 1", "UNWIRE spare"])
    restart_after_power_cut()
    expect send("after", "CUES") == "LIST 1\nCUE 2 up 3 down 3 1=0 2=100"
    expect send("after", "RIG") == "LIST 2\nCIRCUIT left 1000\nPATCH 2 left 1000"
  })
}

// Each of these has changed the desk by the time that it's refused, so that has to be undone.
test "a command that's refused partway changes nothing, then or after a power cut" {
  line = each("PATCH 1-2 left 1001", "SUPPLY 999", "UNPATCH 3-4", "LIVE\nSET 1 2=1\nONLY")
  with_server(() => {
    prepare(shows.crossfade)
    prepare(["PATCH 3 left 10", "JUMP 1"])
    show = send("reader", "RIG\nCUES")
    expect send("designer", line).contains("ERR")
    expect send("reader", "RIG\nCUES") == show
    expect send("reader", "LEVELS") == "LEVELS 1 1=100 2=0 3=0"
    restart_after_power_cut()
    expect send("after", "RIG\nCUES") == show
  })
}

test "with a full disk, edits are refused but the stage still runs" {
  with_server(() => {
    prepare(shows.crossfade)
    prepare(["LIVE", "SET 1 1=5"])
    set_disk_fault(:full)
    expect send("designer", "TRACK") == "ERR unsaved: the change wasn't saved"
    expect send("operator", "LEVELS") == "LEVELS out 1=0 2=0"
    expect send("operator", "GO") == "OK 1 1=100 2=0"
    expect send("operator", "OUT") == "OK out 1=0 2=0"
  })
}

test "a performance runs on a disk that has failed or stalled" {
  with_server(() => {
    prepare(shows.crossfade)
    prepare(["PERFORM"])
    set_disk_fault(each(:error, :slow(60s)), optional: true)  // Nothing should run into it.
    expect send("operator", "GO") == "OK 1 1=100 2=0"
    expect send("operator", "JUMP 2") == "OK 2 1=0 2=100"
    expect send("operator", "AT 1=70 2=0") == "OK 2 1=70 2=0"
    expect send("operator", "RELEASE") == "OK 2 1=0 2=100"
    expect send("operator", "OUT") == "OK out 1=0 2=0"
  })
}

// A scene's clients stop along with the console, so slow/long_run.stet is what times these moves.
test "no move is refused while the store rewrites its files on a slow disk" {
  with_server(() => {
    prepare(shows.crossfade)
    prepare(["TIME 1 2 2", "PERFORM"])
    set_disk_fault(:slow(5s))
    for _ in 0..20 {
      wait(7s)
      expect send("operator", "JUMP 1") == "OK 1 1=100 2=0"
    }
  })
}

test "a performance can be picked up after a power cut, though the disk is full" {
  with_server(() => {
    prepare(shows.crossfade)
    prepare(["PERFORM", "GO"])
    power_loss()
    set_disk_fault(:full)
    start([])
    expect send("operator", "JUMP 1") == "OK 1 1=100 2=0"
    expect send("operator", "GO") == "OK 2 1=0 2=100"
  })
}

test "a performance goes on if REHEARSE can't be saved" {
  with_server(() => {
    prepare(shows.crossfade)
    prepare(["PERFORM", "GO"])
    set_disk_fault(:error)
    expect send("designer", "REHEARSE") == "ERR unsaved: the change may not be saved"
    expect send("operator", "STATUS") == "STATUS performance blind"
    expect send("operator", "OUT") == "OK out 1=0 2=0"
  })
}

test "a blind edit that's slow to save doesn't cut the beginning off a fade" {
  with_server(() => {
    prepare(shows.crossfade)
    expect send("dimmers", "WATCH") == "LEVELS out 1=0 2=0"
    expect move_while_saving("GO", "TIME 2 1 1") == "OK 1 1=100 2=0"
    wait(4s)
    expect receive("dimmers") == List.filled_by(101, level => "LEVELS 1 1={level} 2=0").join("\n")
  })
}

test "a move's reply doesn't wait for a retime that's sent right after it" {
  with_server(() => {
    prepare(shows.first_show)
    set_disk_fault(:slow(3s))
    expect write_bytes("operator", "GO\nTIME 2 5 5\n", 500ms).bytes() == "OK 1 1=100 2=0\n"
    wait(3s)
    expect receive("operator") == "OK"
  })
}

type Kind = move | change | other

table Ask  | kind: Kind | line: Str     | reply: Str {
  blackout | :move      | "OUT"         | "OK out 1=0 2=0"
  jump     | :move      | "JUMP 1"      | "OK 1 1=100 2=0"
  refused  | :move      | "JUMP 9"      | "ERR no_cue: there's no such cue"
  retime   | :change    | "TIME 2 5 5"  | "OK"
  rewire   | :change    | "SUPPLY 2000" | "OK"
  view     | :other     | "BLIND"       | "OK"
  report   | :other     | "LOOK 2"      | "LOOK 2 1=0 2=100"
}

// Returns all that arrives in that time.
fn listen(connection: Str, bytes: Str, time: Duration) -> Text {
  write_bytes_until(connection, bytes, time, _ => false).bytes().utf8_lossy()
}

test "in any batch, a move's reply waits only for the changes that come before it" (
  asks: [Ask; 5],
) {
  // Each change ends in a digit of its own, since one that's repeated has nothing to save.
  var batch = ""
  for at, ask in asks {
    batch.add(if ask.kind is :change { "{ask.line}{at}\n" } else { "{ask.line}\n" })
  }

  with_server(() => {
    prepare(shows.crossfade)
    set_disk_fault(:slow(3s), optional: true)
    var heard = listen("a", batch, 500ms), expected = ""
    for ask in asks {
      expected.add("{ask.reply}\n")
      if ask.kind is :change { heard.add(listen("a", "", 3s)) }
      if ask.kind is :move { expect heard.starts_with(expected) }
    }

    expect heard == expected
  })
}

test "a batch of edits is carried out though its client hangs up without reading" {
  with_server(() => {
    prepare(shows.crossfade)
    set_disk_fault(:slow(3s))
    _ = write_bytes("a", "TIME 1 1 1\nTIME 1 2 2\nTIME 1 4 4\nTIME 2 5 5\nJUMP 1\nJUMP 2\n", 0s)
    close("a")
    wait(20s)
    expect send("reader", "CUES\nLEVELS")
      == "LIST 2\nCUE 1 up 4 down 4 1=100\nCUE 2 up 5 down 5 1=0 2=100\nLEVELS 2 1=0 2=100"
  })
}

test "if an edit's sync fails, the stage still runs, and edits are refused until the disk recovers" {
  with_server(() => {
    prepare(shows.crossfade)
    prepare(["JUMP 1"])
    set_disk_fault(:error)
    expect send("designer", "TIME 1 1 1") == "ERR unsaved: the change may not be saved"
    expect send("designer", "TIME 2 1 1") == "ERR unsaved: the change wasn't saved"
    expect send("operator", "LEVELS") == "LEVELS 1 1=100 2=0"
    expect send("operator", "GO") == "OK 2 1=0 2=100"

    set_disk_fault(:ok)
    wait(5s)
    expect send("designer", "TIME 2 5 1") == "OK"
    restart_after_power_cut()
    expect send("after", "CUES") == "LIST 2\nCUE 1 up 3 down 3 1=100\nCUE 2 up 5 down 1 1=0 2=100"
  })
}

// The circuit's new limit suits a dark stage, but not the cue that's fired while it's being saved.
fn fire_cue_while_rewiring() {
  prepare(shows.crossfade)
  expect move_while_saving("JUMP 1", "CIRCUIT left 500") == "OK 1 1=100 2=0"
}

test "a change of rig is refused and forgotten if a cue that's fired meanwhile would overload it" {
  with_server(() => {
    fire_cue_while_rewiring()
    wait(10s)
    expect receive("designer").starts_with("ERR overload: circuit left peaks at 1000 W of 500 W")
    expect send("reader", "RIG").contains("CIRCUIT left 1000")
    restart_after_power_cut()
    expect send("after", "RIG").contains("CIRCUIT left 1000")
  })
}

test "if that change can't be taken off the disk, its client is told that it may be saved" {
  with_server(() => {
    fire_cue_while_rewiring()
    set_disk_fault(:full)
    wait(10s)
    expect receive("designer") == "ERR unsaved: the change may not be saved"
    expect send("reader", "RIG").contains("CIRCUIT left 1000")

    set_disk_fault(:ok)
    wait(5s)
    prepare(["TIME 1 1 1"])
    restart_after_power_cut()
    expect send("after", "RIG").contains("CIRCUIT left 1000")
  })
}

test "a change is refused and forgotten if it doesn't suit a lamp that's held while it's saved" {
  (change, refusal) = each(
    ("UNPATCH 3", "ERR lamp_in_use: a cue still lights that lamp, or it's held"),
    ("CIRCUIT a 499", "ERR overload: circuit a peaks at 500 W of 499 W"),
    ("TRACK", "ERR overload: circuit a peaks at 1010 W of 1000 W, 0 s into cue 1"),
  )
  with_server(() => {
    prepare(shows.spare_lamp)
    prepare(["LIVE", "SET 1 1=51"])
    show = send("reader", "RIG\nCUES")
    expect move_while_saving("AT 3=50", change) == "OK out 1=0 2=0 3=50"
    wait(10s)
    expect receive("designer") == refusal
    expect send("operator", "LEVELS") == "LEVELS out 1=0 2=0 3=50"
    restart_after_power_cut()
    expect send("after", "RIG\nCUES") == show
  })
}

test "a retime is refused and forgotten if it doesn't suit where the stage goes while it's saved" {
  with_server(() => {
    prepare(shows.crossfade)
    prepare(["FOLLOW 2 0", "PERFORM"])
    sheet = send("reader", "CUES")
    expect move_while_saving("JUMP 1", "TIME 2 1 4") == "OK 1 1=100 2=0"
    wait(10s)
    expect receive("designer")
      == "ERR overload: circuit left peaks at 1750 W of 1000 W, 1 s into cue 2"
    expect send("operator", "GO") == "OK 2 1=0 2=100"
    restart_after_power_cut()
    expect send("after", "CUES") == sheet
  })
}

test "setting the machine's clock doesn't disturb a fade" {
  with_server(() => {
    prepare(shows.crossfade)
    prepare(["GO"])
    move_clock(-1h)
    wait(3s)
    expect send("operator", "LEVELS") == "LEVELS 1 1=100 2=0"
  })
}

// An edit to one cue only writes the next cue too.
test "whatever fails, an edit is saved whole or not at all, and a confirmed one is kept" {
  with_server(() => {
    prepare(shows.crossfade)
    prepare(["RECORD 3", "TRACK", "SET 2 2=40"])
    reply = simulate(() => send("designer", "ONLY"))

    look = send("reader", "LOOK 2")
    expect look == "LOOK 2 1=0 2=40" or (look == "LOOK 2 1=0 2=100" and reply != "OK")
    expect send("reader", "LOOK 3") == "LOOK 3 1=0 2=100"
  })
}

// ## Races

// Sends each line at the same time, on the connection that's named with it.
fn race(lines: [(Str, Str)]) -> List<Text> {
  simulate(only: [], () => tasks.map(lines, ((connection, line)) => send(connection, line)))
}

test "an edit that overloads can't slip in as a performance begins" {
  with_server(() => {
    prepare(shows.crossfade)
    replies = race([("designer", "TIME 2 1 4"), ("operator", "PERFORM")])
    overload = "ERR overload: circuit left peaks at 1750 W of 1000 W, 1 s into cue 2"
    expect replies == ["OK", overload] or replies == [overload, "OK"]
  })
}

test "of two live edits that don't fit together, one is refused" {
  with_server(() => {
    prepare(shows.crossfade)
    prepare(["RECORD 0.5", "TRACK", "LIVE", "SET 0.5 1=60"])
    expect send("assistant", "LIVE\nSET 0.5 2=60").starts_with("OK\nASK")
    replies = race([("designer", "ONLY"), ("assistant", "ONLY")])
    expect replies.sorted()
      == ["ERR overload: circuit left peaks at 1200 W of 1000 W, 0 s into cue 0.5", "OK"]
    expect send("operator", "LEVELS")
      == if replies[0] == "OK" { "LEVELS 0.5 1=60 2=0" } else { "LEVELS 0.5 1=0 2=60" }
  })
}

test "of an AT and another move that don't fit together, one is refused" {
  (rival, levels) = each(("AT 2=40", "1 1=60 2=40 3=0"), ("GO", "2 1=60 2=40 3=0"))
  with_server(() => {
    prepare(shows.spare_lamp)
    prepare(["JUMP 1"])
    replies = race([("a", "AT 3=10"), ("b", rival)])
    (refused, accepted) = (replies.sorted()[0], replies.sorted()[1])
    expect refused.starts_with("ERR overload: circuit a peaks at 1100 W of 1000 W")
    expect accepted == if replies[1] == accepted { "OK {levels}" } else { "OK 1 1=60 2=0 3=10" }
    wait(3s)
    expect send("reader", "LEVELS") == "LEVELS {accepted.trim_prefix("OK ")}"
  })
}

test "two edits at once are both saved" {
  with_server(() => {
    prepare(shows.crossfade)
    expect race([("a", "TIME 1 1 1"), ("b", "TIME 2 2 2")]) == ["OK", "OK"]
    restart_after_power_cut()
    expect send("after", "CUES") == "LIST 2\nCUE 1 up 1 down 1 1=100\nCUE 2 up 2 down 2 1=0 2=100"
  })
}

test "two GOs at once fire two cues" {
  with_server(() => {
    prepare(shows.crossfade)
    expect race([("a", "GO"), ("b", "GO")]).sorted() == ["OK 1 1=100 2=0", "OK 2 1=0 2=100"]
  })
}

test "clients that ask for reports at once each get their own" {
  with_server(() => {
    prepare(shows.crossfade)
    fits = "LIST 1\nFITS circuit left peaks at 1000 W of 1000 W, 3 s into cue 1"
    expect race([("a", "CHECK"), ("b", "LOOK 9"), ("c", "LOOK 2"), ("d", "CHECK"), ("e", "GO")])
      == [fits, "ERR no_cue: there's no such cue", "LOOK 2 1=0 2=100", fits, "OK 1 1=100 2=0"]
  })
}

// The list is over the 64 KB that the simulated network holds.
test "a client that stops reading CUES holds nobody up, and gets the show as it was" {
  with_server(() => {
    prepare(["CIRCUIT left 1000", "PATCH 1-512 left 1"])
    for cue in 1..=24 { prepare(["RECORD {cue} 1-512=100", "TRACK"]) }

    sheet = send("reader", "CUES")
    expect sheet.lines().size == 25
    beginning = write_bytes("reader", "CUES\n", 0s).bytes().utf8_lossy()
    wait(1s)
    expect beginning.size < 10_000
    prepare(["DELETE 24", "TRACK", "SET 23 1=5", "ONLY", "LOOK 23", "OUT"])
    expect beginning + receive("reader") == sheet
  })
}
