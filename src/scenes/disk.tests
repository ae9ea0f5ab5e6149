// What's saved, and how the console runs when the disk doesn't.
import server/scenarios { power_loss, set_disk_fault, start, wait }
import /src/main { move_while_saving, prepare, receive, restart_after_power_cut, send, with_server }
import /test/shows

with scenarios

// ## Power cuts

test "the wiring survives a power cut" {
  with_server(() => {
    expect send("before", "CIRCUIT left 1000") == "OK"
    expect send("before", "\r\n  circuit  LEFT 1200\r") == "OK"
    restart_after_power_cut()
    expect send("after", "RIG") == "LIST 1\nCIRCUIT left 1200"
  })
}

test "after a power cut the stage is dark, and the performance can be picked up by a jump" {
  with_server(() => {
    prepare(shows.crossfade)
    prepare(["TIME 2 5 1", "FOLLOW 2 9", "PERFORM", "GO"])
    sheet = send("before", "CUES")
    restart_after_power_cut()
    expect send("after", "CUES") == sheet
    expect send("after", "STATUS") == "STATUS performance blind"
    expect send("after", "LEVELS") == "LEVELS out 1=0 2=0"
    expect send("after", "JUMP 2") == "OK 2 1=0 2=100"
  })
}

test "a retime in a performance is saved, and the performance goes on" {
  with_server(() => {
    prepare(shows.spare_lamp)
    prepare(["CIRCUIT a 3000", "PERFORM"])
    expect send("before", "TIME 2 8 1\nFOLLOW 3 2.5") == "OK\nOK"
    expect send("before", "DELETE 2")
      == "ERR performing: only TIME and FOLLOW can edit the show until REHEARSE"
    expected = """
      LIST 3
      CUE 1 up 3 down 3 1=60
      CUE 2 up 8 down 1 2=40
      CUE 3 up 3 down 3 follow 2.5 1=0
      STATUS performance blind
      """
    expect send("before", "CUES\nSTATUS") == expected
    restart_after_power_cut()
    expect send("after", "CUES\nSTATUS") == expected
  })
}

test "what's been deleted stays deleted after a power cut" {
  with_server(() => {
    prepare(shows.crossfade)
    prepare(["CIRCUIT spare 500", "DELETE 1", "ONLY", "UNPATCH 1", "UNWIRE spare"])
    restart_after_power_cut()
    expect send("after", "CUES") == "LIST 1\nCUE 2 up 3 down 3 1=0 2=100"
    expect send("after", "RIG") == "LIST 2\nCIRCUIT left 1000\nPATCH 2 left 1000"
  })
}

// Each of these has changed the desk by the time that it's refused, so that has to be undone.
test "a command that's refused partway changes nothing, then or after a power cut" {
  line = each("PATCH 1-2 left 1001", "SUPPLY 999", "UNPATCH 3-4", "LIVE\nSET 1 2=1\nONLY")
  with_server(() => {
    prepare(shows.crossfade)
    prepare(["PATCH 3 left 10", "JUMP 1"])
    show = send("reader", "RIG\nCUES")
    expect send("designer", line).contains("ERR")
    expect send("reader", "RIG\nCUES") == show
    expect send("reader", "LEVELS") == "LEVELS 1 1=100 2=0 3=0"
    restart_after_power_cut()
    expect send("after", "RIG\nCUES") == show
  })
}

// An edit to one cue only writes the next cue too.
test "whatever fails, an edit is saved whole or not at all, and a confirmed one is kept" {
  with_server(() => {
    prepare(shows.crossfade)
    prepare(["RECORD 3", "TRACK", "SET 2 2=40"])
    reply = simulate(() => send("designer", "ONLY"))

    look = send("reader", "LOOK 2")
    expect look == "LOOK 2 1=0 2=40" or (look == "LOOK 2 1=0 2=100" and reply != "OK")
    expect send("reader", "LOOK 3") == "LOOK 3 1=0 2=100"
  })
}

// ## A full, failed or slow disk

test "with a full disk, edits are refused but the stage still runs" {
  with_server(() => {
    prepare(shows.crossfade)
    prepare(["LIVE", "SET 1 1=5"])
    set_disk_fault(:full)
    expect send("designer", "TRACK") == "ERR unsaved: the change wasn't saved"
    expect send("operator", "LEVELS") == "LEVELS out 1=0 2=0"
    expect send("operator", "GO") == "OK 1 1=100 2=0"
    expect send("operator", "OUT") == "OK out 1=0 2=0"
  })
}

test "a performance runs on a disk that has failed or stalled" {
  with_server(() => {
    prepare(shows.crossfade)
    prepare(["PERFORM"])
    set_disk_fault(each(:error, :slow(60s)), optional: true)  // Nothing should run into it.
    expect send("operator", "GO") == "OK 1 1=100 2=0"
    expect send("operator", "JUMP 2") == "OK 2 1=0 2=100"
    expect send("operator", "AT 1=70 2=0") == "OK 2 1=70 2=0"
    expect send("operator", "RELEASE") == "OK 2 1=0 2=100"
    expect send("operator", "OUT") == "OK out 1=0 2=0"
  })
}

// A scene's clients stop along with the console, so slow/long_run.stet is what times these moves.
test "no move is refused while the store rewrites its files on a slow disk" {
  with_server(() => {
    prepare(shows.crossfade)
    prepare(["TIME 1 2 2", "PERFORM"])
    set_disk_fault(:slow(5s))
    for _ in 0..20 {
      wait(7s)
      expect send("operator", "JUMP 1") == "OK 1 1=100 2=0"
    }
  })
}

test "a performance can be picked up after a power cut, though the disk is full" {
  with_server(() => {
    prepare(shows.crossfade)
    prepare(["PERFORM", "GO"])
    power_loss()
    set_disk_fault(:full)
    start([])
    expect send("operator", "JUMP 1") == "OK 1 1=100 2=0"
    expect send("operator", "GO") == "OK 2 1=0 2=100"
  })
}

test "a performance goes on if REHEARSE can't be saved" {
  with_server(() => {
    prepare(shows.crossfade)
    prepare(["PERFORM", "GO"])
    set_disk_fault(:error)
    expect send("designer", "REHEARSE") == "ERR unsaved: the change may not be saved"
    expect send("operator", "STATUS") == "STATUS performance blind"
    expect send("operator", "OUT") == "OK out 1=0 2=0"
  })
}

test "a blind edit that's slow to save doesn't cut the beginning off a fade" {
  with_server(() => {
    prepare(shows.crossfade)
    expect send("dimmers", "WATCH") == "LEVELS out 1=0 2=0"
    expect move_while_saving("GO", "TIME 2 1 1") == "OK 1 1=100 2=0"
    wait(4s)
    expect receive("dimmers") == List.filled_by(101, level => "LEVELS 1 1={level} 2=0").join("\n")
  })
}

test "if an edit's sync fails, the stage still runs, and edits are refused until the disk recovers" {
  with_server(() => {
    prepare(shows.crossfade)
    prepare(["JUMP 1"])
    set_disk_fault(:error)
    expect send("designer", "TIME 1 1 1") == "ERR unsaved: the change may not be saved"
    expect send("designer", "TIME 2 1 1") == "ERR unsaved: the change wasn't saved"
    expect send("operator", "LEVELS") == "LEVELS 1 1=100 2=0"
    expect send("operator", "GO") == "OK 2 1=0 2=100"

    set_disk_fault(:ok)
    wait(5s)
    expect send("designer", "TIME 2 5 1") == "OK"
    restart_after_power_cut()
    expect send("after", "CUES") == "LIST 2\nCUE 1 up 3 down 3 1=100\nCUE 2 up 5 down 1 1=0 2=100"
  })
}

// ## A move that doesn't suit the change that's being saved

// The circuit's new limit suits a dark stage, but not the cue that's fired while it's being saved.
fn fire_cue_while_rewiring() {
  prepare(shows.crossfade)
  expect move_while_saving("JUMP 1", "CIRCUIT left 500") == "OK 1 1=100 2=0"
}

test "a change of rig is refused and forgotten if a cue that's fired meanwhile would overload it" {
  with_server(() => {
    fire_cue_while_rewiring()
    wait(10s)
    expect receive("designer").starts_with("ERR overload: circuit left peaks at 1000 W of 500 W")
    expect send("reader", "RIG").contains("CIRCUIT left 1000")
    restart_after_power_cut()
    expect send("after", "RIG").contains("CIRCUIT left 1000")
  })
}

test "if that change can't be taken off the disk, its client is told that it may be saved" {
  with_server(() => {
    fire_cue_while_rewiring()
    set_disk_fault(:full)
    wait(10s)
    expect receive("designer") == "ERR unsaved: the change may not be saved"
    expect send("reader", "RIG").contains("CIRCUIT left 1000")

    set_disk_fault(:ok)
    wait(5s)
    prepare(["TIME 1 1 1"])
    restart_after_power_cut()
    expect send("after", "RIG").contains("CIRCUIT left 1000")
  })
}

test "a change is refused and forgotten if it doesn't suit a lamp that's held while it's saved" {
  (change, refusal) = each(
    ("UNPATCH 3", "ERR lamp_in_use: a cue still lights that lamp, or it's held"),
    ("CIRCUIT a 499", "ERR overload: circuit a peaks at 500 W of 499 W"),
    ("TRACK", "ERR overload: circuit a peaks at 1010 W of 1000 W, 0 s into cue 1"),
  )
  with_server(() => {
    prepare(shows.spare_lamp)
    prepare(["LIVE", "SET 1 1=51"])
    show = send("reader", "RIG\nCUES")
    expect move_while_saving("AT 3=50", change) == "OK out 1=0 2=0 3=50"
    wait(10s)
    expect receive("designer") == refusal
    expect send("operator", "LEVELS") == "LEVELS out 1=0 2=0 3=50"
    restart_after_power_cut()
    expect send("after", "RIG\nCUES") == show
  })
}

test "a retime is refused and forgotten if it doesn't suit where the stage goes while it's saved" {
  with_server(() => {
    prepare(shows.crossfade)
    prepare(["FOLLOW 2 0", "PERFORM"])
    sheet = send("reader", "CUES")
    expect move_while_saving("JUMP 1", "TIME 2 1 4") == "OK 1 1=100 2=0"
    wait(10s)
    expect receive("designer")
      == "ERR overload: circuit left peaks at 1750 W of 1000 W, 1 s into cue 2"
    expect send("operator", "GO") == "OK 2 1=0 2=100"
    restart_after_power_cut()
    expect send("after", "CUES") == sheet
  })
}
