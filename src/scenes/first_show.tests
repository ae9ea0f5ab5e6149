// Corners of the rules in NOTES.md, each tried in README.md's first show.
import server/scenarios { wait }
import /src/main { prepare, send, with_server }
import /test/shows

with scenarios

fn in_first_show(scene: fn()) {
  with_server(() => {
    prepare(shows.first_show)
    scene()
  })
}

test "adding a cue changes what sets off a follower" {
  in_first_show(() => {
    prepare(["REHEARSE", "FOLLOW 2 5", "RECORD 1.5", "TRACK"])
    expect send("designer", "GO") == "OK 1 1=100 2=0"
    expect send("designer", "GO") == "OK 2 1=0 2=100"
  })
}

test "the first cue waits for GO, even with a FOLLOW" {
  in_first_show(() => {
    prepare(["REHEARSE", "FOLLOW 2 0", "DELETE 1", "TRACK"])
    wait(1s)
    expect send("designer", "LEVELS") == "LEVELS out 1=0 2=0"
    expect send("designer", "GO") == "OK 2 1=0 2=100"
  })
}

test "an edit is live or blind as the connection is when it answers" {
  in_first_show(() => {
    prepare(["REHEARSE", "SET 1 1=40", "LIVE", "TRACK"])
    expect send("designer", "LEVELS") == "LEVELS 1 1=40 2=0"
    prepare(["SET 1 1=70", "BLIND", "TRACK"])
    expect send("designer", "LEVELS") == "LEVELS 1 1=40 2=0"
    expect send("designer", "LOOK 1") == "LOOK 1 1=70 2=0"
  })
}

test "PERFORM doesn't look at a stage that a FOLLOW has left in the middle of a sequence" {
  in_first_show(() => {
    prepare(["GO"])
    wait(4s)
    prepare(["REHEARSE", "FOLLOW 2 0", "TIME 2 1 4"])
    expect send("designer", "PERFORM") == "OK"
    expect send("designer", "GO")
      == "ERR overload: circuit left peaks at 1750 W of 1000 W, 1 s into cue 2"
        + "; waiting won't help, JUMP 2"
    expect send("designer", "JUMP 2 4") == "OK 2 1=0 2=100"
  })
}

test "a retime isn't refused for a held lamp, but the GO is" {
  in_first_show(() => {
    prepare(["REHEARSE", "CIRCUIT left 1800", "PATCH 3 left 1000", "PERFORM", "JUMP 1", "AT 3=50"])
    expect send("designer", "TIME 2 1 4") == "OK"
    expect send("designer", "GO")
      == "ERR overload: circuit left peaks at 2250 W of 1800 W, 1 s into cue 2; RELEASE, or JUMP 2"
    prepare(["RELEASE"])
    expect send("designer", "GO") == "OK 2 1=0 2=100 3=0"
  })
}
