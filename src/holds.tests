import /test/shows
import ./booth { Booth }

fn overload(watts: Int, rest: Str) -> Text {
  "ERR overload: circuit a peaks at {watts} W of {rest}"
}

test "AT holds lamps without changing a cue, and a refused one changes nothing" {
  var booth = Booth(shows.spare_lamp)
  booth.run(["JUMP 1"])
  expect booth.send("AT 2-3=10 3=30") == "OK 1 1=60 2=10 3=30"
  expect booth.send("LOOK 1") == "LOOK 1 1=60 2=0 3=0"
  expect booth.send("AT 3=31") == overload(1_010, "1000 W, 0 s into cue 1")
  expect booth.send("AT 1=0 4=5") == "ERR unpatched"
  expect booth.send("HELD") == "HELD 2=10 3=30"
  expect booth.send("LEVELS") == "LEVELS 1 1=60 2=10 3=30"
}

test "a spare lamp covers for a blown one in a performance" {
  var booth = Booth(shows.spare_lamp)
  booth.run(["PERFORM", "JUMP 1"])
  expect booth.send("AT 1=0 3=60") == "OK 1 1=0 2=0 3=60"
  expect booth.send("GO") == "OK 2 1=0 2=40 3=60"
  expect booth.send("RELEASE 1") == overload(1_600, "1000 W, 3 s into cue 2")
  expect booth.send(each("RELEASE 2", "RELEASE 4-512")) == "OK 2 1=0 2=40 3=60"
  expect booth.send("RELEASE") == "OK 2 1=60 2=40 3=0"
  expect booth.send("SET 2 STAGE") == "ERR performing"
}

test "AT is checked through a cue that's waiting to follow, and OUT releases every lamp" {
  var booth = Booth(shows.spare_lamp)
  booth.run(["FOLLOW 2 60"])
  expect booth.send("GO") == "OK 2 1=60 2=40 3=0"
  expect booth.send("AT 3=10") == overload(1_100, "1000 W, 3 s into cue 2")
  expect booth.send("AT 2=0 3=10") == "OK 2 1=60 2=0 3=10"
  expect booth.send("OUT") == "OK out 1=0 2=0 3=0"
  expect booth.send("HELD") == "HELD"
}

test "holding lamps down makes no room for cues that wouldn't fit without that" {
  var booth = Booth(shows.spare_lamp)
  booth.run(["SET 2 2=100", "TRACK", "JUMP 1", "AT 1=0 3=0"])
  expect booth.send("GO") == overload(1_600, "1000 W, 3 s into cue 2")
  expect booth.send("CIRCUIT a 500") == overload(600, "500 W, 0 s into cue 1")
  expect booth.send("JUMP 2") == overload(1_600, "1000 W, 0 s into cue 2")
  expect booth.send("UNPATCH 3") == "ERR lamp_in_use"
  expect booth.send("HELD") == "HELD 1=0 3=0"
}

test "the rig has to fit the cues first, and then the holds" {
  var booth = Booth(shows.spare_lamp)
  booth.run(["JUMP 1", "AT 3=30"])
  expect booth.send("CIRCUIT a 599") == overload(600, "599 W, 0 s into cue 1")
  expect booth.send("CIRCUIT a 899") == overload(900, "899 W, 0 s into cue 1")
  expect booth.send("CIRCUIT a 900") == "OK"
}

test "a timed AT fades, and RELEASE drops a lamp into the fade that ran on beneath it" {
  var booth = Booth(shows.spare_lamp)
  booth.run(["TIME 1 4 4"])
  expect booth.send("AT 1=100 IN 2") == "OK out 1=100 2=0 3=0"
  booth.wait(1s)
  expect booth.send("LEVELS") == "LEVELS out 1=50 2=0 3=0"
  expect booth.send("HELD") == "HELD 1=100"
  booth.wait(1s)
  expect booth.send("GO") == "OK 1 1=100 2=0 3=0"
  booth.wait(2s)
  expect booth.send("RELEASE 1-2") == "OK 1 1=60 2=0 3=0"
  expect booth.send("LEVELS") == "LEVELS 1 1=30 2=0 3=0"
  booth.wait(2s)
  expect booth.send("LEVELS") == "LEVELS 1 1=60 2=0 3=0"
}

test "a live edit releases just the lamps that it names, and has to fit with the rest" {
  var booth = Booth(shows.spare_lamp)
  booth.run(["LIVE", "JUMP 2", "AT 1=30 3=20", "SET 2 1=35", "TRACK"])
  expect booth.send("LEVELS") == "LEVELS 2 1=35 2=40 3=20"
  expect booth.send("HELD") == "HELD 3=20"

  booth.run(["SET 2 1=41"])
  expect booth.send("TRACK") == overload(1_010, "1000 W, 0 s into cue 2")
  booth.run(["DELETE 2", "TRACK", "BLIND", "SET 1 3=5", "ONLY", "PERFORM", "REHEARSE"])
  expect booth.send("LEVELS") == "LEVELS 1 1=60 2=0 3=20"
  booth.run(["LIVE", "SET 1 3=keep", "TRACK"])
  expect booth.send("HELD") == "HELD"
}

test "a lamp that a timed JUMP has released can't be unpatched until it's dark" {
  var booth = Booth(shows.spare_lamp)
  booth.run(["AT 3=40", "JUMP 1 2"])
  expect booth.send("UNPATCH 3") == "ERR lamp_in_use"
  booth.wait(2s)
  expect booth.send("UNPATCH 3") == "OK"
}

// ## What to do about a refused GO

test "a GO that only the holds would overload says to release them, or to jump" {
  var booth = Booth(shows.spare_lamp)
  booth.run(["JUMP 1", "AT 3=40"])
  refusal = overload(1_400, "1000 W, 3 s into cue 2")
  expect booth.send("GO") == refusal
  expect booth.send("CHECK") == "LIST 1\nFITS circuit a peaks at 1000 W of 1000 W, 3 s into cue 2"
  expect booth.send("PERFORM") == "OK"
  expect booth.send("GO") == "{refusal}; RELEASE, or JUMP 2"
  expect booth.send("JUMP 2 4") == "OK 2 1=60 2=40 3=0"
  expect booth.send("HELD") == "HELD"
  booth.wait(2s)
  expect booth.send("LEVELS") == "LEVELS 2 1=60 2=20 3=20"
}

test "a GO that the cues alone would overload gets the advice that it would with no holds" {
  var booth = Booth(shows.spare_lamp)
  booth.run(["SET 2 1=0 2=100", "TRACK", "TIME 2 1 4", "JUMP 1", "SET 1 1=0", "TRACK", "PERFORM"])
  booth.run([each("AT 1=0", "AT 3=10 IN 60")])
  expect booth.send("GO") == overload(1_450, "1000 W, 1 s into cue 2; waiting won't help, JUMP 2")

  booth.run(["RELEASE", "JUMP 1 60", "AT 1=0"])
  expect booth.send("GO") == overload(1_590, "1000 W, 1 s into cue 2; wait, or JUMP 2")
}
