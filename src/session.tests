import /test/shows
import ./booth { Booth }

fn three_cues() -> Booth {
  var booth = Booth(["CIRCUIT left 1000", "PATCH 1-3 left 100"])
  booth.record(["1 1-3=50 2=0", "10 3=0", "2 2=20"])
  booth
}

test "every edit is asked about, and changes nothing until it's answered" {
  var booth = three_cues()
  sheet = booth.send("CUES")
  (line, number) = each(("SET 2 1=80", "2"), ("RECORD 1.5", "1.5"), ("DELETE 10", "10"))
  expect booth.send(line)
    == "ASK carry this forward (TRACK), change cue {number} alone (ONLY), or CANCEL?"
  expect booth.send("CUES") == sheet
  expect booth.send("SET 1 1=5") == "ERR unanswered"
  expect booth.send("CANCEL") == "OK"
  expect booth.send(each("TRACK", "ONLY", "CANCEL")) == "ERR no_question"
  expect booth.send("CUES") == sheet
}

test "the answer decides whether later cues change" {
  var booth = three_cues()
  booth.run(["SET 2 1=80", "ONLY"])
  expect booth.send("LOOK 2") == "LOOK 2 1=80 2=20 3=50"
  expect booth.send("LOOK 10") == "LOOK 10 1=50 2=20 3=0"

  booth.run(["SET 2 2=keep", "TRACK", "DELETE 1", "ONLY"])
  expect booth.send("LOOK 2") == "LOOK 2 1=80 2=0 3=50"
  expect booth.send("LOOK 10") == "LOOK 10 1=50 2=0 3=0"
}

test "cues are listed in order of their numbers, with just their changes" {
  var booth = three_cues()
  booth.run(["TIME 2 0.25 10", "FOLLOW 10 1.5", "FOLLOW 2 0", "FOLLOW 2 off"])
  expect booth.send("CUES") == """
    LIST 3
    CUE 1 up 3 down 3 1=50 2=0 3=50
    CUE 2 up 0.25 down 10 2=20
    CUE 10 up 3 down 3 follow 1.5 3=0
    """
}

test "an edit that can't be made isn't asked about" {
  var booth = three_cues()
  expect booth.send(each("RECORD 2.00", "RECORD 2 STAGE")) == "ERR cue_exists"
  expect booth.send("SET 3 STAGE") == "ERR no_cue"
  expect booth.send("SET 2 4=10") == "ERR unpatched"
  expect booth.send(each("SET 3 1=1", "DELETE 3", "LOOK 3", "TIME 3 1 1", "FOLLOW 3 1"))
    == "ERR no_cue"
  expect booth.send("TRACK") == "ERR no_question"
}

test "an edit is checked again when it's answered" {
  var booth = three_cues()
  booth.run(["PATCH 4 left 100", "SET 2 4=10", "UNPATCH 4"])
  expect booth.send("TRACK") == "ERR unpatched"
  expect booth.send("TRACK") == "ERR no_question"
}

test "a lamp can't be unpatched while a cue lights it" {
  var booth = three_cues()
  expect booth.send("UNPATCH 2") == "ERR lamp_in_use"
  booth.run(["SET 2 2=0", "TRACK"])
  expect booth.send("UNPATCH 2") == "OK"
}

// ## Recording the stage

test "STAGE takes the levels as it's asked, and writes just those that the cue needs" {
  var booth = Booth(shows.spare_lamp)
  booth.run(["JUMP 1", "AT 1=60 3=25"])
  expect booth.send("RECORD 1.5 STAGE")
    == "ASK carry this forward (TRACK), change cue 1.5 alone (ONLY), or CANCEL?"
  expect booth.send("SET 1 STAGE") == "ERR unanswered"
  booth.run(["AT 3=5", "ONLY"])
  expect booth.send("CUES") == """
    LIST 4
    CUE 1 up 3 down 3 1=60
    CUE 1.5 up 3 down 3 3=25
    CUE 2 up 3 down 3 2=40 3=0
    CUE 3 up 3 down 3 1=0
    """
  expect booth.send("LEVELS") == "LEVELS 1 1=60 2=0 3=5"

  booth.run(["RECORD 1.7 STAGE"])
  booth.run_elsewhere(["SET 1 1=50", "TRACK"])
  booth.run(["TRACK"])
  expect booth.send("CUES").lines().has("CUE 1.7 up 3 down 3 1=60 3=5")
}

test "recording the stage live releases every lamp, and moves none" {
  var booth = Booth(shows.spare_lamp)
  booth.run(["LIVE", "JUMP 2", "AT 1=30 3=20", "SET 2 1=35", "TRACK", "SET 2 STAGE", "TRACK"])
  expect booth.send("LEVELS") == "LEVELS 2 1=35 2=40 3=20"
  expect booth.send("HELD") == "HELD"
  expect booth.send("CUES").lines().has("CUE 2 up 3 down 3 1=35 2=40 3=20")
  expect booth.send("LOOK 3") == "LOOK 3 1=0 2=40 3=20"

  booth.run(["AT 2=40", "RECORD 2.5 STAGE", "TRACK"])
  expect booth.send("CUES").lines().has("CUE 2.5 up 3 down 3")
  expect booth.send("HELD") == "HELD"
}

test "SET takes a stage in mid-fade, and keeps the cue's times and its other changes" {
  var booth = Booth(shows.spare_lamp)
  booth.run(["SET 2 1=60", "TRACK", "TIME 2 1 2", "FOLLOW 2 9", "JUMP 1", "AT 3=40 IN 4"])
  booth.wait(1s)
  booth.run(["SET 2 STAGE"])
  booth.wait(1s)
  booth.run(["TRACK"])
  expect booth.send("CUES").lines().has("CUE 2 up 1 down 2 follow 9 1=60 2=0 3=10")
}

test "a lamp that was dark on stage is dark in the cue, though it's been patched or unpatched since" {
  var booth = Booth(shows.spare_lamp)
  booth.run(["JUMP 1", "RECORD 1.5 STAGE"])
  booth.run_elsewhere(["UNPATCH 3", "PATCH 4 a 100", "SET 1 4=10", "TRACK"])
  booth.run(["TRACK"])
  expect booth.send("CUES").lines().has("CUE 1.5 up 3 down 3 4=0")
}

test "the stage isn't recorded once a lamp that was lit has been unpatched" {
  var booth = Booth(shows.spare_lamp)
  booth.run(["AT 3=10", "RECORD 4 STAGE", "RELEASE", "UNPATCH 3"])
  expect booth.send("TRACK") == "ERR unpatched"
}

test "a live recording that no longer fits is refused, and releases nothing" {
  var booth = Booth(shows.spare_lamp)
  booth.run(["LIVE", "AT 3=90", "RECORD 4 STAGE", "AT 3=10", "CIRCUIT a 800"])
  expect booth.send("TRACK") == "ERR overload: circuit a peaks at 900 W of 800 W, 0 s into cue 4"
  expect booth.send("HELD") == "HELD 3=10"
}
