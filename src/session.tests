import ./booth { Booth }

fn three_cues() -> Booth {
  var booth = Booth(["CIRCUIT left 1000", "PATCH 1-3 left 100"])
  booth.record(["1 1-3=50 2=0", "10 3=0", "2 2=20"])
  booth
}

test "every edit is asked about, and changes nothing until it's answered" {
  var booth = three_cues()
  sheet = booth.send("CUES")
  (line, number) = each(("SET 2 1=80", "2"), ("RECORD 1.5", "1.5"), ("DELETE 10", "10"))
  expect booth.send(line)
    == "ASK carry this forward (TRACK), change cue {number} alone (ONLY), or CANCEL?"
  expect booth.send("CUES") == sheet
  expect booth.send("SET 1 1=5") == "ERR unanswered"
  expect booth.send("CANCEL") == "OK"
  expect booth.send(each("TRACK", "ONLY", "CANCEL")) == "ERR no_question"
  expect booth.send("CUES") == sheet
}

test "the answer decides whether later cues change" {
  var booth = three_cues()
  booth.run(["SET 2 1=80", "ONLY"])
  expect booth.send("LOOK 2") == "LOOK 2 1=80 2=20 3=50"
  expect booth.send("LOOK 10") == "LOOK 10 1=50 2=20 3=0"

  booth.run(["SET 2 2=keep", "TRACK", "DELETE 1", "ONLY"])
  expect booth.send("LOOK 2") == "LOOK 2 1=80 2=0 3=50"
  expect booth.send("LOOK 10") == "LOOK 10 1=50 2=0 3=0"
}

test "cues are listed in order of their numbers, with just their changes" {
  var booth = three_cues()
  booth.run(["TIME 2 0.25 10", "FOLLOW 10 1.5", "FOLLOW 2 0", "FOLLOW 2 off"])
  expect booth.send("CUES") == """
    LIST 3
    CUE 1 up 3 down 3 1=50 2=0 3=50
    CUE 2 up 0.25 down 10 2=20
    CUE 10 up 3 down 3 follow 1.5 3=0
    """
}

test "an edit that can't be made isn't asked about" {
  var booth = three_cues()
  expect booth.send("RECORD 2.00") == "ERR cue_exists"
  expect booth.send("SET 2 4=10") == "ERR unpatched"
  expect booth.send(each("SET 3 1=1", "DELETE 3", "LOOK 3", "TIME 3 1 1", "FOLLOW 3 1"))
    == "ERR no_cue"
  expect booth.send("TRACK") == "ERR no_question"
}

test "an edit is checked again when it's answered" {
  var booth = three_cues()
  booth.run(["PATCH 4 left 100", "SET 2 4=10", "UNPATCH 4"])
  expect booth.send("TRACK") == "ERR unpatched"
  expect booth.send("TRACK") == "ERR no_question"
}

test "a lamp can't be unpatched while a cue lights it" {
  var booth = three_cues()
  expect booth.send("UNPATCH 2") == "ERR lamp_in_use"
  booth.run(["SET 2 2=0", "TRACK"])
  expect booth.send("UNPATCH 2") == "OK"
}
