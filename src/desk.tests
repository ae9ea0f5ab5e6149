import /test/shows
import ./booth { Booth }

// The circuit can feed one of its two lamps. The first comes up, fades out slowly, and then the
// second comes up.
fn handover() -> Booth {
  var booth = Booth(shows.two_lamps)
  booth.record(["1 1=100", "2 1=0", "3 2=100"])
  booth.run(["TIME 2 0 10"])
  booth
}

test "GO plays the cues in order, and OUT goes back to the beginning" {
  var booth = handover()
  expect booth.send("LEVELS") == "LEVELS out 1=0 2=0"
  expect booth.send("GO") == "OK 1 1=100 2=0"
  booth.wait(1.5s)
  expect booth.send("LEVELS") == "LEVELS 1 1=50 2=0"
  expect booth.send("JUMP 3 2") == "OK 3 1=0 2=100"
  booth.wait(1s)
  expect booth.send("LEVELS") == "LEVELS 3 1=25 2=50"
  expect booth.send("GO") == "ERR end_of_show"
  expect booth.send("JUMP 4") == "ERR no_cue"
  expect booth.send("OUT") == "OK out 1=0 2=0"
  expect booth.send("GO") == "OK 1 1=100 2=0"
}

test "a GO that comes too early is refused, and works once the old fade is low enough" {
  var booth = handover()
  booth.run(["JUMP 1", "GO"])
  booth.wait(6_999ms)
  expect booth.send("GO")
    == "ERR overload: circuit left peaks at 1000.1 W of 1000 W, 3 s into cue 3"
  expect booth.send("LEVELS") == "LEVELS 2 1=30 2=0"
  booth.wait(1ms)
  expect booth.send("GO") == "OK 3 1=0 2=100"
}

test "GO fires a follow-on cue early, and it isn't fired again" {
  var booth = handover()
  booth.run(["FOLLOW 2 60"])
  expect booth.send("GO") == "OK 2 1=0 2=0"
  booth.wait(5s)
  expect booth.send("GO") == "OK 2 1=0 2=0"
  booth.wait(10s)
  booth.run(["GO"])
  booth.wait(60s)
  expect booth.send("LEVELS") == "LEVELS 3 1=0 2=100"
}

test "the rig can't be changed so that a fade under way would overload it" {
  var booth = handover()
  booth.run(["CIRCUIT thin 500", "GO"])
  change = each("CIRCUIT left 999", "SUPPLY 999", "PATCH 1 left 1001", "PATCH 1 thin 1000")
  expect booth.send(change).starts_with("ERR overload")

  // Only what's still to come counts.
  booth.wait(3s)
  booth.run(["GO"])
  booth.wait(5s)
  expect booth.send(change) == "OK"
}

test "a lamp that's lit can't be unpatched, even if no cue lights it any more" {
  var booth = handover()
  booth.run(["JUMP 1", "DELETE 1", "TRACK"])
  expect booth.send("UNPATCH 1") == "ERR lamp_in_use"
  booth.run(["OUT", "UNPATCH 1"])
}

test "a blind edit leaves a running sequence alone, and the next GO catches up with it" {
  var booth = handover()
  booth.run(["FOLLOW 2 3", "GO", "LIVE", "BLIND"])
  booth.run(["SET 1 1=10", "ONLY", "SET 2 1=40", "TRACK", "SET 3 2=60", "TRACK", "TIME 2 0 0"])
  booth.wait(8s)
  expect booth.send("LEVELS") == "LEVELS 2 1=50 2=0"
  booth.wait(5s)
  expect booth.send("LEVELS") == "LEVELS 2 1=0 2=0"
  expect booth.send("GO") == "OK 3 1=40 2=60"
}

test "a live edit shows its cue at once" {
  var booth = handover()
  booth.run(["LIVE", "SET 1 1=70", "TRACK"])
  expect booth.send("LEVELS") == "LEVELS 1 1=70 2=0"
  booth.run(["RECORD 1.5 2=30", "ONLY"])
  expect booth.send("LEVELS") == "LEVELS 1.5 1=70 2=30"
  booth.run(["DELETE 1.5", "ONLY"])
  expect booth.send("LEVELS") == "LEVELS 1 1=70 2=0"
  booth.run(["DELETE 1", "ONLY"])
  expect booth.send("LEVELS") == "LEVELS out 1=0 2=0"
}

test "a look that overloads can be recorded blind, but never put on stage" {
  var booth = handover()
  refusal = "ERR overload: circuit left peaks at 1100 W of 1000 W, 0 s into cue 1"
  booth.run(["LIVE", "SET 1 2=10"])
  expect booth.send("TRACK") == refusal
  expect booth.send("LOOK 1") == "LOOK 1 1=100 2=0"

  booth.run(["BLIND", "SET 1 2=10", "TRACK"])
  expect booth.send("JUMP 1") == refusal
  expect booth.send("GO").starts_with("ERR overload")
  expect booth.send("LEVELS") == "LEVELS out 1=0 2=0"
}

test "performance mode refuses a sequence whose fades overload, until its timing is mended" {
  var booth = handover()
  booth.run(["FOLLOW 3 2", "CIRCUIT spare 500", "SUPPLY 2000"])
  expect booth.send("PERFORM")
    == "ERR overload: circuit left peaks at 1500 W of 1000 W, 3 s into cue 3"
  expect booth.send("STATUS") == "STATUS rehearsal blind"
  expect booth.send("CHECK") == """
    LIST 3
    OVER circuit left peaks at 1500 W of 1000 W, 3 s into cue 3
    FITS circuit spare peaks at 0 W of 500 W
    FITS supply peaks at 1500 W of 2000 W, 3 s into cue 3
    """

  booth.run(["FOLLOW 3 7", "PERFORM"])
  expect booth.send("STATUS") == "STATUS performance blind"
  expect booth.send("GO") == "OK 1 1=100 2=0"
}

test "a performance locks the show, even against an edit that was asked about before it" {
  var booth = handover()
  booth.run(["SET 1 2=100", "PERFORM"])
  for line in ["TRACK", "SET 1 2=1", "DELETE 2", "RECORD 4", "CIRCUIT left 10"] {
    expect booth.send(line) == "ERR performing"
  }

  booth.run(["REHEARSE", "FOLLOW 3 0", "DELETE 2", "TRACK"])
}

test "an empty show can be performed, and has no cue to play" {
  var booth = Booth(["PERFORM"])
  expect booth.send("CHECK") == "LIST 0"
  expect booth.send("GO") == "ERR end_of_show"
}

test "the proof that jumping matches playing is about commands that can be accepted" {
  expect jump_matches_gos(handover().desk, [0, 1_000, 9_000], 500, 0)
}

test "the proof that a performance can be played is about a show that can be accepted" {
  steps: List<(Command, Instant)> = [
    (:operate(:go), 0),
    (:retime(2, :follow(5_000)), 1_000),
    (:operate(:go), 3_000),
    (:operate(:go), 13_000),
    (:operate(:go), 16_000),
  ]
  expect patient_gos_are_accepted(handover().desk, steps, 0)
}

test "the proof that any cue can be jumped to is about a show that can be accepted" {
  expect jump_is_accepted(handover().desk, 3, 500, 0)
}

test "the proof that a recording matches the stage is about an edit that can be accepted" {
  var booth = handover()
  booth.run(["AT 2=80 IN 2"])
  expect recording_matches_stage(booth.desk, 1_000, handover().desk, 2, :only, :live, 5_000)
}

// These are the two ways to be at rest somewhere that the run-through never was.

test "a GO from a look that a blind edit has outdated can be refused, until a jump" {
  var booth = handover()
  booth.run(["JUMP 1", "SET 1 1=0", "TRACK", "SET 2 2=100", "TRACK", "PERFORM"])
  expect booth.send("GO")
    == "ERR overload: circuit left peaks at 2000 W of 1000 W, 0 s into cue 2"
      + "; waiting won't help, JUMP 2"
  booth.run(["JUMP 1"])
  expect booth.send("GO") == "OK 2 1=0 2=100"
}

test "a GO after a jump into the middle of a sequence can be refused" {
  var booth = handover()
  booth.run(["SET 2 2=100", "TRACK", "FOLLOW 2 0", "PERFORM", "JUMP 1"])
  expect booth.send("GO")
    == "ERR overload: circuit left peaks at 2000 W of 1000 W, 0 s into cue 2"
      + "; waiting won't help, JUMP 2"
  expect booth.send("JUMP 2 3") == "OK 2 1=0 2=100"
}

// ## Finished looks

// The first cue would overload, but the second takes over long before it does.
fn cut_short() -> Booth {
  var booth = Booth(shows.two_lamps)
  booth.record(["1 1-2=100", "2 1-2=0"])
  booth.run(["TIME 1 10 10", "FOLLOW 2 2"])
  booth
}

test "a cue that can't be jumped to can be rehearsed, but not performed" {
  var booth = cut_short()
  expect booth.send("PERFORM") == "ERR overload: cue 1 holds circuit left at 2000 W of 1000 W"
  expect booth.send("CHECK") == """
    LIST 2
    FITS circuit left peaks at 400 W of 1000 W, 2 s into cue 1
    OVER cue 1 holds circuit left at 2000 W of 1000 W
    """
  expect booth.send("GO") == "OK 2 1=0 2=0"

  booth.run(["SET 1 1-2=50", "TRACK"])
  expect booth.send("PERFORM") == "OK"
  expect booth.send("JUMP 1") == "OK 1 1=50 2=50"
}

test "a look that breaks several limits is listed once, with the first" {
  var booth = cut_short()
  booth.run(["SUPPLY 1500"])
  expect booth.send("CHECK") == """
    LIST 3
    FITS circuit left peaks at 400 W of 1000 W, 2 s into cue 1
    FITS supply peaks at 400 W of 1500 W, 2 s into cue 1
    OVER cue 1 holds circuit left at 2000 W of 1000 W
    """

  booth.run(["CIRCUIT 0 999", "PATCH 3 0 1009", "SET 1 3=100", "ONLY"])
  expect booth.send("PERFORM") == "ERR overload: cue 1 holds circuit left at 2000 W of 1000 W"
  booth.run(["CIRCUIT left 2000", "SET 1 3=99", "ONLY"])
  expect booth.send("PERFORM") == "ERR overload: cue 1 holds supply at 2998.91 W of 1500 W"
  booth.run(["SET 1 3=0", "ONLY"])
  expect booth.send("PERFORM") == "ERR overload: cue 1 holds supply at 2000 W of 1500 W"
}

test "every look that overloads is listed, but PERFORM names the run-through's overload first" {
  var booth = Booth(shows.two_lamps)
  booth.record(["1 1=100", "2 2=50", "3"])
  expect booth.send("CHECK") == """
    LIST 3
    OVER circuit left peaks at 1500 W of 1000 W, 3 s into cue 2
    OVER cue 2 holds circuit left at 1500 W of 1000 W
    OVER cue 3 holds circuit left at 1500 W of 1000 W
    """
  expect booth.send("PERFORM")
    == "ERR overload: circuit left peaks at 1500 W of 1000 W, 3 s into cue 2"
}

test "a performance that was saved with such a look plays on, and is refused its next PERFORM" {
  saved = cut_short().desk
  var booth = Booth { desk: Desk.restore(saved.rig, saved.sheet, :performance) }
  expect booth.send("GO") == "OK 2 1=0 2=0"
  expect booth.send("PERFORM") == "ERR overload: cue 1 holds circuit left at 2000 W of 1000 W"
  expect booth.send("STATUS") == "STATUS performance blind"
  expect booth.send("JUMP 1")
    == "ERR overload: circuit left peaks at 2000 W of 1000 W, 0 s into cue 1"
}

// ## What to do about a refused GO

test "in a performance, a GO that's refused from rest says that waiting won't help" {
  var booth = Booth(shows.crossfade)
  booth.run(["TIME 2 1 4", "JUMP 1", "SET 1 1=0", "TRACK"])
  refusal = "ERR overload: circuit left peaks at 1750 W of 1000 W, 1 s into cue 2"
  expect booth.send("GO") == refusal
  expect booth.send("PERFORM") == "OK"
  expect booth.send("GO") == "{refusal}; waiting won't help, JUMP 2"
  expect booth.send("JUMP 2 4") == "OK 2 1=0 2=100"
}

test "in a performance, a GO that's refused during a fade says to wait" {
  var booth = Booth(shows.two_lamps)
  booth.record(["1 1=100", "2 1=0", "3 2=100"])
  booth.run(["TIME 2 60 60", "TIME 3 1 1", "PERFORM", "JUMP 1", "GO"])
  expect booth.send("GO")
    == "ERR overload: circuit left peaks at 1983.33 W of 1000 W, 1 s into cue 3; wait, or JUMP 3"
  expect booth.send("JUMP 3 2") == "OK 3 1=0 2=100"
}

test "a refused GO names the cue that it would have fired, and says to wait until the fade ends" {
  var booth = Booth(shows.two_lamps)
  booth.record(["1 1=100", "1.5", "2 1=0 2=100"])
  booth.run(["TIME 1.5 4 4", "TIME 2 0 0", "FOLLOW 2 0", "GO", "SET 1 1=0", "TRACK", "PERFORM"])
  booth.wait(2_999ms)
  expect booth.send("GO").ends_with(" into cue 2; wait, or JUMP 1.5")
  booth.wait(1ms)
  expect booth.send("GO").ends_with(" into cue 2; waiting won't help, JUMP 1.5")
}

test "a timed JUMP isn't worth waiting for if it moves no lamp" {
  var booth = Booth(shows.two_lamps)
  booth.record(["1", "2 1=100", "3 1=0 2=100"])
  booth.run(["TIME 3 1 4", "FOLLOW 3 0", "PERFORM", "JUMP 2", "JUMP 2 60"])
  expect booth.send("GO").ends_with("; waiting won't help, JUMP 3")

  booth.run(["JUMP 1", "JUMP 2 60"])
  booth.wait(59s)
  expect booth.send("GO").ends_with("; wait, or JUMP 3")
}

test "a timed JUMP isn't worth waiting for once a finished cue has taken over its lamps" {
  var booth = Booth(shows.two_lamps)
  booth.record(["1 1=50", "2 1=100", "3 1=0 2=100"])
  booth.run(["TIME 3 1 4", "JUMP 1 60", "GO", "SET 2 1=0", "TRACK", "PERFORM"])
  booth.wait(3s)
  expect booth.send("GO").ends_with("; waiting won't help, JUMP 3")
}

// ## Retiming in a performance

fn roomy_performance() -> Booth {
  var booth = Booth(shows.spare_lamp)
  booth.run(["CIRCUIT a 3000", "PERFORM"])
  booth
}

test "a new time shows in CHECK, and is played by the next GO" {
  var booth = roomy_performance()
  booth.run(["JUMP 1"])
  expect booth.send("TIME 2 4 4") == "OK"
  expect booth.send("CHECK") == "LIST 1\nFITS circuit a peaks at 1000 W of 3000 W, 4 s into cue 2"
  expect booth.send("GO") == "OK 2 1=60 2=40 3=0"
  booth.wait(2s)
  expect booth.send("LEVELS") == "LEVELS 2 1=60 2=20 3=0"
}

test "FOLLOW decides how far the next GO runs" {
  var booth = roomy_performance()
  booth.run(["JUMP 1", "FOLLOW 3 1"])
  expect booth.send("GO") == "OK 3 1=0 2=40 3=0"
  booth.run(["JUMP 1", "FOLLOW 3 off"])
  expect booth.send("GO") == "OK 2 1=60 2=40 3=0"
}

test "what an earlier GO set off runs on as it was" {
  var booth = roomy_performance()
  booth.run(["JUMP 1", "FOLLOW 3 2", "GO"])
  expect booth.send("TIME 2 60 60") == "OK"
  expect booth.send("FOLLOW 3 off") == "OK"
  booth.wait(6s)
  expect booth.send("LEVELS") == "LEVELS 3 1=0 2=40 3=0"
}

test "a live retime moves no lamp, releases none, and leaves an open question alone" {
  var booth = roomy_performance()
  booth.run(["JUMP 1", "AT 3=10"])
  booth.run_elsewhere(["LIVE", "TIME 2 5 5"])
  expect booth.send("LEVELS") == "LEVELS 1 1=60 2=0 3=10"
  expect booth.send("HELD") == "HELD 3=10"

  booth.run(["REHEARSE", "SET 2 2=50", "PERFORM", "FOLLOW 2 1", "REHEARSE", "TRACK"])
  expect booth.send("CUES").lines().has("CUE 2 up 5 down 5 follow 1 2=50")
}

test "a bad retime changes nothing, and every other edit is still locked" {
  var booth = roomy_performance()
  (cues, rig) = (booth.send("CUES"), booth.send("RIG"))
  expect booth.send(each("TIME 9 1 1", "FOLLOW 9 off")) == "ERR no_cue"
  expect booth.send("FOLLOW 2 3601") == "ERR bad_time"
  for line in [
    "SET 2 2=50", "RECORD 4", "DELETE 2", "CIRCUIT left 4000", "SUPPLY off", "UNPATCH 3",
  ] {
    expect booth.send(line) == "ERR performing"
  }

  expect booth.send("CUES") == cues and booth.send("RIG") == rig
}

fn crossfade_performance() -> Booth { Booth(shows.crossfade + ["PERFORM"]) }

test "a time that would overload the show is refused, even in a cue that's been played" {
  var booth = crossfade_performance()
  booth.run([each("OUT", "JUMP 1", "JUMP 2", "AT 1-2=0")])
  cues = booth.send("CUES")
  expect booth.send("TIME 2 1 4")
    == "ERR overload: circuit left peaks at 1750 W of 1000 W, 1 s into cue 2"
  expect booth.send("CUES") == cues
  booth.run(["REHEARSE", "TIME 2 1 4"])
}

test "a FOLLOW that would overload the show is refused, whether it sets a wait or removes one" {
  var booth = handover()
  booth.run(["PERFORM"])
  expect booth.send("FOLLOW 3 2")
    == "ERR overload: circuit left peaks at 1500 W of 1000 W, 3 s into cue 3"
  expect booth.send("FOLLOW 3 7") == "OK"

  booth = crossfade_performance()
  booth.run(["FOLLOW 2 0", "TIME 2 1 4"])
  expect booth.send("FOLLOW 2 off")
    == "ERR overload: circuit left peaks at 1750 W of 1000 W, 1 s into cue 2"
}

test "a performance that was saved with a look that overloads can be retimed, while it fits" {
  saved = cut_short().desk
  var booth = Booth { desk: Desk.restore(saved.rig, saved.sheet, :performance) }
  expect booth.send("FOLLOW 2 5") == "OK"
  expect booth.send("FOLLOW 2 6")
    == "ERR overload: circuit left peaks at 1200 W of 1000 W, 6 s into cue 1"
}

// Once cue 2 follows at once, the run-through never has lamp 1 up, so any crossfade fits it.
test "a retime can't get the GO refused that the stage is waiting for, or is about to" {
  var booth = crossfade_performance()
  booth.run([each("GO", "JUMP 1", "JUMP 1 5"), "FOLLOW 2 0", each("RELEASE", "AT 1-2=0")])
  booth.wait(each(0s, 1h))
  expect booth.send("TIME 2 1 4")
    == "ERR overload: circuit left peaks at 1750 W of 1000 W, 1 s into cue 2"
  expect booth.send("TIME 2 4 1") == "OK"
  booth.wait(5s)
  booth.run(["RELEASE"])
  expect booth.send("GO") == "OK 2 1=0 2=100"
  expect booth.send("TIME 2 1 4") == "OK"
}

test "that GO is the one after the cues that are still waiting to follow" {
  var booth = Booth(shows.two_lamps)
  booth.record(["1", "2 1=100", "3 1=0 2=100"])
  booth.run(["FOLLOW 2 60", "PERFORM", "GO", "FOLLOW 3 0"])
  expect booth.send("TIME 3 1 4")
    == "ERR overload: circuit left peaks at 1750 W of 1000 W, 1 s into cue 3"
  booth.wait(63s)
  expect booth.send("GO") == "OK 3 1=0 2=100"
}

test "a retime isn't blamed for a GO that was going to be refused anyway, and can mend it" {
  var booth = crossfade_performance()
  booth.run(["FOLLOW 2 0", "TIME 2 1 4", "JUMP 1"])
  expect booth.send("TIME 2 2 4") == "OK"
  expect booth.send("GO").ends_with("; waiting won't help, JUMP 2")
  expect booth.send("TIME 2 4 4") == "OK"
  expect booth.send("GO") == "OK 2 1=0 2=100"
}

test "nor for a GO from a look that a blind edit has outdated, which is checked when it's pressed" {
  var booth = Booth(shows.crossfade)
  booth.run(["JUMP 1", "SET 1 1=90", "TRACK", "FOLLOW 2 0", "PERFORM"])
  expect booth.send("TIME 2 1 4") == "OK"
  expect booth.send("GO").ends_with("; waiting won't help, JUMP 2")
}
