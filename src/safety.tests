import /test/shows
import ./booth { Booth }

// Three lamps of 1,000 W, of which the circuit can feed one.
fn weak_circuit() -> Booth { Booth(["CIRCUIT left 1000", "PATCH 1-3 left 1000"]) }

fn Booth.overload(self) -> (Source, Demand)? {
  check(stage.run_through(@desk.sheet.cues()), @desk.rig, 0) catch e {
    return (e.reading.source, e.reading.demand)
  }

  none
}

fn in_cue(cue: CueNumber, millis_into_cue: Int, watts: Int) -> Demand {
  Demand { centiwatts: 100 * watts, cue, millis_into_cue }
}

test "two looks that fit can overload on the way from one to the other" {
  var booth = Booth(shows.crossfade)
  expect booth.overload() is none

  booth.run(["TIME 2 1 4"])
  expect booth.overload() == (:circuit("left"), in_cue(2, 1_000, 1_750))
}

test "two cues that fit in turn can overload when they overlap" {
  var booth = weak_circuit()
  booth.record(["1 1=100", "2 1=0", "3 2=100"])
  booth.run(["TIME 2 0 10", "FOLLOW 3 7"])
  expect booth.overload() is none

  booth.run(["FOLLOW 3 6.99"])
  expect booth.overload() == (:circuit("left"), in_cue(3, 3_000, 1_001))
}

test "a look that's never reached doesn't overload the run-through" {
  var booth = weak_circuit()
  booth.record(["1 1-2=100", "2 1-2=0"])
  booth.run(["FOLLOW 2 {each("0", "1.5")}"])
  expect booth.overload() is none
}

test "a cue that takes no time is checked" {
  var booth = weak_circuit()
  booth.record(["1 1-2=100", "2 1-2=0"])
  booth.run(["TIME 1 0 0", "TIME 2 0 0"])
  expect booth.overload() == (:circuit("left"), in_cue(1, 0, 2_000))
}

test "circuits that each fit can overload the supply" {
  var booth = weak_circuit()
  booth.run(["CIRCUIT right 1000", "PATCH 2 right 1000", "SUPPLY 1500"])
  booth.record(["1 1-2=80"])
  expect booth.overload() == (:supply, in_cue(1, 3_000, 1_600))
}
