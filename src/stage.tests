// A cue that touches only the first two lamps.
fn cue_of(number: CueNumber, first: Level?, second: Level?, follow: Millis? = none) -> Cue {
  var cue = Cue { number, up: 1_000, down: 4_000, follow }
  cue.changes[0] = first
  cue.changes[1] = second
  cue
}

fn Stage.pair_at(self, time: Instant) -> (Level, Level) {
  look = @levels_at(time)
  (look[0], look[1])
}

test "lamps rise in a cue's up time, and fall in its down time" {
  cues = [cue_of(1, 100, none), cue_of(2, 0, 100)]
  stage = Stage.dark().play(cues, 0, 0).play(cues, 1, 10_000)
  expect stage.pair_at(10_000) == (100, 0)
  expect stage.pair_at(11_000) == (75, 100)
  expect stage.settles_at() == 14_000
}

test "a fade runs on under the next cue, unless that moves its lamp" {
  cues = [cue_of(1, 100, 100), cue_of(2, none, 10, follow: 500), cue_of(3, 0, 0)]
  stage = Stage.dark().play(cues, 0, 0)
  expect stage.cue_at(499) == cues[0].number
  expect stage.cue_at(500) == cues[1].number
  expect stage.pair_at(500) == (50, 50)
  expect stage.pair_at(1_000) == (100, 45)
  expect stage.pair_at(60_000) == (100, 10)
}

test "a jump fades evenly from wherever the lamps are, and nothing follows it" {
  cues = [cue_of(1, 100, none), cue_of(2, 0, 80), cue_of(3, 5, 5, follow: 0)]
  stage = Stage.dark().play(cues, 0, 0).jump(cues, 2, 2_000, 600)
  expect stage.pair_at(1_600) == (30, 40)
  expect stage.pair_at(60_000) == (0, 80)
}

test "a run-through waits for the stage to rest before each GO" {
  cues = [cue_of(1, 100, none), cue_of(2, none, 80, follow: 200), cue_of(3, 0, 0)]
  expect run_through(cues).phases.map(phase => phase.start) == [0, 200, 1_201]
}

test "a held lamp keeps to its own fade through every cue, and the others play on" {
  cues = [cue_of(1, 100, 100), cue_of(2, 0, 20, follow: 2_000)]
  played = Stage.dark().play(cues, 0, 0)
  holds = Holds {}.adding(Map.of_pairs([(0, 90)]), played.levels_at(500), 8_000, 500)
  stage = played.with_holds(holds)
  expect stage.pair_at(500) == (50, 50)
  expect stage.pair_at(4_500) == (70, 50)
  expect stage.settles_at() == 8_500
  expect stage.pair_at(60_000) == (90, 20)
  expect played.with_holds(holds.without([0, 1])) == played
}
