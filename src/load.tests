import ./units { lamp_count, Level }

// Gives each fade a lamp of 1,000 W, and finds their peak.
fn peak_of(moves: [Fade], from: Instant, until: Instant) -> Peak {
  var all: Fades = [fades.at_rest(0); lamp_count], fixtures = List<Fixture>()
  for lamp, fade in moves {
    all[lamp] = fade
    fixtures.push(Fixture { lamp, circuit: "left", watts: 1_000 })
  }

  peak(fixtures, all, from, until)
}

test "a quick rise over a slow fall peaks when the rise ends" {
  rise = Fade { from: 0, to: 100, start: 0, length: 1_000 }
  fall = Fade { from: 100, to: 0, start: 0, length: 4_000 }
  expect peak_of([rise, fall], 0, 9_000) == Peak { centiwatts: 175_000, at: 1_000 }
  expect peak_of([rise, fall], 2_000, 9_000) == Peak { centiwatts: 150_000, at: 2_000 }
  expect peak_of([rise, fall], 0, 500) == Peak { centiwatts: 137_500, at: 500 }
}

test "an even crossfade adds no load, even where its levels are thirds" {
  rise = Fade { from: 0, to: 100, start: 0, length: 3_000 }
  fall = Fade { from: 100, to: 0, start: 0, length: 3_000 }
  expect peak_of([rise, fall], 1_000, 2_000).centiwatts == 100_000
}

type Tick = Int where 0 <= it <= 20

test "the peak is what trying every millisecond finds" (drafts: [(Level, Level, Tick, Tick); 4]) {
  var highest = 0.0
  for time in 0..=50 {
    var total = 0.0
    for (from, to, start, length) in drafts {
      progress = if length == 0 { 1.0 } else { (F64(time - start) / F64(length)).clamp(0.0, 1.0) }
      total += 1_000.0 * (F64(from) + (F64(to) - F64(from)) * progress)
    }

    highest = max(highest, total)
  }

  moves = drafts.map(((from, to, start, length)) => Fade { from, to, start, length })

  // The addition is too small to matter, except where floats fall just short of a whole number.
  expect F64(peak_of(moves, 0, 50).centiwatts) == (highest + 1e-7).floor()
}
