// How much power some lamps draw while they fade.
//
// A fade bends only where it starts and ends. Between two bends, the total load is a straight line
// too, so its highest point is at a bend, and no other moment has to be tried.
part proofs/load

import ./fades { Fade, Fades, fine_steps, repeat_has_same_levels }
import ./rig { Fixture }
import ./units { Instant, Lamp }

// Watts times percent are hundredths of a watt.
pub data Peak { centiwatts: Int, at: Instant }

// What the lamps draw at one moment, in hundredths of a watt.
pub spec fn drawn(fixtures: [Fixture], fades: Fades, time: Instant) -> Int {
  fixtures.sum(fixture => fixture.watts * Int(fades[fixture.lamp].level_at(time)))
}

// Whether the load, with levels not rounded to whole percents, is at most `centiwatts` at the ends
// of a span and at each bend in it.
pub spec fn fits(
  centiwatts: Int,
  fixtures: [Fixture],
  fades: Fades,
  from: Instant,
  until: Instant,
) -> Bool {
  every time: Instant {
    if is_corner(fixtures, fades, from, time, until) {
      exact_fine_load(fixtures, fades, time) < (centiwatts + 1) * fine_steps
    }
  }
}

// The highest load in a span of time, and the first moment that reaches it.
pub fn peak(fixtures: [Fixture], fades: Fades, from: Instant, until: Instant) -> Peak {
  claim every time: Instant {
    if from <= time <= until { drawn(fixtures, fades, time) <= result.centiwatts }
  }

  claim every bound: Int {
    (result.centiwatts <= bound) == fits(bound, fixtures, fades, from, until)
  }

  times = corners(fixtures, fades, from, until)
  var highest = fine_load(fixtures, fades, from), at = from
  for done, time in times {
    invariant every corner in times[..done] { exact_fine_load(fixtures, fades, corner) <= highest }
    invariant is_corner(fixtures, fades, from, at, until)
    invariant highest == exact_fine_load(fixtures, fades, at)

    total = fine_load(fixtures, fades, time)
    if total > highest or (total == highest and time < at) { (highest, at) = (total, time) }
  }

  prove every time: Instant {
    if from <= time <= until { drawn(fixtures, fades, time) * fine_steps <= highest }
  } by {
    if from <= time <= until { corners_suffice(fixtures, fades, from, time, until, highest) }
  }

  // Rounding down drops what rounding the levels up added, so a load that's exactly at a limit
  // fits.
  Peak { centiwatts: highest.floor_div(fine_steps), at }
}

// The end of the span, and each moment inside it at which a fade starts or ends.
fn corners(fixtures: [Fixture], fades: Fades, from: Instant, until: Instant) -> List<Instant> {
  claim every time in result { is_corner(fixtures, fades, from, time, until) }
  claim result.has(until)
  claim every time: Instant {
    if from < time < until and bends_at(fixtures, fades, time) { result.has(time) }
  }

  var times: List<Instant> = [until]
  for fixture in fixtures {
    fade = fades[fixture.lamp]
    if from < fade.start < until { times.push_unique(fade.start) }
    if from < fade.end() < until { times.push_unique(fade.end()) }
  }

  times
}

fn fine_load(fixtures: [Fixture], fades: Fades, time: Instant) -> Int {
  claim result == exact_fine_load(fixtures, fades, time)

  fixtures.sum(fixture => fixture.watts * fades[fixture.lamp].fine_level_at(time))
}
