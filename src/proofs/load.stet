// Why the highest load is always at a corner.
part of load

spec fn exact_fine_load(fixtures: [Fixture], fades: Fades, time: Instant) -> Int {
  fixtures.sum(fixture => fixture.watts * fades[fixture.lamp].fine_level_at(time))
}

spec fn bends_at(fixtures: [Fixture], fades: Fades, time: Instant) -> Bool {
  any fixture in fixtures {
    fades[fixture.lamp].start == time or fades[fixture.lamp].end() == time
  }
}

spec fn is_corner(
  fixtures: [Fixture],
  fades: Fades,
  from: Instant,
  time: Instant,
  until: Instant,
) -> Bool {
  time == from or time == until or (from < time < until and bends_at(fixtures, fades, time))
}

spec fn is_straight(fade: Fade, from: Instant, until: Instant) -> Bool {
  not (from < fade.start < until) and not (from < fade.end() < until)
}

// Between two bends, a lamp is never above the line that joins its levels at them.
proof fn lamp_is_under_line(fade: Fade, from: Instant, time: Instant, until: Instant) {
  require from <= time <= until, is_straight(fade, from, until)

  claim Int(fade.level_at(time)) * fine_steps * (until - from)
    <= fade.fine_level_at(from) * (until - time) + fade.fine_level_at(until) * (time - from)

  if fade.length > 0 {
    (first, middle, last) =
      (fade.level_times_length(from), fade.level_times_length(time), fade.level_times_length(until))
    prove middle * (until - from) == first * (until - time) + last * (time - from) by {
      clock = fade.elapsed(time) * (until - from)
      line = fade.elapsed(from) * (until - time) + fade.elapsed(until) * (time - from)
      prove clock == line
    }

    scaled(Int(fade.level_at(time)) * fade.length, middle, until - from)
    scaled(first * fine_steps, fade.fine_level_at(from) * fade.length, until - time)
    scaled(last * fine_steps, fade.fine_level_at(until) * fade.length, time - from)
  }
}

proof fn scaled(low: Int, high: Int, factor: Int) {
  require low <= high, factor >= 0

  claim low * factor <= high * factor
}

// The same goes for the total load.
proof fn load_is_under_line(
  fixtures: [Fixture],
  fades: Fades,
  from: Instant,
  time: Instant,
  until: Instant,
) {
  require from <= time <= until
  require every fixture in fixtures { is_straight(fades[fixture.lamp], from, until) }

  claim drawn(fixtures, fades, time) * fine_steps * (until - from)
    <= exact_fine_load(fixtures, fades, from) * (until - time)
      + exact_fine_load(fixtures, fades, until) * (time - from)

  if fixtures.last() is some(fixture) {
    fade = fades[fixture.lamp]
    load_is_under_line(fixtures[..fixtures.size - 1], fades, from, time, until)
    lamp_is_under_line(fade, from, time, until)
    scaled(
      Int(fade.level_at(time)) * fine_steps * (until - from),
      fade.fine_level_at(from) * (until - time) + fade.fine_level_at(until) * (time - from),
      fixture.watts,
    )
  }
}

// A bound on both ends of a span, and on every bend inside it, is a bound on all of it. The proof
// cuts the span at a bend until there's none left.
proof fn corners_suffice(
  fixtures: [Fixture],
  fades: Fades,
  from: Instant,
  time: Instant,
  until: Instant,
  bound: Int,
) {
  require from <= time <= until
  require exact_fine_load(fixtures, fades, from) <= bound
  require exact_fine_load(fixtures, fades, until) <= bound
  require every bend: Instant {
    if from < bend < until and bends_at(fixtures, fades, bend) {
      exact_fine_load(fixtures, fades, bend) <= bound
    }
  }

  decreases until - from

  claim drawn(fixtures, fades, time) * fine_steps <= bound

  if fixtures.find_where(fixture => not is_straight(fades[fixture.lamp], from, until)) is some(at) {
    fade = fades[fixtures[at].lamp]
    bend = if from < fade.start < until { fade.start } else { Instant(fade.end()) }
    if time <= bend {
      corners_suffice(fixtures, fades, from, time, bend, bound)
    } else {
      corners_suffice(fixtures, fades, bend, time, until, bound)
    }
  } else if from < until {
    load_is_under_line(fixtures, fades, from, time, until)
  } else {
    rounding_only_adds(fixtures, fades, time)
  }
}

proof fn rounding_only_adds(fixtures: [Fixture], fades: Fades, time: Instant) {
  claim drawn(fixtures, fades, time) * fine_steps <= exact_fine_load(fixtures, fades, time)
}

// ## Loads that fit

pub proof fn darkness_fits(
  centiwatts: Int,
  fixtures: [Fixture],
  fades: Fades,
  from: Instant,
  until: Instant,
) {
  require centiwatts >= 0, every lamp: Lamp { fades[lamp].to == 0 and fades[lamp].length == 0 }

  claim fits(centiwatts, fixtures, fades, from, until)
}

// Fades that fit still do when they're repeated at another time, if it's for just as long, or both
// run to their ends.
pub proof fn repeat_fits(
  centiwatts: Int,
  fixtures: [Fixture],
  fades: Fades,
  from: Instant,
  until: Instant,
  original: Fades,
  then: Instant,
  then_until: Instant,
) {
  require from <= until, then <= then_until, fits(centiwatts, fixtures, original, then, then_until)
  require every lamp: Lamp { fades[lamp].repeats(from, original[lamp], then) }
  require until - from == then_until - then or every lamp: Lamp {
    fades[lamp].end() <= until and original[lamp].end() <= then_until
  }

  claim fits(centiwatts, fixtures, fades, from, until)

  prove every time: Instant {
    if is_corner(fixtures, fades, from, time, until) {
      exact_fine_load(fixtures, fades, time) < (centiwatts + 1) * fine_steps
    }
  } by {
    twin = if time == until { then_until } else { time - from + then }
    prove every lamp: Lamp {
      fades[lamp].fine_level_at(time) == original[lamp].fine_level_at(twin)
    } by {
      repeat_has_same_levels(fades[lamp], time, original[lamp], twin, 0)
    }

    // So each corner has a twin in the original, with the same load.
    prove exact_fine_load(fixtures, fades, time) == exact_fine_load(fixtures, original, twin)
  }
}

// If every lamp takes the same time, the only corners are where they all begin and end.
pub proof fn crossfade_fits(
  centiwatts: Int,
  fixtures: [Fixture],
  fades: Fades,
  start: Instant,
  length: Size,
  until: Instant,
) {
  require every lamp: Lamp { fades[lamp].start == start and fades[lamp].length == length }
  require start + length <= until
  require fixtures.sum(fixture => fixture.watts * Int(fades[fixture.lamp].from)) <= centiwatts
  require fixtures.sum(fixture => fixture.watts * Int(fades[fixture.lamp].to)) <= centiwatts

  claim fits(centiwatts, fixtures, fades, start, until)

  prove every time: Instant {
    if is_corner(fixtures, fades, start, time, until) {
      exact_fine_load(fixtures, fades, time) <= centiwatts * fine_steps
    }
  } by {
    ends_are_exact(fixtures, fades, start, length, time)
  }
}

proof fn ends_are_exact(
  fixtures: [Fixture],
  fades: Fades,
  start: Instant,
  length: Size,
  time: Instant,
) {
  require every lamp: Lamp { fades[lamp].start == start and fades[lamp].length == length }

  spec total = exact_fine_load(fixtures, fades, time)
  claim if time == start and length > 0 {
    total == fixtures.sum(fixture => fixture.watts * Int(fades[fixture.lamp].from)) * fine_steps
  }

  claim if time >= start + length {
    total == fixtures.sum(fixture => fixture.watts * Int(fades[fixture.lamp].to)) * fine_steps
  }

  if fixtures.last() is some(fixture) {
    fade = fades[fixture.lamp]
    ends_are_exact(fixtures[..fixtures.size - 1], fades, start, length, time)
    prove if time == start and length > 0 {
      fade.fine_level_at(time) == Int(fade.from) * fine_steps
    }

    prove if time >= start + length { fade.fine_level_at(time) == Int(fade.to) * fine_steps }
  }
}
