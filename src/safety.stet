// Whether the wiring can feed what a stage is going to do, and each cue's finished look.
part proofs/safety

import ./cues { Cue, differ_only_in_timing, played }
import ./load
import ./rig { Feed, Fixture, Rig, Source }
import ./stage { cues_start_in_order, go_repeats_reference, Replay, Stage }
import ./units { CueNumber, end_of_time, Instant, Lamp, Look, Millis, Watts }

// The most that some lamps will draw, and how long after which cue's start they first do.
pub data Demand { centiwatts: Int, cue: CueNumber?, millis_into_cue: Int }

pub data Reading { source: Source, limit: Watts, demand: Demand }

pub data Overload { reading: Reading }

// What the lamps draw at one moment, in hundredths of a watt.
pub spec fn drawn_by(fixtures: [Fixture], stage: Stage, time: Instant) -> Int {
  fixtures.sum(fixture => fixture.watts * Int(stage.level_at(time, fixture.lamp)))
}

pub spec fn stays_within(limit: Watts, fixtures: [Fixture], stage: Stage, now: Instant) -> Bool {
  every time: Instant {
    if time >= now { drawn_by(fixtures, stage, time) <= 100 * limit }
  }
}

// Neither a circuit nor the supply is over its limit at any millisecond from now on.
pub spec fn is_safe(stage: Stage, rig: Rig, now: Instant) -> Bool {
  circuits_hold = every circuit in rig.circuits {
    stays_within(circuit.limit, rig.fixtures_on(circuit), stage, now)
  }

  supply_holds = if rig.supply is some(limit) {
    stays_within(limit, rig.fixtures, stage, now)
  } else {
    true
  }

  circuits_hold and supply_holds
}

// Just what `check` accepts. It's a little stricter than `is_safe`, since it doesn't count on
// levels being rounded down.
pub spec fn fits(stage: Stage, rig: Rig, now: Instant) -> Bool {
  circuits_hold = every circuit in rig.circuits {
    fits_within(circuit.limit, rig.fixtures_on(circuit), stage, now)
  }

  circuits_hold and (rig.supply is not some(limit) or fits_within(limit, rig.fixtures, stage, now))
}

pub spec fn fits_within(limit: Watts, fixtures: [Fixture], stage: Stage, now: Instant) -> Bool {
  every index in 0..stage.phases.size { phase_fits(limit, fixtures, stage, index, now) }
}

spec fn phase_fits(
  limit: Watts,
  fixtures: [Fixture],
  stage: Stage,
  index: Size,
  now: Instant,
) -> Bool {
  if index >= stage.phases.size { return true }
  (from, until) = remaining_span(stage, index, now) else return true
  load.fits(100 * limit, fixtures, stage.phases[index].fades, from, until)
}

// The console starts safe, however it's wired.
pub proof fn dark_is_safe(rig: Rig, now: Instant) { claim is_safe(Stage.dark(), rig, now) }

pub fn check(stage: Stage, rig: Rig, now: Instant) {
  claim if succeeds { is_safe(stage, rig, now) }
  claim succeeds == fits(stage, rig, now)

  for feed in rig.feeds() {
    reading = measure(feed, stage, now)
    if reading.is_overload() { fail Overload { reading } }
  }
}

pub fn Reading.is_overload(self) -> Bool { @demand.centiwatts > 100 * @limit }

pub fn measure(feed: Feed, stage: Stage, now: Instant) -> Reading {
  claim result.is_overload() or stays_within(feed.limit, feed.fixtures, stage, now)
  claim result.is_overload() != fits_within(feed.limit, feed.fixtures, stage, now)

  Reading { source: feed.source, limit: feed.limit, demand: demand(feed.fixtures, stage, now) }
}

pub fn demand(fixtures: [Fixture], stage: Stage, now: Instant) -> Demand {
  claim every time: Instant {
    if time >= now { drawn_by(fixtures, stage, time) <= result.centiwatts }
  }

  claim every limit: Watts {
    (result.centiwatts <= 100 * limit) == fits_within(limit, fixtures, stage, now)
  }

  var highest = Demand { centiwatts: 0, cue: none, millis_into_cue: 0 }
  for index, phase in stage.phases {
    invariant every time: Instant {
      if time >= now and stage.phase_index(time) < index {
        drawn_by(fixtures, stage, time) <= highest.centiwatts
      }
    }

    invariant every limit: Watts {
      (highest.centiwatts <= 100 * limit)
        == every done in 0..index { phase_fits(limit, fixtures, stage, done, now) }
    }

    (from, until) = remaining_span(stage, index, now) else continue
    peak = load.peak(fixtures, phase.fades, from, until)

    if peak.centiwatts > highest.centiwatts {
      highest = Demand {
        centiwatts: peak.centiwatts,
        cue: phase.cue,
        millis_into_cue: peak.at - phase.start,
      }
    }
  }

  highest
}

// What's still to come of a phase. That's none if it's over, or if the next cue starts along with
// it.
fn remaining_span(stage: Stage, index: Size, now: Instant) -> (Instant, Instant)? {
  require index < stage.phases.size

  claim every time: Instant {
    if time >= now and stage.phase_index(time) == index {
      result is some((first, last)) and first <= time <= last
    }
  }

  from = if index == 0 { now } else { max(now, stage.phases[index].start) }
  next = stage.phases.get(index + 1) else return (from, end_of_time)
  if from < next.start { (from, next.start) } else { none }
}

// ## Finished looks

// A cue whose finished look overloads, and the first limit that it breaks.
pub data HeavyLook { cue: CueNumber, source: Source, limit: Watts, centiwatts: Int }

// Whether the wiring could feed each cue's finished look, even one that the next cue cuts short.
pub spec fn looks_fit(cues: [Cue], rig: Rig) -> Bool {
  every at in 0..cues.size { look_fits(cues, at + 1, rig) }
}

// The same, for the look that the first `count` cues leave.
pub spec fn look_fits(cues: [Cue], count: Int, rig: Rig) -> Bool {
  circuits_hold = every circuit in rig.circuits {
    drawn_after(rig.fixtures_on(circuit), cues, count) <= 100 * circuit.limit
  }

  circuits_hold
    and (rig.supply is not some(limit) or drawn_after(rig.fixtures, cues, count) <= 100 * limit)
}

// What the lamps draw once the first `count` cues have finished, in hundredths of a watt.
pub spec fn drawn_after(fixtures: [Fixture], cues: [Cue], count: Int) -> Int {
  fixtures.sum(fixture => fixture.watts * Int(played(cues, count, fixture.lamp)))
}

pub fn check_looks(cues: [Cue], rig: Rig) {
  claim succeeds == looks_fit(cues, rig)

  if heavy_looks(cues, rig).first() is some(heavy) { fail heavy }
}

// In the order of the cues.
pub fn heavy_looks(cues: [Cue], rig: Rig) -> List<HeavyLook> {
  claim result.is_empty() == looks_fit(cues, rig)

  feeds = rig.feeds()
  var found = List<HeavyLook>(), look = units.dark
  for at, cue in cues {
    invariant every lamp: Lamp { look[lamp] == played(cues, at, lamp) }
    invariant found.is_empty() == every done in 0..at { look_fits(cues, done + 1, rig) }

    look = cue.applied_to(look)
    prove every feed in feeds {
      load_of(feed.fixtures, look) == drawn_after(feed.fixtures, cues, at + 1)
    } by {
      load_of_played_look(feed.fixtures, look, cues, at + 1)
    }

    if weigh_look(cue.number, look, feeds) is some(heavy) { found.push(heavy) }
  }

  found
}

fn weigh_look(cue: CueNumber, look: Look, feeds: [Feed]) -> HeavyLook? {
  claim (result is none) == every feed in feeds { load_of(feed.fixtures, look) <= 100 * feed.limit }

  for feed in feeds {
    Feed { source, limit, fixtures } = feed
    centiwatts = fixtures.sum(fixture => fixture.watts * Int(look[fixture.lamp]))
    if centiwatts > 100 * limit { return HeavyLook { cue, source, limit, centiwatts } }
  }

  none
}
