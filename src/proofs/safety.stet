// Stages that are sure to fit.
part of safety

// ## Darkness

pub proof fn blackout_fits(stage: Stage, rig: Rig, now: Instant) {
  require stage.is_out()

  claim fits(stage, rig, now)

  if rig.supply is some(limit) {
    load.darkness_fits(100 * limit, rig.fixtures, stage.phases[0].fades, now, end_of_time)
  }
}

// ## A GO from rest, which repeats part of a stage that fits

pub proof fn go_fits(replay: Replay, rig: Rig) {
  require replay.is_from_rest(), replay.reference.final_phase().is_at_rest(end_of_time - replay.now)
  require fits(replay.reference, rig, 0)

  claim fits(replay.stage, rig, replay.now)

  prove every circuit in rig.circuits {
    fits_within(circuit.limit, rig.fixtures_on(circuit), replay.stage, replay.now)
  } by {
    go_fits_within(replay, circuit.limit, rig.fixtures_on(circuit))
  }
}

proof fn go_fits_within(replay: Replay, limit: Watts, fixtures: [Fixture]) {
  require replay.is_from_rest(), replay.reference.final_phase().is_at_rest(end_of_time - replay.now)
  require fits_within(limit, fixtures, replay.reference, 0)

  claim every step in 0..replay.stage.phases.size {
    phase_fits(limit, fixtures, replay.stage, step, replay.now)
  } by {
    step_fits(replay, limit, fixtures, step)
  }
}

proof fn step_fits(replay: Replay, limit: Watts, fixtures: [Fixture], step: Size) {
  require replay.is_from_rest(), replay.reference.final_phase().is_at_rest(end_of_time - replay.now)
  require step < replay.stage.phases.size
  require phase_fits(limit, fixtures, replay.reference, replay.first - replay.skipped + step, 0)

  claim phase_fits(limit, fixtures, replay.stage, step, replay.now)

  at = replay.first - replay.skipped + step
  (phase, rehearsed) = (replay.stage.phases[step], replay.reference.phases[at])
  until = replay.stage.phases.get(step + 1)?.start else end_of_time
  then_until = replay.reference.phases.get(at + 1)?.start else end_of_time
  go_repeats_reference(replay, step)
  if step + 1 < replay.stage.phases.size {
    // The next cue cuts both short, after the same wait.
    go_repeats_reference(replay, step + 1)
  } else {
    // This is the sequence's last cue, so both run to their ends.
    if at + 1 < replay.reference.phases.size {
      prove replay.reference.phases[at + 1].fires(rehearsed, replay.cues, replay.skipped + at + 1)
      prove replay.reference.phases[at + 1].starts_on_time(
        rehearsed,
        replay.cues[replay.skipped + at + 1],
      )
      cues_start_in_order(replay.reference, replay.opening, replay.cues, replay.skipped, at + 1)
    }
  }

  if remaining_span(replay.stage, step, replay.now) is not none {
    prove remaining_span(replay.reference, at, 0) == (rehearsed.start, then_until)
    load.repeat_fits(
      100 * limit,
      fixtures,
      phase.fades,
      phase.start,
      until,
      rehearsed.fades,
      rehearsed.start,
      then_until,
    )
  }
}

// ## The load of a finished look

spec fn load_of(fixtures: [Fixture], look: Look) -> Int {
  fixtures.sum(fixture => fixture.watts * Int(look[fixture.lamp]))
}

proof fn load_of_played_look(fixtures: [Fixture], look: Look, cues: [Cue], count: Int) {
  require every lamp: Lamp { look[lamp] == played(cues, count, lamp) }

  claim load_of(fixtures, look) == drawn_after(fixtures, cues, count)
}

pub proof fn same_looks_fit(a: [Cue], b: [Cue], rig: Rig) {
  require differ_only_in_timing(a, b)

  claim looks_fit(a, rig) == looks_fit(b, rig)
}

// ## A jump from a safe stage to a look that fits

pub proof fn jump_fits(
  stage: Stage,
  was: Stage,
  rig: Rig,
  cues: [Cue],
  count: Int,
  length: Millis,
  now: Instant,
) {
  require stage.crossfades(was, length, now), now + length <= end_of_time
  require every lamp: Lamp { stage.final_level(lamp) == played(cues, count, lamp) }
  require is_safe(was, rig, now), look_fits(cues, count, rig)

  claim fits(stage, rig, now)

  prove every circuit in rig.circuits {
    fits_within(circuit.limit, rig.fixtures_on(circuit), stage, now)
  } by {
    jump_fits_within(stage, was, circuit.limit, rig.fixtures_on(circuit), cues, count, length, now)
  }

  if rig.supply is some(limit) {
    jump_fits_within(stage, was, limit, rig.fixtures, cues, count, length, now)
  }
}

proof fn jump_fits_within(
  stage: Stage,
  was: Stage,
  limit: Watts,
  fixtures: [Fixture],
  cues: [Cue],
  count: Int,
  length: Millis,
  now: Instant,
) {
  require stage.crossfades(was, length, now), now + length <= end_of_time
  require every lamp: Lamp { stage.final_level(lamp) == played(cues, count, lamp) }
  require drawn_by(fixtures, was, now) <= 100 * limit,
    drawn_after(fixtures, cues, count) <= 100 * limit

  claim fits_within(limit, fixtures, stage, now)

  fades = stage.phases[0].fades
  load.crossfade_fits(100 * limit, fixtures, fades, now, length, end_of_time)
}
