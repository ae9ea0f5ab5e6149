// What follows from playing cues in turn and on time.
part of stage

// ## A lamp that no cue lights stays off

proof fn playing_leaves_off(
  stage: Stage,
  before: Phase,
  cues: [Cue],
  first: Int,
  now: Instant,
  lamp: Lamp,
) {
  require stage.plays(before, cues, first, now)
  require none_lights(cues, lamp), before.fades[lamp].level_at(now) == 0

  claim stage.leaves_off(lamp, now)

  fade = stage.phases[0].fades[lamp]
  prove fade.to == 0 and takes_over(fade, before.fades[lamp], cues[first], now)
  prove every time: Instant {
    if time >= now { stage.level_at(time, lamp) == 0 }
  } by {
    unlit_lamp_keeps_fade(stage, before, cues, first, now, lamp, stage.phase_index(time))
    faded_lamp_stays_off(fade, now, time)
  }
}

proof fn unlit_lamp_keeps_fade(
  stage: Stage,
  before: Phase,
  cues: [Cue],
  first: Int,
  now: Instant,
  lamp: Lamp,
  step: Int,
) {
  require stage.plays(before, cues, first, now), none_lights(cues, lamp)
  require 0 <= step < stage.phases.size

  claim stage.phases[step].fades[lamp] == stage.phases[0].fades[lamp]

  if step > 0 {
    unlit_lamp_keeps_fade(stage, before, cues, first, now, lamp, step - 1)
  }
}

proof fn faded_lamp_stays_off(fade: Fade, now: Instant, time: Instant) {
  require fade.to == 0, fade.level_at(now) == 0, time >= now

  claim fade.level_at(time) == 0

  prove fade.level_times_length(time) <= fade.level_times_length(now)
}

// ## A GO from rest repeats its part of the run-through

// A run-through `show`, which began from `opening`, and a GO that made `stage` from `before`.
pub spec data Replay {
  cues: List<Cue>,
  opening: Phase,
  show: Stage,
  before: Phase,
  stage: Stage,
  first: Int,
  now: Instant,
}

pub spec fn Replay.is_from_rest(self) -> Bool {
  @show.phases.size == @cues.size
    and @opening.stands_by(@cues, 0, 0)
    and @show.plays(@opening, @cues, 0, 0)
    and @before.stands_by(@cues, @first, @now)
    and @stage.plays(@before, @cues, @first, @now)
    and is_sequence(@cues, @first, @first + @stage.phases.size)
}

pub proof fn go_repeats_run_through(replay: Replay, step: Int) {
  require replay.is_from_rest(), 0 <= step < replay.stage.phases.size

  spec phase = replay.stage.phases[step]
  spec rehearsed = replay.show.phases[replay.first + step]
  claim phase.repeats(rehearsed)
  claim phase.start - replay.now == rehearsed.start - replay.show.phases[replay.first].start
  claim phase.start >= replay.now

  at = replay.first + step
  before = if step == 0 { replay.before } else { replay.stage.phases[step - 1] }
  rehearsed_before = if at == 0 { replay.opening } else { replay.show.phases[at - 1] }
  prove phase.fires(before, replay.cues, at) and rehearsed.fires(rehearsed_before, replay.cues, at)
  if step > 0 {
    go_repeats_run_through(replay, step - 1)
    prove phase.start - before.start == rehearsed.start - rehearsed_before.start >= 0
  } else {
    prove at == 0 or rehearsed_before.aims_at(replay.cues, at - 1)
    prove rehearsed_before.stands_by(replay.cues, at, rehearsed.start)
  }

  prove every lamp: Lamp {
    phase.fades[lamp].repeats(phase.start, rehearsed.fades[lamp], rehearsed.start)
  } by {
    repeat_has_same_levels(
      before.fades[lamp],
      phase.start,
      rehearsed_before.fades[lamp],
      rehearsed.start,
      0,
    )
  }
}

pub proof fn cues_start_in_order(stage: Stage, before: Phase, cues: [Cue], step: Int) {
  require stage.plays(before, cues, 0, 0), 0 <= step < stage.phases.size

  decreases stage.phases.size - step

  claim stage.phases[step].start <= stage.final_phase().start

  if step + 1 < stage.phases.size {
    prove stage.phases[step + 1].starts_on_time(stage.phases[step], cues[step + 1])
    cues_start_in_order(stage, before, cues, step + 1)
  }
}
