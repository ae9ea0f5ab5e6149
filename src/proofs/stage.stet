// Why playing doesn't light a lamp that no cue lights.
part of stage

proof fn playing_leaves_off(
  stage: Stage,
  before: Phase,
  cues: [Cue],
  first: Int,
  now: Instant,
  lamp: Lamp,
) {
  require stage.plays(before, cues, first, now)
  require none_lights(cues, lamp), before.fades[lamp].level_at(now) == 0

  claim stage.leaves_off(lamp, now)

  fade = stage.phases[0].fades[lamp]
  prove fade.to == 0 and takes_over(fade, before.fades[lamp], cues[first], now)
  prove every time: Instant {
    if time >= now { stage.level_at(time, lamp) == 0 }
  } by {
    unlit_lamp_keeps_fade(stage, before, cues, first, now, lamp, stage.phase_index(time))
    faded_lamp_stays_off(fade, now, time)
  }
}

proof fn unlit_lamp_keeps_fade(
  stage: Stage,
  before: Phase,
  cues: [Cue],
  first: Int,
  now: Instant,
  lamp: Lamp,
  step: Int,
) {
  require stage.plays(before, cues, first, now), none_lights(cues, lamp)
  require 0 <= step < stage.phases.size

  claim stage.phases[step].fades[lamp] == stage.phases[0].fades[lamp]

  if step > 0 {
    unlit_lamp_keeps_fade(stage, before, cues, first, now, lamp, step - 1)
  }
}

proof fn faded_lamp_stays_off(fade: Fade, now: Instant, time: Instant) {
  require fade.to == 0, fade.level_at(now) == 0, time >= now

  claim fade.level_at(time) == 0

  prove fade.level_times_length(time) <= fade.level_times_length(now)
}
