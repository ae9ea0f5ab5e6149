// What follows from playing cues in turn and on time.
part of stage

// ## A lamp that no cue lights stays off

proof fn playing_leaves_off(
  stage: Stage,
  before: Phase,
  cues: [Cue],
  first: Int,
  now: Instant,
  lamp: Lamp,
) {
  require stage.plays(before, cues, first, now)
  require none_lights(cues, lamp), before.fades[lamp].level_at(now) == 0

  claim stage.leaves_off(lamp, now)

  prove every time: Instant {
    if time >= now { stage.level_at(time, lamp) == 0 }
  } by {
    unlit_lamp_keeps_fade(stage, before, cues, first, now, lamp, stage.phase_index(time))
  }
}

proof fn unlit_lamp_keeps_fade(
  stage: Stage,
  before: Phase,
  cues: [Cue],
  first: Int,
  now: Instant,
  lamp: Lamp,
  step: Int,
) {
  require stage.plays(before, cues, first, now), none_lights(cues, lamp)
  require 0 <= step < stage.phases.size

  claim stage.phases[step].fades[lamp] == stage.phases[0].fades[lamp]

  if step > 0 {
    unlit_lamp_keeps_fade(stage, before, cues, first, now, lamp, step - 1)
  }
}

// ## A GO from rest repeats its part of a stage that was checked

// The `reference` is the run-through, or just one sequence that's played from rest. It began from
// `opening`, with the cue at `skipped`. A GO at `first` then made `stage` from `before`.
pub spec data Replay {
  cues: List<Cue>,
  opening: Phase,
  reference: Stage,
  skipped: Int,
  before: Phase,
  stage: Stage,
  first: Int,
  now: Instant,
}

pub spec fn Replay.is_from_rest(self) -> Bool {
  @skipped <= @first
    and @first + @stage.phases.size <= @skipped + @reference.phases.size
    and @opening.rests_before(@cues, @skipped, 0)
    and @reference.plays(@opening, @cues, @skipped, 0)
    and @before.rests_before(@cues, @first, @now)
    and (@first == @skipped or @cues[@first].follow is none)
    and @stage.plays(@before, @cues, @first, @now)
    and is_sequence(@cues, @first, @first + @stage.phases.size)
}

pub proof fn go_repeats_reference(replay: Replay, step: Int) {
  require replay.is_from_rest(), 0 <= step < replay.stage.phases.size

  spec phase = replay.stage.phases[step]
  spec at = replay.first - replay.skipped + step
  spec rehearsed = replay.reference.phases[at]
  claim phase.repeats(rehearsed)
  claim phase.start - replay.now == rehearsed.start - replay.reference.phases[at - step].start
  claim phase.start >= replay.now

  before = if step == 0 { replay.before } else { replay.stage.phases[step - 1] }
  rehearsed_before = if at == 0 { replay.opening } else { replay.reference.phases[at - 1] }
  if step > 0 {
    go_repeats_reference(replay, step - 1)
  } else {
    // The reference was also at rest on this look when it fired the cue.
    prove rehearsed_before.rests_before(replay.cues, replay.first, rehearsed.start)
  }

  prove every lamp: Lamp {
    phase.fades[lamp].repeats(phase.start, rehearsed.fades[lamp], rehearsed.start)
  } by {
    repeat_has_same_levels(
      before.fades[lamp],
      phase.start,
      rehearsed_before.fades[lamp],
      rehearsed.start,
      0,
    )
  }
}

pub proof fn cues_start_in_order(stage: Stage, before: Phase, cues: [Cue], first: Int, step: Int) {
  require stage.plays(before, cues, first, 0), 0 <= step < stage.phases.size

  decreases stage.phases.size - step

  claim stage.phases[step].start <= stage.final_phase().start

  if step + 1 < stage.phases.size { cues_start_in_order(stage, before, cues, first, step + 1) }
}
