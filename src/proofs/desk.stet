// Rules that take several commands to state, and the desk's lemmas.
part of desk

// ## Rules about several commands

// Jumping to a cue gives the same final levels as playing there from the beginning, whenever each
// GO is pressed, and whatever was on stage before the jump.
pub fn jump_matches_gos(desk: Desk, presses: [Instant], length: Millis, now: Instant) -> Bool {
  claim if succeeds and desk.sheet.is_valid() { result }

  var player = copy desk

  // allow(lost-edit): it's a dry run
  player.run(:operate(:out), now)
  for press in presses {
    invariant identical(player.sheet, desk.sheet) and player.holds.is_empty()
    invariant if desk.sheet.is_valid() { ends_on_look(player.playback.value, desk.sheet) }

    player.run(:operate(:go), press)
  }

  played = player.output
  reached = played.cue_at(played.settles_at()) else return true
  var jumper = copy desk

  // allow(lost-edit): so is this
  jumper.run(:operate(:jump(reached, length)), now)
  jumped = jumper.output
  jumped.levels_at(jumped.settles_at()) == played.levels_at(played.settles_at())
}

// Once PERFORM has accepted a show, it can be played from the top to the end. Each GO that's
// pressed after the stage has come to rest is accepted, however much later that is, and whatever
// edits and retimes are tried in between.
pub fn patient_gos_are_accepted(desk: Desk, steps: [(Command, Instant)], now: Instant) -> Bool {
  claim if succeeds and desk.sheet.is_valid() { result }

  var player = copy desk

  // allow(lost-edit): it's a dry run
  player.run(:enter(:performance), now)
  player.run(:operate(:out), now) catch _ { return false }
  for (command, time) in steps {
    invariant if desk.sheet.is_valid() { is_playable(player) }

    match command {
      :operate(:go) => if not go_patiently(edit player, time) { return false }
      :revise(_, _, _) | :retime(_, _) => try_edit(edit player, command, time)
      else => {}
    }
  }

  true
}

// As in the console, an edit that's refused is discarded.
fn try_edit(edit desk: Desk, command: Command, now: Instant) {
  proved require command is :revise(_, _, _) | :retime(_, _)

  claim if is_playable(old desk) { is_playable(desk) }

  show = desk.whole_show()
  _ = show.settles_at()  // This shows that the clock has room for it.
  trial = next_go_from_rest(desk)
  spec next = desk.sheet.position_after(desk.playback.value.final_phase().cue)
  proof if is_playable(desk) and trial is some(stage) and waits_for_go(desk.sheet, next) {
    trial_of_show_fits(show, stage, desk.sheet.in_order(), next, desk.rig)
  }

  prove if is_playable(desk) and trial is not none { fits_from_rest(desk.sheet, next, desk.rig) }

  var draft = copy desk
  draft.run(command, now) catch _ { return }
  proof if is_playable(desk) { retime_keeps_playable(desk, draft) }
  desk = draft
}

// Presses GO if the stage has come to rest, and returns false if it's refused before the show's
// end.
fn go_patiently(edit desk: Desk, press: Instant) -> Bool {
  claim if is_playable(old desk) { result and is_playable(desk) }

  show = desk.whole_show()
  trial = next_go_from_rest(desk) else return true
  latest_press = units.end_of_time - max(show.settles_at(), trial.settles_at())
  if not (desk.playback.settles_at() <= press <= latest_press) { return true }
  spec before = desk.playback.value.phase_at(press)

  // These are the cases that `Desk.run` claims to accept.
  prove if is_playable(desk) {
    desk.stands_by(show, press) or (desk.rests_before(trial, press) and fits(trial, desk.rig, 0))
  }

  desk.run(:operate(:go), press) catch _ { return false }
  proof if desk.sheet.is_valid() {
    go_ends_a_sequence(desk.playback.value, before, desk.sheet, press)
  }

  true
}

// This is none at the end of the show.
fn next_go_from_rest(desk: Desk) -> Stage? {
  spec first = desk.sheet.position_after(desk.playback.value.final_phase().cue)
  claim (result is none) == (first == desk.sheet.in_order().size)
  claim if result is some(trial) {
    trial.runs_from_rest(desk.sheet.in_order(), first)
      and run_from_rest(desk.sheet.in_order(), first) returns _
      and identical(trial, run_from_rest(desk.sheet.in_order(), first))
  }

  all_cues = desk.sheet.cues()
  last_cue = desk.playback.cue_at(desk.playback.settles_at())
  next = if last_cue is some(number) { cues.count_through(all_cues, number) } else { 0 }
  if next < all_cues.size { run_from_rest(all_cues, next) } else { none }
}

// A show that PERFORM accepts can be picked up at any cue, at once or timed. The stage may be doing
// anything that's safe, as `Desk.run` claims that it always is.
pub fn jump_is_accepted(desk: Desk, number: CueNumber, length: Millis, now: Instant) -> Bool {
  claim if succeeds
      and desk.sheet.has(number)
      and is_safe(desk.output.value, desk.rig, now)
      and now + length <= units.end_of_time {
    result
  }

  var player = copy desk

  // allow(lost-edit): it's a dry run
  player.run(:enter(:performance), now)
  player.run(:operate(:jump(number, length)), now) catch _ { return false }
  true
}

// A cue that's recorded from the stage looks just as the stage did on the desk `asked`, whatever
// the desk is like when the question is answered.
pub fn recording_matches_stage(
  asked: Desk,
  then: Instant,
  desk: Desk,
  number: CueNumber,
  scope: Scope,
  view: View,
  now: Instant,
) -> Bool {
  claim if succeeds and desk.sheet.is_valid() { result }

  seen = asked.output.levels_at(then)
  proposed = Edit.reaching(if desk.sheet.has(number) { :set } else { :record }, number, seen)
  var recorder = copy desk

  // allow(lost-edit): it's a dry run
  recorder.run(:revise(proposed, scope, view), now)
  all_cues = recorder.sheet.cues()
  cues.look_after(all_cues, cues.count_through(all_cues, number)) == seen
}

// ## Lemmas

proof fn go_ends_a_sequence(stage: Stage, before: Phase, sheet: Sheet, now: Instant) {
  require sheet.is_valid(), makes_go(stage, before, sheet, now)

  claim ends_on_look(stage, sheet)
  claim waits_for_go(sheet, sheet.position_after(stage.final_phase().cue))

  last = sheet.position_after(before.cue) + stage.phases.size - 1
  number_gives_position(sheet, last)
}

proof fn go_on_standby_fits(desk: Desk, show: Stage, stage: Stage, now: Instant) {
  spec all_cues = desk.sheet.in_order()
  spec before = desk.playback.value.phase_at(now)
  spec first = desk.sheet.position_after(before.cue)

  require show.runs_through(all_cues), fits(show, desk.rig, 0), desk.stands_by(show, now)
  require stage.plays(before, all_cues, first, now)
  require is_sequence(all_cues, first, first + stage.phases.size)

  claim fits(stage, desk.rig, now)

  opening = Stage.dark().final_phase()
  safety.go_fits(
    Replay { cues: all_cues, opening, reference: show, skipped: 0, before, stage, first, now },
    desk.rig,
  )
}

proof fn go_like_trial_fits(desk: Desk, trial: Stage, stage: Stage, now: Instant) {
  spec all_cues = desk.sheet.in_order()
  spec before = desk.playback.value.phase_at(now)
  spec first = desk.sheet.position_after(before.cue)

  require fits(trial, desk.rig, 0), desk.rests_before(trial, now)
  require stage.plays(before, all_cues, first, now)
  require is_sequence(all_cues, first, first + stage.phases.size)

  claim fits(stage, desk.rig, now)

  prove every opening: Phase {
    if opening.rests_before(all_cues, first, 0) and trial.plays(opening, all_cues, first, 0) {
      fits(stage, desk.rig, now)
    }
  } by {
    safety.go_fits(
      Replay {
        cues: all_cues,
        opening,
        reference: trial,
        skipped: first,
        before,
        stage,
        first,
        now,
      },
      desk.rig,
    )
  }
}

proof fn retime_keeps_playable(was: Desk, desk: Desk) {
  spec last_cue = was.playback.value.final_phase().cue
  spec next = was.sheet.position_after(last_cue)

  require ends_on_look(was.playback.value, was.sheet), desk.playback.value == was.playback.value
  require next == was.sheet.in_order().size or fits_from_rest(was.sheet, next, desk.rig)
  require cues.differ_only_in_timing(desk.sheet.in_order(), was.sheet.in_order())
  require desk.keeps_next_go(was.sheet)

  claim desk.sheet.position_after(desk.playback.value.final_phase().cue) == next
  claim ends_on_look(desk.playback.value, desk.sheet)
  claim waits_for_go(desk.sheet, next) or fits_from_rest(desk.sheet, next, desk.rig)
}

proof fn trial_of_show_fits(show: Stage, trial: Stage, all_cues: [Cue], first: Int, rig: Rig) {
  require show.runs_through(all_cues), show.final_phase().is_at_rest(units.end_of_time)
  require fits(show, rig, 0), trial.runs_from_rest(all_cues, first)
  require first == 0 or all_cues[first].follow is none

  claim fits(trial, rig, 0)

  opening = Stage.dark().final_phase()
  prove every before: Phase {
    if before.rests_before(all_cues, first, 0) and trial.plays(before, all_cues, first, 0) {
      fits(trial, rig, 0)
    }
  } by {
    safety.go_fits(
      Replay {
        cues: all_cues,
        opening,
        reference: show,
        skipped: 0,
        before,
        stage: trial,
        first,
        now: 0,
      },
      rig,
    )
  }
}

proof fn playing_makes_go(stage: Stage, before: Phase, sheet: Sheet, now: Instant) {
  spec first = sheet.position_after(before.cue)

  require sheet.is_valid(), stage.plays(before, sheet.in_order(), first, now)
  require is_sequence(sheet.in_order(), first, first + stage.phases.size)

  claim makes_go(stage, before, sheet, now)

  position_after_is_next(sheet, before.cue)
  prove every step, phase in stage.phases {
    phase.cue is some(own) and heads_for(phase, sheet, own)
  } by {
    number_gives_position(sheet, first + step)
  }
}

proof fn holds_are_counted(desk: Desk, now: Instant) {
  require desk.is_valid(), desk.cues_count_every_lamp(now)

  claim desk.counts_every_lamp(now)
}
