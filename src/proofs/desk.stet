// Rules that take several commands to state, and the desk's lemmas.
part of desk

// Jumping to a cue gives the same final levels as playing there from the beginning, whenever each
// GO is pressed, and whatever was on stage before the jump.
pub fn jump_matches_gos(desk: Desk, presses: [Instant], length: Millis, now: Instant) -> Bool {
  claim if succeeds and desk.sheet.is_valid() { result }

  var player = copy desk

  // allow(lost-edit): it's a dry run
  player.run(:operate(:out), now)
  for press in presses {
    invariant identical(player.sheet, desk.sheet) and player.holds.is_empty()
    invariant if desk.sheet.is_valid() { ends_on_its_look(player.stage.value, desk.sheet) }

    player.run(:operate(:go), press)
  }

  played = player.output
  reached = played.cue_at(played.settles_at()) else return true
  var jumper = copy desk

  // allow(lost-edit): so is this
  jumper.run(:operate(:jump(reached, length)), now)
  jumped = jumper.output
  jumped.levels_at(jumped.settles_at()) == played.levels_at(played.settles_at())
}

// Once PERFORM has accepted a show, it can be played from the top to the end. Each GO that's
// pressed after the stage has come to rest is accepted, however much later that is.
pub fn patient_gos_are_accepted(desk: Desk, presses: [Instant], now: Instant) -> Bool {
  claim if succeeds and desk.sheet.is_valid() { result }

  var player = copy desk

  // allow(lost-edit): it's a dry run
  player.run(:enter(:performance), now)
  player.run(:operate(:out), now) catch _ { return false }
  show = desk.whole_show()
  latest_press = units.end_of_time - show.settles_at()
  for press in presses {
    invariant identical(player.sheet, desk.sheet) and identical(player.rig, desk.rig)
    invariant player.holds.is_empty()
    invariant if desk.sheet.is_valid() { ends_a_sequence(player.stage.value, desk.sheet) }

    current = player.stage
    if not (current.settles_at() <= press <= latest_press) { continue }
    spec before = current.value.phase_at(press)

    // Unless the show is over, this is the case that `Desk.run` claims to accept.
    prove if desk.sheet.is_valid()
        and desk.sheet.position_after(before.cue) < desk.sheet.in_order().size {
      player.stands_by(show, press)
    }

    player.run(:operate(:go), press) catch e { return e is Refusal(:end_of_show) }
    proof if desk.sheet.is_valid() {
      go_ends_a_sequence(player.stage.value, before, desk.sheet, press)
    }
  }

  true
}

// A show that PERFORM accepts can be picked up at any cue, at once or timed. The stage may be doing
// anything that's safe, as `Desk.run` claims that it always is.
pub fn jump_is_accepted(desk: Desk, number: CueNumber, length: Millis, now: Instant) -> Bool {
  claim if succeeds
      and desk.sheet.has(number)
      and is_safe(desk.output.value, desk.rig, now)
      and now + length <= units.end_of_time {
    result
  }

  var player = copy desk

  // allow(lost-edit): it's a dry run
  player.run(:enter(:performance), now)
  player.run(:operate(:jump(number, length)), now) catch _ { return false }
  true
}

// A cue that's recorded from the stage looks just as the stage did on the desk `asked`, whatever
// the desk is like when the question is answered.
pub fn recording_matches_stage(
  asked: Desk,
  then: Instant,
  desk: Desk,
  number: CueNumber,
  scope: Scope,
  view: View,
  now: Instant,
) -> Bool {
  claim if succeeds and desk.sheet.is_valid() { result }

  seen = asked.output.levels_at(then)
  proposed = Edit.reaching(if desk.sheet.has(number) { :set } else { :record }, number, seen)
  var recorder = copy desk

  // allow(lost-edit): it's a dry run
  recorder.run(:revise(:levels(proposed, scope, view)), now)
  all_cues = recorder.sheet.cues()
  cues.look_after(all_cues, cues.count_through(all_cues, number)) == seen
}

spec fn ends_on_its_look(stage: Stage, sheet: Sheet) -> Bool {
  if stage.final_phase().cue is some(number) {
    heads_for(stage.final_phase(), sheet, number)
  } else {
    stage.is_out()
  }
}

spec fn ends_a_sequence(stage: Stage, sheet: Sheet) -> Bool {
  next = sheet.position_after(stage.final_phase().cue)
  (next == 0 or sheet.in_order().get(next)?.follow is none) and every lamp: Lamp {
    stage.final_level(lamp) == cues.played(sheet.in_order(), next, lamp)
  }
}

proof fn go_ends_a_sequence(stage: Stage, before: Phase, sheet: Sheet, now: Instant) {
  require sheet.is_valid(), makes_go(stage, before, sheet, now)

  claim ends_a_sequence(stage, sheet)

  last = sheet.position_after(before.cue) + stage.phases.size - 1
  number_gives_position(sheet, last)
}

proof fn go_on_standby_fits(desk: Desk, show: Stage, stage: Stage, now: Instant) {
  spec all_cues = desk.sheet.in_order()
  spec before = desk.stage.value.phase_at(now)
  spec first = desk.sheet.position_after(before.cue)

  require show.runs_through(all_cues), fits(show, desk.rig, 0), desk.stands_by(show, now)
  require stage.plays(before, all_cues, first, now)
  require is_sequence(all_cues, first, first + stage.phases.size)

  claim fits(stage, desk.rig, now)

  opening = Stage.dark().final_phase()
  safety.go_fits(Replay { cues: all_cues, opening, show, before, stage, first, now }, desk.rig)
}

proof fn playing_makes_go(stage: Stage, before: Phase, sheet: Sheet, now: Instant) {
  spec first = sheet.position_after(before.cue)

  require sheet.is_valid(), stage.plays(before, sheet.in_order(), first, now)
  require is_sequence(sheet.in_order(), first, first + stage.phases.size)

  claim makes_go(stage, before, sheet, now)

  position_after_is_next(sheet, before.cue)
  prove every step, phase in stage.phases {
    phase.cue is some(own) and heads_for(phase, sheet, own)
  } by {
    number_gives_position(sheet, first + step)
  }
}

spec fn Desk.keeps_unused_lamps_off(self, next: Stage, now: Instant) -> Bool {
  every lamp: Lamp {
    if @sheet.leaves_off(lamp)
        and @output.value.level_at(now, lamp) == 0
        and @stage.value.leaves_off(lamp, now) {
      next.leaves_off(lamp, now)
    }
  }
}

// Whether the desk would still be valid with these holds.
spec fn Desk.can_hold(self, holds: Holds) -> Bool {
  not @is_valid() or every lamp: Lamp { @rig.is_patched(lamp) or not holds.has(lamp) }
}

proof fn output_follows_holds(desk: Desk) {
  claim every lamp: Lamp {
    every time: Instant {
      desk.holds.has(lamp)
        or desk.output.value.level_at(time, lamp) == desk.stage.value.level_at(time, lamp)
    }
  }
}

spec fn Desk.cues_count_every_lamp(self, now: Instant) -> Bool {
  every lamp: Lamp { @rig.is_patched(lamp) or @stage.value.leaves_off(lamp, now) }
}

proof fn holds_are_counted(desk: Desk, now: Instant) {
  require desk.is_valid(), desk.cues_count_every_lamp(now)

  claim desk.counts_every_lamp(now)
}
