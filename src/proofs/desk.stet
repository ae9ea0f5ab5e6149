// Rules that take several commands to state, and the desk's lemmas.
part of desk

// Jumping to a cue gives the same final levels as playing there from the beginning, whenever each
// GO is pressed, and whatever was on stage before the jump.
pub fn jump_matches_gos(desk: Desk, presses: [Instant], length: Millis, now: Instant) -> Bool {
  claim if succeeds and desk.sheet.is_valid() { result }

  var player = copy desk

  // allow(lost-edit): it's a dry run
  player.run(:operate(:out), now)
  for press in presses {
    invariant identical(player.sheet, desk.sheet)
    invariant if desk.sheet.is_valid() and player.stage().value.final_phase().cue is some(number) {
      heads_for(player.stage().value.final_phase(), desk.sheet, number)
    }

    player.run(:operate(:go), press)
  }

  played = player.stage()
  reached = played.cue_at(played.settles_at()) else return true
  var jumper = copy desk

  // allow(lost-edit): so is this
  jumper.run(:operate(:jump(reached, length)), now)
  jumped = jumper.stage()
  jumped.levels_at(jumped.settles_at()) == played.levels_at(played.settles_at())
}

proof fn playing_makes_go(stage: Stage, before: Phase, sheet: Sheet, now: Instant) {
  spec first = sheet.position_after(before.cue)

  require sheet.is_valid(), stage.plays(before, sheet.in_order(), first, now)
  require is_sequence(sheet.in_order(), first, first + stage.phases.size)

  claim makes_go(stage, before, sheet, now)

  position_after_is_next(sheet, before.cue)
  prove every step, phase in stage.phases {
    phase.cue is some(own) and heads_for(phase, sheet, own)
  } by {
    prove phase.aims_at(sheet.in_order(), first + step)
    number_gives_position(sheet, first + step)
  }
}

spec fn Desk.keeps_unused_lamps_off(self, next: Stage, now: Instant) -> Bool {
  every lamp: Lamp {
    if @sheet.leaves_off(lamp) and @stage().value.level_at(now, lamp) == 0 {
      next.leaves_off(lamp, now)
    }
  }
}
