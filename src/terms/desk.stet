// The terms that the desk's claims and proofs use. None of this runs.
part of desk

// ## Every command

// Each cue is saved under its own number. A lamp that isn't patched is lit by none, and isn't held.
pub spec fn Desk.is_valid(self) -> Bool {
  @sheet.is_valid() and every lamp: Lamp {
    @rig.is_patched(lamp) or (@sheet.leaves_off(lamp) and not @holds.has(lamp))
  }
}

// Whether the wiring can feed the lamps from now on, and still could if they were all released.
pub spec fn Desk.is_safe(self, now: Instant) -> Bool {
  is_safe(@output.value, @rig, now) and is_safe(@playback.value, @rig, now)
}

// Whether every lamp that's lit from now on is patched, and so is counted by `is_safe`.
pub spec fn Desk.counts_every_lamp(self, now: Instant) -> Bool {
  every lamp: Lamp {
    @rig.is_patched(lamp)
      or (@output.value.leaves_off(lamp, now) and @playback.value.leaves_off(lamp, now))
  }
}

// The fade that a lamp should be held on after a command, or none if it should be left to the cues.
pub spec fn Desk.hold_after(self, command: Command, lamp: Lamp, now: Instant) -> Fade? {
  match command {
    :operate(:hold(levels, length)) if levels.get(lamp) is some(to) => Fade {
      from: @output.value.level_at(now, lamp),
      to,
      start: now,
      length,
    }
    :operate(:jump(_, _) | :out | :release_all) => none
    :operate(:release(lamps)) if lamps.has(lamp) => none
    :revise(proposed, _, :live) if proposed.settings.has(lamp) => none
    else => @holds.fades[lamp]
  }
}

// A held lamp does just what its hold says, and any other does what the cues say.
pub spec fn Desk.obeys_holds(self) -> Bool {
  every time: Instant {
    every lamp: Lamp {
      @output.value.level_at(time, lamp)
        == if @holds.fades[lamp] is some(fade) {
          fade.level_at(time)
        } else {
          @playback.value.level_at(time, lamp)
        }
    }
  }
}

// ## RECORD, SET and DELETE

pub spec fn Desk.allows(self, proposed: Edit) -> Bool {
  @mode is :rehearsal and @sheet.allows(proposed) and every lamp, setting in proposed.settings {
    setting is :keep | :reach(0) or @rig.is_patched(lamp)
  }
}

// ## TIME and FOLLOW

// Whether a GO from the middle of a sequence, where the stage will rest, fits if it did before.
pub spec fn Desk.keeps_next_go(self, former: Sheet) -> Bool {
  next = @sheet.position_after(@playback.value.final_phase().cue)
  not ends_on_look(@playback.value, @sheet)
    or waits_for_go(@sheet, next)
    or not fits_from_rest(former, next, @rig)
    or fits_from_rest(@sheet, next, @rig)
}

// Whether the stage will come to rest on its last cue's look, as the sheet has it now.
pub spec fn ends_on_look(stage: Stage, sheet: Sheet) -> Bool {
  next = sheet.position_after(stage.final_phase().cue)
  every lamp: Lamp {
    stage.final_level(lamp) == cues.played(sheet.in_order(), next, lamp)
  }
}

// Whether the cue at `next` begins a sequence, or the show is over.
pub spec fn waits_for_go(sheet: Sheet, next: Int) -> Bool {
  next == 0 or sheet.in_order().get(next)?.follow is none
}

// Whether a GO that fires the cue at `next` fits, from rest on the look before it.
pub spec fn fits_from_rest(sheet: Sheet, next: Int, rig: Rig) -> Bool {
  0 <= next < sheet.in_order().size
    and run_from_rest(sheet.in_order(), next) returns _
    and fits(run_from_rest(sheet.in_order(), next), rig, 0)
}

// ## Every move

// Whether `stage` is what the cues should do after a move on the desk `was`. They run on beneath
// the holds, but a jump sets off from where the lamps really are.
pub spec fn makes_move(stage: Stage, was: Desk, move: Move, now: Instant) -> Bool {
  match move {
    :go => makes_go(stage, was.playback.value.phase_at(now), was.sheet, now)
    :jump(number, length) =>
      was.sheet.has(number) and makes_jump(stage, was.output.value, was.sheet, number, length, now)
    :out => stage.is_out()
    :hold(_, _) | :release(_) | :release_all => stage == was.playback.value
  }
}

pub spec fn heads_for(phase: Phase, sheet: Sheet, number: CueNumber) -> Bool {
  every lamp: Lamp { phase.fades[lamp].to == sheet.level(number, lamp) }
}

// ## GO

// GO fires the lowest cue after the one on stage, and then just those that follow it by themselves.
// Each of them heads for its own look.
pub spec fn makes_go(stage: Stage, before: Phase, sheet: Sheet, now: Instant) -> Bool {
  first = sheet.position_after(before.cue)
  stage.phases[0].cue is some(number)
    and sheet.is_next(number, before.cue)
    and stage.plays(before, sheet.in_order(), first, now)
    and is_sequence(sheet.in_order(), first, first + stage.phases.size)
    and every phase in stage.phases { phase.cue is some(own) and heads_for(phase, sheet, own) }
}

// Whether the stage is at rest on its cue's look, and the next cue waits for GO. The clock also
// needs room for the show, which it has for two million years.
pub spec fn Desk.stands_by(self, show: Stage, now: Instant) -> Bool {
  phase = @playback.value.phase_at(now)
  phase.stands_by(@sheet.in_order(), @sheet.position_after(phase.cue), now)
    and show.final_phase().is_at_rest(units.end_of_time - now)
}

// Whether the stage is at rest on its cue's look, and `trial` is what a GO from there does.
pub spec fn Desk.rests_before(self, trial: Stage, now: Instant) -> Bool {
  phase = @playback.value.phase_at(now)
  next = @sheet.position_after(phase.cue)
  phase.rests_before(@sheet.in_order(), next, now)
    and trial.runs_from_rest(@sheet.in_order(), next)
    and trial.final_phase().is_at_rest(units.end_of_time - now)
}

// A refused GO names the lowest cue after the one on stage. It says to release only if a lamp is
// held, or else whether there's anything to wait for.
pub spec fn Desk.may_advise(self, advice: Advice, cue: CueNumber, now: Instant) -> Bool {
  suits_stage = match advice {
    :release => not @holds.is_empty()
    :wait => not @playback.value.is_still(now)
    :only_jump => @playback.value.is_still(now)
  }

  suits_stage and (not @sheet.is_valid() or @sheet.is_next(cue, @playback.value.cue_at(now)))
}

// ## JUMP

// A jump is an even crossfade to a cue's look. If that cue has been deleted, it's the one before.
pub spec fn makes_jump(
  stage: Stage,
  was: Stage,
  sheet: Sheet,
  number: CueNumber,
  length: Millis,
  now: Instant,
) -> Bool {
  stage.crossfades(was, length, now)
    and heads_for(stage.final_phase(), sheet, number)
    and (stage.final_phase().cue == number or not sheet.has(number))
}

// This asks nothing of the stage but that it's safe, as it always is.
pub spec fn Desk.can_jump(self, number: CueNumber, length: Millis, now: Instant) -> Bool {
  @sheet.has(number)
    and looks_fit(@sheet.in_order(), @rig)
    and is_safe(@output.value, @rig, now)
    and now + length <= units.end_of_time
}

// ## PERFORM

// Whether the run-through passes the wiring's check.
pub spec fn Desk.run_through_fits(self) -> Bool {
  if @whole_show() returns show { fits(show, @rig, 0) }
}

// Whether it's within the limits at every millisecond.
pub spec fn Desk.run_through_is_safe(self) -> Bool {
  if @whole_show() returns show { is_safe(show, @rig, 0) }
}

// ## Terms that only helpers and lemmas use

spec fn Desk.cues_count_every_lamp(self, now: Instant) -> Bool {
  every lamp: Lamp {
    @rig.is_patched(lamp) or @playback.value.leaves_off(lamp, now)
  }
}

spec fn Desk.keeps_unused_lamps_off(self, next: Stage, now: Instant) -> Bool {
  every lamp: Lamp {
    if @sheet.leaves_off(lamp)
        and @output.value.level_at(now, lamp) == 0
        and @playback.value.leaves_off(lamp, now) {
      next.leaves_off(lamp, now)
    }
  }
}

// Whether the desk would still be valid with these holds.
spec fn Desk.can_hold(self, holds: Holds) -> Bool {
  not @is_valid() or every lamp: Lamp { @rig.is_patched(lamp) or not holds.has(lamp) }
}

// The show fits, and so does the GO that the stage will wait for.
spec fn is_playable(desk: Desk) -> Bool {
  next = desk.sheet.position_after(desk.playback.value.final_phase().cue)
  desk.mode is :performance
    and desk.sheet.is_valid()
    and desk.holds.is_empty()
    and ends_on_look(desk.playback.value, desk.sheet)
    and (waits_for_go(desk.sheet, next) or fits_from_rest(desk.sheet, next, desk.rig))
    and if desk.whole_show() returns show { fits(show, desk.rig, 0) }
}
