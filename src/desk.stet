// The lighting desk: the show, the stage and the held lamps, and every way to change them.
//
// `Desk.run` has what's promised of each command, under that command's name. The code follows it,
// and the terms that the claims use are in terms/desk, both in the same order.
part terms/desk, proofs/desk

import ./cues { Cue, Scope }
import ./fades { Fade }
import ./holds { Holds, Levels }
import ./refusal { Refusal }
import ./rig { Circuit, Fixture, Rig }
import ./safety { fits, is_safe, looks_fit, Overload, Reading }
import ./sheet {
  Edit, number_gives_position, position_after_is_next, rank_finds_cue, Sheet, Timing,
}
import ./stage { is_sequence, Phase, Replay, run_from_rest, run_through, Stage }
import ./units { CircuitName, CueNumber, Instant, Lamp, Millis, Watts }

pub type Mode = rehearsal | performance

// What's on stage is the `output`, which LEVELS and STAGE read.
pub type Desk {
  pub readonly rig: Rig = Rig.new(),
  pub readonly sheet: Sheet = Sheet.new(),
  pub readonly mode: Mode = :rehearsal,
  pub readonly playback: Frozen<Stage> = Frozen.of(Stage.dark()),  // What the cues alone do.
  pub readonly holds: Holds = Holds {},
  pub readonly output: Frozen<Stage> = Frozen.of(Stage.dark()),  // That with the holds on top.
}
  claim @output.value.overlays(@playback.value, @holds)
  claim if @holds.is_empty() { @output.value == @playback.value }
  // The desk stays valid, as some of the claims on `Desk.run` assume that it is.
  claim every method {
    if (old self).is_valid() { @is_valid() }
  }

pub proof fn new_desk_is_valid(now: Instant) {
  claim Desk {}.is_valid() and Desk {}.counts_every_lamp(now)
}

pub type Command =
  | rewire(RigChange)
  | revise(Edit, Scope, View)  // RECORD, SET or DELETE, once its question is answered.
  | retime(CueNumber, Timing)
  | operate(Move)
  | enter(Mode)

pub type RigChange =
  | supply(Watts?)
  | wire(Circuit)
  | unwire(CircuitName)
  | patch(List<Fixture>)
  | unpatch(List<Lamp>)

// A live edit puts its cue on stage, and a blind one doesn't.
pub type View = live | blind

pub type Move =
  | go
  | jump(CueNumber, Millis)
  | out
  | hold(Levels, Millis)
  | release(List<Lamp>)
  | release_all

// A GO that would overload in a performance, with what the operator needs to get past it.
pub data RefusedGo { reading: Reading, cue: CueNumber, advice: Advice }

// A JUMP is always offered, and this says what else may help.
pub type Advice = wait | release | only_jump

pub fn Desk.new() -> Desk { Desk {} }

// The stage and the holds aren't saved, so it starts dark.
pub fn Desk.restore(take rig: Rig, take sheet: Sheet, mode: Mode) -> Desk {
  claim identical(result.rig, rig) and identical(result.sheet, sheet) and result.mode == mode
  claim result.playback.value.is_out() and result.holds.is_empty()

  Desk { rig, sheet, mode }
}

// Carries out a command. If this fails, the desk may be partly changed, so run it on a copy.
pub fn Desk.run(edit self, command: Command, now: Instant) {
  // ## Every command

  // Nothing that's done at the desk overloads the wiring, then or at any time after.
  claim if succeeds and (old self).is_safe(now) { @is_safe(now) }

  // No lamp escapes that check by being lit while it isn't patched.
  claim if succeeds and (old self).is_valid() and (old self).counts_every_lamp(now) {
    @counts_every_lamp(now)
  } by {
    holds_are_counted(self, now)
  }

  // Each part of the desk is changed only by the commands that are meant to. So a blind edit leaves
  // the stage alone, with its running fades and the cues that will follow.
  claim command is :rewire(_) or identical(@rig, old @rig)
  claim command is :revise(_, _, _) | :retime(_, _) or identical(@sheet, old @sheet)
  claim command is :operate(_) | :revise(_, _, :live) or @playback.value == (old @playback).value
  claim @mode == if succeeds and command is :enter(mode) { mode } else { old @mode }

  // A lamp is held or released by just the commands that should, and the output obeys the holds.
  claim if succeeds {
    every lamp: Lamp {
      @holds.fades[lamp] == (old self).hold_after(command, lamp, now)
    }
  }

  claim @obeys_holds()

  // ## Every command during a performance

  // Only TIME and FOLLOW can change the cues, and nothing can change the rig.
  claim if old @mode is :performance {
    identical(@rig, old @rig) and (command is :retime(_, _) or identical(@sheet, old @sheet))
  }

  // So no cue is added or removed, no finished look changes, and the looks fit if they did.
  claim if old @mode is :performance and (old @sheet).is_valid() {
    @sheet.is_valid()
      and @sheet.has_looks_of(old @sheet)
      and looks_fit(@sheet.in_order(), @rig) == looks_fit((old @sheet).in_order(), @rig)
  } by {
    safety.same_looks_fit(@sheet.in_order(), (old @sheet).in_order(), @rig)
  }

  // ## RECORD, SET and DELETE

  // An edit gives its cue the levels that were asked for, and one to that cue only leaves every
  // other cue's finished look unchanged.
  claim if command is :revise(proposed, scope, _) and succeeds and (old @sheet).is_valid() {
    @sheet.is_edit_of(old @sheet, proposed, scope)
  }

  // A blind edit that makes sense is never refused.
  claim if command is :revise(proposed, _, :blind) { succeeds == (old self).allows(proposed) }

  // A live edit shows its cue at once.
  claim if command is :revise(proposed, _, :live) and succeeds and @sheet.is_valid() {
    makes_jump(@playback.value, (old @output).value, @sheet, proposed.number, 0, now)
  }

  // ## TIME and FOLLOW

  // They change just that timing of just that cue, and never move the stage.
  claim if command is :retime(number, timing) and succeeds {
    @sheet.is_retime_of(old @sheet, number, timing)
  }

  claim if command is :retime(_, _) {
    @output.value == (old @output).value and @holds == old @holds
  }

  // They're refused only for a missing cue, or for an overload in a performance.
  claim if command is :retime(number, _) {
    if (old @sheet).has(number) {
      succeeds or (@mode is :performance and fails Overload)
    } else {
      fails :no_cue
    }
  }

  // After them, a performance's run-through still fits. And if the stage is left waiting in the
  // middle of a sequence, they never stop the rest of that sequence from fitting.
  claim if command is :retime(_, _) and succeeds and @mode is :performance {
    @run_through_fits()
      and @run_through_is_safe()
      and if (old @sheet).is_valid() { @keeps_next_go(old @sheet) }
  }

  // ## Every move

  // Each move lands where it should. What AT and RELEASE do to the holds is in `hold_after`.
  claim if command is :operate(move) and succeeds and @sheet.is_valid() {
    makes_move(@playback.value, old self, move, now)
  }

  // ## GO

  // It says that the show is over just when there's no next cue.
  claim if command is :operate(:go) {
    (fails :end_of_show)
      == (@sheet.position_after((old @playback).cue_at(now)) == @sheet.in_order().size)
  }

  // In a show that fits, it's accepted if the stage is standing by for it, and no lamp is held.
  claim if command is :operate(:go) and (old @holds).is_empty() {
    every show: Stage {
      if show.runs_through(@sheet.in_order())
          and fits(show, @rig, 0)
          and (old self).stands_by(show, now) {
        succeeds
      }
    }
  }

  // So is one from rest in the middle of a sequence, if the rest of that sequence fits from there.
  claim if command is :operate(:go) and (old @holds).is_empty() {
    every trial: Stage {
      if (old self).rests_before(trial, now) and fits(trial, @rig, 0) { succeeds }
    }
  }

  // In a performance, its overload always comes with advice, which no other refusal has.
  claim if command is :operate(:go) and old @mode is :performance { never fails Overload }
  claim if fails RefusedGo { cue, advice, .. } {
    command is :operate(:go) and @mode is :performance and (old self).may_advise(advice, cue, now)
  }

  // ## JUMP

  // It says that its cue is missing just when it is. If every look fits, any cue can be jumped to.
  claim if command is :operate(:jump(number, _)) { (fails :no_cue) == not @sheet.has(number) }
  claim if command is :operate(:jump(number, length)) and (old self).can_jump(number, length, now) {
    succeeds
  }

  // ## OUT and a plain RELEASE

  // Neither is ever refused, and RELEASE leaves the lamps just where the cues have them.
  claim if command is :operate(:out | :release_all) { succeeds }
  claim if command is :operate(:release_all) { @output.value == (old @playback).value }

  // ## PERFORM and REHEARSE

  // PERFORM is accepted just if the run-through and every finished look fit the wiring.
  claim if command is :enter(:performance) {
    succeeds == (@run_through_fits() and looks_fit(@sheet.in_order(), @rig))
  }

  // So a performance never begins with a run-through that overloads.
  claim if command is :enter(:performance) and succeeds { @run_through_is_safe() }

  // REHEARSE is never refused.
  claim if command is :enter(:rehearsal) { succeeds }

  match command {
    :rewire(change) => @rewire(change, now)
    :revise(proposed, scope, view) => @revise(proposed, scope, view, now)
    :retime(number, timing) => @retime(number, timing)
    :operate(move) => @operate(move, now)
    :enter(mode) => @enter(mode)
  }
}

// ## SUPPLY, CIRCUIT, UNWIRE, PATCH and UNPATCH

fn Desk.rewire(edit self, change: RigChange, now: Instant) {
  claim if succeeds { @is_safe(now) }
  claim every lamp: Lamp {
    if (old @rig).is_patched(lamp) and not @rig.is_patched(lamp) {
      @sheet.leaves_off(lamp) and @playback.value.leaves_off(lamp, now) and not @holds.has(lamp)
    }
  }

  @check_unlocked()
  match change {
    :supply(limit) => @rig.supply = limit
    :wire(circuit) => @rig.wire(circuit)
    :unwire(name) => @rig.unwire(name)
    :patch(fixtures) => for fixture in fixtures { @rig.patch(fixture) }
    :unpatch(lamps) => {
      if @uses_any(lamps, now) or lamps.any(lamp => @holds.has(lamp)) { fail Refusal.lamp_in_use }
      for lamp in lamps { @rig.unpatch(lamp) }
    }
  }

  safety.check(@playback.value, @rig, now)
  if not @holds.is_empty() { safety.check(@output.value, @rig, now) }
}

fn Desk.uses_any(self, lamps: [Lamp], now: Instant) -> Bool {
  claim result or every lamp in lamps {
    @sheet.leaves_off(lamp) and (not @rig.is_patched(lamp) or @playback.value.leaves_off(lamp, now))
  }

  fixtures = @rig.fixtures.filter(fixture => lamps.has(fixture.lamp))
  is_lit = safety.demand(fixtures, @playback.value, now).centiwatts > 0
  is_lit or @sheet.cues().any(cue => lamps.any(lamp => cue.lights(lamp)))
}

// ## RECORD, SET and DELETE

pub fn Desk.check_edit(self, proposed: Edit) {
  claim succeeds == @allows(proposed)

  @check_unlocked()
  @sheet.check(proposed)
  for lamp, setting in proposed.settings {
    if setting.needs_lamp() and not @rig.is_patched(lamp) { fail Refusal.unpatched }
  }
}

fn Desk.revise(edit self, proposed: Edit, scope: Scope, view: View, now: Instant) {
  claim if succeeds and (old self).is_safe(now) { @is_safe(now) }
  claim if succeeds and (old self).is_valid() and (old self).counts_every_lamp(now) {
    @cues_count_every_lamp(now)
  }

  @check_edit(proposed)
  @sheet.apply(proposed, scope)
  if view is :live { @show_edit(proposed, now) }
}

// Puts the edited cue on stage at once, and releases just the lamps that the edit names.
fn Desk.show_edit(edit self, proposed: Edit, now: Instant) {
  claim if succeeds {
    @is_safe(now) and (old self).keeps_unused_lamps_off(@playback.value, now)
  }

  claim if succeeds and @sheet.is_valid() {
    makes_jump(@playback.value, (old self).output.value, @sheet, proposed.number, 0, now)
  }

  claim if succeeds {
    every lamp: Lamp {
      @holds.fades[lamp]
        == if proposed.settings.has(lamp) { none } else { (old @holds).fades[lamp] }
    }
  }

  holds = @holds.without(proposed.settings.keys())
  @check_and_install(@playback_after_jump(proposed.number, 0, now), holds, now)
}

// ## TIME and FOLLOW

// A performance has to stay playable. Timing changes no finished look, so those aren't checked.
fn Desk.retime(edit self, number: CueNumber, timing: Timing) {
  former = copy @sheet
  @sheet.retime(number, timing)
  if @mode is :performance {
    safety.check(@whole_show(), @rig, 0)
    @check_next_go(former)
  }
}

// FOLLOW can leave the stage waiting in the middle of a sequence, where the run-through never
// rests. If the GO from there fitted with the `former` timing, it still has to.
fn Desk.check_next_go(self, former: Sheet) {
  claim if succeeds { @keeps_next_go(former) }

  (all_cues, at_rest) = (@sheet.cues(), @playback.settles_at())
  number = @playback.cue_at(at_rest) else return
  next = cues.count_through(all_cues, number)
  if all_cues.get(next)?.follow is none { return }
  if @playback.levels_at(at_rest) != cues.look_after(all_cues, next) { return }

  safety.check(run_from_rest(all_cues, next), @rig, 0) catch overload {
    safety.check(run_from_rest(former.cues(), next), @rig, 0) catch _ { return }
    fail overload
  }
}

// ## The moves

fn Desk.operate(edit self, move: Move, now: Instant) {
  claim if succeeds and @sheet.is_valid() { makes_move(@playback.value, old self, move, now) }
  claim if succeeds {
    every lamp: Lamp {
      @holds.fades[lamp] == (old self).hold_after(:operate(move), lamp, now)
    }
  }

  claim if succeeds { (old self).keeps_unused_lamps_off(@playback.value, now) }

  match move {
    :go => @go(now)
    :jump(number, length) => {
      @sheet.check_exists(number)
      @check_and_install(@playback_after_jump(number, length, now), Holds {}, now)
    }
    :out => @check_and_install(Stage.dark(), Holds {}, now)
    :hold(levels, length) => {
      if not levels.all((lamp, _) => @rig.is_patched(lamp)) { fail Refusal.unpatched }
      @install(@playback, @holds.adding(levels, @output.levels_at(now), length, now), now)
    }
    :release(lamps) => @install(@playback, @holds.without(lamps), now)
    :release_all => @install(@playback, Holds {}, now)
  }
}

// ## GO

fn Desk.go(edit self, now: Instant) {
  proposed = @playback_after_go(now)
  first_cue = proposed.phases[0].cue
  safety.check(proposed, @rig, now) catch overload {
    @refuse_go(overload, first_cue, if @playback.is_still(now) { :only_jump } else { :wait })
  }

  @install(Frozen.of(proposed), @holds, now) catch overload {
    @refuse_go(overload, first_cue, :release)
  }
}

fn Desk.refuse_go(self, take overload: Overload, first_cue: CueNumber?, advice: Advice) -> never {
  if @mode is :performance and first_cue is some(cue) {
    fail RefusedGo { reading: overload.reading, cue, advice }
  }

  fail overload
}

fn Desk.playback_after_go(self, now: Instant) -> Stage {
  claim if succeeds and @sheet.is_valid() {
    makes_go(result, @playback.value.phase_at(now), @sheet, now)
  }

  claim if succeeds { @keeps_unused_lamps_off(result, now) }
  claim every show: Stage {
    if succeeds
        and show.runs_through(@sheet.in_order())
        and fits(show, @rig, 0)
        and @stands_by(show, now) {
      fits(result, @rig, now)
    }
  } by {
    go_on_standby_fits(self, show, result, now)
  }

  claim every trial: Stage {
    if succeeds and @rests_before(trial, now) and fits(trial, @rig, 0) { fits(result, @rig, now) }
  } by {
    go_like_trial_fits(self, trial, result, now)
  }

  claim succeeds == (@sheet.position_after(@playback.cue_at(now)) < @sheet.in_order().size)

  (current, all_cues) = (@playback, @sheet.cues())
  next = if current.cue_at(now) is some(number) { cues.count_through(all_cues, number) } else { 0 }
  if next == all_cues.size { fail Refusal.end_of_show }
  fired = current.play(all_cues, next, now)
  proof if @sheet.is_valid() {
    playing_makes_go(fired, current.value.phase_at(now), @sheet, now)
  }

  fired
}

// ## JUMP

// A live edit jumps too. If the cue has been deleted, this goes to the one before.
fn Desk.playback_after_jump(self, number: CueNumber, length: Millis, now: Instant) -> Stage {
  claim if @sheet.is_valid() {
    makes_jump(result, @output.value, @sheet, number, length, now)
  }

  claim @keeps_unused_lamps_off(result, now)
  claim if @can_jump(number, length, now) { fits(result, @rig, now) } by {
    count = @sheet.position_after(number)
    safety.jump_fits(result, @output.value, @rig, @sheet.in_order(), count, length, now)
  }

  proof if @sheet.is_valid() { rank_finds_cue(@sheet, number) }
  all_cues = @sheet.cues()
  @output.jump(all_cues, cues.count_through(all_cues, number), length, now)
}

// ## PERFORM and REHEARSE

fn Desk.enter(edit self, mode: Mode) {
  if mode is :performance {
    safety.check(@whole_show(), @rig, 0)
    safety.check_looks(@sheet.cues(), @rig)
  }

  @mode = mode
}

pub fn Desk.whole_show(self) -> Stage { run_through(@sheet.cues()) }

fn Desk.check_unlocked(self) {
  if @mode is :performance { fail Refusal.performing }
}

// ## Changing what's on stage

// A new playback has to fit twice: as if no lamp were held, and then with these holds.
fn Desk.check_and_install(edit self, take proposed: Stage, holds: Holds, now: Instant) {
  proved require @can_hold(holds)

  claim if succeeds {
    @is_safe(now) and @playback.value == proposed and @holds == holds
  }

  claim if holds.is_empty() and (proposed.is_out() or fits(proposed, @rig, now)) { succeeds }

  proof if proposed.is_out() { safety.blackout_fits(proposed, @rig, now) }
  safety.check(proposed, @rig, now)
  @install(Frozen.of(proposed), holds, now)
}

// Takes a playback that has passed its own check. So with no lamp held, there's nothing to refuse.
fn Desk.install(edit self, take playback: Frozen<Stage>, holds: Holds, now: Instant) {
  proved require @can_hold(holds)

  claim if succeeds { @playback.value == playback.value and @holds == holds }
  claim if succeeds and is_safe(playback.value, @rig, now) { @is_safe(now) }
  claim if holds.is_empty() { succeeds }

  var output = playback
  if not holds.is_empty() {
    output = Frozen.of(playback.with_holds(holds))
    safety.check(output.value, @rig, now)
  }

  (@playback, @holds, @output) = (playback, holds, output)
}
