// The lighting desk: the show, the stage and the held lamps, and every way to change them.
part terms/desk, proofs/desk

import ./cues { Cue, Scope }
import ./fades { Fade }
import ./holds { Holds, Levels }
import ./refusal { Refusal }
import ./rig { Circuit, Fixture, Rig }
import ./safety { fits, is_safe, looks_fit, Overload, Reading }
import ./sheet {
  Edit, number_gives_position, position_after_is_next, rank_finds_cue, Sheet, Timing,
}
import ./stage { is_sequence, Phase, Replay, run_from_rest, run_through, Stage }
import ./units { CircuitName, CueNumber, Instant, Lamp, Millis, Watts }

pub type Mode = rehearsal | performance

// What's on stage is the `output`, which LEVELS and STAGE read.
pub type Desk {
  pub readonly rig: Rig = Rig.new(),
  pub readonly sheet: Sheet = Sheet.new(),
  pub readonly mode: Mode = :rehearsal,
  pub readonly playback: Frozen<Stage> = Frozen.of(Stage.dark()),  // What the cues alone do.
  pub readonly holds: Holds = Holds {},
  pub readonly output: Frozen<Stage> = Frozen.of(Stage.dark()),  // That with the holds on top.
}
  claim @output.value.overlays(@playback.value, @holds)
  claim if @holds.is_empty() { @output.value == @playback.value }
  // Most rules are claims on `Desk.run`. This shows that the desk is always as they assume.
  claim every method {
    if (old self).is_valid() { @is_valid() }
  }

pub proof fn new_desk_is_valid(now: Instant) {
  claim Desk {}.is_valid() and Desk {}.counts_every_lamp(now)
}

pub type Command =
  | rewire(RigChange)
  | revise(Edit, Scope, View)  // RECORD, SET or DELETE, once its question is answered.
  | retime(CueNumber, Timing)
  | operate(Move)
  | enter(Mode)

pub type RigChange =
  | supply(Watts?)
  | wire(Circuit)
  | unwire(CircuitName)
  | patch(List<Fixture>)
  | unpatch(List<Lamp>)

// A live edit puts its cue on stage, and a blind one doesn't.
pub type View = live | blind

pub type Move =
  | go
  | jump(CueNumber, Millis)
  | out
  | hold(Levels, Millis)
  | release(List<Lamp>)
  | release_all

// A GO that would overload in a performance, with what the operator needs to get past it.
pub data RefusedGo { reading: Reading, cue: CueNumber, advice: Advice }

// A JUMP is always offered, and this says what else may help.
pub type Advice = wait | release | only_jump

pub fn Desk.new() -> Desk { Desk {} }

// The stage and the holds aren't saved, so it starts dark.
pub fn Desk.restore(take rig: Rig, take sheet: Sheet, mode: Mode) -> Desk {
  claim identical(result.rig, rig) and identical(result.sheet, sheet) and result.mode == mode
  claim result.playback.value.is_out() and result.holds.is_empty()

  Desk { rig, sheet, mode }
}

pub fn Desk.whole_show(self) -> Stage { run_through(@sheet.cues()) }

// If this fails, the desk may be partly changed, so run it on a copy.
pub fn Desk.run(edit self, command: Command, now: Instant) {
  // Nothing that's done at the desk overloads the wiring, then or at any time after.
  claim if succeeds and (old self).is_safe(now) { @is_safe(now) }

  // No lamp escapes that check by being lit while it isn't patched.
  claim if succeeds and (old self).is_valid() { @is_valid() }
  claim if succeeds and (old self).is_valid() and (old self).counts_every_lamp(now) {
    @counts_every_lamp(now)
  } by {
    prove @cues_count_every_lamp(now)
    holds_are_counted(self, now)
  }

  // An edit gives its cue the levels that were asked for, and one to that cue only leaves every
  // other cue's finished look unchanged.
  claim if succeeds and (old @sheet).is_valid() and command is :revise(proposed, scope, _) {
    @sheet.is_edit_of(old @sheet, proposed, scope)
  }

  // A blind edit that makes sense is never refused.
  claim if command is :revise(proposed, _, :blind) { succeeds == (old self).allows(proposed) }

  // TIME and FOLLOW change just that of just that cue, and no other command changes any cue.
  claim if succeeds and command is :retime(number, timing) {
    @sheet.is_retime_of(old @sheet, number, timing)
  }

  claim if command is not :revise(_, _, _) | :retime(_, _) { identical(@sheet, old @sheet) }

  // Editing blind leaves the stage alone, with its running fades and the cues that will follow.
  claim if command is :revise(_, _, :blind) | :retime(_, _) {
    @playback.value == (old self).playback.value
  }

  // So does a change of rig or mode, and no other command changes the rig.
  claim if command is :rewire(_) | :enter(_) { @playback.value == (old self).playback.value }
  claim if command is not :rewire(_) { identical(@rig, old @rig) }

  // A lamp is held or released by just the commands that should.
  claim if succeeds {
    every lamp: Lamp {
      @holds.fades[lamp] == (old self).hold_after(command, lamp, now)
    }
  }

  // A held lamp does just what its hold says, and any other does what the cues say.
  claim every time: Instant {
    every lamp: Lamp {
      @output.value.level_at(time, lamp)
        == if @holds.fades[lamp] is some(fade) {
          fade.level_at(time)
        } else {
          @playback.value.level_at(time, lamp)
        }
    }
  } by {
    output_follows_holds(self)
  }

  // Each move lands where it should, and a live edit shows its cue at once.
  claim if succeeds and @sheet.is_valid() and command is :operate(move) {
    makes_move(@playback.value, old self, move, now)
  }

  claim if succeeds and @sheet.is_valid() and command is :revise(proposed, _, :live) {
    makes_jump(@playback.value, (old self).output.value, @sheet, proposed.number, 0, now)
  }

  // A plain RELEASE leaves the lamps just where the cues have them.
  claim if command is :operate(:release_all) { @output.value == (old self).playback.value }

  // That, OUT and REHEARSE are never refused, and PERFORM is refused just if the run-through or a
  // finished look doesn't fit.
  claim if command is :operate(:out | :release_all) | :enter(:rehearsal) { succeeds }
  claim if command is :enter(:performance) and @whole_show() returns show {
    succeeds == (fits(show, @rig, 0) and looks_fit(@sheet.in_order(), @rig))
  }

  claim if succeeds and command is :enter(:performance) { looks_fit(@sheet.in_order(), @rig) }
  claim @mode == if succeeds and command is :enter(mode) { mode } else { old @mode }

  // GO and JUMP say that their cue is missing just when it is.
  claim if command is :operate(:go) {
    (fails :end_of_show)
      == (@sheet.position_after((old self).playback.cue_at(now)) == @sheet.in_order().size)
  }

  claim if command is :operate(:jump(number, _)) { (fails :no_cue) == not @sheet.has(number) }

  // Performance mode begins only if the whole show fits the wiring.
  claim if old @mode is :rehearsal and @mode is :performance {
    if @whole_show() returns show { is_safe(show, @rig, 0) }
  }

  // In a show that fits, a GO is accepted whenever the stage is standing by for it, and no lamp is
  // held.
  claim if command is :operate(:go) and (old @holds).is_empty() {
    every show: Stage {
      if show.runs_through(@sheet.in_order())
          and fits(show, @rig, 0)
          and (old self).stands_by(show, now) {
        succeeds
      }
    }
  }

  // So is one from rest in the middle of a sequence, if the rest of that sequence fits from there.
  claim if command is :operate(:go) and (old @holds).is_empty() {
    every trial: Stage {
      if (old self).rests_before(trial, now) and fits(trial, @rig, 0) { succeeds }
    }
  }

  // Just a GO in a performance is refused with advice. That names the lowest cue after the one on
  // stage. It says to release only if a lamp is held, or else whether there's anything to wait for.
  claim if command is :operate(:go) and old @mode is :performance { never fails Overload }
  claim if fails RefusedGo { cue, advice, .. } {
    was = (old self).playback.value
    command is :operate(:go)
      and @mode is :performance
      and match advice {
        :release => not (old @holds).is_empty()
        :wait => not was.is_still(now)
        :only_jump => was.is_still(now)
      }
      and (not @sheet.is_valid() or @sheet.is_next(cue, was.cue_at(now)))
  }

  // If every look fits, any cue can be jumped to.
  claim if command is :operate(:jump(number, length)) and (old self).can_jump(number, length, now) {
    succeeds
  }

  // Only TIME and FOLLOW can change the cues during a performance, and nothing can change the rig.
  claim if old @mode is :performance {
    identical(@rig, old @rig) and (command is :retime(_, _) or identical(@sheet, old @sheet))
  }

  // So a performance adds and removes no cue, and changes no finished look.
  claim if old @mode is :performance and (old @sheet).is_valid() {
    @sheet.is_valid() and @sheet.has_looks_of(old @sheet)
  }

  // TIME and FOLLOW never move the stage, and are refused only for a missing cue or an overload.
  claim if command is :retime(_, _) {
    @output.value == (old self).output.value and @holds == old @holds
  }

  claim if command is :retime(number, _) {
    if (old @sheet).has(number) {
      succeeds or (@mode is :performance and fails Overload)
    } else {
      fails :no_cue
    }
  }

  // After them, a performance still fits as PERFORM found that it did.
  claim if succeeds and command is :retime(_, _) and @mode is :performance {
    if @whole_show() returns show { fits(show, @rig, 0) and is_safe(show, @rig, 0) }
  }

  // And if the stage is left waiting in the middle of a sequence, they never stop the rest of that
  // sequence from fitting.
  claim if succeeds
      and command is :retime(_, _)
      and @mode is :performance
      and (old @sheet).is_valid() {
    @keeps_next_go(old @sheet)
  }

  // A look that could be jumped to still can.
  claim if old @mode is :performance and (old @sheet).is_valid() {
    looks_fit(@sheet.in_order(), @rig) == looks_fit((old @sheet).in_order(), @rig)
  } by {
    safety.same_looks_fit(@sheet.in_order(), (old @sheet).in_order(), @rig)
  }

  if command is :rewire(_) | :revise(_, _, _) { @check_unlocked() }
  match command {
    :rewire(change) => @rewire(change, now)
    :revise(proposed, scope, view) => @revise(proposed, scope, view, now)
    :retime(number, timing) => @retime(number, timing)
    :operate(move) => @operate(move, now)
    :enter(mode) => {
      if mode is :performance {
        safety.check(@whole_show(), @rig, 0)
        safety.check_looks(@sheet.cues(), @rig)
      }

      @mode = mode
    }
  }
}

fn Desk.check_unlocked(self) {
  if @mode is :performance { fail Refusal.performing }
}

// ## The rig

fn Desk.rewire(edit self, change: RigChange, now: Instant) {
  claim if succeeds { @is_safe(now) }
  claim every lamp: Lamp {
    if (old @rig).is_patched(lamp) and not @rig.is_patched(lamp) {
      @sheet.leaves_off(lamp) and @playback.value.leaves_off(lamp, now) and not @holds.has(lamp)
    }
  }

  match change {
    :supply(limit) => @rig.supply = limit
    :wire(circuit) => @rig.wire(circuit)
    :unwire(name) => @rig.unwire(name)
    :patch(fixtures) => for fixture in fixtures { @rig.patch(fixture) }
    :unpatch(lamps) => {
      if @uses_any(lamps, now) or lamps.any(lamp => @holds.has(lamp)) { fail Refusal.lamp_in_use }
      for lamp in lamps { @rig.unpatch(lamp) }
    }
  }

  safety.check(@playback.value, @rig, now)
  if not @holds.is_empty() { safety.check(@output.value, @rig, now) }
}

fn Desk.uses_any(self, lamps: [Lamp], now: Instant) -> Bool {
  claim result or every lamp in lamps {
    @sheet.leaves_off(lamp) and (not @rig.is_patched(lamp) or @playback.value.leaves_off(lamp, now))
  }

  fixtures = @rig.fixtures.filter(fixture => lamps.has(fixture.lamp))
  is_lit = safety.demand(fixtures, @playback.value, now).centiwatts > 0
  is_lit or @sheet.cues().any(cue => lamps.any(lamp => cue.lights(lamp)))
}

// ## The cues

pub fn Desk.check_edit(self, proposed: Edit) {
  claim succeeds == @allows(proposed)

  @check_unlocked()
  @sheet.check(proposed)
  for lamp, setting in proposed.settings {
    if setting.needs_lamp() and not @rig.is_patched(lamp) { fail Refusal.unpatched }
  }
}

fn Desk.revise(edit self, proposed: Edit, scope: Scope, view: View, now: Instant) {
  claim if succeeds and (old self).is_safe(now) { @is_safe(now) }
  claim if succeeds and (old self).is_valid() and (old self).counts_every_lamp(now) {
    @cues_count_every_lamp(now)
  }

  @check_edit(proposed)
  @sheet.apply(proposed, scope)
  if view is :live { @show_edit(proposed, now) }
}

// A performance has to stay playable. Timing changes no finished look, so those aren't checked.
fn Desk.retime(edit self, number: CueNumber, timing: Timing) {
  former = copy @sheet
  @sheet.retime(number, timing)
  if @mode is :performance {
    safety.check(@whole_show(), @rig, 0)
    @check_next_go(former)
  }
}

// FOLLOW can leave the stage waiting in the middle of a sequence, where the run-through never
// rests. If the GO from there fitted with the `former` timing, it still has to.
fn Desk.check_next_go(self, former: Sheet) {
  claim if succeeds { @keeps_next_go(former) }

  (all_cues, at_rest) = (@sheet.cues(), @playback.settles_at())
  number = @playback.cue_at(at_rest) else return
  next = cues.count_through(all_cues, number)
  if all_cues.get(next)?.follow is none { return }
  if @playback.levels_at(at_rest) != cues.look_after(all_cues, next) { return }

  safety.check(run_from_rest(all_cues, next), @rig, 0) catch overload {
    safety.check(run_from_rest(former.cues(), next), @rig, 0) catch _ { return }
    fail overload
  }
}

// Puts the edited cue on stage at once, and releases just the lamps that the edit names.
fn Desk.show_edit(edit self, proposed: Edit, now: Instant) {
  claim if succeeds {
    @is_safe(now) and (old self).keeps_unused_lamps_off(@playback.value, now)
  }

  claim if succeeds and @sheet.is_valid() {
    makes_jump(@playback.value, (old self).output.value, @sheet, proposed.number, 0, now)
  }

  claim if succeeds {
    every lamp: Lamp {
      @holds.fades[lamp]
        == if proposed.settings.has(lamp) { none } else { (old @holds).fades[lamp] }
    }
  }

  holds = @holds.without(proposed.settings.keys())
  @check_and_install(@playback_after_jump(proposed.number, 0, now), holds, now)
}

// ## The stage

fn Desk.operate(edit self, move: Move, now: Instant) {
  claim if succeeds and @sheet.is_valid() { makes_move(@playback.value, old self, move, now) }
  claim if succeeds {
    every lamp: Lamp {
      @holds.fades[lamp] == (old self).hold_after(:operate(move), lamp, now)
    }
  }

  claim if succeeds { (old self).keeps_unused_lamps_off(@playback.value, now) }

  match move {
    :go => @go(now)
    :jump(number, length) => {
      @sheet.check_exists(number)
      @check_and_install(@playback_after_jump(number, length, now), Holds {}, now)
    }
    :out => @check_and_install(Stage.dark(), Holds {}, now)
    :hold(levels, length) => {
      if not levels.all((lamp, _) => @rig.is_patched(lamp)) { fail Refusal.unpatched }
      @install(@playback, @holds.adding(levels, @output.levels_at(now), length, now), now)
    }
    :release(lamps) => @install(@playback, @holds.without(lamps), now)
    :release_all => @install(@playback, Holds {}, now)
  }
}

fn Desk.go(edit self, now: Instant) {
  proposed = @playback_after_go(now)
  first_cue = proposed.phases[0].cue
  safety.check(proposed, @rig, now) catch overload {
    @refuse_go(overload, first_cue, if @playback.is_still(now) { :only_jump } else { :wait })
  }

  @install(Frozen.of(proposed), @holds, now) catch overload {
    @refuse_go(overload, first_cue, :release)
  }
}

fn Desk.refuse_go(self, take overload: Overload, first_cue: CueNumber?, advice: Advice) -> never {
  if @mode is :performance and first_cue is some(cue) {
    fail RefusedGo { reading: overload.reading, cue, advice }
  }

  fail overload
}

fn Desk.playback_after_go(self, now: Instant) -> Stage {
  claim if succeeds and @sheet.is_valid() {
    makes_go(result, @playback.value.phase_at(now), @sheet, now)
  }

  claim if succeeds { @keeps_unused_lamps_off(result, now) }
  claim every show: Stage {
    if succeeds
        and show.runs_through(@sheet.in_order())
        and fits(show, @rig, 0)
        and @stands_by(show, now) {
      fits(result, @rig, now)
    }
  } by {
    go_on_standby_fits(self, show, result, now)
  }

  claim every trial: Stage {
    if succeeds and @rests_before(trial, now) and fits(trial, @rig, 0) { fits(result, @rig, now) }
  } by {
    go_like_trial_fits(self, trial, result, now)
  }

  claim succeeds == (@sheet.position_after(@playback.cue_at(now)) < @sheet.in_order().size)

  (current, all_cues) = (@playback, @sheet.cues())
  next = if current.cue_at(now) is some(number) { cues.count_through(all_cues, number) } else { 0 }
  if next == all_cues.size { fail Refusal.end_of_show }
  fired = current.play(all_cues, next, now)
  proof if @sheet.is_valid() {
    playing_makes_go(fired, current.value.phase_at(now), @sheet, now)
  }

  fired
}

// If the cue has been deleted, this goes to the one before.
fn Desk.playback_after_jump(self, number: CueNumber, length: Millis, now: Instant) -> Stage {
  claim if @sheet.is_valid() {
    makes_jump(result, @output.value, @sheet, number, length, now)
  }

  claim @keeps_unused_lamps_off(result, now)
  claim if @can_jump(number, length, now) { fits(result, @rig, now) } by {
    count = @sheet.position_after(number)
    safety.jump_fits(result, @output.value, @rig, @sheet.in_order(), count, length, now)
  }

  proof if @sheet.is_valid() { rank_finds_cue(@sheet, number) }
  all_cues = @sheet.cues()
  @output.jump(all_cues, cues.count_through(all_cues, number), length, now)
}

// It has to fit twice: as if no lamp were held, and then with these holds.
fn Desk.check_and_install(edit self, take proposed: Stage, holds: Holds, now: Instant) {
  proved require @can_hold(holds)

  claim if succeeds {
    @is_safe(now) and @playback.value == proposed and @holds == holds
  }

  claim if holds.is_empty() and (proposed.is_out() or fits(proposed, @rig, now)) { succeeds }

  proof if proposed.is_out() { safety.blackout_fits(proposed, @rig, now) }
  safety.check(proposed, @rig, now)
  @install(Frozen.of(proposed), holds, now)
}

// Takes a playback that has passed its own check. So with no lamp held, there's nothing to refuse.
fn Desk.install(edit self, take playback: Frozen<Stage>, holds: Holds, now: Instant) {
  proved require @can_hold(holds)

  claim if succeeds { @playback.value == playback.value and @holds == holds }
  claim if succeeds and is_safe(playback.value, @rig, now) { @is_safe(now) }
  claim if holds.is_empty() { succeeds }

  var output = playback
  if not holds.is_empty() {
    output = Frozen.of(playback.with_holds(holds))
    safety.check(output.value, @rig, now)
  }

  (@playback, @holds, @output) = (playback, holds, output)
}
