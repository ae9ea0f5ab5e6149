// What the lamps do from now on, unless somebody steps in. The whole future is laid out when a cue
// is fired, so it can be checked before it begins, and no later edit can reach into it.
part proofs/stage

import ./cues { Cue, look_after, none_lights, played }
import ./fades { at_rest, Fade, Fades, repeat_has_same_levels }
import ./holds { Holds }
import ./units { CueNumber, Instant, Lamp, lamp_count, Level, Look, Millis }

// The time from one cue's start to the next one's. Its fades include those left from earlier cues.
pub data Phase { start: Instant, cue: CueNumber?, fades: Fades }

pub type Stage { pub readonly phases: List<Phase> } where phases.size >= 1

// Whether it's before the first cue, with every lamp off for good.
pub spec fn Stage.is_out(self) -> Bool {
  @phases.size == 1
    and @phases[0].cue is none
    and @phases[0].is_at_rest(0)
    and every lamp: Lamp { @final_level(lamp) == 0 }
}

pub fn Stage.dark() -> Stage {
  claim result.is_out()

  Stage { phases: [Phase { start: 0, cue: none, fades: [at_rest(0); lamp_count] }] }
}

// ## Reading

pub fn Stage.phase_index(self, time: Instant) -> Size {
  claim result < @phases.size
  claim result == 0 or @phases[result].start <= time
  claim every later in result + 1..@phases.size { @phases[later].start > time }

  @phases.find_last_where(phase => phase.start <= time) else 0
}

pub fn Stage.cue_at(self, time: Instant) -> CueNumber? { @phases[@phase_index(time)].cue }

pub fn Stage.levels_at(self, time: Instant) -> Look {
  claim every lamp: Lamp { result[lamp] == @level_at(time, lamp) }

  at = @phase_index(time)
  var look = units.dark
  for lamp in 0..lamp_count { look[lamp] = @phases[at].fades[lamp].level_at(time) }

  look
}

pub spec fn Stage.level_at(self, time: Instant, lamp: Lamp) -> Level {
  @phases[@phase_index(time)].fades[lamp].level_at(time)
}

pub spec fn Stage.leaves_off(self, lamp: Lamp, now: Instant) -> Bool {
  every time: Instant {
    if time >= now { @level_at(time, lamp) == 0 }
  }
}

pub spec fn Stage.phase_at(self, time: Instant) -> Phase { @phases[@phase_index(time)] }

pub spec fn Stage.final_phase(self) -> Phase { @phases[@phases.size - 1] }

pub spec fn Phase.is_at_rest(self, time: Int) -> Bool {
  @start <= time and every lamp: Lamp { @fades[lamp].start + @fades[lamp].length <= time }
}

pub spec fn Stage.final_level(self, lamp: Lamp) -> Level {
  @phases[@phases.size - 1].fades[lamp].to
}

// When the last fade of the last cue is over.
pub fn Stage.settles_at(self) -> Instant {
  claim @final_phase().is_at_rest(result)
  claim every time: Instant {
    if time >= result {
      every lamp: Lamp { @level_at(time, lamp) == @final_level(lamp) }
    }
  }

  last = @phases[@phases.size - 1]
  var latest = last.start
  for lamp in 0..lamp_count { latest = max(latest, last.fades[lamp].end()) }

  latest
}

// Whether no cue is waiting to follow, and no lamp is moving. That can be before `settles_at`,
// since a timed jump gives a fade even to the lamps that it leaves where they are.
pub fn Stage.is_still(self, now: Instant) -> Bool {
  claim if @final_phase().is_at_rest(now) { result }
  claim every time: Instant {
    if result and time >= now {
      @cue_at(time) == @cue_at(now)
        and every lamp: Lamp { @level_at(time, lamp) == @level_at(now, lamp) }
    }
  }

  last = @phases[@phases.size - 1]
  last.start <= now and last.fades.all(fade => fade.from == fade.to or fade.end() <= now)
}

// ## What it means to play

// Whether this is the cue at `at`, with every lamp heading for its level in that cue's look.
pub spec fn Phase.aims_at(self, cues: [Cue], at: Int) -> Bool {
  0 <= at < cues.size
    and @cue == cues[at].number
    and every lamp: Lamp { @fades[lamp].to == played(cues, at + 1, lamp) }
}

// Whether that cue also takes over from `before` as it should. A lamp that it moves sets off from
// where it is, and takes the cue's time. Any other carries on as it was.
pub spec fn Phase.fires(self, before: Phase, cues: [Cue], at: Int) -> Bool {
  @aims_at(cues, at) and every lamp: Lamp {
    takes_over(@fades[lamp], before.fades[lamp], cues[at], @start)
  }
}

pub spec fn takes_over(fade: Fade, was: Fade, cue: Cue, start: Instant) -> Bool {
  if fade.to == was.to { return fade == was }
  fade.from == was.level_at(start)
    and fade.start == start
    and fade.length == if fade.to > fade.from { cue.up } else { cue.down }
}

// A cue starts when its wait is up. One with no wait starts after the stage has come to rest.
pub spec fn Phase.starts_on_time(self, before: Phase, cue: Cue) -> Bool {
  if cue.follow is some(wait) {
    @start == before.start + wait
  } else {
    before.is_at_rest(@start - 1)
  }
}

// Whether this stage fires cues in turn and on time, beginning now with the one at `first`.
pub spec fn Stage.plays(self, before: Phase, cues: [Cue], first: Int, now: Instant) -> Bool {
  @phases[0].start == now
    and @phases[0].fires(before, cues, first)
    and every step in 1..@phases.size {
      @phases[step].fires(@phases[step - 1], cues, first + step)
        and @phases[step].starts_on_time(@phases[step - 1], cues[first + step])
    }
}

pub spec fn Stage.runs_through(self, cues: [Cue]) -> Bool {
  @phases.size == cues.size and @plays(Stage.dark().final_phase(), cues, 0, 0)
}

// Whether `first..end` is a cue and all of those that follow it by themselves.
pub spec fn is_sequence(cues: [Cue], first: Int, end: Int) -> Bool {
  0 <= first < end <= cues.size
    and every at in first + 1..end { cues[at].follow is not none }
    and (end == cues.size or cues[end].follow is none)
}

// Whether this plays just the sequence at `first`, from rest on the look before it.
pub spec fn Stage.runs_from_rest(self, cues: [Cue], first: Int) -> Bool {
  is_sequence(cues, first, first + @phases.size) and any opening: Phase {
    opening.rests_before(cues, first, 0) and @plays(opening, cues, first, 0)
  }
}

// Whether the stage is at rest on the look before the cue at `next`.
pub spec fn Phase.rests_before(self, cues: [Cue], next: Int, now: Instant) -> Bool {
  0 <= next < cues.size
    and @is_at_rest(now)
    and every lamp: Lamp { @fades[lamp].to == played(cues, next, lamp) }
}

// Whether that cue also waits for GO.
pub spec fn Phase.stands_by(self, cues: [Cue], next: Int, now: Instant) -> Bool {
  @rests_before(cues, next, now) and (next == 0 or cues[next].follow is none)
}

// Whether every lamp does from this phase's start what it does from the other's.
pub spec fn Phase.repeats(self, other: Phase) -> Bool {
  every lamp: Lamp { @fades[lamp].repeats(@start, other.fades[lamp], other.start) }
}

// ## Playing

// The position after the last cue that follows the one at `first` by itself.
pub fn sequence_end(cues: [Cue], first: Size) -> Size {
  require first < cues.size

  claim first < result <= cues.size
  claim every at in first + 1..result { cues[at].follow is not none }
  claim result == cues.size or cues[result].follow is none

  var end = first + 1
  while end < cues.size and cues[end].follow is not none { end += 1 }

  end
}

// Fires the cue at `first`, and schedules those that follow it by themselves.
pub fn Stage.play(self, cues: [Cue], first: Size, now: Instant) -> Stage {
  require first < cues.size

  claim result.plays(@phase_at(now), cues, first, now)
  claim is_sequence(cues, first, first + result.phases.size)
  claim every lamp: Lamp {
    if none_lights(cues, lamp) and @level_at(now, lamp) == 0 { result.leaves_off(lamp, now) }
  } by {
    playing_leaves_off(result, @phase_at(now), cues, first, now, lamp)
  }

  claim every lamp: Lamp {
    result.final_level(lamp) == played(cues, sequence_end(cues, first), lamp)
  }

  @play_range(cues, first, sequence_end(cues, first), now)
}

// The whole show from a dark stage, with each GO pressed once the stage has come to rest.
pub fn run_through(cues: [Cue]) -> Stage {
  claim every lamp: Lamp { result.final_level(lamp) == played(cues, cues.size, lamp) }
  claim if cues.is_empty() { result.is_out() } else { result.runs_through(cues) }

  if cues.is_empty() { Stage.dark() } else { Stage.dark().play_range(cues, 0, cues.size, 0) }
}

// Just the sequence that a GO fires at `first`, from rest on the look before it.
pub fn run_from_rest(cues: [Cue], first: Size) -> Stage {
  require first < cues.size

  claim result.runs_from_rest(cues, first)

  Stage.dark().jump(cues, first, 0, 0).play(cues, first, 0)
}

fn Stage.play_range(self, cues: [Cue], first: Size, end: Size, now: Instant) -> Stage {
  require first < end <= cues.size

  claim every lamp: Lamp { result.final_level(lamp) == played(cues, end, lamp) }
  claim result.phases.size == end - first and result.plays(@phase_at(now), cues, first, now)

  var look = look_after(cues, first + 1)
  var stage = Stage { phases: [@phases[@phase_index(now)].followed_by(cues[first], look, now)] }
  for at in first + 1..end {
    invariant every lamp: Lamp { look[lamp] == played(cues, at, lamp) }
    invariant stage.phases.size == at - first and stage.plays(@phase_at(now), cues, first, now)

    previous = stage.phases[stage.phases.size - 1]

    // The millisecond of rest lets a cue that takes no time be seen, and so be checked.
    start = if cues[at].follow is some(wait) {
      previous.start + wait
    } else {
      stage.settles_at() + 1
    }

    look = cues[at].applied_to(look)
    stage.phases.push(previous.followed_by(cues[at], look, start))
  }

  stage
}

// This aims at the cue's complete look and not just its changes, since a blind edit may have left
// the stage out of date. A lamp that's already heading for the right level keeps its fade.
fn Phase.followed_by(self, cue: Cue, look: Look, start: Instant) -> Phase {
  claim every lamp: Lamp { result.fades[lamp].to == look[lamp] }
  claim every lamp: Lamp { takes_over(result.fades[lamp], @fades[lamp], cue, start) }
  claim result.start == start and result.cue == cue.number

  var fades = @fades
  for lamp in 0..lamp_count {
    if @fades[lamp].to == look[lamp] { continue }
    (from, to) = (@fades[lamp].level_at(start), look[lamp])
    fades[lamp] = Fade { from, to, start, length: if to > from { cue.up } else { cue.down } }
  }

  Phase { start, cue: cue.number, fades }
}

// ## Jumping

// Whether every lamp sets off now from where it is on `was`, and takes `length`, and no cue
// follows.
pub spec fn Stage.crossfades(self, was: Stage, length: Millis, now: Instant) -> Bool {
  @phases.size == 1 and @phases[0].start == now and every lamp: Lamp {
    fade = @phases[0].fades[lamp]
    fade.from == was.level_at(now, lamp) and fade.start == now and fade.length == length
  }
}

// Goes to the look that the first `count` cues leave, and stays there. Every lamp takes the same
// time, so the load never rises above the higher of where it begins and where it ends.
pub fn Stage.jump(self, cues: [Cue], count: Size, length: Millis, now: Instant) -> Stage {
  require count <= cues.size

  claim every lamp: Lamp { result.final_level(lamp) == played(cues, count, lamp) }
  claim result.final_phase().cue == cues.get(count - 1)?.number
  claim result.crossfades(self, length, now)
  claim every lamp: Lamp {
    if none_lights(cues, lamp) and @level_at(now, lamp) == 0 { result.leaves_off(lamp, now) }
  }

  (from, to) = (@levels_at(now), look_after(cues, count))
  var fades: Fades = [at_rest(0); lamp_count]
  for lamp in 0..lamp_count {
    fades[lamp] = Fade { from: from[lamp], to: to[lamp], start: now, length }
  }

  Stage { phases: [Phase { start: now, cue: cues[..count].last()?.number, fades }] }
}

// Jumping to a cue gives the same final levels as playing there from the beginning.
pub proof fn jumping_matches_playing(
  stage: Stage,
  cues: [Cue],
  count: Size,
  length: Millis,
  now: Instant,
  lamp: Lamp,
) {
  require count <= cues.size

  claim if run_through(cues[..count]) returns from_the_top {
    stage.jump(cues, count, length, now).final_level(lamp) == from_the_top.final_level(lamp)
  }
}

// ## Holding

// Whether this is the stage `beneath`, but with each held lamp on its own fade throughout.
pub spec fn Stage.overlays(self, beneath: Stage, holds: Holds) -> Bool {
  @phases.size == beneath.phases.size and every at in 0..@phases.size {
    (phase, covered) = (@phases[at], beneath.phases[at])
    phase.start == covered.start and phase.cue == covered.cue and every lamp: Lamp {
      phase.fades[lamp] == (holds.fades[lamp] else covered.fades[lamp])
    }
  }
}

pub fn Stage.with_holds(self, holds: Holds) -> Stage {
  claim result.overlays(self, holds)

  Stage { phases: @phases.map(phase => phase.with_holds(holds)) }
}

fn Phase.with_holds(self, holds: Holds) -> Phase {
  claim result.start == @start and result.cue == @cue
  claim every lamp: Lamp { result.fades[lamp] == (holds.fades[lamp] else @fades[lamp]) }

  var fades = @fades
  for lamp in 0..lamp_count { fades[lamp] = holds.fades[lamp] else @fades[lamp] }

  Phase { ..self, fades }
}
