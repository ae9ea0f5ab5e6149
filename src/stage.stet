// What the lamps do from now on, unless somebody steps in. The whole future is laid out when a cue
// is fired, so it can be checked before it begins, and no later edit can reach into it.
import ./cues { Cue, look_after, played }
import ./fades { at_rest, Fade, Fades }
import ./units { CueNumber, Instant, Lamp, lamp_count, Level, Look, Millis }

// The time from one cue's start to the next one's. Its fades include those left from earlier cues.
pub data Phase { start: Instant, cue: CueNumber?, fades: Fades }

pub type Stage { pub readonly phases: List<Phase> } where phases.size >= 1

pub fn Stage.dark() -> Stage {
  Stage { phases: [Phase { start: 0, cue: none, fades: [at_rest(0); lamp_count] }] }
}

// ## Reading

pub fn Stage.phase_index(self, time: Instant) -> Size {
  claim result < @phases.size

  @phases.find_last_where(phase => phase.start <= time) else 0
}

pub fn Stage.cue_at(self, time: Instant) -> CueNumber? { @phases[@phase_index(time)].cue }

pub fn Stage.levels_at(self, time: Instant) -> Look {
  claim every lamp: Lamp { result[lamp] == @level_at(time, lamp) }

  at = @phase_index(time)
  var look = units.dark
  for lamp in 0..lamp_count { look[lamp] = @phases[at].fades[lamp].level_at(time) }

  look
}

pub spec fn Stage.level_at(self, time: Instant, lamp: Lamp) -> Level {
  @phases[@phase_index(time)].fades[lamp].level_at(time)
}

pub spec fn Stage.final_level(self, lamp: Lamp) -> Level {
  @phases[@phases.size - 1].fades[lamp].to
}

// When the last fade of the last cue is over.
pub fn Stage.settles_at(self) -> Instant {
  claim every time: Instant {
    if time >= result {
      every lamp: Lamp { @level_at(time, lamp) == @final_level(lamp) }
    }
  }

  last = @phases[@phases.size - 1]
  var latest = last.start
  for lamp in 0..lamp_count {
    invariant latest >= last.start and every done in 0..lamp { last.fades[done].end() <= latest }

    latest = max(latest, last.fades[lamp].end())
  }

  latest
}

// ## Playing

// The position after the last cue that follows the one at `first` by itself.
pub fn sequence_end(cues: [Cue], first: Size) -> Size {
  require first < cues.size

  claim first < result <= cues.size
  claim every at in first + 1..result { cues[at].follow is not none }
  claim result == cues.size or cues[result].follow is none

  var end = first + 1
  while end < cues.size and cues[end].follow is not none { end += 1 }

  end
}

// Fires the cue at `first`, and schedules those that follow it by themselves.
pub fn Stage.play(self, cues: [Cue], first: Size, now: Instant) -> Stage {
  require first < cues.size

  claim every lamp: Lamp {
    result.final_level(lamp) == played(cues, sequence_end(cues, first), lamp)
  }

  @play_range(cues, first, sequence_end(cues, first), now)
}

// The whole show from a dark stage, with each GO pressed once the stage has come to rest.
pub fn run_through(cues: [Cue]) -> Stage {
  claim every lamp: Lamp { result.final_level(lamp) == played(cues, cues.size, lamp) }

  if cues.is_empty() { Stage.dark() } else { Stage.dark().play_range(cues, 0, cues.size, 0) }
}

fn Stage.play_range(self, cues: [Cue], first: Size, end: Size, now: Instant) -> Stage {
  require first < end <= cues.size

  claim every lamp: Lamp { result.final_level(lamp) == played(cues, end, lamp) }

  var look = look_after(cues, first + 1)
  var stage = Stage { phases: [@phases[@phase_index(now)].followed_by(cues[first], look, now)] }
  for at in first + 1..end {
    invariant every lamp: Lamp { look[lamp] == played(cues, at, lamp) }

    previous = stage.phases[stage.phases.size - 1]

    // The millisecond of rest lets a cue that takes no time be seen, and so be checked.
    start = if cues[at].follow is some(wait) {
      previous.start + wait
    } else {
      stage.settles_at() + 1
    }

    look = cues[at].applied_to(look)
    stage.phases.push(previous.followed_by(cues[at], look, start))
  }

  stage
}

// This aims at the cue's complete look and not just its changes, since a blind edit may have left
// the stage out of date. A lamp that's already heading for the right level keeps its fade.
fn Phase.followed_by(self, cue: Cue, look: Look, start: Instant) -> Phase {
  claim every lamp: Lamp { result.fades[lamp].to == look[lamp] }

  var fades = @fades
  for lamp in 0..lamp_count {
    if @fades[lamp].to == look[lamp] { continue }
    (from, to) = (@fades[lamp].level_at(start), look[lamp])
    fades[lamp] = Fade { from, to, start, length: if to > from { cue.up } else { cue.down } }
  }

  Phase { start, cue: cue.number, fades }
}

// ## Jumping

// Goes to the look that the first `count` cues leave, and stays there. Every lamp takes the same
// time, so the load never rises above the higher of where it begins and where it ends.
pub fn Stage.jump(self, cues: [Cue], count: Size, length: Millis, now: Instant) -> Stage {
  require count <= cues.size

  claim every lamp: Lamp { result.final_level(lamp) == played(cues, count, lamp) }

  (from, to) = (@levels_at(now), look_after(cues, count))
  var fades: Fades = [at_rest(0); lamp_count]
  for lamp in 0..lamp_count {
    fades[lamp] = Fade { from: from[lamp], to: to[lamp], start: now, length }
  }

  Stage { phases: [Phase { start: now, cue: cues[..count].last()?.number, fades }] }
}

// Jumping to a cue gives the same final levels as playing there from the beginning.
pub proof fn jumping_matches_playing(
  stage: Stage,
  cues: [Cue],
  count: Size,
  length: Millis,
  now: Instant,
  lamp: Lamp,
) {
  require count <= cues.size

  claim if run_through(cues[..count]) returns from_the_top {
    stage.jump(cues, count, length, now).final_level(lamp) == from_the_top.final_level(lamp)
  }
}
