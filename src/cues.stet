// Cues, and how levels carry forward through a list of them. A cue holds only its changes, and its
// look is the level of every lamp once it has finished.
import ./units { CueNumber, Lamp, lamp_count, Level, Look, Millis }

const default_fade = 3_000

// A lamp with no change keeps its earlier level.
pub type Changes = [Level?; lamp_count]

pub const no_changes: Changes = [none; lamp_count]

pub data Cue {
  number: CueNumber,
  changes: Changes = no_changes,
  up: Millis = default_fade,    // How long a lamp takes to get brighter.
  down: Millis = default_fade,  // How long a lamp takes to get dimmer.
  // If set, the cue starts by itself, this long after the one before starts.
  follow: Millis? = none,
}

// Whether an edit carries forward, or affects only its own cue.
pub type Scope = track | only

// A lamp's level after playing the first `count` cues in turn, starting from a dark stage.
pub spec fn played(cues: [Cue], count: Int, lamp: Lamp) -> Level {
  claim if none_lights(cues, lamp) { result == 0 }

  if not (1 <= count <= cues.size) { return 0 }
  cues[count - 1].changes[lamp] else played(cues, count - 1, lamp)
}

// Whether the cue at `a_at` in one list finishes with the same look as that at `b_at` in another.
pub spec fn looks_alike(a: [Cue], a_at: Int, b: [Cue], b_at: Int) -> Bool {
  every lamp: Lamp { played(a, a_at + 1, lamp) == played(b, b_at + 1, lamp) }
}

// Whether two cues are the same apart from their changes.
pub spec fn Cue.is_timed_like(self, other: Cue) -> Bool {
  @number == other.number and @up == other.up and @down == other.down and @follow == other.follow
}

// Whether two lists have the same cues with the same finished looks, however they're timed.
pub spec fn differ_only_in_timing(a: [Cue], b: [Cue]) -> Bool {
  a.size == b.size
    and every at in 0..a.size { a[at].number == b[at].number and looks_alike(a, at, b, at) }
}

// How many cues come before a number, which is the position of the cue that has it.
pub spec fn rank(cues: [Cue], number: CueNumber) -> Int { cues.count(cue => cue.number < number) }

// The same, but counting that cue too.
pub spec fn rank_through(cues: [Cue], number: CueNumber) -> Int {
  cues.count(cue => cue.number <= number)
}

pub fn count_before(cues: [Cue], number: CueNumber) -> Size {
  claim result == rank(cues, number)

  cues.count(cue => cue.number < number)
}

pub fn count_through(cues: [Cue], number: CueNumber) -> Size {
  claim result == rank_through(cues, number)

  cues.count(cue => cue.number <= number)
}

pub fn Cue.lights(self, lamp: Lamp) -> Bool { @changes[lamp] is some(level) and level > 0 }

pub spec fn none_lights(cues: [Cue], lamp: Lamp) -> Bool {
  every cue in cues { not cue.lights(lamp) }
}

pub fn Cue.applied_to(self, earlier: Look) -> Look {
  claim every lamp: Lamp { result[lamp] == (@changes[lamp] else earlier[lamp]) }

  var look = earlier
  for lamp in 0..lamp_count { look[lamp] = @changes[lamp] else earlier[lamp] }

  look
}

pub fn look_after(cues: [Cue], count: Size) -> Look {
  require count <= cues.size

  claim every lamp: Lamp { result[lamp] == played(cues, count, lamp) }

  var look = units.dark
  for at in 0..count { look = cues[at].applied_to(look) }

  look
}

// Replaces a cue's changes.
pub fn rewrite(edit cues: List<Cue>, at: Size, changes: Changes, scope: Scope) {
  require at < cues.size

  claim cues.size == old cues.size and cues[at].changes == changes
  claim every earlier in 0..at { cues[earlier] == (old cues)[earlier] }
  claim every later in at..cues.size { cues[later].is_timed_like((old cues)[later]) }

  // An edit to one cue only leaves every other cue's finished look unchanged.
  claim every other in 0..cues.size {
    if other < at or (other > at and scope is :only) { looks_alike(cues, other, old cues, other) }
  }

  // An edit that carries forward puts nothing in its own way.
  claim if scope is :track {
    every other in 0..cues.size { other == at or cues[other] == (old cues)[other] }
  }

  former_look = look_after(cues, at + 1)
  cues[at].changes = changes
  if scope is :only { shield(edit cues, at + 1, former_look) }
}

// Adds a cue, which will be at `at`.
pub fn insert(edit cues: List<Cue>, at: Size, cue: Cue, scope: Scope) {
  require at <= cues.size

  claim cues.size == old cues.size + 1 and cues[at] == cue
  claim every earlier in 0..at { cues[earlier] == (old cues)[earlier] }
  claim every later in at + 1..cues.size { cues[later].is_timed_like((old cues)[later - 1]) }
  claim every earlier in 0..at { looks_alike(cues, earlier, old cues, earlier) }
  claim match scope {
    :only => every later in at + 1..cues.size { looks_alike(cues, later, old cues, later - 1) }
    :track => cues.without(at) == old cues
  }

  former_look = look_after(cues, at)
  cues.insert(at, cue)
  if scope is :only { shield(edit cues, at + 1, former_look) }
}

pub fn delete(edit cues: List<Cue>, at: Size, scope: Scope) {
  require at < cues.size

  claim cues.size == old cues.size - 1
  claim every earlier in 0..at { cues[earlier] == (old cues)[earlier] }
  claim every later in at..cues.size { cues[later].is_timed_like((old cues)[later + 1]) }
  claim every earlier in 0..at { looks_alike(cues, earlier, old cues, earlier) }
  claim match scope {
    :only => every later in at..cues.size { looks_alike(cues, later, old cues, later + 1) }
    :track => cues == (old cues).without(at)
  }

  former_look = look_after(cues, at + 1)
  _ = cues.remove(at)
  if scope is :only { shield(edit cues, at, former_look) }
}

// Stops an edit from reaching the cue at `at`, if there is one, which used to start from
// `former_look`. It gains a change only where it needs one, so later edits still carry through it.
fn shield(edit cues: List<Cue>, at: Size, former_look: Look) {
  if at >= cues.size { return }
  cues[at].changes = restoring(cues[at].changes, look_after(cues, at), former_look)
}

fn restoring(changes: Changes, inherited: Look, wanted: Look) -> Changes {
  claim every lamp: Lamp {
    (result[lamp] else inherited[lamp]) == (changes[lamp] else wanted[lamp])
  }

  var restored = changes
  for lamp in 0..lamp_count {
    if changes[lamp] is none and inherited[lamp] != wanted[lamp] { restored[lamp] = wanted[lamp] }
  }

  restored
}
