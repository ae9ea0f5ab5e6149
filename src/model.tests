// Compares the console, by its protocol alone, with a slow one that's written from the brief. The
// model keeps every cue's complete look, and steps through fades a millisecond at a time.
import ./booth { Booth }

type Lamp = Int where 0 <= it < 3
type Number = Int where 1 <= it <= 5
type Quarters = Int where 0 <= it <= 4  // Few levels, so that they often coincide.
type Tick = Int where 0 <= it <= 6      // In milliseconds.

type Look = [Int; 3]

fn look_text(look: Look) -> Text { "1={look[0]} 2={look[1]} 3={look[2]}" }

// ## Editing

type Edit = set(Lamp, Quarters) | keep(Lamp) | delete

data ModelCue { number: Int, look: Look, touches: [Bool; 3] = [false; 3] }

fn look_before(show: [ModelCue], at: Int) -> Look { show.get(at - 1)?.look else [0; 3] }

// From `first` on, an untouched lamp either takes its new earlier level, or has to be touched.
fn reconcile(edit show: List<ModelCue>, first: Int, carries: Bool) {
  for at in first..show.size {
    earlier = look_before(show, at)
    for lamp in 0..3 {
      if show[at].touches[lamp] or show[at].look[lamp] == earlier[lamp] { continue }
      if carries { show[at].look[lamp] = earlier[lamp] } else { show[at].touches[lamp] = true }
    }
  }
}

// Returns the line that makes the same edit, or none if there's no such cue to delete.
fn apply(edit show: List<ModelCue>, number: Int, change: Edit, carries: Bool) -> Text? {
  at = show.count(cue => cue.number < number)
  is_new = not show.any(cue => cue.number == number)
  earlier = look_before(show, at)
  (lamp, level) = match change {
    :set(lamp, quarters) => (lamp, 25 * quarters)
    :keep(lamp) => (lamp, earlier[lamp])
    :delete => {
      if is_new { return none }
      _ = show.remove(at)
      reconcile(edit show, at, carries)
      return "DELETE {number}"
    }
  }

  if is_new { show.insert(at, ModelCue { number, look: earlier }) }
  show[at].look[lamp] = level
  show[at].touches[lamp] = change is :set(_, _)
  reconcile(edit show, at + 1, carries)
  setting: Text = if change is :keep(_) { "keep" } else { "{level}" }
  "{if is_new { "RECORD" } else { "SET" }} {number} {lamp + 1}={setting}"
}

test "after any edits, playing and jumping give the model's looks" (
  edits: List<(Number, Edit, Bool)>,
) {
  var booth = Booth(["CIRCUIT strong 3000", "PATCH 1-3 strong 1000"]), show = List<ModelCue>()
  for (number, change, carries) in edits {
    line = apply(edit show, number, change, carries) else continue
    booth.run([line, if carries { "TRACK" } else { "ONLY" }])
    for cue in show {
      expect booth.send("LOOK {cue.number}") == "LOOK {cue.number} {look_text(cue.look)}"
    }
  }

  expect booth.send("LEVELS") == "LEVELS out 1=0 2=0 3=0"
  for cue in show {
    booth.run(["GO"])
    booth.wait(3s)
    expect booth.send("LEVELS") == "LEVELS {cue.number} {look_text(cue.look)}"
  }

  expect booth.send("GO") == "ERR end_of_show"
  for cue in reverse show {
    booth.run(["JUMP {cue.number}"])
    expect booth.send("LEVELS") == "LEVELS {cue.number} {look_text(cue.look)}"
  }
}

// ## Fading

// Lamps 1 and 2 share a circuit, and lamp 3 has one to itself.
const wiring: [Str; 6] = [
  "SUPPLY 1700", "CIRCUIT left 1200", "CIRCUIT right 900",
  "PATCH 1 left 1000", "PATCH 2 left 650", "PATCH 3 right 900",
]

data TimedCue { changes: [Quarters?; 3], up: Tick, down: Tick, follow: Tick? }

// Levels are in sixtieths of a percent, which every fade's length divides.
data Dimmer { level: Int = 0, target: Int = 0, step: Int = 0, ticks_left: Int = 0 }

fn Dimmer.aim(edit self, percent: Int, cue: TimedCue) {
  if @target == 60 * percent { return }
  @target = 60 * percent
  @level -= @level % 60
  @ticks_left = if @target > @level { cue.up } else { cue.down }
  if @ticks_left == 0 { @level = @target } else { @step = (@target - @level) / @ticks_left }
}

fn Dimmer.tick(edit self) {
  if @ticks_left == 0 { return }
  @level += @step
  @ticks_left -= 1
}

fn overloads(dimmers: [Dimmer]) -> Bool {
  left = 1_000 * dimmers[0].level + 650 * dimmers[1].level
  left > 1_200 * 6_000 or left + 900 * dimmers[2].level > 1_700 * 6_000
}

fn Booth.record_timed(edit self, cues: [TimedCue]) {
  for at, cue in cues {
    var line = "{at + 1}"
    for lamp, change in cue.changes {
      if change is some(quarters) { line.add(" {lamp + 1}={25 * quarters}") }
    }

    @record([line])
    @run(["TIME {at + 1} 0.00{cue.up} 0.00{cue.down}"])
    if cue.follow is some(wait) { @run(["FOLLOW {at + 1} 0.00{wait}"]) }
  }
}

test "a show is refused exactly when playing it would overload" (cues: [TimedCue; 5]) {
  // The show is played on wiring that can take anything, to see what it would draw.
  var weak = Booth(wiring), strong = Booth(wiring)
  strong.run(["SUPPLY off", "CIRCUIT left 9000"])
  weak.record_timed(cues)
  strong.record_timed(cues)

  var dimmers = [Dimmer {}; 3], has_overloaded = false
  for at, cue in cues {
    if at == 0 or cue.follow is none { strong.run(["GO"]) }
    for lamp, change in cue.changes {
      if change is some(quarters) { dimmers[lamp].aim(25 * quarters, cue) }
    }

    for _ in 0..(cues.get(at + 1)?.follow else 7) {
      look = [dimmers[0].level / 60, dimmers[1].level / 60, dimmers[2].level / 60]
      expect strong.send("LEVELS") == "LEVELS {at + 1} {look_text(look)}"
      if overloads(dimmers) { has_overloaded = true }
      for edit dimmer in dimmers { dimmer.tick() }

      if overloads(dimmers) { has_overloaded = true }
      strong.wait(1ms)
    }
  }

  reply = weak.send("PERFORM")
  expect if has_overloaded { reply.starts_with("ERR overload") } else { reply == "OK" }
}
