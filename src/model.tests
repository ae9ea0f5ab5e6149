// Compares the console, by its protocol alone, with a slow one that's written from the brief. The
// model keeps every cue's complete look, and steps through fades a millisecond at a time.
import ./booth { Booth }
import ./desk { Desk }

type Lamp = Int where 0 <= it < 3
type Number = Int where 1 <= it <= 5
type Quarters = Int where 0 <= it <= 4  // Few levels, so that they often coincide.
type Tick = Int where 0 <= it <= 6      // In milliseconds.

type Look = [Int; 3]

fn look_text(look: Look) -> Text { "1={look[0]} 2={look[1]} 3={look[2]}" }

// ## Editing

type Edit = set(Lamp, Quarters) | keep(Lamp) | delete

data ModelCue { number: Int, look: Look, touches: [Bool; 3] = [false; 3] }

fn look_before(show: [ModelCue], at: Int) -> Look { show.get(at - 1)?.look else [0; 3] }

// From `first` on, an untouched lamp either takes its new earlier level, or has to be touched.
fn reconcile(edit show: List<ModelCue>, first: Int, carries: Bool) {
  for at in first..show.size {
    earlier = look_before(show, at)
    for lamp in 0..3 {
      if show[at].touches[lamp] or show[at].look[lamp] == earlier[lamp] { continue }
      if carries { show[at].look[lamp] = earlier[lamp] } else { show[at].touches[lamp] = true }
    }
  }
}

// Returns the line that makes the same edit, or none if there's no such cue to delete.
fn apply(edit show: List<ModelCue>, number: Int, change: Edit, carries: Bool) -> Text? {
  at = show.count(cue => cue.number < number)
  is_new = not show.any(cue => cue.number == number)
  earlier = look_before(show, at)
  (lamp, level) = match change {
    :set(lamp, quarters) => (lamp, 25 * quarters)
    :keep(lamp) => (lamp, earlier[lamp])
    :delete => {
      if is_new { return none }
      _ = show.remove(at)
      reconcile(edit show, at, carries)
      return "DELETE {number}"
    }
  }

  if is_new { show.insert(at, ModelCue { number, look: earlier }) }
  show[at].look[lamp] = level
  show[at].touches[lamp] = change is :set(_, _)
  reconcile(edit show, at + 1, carries)
  setting: Text = if change is :keep(_) { "keep" } else { "{level}" }
  "{if is_new { "RECORD" } else { "SET" }} {number} {lamp + 1}={setting}"
}

test "after any edits, playing and jumping give the model's looks" (
  edits: List<(Number, Edit, Bool)>,
) {
  var booth = Booth(["CIRCUIT strong 3000", "PATCH 1-3 strong 1000"]), show = List<ModelCue>()
  for (number, change, carries) in edits {
    line = apply(edit show, number, change, carries) else continue
    booth.run([line, if carries { "TRACK" } else { "ONLY" }])
    for cue in show {
      expect booth.send("LOOK {cue.number}") == "LOOK {cue.number} {look_text(cue.look)}"
    }
  }

  expect booth.send("LEVELS") == "LEVELS out 1=0 2=0 3=0"
  for cue in show {
    booth.run(["GO"])
    booth.wait(3s)
    expect booth.send("LEVELS") == "LEVELS {cue.number} {look_text(cue.look)}"
  }

  expect booth.send("GO") == "ERR end_of_show"
  for cue in reverse show {
    booth.run(["JUMP {cue.number}"])
    expect booth.send("LEVELS") == "LEVELS {cue.number} {look_text(cue.look)}"
  }
}

// Gives a cue this look, and touches just the lamps that have to change for that.
fn record_look(edit show: List<ModelCue>, number: Int, look: Look, carries: Bool) {
  at = show.count(cue => cue.number < number)
  if show.get(at)?.number != number {
    show.insert(at, ModelCue { number, look: look_before(show, at) })
  }

  for lamp in 0..3 {
    if show[at].look[lamp] != look[lamp] { show[at].touches[lamp] = true }
  }

  show[at].look = look
  reconcile(edit show, at + 1, carries)
}

fn cue_line(cue: ModelCue) -> Text {
  var line = "CUE {cue.number} up 3 down 3"
  for lamp in 0..3 {
    if cue.touches[lamp] { line.add(" {lamp + 1}={cue.look[lamp]}") }
  }

  line
}

fn edit_elsewhere(edit booth: Booth, edit show: List<ModelCue>, edits: [(Number, Edit, Bool)]) {
  for (number, change, carries) in edits {
    line = apply(edit show, number, change, carries) else continue
    booth.run_elsewhere([line, if carries { "TRACK" } else { "ONLY" }])
  }
}

test "whatever is edited before the answer, recording the stage gives the model's cues" (
  earlier: [(Number, Edit, Bool); 8],
  on_stage: [Quarters; 3],
  number: Number,
  meanwhile: [(Number, Edit, Bool); 3],
  carries: Bool,
) {
  var booth = Booth(["CIRCUIT strong 3000", "PATCH 1-3 strong 1000"]), show = List<ModelCue>()
  edit_elsewhere(edit booth, edit show, earlier)
  look = [25 * on_stage[0], 25 * on_stage[1], 25 * on_stage[2]]
  existed = show.any(cue => cue.number == number)
  booth.run(["AT {look_text(look)}", "{if existed { "SET" } else { "RECORD" }} {number} STAGE"])
  booth.run(["OUT"])
  edit_elsewhere(edit booth, edit show, meanwhile)

  reply = booth.send(if carries { "TRACK" } else { "ONLY" })
  if existed == show.any(cue => cue.number == number) {
    expect reply == "OK"
    expect booth.send("LOOK {number}") == "LOOK {number} {look_text(look)}"
    record_look(edit show, number, look, carries)
  } else {
    expect reply == if existed { "ERR no_cue" } else { "ERR cue_exists" }
  }

  expect booth.send("CUES").lines()[1..].join("\n") == show.map(cue => cue_line(cue)).join("\n")
}

// ## Fading

// Lamps 1 and 2 share a circuit, and lamp 3 has one to itself.
const wiring: List<Text> = [
  "SUPPLY 1700", "CIRCUIT left 1200", "CIRCUIT right 900",
  "PATCH 1 left 1000", "PATCH 2 left 650", "PATCH 3 right 900",
]

data TimedCue { changes: [Quarters?; 3], up: Tick, down: Tick, follow: Tick? }

// Levels are in sixtieths of a percent, which every fade's length divides.
data Dimmer { level: Int = 0, target: Int = 0, step: Int = 0, ticks_left: Int = 0 }

fn Dimmer.aim(edit self, percent: Int, cue: TimedCue) {
  if @target == 60 * percent { return }
  @target = 60 * percent
  @level -= @level % 60
  @ticks_left = if @target > @level { cue.up } else { cue.down }
  if @ticks_left == 0 { @level = @target } else { @step = (@target - @level) / @ticks_left }
}

// Sets off from this dimmer's whole percent, even if it's already heading for that level.
fn Dimmer.sent_to(self, percent: Int, length: Int) -> Dimmer {
  (level, target) = (@level / 60 * 60, 60 * percent)
  if length == 0 { return Dimmer { level: target, target } }
  Dimmer { level, target, step: (target - level) / length, ticks_left: length }
}

fn Dimmer.tick(edit self) {
  if @ticks_left == 0 { return }
  @level += @step
  @ticks_left -= 1
}

fn overloads(dimmers: [Dimmer]) -> Bool {
  left = 1_000 * dimmers[0].level + 650 * dimmers[1].level
  left > 1_200 * 6_000 or left + 900 * dimmers[2].level > 1_700 * 6_000
}

fn show_of(cues: [TimedCue]) -> List<ModelCue> {
  var show = List<ModelCue>()
  for at, cue in cues {
    for lamp in 0..3 {
      change: Edit = if cue.changes[lamp] is some(level) { :set(lamp, level) } else { :keep(lamp) }
      _ = apply(edit show, at + 1, change, true)
    }
  }

  show
}

// The first limit that a cue's finished look breaks. Lamp 3 can't overload its own circuit.
fn look_overload(cue: ModelCue) -> Text? {
  left = F64(1_000 * cue.look[0] + 650 * cue.look[1]) / 100.0
  total = left + F64(9 * cue.look[2])
  if left > 1_200.0 {
    return "cue {cue.number} holds circuit left at {left} W of 1200 W"
  }

  if total > 1_700.0 {
    return "cue {cue.number} holds supply at {total} W of 1700 W"
  }

  none
}

fn Booth.record_timed(edit self, cues: [TimedCue]) {
  for at, cue in cues {
    var line = "{at + 1}"
    for lamp, change in cue.changes {
      if change is some(quarters) { line.add(" {lamp + 1}={25 * quarters}") }
    }

    @record([line])
    @run(["TIME {at + 1} 0.00{cue.up} 0.00{cue.down}"])
    if cue.follow is some(wait) { @run(["FOLLOW {at + 1} 0.00{wait}"]) }
  }
}

test "a show is refused exactly when playing it, or holding any look, would overload" (
  cues: [TimedCue; 5],
) {
  // The show is played on wiring that can take anything, to see what it would draw.
  var weak = Booth(wiring), strong = Booth(wiring)
  strong.run(["SUPPLY off", "CIRCUIT left 9000"])
  weak.record_timed(cues)
  strong.record_timed(cues)

  var dimmers = [Dimmer {}; 3], has_overloaded = false
  for at, cue in cues {
    if at == 0 or cue.follow is none { strong.run(["GO"]) }
    for lamp, change in cue.changes {
      if change is some(quarters) { dimmers[lamp].aim(25 * quarters, cue) }
    }

    for _ in 0..(cues.get(at + 1)?.follow else 7) {
      look = [dimmers[0].level / 60, dimmers[1].level / 60, dimmers[2].level / 60]
      expect strong.send("LEVELS") == "LEVELS {at + 1} {look_text(look)}"
      if overloads(dimmers) { has_overloaded = true }
      for edit dimmer in dimmers { dimmer.tick() }

      if overloads(dimmers) { has_overloaded = true }
      strong.wait(1ms)
    }
  }

  heavy = show_of(cues).filter_map(cue => look_overload(cue))
  expect weak.send("CHECK").lines()[4..].join("\n") == heavy.map(line => "OVER {line}").join("\n")

  reply = weak.send("PERFORM")
  if has_overloaded {
    expect reply.starts_with("ERR overload") and reply.contains(" peaks at ")
  } else {
    expect reply == if heavy.first() is some(line) { "ERR overload: {line}" } else { "OK" }
  }
}

// ## Stepping in during a fade

type Position = Int where 0 <= it < 4
type Power = Int where 1 <= it <= 8  // In units of 250 W, so that loads often meet limits exactly.

type Action =
  | go
  | jump(Position, Tick)
  | out
  | hold(Lamp, Quarters, Tick)
  | release(Lamp?)
  | set(Position, Lamp, Quarters, carries: Bool, is_live: Bool)
  | set_stage(Position, carries: Bool, is_live: Bool)
  | time(Position, up: Tick, down: Tick)
  | follow(Position, Tick?)
  | supply(Power)
  | circuit(Side, Power)
  | patch(Lamp, Side, Power)

type Side = left | right

data Wiring {
  supply: Int = 2_250,
  limits: [Int; 2] = [1_500, 1_000],
  lamps: [(Side, Int); 3] = [(:left, 1_000), (:left, 750), (:right, 1_000)],
}

fn Wiring.feeds(self, dimmers: [Dimmer]) -> Bool {
  var loads = [0, 0]
  for lamp, (side, watts) in @lamps { loads[Int(side)] += watts * dimmers[lamp].level }

  // A load counts in whole hundredths of a watt.
  [(loads[0], @limits[0]), (loads[1], @limits[1]), (loads.sum(), @supply)].all(
    ((load, limit)) => load / 60 <= 100 * limit
  )
}

// A cue that's been fired, and starts `wait` after the one before it.
data Fired { number: Int, look: Look, timing: TimedCue, wait: Int }

data Theater {
  show: List<ModelCue>,
  timings: [TimedCue; 4],
  wiring: Wiring = Wiring {},
  dimmers: [Dimmer; 3] = [Dimmer {}; 3],  // As the cues have them.
  held: [Dimmer?; 3] = [none; 3],
  on_stage: Int = 0,  // A cue's number, or 0 before the first.
  waiting: List<Fired> = [],
  is_performing: Bool = false,
}

fn Theater.new(timings: [TimedCue; 4]) -> Theater { Theater { show: show_of(timings), timings } }

fn Theater.lamps(self) -> List<Dimmer> {
  List.filled_by(3, lamp => @held[lamp] else @dimmers[lamp])
}

fn Theater.without_holds(self) -> Theater { Theater { ..self, held: [none; 3] } }

fn Theater.start_due_cues(edit self) {
  while @waiting.first()?.wait == 0 {
    cue = @waiting.remove(0)
    @on_stage = cue.number
    for lamp in 0..3 { @dimmers[lamp].aim(cue.look[lamp], cue.timing) }
  }
}

// Lets a millisecond pass, and returns whether the load fitted the wiring throughout.
fn Theater.tick(edit self) -> Bool {
  fits_at_first = @wiring.feeds(@lamps())
  for lamp in 0..3 {
    @dimmers[lamp].tick()
    if edit @held[lamp] is some(dimmer) { dimmer.tick() }
  }

  fits = fits_at_first and @wiring.feeds(@lamps())
  if not @waiting.is_empty() { @waiting[0].wait -= 1 }
  @start_due_cues()
  fits
}

fn Theater.jump(edit self, number: Int, length: Int) {
  (@on_stage, @waiting) = (number, [])
  for lamp, percent in look_before(@show, number) {
    @dimmers[lamp] = @lamps()[lamp].sent_to(percent, length)
  }
}

fn Theater.go(edit self) {
  @waiting = []
  for at in @on_stage..4 {
    wait = if at == @on_stage { 0 } else { @timings[at].follow else break }
    @waiting.push(Fired { number: at + 1, look: @show[at].look, timing: @timings[at], wait })
  }

  @start_due_cues()
}

// Acts whatever the load, and returns the lines that ask the console for the same.
fn Theater.act(edit self, action: Action) -> List<Text> {
  match action {
    :go => {
      @go()
      ["GO"]
    }
    :jump(at, length) => {
      @jump(at + 1, length)
      @held = [none; 3]
      ["JUMP {at + 1} 0.00{length}"]
    }
    :out => {
      @jump(0, 0)
      @held = [none; 3]
      ["OUT"]
    }
    :hold(lamp, quarters, length) => {
      @held[lamp] = @lamps()[lamp].sent_to(25 * quarters, length)
      ["AT {lamp + 1}={25 * quarters} IN 0.00{length}"]
    }
    :release(some(lamp)) => {
      @held[lamp] = none
      ["RELEASE {lamp + 1}"]
    }
    :release(none) => {
      @held = [none; 3]
      ["RELEASE"]
    }
    :set(at, lamp, quarters, carries, is_live) => {
      line = apply(edit @show, at + 1, :set(lamp, quarters), carries) else panic("SET has a line")
      if is_live {
        @jump(at + 1, 0)
        @held[lamp] = none
      }

      [if is_live { "LIVE" } else { "BLIND" }, line, if carries { "TRACK" } else { "ONLY" }]
    }
    :set_stage(at, carries, is_live) => {
      record_look(edit @show, at + 1, @look(), carries)
      if is_live {
        @jump(at + 1, 0)
        @held = [none; 3]
      }

      line = "SET {at + 1} STAGE"
      [if is_live { "LIVE" } else { "BLIND" }, line, if carries { "TRACK" } else { "ONLY" }]
    }
    :time(at, up, down) => {
      @timings[at] = TimedCue { ..@timings[at], up, down }
      ["TIME {at + 1} 0.00{up} 0.00{down}"]
    }
    :follow(at, wait) => {
      @timings[at].follow = wait
      ["FOLLOW {at + 1} {wait.map(ticks => "0.00{ticks}") else "off"}"]
    }
    :supply(power) => {
      @wiring.supply = 250 * power
      ["SUPPLY {250 * power}"]
    }
    :circuit(side, power) => {
      @wiring.limits[Int(side)] = 250 * power
      ["CIRCUIT {side.name} {250 * power}"]
    }
    :patch(lamp, side, power) => {
      @wiring.lamps[lamp] = (side, 250 * power)
      ["PATCH {lamp + 1} {side.name} {250 * power}"]
    }
  }
}

fn Theater.look(self) -> Look {
  lamps = @lamps()
  [lamps[0].level / 60, lamps[1].level / 60, lamps[2].level / 60]
}

fn Theater.held_text(self) -> Text {
  var text = "HELD"
  for lamp in 0..3 {
    if @held[lamp] is some(dimmer) { text.add(" {lamp + 1}={dimmer.target / 60}") }
  }

  text
}

fn Theater.stage_text(self) -> Text {
  cue: Text = if @on_stage == 0 { "out" } else { "{@on_stage}" }
  "{cue} {look_text(@look())}"
}

// Where the stage ends up if it's left alone, or none if it overloads on the way.
fn Theater.settled(self) -> Theater? {
  var future = copy self
  for _ in 0..=4 * 6 {
    if not future.tick() { return none }
  }

  future
}

fn Theater.outcome(self) -> Text? { @settled()?.stage_text() }

// Whether the rest of the show fits with no lamp held, if each GO waits for the stage to rest.
fn Theater.plays_to_end(self) -> Bool {
  var future = @without_holds().settled() else return false
  if future.on_stage == 4 { return true }
  future.go()
  future.plays_to_end()
}

// A retime has to leave a performance playable from the top, and from here if it was before.
fn Theater.allows_retime(self, retimed: Theater) -> Bool {
  var from_the_top = copy retimed
  from_the_top.jump(0, 0)
  from_the_top.plays_to_end() and (retimed.plays_to_end() or not @plays_to_end())
}

fn Theater.advice(self) -> Text {
  is_moving = not @waiting.is_empty() or @dimmers.any(dimmer => dimmer.level != dimmer.target)
  "{if is_moving { "wait, or" } else { "waiting won't help," }} JUMP {@on_stage + 1}"
}

// Tries an action on both, which have to accept it or refuse it alike.
fn compare(edit booth: Booth, edit theater: Theater, action: Action) {
  var draft = copy theater, reply = ""
  for line in draft.act(action) { reply = booth.send(line) }

  var unheld = theater.without_holds()
  _ = unheld.act(action)
  fits_unheld = unheld.without_holds().outcome() is not none
  is_checked_retime = theater.is_performing and action is :time(_, _, _) | :follow(_, _)
  if action is :go and theater.on_stage == 4 {
    expect reply == "ERR end_of_show"
  } else if is_checked_retime and not theater.allows_retime(draft) {
    expect reply.starts_with("ERR overload") and not reply.contains(";")
  } else if fits_unheld and draft.outcome() is some(ending) {
    is_move = action is :go | :jump(_, _) | :out | :hold(_, _, _) | :release(_)
    expect reply == if is_move { "OK {ending}" } else { "OK" }
    theater = draft
  } else {
    expect reply.starts_with("ERR overload") and action is not :release(none)
    advice = if fits_unheld { "RELEASE, or JUMP {theater.on_stage + 1}" } else { theater.advice() }
    is_advised = action is :go and theater.is_performing
    expect (reply.cut_text("; ").1 else "") == if is_advised { advice } else { "" }
    if reply.contains("waiting won't help") {
      var later = copy booth
      later.wait(1h)
      expect later.send("GO") == reply
    }

    if reply.contains("RELEASE") {
      var released = copy booth
      released.run(["RELEASE", "GO"])
    }
  }

  expect booth.send("HELD") == theater.held_text()
}

// The same, and then compares the levels for a while.
fn compare_and_pause(edit booth: Booth, edit theater: Theater, action: Action, pause: Pause) {
  compare(edit booth, edit theater, action)
  expect booth.send("LEVELS") == "LEVELS {theater.stage_text()}"
  for _ in 0..pause {
    expect theater.tick()
    booth.wait(1ms)
    expect booth.send("LEVELS") == "LEVELS {theater.stage_text()}"
  }
}

fn booth_with(cues: [TimedCue]) -> Booth {
  var booth = Booth(["SUPPLY 2250", "CIRCUIT left 1500", "CIRCUIT right 1000"])
  booth.run(["PATCH 1 left 1000", "PATCH 2 left 750", "PATCH 3 right 1000"])
  booth.record_timed(cues)
  booth
}

type Pause = Int where 0 <= it <= 3

// Every other action is a GO, so that most of them come during a fade.
test "whenever anyone steps in, the console moves and refuses as the model does" (
  cues: [TimedCue; 4],
  steps: [(Pause, Action, Pause); 8],
) {
  var theater = Theater(cues), booth = booth_with(cues)
  for (before, chosen, after) in steps {
    compare_and_pause(edit booth, edit theater, :go, before)
    compare_and_pause(edit booth, edit theater, chosen, after)
  }
}

// An AT comes before each GO and each other action, so that most of them meet a held lamp.
test "with lamps held, the console moves and refuses as the model does" (
  cues: [TimedCue; 4],
  steps: [((Lamp, Quarters, Tick), Pause, Action?, Pause); 10],
) {
  var theater = Theater(cues), booth = booth_with(cues)
  for ((lamp, quarters, length), before, chosen, after) in steps {
    compare_and_pause(edit booth, edit theater, :hold(lamp, quarters, length), before)
    compare_and_pause(edit booth, edit theater, chosen else :go, after)
  }
}

// This skips PERFORM, since few of the shows that it accepts would ever have a GO refused.
test "in a performance, every refused GO gives the model's advice" (
  cues: [TimedCue; 4],
  steps: [((Lamp, Quarters, Tick)?, (Position, Tick)?, Pause); 12],
  uses_holds: Bool,
) {
  recorded = booth_with(cues).desk
  var booth = Booth { desk: Desk.restore(recorded.rig, recorded.sheet, :performance) }
  var theater = Theater { ..Theater(cues), is_performing: true }
  for (hold, jump, pause) in steps {
    if uses_holds and hold is some((lamp, quarters, length)) {
      compare(edit booth, edit theater, :hold(lamp, quarters, length))
    }

    action: Action = if jump is some((at, length)) { :jump(at, length) } else { :go }
    compare(edit booth, edit theater, action)
    for _ in 0..pause {
      expect theater.tick()
      booth.wait(1ms)
    }
  }
}

// ## Retiming in a performance

// Each cue crossfades to one lamp at full, which is all that the supply can feed. So the show fits
// at first, and many changes to its timing don't.
fn tight_performance(lit: [Lamp; 4]) -> (Booth, Theater) {
  var cues = [TimedCue { changes: [some(0); 3], up: 4, down: 4, follow: none }; 4]
  for at, lamp in lit { cues[at].changes[lamp] = 4 }

  var theater = Theater(cues), booth = booth_with(cues)
  compare(edit booth, edit theater, :supply(4))
  booth.run(["PERFORM"])
  (booth, Theater { ..theater, is_performing: true })
}

type Wait = Int where 0 <= it <= 2  // Short enough to cut the cue before short.

// A cue gets a new wait and then new times.
data Retime { at: Position, wait: Wait?, up: Tick, down: Tick }

fn Retime.actions(self) -> [Action; 2] { [:follow(@at, @wait), :time(@at, @up, @down)] }

test "in a performance, the console retimes and refuses as the model does" (
  lit: [Lamp; 4],
  steps: [(Action, Retime, Pause); 10],
) {
  var (booth, theater) = tight_performance(lit)
  for (chosen, retime, pause) in steps {
    is_move = chosen is :jump(_, _) | :out | :hold(_, _, _) | :release(_)
    compare(edit booth, edit theater, if is_move { chosen } else { :go })
    for action in retime.actions() { compare_and_pause(edit booth, edit theater, action, pause) }
  }
}

test "however a performance is retimed, a GO that waits for the stage to rest is accepted" (
  lit: [Lamp; 4],
  retimes: [[(Retime, Pause); 4]; 4],
) {
  var (booth, theater) = tight_performance(lit)
  for between_gos in retimes {
    reply = booth.send("GO")
    expect reply.starts_with("OK") or reply == "ERR end_of_show"
    for (retime, pause) in between_gos {
      for action in retime.actions() { _ = booth.send(theater.act(action)[0]) }

      booth.wait(1ms * pause)
    }

    booth.wait(1s)
  }

  expect booth.send("LEVELS") == "LEVELS 4 {look_text(theater.show[3].look)}"
}
