// Words what the desk has to say. A reply doesn't include its last line ending.
import ./archive { Unsaved }
import ./cues { Cue }
import ./desk { Command, Desk, RefusedGo }
import ./holds { Holds }
import ./protocol { BadLevel, Misuse, Query }
import ./refusal { Refusal }
import ./rig { Rig, Source }
import ./safety { HeavyLook, Overload, Reading }
import ./sheet { Edit, Sheet }
import ./stage { run_through }
import ./units { CueNumber, Hundredths, Instant, Lamp, lamp_count, Look, Seconds, Watts }

// ## Requests that are accepted

pub fn to_query(desk: Desk, query: Query, now: Instant) -> Text {
  match query {
    :rig => listing(rig_lines(desk.rig))
    :levels => levels(desk, now)
    :held => held_line(desk.holds)
  }
}

pub fn to_look(desk: Desk, number: CueNumber) -> Text {
  desk.sheet.check_exists(number)
  all_cues = desk.sheet.cues()
  look = cues.look_after(all_cues, cues.count_through(all_cues, number))
  "LOOK {look_text(desk.rig, number, look)}"
}

// This reply can take megabytes, so it's handed over a line at a time.
pub fn to_cues<E>(sheet: Sheet, send_line: fn(Str) fails E) {
  send_line(list_heading(sheet.size()))
  sheet.each_cue(cue => send_line(cue_line(cue)))
}

pub fn to_check(rig: Rig, all_cues: [Cue]) -> Text {
  show = run_through(all_cues)
  peaks = rig.feeds().map(feed => check_line(safety.measure(feed, show, 0)))
  listing(peaks + safety.heavy_looks(all_cues, rig).map(heavy => "OVER {heavy_look_text(heavy)}"))
}

// Takes the desk as the command left it.
pub fn to_command(desk: Desk, command: Command) -> Text {
  if command is :operate(_) { "OK {stage_text(desk, desk.output.settles_at())}" } else { "OK" }
}

pub fn levels(desk: Desk, now: Instant) -> Text { "LEVELS {stage_text(desk, now)}" }

pub fn question(proposed: Edit) -> Text {
  "ASK carry this forward (TRACK), change cue {cue_text(proposed.number)} alone (ONLY), or CANCEL?"
}

// ## Refusals

// A typo is a line that doesn't begin with a command.
pub data Refused { reply: Text, is_typo: Bool }

// Runs a request, and words any refusal that it fails with. Other failures are passed on.
pub fn catch_refusal<E>(
  request: fn() fails Refusal | Misuse | BadLevel | Overload | RefusedGo | HeavyLook | Unsaved | E,
) -> Refused? {
  request() catch e {
    reason: Text = match e {
      Refusal(refusal) => "{refusal.name}: {refusal.explanation}"
      Misuse(misuse) => "usage: {misuse.verb.usage}"
      BadLevel(level) => "bad_level: {level.explanation}"
      Overload(overload) => "overload: {reading_text(overload.reading)}"
      RefusedGo(go) => "overload: {reading_text(go.reading)}; {advice_text(go)}"
      HeavyLook(heavy) => "overload: {heavy_look_text(heavy)}"
      Unsaved { is_certain: true } => "unsaved: the change wasn't saved"
      Unsaved(_) => "unsaved: the change may not be saved"
      else => fail e
    }

    return Refused { reply: "ERR {reason}", is_typo: e is Refusal(:unknown) }
  }

  none
}

fn advice_text(refused: RefusedGo) -> Text {
  advice = match refused.advice {
    :wait => "wait, or"
    :release => "RELEASE, or"
    :only_jump => "waiting won't help,"
  }

  "{advice} JUMP {cue_text(refused.cue)}"
}

// ## Parts of replies

fn list_heading(size: Size) -> Text { "LIST {size}" }

fn listing(lines: [Text]) -> Text {
  var reply = list_heading(lines.size)
  for line in lines { reply.add("\n{line}") }

  reply
}

// Each line is the command that would set up that part of the rig.
fn rig_lines(rig: Rig) -> List<Text> {
  var lines = List<Text>()
  if rig.supply is some(limit) { lines.push("SUPPLY {limit}") }
  for circuit in rig.circuits { lines.push("CIRCUIT {circuit.name} {circuit.limit}") }
  for fixture in rig.fixtures {
    lines.push("PATCH {lamp_text(fixture.lamp)} {fixture.circuit} {fixture.watts}")
  }

  lines
}

fn cue_line(cue: Cue) -> Text {
  var line = "CUE {cue_text(cue.number)} up {seconds_text(cue.up)} down {seconds_text(cue.down)}"
  if cue.follow is some(wait) { line.add(" follow {seconds_text(wait)}") }
  for lamp in 0..lamp_count {
    if cue.changes[lamp] is some(level) { line.add(" {lamp_text(lamp)}={level}") }
  }

  line
}

fn held_line(holds: Holds) -> Text {
  var line = "HELD"
  for lamp in 0..lamp_count {
    if holds.fades[lamp] is some(fade) { line.add(" {lamp_text(lamp)}={fade.to}") }
  }

  line
}

fn check_line(reading: Reading) -> Text {
  "{if reading.is_overload() { "OVER" } else { "FITS" }} {reading_text(reading)}"
}

fn reading_text(reading: Reading) -> Text {
  Reading { source, limit, demand } = reading
  amount = "{source_text(source)} peaks at {load_text(demand.centiwatts, limit)}"
  cue = demand.cue else return amount
  "{amount}, {seconds_text(demand.millis_into_cue)} s into cue {cue_text(cue)}"
}

fn heavy_look_text(heavy: HeavyLook) -> Text {
  HeavyLook { cue, source, limit, centiwatts } = heavy
  "cue {cue_text(cue)} holds {source_text(source)} at {load_text(centiwatts, limit)}"
}

fn source_text(source: Source) -> Text {
  match source {
    :circuit(circuit) => "circuit {circuit}"
    :supply => "supply"
  }
}

fn load_text(centiwatts: Int, limit: Watts) -> Text {
  "{Hundredths.units(centiwatts).text().without_trailing_zeros()} W of {limit} W"
}

fn stage_text(desk: Desk, time: Instant) -> Text {
  stage = desk.output
  look_text(desk.rig, stage.cue_at(time), stage.levels_at(time))
}

// The cue's number, and then the level of every patched lamp.
fn look_text(rig: Rig, cue: CueNumber?, look: Look) -> Text {
  var text = cue.map(number => cue_text(number)) else "out"
  for fixture in rig.fixtures { text.add(" {lamp_text(fixture.lamp)}={look[fixture.lamp]}") }

  text
}

fn cue_text(number: CueNumber) -> Text { number.text().without_trailing_zeros() }

fn seconds_text(millis: Int) -> Text { Seconds.units(millis).text().without_trailing_zeros() }

fn lamp_text(lamp: Lamp) -> Text { "{lamp + 1}" }
