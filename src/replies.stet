// Words what the desk has to say. A reply doesn't include its last line ending.
import ./cues { Cue }
import ./desk { Desk }
import ./protocol { Query }
import ./rig { Rig }
import ./sheet { Edit }
import ./units { CueNumber, Lamp, lamp_count, Look, Seconds }

pub fn to_query(desk: Desk, query: Query) -> Text {
  match query {
    :rig => listing(rig_lines(desk.rig))
    :cues => listing(desk.sheet.cues().map(cue => cue_line(cue)))
    :look(number) => {
      look = cues.look_after(desk.sheet.cues(), desk.sheet.position(number) + 1)
      "LOOK {cue_text(number)}{levels_text(desk.rig, look)}"
    }
  }
}

pub fn question(proposed: Edit) -> Text {
  "ASK carry this forward (TRACK), change cue {cue_text(proposed.number)} alone (ONLY), or CANCEL?"
}

fn listing(lines: [Text]) -> Text {
  var reply = "LIST {lines.size}"
  for line in lines { reply.add("\n{line}") }

  reply
}

// Each line is the command that would set up that part of the rig.
fn rig_lines(rig: Rig) -> List<Text> {
  var lines = List<Text>()
  if rig.supply is some(limit) { lines.push("SUPPLY {limit}") }
  for circuit in rig.circuits { lines.push("CIRCUIT {circuit.name} {circuit.limit}") }
  for fixture in rig.fixtures {
    lines.push("PATCH {lamp_text(fixture.lamp)} {fixture.circuit} {fixture.watts}")
  }

  lines
}

fn cue_line(cue: Cue) -> Text {
  var line = "CUE {cue_text(cue.number)} up {seconds_text(cue.up)} down {seconds_text(cue.down)}"
  if cue.follow is some(wait) { line.add(" follow {seconds_text(wait)}") }
  for lamp in 0..lamp_count {
    if cue.changes[lamp] is some(level) { line.add(" {lamp_text(lamp)}={level}") }
  }

  line
}

// Gives the level of every patched lamp, each after a space.
fn levels_text(rig: Rig, look: Look) -> Text {
  rig.fixtures.map(fixture => " {lamp_text(fixture.lamp)}={look[fixture.lamp]}").join("")
}

fn cue_text(number: CueNumber) -> Text { number.text().without_trailing_zeros() }

fn seconds_text(millis: Int) -> Text { Seconds.units(millis).text().without_trailing_zeros() }

fn lamp_text(lamp: Lamp) -> Text { "{lamp + 1}" }
