// Words what the desk has to say. A reply doesn't include its last line ending.
import ./desk { Desk }
import ./protocol { Query }
import ./rig { Rig }
import ./units { Lamp }

pub fn to_query(desk: Desk, query: Query) -> Text {
  match query {
    :rig => listing(rig_lines(desk.rig))
  }
}

fn listing(lines: [Text]) -> Text {
  var reply = "LIST {lines.size}"
  for line in lines { reply.add("\n{line}") }

  reply
}

// Each line is the command that would set up that part of the rig.
fn rig_lines(rig: Rig) -> List<Text> {
  var lines = List<Text>()
  if rig.supply is some(limit) { lines.push("SUPPLY {limit}") }
  for circuit in rig.circuits { lines.push("CIRCUIT {circuit.name} {circuit.limit}") }
  for fixture in rig.fixtures {
    lines.push("PATCH {lamp_text(fixture.lamp)} {fixture.circuit} {fixture.watts}")
  }

  lines
}

fn lamp_text(lamp: Lamp) -> Text { "{lamp + 1}" }
