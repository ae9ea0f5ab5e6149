// Words what the desk has to say. A reply doesn't include its last line ending.
import ./desk { Desk }
import ./protocol { Query }
import ./rig { Rig }

pub fn to_query(desk: Desk, query: Query) -> Text {
  match query {
    :rig => listing(rig_lines(desk.rig))
  }
}

fn listing(lines: [Text]) -> Text {
  var reply = "LIST {lines.size}"
  for line in lines { reply.add("\n{line}") }

  reply
}

// Each line is the command that would set up that part of the rig.
fn rig_lines(rig: Rig) -> List<Text> {
  rig.circuits.map(circuit => "CIRCUIT {circuit.name} {circuit.limit}")
}
