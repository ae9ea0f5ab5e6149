// The theater's wiring, and the lamps that are plugged into it.
import server/store
import ./refusal { Refusal }
import ./units { CircuitName, Watts }

const max_circuits = 512

pub data Circuit { name: CircuitName, limit: Watts }

pub type Rig { pub readonly circuits: List<Circuit> = [] }

pub Rig is store.Row

pub fn Rig.new() -> Rig { Rig {} }

// Adds a circuit, or changes the limit of one that's there.
pub fn Rig.wire(edit self, take circuit: Circuit) {
  if @circuits.find_where(known => known.name == circuit.name) is some(at) {
    @circuits[at] = circuit
  } else {
    if @circuits.size >= max_circuits { fail Refusal.too_many_circuits }
    @circuits.push(circuit)
  }
}
