// The theater's wiring, and the lamps that are plugged into it.
import server/store
import ./refusal { Refusal }
import ./units { CircuitName, Lamp, Watts }

const max_circuits = 512

pub data Circuit { name: CircuitName, limit: Watts }

// A lamp that's plugged in. It draws `watts` at full.
pub data Fixture { lamp: Lamp, circuit: CircuitName, watts: Watts }

// Anything that can be overloaded: one circuit, or the supply that feeds them all.
pub data Feed { source: Source, limit: Watts, fixtures: List<Fixture> }
pub type Source = circuit(CircuitName) | supply

pub type Rig {
  pub supply: Watts? = none,
  pub readonly circuits: List<Circuit> = [],
  pub readonly fixtures: List<Fixture> = [],
}
  // No two circuits share a name.
  // allow(slow-guard): there are at most 512 circuits
  claim every later in 0..@circuits.size {
    every earlier in 0..later { @circuits[earlier].name != @circuits[later].name }
  }
  // The lamps are in order, and none is patched twice.
  // allow(slow-guard): there are at most 512 lamps
  claim every later in 0..@fixtures.size {
    every earlier in 0..later { @fixtures[earlier].lamp < @fixtures[later].lamp }
  }
  // Every lamp's circuit exists.
  // allow(slow-guard): there are at most 512 of each
  claim every fixture in @fixtures {
    any circuit in @circuits { circuit.name == fixture.circuit }
  }

pub Rig is store.Row

pub fn Rig.new() -> Rig { Rig {} }

pub fn Rig.is_patched(self, lamp: Lamp) -> Bool { @fixtures.any(fixture => fixture.lamp == lamp) }

// A patched lamp counts once against the supply, and against exactly one circuit.
pub proof fn is_counted_once(rig: Rig, lamp: Lamp) {
  require rig.is_patched(lamp)

  claim rig.fixtures.count(fixture => fixture.lamp == lamp) == 1
  claim every fixture in rig.fixtures {
    rig.circuits.count(circuit => circuit.name == fixture.circuit) == 1
  }
}

// The lamps on a circuit. `feeds` finds them by itself, so that its claims can check it.
pub spec fn Rig.fixtures_on(self, circuit: Circuit) -> [Fixture] {
  @fixtures.filter(fixture => fixture.circuit == circuit.name)
}

pub fn Rig.feeds(self) -> List<Feed> {
  // Every circuit is there with just its own lamps, and so is the supply, with all of them.
  claim every circuit in @circuits {
    any feed in result {
      feed.limit == circuit.limit and feed.fixtures == @fixtures_on(circuit)
    }
  }

  claim if @supply is some(limit) {
    any feed in result { feed.limit == limit and feed.fixtures == @fixtures }
  }

  // There's nothing else.
  claim every feed in result {
    (@supply == feed.limit and feed.fixtures == @fixtures) or any circuit in @circuits {
      feed.limit == circuit.limit and feed.fixtures == @fixtures_on(circuit)
    }
  }

  var feeds = @circuits.map(circuit => Feed {
    source: :circuit(circuit.name),
    limit: circuit.limit,
    fixtures: @fixtures.filter(fixture => fixture.circuit == circuit.name),
  })

  if @supply is some(limit) {
    feeds.push(Feed { source: :supply, limit, fixtures: @fixtures })
  }

  feeds
}

// Adds a circuit, or changes the limit of one that's there.
pub fn Rig.wire(edit self, take circuit: Circuit) {
  claim if succeeds { @circuits.has(circuit) }
  claim every other in old @circuits { other.name == circuit.name or @circuits.has(other) }

  if @circuits.find_where(known => known.name == circuit.name) is some(at) {
    @circuits[at] = circuit
  } else {
    if @circuits.size >= max_circuits { fail Refusal.too_many_circuits }
    @circuits.push(circuit)
  }
}

pub fn Rig.unwire(edit self, name: CircuitName) {
  at = @circuits.find_where(circuit => circuit.name == name) else fail Refusal.no_circuit
  if @fixtures.any(fixture => fixture.circuit == name) { fail Refusal.circuit_in_use }
  _ = @circuits.remove(at)
}

// Plugs a lamp in, or moves one that's already plugged in.
pub fn Rig.patch(edit self, take fixture: Fixture) {
  claim succeeds == @circuits.any(circuit => circuit.name == fixture.circuit)
  claim if succeeds { @fixtures.has(fixture) }
  claim every other in old @fixtures { other.lamp == fixture.lamp or @fixtures.has(other) }

  if not @circuits.any(circuit => circuit.name == fixture.circuit) { fail Refusal.no_circuit }
  @fixtures.retain(other => other.lamp != fixture.lamp)
  @fixtures.push(fixture)
  @fixtures.sort_by(patched => patched.lamp)
}

pub fn Rig.unpatch(edit self, lamp: Lamp) {
  claim @fixtures == (old @fixtures).filter(fixture => fixture.lamp != lamp)

  if not @is_patched(lamp) { fail Refusal.unpatched }
  @fixtures.retain(fixture => fixture.lamp != lamp)
}
