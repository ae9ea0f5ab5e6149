// The lighting desk: the state that all connections share, and every way to change it.
import server/saved_state
import server/store
import ./rig { Circuit, Fixture, Rig }
import ./units { CircuitName, Lamp, Watts }

pub type Desk { pub readonly rig: Rig = Rig.new() }

pub Desk is store.Tables

pub const database = saved_state.Database<Desk>.new()

pub Desk is saved_state.Stored {
  fn rules(_before: Desk, _after: Desk, edit _tx: saved_state.Tx) {}
}

pub fn Desk.new() -> Desk { Desk {} }

pub type Command =
  | supply(Watts?)
  | wire(Circuit)
  | unwire(CircuitName)
  | patch(List<Fixture>)
  | unpatch(List<Lamp>)

pub fn Desk.run(edit self, command: Command) {
  match command {
    :supply(limit) => @rig.supply = limit
    :wire(circuit) => @rig.wire(circuit)
    :unwire(name) => @rig.unwire(name)
    :patch(fixtures) => for fixture in fixtures { @rig.patch(fixture) }
    :unpatch(lamps) => for lamp in lamps { @rig.unpatch(lamp) }
  }
}
