// The lighting desk: the state that all connections share, and every way to change it.
import server/saved_state
import server/store
import ./rig { Circuit, Rig }

pub type Desk { pub readonly rig: Rig = Rig.new() }

pub Desk is store.Tables

pub const database = saved_state.Database<Desk>.new()

pub Desk is saved_state.Stored {
  fn rules(_before: Desk, _after: Desk, edit _tx: saved_state.Tx) {}
}

pub type Command = wire(Circuit)

pub fn Desk.run(edit self, command: Command) {
  match command {
    :wire(circuit) => @rig.wire(circuit)
  }
}
