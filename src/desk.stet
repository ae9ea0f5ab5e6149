// The lighting desk: the state that all connections share, and every way to change it.
import server/saved_state
import server/store
import ./cues { Scope }
import ./refusal { Refusal }
import ./rig { Circuit, Fixture, Rig }
import ./sheet { Edit, Sheet }
import ./units { CircuitName, CueNumber, Lamp, Millis, Watts }

pub type Desk { pub readonly rig: Rig = Rig.new(), pub readonly sheet: Sheet = Sheet.new() }

pub Desk is store.Tables

pub const database = saved_state.Database<Desk>.new()

pub Desk is saved_state.Stored {
  fn rules(_before: Desk, _after: Desk, edit _tx: saved_state.Tx) {}
}

pub fn Desk.new() -> Desk { Desk {} }

pub type Command =
  | supply(Watts?)
  | wire(Circuit)
  | unwire(CircuitName)
  | patch(List<Fixture>)
  | unpatch(List<Lamp>)
  | edit_cue(Edit, Scope)
  | time(CueNumber, up: Millis, down: Millis)
  | follow(CueNumber, Millis?)

pub fn Desk.run(edit self, command: Command) {
  match command {
    :supply(limit) => @rig.supply = limit
    :wire(circuit) => @rig.wire(circuit)
    :unwire(name) => @rig.unwire(name)
    :patch(fixtures) => for fixture in fixtures { @rig.patch(fixture) }
    :unpatch(lamps) => @unpatch(lamps)
    :edit_cue(proposed, scope) => {
      @check_edit(proposed)
      @sheet.apply(proposed, scope)
    }
    :time(number, up, down) => @sheet.set_times(number, up, down)
    :follow(number, wait) => @sheet.set_follow(number, wait)
  }
}

pub fn Desk.check_edit(self, proposed: Edit) {
  @sheet.check(proposed)
  for lamp, setting in proposed.settings {
    if setting is :level(_) and not @rig.is_patched(lamp) { fail Refusal.unpatched }
  }
}

fn Desk.unpatch(edit self, lamps: [Lamp]) {
  if @sheet.cues().any(cue => lamps.any(lamp => cue.lights(lamp))) { fail Refusal.lamp_in_use }
  for lamp in lamps { @rig.unpatch(lamp) }
}
