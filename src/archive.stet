// The copy of the show that's on disk. It's read only at startup, so the stage never depends on it.
import error
import server/rules
import server/saved_state
import server/store
import ./desk { Desk, Mode }
import ./rig { Rig }
import ./sheet { Sheet }

// All of the desk but its stage.
pub type Show { rig: Rig = Rig.new(), sheet: Sheet = Sheet.new(), mode: Mode = :rehearsal }

pub Show is store.Tables

pub Show is saved_state.Stored {
  // It only ever copies the desk, which keeps the rules.
  fn rules(_before: Show, _after: Show, edit _tx: saved_state.Tx) {}
}

pub const database = saved_state.Database<Show>.new()

// If `is_certain`, the disk is as it was. Otherwise a restart may bring the change back.
pub data Unsaved { is_certain: Bool }

pub fn load() -> Desk { database.state().to_desk() }

// Returns once a restart would bring back this desk's rig, cues and mode.
pub fn save(desk: Desk) {
  claim if succeeds { saved_state.Database.change returned _ }

  database.change(rules.no_caller(), (show, _) => show.copy_from(desk)) catch error.Error(failure) {
    Log.line("can't save a change: {failure}")
    fail Unsaved { is_certain: failure.had_no_effect() }
  }
}

fn Show.to_desk(self) -> Desk {
  claim identical(result.rig, @rig) and result.mode == @mode
  claim if @sheet.is_valid() {
    result.sheet.is_valid() and result.sheet.in_order() == @sheet.in_order()
  }

  var sheet = Sheet.new()
  sheet.copy_from(@sheet)
  Desk.restore(@rig, sheet, @mode)
}

fn Show.copy_from(edit self, desk: Desk) {
  claim identical(@rig, desk.rig) and @mode == desk.mode
  claim if (old @sheet).is_valid() and desk.sheet.is_valid() {
    @sheet.is_valid() and @sheet.in_order() == desk.sheet.in_order()
  }

  (@rig, @mode) = (desk.rig, desk.mode)
  @sheet.copy_from(desk.sheet)
}
