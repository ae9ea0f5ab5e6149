// The copy of the show that's on disk. It's read only at startup, so the stage never depends on it.
import error
import server/mailbox
import server/rules
import server/saved_state
import server/store
import ./cues { Cue }
import ./desk { Desk, Mode }
import ./rig { Rig }
import ./sheet { max_cues, Sheet }
import ./units { CueNumber }

// The part of the desk that's saved. What's on stage and the held lamps aren't.
pub type Show { rig: Rig = Rig.new(), sheet: SavedCues = SavedCues {}, mode: Mode = :rehearsal }

// Each cue's key is its number in hundredths.
pub type SavedCues { rows: store.Table<Int, Cue> = store.Table(max_rows: max_cues) }

pub Show is store.Tables
pub SavedCues is store.Tables

pub Show is saved_state.Stored {
  // It only ever copies the desk, which keeps the rules.
  fn rules(_before: Show, _after: Show, edit _tx: saved_state.Tx) {}
}

pub const database = saved_state.Database<Show>.new()

// If `is_certain`, the disk is as it was. Otherwise a restart may bring the change back.
pub data Unsaved { is_certain: Bool }

pub fn load() -> Desk { database.state().to_desk() }

// Takes each desk that's to be saved from the stage's core to the disk's.
pub locked port Saves = mailbox.Mailbox<Frozen<Desk>, Outcome>

pub type Outcome = saved | unsaved(Unsaved)

// Returns once a restart would bring back this desk's rig, cues and mode. Only its own task waits.
pub fn save(desk: Frozen<Desk>) {
  claim if succeeds { mailbox.call<Frozen<Desk>, Outcome> returned :saved }

  outcome = mailbox.call(Saves, desk) catch error.Error(failure) { give_up(failure) }
  if outcome is :unsaved(unsaved) { fail unsaved }
}

// Runs on the disk's core until it's canceled. A panic in a save fails just that one.
pub fn answer_saves() {
  mailbox.serve_each(Saves, desk => {
    claim if result is :saved { saved_state.Database.change returned _ }

    database.change(
      rules.no_caller(),
      (show, _) => show.copy_from(desk),
    ) catch error.Error(failure) {
      return give_up(failure)
    }

    :saved
  })
}

fn give_up(failure: error.Error) -> Outcome {
  Log.line("can't save a change: {failure}")
  :unsaved(Unsaved { is_certain: failure.had_no_effect() })
}

fn Show.to_desk(self) -> Desk {
  claim identical(result.rig, @rig) and result.mode == @mode
  claim if @sheet.is_valid() { result.sheet.is_valid() and @sheet.matches(result.sheet) }

  Desk.restore(@rig, @sheet.to_sheet(), @mode)
}

fn Show.copy_from(edit self, desk: Desk) {
  claim identical(@rig, desk.rig) and @mode == desk.mode
  claim if (old @sheet).is_valid() and desk.sheet.is_valid() {
    @sheet.is_valid() and @sheet.matches(desk.sheet)
  }

  (@rig, @mode) = (desk.rig, desk.mode)
  @sheet.copy_from(desk.sheet)
}

fn SavedCues.to_sheet(self) -> Sheet {
  claim if @is_valid() { result.is_valid() and @matches(result) }

  list = @rows.all().values()
  prove list == @rows.entries().map(row => row.1)

  loaded = Sheet.of(list)
  proof if @is_valid() { sheet.lists_every_cue(loaded) }
  loaded
}

// Writes just the rows that differ.
fn SavedCues.copy_from(edit self, wanted: Sheet) {
  claim if (old self).is_valid() and wanted.is_valid() { @is_valid() and @matches(wanted) }

  proof if wanted.is_valid() { sheet.lists_every_cue(wanted) }
  former = @rows.all().values()
  for done, cue in former {
    invariant if (old self).is_valid() {
      @is_valid() and every number: CueNumber {
        @rows.row(number.units) is none
          or wanted.has(number)
          or any later in done..former.size { former[later].number == number }
      }
    }

    if not wanted.has(cue.number) { @rows.remove(cue.number.units) }
  }

  list = wanted.cues()
  for done, cue in list {
    invariant if (old self).is_valid() and wanted.is_valid() {
      @is_valid()
        and every number: CueNumber { @rows.row(number.units) is none or wanted.has(number) }
        and every saved in list[..done] { @rows.row(saved.number.units) == saved }
    }

    if @rows.get(cue.number.units) != cue { @rows.put(cue.number.units, cue) }
  }
}

spec fn SavedCues.is_valid(self) -> Bool {
  every key: Int {
    if @rows.row(key) is some(cue) { cue.number.units == key }
  }
}

spec fn SavedCues.matches(self, other: Sheet) -> Bool {
  every number: CueNumber { @rows.row(number.units) == other.cue(number) }
}
