// The cue sheet, which is the saved cues, found by their numbers.
part proofs/sheet

import server/store
import ./cues { Changes, Cue, played, rank, rank_through, Scope }
import ./refusal { Refusal }
import ./units { CueNumber, Lamp, Level, Millis }

const max_cues = 1_000

// What an edit does to one lamp. With `keep`, the cue no longer changes it.
pub type Setting = level(Level) | keep
pub type Settings = Map<Lamp, Setting>

pub type Action = record | set | delete

// An edit that may affect later cues. To delete a cue, it needs no settings.
pub data Edit { action: Action, number: CueNumber, settings: Settings = Map() }

// Each cue's key is its number in hundredths.
pub type Sheet { rows: store.Table<Int, Cue> = store.Table(max_rows: max_cues) }

pub Sheet is store.Tables

pub fn Sheet.new() -> Sheet { Sheet {} }

// ## Terms for claims

pub spec fn Sheet.is_valid(self) -> Bool {
  every key: Int {
    if @rows.row(key) is some(cue) { cue.number.units == key }
  }
}

pub spec fn Sheet.cue(self, number: CueNumber) -> Cue? { @rows.row(number.units) }

pub spec fn Sheet.has(self, number: CueNumber) -> Bool { @cue(number) is not none }

pub spec fn Sheet.in_order(self) -> [Cue] { @rows.entries().map(row => row.1) }

// A lamp's level once every cue up to and including that number has finished.
pub spec fn Sheet.level(self, number: CueNumber, lamp: Lamp) -> Level {
  played(@in_order(), rank_through(@in_order(), number), lamp)
}

// ## Finding cues

pub fn Sheet.size(self) -> Size {
  claim result == @in_order().size

  @rows.size()
}

// In the order that they're played.
pub fn Sheet.cues(self) -> List<Cue> {
  claim result == @in_order()

  @rows.all().values()
}

// The same, without copying them all at once.
pub fn Sheet.each_cue<E>(self, visit: fn(Cue) fails E) {
  for row in @rows.all() { visit(row.value()) }
}

pub fn Sheet.check_exists(self, number: CueNumber) {
  if not @rows.has(number.units) { fail Refusal.no_cue }
}

// ## Editing

pub fn Sheet.check(self, proposed: Edit) {
  exists = @rows.has(proposed.number.units)
  match proposed.action {
    :record => {
      if exists { fail Refusal.cue_exists }
      if @rows.size() >= max_cues { fail Refusal.too_many_cues }
    }
    :set | :delete => if not exists { fail Refusal.no_cue }
  }
}

pub fn Sheet.apply(edit self, proposed: Edit, scope: Scope) {
  @check(proposed)
  Edit { action, number, settings } = proposed
  var edited = @cues()
  at = cues.count_before(edited, number)
  match action {
    :record => {
      cue = Cue { number, changes: with_settings(cues.no_changes, settings) }
      cues.insert(edit edited, at, cue, scope)
    }
    :set => cues.rewrite(edit edited, at, with_settings(edited[at].changes, settings), scope)
    :delete => {
      cues.delete(edit edited, at, scope)
      @rows.remove(number.units)
    }
  }

  for cue in edited {
    if @rows.get(cue.number.units) != cue { @rows.put(cue.number.units, cue) }
  }
}

fn with_settings(changes: Changes, settings: Settings) -> Changes {
  var updated = changes
  for lamp, setting in settings {
    updated[lamp] = match setting {
      :level(level) => level
      :keep => none
    }
  }

  updated
}

pub fn Sheet.set_times(edit self, number: CueNumber, up: Millis, down: Millis) {
  edit cue = @rows.get_to_edit(number.units) else fail Refusal.no_cue
  cue.up = up
  cue.down = down
}

pub fn Sheet.set_follow(edit self, number: CueNumber, follow: Millis?) {
  edit cue = @rows.get_to_edit(number.units) else fail Refusal.no_cue
  cue.follow = follow
}
