// The cue sheet, which is the show's cues, found by their numbers.
part proofs/sheet

import sorted { SortedMap }
import ./cues { Changes, Cue, played, rank, rank_through, Scope }
import ./refusal { Refusal }
import ./units { CueNumber, Lamp, lamp_count, Level, Look, Millis }

pub const max_cues = 1_000

// What an edit does to one lamp. With `keep`, the cue no longer changes it. With `reach`, the cue
// gets that level only if it would otherwise finish at another.
pub type Setting = level(Level) | keep | reach(Level)
pub type Settings = Map<Lamp, Setting>

// Reaching 0 needs no lamp, since no cue lights one that isn't patched.
pub fn Setting.needs_lamp(self) -> Bool {
  match self {
    :level(_) => true
    :keep => false
    :reach(level) => level > 0
  }
}

pub type Action = record | set | delete

// An edit that may affect later cues. To delete a cue, it needs no settings.
pub data Edit { action: Action, number: CueNumber, settings: Settings = Map() }

// The edit that has a cue finish on just this look, whatever the cues are when it's made.
pub fn Edit.reaching(action: Action, number: CueNumber, look: Look) -> Edit {
  claim result.action == action and result.number == number
  claim every lamp: Lamp { result.settings.get(lamp) == :reach(look[lamp]) }

  var settings: Settings = Map()
  for lamp in 0..lamp_count { settings[lamp] = :reach(look[lamp]) }

  Edit { action, number, settings }
}

// What TIME or FOLLOW gives a cue.
pub type Timing = fades(up: Millis, down: Millis) | follow(Millis?)

// Each cue's key is its number in hundredths. Copies of a sheet share their cues.
pub type Sheet { rows: SortedMap<Int, Frozen<Cue>> = SortedMap.new() }
  claim @rows.is_valid()

pub fn Sheet.new() -> Sheet { Sheet {} }

pub fn Sheet.of(list: [Cue]) -> Sheet {
  claim if is_ascending(list) { result.is_valid() and result.in_order() == list }

  var sheet = Sheet.new()
  sheet.put_all(list)
  sheet
}

// ## Terms for claims

pub spec fn Sheet.is_valid(self) -> Bool {
  every key: Int {
    if @rows.get(key) is some(cue) { cue.number.units == key }
  }
}

pub spec fn Sheet.in_order(self) -> [Cue] { @rows.entries().map(row => row.value.value) }

// A lamp's level once every cue up to and including that number has finished.
pub spec fn Sheet.level(self, number: CueNumber, lamp: Lamp) -> Level {
  played(@in_order(), rank_through(@in_order(), number), lamp)
}

// The level that the cue with that number starts from.
pub spec fn Sheet.level_before(self, number: CueNumber, lamp: Lamp) -> Level {
  played(@in_order(), rank(@in_order(), number), lamp)
}

// Whether `number` is the lowest cue above `current`, which is none before the first cue.
pub spec fn Sheet.is_next(self, number: CueNumber, current: CueNumber?) -> Bool {
  @is_ahead(number, current) and every other: CueNumber {
    if @is_ahead(other, current) { number <= other }
  }
}

pub spec fn Sheet.is_ahead(self, number: CueNumber, current: CueNumber?) -> Bool {
  @has(number) and if current is some(passed) { number > passed } else { true }
}

pub spec fn Sheet.position_after(self, current: CueNumber?) -> Int {
  if current is some(number) { rank_through(@in_order(), number) } else { 0 }
}

pub spec fn Sheet.leaves_off(self, lamp: Lamp) -> Bool { cues.none_lights(@in_order(), lamp) }

pub spec fn Sheet.allows(self, proposed: Edit) -> Bool {
  if proposed.action is not :record { return @has(proposed.number) }
  not @has(proposed.number) and @in_order().size < 1_000
}

// Whether this is the sheet `was`, with `cue` in place of the one that has its number.
pub spec fn Sheet.replaces_only(self, was: Sheet, number: CueNumber, cue: Cue) -> Bool {
  every each: CueNumber {
    @cue(each) == if each == number { some(cue) } else { was.cue(each) }
  }
}

// Whether this is the sheet `was`, with just that timing of just that cue changed.
pub spec fn Sheet.is_retime_of(self, was: Sheet, number: CueNumber, timing: Timing) -> Bool {
  cue = was.cue(number) else return false
  match timing {
    :fades(up, down) => @replaces_only(was, number, Cue { ..cue, up, down })
    :follow(follow) => @replaces_only(was, number, Cue { ..cue, follow })
  }
}

// Whether this has just the cues that `was` has, each with the same finished look.
pub spec fn Sheet.has_looks_of(self, was: Sheet) -> Bool {
  cues.differ_only_in_timing(@in_order(), was.in_order()) and every number: CueNumber {
    @has(number) == was.has(number)
      and every lamp: Lamp { @level(number, lamp) == was.level(number, lamp) }
  }
}

// Whether this is just what an edit should make of the sheet `was`.
pub spec fn Sheet.is_edit_of(self, was: Sheet, proposed: Edit, scope: Scope) -> Bool {
  @has_asked_cue(was, proposed) and @has_asked_look(was, proposed) and every other: CueNumber {
    other == proposed.number or @keeps_cue(was, other, proposed.number, scope)
  }
}

// The edited cue is gone, or else it has its old timing, and its old changes with the new on top.
pub spec fn Sheet.has_asked_cue(self, was: Sheet, proposed: Edit) -> Bool {
  if proposed.action is :delete { return not @has(proposed.number) }
  former = was.cue(proposed.number) else Cue { number: proposed.number }
  cue = @cue(proposed.number) else return false
  cue.is_timed_like(former) and every lamp: Lamp {
    inherited = was.level_before(proposed.number, lamp)
    cue.changes[lamp] == change_after(former.changes[lamp], inherited, proposed.settings.get(lamp))
  }
}

spec fn change_after(change: Level?, inherited: Level, setting: Setting?) -> Level? {
  match setting {
    some(:level(level)) => level
    some(:keep) => none
    some(:reach(level)) => if (change else inherited) == level { change } else { level }
    none => change
  }
}

// The edited cue finishes on the levels that were asked for, with its other lamps as they were.
pub spec fn Sheet.has_asked_look(self, was: Sheet, proposed: Edit) -> Bool {
  proposed.action is :delete or every lamp: Lamp {
    @level(proposed.number, lamp) == match proposed.settings.get(lamp) {
      some(:level(level) | :reach(level)) => level
      some(:keep) => was.level_before(proposed.number, lamp)
      none => was.level(proposed.number, lamp)
    }
  }
}

// Another cue is neither added, lost nor retimed. It keeps its look unless the edit carries forward
// into it, and an edit that carries forward leaves its recorded changes alone.
pub spec fn Sheet.keeps_cue(
  self,
  was: Sheet,
  other: CueNumber,
  edited: CueNumber,
  scope: Scope,
) -> Bool {
  former = was.cue(other) else return not @has(other)
  cue = @cue(other) else return false
  keeps_look = every lamp: Lamp { @level(other, lamp) == was.level(other, lamp) }
  match scope {
    :only => cue.is_timed_like(former) and keeps_look
    :track => cue == former and (other > edited or keeps_look)
  }
}

// ## Finding cues

pub fn Sheet.cue(self, number: CueNumber) -> Cue? { @rows.get(number.units)?.value }

pub fn Sheet.has(self, number: CueNumber) -> Bool { @cue(number) is not none }

pub fn Sheet.size(self) -> Size {
  claim result == @in_order().size

  @rows.size
}

// In the order that they're played.
pub fn Sheet.cues(self) -> List<Cue> {
  claim result == @in_order()

  @rows.values().map(cue => cue.value)
}

// The same, without copying them all at once.
pub fn Sheet.each_cue<E>(self, visit: fn(Cue) fails E) {
  for row in @rows.iter() { visit(row.value) }
}

pub fn Sheet.check_exists(self, number: CueNumber) {
  if not @has(number) { fail Refusal.no_cue }
}

// ## Editing

pub fn Sheet.check(self, proposed: Edit) {
  claim succeeds == @allows(proposed)

  exists = @has(proposed.number)
  match proposed.action {
    :record => {
      if exists { fail Refusal.cue_exists }
      if @rows.size >= max_cues { fail Refusal.too_many_cues }
    }
    :set | :delete => if not exists { fail Refusal.no_cue }
  }
}

pub fn Sheet.apply(edit self, proposed: Edit, scope: Scope) {
  claim succeeds == (old self).allows(proposed)
  claim if succeeds and (old self).is_valid() {
    @is_valid() and @is_edit_of(old self, proposed, scope)
  }

  claim if succeeds and (old self).is_valid() {
    every lamp: Lamp {
      if (old self).leaves_off(lamp) and proposed.settings.get(lamp)?.needs_lamp() != true {
        @leaves_off(lamp)
      }
    }
  }

  @check(proposed)
  proof if @is_valid() { rank_finds_cue(self, proposed.number) }

  Edit { action, number, settings } = proposed
  var edited = @cues()
  at = cues.count_before(edited, number)
  inherited = cues.look_after(edited, at)
  match action {
    :record => {
      cue = Cue { number, changes: with_settings(cues.no_changes, inherited, settings) }
      cues.insert(edit edited, at, cue, scope)
    }
    :set =>
      cues.rewrite(edit edited, at, with_settings(edited[at].changes, inherited, settings), scope)
    :delete => {
      cues.delete(edit edited, at, scope)
      _ = @rows.remove(number.units)
    }
  }

  proof if (old self).is_valid() { splice_keeps_order(old self, edited, proposed, scope) }

  @put_all(edited)
  proof if (old self).is_valid() {
    splice_is_edit(old self, self, proposed, scope)
    edit_lights_no_more(old self, self, proposed, scope)
  }
}

// An edit that carries forward lasts until the next cue that sets that lamp.
pub proof fn tracks_until_next_change(
  was: Sheet,
  now: Sheet,
  proposed: Edit,
  later: CueNumber,
  lamp: Lamp,
) {
  require was.is_valid(), now.is_valid(), now.is_edit_of(was, proposed, :track)
  require later >= proposed.number

  decreases later.units

  spec is_set_again = any between: CueNumber {
    proposed.number < between <= later and was.cue(between)?.changes[lamp] is not none
  }

  claim now.level(later, lamp)
    == if is_set_again { was.level(later, lamp) } else { now.level(proposed.number, lamp) }

  if later > proposed.number {
    previous = CueNumber(later - 0.01)
    tracks_until_next_change(was, now, proposed, previous, lamp)
    level_carries(was, previous, later, lamp)
  }
}

// Adds or replaces just the cues that differ, so that the rest stay shared with other copies.
fn Sheet.put_all(edit self, list: [Cue]) {
  claim if (old self).is_valid() and is_ascending(list) and covers(list, old self) {
    @is_valid() and @in_order() == list
  }

  for cue in list {
    invariant if covers(list, old self) { covers(list, self) }

    if @cue(cue.number) != cue { _ = @rows.put(cue.number.units, Frozen.of(cue)) }
  }

  proof if @is_valid() and is_ascending(list) and covers(list, self) { has_one_listing(self, list) }
}

fn with_settings(changes: Changes, inherited: Look, settings: Settings) -> Changes {
  claim every lamp: Lamp {
    result[lamp] == change_after(changes[lamp], inherited[lamp], settings.get(lamp))
  }

  var updated = changes
  for lamp, setting in settings {
    invariant every each: Lamp {
      done = if _rest.has(each) { none } else { settings.get(each) }
      updated[each] == change_after(changes[each], inherited[each], done)
    }

    match setting {
      :level(level) => updated[lamp] = level
      :keep => updated[lamp] = none
      :reach(level) => if (changes[lamp] else inherited[lamp]) != level { updated[lamp] = level }
    }
  }

  updated
}

pub fn Sheet.retime(edit self, number: CueNumber, timing: Timing) {
  claim succeeds == (old self).has(number)
  claim if succeeds { @is_retime_of(old self, number, timing) }
  claim if (old self).is_valid() { @is_valid() and @has_looks_of(old self) }
  claim every lamp: Lamp {
    if (old self).leaves_off(lamp) { @leaves_off(lamp) }
  }

  var cue = @cue(number) else fail Refusal.no_cue
  match timing {
    :fades(up, down) => (cue.up, cue.down) = (up, down)
    :follow(wait) => cue.follow = wait
  }

  _ = @rows.put(number.units, Frozen.of(cue))
  proof if (old self).is_valid() { retiming_keeps_looks(old self, self, cue) }
}
