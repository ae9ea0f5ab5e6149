// How the sheet's rows relate to the list of cues.
part of sheet

pub spec fn is_ascending(list: [Cue]) -> Bool {
  every later in 0..list.size {
    every earlier in 0..later { list[earlier].number < list[later].number }
  }
}

pub proof fn lists_every_cue(sheet: Sheet) {
  require sheet.is_valid()

  claim is_ascending(sheet.in_order())
  claim every cue in sheet.in_order() { sheet.cue(cue.number) == cue }
  claim every number: CueNumber {
    if sheet.cue(number) is some(cue) { cue.number == number and sheet.in_order().has(cue) }
  }

  sheet.rows.is_ascending_when_valid()
  prove every entry in sheet.rows.entries() { entry.value.number.units == entry.key } by {
    prove sheet.rows.get(entry.key) == entry.value
  }
}

// A number's rank divides the cues before it from the rest.
proof fn rank_divides(list: [Cue], number: CueNumber) {
  require is_ascending(list)

  claim every at in 0..list.size { (at < rank(list, number)) == (list[at].number < number) }
  claim every at in 0..list.size {
    (at < rank_through(list, number)) == (list[at].number <= number)
  }

  if not list.is_empty() { rank_divides(list[..list.size - 1], number) }
}

proof fn rank_is_position(list: [Cue], at: Int) {
  require is_ascending(list), 0 <= at < list.size

  claim rank(list, list[at].number) == at and rank_through(list, list[at].number) == at + 1
}

// Counting the cues before a number finds the cue that has it, or the gap where that belongs.
pub proof fn rank_finds_cue(sheet: Sheet, number: CueNumber) {
  require sheet.is_valid()

  spec list = sheet.in_order()
  spec at = rank(list, number)
  claim if sheet.cue(number) is some(cue) {
    list.get(at) == cue and cue.number == number and rank_through(list, number) == at + 1
  } else {
    rank_through(list, number) == at
  }

  lists_every_cue(sheet)
  if list.find_where(cue => cue.number == number) is some(found) { rank_is_position(list, found) }
}

pub proof fn position_after_is_next(sheet: Sheet, current: CueNumber?) {
  require sheet.is_valid()

  claim if sheet.in_order().get(sheet.position_after(current)) is some(cue) {
    sheet.is_next(cue.number, current)
  } else {
    every number: CueNumber { not sheet.is_ahead(number, current) }
  }

  lists_every_cue(sheet)
  if current is some(number) { rank_divides(sheet.in_order(), number) }
}

pub proof fn number_gives_position(sheet: Sheet, at: Int) {
  require sheet.is_valid(), 0 <= at < sheet.in_order().size

  claim rank_through(sheet.in_order(), sheet.in_order()[at].number) == at + 1

  lists_every_cue(sheet)
  rank_is_position(sheet.in_order(), at)
}

proof fn level_carries(sheet: Sheet, previous: CueNumber, number: CueNumber, lamp: Lamp) {
  require sheet.is_valid(), previous.units + 1 == number.units

  claim sheet.level(number, lamp)
    == (sheet.cue(number)?.changes[lamp] else sheet.level(previous, lamp))

  rank_finds_cue(sheet, number)
}

// ## Putting a list's cues in the sheet

// Whether the list has a cue with each of the sheet's numbers.
spec fn covers(list: [Cue], sheet: Sheet) -> Bool {
  every number: CueNumber {
    if sheet.has(number) {
      any cue in list { cue.number == number }
    }
  }
}

proof fn has_one_listing(sheet: Sheet, list: [Cue]) {
  require sheet.is_valid(), is_ascending(list), covers(list, sheet)
  require every cue in list { sheet.cue(cue.number) == cue }

  claim sheet.in_order() == list

  lists_every_cue(sheet)
}

// ## From an edit of the list to an edit of the sheet

// What `cues.insert`, `rewrite` and `delete` have in common.
spec fn is_spliced(was: Sheet, list: [Cue], proposed: Edit, scope: Scope) -> Bool {
  former = was.in_order()
  (at, rest) = (rank(former, proposed.number), rank_through(former, proposed.number))
  shift = if proposed.action is :delete { at - rest } else { at + 1 - rest }
  base = was.cue(proposed.number) else Cue { number: proposed.number }
  at <= rest
    and list.size == former.size + shift
    and every earlier in 0..at {
      list[earlier] == former[earlier] and cues.looks_alike(list, earlier, former, earlier)
    }
    and every later in rest..former.size {
      list[later + shift].is_timed_like(former[later]) and match scope {
        :only => cues.looks_alike(list, later + shift, former, later)
        :track => list[later + shift] == former[later]
      }
    }
    and (proposed.action is :delete
      or list[at].is_timed_like(base) and every lamp: Lamp {
        inherited = was.level_before(proposed.number, lamp)
        list[at].changes[lamp]
          == change_after(base.changes[lamp], inherited, proposed.settings.get(lamp))
      })
}

proof fn splice_keeps_order(was: Sheet, list: [Cue], proposed: Edit, scope: Scope) {
  require was.is_valid(), is_spliced(was, list, proposed, scope)

  claim is_ascending(list)
  claim every other: CueNumber {
    other == proposed.number or was.has(other) == any cue in list { cue.number == other }
  }

  former = was.in_order()
  lists_every_cue(was)
  rank_divides(former, proposed.number)
}

proof fn splice_keeps_cue(was: Sheet, now: Sheet, proposed: Edit, scope: Scope, other: CueNumber) {
  require was.is_valid(), now.is_valid(), is_spliced(was, now.in_order(), proposed, scope)
  require other != proposed.number

  claim now.keeps_cue(was, other, proposed.number, scope)

  (former, list) = (was.in_order(), now.in_order())
  rank_finds_cue(now, other)
  if was.has(other) {
    from = rank(former, other)
    prove if other < proposed.number {
      from < rank(former, proposed.number)
    } else {
      from >= rank_through(former, proposed.number)
    } by {
      lists_every_cue(was)
      rank_divides(former, proposed.number)
    }

    to = if other < proposed.number { from } else { from + list.size - former.size }
    rank_is_position(list, to)
  }
}

proof fn splice_is_edit(was: Sheet, now: Sheet, proposed: Edit, scope: Scope) {
  require was.is_valid(), now.is_valid(), is_spliced(was, now.in_order(), proposed, scope)

  claim now.is_edit_of(was, proposed, scope)

  (number, at) = (proposed.number, rank(was.in_order(), proposed.number))
  if proposed.action is :delete {
    prove not now.has(number) by {
      lists_every_cue(was)
      rank_divides(was.in_order(), number)
      rank_finds_cue(now, number)
    }
  } else {
    prove rank(now.in_order(), number) == at and rank_through(now.in_order(), number) == at + 1 by {
      lists_every_cue(now)
      rank_is_position(now.in_order(), at)
    }

    prove every lamp: Lamp {
      now.level_before(number, lamp) == was.level_before(number, lamp)
    } by {
      prove at == 0 or cues.looks_alike(now.in_order(), at - 1, was.in_order(), at - 1)
    }
  }

  prove every other: CueNumber {
    if other != number { now.keeps_cue(was, other, number, scope) }
  } by {
    splice_keeps_cue(was, now, proposed, scope, other)
  }
}

proof fn edit_lights_no_more(was: Sheet, now: Sheet, proposed: Edit, scope: Scope) {
  require was.is_valid(), now.is_valid(), now.is_edit_of(was, proposed, scope)

  claim every lamp: Lamp {
    if was.leaves_off(lamp) and proposed.settings.get(lamp)?.needs_lamp() != true {
      now.leaves_off(lamp)
    }
  } by {
    prove every cue in now.in_order() { not cue.lights(lamp) } by {
      lists_every_cue(now)
      rank_finds_cue(was, cue.number)
      prove if cue.lights(lamp) { now.level(cue.number, lamp) > 0 }
    }
  }
}

// ## Retiming

proof fn retiming_keeps_looks(was: Sheet, now: Sheet, cue: Cue) {
  require was.is_valid(), now.is_valid(), now.replaces_only(was, cue.number, cue)
  require was.cue(cue.number)?.changes == cue.changes

  claim now.has_looks_of(was)

  (former, list) = (was.in_order(), now.in_order())
  lists_every_cue(was)
  retimed = former.map(each => if each.number == cue.number { cue } else { each })
  has_one_listing(now, retimed)
  prove every count in 0..=list.size {
    every lamp: Lamp { played(list, count, lamp) == played(former, count, lamp) }
  } by {
    // A look depends only on the changes up to its cue, and a retime leaves those alone.
    same_changes_play_alike(list, former, count)
  }

  prove every number: CueNumber { rank_through(list, number) == rank_through(former, number) }
}

proof fn same_changes_play_alike(a: [Cue], b: [Cue], count: Int) {
  require 0 <= count <= a.size, a.size == b.size
  require every at in 0..a.size { a[at].changes == b[at].changes }

  claim every lamp: Lamp { played(a, count, lamp) == played(b, count, lamp) }

  if count > 0 { same_changes_play_alike(a, b, count - 1) }
}
