// A list whose cues touch only the first lamp.
fn cues_of(levels: [Level?]) -> List<Cue> { levels.map(level => cue_of(level)) }

fn cue_of(level: Level?) -> Cue {
  var cue = Cue { number: 1 }
  cue.changes[0] = level
  cue
}

fn finished_levels(cues: [Cue]) -> List<Level> {
  List.filled_by(cues.size, at => look_after(cues, at + 1)[0])
}

test "a lamp starts dark, and keeps its level until a cue changes it" {
  expect finished_levels(cues_of([none, 50, none, 0, none])) == [0, 50, 50, 0, 0]
}

test "an edit carries forward until a cue sets that lamp, even to the level that it had" {
  var cues = cues_of([50, none, none, 50, none])
  rewrite(edit cues, 1, cue_of(80).changes, :track)
  expect finished_levels(cues) == [50, 80, 80, 50, 50]
}

test "an edit to one cue only is undone by the next, for just the lamps that it moved" {
  var cues = cues_of([50, none, none, none])
  rewrite(edit cues, 1, cue_of(80).changes, :only)
  expect cues == cues_of([50, 80, 50, none])

  rewrite(edit cues, 3, cue_of(10).changes, :only)
  expect cues == cues_of([50, 80, 50, 10])
}

test "a new cue's changes carry forward or not, as asked" {
  scope = each(Scope.all)
  var cues = cues_of([none, none])
  insert(edit cues, 0, cue_of(30), scope)
  expect finished_levels(cues) == if scope is :track { [30, 30, 30] } else { [30, 0, 0] }
}

test "a deleted cue's changes leave the later cues or stay in them, as asked" {
  scope = each(Scope.all)
  var cues = cues_of([10, 70, none])
  delete(edit cues, 1, scope)
  expect finished_levels(cues) == if scope is :track { [10, 10] } else { [10, 70] }
}
