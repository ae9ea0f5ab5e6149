// How the saved rows relate to the list of cues.
part of sheet

spec fn is_ascending(list: [Cue]) -> Bool {
  every later in 0..list.size {
    every earlier in 0..later { list[earlier].number < list[later].number }
  }
}

pub proof fn lists_every_cue(sheet: Sheet) {
  require sheet.is_valid()

  claim is_ascending(sheet.in_order())
  claim every cue in sheet.in_order() { sheet.cue(cue.number) == cue }
  claim every number: CueNumber {
    if sheet.cue(number) is some(cue) { cue.number == number and sheet.in_order().has(cue) }
  }
}

// A number's rank divides the cues before it from the rest.
proof fn rank_divides(list: [Cue], number: CueNumber) {
  require is_ascending(list)

  claim every at in 0..list.size { (at < rank(list, number)) == (list[at].number < number) }
  claim every at in 0..list.size {
    (at < rank_through(list, number)) == (list[at].number <= number)
  }

  if not list.is_empty() { rank_divides(list[..list.size - 1], number) }
}

proof fn rank_is_position(list: [Cue], at: Int) {
  require is_ascending(list), 0 <= at < list.size

  claim rank(list, list[at].number) == at and rank_through(list, list[at].number) == at + 1

  rank_divides(list, list[at].number)
  prove at == 0 or list[at - 1].number < list[at].number
  prove at + 1 == list.size or list[at].number < list[at + 1].number
}

// Counting the cues before a number finds the cue that has it, or the gap where that belongs.
pub proof fn rank_finds_cue(sheet: Sheet, number: CueNumber) {
  require sheet.is_valid()

  spec list = sheet.in_order()
  spec at = rank(list, number)
  claim if sheet.cue(number) is some(cue) {
    list.get(at) == cue and cue.number == number and rank_through(list, number) == at + 1
  } else {
    rank_through(list, number) == at
  }

  lists_every_cue(sheet)
  if list.find_where(cue => cue.number == number) is some(found) { rank_is_position(list, found) }
}
