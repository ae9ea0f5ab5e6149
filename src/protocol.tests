import ./booth { Booth }

test "a word that's out of range is refused, with the reason" {
  var booth = Booth([])
  for (line, reason) in [
    ("DANCE", "unknown"),
    ("RIG now", "usage"),
    ("CIRCUIT sótano 100", "bad_name"),
    ("CIRCUIT left 100001", "bad_watts"),
    ("SUPPLY -5", "bad_watts"),
    ("SUPPLY 99999999999999999999", "bad_watts"),
    ("PATCH 0 left 100", "bad_lamp"),
    ("PATCH 1-513 left 100", "bad_lamp"),
    ("PATCH 3-2 left 100", "bad_lamp"),
    ("UNPATCH 1-", "bad_lamp"),
    ("SET 1", "usage"),
    ("RECORD 0", "bad_cue"),
    ("RECORD 10000", "bad_cue"),
    ("RECORD 1.234", "bad_cue"),
    ("RECORD 1 1", "bad_level"),
    ("RECORD 1 1=101", "bad_level"),
    ("RECORD 1 1=256", "bad_level"),
    ("TIME 1 -1 1", "bad_time"),
    ("TIME 1 1 3600.001", "bad_time"),
    ("FOLLOW 1 0.0001", "bad_time"),
    ("RECORD 4 STAGE 1=5", "usage"),
    ("SET 4 1=5 STAGE", "usage"),
    ("SET 4 STAGE STAGE", "usage"),
    ("RECORD STAGE", "bad_cue"),
    ("RECORD 0 STAGE", "bad_cue"),
    ("AT", "usage"),
    ("AT IN", "usage"),
    ("AT IN 2", "usage"),
    ("AT 1=5 IN", "usage"),
    ("AT 1=5 IN 2 2=5", "usage"),
    ("AT 1=5 IN 2 IN 2", "usage"),
    ("AT 1", "bad_level"),
    ("AT 1=101", "bad_level"),
    ("AT 1=keep", "bad_level"),
    ("AT 1=keep 1=5", "bad_level"),
    ("AT 513=5", "bad_lamp"),
    ("AT 513=keep", "bad_lamp"),
    ("AT 513=101", "bad_level"),
    ("AT 1=0 IN 3601", "bad_time"),
    ("RELEASE 0", "bad_lamp"),
    ("RELEASE 1 2", "usage"),
    ("HELD 1", "usage"),
  ] {
    expect booth.send(line) == "ERR {reason}"
  }
}

test "no line makes the parser panic" (verb: Verb, rest: List<u8>) {
  _ = parse(concat(["{verb.name} ", rest])) catch _ {}
}

// Every word of up to four of these characters.
fn short_words() -> List<Text> {
  var words = List<Text>(), latest: List<Text> = [""]
  for _ in 0..4 {
    latest = latest.flat_map(word => "019.eE+-_,".char_list().map(char => "{word}{char}"))
    words += latest
  }

  words
}

// What a word is worth in thousandths, if it's digits with one point at most.
fn thousandths(word: Str) -> Int? {
  (whole, fraction) = word.cut('.')
  if whole == "" and (fraction else "") == "" { return none }
  Int.of(try "{whole}{(fraction else "").pad_end(3, '0')}".parse_digits(10))
}

fn is_in_range(slot: Str, value: Int) -> Bool {
  if slot == "cue" { value > 0 and value % 10 == 0 } else { value <= 3_600_000 }
}

fn outcome(line: Str) -> Text {
  request = parse(line) catch e {
    return if e is Refusal(reason) { reason.name } else { "usage" }
  }

  "{request}"
}

test "wherever a cue's number or a time goes, a word means what its digits say, or is refused" {
  line = each(
    "RECORD cue",
    "RECORD cue 1=5",
    "RECORD cue STAGE",
    "SET cue 1=5",
    "SET cue STAGE",
    "DELETE cue",
    "LOOK cue",
    "TIME cue 1 1",
    "TIME 1 secs 1",
    "TIME 1 1 secs",
    "FOLLOW cue 1",
    "FOLLOW cue off",
    "FOLLOW 1 secs",
    "JUMP cue",
    "JUMP cue 1",
    "JUMP 1 secs",
    "AT 1=5 IN secs",
  )
  (slot, refusal) = if line.contains("cue") { ("cue", "bad_cue") } else { ("secs", "bad_time") }
  for word in short_words() {
    expected = if thousandths(word) is some(value) and is_in_range(slot, value) {
      outcome(line.replace(slot, "{value / 1_000}.{(value % 1_000).zero_pad(3)}"))
    } else {
      refusal
    }

    expect "{word}: {outcome(line.replace(slot, word))}" == "{word}: {expected}"
  }
}
