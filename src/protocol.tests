import ./booth { Booth }

test "a word that's out of range is refused, with the reason" {
  var booth = Booth([])
  for (line, reason) in [
    ("DANCE", "unknown"),
    ("RIG now", "usage"),
    ("CIRCUIT sótano 100", "bad_name"),
    ("CIRCUIT left 100001", "bad_watts"),
    ("SUPPLY -5", "bad_watts"),
    ("SUPPLY 99999999999999999999", "bad_watts"),
    ("PATCH 0 left 100", "bad_lamp"),
    ("PATCH 1-513 left 100", "bad_lamp"),
    ("PATCH 3-2 left 100", "bad_lamp"),
    ("UNPATCH 1-", "bad_lamp"),
    ("SET 1", "usage"),
    ("RECORD 0", "bad_cue"),
    ("RECORD 10000", "bad_cue"),
    ("RECORD 1.234", "bad_cue"),
    ("RECORD 1 1", "bad_level"),
    ("RECORD 1 1=101", "bad_level"),
    ("RECORD 1 1=256", "bad_level"),
    ("TIME 1 -1 1", "bad_time"),
    ("TIME 1 1 3600.001", "bad_time"),
    ("FOLLOW 1 0.0001", "bad_time"),
  ] {
    expect booth.send(line) == "ERR {reason}"
  }
}

test "no line makes the parser panic" (verb: Verb, rest: List<u8>) {
  _ = parse(concat(["{verb.name} ", rest])) catch _ {}
}
