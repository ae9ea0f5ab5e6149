import ./booth { Booth }

test "a word that's out of range is refused, with the reason" {
  var booth = Booth([])
  for (line, reason) in [
    ("DANCE", "unknown"),
    ("RIG now", "usage"),
    ("CIRCUIT sótano 100", "bad_name"),
    ("CIRCUIT left 100001", "bad_watts"),
    ("SUPPLY -5", "bad_watts"),
    ("SUPPLY 99999999999999999999", "bad_watts"),
    ("PATCH 0 left 100", "bad_lamp"),
    ("PATCH 1-513 left 100", "bad_lamp"),
    ("PATCH 3-2 left 100", "bad_lamp"),
    ("UNPATCH 1-", "bad_lamp"),
    ("SET 1", "usage"),
    ("RECORD 0", "bad_cue"),
    ("RECORD 10000", "bad_cue"),
    ("RECORD 1.234", "bad_cue"),
    ("RECORD 1 1", "bad_level"),
    ("RECORD 1 1=101", "bad_level"),
    ("RECORD 1 1=256", "bad_level"),
    ("TIME 1 -1 1", "bad_time"),
    ("TIME 1 1 3600.001", "bad_time"),
    ("FOLLOW 1 0.0001", "bad_time"),
    ("RECORD 4 STAGE 1=5", "usage"),
    ("SET 4 1=5 STAGE", "usage"),
    ("SET 4 STAGE STAGE", "usage"),
    ("RECORD STAGE", "bad_cue"),
    ("RECORD 0 STAGE", "bad_cue"),
    ("AT", "usage"),
    ("AT IN", "usage"),
    ("AT IN 2", "usage"),
    ("AT 1=5 IN", "usage"),
    ("AT 1=5 IN 2 2=5", "usage"),
    ("AT 1=5 IN 2 IN 2", "usage"),
    ("AT 1", "bad_level"),
    ("AT 1=101", "bad_level"),
    ("AT 1=keep", "bad_level"),
    ("AT 1=keep 1=5", "bad_level"),
    ("AT 513=5", "bad_lamp"),
    ("AT 513=keep", "bad_lamp"),
    ("AT 1=0 IN 3601", "bad_time"),
    ("RELEASE 0", "bad_lamp"),
    ("RELEASE 1 2", "usage"),
    ("HELD 1", "usage"),
  ] {
    expect booth.send(line) == "ERR {reason}"
  }
}

test "no line makes the parser panic" (verb: Verb, rest: List<u8>) {
  _ = parse(concat(["{verb.name} ", rest])) catch _ {}
}
