// The lines that set up the shows that the tests and the scripts share.

// The circuit can feed one of its two lamps.
pub const two_lamps: List<Text> = ["CIRCUIT left 1000", "PATCH 1-2 left 1000"]

// The second cue crossfades between those lamps.
pub const crossfade: List<Text> = two_lamps + recording(["1 1=100", "2 1=0 2=100"])

// README.md's first show, once PERFORM has accepted it and before any GO.
pub const first_show: List<Text> = crossfade + ["TIME 2 4 4", "PERFORM"]

// The circuit can feed one of its three lamps at full, and the second cue uses all of that.
pub const spare_lamp: List<Text> =
  ["CIRCUIT a 1000", "PATCH 1-3 a 1000"] + recording(["1 1=60", "2 2=40", "3 1=0"])

// The lines that record cues such as "2.5 1=50", which carry forward.
pub fn recording(cues: [Str]) -> List<Text> { cues.flat_map(cue => ["RECORD {cue}", "TRACK"]) }
