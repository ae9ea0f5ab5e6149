// Parses a line into a request. README.md describes the commands.
import ./cues { Scope }
import ./desk { Command, Move, RigChange, View }
import ./holds { Levels }
import ./refusal { Refusal }
import ./rig { Circuit, Fixture }
import ./sheet { Action, Edit, Setting, Settings, Timing }
import ./units { CircuitName, CueNumber, Hundredths, Lamp, Level, Millis, Seconds, Watts }

pub table Verb | usage: Str {
  circuit      | "CIRCUIT name watts"
  rig          | "RIG"
  supply       | "SUPPLY watts|off"
  unwire       | "UNWIRE name"
  patch        | "PATCH lamps circuit watts"
  unpatch      | "UNPATCH lamps"
  record       | "RECORD cue [lamps=level ...], or RECORD cue STAGE"
  set          | "SET cue lamps=level ..., or SET cue STAGE"
  delete       | "DELETE cue"
  track        | "TRACK"
  only         | "ONLY"
  cancel       | "CANCEL"
  time         | "TIME cue up-seconds down-seconds"
  follow       | "FOLLOW cue seconds|off"
  cues         | "CUES"
  look         | "LOOK cue"
  go           | "GO"
  jump         | "JUMP cue [seconds]"
  out          | "OUT"
  at           | "AT lamps=level ... [IN seconds]"
  release      | "RELEASE [lamps]"
  held         | "HELD"
  levels       | "LEVELS"
  live         | "LIVE"
  blind        | "BLIND"
  check        | "CHECK"
  perform      | "PERFORM"
  rehearse     | "REHEARSE"
  status       | "STATUS"
  watch        | "WATCH"
}

// The line began with a command, but had too few or too many words for it.
pub data Misuse { verb: Verb }

// A word that should have given some lamps a level. What it may be depends on the command.
pub table BadLevel | explanation: Str {
  in_edit          | "a lamp is set as in 7=50, to a whole number from 0 to 100 or to keep"
  in_hold          | "a lamp is held as in 7=50, at a whole number from 0 to 100"
}

pub type Query = rig | levels | held

// A query that goes through every cue, and so could hold up the operator.
pub type Report = cues | look(CueNumber) | check

pub type Request =
  | query(Query)
  | report(Report)
  | command(Command)
  | view(View)
  | propose(Edit)
  | propose_stage(Action, CueNumber)
  | answer(Scope)
  | cancel
  | status
  | watch

pub fn parse(line: [u8]) -> Request {
  text = line.utf8_lossy().lower_ascii()
  words = text.words().list()
  verb = Verb.from_name(words.first() else fail Refusal.unknown) else fail Refusal.unknown
  match words[..] {
    ["circuit", name, limit] =>
      rewire(:wire(Circuit { name: parse_name(name), limit: parse_watts(limit) }))
    ["supply", "off"] => rewire(:supply(none))
    ["supply", limit] => rewire(:supply(parse_watts(limit)))
    ["unwire", name] => rewire(:unwire(parse_name(name)))
    ["patch", lamps, name, power] => {
      (circuit, watts) = (parse_name(name), parse_watts(power))
      rewire(:patch(parse_lamps(lamps).map(lamp => Fixture { lamp, circuit, watts })))
    }
    ["unpatch", lamps] => rewire(:unpatch(parse_lamps(lamps)))
    ["rig"] => :query(:rig)
    ["live"] => :view(:live)
    ["blind"] => :view(:blind)
    ["record", cue, "stage"] => :propose_stage(:record, parse_cue(cue))
    ["set", cue, "stage"] => :propose_stage(:set, parse_cue(cue))
    ["record" | "set", _, ..] if words[2..].has("stage") => fail Misuse { verb }
    ["record", cue, ..] => :propose(parse_edit(:record, cue, words[2..]))
    ["set", cue, _, ..] => :propose(parse_edit(:set, cue, words[2..]))
    ["delete", cue] => :propose(Edit { action: :delete, number: parse_cue(cue) })
    ["track"] => :answer(:track)
    ["only"] => :answer(:only)
    ["cancel"] => :cancel
    ["time", cue, up, down] => retime(parse_cue(cue), :fades(parse_time(up), parse_time(down)))
    ["follow", cue, "off"] => retime(parse_cue(cue), :follow(none))
    ["follow", cue, wait] => retime(parse_cue(cue), :follow(parse_time(wait)))
    ["cues"] => :report(:cues)
    ["look", cue] => :report(:look(parse_cue(cue)))
    ["go"] => operate(:go)
    ["jump", cue] => operate(:jump(parse_cue(cue), 0))
    ["jump", cue, length] => operate(:jump(parse_cue(cue), parse_time(length)))
    ["out"] => operate(:out)
    ["at", ..] => operate(parse_hold(words[1..]))
    ["release"] => operate(:release_all)
    ["release", lamps] => operate(:release(parse_lamps(lamps)))
    ["held"] => :query(:held)
    ["levels"] => :query(:levels)
    ["watch"] => :watch
    ["check"] => :report(:check)
    ["perform"] => :command(:enter(:performance))
    ["rehearse"] => :command(:enter(:rehearsal))
    ["status"] => :status
    else => fail Misuse { verb }
  }
}

fn rewire(take change: RigChange) -> Request { :command(:rewire(change)) }
fn retime(number: CueNumber, timing: Timing) -> Request { :command(:retime(number, timing)) }
fn operate(take move: Move) -> Request { :command(:operate(move)) }

fn parse_name(word: Str) -> CircuitName { CircuitName.of(word) else fail Refusal.bad_name }

fn parse_watts(word: Str) -> Watts {
  number = word.parse_digits(10) else fail Refusal.bad_watts
  Watts.of(number) else fail Refusal.bad_watts
}

fn parse_lamp(word: Str) -> Lamp {
  number = word.parse_digits(10) else fail Refusal.bad_lamp
  Lamp.of(number - 1) else fail Refusal.bad_lamp
}

// Reads "7" or "1-4".
fn parse_lamps(word: Str) -> List<Lamp> {
  (low, high) = word.cut('-')
  (first, last) = (parse_lamp(low), parse_lamp(high else low))
  if first > last { fail Refusal.bad_lamp }
  List.filled_by(last - first + 1, offset => Lamp(first + offset))
}

// `read` alone would take a sign or an exponent, which here can only be a typo.
fn read_decimal<D: Decimal>(word: Str) -> D? {
  if word.bytes.all(byte => byte is '0'..='9' | '.') { D.read(word) } else { none }
}

fn parse_cue(word: Str) -> CueNumber {
  number = read_decimal<Hundredths>(word) else fail Refusal.bad_cue
  CueNumber.of(number) else fail Refusal.bad_cue
}

fn parse_time(word: Str) -> Millis {
  seconds = read_decimal<Seconds>(word) else fail Refusal.bad_time
  Millis.of(seconds.units) else fail Refusal.bad_time
}

// If a lamp is set twice, as in "1-8=50 3=0", the later word wins.
fn parse_edit(action: Action, cue: Str, words: [Str]) -> Edit {
  number = parse_cue(cue)
  var settings: Settings = Map()
  for word in words {
    (lamps, setting) = parse_setting(word) else fail BadLevel.in_edit
    for lamp in lamps { settings[lamp] = setting }
  }

  Edit { action, number, settings }
}

// Reads the words after AT. The later word wins here too.
fn parse_hold(words: [Str]) -> Move {
  is_timed = words.get(words.size - 2) == "in"
  settings = if is_timed { words[..words.size - 2] } else { words }
  if settings.is_empty() or settings.has("in") { fail Misuse { verb: :at } }

  var levels: Levels = Map()
  for word in settings {
    some((lamps, :level(level))) = parse_setting(word) else fail BadLevel.in_hold
    for lamp in lamps { levels[lamp] = level }
  }

  :hold(levels, if is_timed { parse_time(words[words.size - 1]) } else { 0 })
}

// Reads "1-4=50" or "7=keep". It's none if what follows the lamps is neither a level nor `keep`.
fn parse_setting(word: Str) -> (List<Lamp>, Setting)? {
  (lamps, value) = word.cut('=')
  setting: Setting = if value == "keep" { :keep } else { :level(try read_level(try value)) }
  (parse_lamps(lamps), setting)
}

fn read_level(word: Str) -> Level? { Level.of(try word.parse_digits(10)) }
