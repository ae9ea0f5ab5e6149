// Parses a line into a request. README.md describes the commands.
import ./desk { Command }
import ./refusal { Refusal }
import ./rig { Circuit, Fixture }
import ./units { CircuitName, Lamp, Watts }

pub table Verb | usage: Str {
  circuit      | "CIRCUIT name watts"
  rig          | "RIG"
  supply       | "SUPPLY watts|off"
  unwire       | "UNWIRE name"
  patch        | "PATCH lamps circuit watts"
  unpatch      | "UNPATCH lamps"
}

// The line began with a command, but had too few or too many words for it.
pub data Misuse { verb: Verb }

pub type Query = rig

pub type Request = query(Query) | command(Command)

pub fn parse(line: [u8]) -> Request {
  text = line.utf8_lossy().lower_ascii()
  words = text.words().list()
  verb = Verb.from_name(words.first() else fail Refusal.unknown) else fail Refusal.unknown
  match words[..] {
    ["circuit", name, limit] =>
      :command(:wire(Circuit { name: parse_name(name), limit: parse_watts(limit) }))
    ["supply", "off"] => :command(:supply(none))
    ["supply", limit] => :command(:supply(parse_watts(limit)))
    ["unwire", name] => :command(:unwire(parse_name(name)))
    ["patch", lamps, name, power] => {
      (circuit, watts) = (parse_name(name), parse_watts(power))
      :command(:patch(parse_lamps(lamps).map(lamp => Fixture { lamp, circuit, watts })))
    }
    ["unpatch", lamps] => :command(:unpatch(parse_lamps(lamps)))
    ["rig"] => :query(:rig)
    else => fail Misuse { verb }
  }
}

fn parse_name(word: Str) -> CircuitName { CircuitName.of(word) else fail Refusal.bad_name }

fn parse_watts(word: Str) -> Watts {
  number = word.parse_digits(10) else fail Refusal.bad_watts
  Watts.of(number) else fail Refusal.bad_watts
}

fn parse_lamp(word: Str) -> Lamp {
  number = word.parse_digits(10) else fail Refusal.bad_lamp
  Lamp.of(number - 1) else fail Refusal.bad_lamp
}

// Reads "7" or "1-4".
fn parse_lamps(word: Str) -> List<Lamp> {
  (low, high) = word.cut('-')
  (first, last) = (parse_lamp(low), parse_lamp(high else low))
  if first > last { fail Refusal.bad_lamp }
  List.filled_by(last - first + 1, offset => Lamp(first + offset))
}
