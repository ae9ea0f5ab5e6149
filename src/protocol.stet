// Parses a line into a request. README.md describes the commands.
import ./desk { Command }
import ./refusal { Refusal }
import ./rig { Circuit }
import ./units { CircuitName, Watts }

pub table Verb | usage: Str {
  circuit      | "CIRCUIT name watts"
  rig          | "RIG"
}

// The line began with a command, but had too few or too many words for it.
pub data Misuse { verb: Verb }

pub type Query = rig

pub type Request = query(Query) | command(Command)

pub fn parse(line: [u8]) -> Request {
  text = line.utf8_lossy().lower_ascii()
  words = text.words().list()
  verb = Verb.from_name(words.first() else fail Refusal.unknown) else fail Refusal.unknown
  match words[..] {
    ["circuit", name, limit] =>
      :command(:wire(Circuit { name: parse_name(name), limit: parse_watts(limit) }))
    ["rig"] => :query(:rig)
    else => fail Misuse { verb }
  }
}

fn parse_name(word: Str) -> CircuitName { CircuitName.of(word) else fail Refusal.bad_name }

fn parse_watts(word: Str) -> Watts {
  number = word.parse_digits(10) else fail Refusal.bad_watts
  Watts.of(number) else fail Refusal.bad_watts
}
