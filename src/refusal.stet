// Why a request is refused. The reply gives the case's name and its explanation.

pub table Refusal   | explanation: Str {
  unknown           | "that isn't a command"
  bad_name          | "a circuit's name is 1 to 32 letters, digits or hyphens"
  bad_watts         | "watts are a whole number from 1 to 100000"
  bad_lamp          | "lamps are a number from 1 to 512, or a range such as 1-4"
  no_circuit        | "there's no such circuit"
  unpatched         | "that lamp isn't patched"
  circuit_in_use    | "a lamp is still patched to that circuit"
  too_many_circuits | "there's room for 512 circuits"
}
