// Why a request is refused. The reply gives the case's name and its explanation.

pub table Refusal   | explanation: Str {
  unknown           | "that isn't a command"
  bad_name          | "a circuit's name is 1 to 32 letters, digits or hyphens"
  bad_watts         | "watts are a whole number from 1 to 100000"
  too_many_circuits | "there's room for 512 circuits"
}
