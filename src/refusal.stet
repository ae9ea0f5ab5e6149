// Why a request is refused. The reply gives the case's name and its explanation.

pub table Refusal   | explanation: Str {
  unknown           | "that isn't a command"
  bad_name          | "a circuit's name is 1 to 32 letters, digits or hyphens"
  bad_watts         | "watts are a whole number from 1 to 100000"
  bad_lamp          | "lamps are a number from 1 to 512, or a range such as 1-4"
  bad_cue           | "a cue's number is from 0.01 to 9999.99"
  bad_time          | "a time is from 0 to 3600 seconds, with up to three decimals"
  no_cue            | "there's no such cue"
  no_circuit        | "there's no such circuit"
  unpatched         | "that lamp isn't patched"
  circuit_in_use    | "a lamp is still patched to that circuit"
  too_many_circuits | "there's room for 512 circuits"
  too_many_cues     | "there's room for 1000 cues"
  cue_exists        | "that cue is already recorded"
  lamp_in_use       | "a cue still lights that lamp, or it's held"
  unanswered        | "first answer TRACK, ONLY or CANCEL"
  no_question       | "no edit is waiting for an answer"
  end_of_show       | "there's no next cue"
  performing        | "only TIME and FOLLOW can edit the show until REHEARSE"
}
