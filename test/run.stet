// Runs the largest show through the built server, on real sockets: 512 lamps, each on its own
// circuit, and 1,000 overlapping cues that each move every lamp.
import exec
import tasks
import ./harness { Client, connect, time_of }

const lamp_count = 512
const cue_count = 1_000

fn read_list(edit client: Client, query: Str, size: Int) {
  client.exchange(query, "LIST {size}")
  for _ in 0..size { _ = client.read_line() }
}

fn every_lamp_at(level: Int) -> Text {
  List.filled_by(lamp_count, lamp => "{lamp + 1}={level}").join(" ")
}

fn record_show(edit designer: Client) {
  for lamp in 1..=lamp_count {
    designer.exchange("CIRCUIT c{lamp} 100")
    designer.exchange("PATCH {lamp} c{lamp} 100")
  }

  for cue in 1..=cue_count {
    _ = designer.send("RECORD {cue} {every_lamp_at(if cue % 2 == 0 { 100 } else { 10 })}")
    designer.exchange("ONLY")
    designer.exchange("FOLLOW {cue} 1")
  }
}

// Every lamp is held on a fade of its own, while all the cues wait to follow.
fn hold_and_record(edit operator: Client) {
  for lamp in 1..=lamp_count { _ = operator.send("AT {lamp}=50 IN {lamp}") }

  operator.exchange("HELD", "HELD {every_lamp_at(50)}")
  operator.exchange("GO", "OK 1000 {every_lamp_at(50)}")
  operator.exchange("AT{" 1-512=1".repeat(1_000)} IN 3600", "OK 1000 {every_lamp_at(1)}")
  operator.exchange("AT {every_lamp_at(100)}", "OK 1000 {every_lamp_at(100)}")
  operator.exchange("RELEASE 2-512", "OK 1000 {every_lamp_at(100)}")
  operator.exchange("AT 1-512=11", "OK 1000 {every_lamp_at(11)}")
  _ = operator.send("SET 501 STAGE")
  operator.exchange("ONLY")
  operator.exchange("LOOK 501", "LOOK 501 {every_lamp_at(11)}")
  operator.exchange("RELEASE", "OK 1000 {every_lamp_at(100)}")
  operator.exchange("OUT", "OK out {every_lamp_at(0)}")
}

fn perform(edit operator: Client, edit dimmers: Client) {
  operator.exchange("SUPPLY 5119")  // Every look is too much for this.
  read_list(edit operator, "CHECK", lamp_count + 1 + cue_count)

  operator.exchange("SUPPLY 51199")
  operator.exchange(
    "PERFORM",
    "ERR overload: supply peaks at 51200 W of 51199 W, 3 s into cue 1000",
  )
  operator.exchange("SUPPLY 51200")
  operator.exchange("PERFORM")

  dimmers.exchange("WATCH", "LEVELS out {every_lamp_at(0)}")
  dimmers.post("\n".repeat(1_000_000))
  operator.exchange("GO", "OK 1000 {every_lamp_at(100)}")
  operator.exchange("JUMP 999 0.2", "OK 999 {every_lamp_at(10)}")
  while dimmers.read_line() != "LEVELS 999 {every_lamp_at(10)}" {}
}

// The stage waits in the middle of the one sequence, so each retime checks the next GO as well.
fn retime(edit operator: Client) {
  operator.exchange("JUMP 1", "OK 1 {every_lamp_at(10)}")
  operator.exchange("TIME 2 3600 3600")
  operator.exchange("FOLLOW 1000 off")
  operator.exchange("GO", "OK 999 {every_lamp_at(10)}")
  operator.exchange("FOLLOW 1000 1")
}

// Some clients each send a batch of requests, and read nothing. The operator has only just
// connected. If OUT had to wait for the batches, it would take as long as dozens of checks, so it's
// timed against one, which allows for a slow machine.
fn black_out_in_a_crowd(batches: [Text]) {
  var operator = connect()
  check_time = time_of(() => read_list(edit operator, "CHECK", lamp_count + 1))
  var crowd = batches.map(_ => connect())

  // The server lets newcomers in gradually, so they all get in before any of them asks.
  for edit client in crowd { client.exchange("BLIND") }
  for at, batch in batches { crowd[at].post(batch.trim_end()) }

  blackout = "OK out {every_lamp_at(0)}"
  for _ in 0..50 {
    delay = time_of(() => operator.exchange("OUT", blackout))
    if delay > check_time * 10 {
      panic("OUT took {delay} behind {batches[0].first_bytes(5)}, and one CHECK took {check_time}")
    }

    _ = tasks.sleep(20ms)
  }
}

fn crowds() -> List<List<Text>> {
  reports: [Text; 2] = ["CHECK\nLOOK 1000\nCUES\n", "CUES\nCHECK\n"]
  long_edit = "SET 1{" 1-512=1".repeat(1_000)}\n"
  [
    List.filled(20, long_edit.repeat(30)),
    ["GO\n".repeat(100)],
    List.filled(50, "PERFORM\n"),
    List.filled_by(20, at => "TIME 2 {at} {at}\n"),
    List.filled_by(50, at => reports[at % 2]),
  ]
}

fn main() {
  server = harness.start()
  var client = connect(), dimmers = connect()
  record_show(edit client)
  client.exchange("RECORD 1001", "ERR too_many_cues: there's room for 1000 cues")
  for (query, size) in [("CUES", cue_count), ("RIG", 2 * lamp_count), ("CHECK", lamp_count)] {
    read_list(edit client, query, size)
  }

  hold_and_record(edit client)
  perform(edit client, edit dimmers)
  retime(edit client)
  for crowd in crowds() { black_out_in_a_crowd(crowd) }

  if exec.stop(server, :term, 10s) is not :exited(0) { panic("the server didn't stop cleanly") }
}
