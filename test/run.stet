// Runs the largest show through the built server, on real sockets: 512 lamps, each on its own
// circuit, and 1,000 overlapping cues that each move every lamp.
import exec
import net
import tasks
import server/listener { Connection }
import ./harness { exchange, read_line, send, time_of }

const lamp_count = 512
const cue_count = 1_000

fn read_list(edit client: Connection, query: Str, size: Int) {
  exchange(edit client, query, "LIST {size}")
  for _ in 0..size { _ = read_line(edit client) }
}

fn every_lamp_at(level: Int) -> Text {
  List.filled_by(lamp_count, lamp => "{lamp + 1}={level}").join(" ")
}

fn record_show(edit designer: Connection) {
  for lamp in 1..=lamp_count {
    exchange(edit designer, "CIRCUIT c{lamp} 100")
    exchange(edit designer, "PATCH {lamp} c{lamp} 100")
  }

  for cue in 1..=cue_count {
    _ = send(edit designer, "RECORD {cue} {every_lamp_at(if cue % 2 == 0 { 100 } else { 10 })}")
    exchange(edit designer, "ONLY")
    exchange(edit designer, "FOLLOW {cue} 1")
  }
}

// Every lamp is held on a fade of its own, while all the cues wait to follow.
fn hold_and_record(edit operator: Connection) {
  for lamp in 1..=lamp_count { _ = send(edit operator, "AT {lamp}=50 IN {lamp}") }

  exchange(edit operator, "HELD", "HELD {every_lamp_at(50)}")
  exchange(edit operator, "GO", "OK 1000 {every_lamp_at(50)}")
  exchange(edit operator, "AT{" 1-512=1".repeat(1_000)} IN 3600", "OK 1000 {every_lamp_at(1)}")
  exchange(edit operator, "AT {every_lamp_at(100)}", "OK 1000 {every_lamp_at(100)}")
  exchange(edit operator, "RELEASE 2-512", "OK 1000 {every_lamp_at(100)}")
  exchange(edit operator, "AT 1-512=11", "OK 1000 {every_lamp_at(11)}")
  _ = send(edit operator, "SET 501 STAGE")
  exchange(edit operator, "ONLY")
  exchange(edit operator, "LOOK 501", "LOOK 501 {every_lamp_at(11)}")
  exchange(edit operator, "RELEASE", "OK 1000 {every_lamp_at(100)}")
  exchange(edit operator, "OUT", "OK out {every_lamp_at(0)}")
}

fn perform(edit operator: Connection, edit dimmers: Connection) {
  exchange(edit operator, "SUPPLY 5119")  // Every look is too much for this.
  read_list(edit operator, "CHECK", lamp_count + 1 + cue_count)

  exchange(edit operator, "SUPPLY 51199")
  exchange(
    edit operator,
    "PERFORM",
    "ERR overload: supply peaks at 51200 W of 51199 W, 3 s into cue 1000",
  )
  exchange(edit operator, "SUPPLY 51200")
  exchange(edit operator, "PERFORM")

  exchange(edit dimmers, "WATCH", "LEVELS out {every_lamp_at(0)}")
  dimmers.send("\n".repeat(1_000_000))
  dimmers.flush()
  exchange(edit operator, "GO", "OK 1000 {every_lamp_at(100)}")
  exchange(edit operator, "JUMP 999 0.2", "OK 999 {every_lamp_at(10)}")
  while read_line(edit dimmers) != "LEVELS 999 {every_lamp_at(10)}" {}
}

// The stage waits in the middle of the one sequence, so each retime checks the next GO as well.
fn retime(edit operator: Connection) {
  exchange(edit operator, "JUMP 1", "OK 1 {every_lamp_at(10)}")
  exchange(edit operator, "TIME 2 3600 3600")
  exchange(edit operator, "FOLLOW 1000 off")
  exchange(edit operator, "GO", "OK 999 {every_lamp_at(10)}")
  exchange(edit operator, "FOLLOW 1000 1")
}

// Some clients each send a batch of requests, and read nothing. The operator has only just
// connected. If OUT had to wait for the batches, it would take as long as dozens of checks, so it's
// timed against one, which allows for a slow machine.
fn black_out_in_a_crowd(port: net.Port, batches: [Text]) {
  operator_socket = net.connect("127.0.0.1", port)
  var operator = listener.wrap_outgoing(operator_socket.id(), 60s)
  check_time = time_of(() => read_list(edit operator, "CHECK", lamp_count + 1))
  crowd = batches.map(_ => net.connect("127.0.0.1", port))
  for socket in crowd {
    // The server lets newcomers in gradually, so they all get in before any of them asks.
    var client = listener.wrap_outgoing(socket.id(), 60s)
    exchange(edit client, "BLIND")
  }

  for at, socket in crowd {
    if Net.write(socket, batches[at]) is not :sent { panic("a client couldn't send its requests") }
  }

  blackout = "OK out {every_lamp_at(0)}"
  for _ in 0..50 {
    delay = time_of(() => exchange(edit operator, "OUT", blackout))
    if delay > check_time * 10 {
      panic("OUT took {delay} behind {batches[0].first_bytes(5)}, and one CHECK took {check_time}")
    }

    _ = tasks.sleep(20ms)
  }
}

fn crowds() -> List<List<Text>> {
  reports: [Text; 2] = ["CHECK\nLOOK 1000\nCUES\n", "CUES\nCHECK\n"]
  long_edit = "SET 1{" 1-512=1".repeat(1_000)}\n"
  [
    List.filled(20, long_edit.repeat(30)),
    ["GO\n".repeat(100)],
    List.filled(50, "PERFORM\n"),
    List.filled_by(20, at => "TIME 2 {at} {at}\n"),
    List.filled_by(50, at => reports[at % 2]),
  ]
}

fn main() {
  (server, port) = (harness.start(), harness.console_port())
  (desk_socket, dimmer_socket) = (net.connect("127.0.0.1", port), net.connect("127.0.0.1", port))
  var client = listener.wrap_outgoing(desk_socket.id(), 60s)
  record_show(edit client)
  exchange(edit client, "RECORD 1001", "ERR too_many_cues: there's room for 1000 cues")
  for (query, size) in [("CUES", cue_count), ("RIG", 2 * lamp_count), ("CHECK", lamp_count)] {
    read_list(edit client, query, size)
  }

  hold_and_record(edit client)
  var dimmers = listener.wrap_outgoing(dimmer_socket.id(), 60s)
  perform(edit client, edit dimmers)
  retime(edit client)
  for crowd in crowds() { black_out_in_a_crowd(port, crowd) }

  if exec.stop(server, :term, 10s) is not :exited(0) { panic("the server didn't stop cleanly") }
}
