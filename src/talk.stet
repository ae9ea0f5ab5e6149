// Handles one connection. An edit gets its reply only once it's safely on disk.
import cores
import net
import server/listener
import ./console { ShowClock }
import ./desk { Command }
import ./protocol
import ./replies
import ./session { Session, Step }
import ./turns { let_others_run }

const max_line_size = 8_192  // Enough to give every lamp its own level.
const frame_interval = 25ms  // About as often as DMX refreshes a dimmer.

pub const options: listener.Options = listener.Options {
  idle_timeout: 4h,  // An operator may have nothing to say for a whole act.
  request_read_timeout: 60s,
  shutdown_timeout: 4s,
  queues_new_callers: false,  // Or an operator who reconnects would wait for others' whole batches.
  files_per_connection: 0,
  memory_per_connection: 64 << 10,  // A line, a frame, and an edit that awaits its answer.
}

// All that's remembered about a connection from one line to the next.
type Client {
  session: Session = Session.new(),
  role: Role = :stranger,
  has_just_moved: Bool = false,  // Whether the last command that it ran was a move.
}

// A client is a stranger until it has had a reply that isn't ERR.
type Role = stranger | operator | watcher

// What came of a line.
type Outcome = answered | watched | refused | typo

// With none, the connection is closed.
table role_after(role: Role, outcome: Outcome) -> Role? {
  _         | :answered => :operator
  _         | :watched  => :watcher
  :stranger | :refused  => :stranger
  _         | :refused  => :operator
  :stranger | :typo     => none  // It may speak another protocol, so its later lines mustn't run.
  :operator | :typo     => :operator
  :watcher  | :typo     => none  // The line ends its levels, and the dimmers' driver has to notice.
}

pub fn handle_connection(edit connection: listener.Connection, clock: ShowClock) {
  var client = Client {}
  loop {
    let_others_run()
    connection.mark_idle()
    line = connection.read_line(max_line_size)
    if is_empty_line(line) { continue }

    outcome = client.handle_line(edit connection, line, clock)
    client.role = role_after(client.role, outcome) else return
  }
}

fn Client.handle_line(
  edit self,
  edit connection: listener.Connection,
  line: [u8],
  clock: ShowClock,
) -> Outcome {
  // A line that isn't a command changes neither the show nor the stage.
  claim before console.run(_, _) { protocol.parse(line) returns _ }

  var outcome = Outcome.answered
  refused = replies.catch_refusal(() => {
    step = @session.interpret(console.current(), line, clock.now())
    @respond(edit connection, step, clock)
    if step is :watch { outcome = :watched }
  }) else return outcome

  connection.send("{refused.reply}\n")
  if refused.is_typo { :typo } else { :refused }
}

fn Client.respond(edit self, edit connection: listener.Connection, step: Step, clock: ShowClock) {
  match step {
    :reply(reply) => connection.send("{reply}\n")
    :query(query) => {
      reply = replies.to_query(console.current(), query, clock.now())
      connection.send("{reply}\n")
    }
    :report(:cues) => send_cues(edit connection)
    :report(:check) => send_in_turn(edit connection, check_show)
    :report(:look(number)) =>
      send_in_turn(edit connection, () => replies.to_look(console.current(), number))
    :run(command) => {
      @flush_moves_before(edit connection, command)
      reply = replies.to_command(console.run(command, clock), command)
      connection.send("{reply}\n")
    }
    :watch => stream_levels(edit connection, clock)
  }
}

// A batch's replies are held back, but a move's mustn't wait for a later command's save. The others
// may, since a flush can end the batch of a client that has hung up.
fn Client.flush_moves_before(edit self, edit connection: listener.Connection, command: Command) {
  is_move = command is :operate(_)
  if @has_just_moved and not is_move { connection.flush() }
  @has_just_moved = is_move
}

fn is_empty_line(line: [u8]) -> Bool { line.all(byte => byte.is_space()) }

pub fn send_goodbye(socket: net.Conn, reason: listener.EndReason) {
  match reason {
    :full => _ = Net.write(socket, "ERR busy: there are too many connections\n")
    :too_long => _ = Net.write(socket, "ERR too_long: a line may have {max_line_size} bytes\n")
    :draining | :idle | :stopped(_) | :closed | :aborted => {}
  }
}

// ## Reports

// The copy shares its cues with the desk and no edit changes it, so a client that stops reading
// holds little memory, and still gets one version of the show.
fn send_cues(edit connection: listener.Connection) {
  sheet = copy console.current().sheet
  replies.to_cues(sheet, line => {
    connection.send("{line}\n")
    let_others_run()
  })
}

// This lays out the whole show, on another thread so that the stage doesn't wait for it.
fn check_show() -> Text {
  desk = console.current()
  (rig, all_cues) = (copy desk.rig, desk.sheet.cues())
  cores.compute(() => replies.to_check(rig, all_cues)) else fail listener.EndReason.aborted
}

// Replies that go through every cue are worked out one at a time, however many clients ask.
fn send_in_turn<E>(edit connection: listener.Connection, work: fn() -> Text fails E) {
  connection.flush()
  connection.send("{turns.in_line("reports", work)}\n")
}

// ## Watching

// Sends the complete levels, and again whenever they change, until the client sends a request.
fn stream_levels(edit connection: listener.Connection, clock: ShowClock) {
  // The dimmers are never left waiting on a connection that's open and has asked for nothing else.
  claim if succeeds { begins_with_request(connection.buffered()) }

  var sent = ""
  loop {
    (version, now) = (console.version(), clock.now())
    frame = replies.levels(console.current(), now)
    settles_at = console.current().output.settles_at()
    if frame != sent {
      connection.send("{frame}\n")
      connection.flush()  // Or it's held back for as long as empty lines keep coming.
      sent = frame
    }

    pause = if now < settles_at { frame_interval } else { forever }
    connection.mark_idle()
    _ = connection.wait_for_more_input_or(
      console.changed,
      pause,
      () => console.version() != version,
    )
    if skip_to_request(edit connection) { return }
  }
}

// Whether the first line is whole and has more than white space, so that it's answered at once.
spec fn begins_with_request(input: [u8]) -> Bool {
  input.find('\n') is some(end) and any byte in input[..end] { not byte.is_space() }
}

// Drops the white space that has arrived, empty lines included, so that the limits on a line's size
// and time don't apply to it. Returns whether a whole request is next, and never waits for the
// rest.
fn skip_to_request(edit connection: listener.Connection) -> Bool {
  loop {
    input = connection.buffered()
    start = input.find_where(byte => not byte.is_space()) else input.size
    if start == 0 { break }
    connection.skip(start)
    let_others_run()
  }

  (line, rest) = connection.buffered().cut('\n')
  if (line.strip_suffix("\r") else line).size > max_line_size { fail listener.EndReason.too_long }
  rest is not none
}
