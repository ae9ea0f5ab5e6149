// Handles one connection. A change gets its reply only once it's safely on disk.
import cores
import error
import net
import tasks
import server/listener
import server/rules
import server/saved_state
import server/slots
import ./desk { Command, database, Desk }
import ./protocol { Misuse }
import ./refusal { Refusal }
import ./replies
import ./safety { Overload }
import ./session { Session }
import ./units { Instant }

const max_line_size = 8_192  // Enough to give every lamp its own level.
const frame_interval = 25ms  // About as often as DMX refreshes a dimmer.

pub const options: listener.Options = listener.Options {
  idle_timeout: 4h,  // An operator may have nothing to say for a whole act.
  request_read_timeout: 60s,
  shutdown_timeout: 4s,
  files_per_connection: 0,
  memory_per_connection: 64 << 10,  // A line, a frame, and an edit that awaits its answer.
}

// Fades go by the steady clock, so setting the machine's time doesn't disturb them.
pub type ShowClock { started: MonotonicTime }

pub fn ShowClock.start() -> ShowClock { ShowClock { started: Clock.monotonic() } }

fn ShowClock.now(self) -> Instant { (Clock.monotonic() - @started).ms() }

pub fn handle_connection(edit connection: listener.Connection, clock: ShowClock) {
  var session = Session.new()
  loop {
    let_others_run()
    connection.mark_idle()
    line = connection.read_line(max_line_size)
    if line.trim().is_empty() { continue }

    respond(edit connection, edit session, line, clock) catch e {
      reply = match e {
        Refusal(reason) => "ERR {reason.name}: {reason.explanation}"
        Misuse(misuse) => "ERR usage: {misuse.verb.usage}"
        Overload(overload) => replies.overload(overload.reading)
        error.Error(failure) => report_unsaved(failure)
        listener.EndReason(reason) => fail reason
      }

      connection.send("{reply}\n")

      // The client may be speaking another protocol, so its later lines mustn't run as commands.
      if e is Refusal(:unknown) { return }
    }
  }
}

// Reads and sends seldom have to wait, so a long batch of either would hold up the operator.
fn let_others_run() { _ = tasks.sleep(0s) }

fn respond(
  edit connection: listener.Connection,
  edit session: Session,
  line: [u8],
  clock: ShowClock,
) {
  step = session.interpret(database.state(), line)
  match step {
    :reply(reply) => connection.send("{reply}\n")
    :query(query) => {
      reply = replies.to_query(database.state(), query, clock.now())
      connection.send("{reply}\n")
    }
    :report(:cues) => send_cues(edit connection)
    :report(:check) => send_in_turn(edit connection, check_show)
    :report(:look(number)) =>
      send_in_turn(edit connection, () => replies.to_look(database.state(), number))
    :run(command) => connection.send("{run(command, clock)}\n")
    :watch => stream_levels(edit connection, clock)
  }
}

// The copy shares its rows with the store and no edit changes it, so a client that stops reading
// holds little memory, and still gets one version of the show.
fn send_cues(edit connection: listener.Connection) {
  sheet = copy database.state().sheet
  replies.to_cues(sheet, line => {
    connection.send("{line}\n")
    let_others_run()
  })
}

// This lays out the whole show, on another thread so that the stage doesn't wait for it.
fn check_show() -> Text {
  desk = database.state()
  (rig, all_cues) = (copy desk.rig, desk.sheet.cues())
  cores.compute(() => replies.to_check(rig, all_cues)) else fail listener.EndReason.aborted
}

// Replies that go through every cue are worked out one at a time, however many clients ask.
fn send_in_turn<E>(edit connection: listener.Connection, work: fn() -> Text fails E) {
  connection.flush()
  reply = slots.run_when_free("reports", () => 1, forever, () => {
    let_others_run()  // Any that want a report now queue up behind this one.
    work()
  }) else fail listener.EndReason.aborted

  connection.send("{reply}\n")
}

fn run(command: Command, clock: ShowClock) -> Text {
  // The stage runs whatever state the disk is in.
  claim if command is :operate(_) { saved_state.Database.change never called }

  // No command is confirmed unless the store has said that it's saved.
  claim if succeeds { saved_state.Database.change returned _ }

  database.change(rules.no_caller(), (desk, _) => {
    // A refusal has to reach the store, or it would keep a change that was only partly made.
    claim if succeeds { Desk.run returned _ }

    // The time is read inside the change, so that it never goes back from one change to the next.
    desk.run(command, clock.now())
    replies.to_command(desk, command)
  })
}

fn report_unsaved(failure: error.Error) -> Text {
  Log.line("can't save a change: {failure}")
  "ERR unsaved: the change {if failure.had_no_effect() { "wasn't" } else { "may not be" }} saved"
}

// Sends the complete levels, and again whenever they change, until the client sends something.
fn stream_levels(edit connection: listener.Connection, clock: ShowClock) {
  var sent = ""
  loop {
    now = clock.now()
    frame = replies.levels(database.state(), now)
    if frame != sent {
      connection.send("{frame}\n")
      sent = frame
    }

    news = database.watch(desk => replies.levels(desk, now) != sent) catch _ {
      fail listener.EndReason.aborted
    }

    pause = if now < database.state().stage().settles_at() { frame_interval } else { forever }
    connection.mark_idle()
    if connection.wait_for_input_or(news.key, pause, () => news.is_due()) is :input { return }
  }
}

pub fn send_goodbye(socket: net.Conn, reason: listener.EndReason) {
  match reason {
    :full => _ = Net.write(socket, "ERR busy: there are too many connections\n")
    :too_long => _ = Net.write(socket, "ERR too_long: a line may have {max_line_size} bytes\n")
    :draining | :idle | :stopped(_) | :closed | :aborted => {}
  }
}
