// Handles one connection. A change gets its reply only once it's safely on disk.
import error
import net
import server/listener
import server/rules
import ./desk { database }
import ./protocol { Misuse }
import ./refusal { Refusal }
import ./replies
import ./safety { Overload }
import ./session { Session }
import ./units { Instant }

const max_line_size = 8_192  // Enough to give every lamp its own level.

pub const options: listener.Options = listener.Options {
  idle_timeout: 4h,  // An operator may have nothing to say for a whole act.
  request_read_timeout: 60s,
  shutdown_timeout: 4s,
  files_per_connection: 0,
}

// Fades go by the steady clock, so setting the machine's time doesn't disturb them.
pub type ShowClock { started: MonotonicTime }

pub fn ShowClock.start() -> ShowClock { ShowClock { started: Clock.monotonic() } }

fn ShowClock.now(self) -> Instant { (Clock.monotonic() - @started).ms() }

pub fn handle_connection(edit connection: listener.Connection, clock: ShowClock) {
  var session = Session.new()
  loop {
    connection.mark_idle()
    line = connection.read_line(max_line_size)
    if line.trim().is_empty() { continue }

    reply = respond(edit session, line, clock) catch e {
      match e {
        // The client may be speaking another protocol, so its later lines mustn't run as commands.
        Refusal(:unknown) => return connection.send("ERR unknown: {Refusal.unknown.explanation}\n")
        Refusal(reason) => "ERR {reason.name}: {reason.explanation}"
        Misuse(misuse) => "ERR usage: {misuse.verb.usage}"
        Overload(overload) => replies.overload(overload.reading)
        error.Error(failure) => {
          Log.line("can't save a change: {failure}")
          "ERR disk: the change {if failure.had_no_effect() { "wasn't" } else { "may not be" }} saved"
        }
      }
    }

    connection.send("{reply}\n")
  }
}

fn respond(edit session: Session, line: [u8], clock: ShowClock) -> Text {
  step = session.interpret(database.state(), line, clock.now())
  match step {
    :reply(reply) => reply
    :run(command) => database.change(rules.no_caller(), (desk, _) => {
      desk.run(command, clock.now())
      replies.to_command(desk, command)
    })
  }
}

pub fn send_goodbye(socket: net.Conn, reason: listener.EndReason) {
  match reason {
    :full => _ = Net.write(socket, "ERR busy: there are too many connections\n")
    :too_long => _ = Net.write(socket, "ERR too_long: a line may have {max_line_size} bytes\n")
    :draining | :idle | :stopped(_) | :closed | :aborted => {}
  }
}
