// Starts the built console and talks to it, for the scripts.
import exec
import net
import settings
import server/listener { Connection }

pub const at_once = 500ms

fn console_port() -> net.Port { settings.port("PORT") else panic("PORT isn't set") }

// Returns once the console is listening.
pub fn start(show_folder: Str = "data", take log: exec.Stdio = :inherit) -> exec.Child {
  program = Env.get("PROGRAM") else panic("PROGRAM isn't set")
  command =
    exec.any_program(program, ["--listen", "127.0.0.1:{console_port()}", "--data", show_folder])
  :started(server) = exec.start(command, exec.Start { output: :pipe, error: log })
    else panic("the server didn't start")
  if Exec.stream(server, :output)?.next() is none { panic("the server didn't start") }
  server
}

// Dropping a client closes its connection.
pub type Client { socket: net.Conn, connection: Connection }

pub fn connect() -> Client {
  socket = net.connect("127.0.0.1", console_port())
  connection = listener.wrap_outgoing(socket.id(), 60s)
  Client { socket, connection }
}

// Sends one or more lines, and leaves their replies to be read later.
pub fn Client.post(edit self, lines: Str) {
  @connection.send("{lines}\n")
  @connection.flush()
}

pub fn Client.read_line(edit self) -> Text { @connection.read_line(8_192).utf8_lossy() }

pub fn Client.expect_line(edit self, expected: Str) {
  line = @read_line()
  if line != expected { panic("got {line} in place of {expected}") }
}

// Returns the first line of the reply.
pub fn Client.send(edit self, line: Str) -> Text {
  @post(line)
  @read_line()
}

pub fn Client.exchange(edit self, line: Str, expected: Str = "OK") {
  reply = @send(line)
  if reply != expected { panic("{line} got {reply}") }
}

pub fn Client.exchange_at_once(edit self, line: Str, expected: Str) {
  delay = time_of(() => @exchange(line, expected))
  if delay > at_once { panic("{line} took {delay}") }
}

pub fn Client.stop_sending(self) { Net.shutdown(@socket) }

// The console has to close the connection, with nothing more to be read.
pub fn Client.expect_close(edit self) {
  line = @read_line() catch :closed {
    if not @connection.buffered().is_empty() { panic("got part of a line in place of a close") }
    return
  }

  panic("got {line} in place of a close")
}

pub fn time_of<E>(work: fn() fails E) -> Duration {
  started = Clock.monotonic()
  work()
  Clock.monotonic() - started
}
