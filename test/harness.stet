// Starts the built console and talks to it, for the scripts.
import exec
import net
import settings
import server/listener { Connection }

pub fn console_port() -> net.Port { settings.port("PORT") else panic("PORT isn't set") }

// Returns once the console is listening.
pub fn start(show_folder: Str = "data", take log: exec.Stdio = :inherit) -> exec.Child {
  program = Env.get("PROGRAM") else panic("PROGRAM isn't set")
  command =
    exec.any_program(program, ["--listen", "127.0.0.1:{console_port()}", "--data", show_folder])
  :started(server) = exec.start(command, exec.Start { output: :pipe, error: log })
    else panic("the server didn't start")
  if Exec.stream(server, :output)?.next() is none { panic("the server didn't start") }
  server
}

pub fn read_line(edit client: Connection) -> Text { client.read_line(8_192).utf8_lossy() }

pub fn send(edit client: Connection, line: Str) -> Text {
  client.send("{line}\n")
  read_line(edit client)
}

pub fn exchange(edit client: Connection, line: Str, expected: Str = "OK") {
  reply = send(edit client, line)
  if reply != expected { panic("{line} got {reply}") }
}

pub fn time_of<E>(work: fn() fails E) -> Duration {
  started = Clock.monotonic()
  work()
  Clock.monotonic() - started
}
